import test_tabs { css, role }
import ../playing { auriga_after, read_attribute, star_after }

with test_tabs

test "the dips hang by date or by depth, each as far as it dimmed the star" {
  tab = auriga_after(["Dec 1", "Dec 7", "Dec 12"])
  expect tab.texts(css(".band text")) == ["b 0.70%", "c 1.70%"]
  expect tab.texts(css(".plumb")) == ["1", "7", "7", "12", "12"]
  tab.click("By depth")
  expect tab.texts(css(".plumb")) == ["12", "1", "7", "7", "12"]

  // The chart is 140 pixels for 1.82%, so 0.64% is 49, and b's band begins at 0.58%, which is 44.
  expect read_attribute(tab, ".plumb:first-child i", "style").contains("height: 49px")
  expect read_attribute(tab, ".band.planet-b rect", "y") == "44"
}

test "a dip opens its planet's notebook, with a trial orbit that runs through it" {
  tab = auriga_after(["Dec 1", "Dec 7"])
  tab.click("1.64% at 22:00 on the night of Dec 7: c")
  expect tab.texts(css("[role=tab][aria-selected=true] .letter")) == ["c"]
  expect tab.value("Trial period") == "40" and tab.value("Trial start") == "28"
}

test "a dip that fits either twin isn't given to one, and still leaves orbits through it" {
  tab = star_after("gemini-4", ["Dec 5"])
  expect tab.is_visible("A hollow dip fits either planet, so it's no proof of either.")

  // Each of the 11 steady hours crosses off one start of each of the 57 periods.
  expect tab.texts(role(:tab)) == ["b 1,881 orbits", "c 1,881 orbits"]
  tab.click("1.12% at 18:00 on the night of Dec 5: b or c")
  expect tab.has_text(css(".verdict"), "Still standing.")
}

test "a dip that fits either twin stays in the open notebook, and stands tall in its fold" {
  tab = star_after("gemini-4", ["Dec 5"])
  tab.click("c 1,881 orbits")
  tab.click("1.12% at 18:00 on the night of Dec 5: b or c")
  expect tab.texts(css("[role=tab][aria-selected=true] .letter")) == ["c"]
  expect read_attribute(tab, ".fold .unsure", "height") == "14"

  // A new period is tried through the dip, which is at hour 96.
  tab.type("Trial period", "50")
  expect tab.value("Trial start") == "46"
}

test "two planets that cross together get a band of their own" {
  tab = star_after("orion-3", ["Dec 19"])
  expect tab.texts(css(".band text")) == ["b 0.55%", "c 1.15%", "d 2.25%", "b + d 2.80%"]
  expect tab.has_text(css(".summary"), "b + d at 00:00")
}
