import test_tabs { BrowserTab, css, role }
import ../playing { auriga_after, pick, read_attribute, star_after, verdict, wait_for_hours, watch }

with test_tabs

fn is_at(tab: BrowserTab, selector: Str, across: Str) -> Bool {
  read_attribute(tab, selector, "style").contains("translate: {across}")
}

test "each planet's tab counts its standing orbits" {
  tab = auriga_after([])
  expect tab.texts(role(:tab)) == ["b 2,508 orbits", "c 2,508 orbits"]
  for date in ["Dec 1", "Dec 6"] { watch(tab, date) }

  expect tab.texts(role(:tab)) == ["b 2 orbits", "c 1,490 orbits"]
  watch(tab, "Dec 7")
  expect tab.texts(role(:tab)) == ["b Pinned down", "c 33 orbits"]
}

test "dips line up in one column at a period that fits, and scatter at one that doesn't" {
  tab = auriga_after(["Dec 1", "Dec 6"])
  tab.type("Trial period", "58")
  expect is_at(tab, "[data-hour='6']", "10.34") and is_at(tab, "[data-hour='122']", "10.34")
  expect is_at(tab, ".trial", "10.34") and tab.count(css(".objection")) == 0
  expect read_attribute(tab, ".start.standing", "cx") == "11.21%"
  expect verdict(tab) == "Still standing. It next crosses on Dec 9, 06:00."

  tab.type("Trial period", "50")
  expect is_at(tab, "[data-hour='6']", "12") and is_at(tab, "[data-hour='122']", "44")
  expect verdict(tab)
    == "Crossed off. You saw b cross at 20:00 on the night of Dec 6, and this orbit misses that."
  expect tab.count(css("[data-hour='122'] .objection")) == 1
  expect tab.count(css(".start.standing")) == 0
}

test "a clear hour crosses an orbit off, and a clouded one doesn't" {
  tab = auriga_after(["Dec 2"])
  tab.click("c 2,052 orbits")
  tab.type("Trial period", "39")
  tab.type("Trial start", "28")
  expect verdict(tab)
    == "Crossed off. It would cross at 22:00 on the night of Dec 2, but that hour was clear and had no dip of c's."
  tab.type("Trial start", each("29", "30", "31", "32"))
  expect verdict(tab).starts_with("Still standing.")
}

test "the gap between two dips offers each period that divides it" {
  tab = star_after("taurus-26", ["Dec 1", "Dec 5"])
  expect tab.is_visible("The last two sure dips are 102 hours apart. That could be")
  expect tab.texts(css(".gap button")) == ["2 × 51 h", "3 × 34 h", "6 × 17 h"]
  tab.click("3 × 34 h")
  expect tab.value("Trial period") == "34" and tab.value("Trial start") == "3"
}

test "a later night can cross off the orbit that's being tried" {
  tab = auriga_after(["Dec 1", "Dec 6"])
  tab.click("2 × 58 h")
  expect tab.count(css(".gap .refuted")) == 0
  watch(tab, "Dec 7")
  expect verdict(tab)
    == "Crossed off. You saw b cross at 01:00 on the night of Dec 7, and this orbit misses that."
}

test "each planet keeps its own trial" {
  tab = auriga_after(["Dec 1", "Dec 6", "Dec 7"])
  tab.type("Trial period", "29")
  tab.click("c 33 orbits")
  tab.type("Trial period", "70")
  tab.click("b Pinned down")
  expect verdict(tab) == "The only orbit left. It next crosses on Dec 9, 06:00."
}

test "a click on the fold tries the start in that column" {
  tab = auriga_after(["Dec 1"])
  box = tab.bounding_box(css(".fold"))
  tab.point_at(css(".fold"), box.width * 25.5 / 40.0, 50.0)
  tab.pointer_down()
  tab.pointer_up()
  expect tab.value("Trial period") == "40" and tab.value("Trial start") == "25"
}

test "a period that fits the gap is struck out by a steady hour, but not by a clouded one" {
  // Periods 17 and 51 would cross at hour 54, which is clouded, and 17 at hour 122, which is
  // steady.
  tab = star_after("taurus-26", ["Dec 1", "Dec 3", "Dec 5"])
  expect tab.count(css(".gap .refuted")) == 0
  watch(tab, "Dec 6")
  expect tab.texts(css(".gap .refuted")) == ["6 × 17 h"]
}

test "each row of the fold has its own night's hours" {
  tab = auriga_after(["Dec 1", "Dec 2"])
  row = ".fold > g[transform='translate(0 15)']"
  expect tab.texts(css("{row} text")) == ["Dec 2"] and tab.count(css("{row} .tile")) == 12
  expect tab.count(css("{row} .clouded")) == 4
  expect tab.count(css("{row} [data-hour='35'] .crossed")) == 1
}

test "while a night plays out, the verdict counts from the hour that's been shown" {
  tab = auriga_after(["Dec 1", "Dec 6"])
  tab.click("4 × 29 h")
  pick(tab, "Dec 7")
  tab.click("Watch Dec 7")
  expect verdict(tab) == "Still standing. It next crosses on Dec 8, 01:00."
  wait_for_hours(tab, 7)
  expect verdict(tab) == "Still standing. It next crosses on Dec 8, 01:00."
  wait_for_hours(tab, 8)
  expect verdict(tab) == "The only orbit left. It next crosses on Dec 9, 06:00."
}
