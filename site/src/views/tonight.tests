import test_tabs { css, wait }
import ../playing { auriga_after, pick, read_attribute, resume, star_after, wait_for_hours }

with test_tabs

test "the light curve has each dip at its hour and depth, and a gap for the cloud" {
  tab = auriga_after(["Dec 7"])
  expect tab.texts(css(".summary")) == ["2 dips: c at 22:00, b at 01:00. Cloud hid 1 hour."]
  expect tab.texts(css(".curve .dip text")) == ["1.64%", "0.80%"]
  expect read_attribute(tab, ".curve .planet-c circle", "cx") == "37.50%"
  expect read_attribute(tab, ".curve .planet-c circle", "cy") == "110"
  expect read_attribute(tab, ".curve .planet-b circle", "cy") == "63"
  expect read_attribute(tab, ".curve .cloud", "x") == "91.67%"
  expect tab.count(css(".curve .reading")) == 11
}

test "no line is drawn through a cloud, and the crossing behind it isn't shown" {
  tab = auriga_after(["Dec 2"])
  expect tab.count(css(".curve .trace")) == 6 and tab.count(css(".curve .cloud")) == 4
  expect tab.texts(css(".curve .dip text")) == ["0.66%"]
}

test "clouded hours aren't counted among those without a dip" {
  tab = star_after("auriga-11", ["Dec 1"])
  expect tab.texts(css(".summary")) == ["No dip in 6 clear hours. Cloud hid 6 hours."]
}

test "a night is shown an hour at a time" {
  tab = auriga_after([])
  tab.click("Watch Dec 1")
  wait(600ms)
  expect tab.count(css(".curve .reading")) == 3 and tab.count(css(".silhouette")) == 0
  wait(900ms)
  expect tab.count(css(".curve .reading")) == 7 and tab.count(css(".silhouette")) == 1
}

test "an earlier night can be looked at again" {
  tab = auriga_after(["Dec 1", "Dec 4"])
  expect tab.is_visible("The night of Dec 4") and tab.is_visible("No dip in 12 clear hours.")
  pick(tab, "Dec 1")
  expect tab.is_visible("The night of Dec 1") and tab.is_visible("1 dip: b at 00:00.")
}

test "a cloud covers the star only in a clouded hour" {
  tab = auriga_after([])
  expect tab.count(css(".cloud.here")) == 0
  pick(tab, "Dec 3")
  tab.click("Watch Dec 3")
  wait(500ms)
  expect tab.count(css(".cloud.here")) == 1
  wait(4s)
  expect tab.count(css(".cloud.here")) == 0
}

test "a night doesn't open on the crossing or the cloud that ended the last one" {
  (earlier, tonight, leftover) =
    each(("Dec 2", "Dec 3", ".silhouette"), ("Dec 7", "Dec 8", ".cloud.here"))
  tab = auriga_after([])
  pick(tab, earlier)
  tab.click("Watch {earlier}")
  wait_for_hours(tab, 12)
  expect tab.count(css(leftover)) == 1
  wait(2s)
  tab.click("Watch {tonight}")
  expect tab.count(css(leftover)) == 0
}

// Gemini 1 has two dips in a row. The others have three, in every kind of order and at either end
// of the night, which is the most that a night can have.
test "a dip's depth is clear of the line, the dots, the hours and the other depths" {
  set_time_limit(120s)
  (code, night, dip_count) = each(
    ("gemini-1", 0, 2),
    ("orion-697", 12, 3),
    ("orion-193", 32, 3),
    ("orion-544", 0, 3),
    ("orion-588", 17, 3),
  )
  tab = resume(code, [night])
  for width in [320, 390, 600, 970, 1280] {
    tab.resize(width, 800)
    depths = tab.bounding_boxes(css(".curve .dip text"))
    marks = tab.bounding_boxes(css(".curve .trace, .curve circle, .curve > text"))
    expect depths.size == dip_count
    for depth in depths {
      expect not marks.any(mark => mark.overlaps(depth))
      expect depths.count(other => other.overlaps(depth)) == 1
    }
  }
}
