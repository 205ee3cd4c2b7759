// What a player can see on a small screen.
import test_tabs { BrowserTab, css, role, wait }
import ./calendar { night_name }
import ./logbook { Way }
import ./playing {
  announce, by_hand_after, keep_orbit, listed_stars, logbook_cells, open_long_logbook, pick, resume,
  star_after, toggle_label, wait_for_hours,
}

with test_tabs

// These pin down all three of Orion 77's planets.
const eight_nights: List<Int> = [0, 2, 6, 8, 11, 14, 17, 19]

fn expect_whole_curve(tab: BrowserTab, window_height: Int) {
  curve = tab.bounding_box(css(".curve"))
  expect curve.y >= 0.0 and curve.y + curve.height <= F64(window_height)
}

test "the whole light curve is in view as a night plays on a phone" {
  tab = star_after("gemini-1", [])
  tab.resize(390, 800)
  tab.scroll_by(css(".masthead"), 0.0, 600.0)
  tab.click("Watch Dec 1")
  for shown in 1..=12 {
    wait_for_hours(tab, shown)
    expect_whole_curve(tab, 800)
  }

  expect tab.has_text(css(".summary"), "b or c at 02:00")
}

test "three planets that are pinned down can all be read on a phone" {
  tab = resume("orion-77", eight_nights)
  tab.resize(390, 800)
  expect tab.texts(role(:tab)) == ["b Pinned down", "c Pinned down", "d Pinned down"]
  expect not tab.overflows_horizontally(css("[role=tablist], [role=tab]"))
}

// The Watch button goes away as the twelfth night begins, or the season's last.
test "on any small screen, any night plays with its whole curve in view" {
  set_time_limit(120s)
  (width, height) = each((320, 568), (390, 800), (800, 390))
  (nights_before, night) = each((0, 0), (11, 11), (2, 35))
  tab = resume("orion-77", List.filled_by(nights_before, earlier => earlier))
  tab.resize(width, height)
  pick(tab, night_name(night))
  tab.click("Watch {night_name(night)}")
  for _ in 0..4 {
    expect_whole_curve(tab, height)
    wait(1s)
  }
}

test "a wide window stays where it is, so that the fold can be watched as a night plays" {
  tab = star_after("auriga-2", [])
  tab.scroll_by(css(".masthead"), 0.0, 600.0)
  top = tab.bounding_box(css(".tonight")).y
  tab.click("Watch Dec 1")
  expect top < 0.0 and tab.bounding_box(css(".tonight")).y == top
}

test "the page fits a phone, from the first night to the end" {
  set_time_limit(120s)
  tab = star_after("orion-4", ["Dec 1", "Dec 5", "Dec 8", "Dec 10", "Dec 14", "Dec 16"])
  tab.resize(each(360, 768), 740)
  expect not tab.overflows_horizontally(css("html"))
  announce(tab, [400, 400, 400])
  wait(9s)
  expect tab.is_visible("Find another star") and not tab.overflows_horizontally(css("html"))
}

test "on any small screen, no tab, key, button or sentence is cut off" {
  set_time_limit(120s)
  tab = resume("orion-77", eight_nights[..each(0, 3, 8)])
  for width in [320, 360, 390, 412, 430, 500, 600] {
    tab.resize(width, 800)
    expect not tab.overflows_horizontally(
      css("html, .panel, header, ul, p, button, [role=tablist]")
    )
  }
}

test "in one column, the dips are compared after the calendar and before the fold" {
  tab = resume("orion-77", eight_nights[..3], way: each(Way.all))
  tab.resize(each(390, 900), 800)
  tops =
    [".tonight", ".almanac", ".depths", ".workbench"].map(panel => tab.bounding_box(css(panel)).y)
  expect tops[0] < tops[1] < tops[2] < tops[3]
}

test "by hand, nothing is cut off on a small screen, and a finger can hit a label" {
  set_time_limit(120s)
  has_dips = each(false, true)
  tab = if has_dips {
    resume("orion-77", eight_nights, way: :by_hand)
  } else {
    by_hand_after("orion-77", [])
  }

  keep_orbit(tab, "b", 30, 27)
  if has_dips {
    for planet in ["b", "c", "d"] { toggle_label(tab, "Dec 1, 00:00", planet) }
  }

  for width in [320, 360, 390, 430, 600, 970] {
    tab.resize(width, 800)
    expect not tab.overflows_horizontally(
      css("html, .panel, header, ul, li, p, button, [role=tablist]")
    )
    expect not has_dips
      or tab.bounding_boxes(css(".toggle")).all(box => box.width >= 24.0 and box.height >= 24.0)
  }
}

test "the list of labels names each dip by its night, and none of it is cut off on a phone" {
  set_time_limit(120s)
  tab = resume("orion-77", eight_nights[..5], way: :by_hand)
  for dip in ["Dec 7, 21:00", "Dec 12, 21:00"] { toggle_label(tab, dip, "b") }

  tab.resize(390, 800)
  expect tab.texts(css(".labelling span")) == [
    "Night of Dec 1, 00:00 1.15%",
    "Night of Dec 3, 18:00 1.27%",
    "Night of Dec 7, 21:00 0.64%",
    "Night of Dec 7, 01:00 2.20%",
    "Night of Dec 12, 21:00 0.57%",
  ]
  expect not tab.overflows_horizontally(css("html, .depths, .labelling, .labelling *"))
}

test "the first night by hand plays with its whole curve in view, though the switch goes" {
  tab = by_hand_after("gemini-1", [])
  (width, height) = each((320, 568), (800, 390))
  tab.resize(width, height)
  tab.click("Watch Dec 1")
  for _ in 0..4 {
    expect_whole_curve(tab, height)
    wait(1s)
  }
}

test "each whole row of the logbook fits any screen, and a finger can remove it" {
  set_time_limit(120s)
  tab = open_long_logbook(30)
  expect logbook_cells(tab)[..3] == ["Gemini 999", "12", "Discovered by hand"]
  for width in [1280, 740, 730, 600, 430, 390, 375, 360, 320] {
    tab.resize(width, 800)
    expect not tab.overflows_horizontally(
      css(".catalog, .logbook, td, td *, th button, th button *")
    )
    expect tab.bounding_boxes(css("td button")).all(box => box.height >= 24.0)
  }

  // The row's link covers the rest of it.
  tab.tap("Remove Gemini 998")
  tab.tap("Remove")
  expect listed_stars(tab)[..2] == ["Gemini 999", "Gemini 997"]
}

test "the instructions open at their top on a phone" {
  tab = star_after("orion-77", [])
  tab.resize(390, 600)
  tab.click("How to play")
  expect tab.bounding_box(css("#help-title")).y >= 0.0
}
