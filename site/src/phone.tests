// What a player can see on a small screen.
import test_tabs { BrowserTab, css, role, wait }
import ./playing { resume, star_after, wait_for_hours }
import ./stars { Star }

with test_tabs

const orion = Star { constellation: :orion, number: 77 }

// These pin down all three of Orion 77's planets.
const eight_nights: List<Int> = [0, 2, 6, 8, 11, 14, 17, 19]

fn expect_whole_curve(tab: BrowserTab, window_height: Int) {
  curve = tab.bounding_box(css(".curve"))
  expect curve.y >= 0.0 and curve.y + curve.height <= F64(window_height)
}

test "the whole light curve is in view as a night plays on a phone" {
  tab = star_after("gemini-1", [])
  tab.resize(390, 800)
  tab.scroll_by(css(".masthead"), 0.0, 600.0)
  tab.click("Watch Dec 1")
  for shown in 1..=12 {
    wait_for_hours(tab, shown)
    expect_whole_curve(tab, 800)
  }

  expect tab.has_text(css(".summary"), "b or c at 02:00")
}

test "three planets that are pinned down can all be read on a phone" {
  tab = resume(orion, eight_nights)
  tab.resize(390, 800)
  expect tab.texts(role(:tab)) == ["b Pinned down", "c Pinned down", "d Pinned down"]
  expect not tab.overflows_horizontally(css("[role=tablist], [role=tab]"))
}
