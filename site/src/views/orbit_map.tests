import test_tabs { BrowserTab, css }
import ../playing { auriga_after, read_attribute }

with test_tabs

fn trial(tab: BrowserTab) -> Text { "{tab.value("Trial period")}/{tab.value("Trial start")}" }

fn click_map(tab: BrowserTab, column: F64, y: F64) {
  tab.point_at(css(".map"), tab.bounding_box(css(".map")).width * column / 57.0, y)
  tab.pointer_down()
  tab.pointer_up()
}

test "the map lights just the standing orbits" {
  tab = auriga_after(["Dec 1", "Dec 6"])
  expect read_attribute(tab, ".dots.standing", "d") == "M29 66h0M58 66h0"
  expect tab.texts(css(".count b")) == ["2"]
}

test "the buttons step through the standing orbits" {
  tab = auriga_after(["Dec 1", "Dec 6"])
  tab.click("Next standing orbit")
  expect trial(tab) == "58/6"
  tab.click("Next standing orbit")
  expect trial(tab) == "29/6" and read_attribute(tab, ".map .tried", "cx") == "23.68%"
  expect read_attribute(tab, ".map .tried", "cy") == "196.5"
  tab.click("Previous standing orbit")
  expect trial(tab) == "58/6"
}

test "a click near a standing orbit tries it, and one far from any tries what's there" {
  tab = auriga_after(["Dec 1", "Dec 6"])
  click_map(tab, 13.9, 191.0)
  expect trial(tab) == "29/6"
  click_map(tab, 54.5, 64.5)
  expect trial(tab) == "70/50"
  click_map(tab, 20.0, 5.0)
  expect trial(tab) == "70/50"
}

test "the calendar marks where the trial orbit would cross" {
  tab = auriga_after(["Dec 1", "Dec 6"])
  expect tab.count(css(".night .foretold")) == 0
  tab.click("4 × 29 h")
  expect read_attribute(tab, "[data-night='Dec 7'] .planet-b .foretold", "y") == "56"
  tab.click("2 × 58 h")
  expect tab.count(css("[data-night='Dec 7'] .foretold")) == 0
}
