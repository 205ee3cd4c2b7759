import test_tabs { BrowserTab, css }
import ../playing { star_after }

with test_tabs

fn key_of(tab: BrowserTab, panel: Str) -> List<Text> { tab.texts(css("{panel} .legend li")) }

test "both keys name the mark of a dip that fits either twin, and the calendar's a seen dip" {
  tab = star_after("gemini-1", ["Dec 1"])
  expect tab.has_text(css(".summary"), "b or c at 02:00")
  expect key_of(tab, ".almanac") == [
    "Wider is likelier to cross",
    "Trial orbit",
    "Seen dip",
    "Either planet's dip",
    "No crossing",
    "Clouded",
  ]
  expect key_of(tab, ".workbench") == [
    "This planet's dip",
    "Either planet's dip",
    "No crossing",
    "Clouded",
    "Contradicts the trial",
  ]
}
