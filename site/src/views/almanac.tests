import test_tabs { BrowserTab, css }
import ../evidence { Sign }
import ../playing { auriga_after, read_attribute, star_after, wait_for_hours }

with test_tabs

test "the calendar shows each hour that was seen, in its planet's lane" {
  tab = auriga_after(["Dec 7"])
  expect read_attribute(tab, "[data-night='Dec 7'] .planet-b .crossed", "y") == "56"
  expect read_attribute(tab, "[data-night='Dec 7'] .planet-c .crossed", "y") == "32"
  expect read_attribute(tab, "[data-night='Dec 7'] .planet-b .clouded", "y") == "88"
  expect tab.count(css(".night .planet-b .absent")) == 10
}

test "a coming night shows where the standing orbits cross" {
  tab = auriga_after(["Dec 1", "Dec 6"])
  expect tab.texts(css(".prospects li"))
    == ["b crosses that night on 1 of 2 orbits", "c crosses that night on 401 of 1,490 orbits"]
  expect read_attribute(tab, "[data-night='Dec 7'] .planet-b .chance", "y") == "58"
  expect read_attribute(tab, "[data-night='Dec 7'] .planet-b .chance", "width") == "71%"
}

fn key_of(tab: BrowserTab, panel: Str) -> List<Text> { tab.texts(css("{panel} .legend li")) }

test "both keys name the mark of a dip that fits either twin, and the calendar's a seen dip" {
  tab = star_after("gemini-1", ["Dec 1"])
  expect tab.has_text(css(".summary"), "b or c at 02:00")
  expect key_of(tab, ".almanac") == [
    "Wider is likelier to cross",
    "Trial orbit",
    "Seen dip",
    "Either planet's dip",
    "No crossing",
    "Clouded",
  ]
  expect key_of(tab, ".workbench") == [
    "This planet's dip",
    "Either planet's dip",
    "No crossing",
    "Clouded",
    "Contradicts the trial",
  ]
}

// A new kind of mark won't compile until it has a row here.
table swatch_for(sign: Sign) -> Str {
  :crossed    => "dip"
  :unsure     => "either"
  :unlabelled => "unlabelled"
  :absent     => "steady"
  :clouded    => "cloud"
}

// The entry for either planet comes only with its mark, or it would tell of a dip that's to come.
test "at each hour of a night, every mark that's drawn is in its key" {
  set_time_limit(120s)
  tab = star_after(each("gemini-1", "auriga-2"), [])
  tab.click("Watch Dec 1")
  for shown in 0..=12 {
    wait_for_hours(tab, shown)
    for (panel, chart) in [(".almanac", ".night"), (".workbench", ".fold")] {
      for sign in Sign.all {
        is_drawn = tab.count(css("{chart} .{sign.name}")) > 0
        is_named = tab.count(css("{panel} .swatch.{swatch_for(sign)}")) == 1
        expect is_named == (is_drawn or sign is not :unsure | :unlabelled)
      }
    }
  }
}
