// secret.stet proves that a season's answers give nothing away. These tests check that the page
// asks it only about the hours that have been shown.
import test_tabs { BrowserTab, css, open_tab, wait }
import ./playing { announce, logbook_cells, read_attribute, watch, wait_for_hours }

with test_tabs

// Each star is in a browser of its own, so that the two share no logbook.
fn open_auriga(number: Int) -> BrowserTab {
  open_tab("/?star=auriga-{number}", browser: "auriga {number}")
}

// The page's words and shapes, without the star's name, its forecasts and the size of the noise.
fn appearance(tab: BrowserTab) -> List<Text> {
  words = tab.texts(
    css(
      ".allowance, .report:has(.curve), .depths, .advice, .prospects li, .booking button, .workbench"
    )
  )
  shapes = [
    "main *:not(.weather *)",
    ".primary",
    ".chance",
    ".foretold",
    ".crossed",
    ".absent",
    ".clouded",
    ".objection",
    ".standing",
    ".dimmed",
    ".here",
  ].map(selector => "{tab.count(css(selector))} of {selector}")

  words
    + shapes
    + [read_attribute(tab, ".dots.standing", "d"), read_attribute(tab, ".band.planet-c rect", "y")]
}

// On Dec 1, Auriga 37 is steady all night, while Auriga 2 dips in the seventh hour. Auriga 11 and
// 14 are steady and then clouded for ten hours, and the cloud hides a crossing of 11's.
test "two stars look the same until the hour in which their readings differ" {
  set_time_limit(120s)
  (first, second, hours_alike) = each((2, 37, 6), (11, 14, 10))
  (one, other) = (open_auriga(first), open_auriga(second))
  expect appearance(one) == appearance(other)
  one.click("Watch Dec 1")
  other.click("Watch Dec 1")
  for count in 0..=hours_alike {
    wait_for_hours(other, count)
    expect appearance(one) == appearance(other)
  }

  wait_for_hours(other, hours_alike + 1)
  expect appearance(one) != appearance(other)
}

// Auriga 1 is steady all through Dec 1 too. Auriga 37's b then crosses at hour 28, and 1's doesn't.
test "the announcement's form doesn't hint at which hour is right" {
  (one, other) = (open_auriga(1), open_auriga(37))
  for tab in [one, other] {
    tab.click("Watch Dec 1")
    wait(5s)
    tab.type("Trial period", "59")
    tab.type("Trial start", "28")
  }

  expect appearance(one) == appearance(other)
  for tab in [one, other] { tab.click("Announce…") }

  expect one.value("Next crossing of b") == "28" and other.value("Next crossing of b") == "28"
  expect one.texts(css("dialog")) == other.texts(css("dialog"))
  expect one.has_text(css("dialog"), "A gamble")
}

// Auriga 2's b crosses at hour 6, and its c at hour 31, which is 01:00 on Dec 3.
fn announce_for_c(hour: Int) -> BrowserTab {
  tab = open_tab("/?star=taurus-26", browser: "announces {hour}")
  watch(tab, "Dec 1")
  tab.visit("/?star=auriga-2")
  tab.set_frame_rate(4)
  announce(tab, [6, hour])
  tab.click("Other stars")
  tab
}

// All the words on the page, but for the hour that was announced and the finale's running clock.
fn words(tab: BrowserTab) -> Text {
  shown = tab.texts(css(".masthead, .results, .panel:not(.finale), dialog")).join("\n")
  shown.replace("Dec 3, 01:00", "the hour").replace("Dec 4, 06:00", "the hour")
}

test "a win and a miss read the same, at their star or another, until the finale parts them" {
  set_time_limit(120s)
  (winner, loser) = (announce_for_c(31), announce_for_c(60))
  for tab in [winner, loser] {
    tab.click("Taurus 26")
    tab.click("Other stars")
  }

  expect words(winner) == words(loser)
  for tab in [winner, loser] {
    tab.click("Auriga 2")
    tab.click("Other stars")
  }

  expect winner.is_visible("Waiting…")
  while winner.has_text(css("#finale-title"), "Telescopes turn to") {
    if winner.is_visible("Waiting…") { expect words(winner) == words(loser) }
    expect logbook_cells(winner) == ["Auriga 2", "0", "Announced", "Taurus 26", "1", "Under way"]
    wait(300ms)
  }

  wait(300ms)
  expect logbook_cells(winner)[2] == "Discovered" and logbook_cells(loser)[2] == "Missed"
}
