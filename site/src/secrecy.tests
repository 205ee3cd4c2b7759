// secret.stet proves that a season's answers give nothing away. These tests check that the page
// asks it only about the hours that have been shown.
import test_tabs { BrowserTab, css, open_tab, wait }
import ./calendar { Hour, hour_name }
import ./playing {
  announce, logbook_cells, read_attribute, toggle_label, try_orbit, watch, wait_for_hours,
}

with test_tabs

// Each star is in a browser of its own, so that the two share no logbook.
fn open_auriga(number: Int) -> BrowserTab {
  open_tab("/?star=auriga-{number}", browser: "auriga {number}")
}

// The page's words and shapes, without the star's name, its forecasts and the size of the noise.
fn appearance(tab: BrowserTab) -> List<Text> {
  words = [
    ".allowance", ".masthead .way", ".report:has(.curve)", ".depths", ".advice", ".prospects li",
    ".booking button", ".workbench", "dialog",
  ]
  shapes = [
    "main *:not(.weather *)", ".planet-b", ".planet-c", ".primary", ".chance", ".foretold",
    ".crossed", ".absent", ".clouded", ".unsure", ".unlabelled", ".objection", ".refuted",
    ".standing", ".dimmed", ".here",
  ]
  figures = if tab.is_visible("Playing by hand") {
    [tab.value("Trial start"), tab.name_of(css(".plumb"))]
  } else {
    [read_attribute(tab, ".dots.standing", "d"), read_attribute(tab, ".band.planet-c rect", "y")]
  }

  tab.texts(css(words.join(", ")))
    + shapes.map(selector => "{tab.count(css(selector))} of {selector}")
    + figures
}

// On Dec 1, Auriga 37 is steady all night, while Auriga 2 dips in the seventh hour. Auriga 11 and
// 14 are steady and then clouded for ten hours, and the cloud hides a crossing of 11's.
test "two stars look the same until the hour in which their readings differ" {
  set_time_limit(120s)
  (first, second, hours_alike) = each((2, 37, 6), (11, 14, 10))
  (one, other) = (open_auriga(first), open_auriga(second))
  expect appearance(one) == appearance(other)
  one.click("Watch Dec 1")
  other.click("Watch Dec 1")
  for count in 0..=hours_alike {
    wait_for_hours(other, count)
    expect appearance(one) == appearance(other)
  }

  wait_for_hours(other, hours_alike + 1)
  expect appearance(one) != appearance(other)
}

// Auriga 1 is steady all through Dec 1 too. Auriga 37's b then crosses at hour 28, and 1's doesn't.
test "the announcement's form doesn't hint at which hour is right" {
  (one, other) = (open_auriga(1), open_auriga(37))
  for tab in [one, other] {
    tab.click("Watch Dec 1")
    wait(5s)
    tab.type("Trial period", "59")
    tab.type("Trial start", "28")
  }

  expect appearance(one) == appearance(other)
  for tab in [one, other] { tab.click("Announce…") }

  expect one.value("Next crossing of b") == "28" and other.value("Next crossing of b") == "28"
  expect one.texts(css("dialog")) == other.texts(css("dialog"))
  expect one.has_text(css("dialog"), "A gamble")
}

// All the words on the page, but for the finale's running clock.
fn words(tab: BrowserTab) -> Text {
  tab.texts(css(".masthead, .results, .panel:not(.finale), dialog")).join("\n")
}

// Announces Auriga 2's b rightly, and gives each thing that the page says while it waits for c,
// first at another star and then at this one.
fn said_while_waiting(hour_for_c: Hour, result: Str) -> List<Text> {
  tab = open_tab("/?star=taurus-26", browser: result)
  watch(tab, "Dec 1")
  tab.visit("/?star=auriga-2")
  announce(tab, [6, hour_for_c])
  var said = List<Text>()
  tab.click("Other stars")
  for star in ["Taurus 26", "Auriga 2"] {
    tab.click(star)
    tab.click("Other stars")
    said.push(words(tab))
  }

  while tab.has_text(css("#finale-title"), "Telescopes turn to") {
    if tab.is_visible("Waiting…") and not said.has(words(tab)) { said.push(words(tab)) }
    expect logbook_cells(tab) == ["Auriga 2", "0", "Announced", "Taurus 26", "1", "Under way"]
    wait(300ms)
  }

  expect logbook_cells(tab)[2] == result
  said.map(text => text.replace(hour_name(hour_for_c), "the hour"))
}

test "a win and a miss read the same, at their star or another, until the finale parts them" {
  set_time_limit(120s)
  before_a_win = said_while_waiting(31, "Discovered")
  expect before_a_win.size == 3 and before_a_win == said_while_waiting(60, "Missed")
}

// Both have one dip on Dec 1, at midnight, and no cloud. Auriga 2's is b's, and Auriga 137's is
// c's.
test "by hand, two stars whose dips are different planets' differ only in the depth" {
  set_time_limit(120s)
  seen = [2, 137].map(number => {
    tab = open_tab("/?star=auriga-{number}&by=hand", browser: "auriga {number}")
    watch(tab, "Dec 1")
    depth = tab.texts(css(".curve .dip text"))[0]
    var looks = [appearance(tab)].list()
    tab.click(css(".plumb"))
    tab.click("Keep this orbit")
    looks.push(appearance(tab))
    toggle_label(tab, "Dec 1, 00:00", "b")
    looks.push(appearance(tab))
    try_orbit(tab, "c", 29, 6)
    tab.click("Announce…")
    tab.type("Next crossing of c", "35")
    looks.push(appearance(tab))
    (depth, looks.map(look => look.map(text => text.replace(depth, "the depth"))))
  })

  expect seen[0].0.starts_with("0.7") and not seen[1].0.starts_with("0.")
  expect seen[0].1 == seen[1].1
}
