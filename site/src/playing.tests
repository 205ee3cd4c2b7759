// Steps for page tests to share. Most of those play Auriga 2, whose figures were worked out apart
// from this program. Its b is 0.70% deep with period 29 and start 6, and its c is 1.70% deep with
// period 39 and start 31. These are its dips and clouds:
//
//     Dec 1    b at 00:00 (0.72%)
//     Dec 2    cloud from 23:00 to 03:00, which hides c at 01:00, and b at 05:00 (0.66%)
//     Dec 4    nothing
//     Dec 6    b at 20:00 (0.79%), and cloud from 21:00 to 00:00
//     Dec 7    c at 22:00 (1.64%), b at 01:00 (0.80%), and cloud at 05:00
//     Dec 12   c at 19:00 (1.66%), b at 21:00 (0.64%), and cloud from 00:00 to 02:00
import json
import test_tabs { BrowserTab, becomes_true, css, open_tab, wait }
import ./calendar { Hour }
import ./logbook { Entry, Logbook, Move, Way }
import ./stars { Star }

pub fn pick(tab: BrowserTab, date: Str) { tab.click(css("[data-night='{date}'] input")) }

pub fn watch(tab: BrowserTab, date: Str) {
  pick(tab, date)
  tab.click("Watch {date}")
  wait(5s)
}

// Books whichever night the calendar has marked, and doesn't wait for it.
pub fn book_next(tab: BrowserTab) { tab.click(css(".booking > button:first-of-type")) }

pub fn go_and_watch(tab: BrowserTab, code: Str, dates: [Str]) {
  tab.visit("/?star={code}")
  for date in dates { watch(tab, date) }
}

pub fn star_after(code: Str, dates: [Str]) -> BrowserTab {
  tab = open_tab("/?star={code}")
  for date in dates { watch(tab, date) }

  tab
}

pub fn by_hand_after(code: Str, dates: [Str]) -> BrowserTab { star_after("{code}&by=hand", dates) }

pub fn auriga_after(dates: [Str]) -> BrowserTab { star_after("auriga-2", dates) }

// Auriga 2 after one night, Orion 77 after two, and then Gemini 31 after one.
pub fn three_stars() -> BrowserTab {
  tab = star_after("auriga-2", ["Dec 1"])
  go_and_watch(tab, "orion-77", ["Dec 1", "Dec 3"])
  go_and_watch(tab, "gemini-31", ["Dec 4"])
  tab
}

// A logbook's entry. Nights are counted from Dec 1, and hours from its dusk.
pub fn entry(
  code: Str,
  nights: [Int],
  announced: List<Hour>? = none,
  is_won: Bool = false,
  way: Way = :assisted,
) -> Entry {
  var moves = nights.map(night => Move.book(night))
  if announced is some(hours) { moves.push(:announce(hours)) }
  Entry { star: Star.from_code(code) else panic("{code} is no star"), moves, is_won, way }
}

// Saves a logbook as another tab would. A frozen tab doesn't hear of that.
pub fn store_logbook(tab: BrowserTab, entries: List<Entry>, is_heard: Bool = true) {
  tab.store(:local, "logbook", json.encode(Logbook { entries }), is_heard: is_heard)
}

// Opens a star with these nights already in the logbook.
pub fn resume(code: Str, nights: [Int], way: Way = :assisted) -> BrowserTab {
  tab = open_tab("/?star={code}")
  store_logbook(tab, [entry(code, nights, way: way)])
  tab.reload()
  tab
}

// Opens Other stars at a star that's unplayed, with a logbook of the widest rows that there can be,
// from Gemini 999 down.
pub fn open_long_logbook(rows: Int) -> BrowserTab {
  tab = open_tab("/?star=taurus-1")
  nights = List.filled_by(12, night => night)
  entries = List.filled_by(rows, row => {
    entry("gemini-{999 - row}", nights, announced: [300, 300], is_won: true, way: :by_hand)
  })

  store_logbook(tab, entries)
  tab.reload()
  tab.click("Other stars")
  tab
}

// Announces an hour for each planet, from b on. Each is a count from dusk on Dec 1, or a name that
// the form has, such as "Dec 10, 09:00".
pub fn announce<T: Shown>(tab: BrowserTab, hours: [T]) {
  tab.click("Announce…")
  for planet, hour in hours {
    tab.type("Next crossing of {["b", "c", "d"][planet]}", "{hour}")
  }

  tab.click("Send the announcement")
}

// What the form says under each planet's hour when it's opened.
pub fn form_notes(tab: BrowserTab) -> List<Text> {
  tab.click("Announce…")
  notes = tab.texts(css(".support"))
  tab.click("Not yet")
  notes
}

pub fn open_notebook(tab: BrowserTab, planet: Str) { tab.click(css("[role=tab] .planet-{planet}")) }

pub fn try_orbit(tab: BrowserTab, planet: Str, period: Int, start: Int) {
  open_notebook(tab, planet)
  tab.type("Trial period", "{period}")

  // A slider that's already at this start has to be moved, or only the period would be tried.
  if tab.value("Trial start") == "{start}" { tab.type("Trial start", "{(start + 1) % period}") }
  tab.type("Trial start", "{start}")
}

// A dip is named by its night, as in "Dec 7, 01:00".
fn spelled_out(dip: Str) -> Text {
  (night, oclock) = dip.cut_text(", ")
  "{oclock else panic("{dip} has no hour")} on the night of {night}"
}

pub fn label_button(dip: Str, planet: Str) -> Text { "Label {spelled_out(dip)} as {planet}" }
pub fn toggle_label(tab: BrowserTab, dip: Str, planet: Str) { tab.click(label_button(dip, planet)) }
pub fn clear_label(tab: BrowserTab, dip: Str) { tab.click("Clear the label of {spelled_out(dip)}") }

// The planets on each dip's label, in the order of the list.
pub fn labels_shown(tab: BrowserTab) -> List<Text> {
  List.filled_by(tab.count(css(".labelling li")), row => {
    tab.texts(css(".labelling li:nth-child({row + 1}) [aria-pressed=true]")).join("")
  })
}

pub fn keep_orbit(tab: BrowserTab, planet: Str, period: Int, start: Int) {
  try_orbit(tab, planet, period, start)
  tab.click("Keep this orbit")
}

// Orion 77 after five nights, with three orbits kept for b.
pub fn three_kept() -> BrowserTab {
  tab = by_hand_after("orion-77", ["Dec 1", "Dec 3", "Dec 7", "Dec 9", "Dec 12"])
  toggle_label(tab, "Dec 1, 00:00", "c")
  for dip in ["Dec 7, 21:00", "Dec 12, 21:00"] { toggle_label(tab, dip, "b") }

  for offer in ["2 × 60 h", "3 × 40 h", "4 × 30 h"] {
    tab.click(offer)
    expect tab.value("Trial start") == "27" and verdict(tab).starts_with("Fits so far.")
    tab.click("Keep this orbit")
  }

  tab
}

pub fn ask_for_help(tab: BrowserTab) {
  tab.click("Ask for help")
  tab.click("Make it assisted")
}

pub fn verdict(tab: BrowserTab) -> Text { tab.texts(css(".verdict")).join("") }

// The cells of the logbook's table, a row after a row, without the buttons. Other stars has to be
// open.
pub fn logbook_cells(tab: BrowserTab) -> List<Text> {
  tab.texts(css("td")).filter(cell => not cell.is_empty() and cell != "Remove")
}

pub fn listed_stars(tab: BrowserTab) -> List<Text> { tab.texts(css(".row-link")) }

pub fn remove_star(tab: BrowserTab, title: Str) {
  tab.click("Remove {title}")
  tab.click("Remove")
}

pub fn remove_from_gemini(tab: BrowserTab, title: Str) {
  tab.visit("/?star=gemini-31")
  tab.click("Other stars")
  remove_star(tab, title)
}

// How many hours of the night that's on show have been drawn.
pub fn hours_shown(tab: BrowserTab) -> Int { tab.count(css(".curve .reading, .curve .cloud")) }

// Lets the night play on until just this many of its hours have been drawn.
pub fn wait_for_hours(tab: BrowserTab, count: Int) {
  expect becomes_true(5s, () => hours_shown(tab) >= count)
  expect hours_shown(tab) == count
}

// One attribute of the only element that matches.
pub fn read_attribute(tab: BrowserTab, selector: Str, name: Str) -> Text {
  tab.attribute(css(selector), name) else panic("{selector} has no {name}")
}
