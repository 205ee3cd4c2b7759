import test_tabs { BrowserTab, css, role }
import ../playing {
  by_hand_after, clear_label, form_notes, keep_orbit, open_notebook, pick, read_attribute,
  three_kept, toggle_label, try_orbit, verdict, wait_for_hours, watch,
}

with test_tabs

// Each kept orbit, as "period/start".
fn kept(tab: BrowserTab) -> List<Text> {
  tab.texts(css(".shortlist [aria-pressed]")).map(name => {
    words = name.words().list()
    "{words[1]}/{words[4]}"
  })
}

fn verdicts(tab: BrowserTab) -> List<Text> { tab.texts(css(".shortlist li strong")) }

fn prospect_for_b(tab: BrowserTab, date: Str) -> Text {
  pick(tab, date)
  tab.texts(css(".prospects li"))[0]
}

fn form(tab: BrowserTab) -> List<Text> {
  tab.click("Announce…")
  hours = tab.texts(css("option:checked"))
  tab.click("Not yet")
  hours
}

test "the gap strikes nothing out, and the calendar counts the orbits that are kept" {
  set_time_limit(120s)
  tab = three_kept()
  expect tab.is_visible("The last two labelled dips are 120 hours apart. That could be")
  expect tab.texts(css(".gap button:not(.refuted)"))
    == ["2 × 60 h", "3 × 40 h", "4 × 30 h", "5 × 24 h", "6 × 20 h"]
  tab.click("5 × 24 h")
  expect tab.value("Trial start") == "3"
  expect verdict(tab).starts_with("Crossed off. It would cross at 21:00 on the night of Dec 1,")
  expect tab.is_disabled("Keep this orbit")

  tab.reload()
  expect kept(tab) == ["60/27", "40/27", "30/27"]
  expect tab.texts(role(:tab)) == ["b 3 kept", "c None kept", "d None kept"]
  expect prospect_for_b(tab, "Dec 13") == "b crosses that night on 1 of 3 kept orbits"
  expect prospect_for_b(tab, "Dec 17") == "b crosses that night on 3 of 3 kept orbits"
  expect prospect_for_b(tab, "Dec 14") == "b crosses that night on 0 of 3 kept orbits"
  expect read_attribute(tab, "[data-night='Dec 13'] .planet-b .chance", "width") == "58%"
  expect read_attribute(tab, ".dots.fitting", "d") == "M60 45h0M40 45h0M30 45h0"
}

test "a kept orbit's verdict follows the labels and the hours shown, and it stays listed" {
  set_time_limit(120s)
  tab = three_kept()
  toggle_label(tab, "Dec 7, 01:00", "b")
  expect verdicts(tab) == List.filled(3, "Doesn't fit your labels.")
  expect prospect_for_b(tab, "Dec 13") == "b has no kept orbit that fits"
  expect tab.count(css(".chance")) == 0
  clear_label(tab, "Dec 7, 01:00")
  expect verdicts(tab) == List.filled(3, "Fits so far.")

  pick(tab, "Dec 15")
  tab.click("Watch Dec 15")
  wait_for_hours(tab, 11)
  expect verdicts(tab)[1] == "Fits so far."
  wait_for_hours(tab, 12)
  expect tab.texts(css(".shortlist li p"))[1]
    == "Crossed off. It would cross at 05:00 on the night of Dec 15, but that hour was clear and had no dip."
  test_tabs.wait(2s)
  watch(tab, "Dec 18")
  expect verdicts(tab) == ["Fits so far.", "Crossed off.", "Fits so far."]
  toggle_label(tab, "Dec 18, 03:00", "b")
  expect verdicts(tab) == ["Doesn't fit your labels.", "Crossed off.", "Fits so far."]
  expect prospect_for_b(tab, "Dec 19") == "b crosses that night on 0 of 1 kept orbits"
  expect read_attribute(tab, ".dots.unfit", "d") == "M60 45h0M40 45h0"

  tab.click("Period 40 h, start 27 h: put it in the fold")
  expect tab.value("Trial period") == "40" and tab.value("Trial start") == "27"
  try_orbit(tab, "c", 42, 6)
  expect form(tab) == ["Dec 20, 09:00", "Dec 19, 12:00", "Choose an hour"]
  open_notebook(tab, "b")
  tab.click("Drop period 40 h, start 27 h")
  tab.reload()
  expect kept(tab) == ["60/27", "30/27"]
}

// Taurus 26 dips at hour 3, and at no other on Dec 1.
test "the form has the trial if it fits, or else the only kept orbit that fits" {
  set_time_limit(120s)
  tab = by_hand_after("taurus-26", ["Dec 1"])
  toggle_label(tab, "Dec 1, 21:00", "b")
  expect verdict(tab).starts_with("Fits so far.") and form(tab) == ["Choose an hour"]
  keep_orbit(tab, "b", 34, 3)
  tab.type("Trial period", "50")
  expect form(tab) == ["Dec 3, 23:00"]
  tab.type("Trial start", "20")
  expect form(tab) == ["Dec 3, 07:00"]
  tab.click("Keep this orbit")
  expect form(tab) == ["Dec 3, 07:00"]
  keep_orbit(tab, "b", 51, 3)
  tab.type("Trial start", "4")
  expect form(tab) == ["Choose an hour"]
}

test "one kept orbit that fits doesn't count as pinning the planet down" {
  tab = by_hand_after("taurus-26", ["Dec 1"])
  toggle_label(tab, "Dec 1, 21:00", "b")
  keep_orbit(tab, "b", 40, 3)
  expect verdicts(tab) == ["Fits so far."]
  expect tab.is_visible("Label the dips, keep orbits that fit, and watch where they disagree.")
  expect tab.texts(css(".booking button.primary")) == ["Watch Dec 2"]
}

test "the form gives no opinion of any hour" {
  tab = by_hand_after("taurus-26", ["Dec 1", "Dec 5", "Dec 9"])
  tab.click("Announce…")
  for hour in ["Dec 10, 09:00", "Dec 10, 10:00"] {
    tab.type("Next crossing of b", hour)
    expect tab.texts(css(".support")).join("") == "" and tab.is_enabled("Send the announcement")
  }
}

test "an orbit that only the labels are against can be kept" {
  tab = by_hand_after("orion-77", ["Dec 1"])
  toggle_label(tab, "Dec 1, 00:00", "c")
  keep_orbit(tab, "b", 42, 6)
  expect verdicts(tab) == ["Doesn't fit your labels."]
}

test "each planet keeps up to twelve different orbits, and that's no move" {
  set_time_limit(120s)
  tab = by_hand_after("auriga-2", [])
  for period in 50..62 {
    tab.type("Trial period", "{period}")
    tab.click("Keep this orbit")
    expect tab.is_disabled("Keep this orbit") and tab.is_visible("It's on the shortlist.")
  }

  tab.type("Trial period", "62")
  expect tab.is_disabled("Keep this orbit") and kept(tab).size == 12
  keep_orbit(tab, "c", 62, 1)
  expect kept(tab) == ["62/1"]
  open_notebook(tab, "b")
  tab.click("Drop period 50 h, start 0 h")
  tab.click("Keep this orbit")
  expect kept(tab) == List.filled_by(12, i => "{51 + i}/0")
  expect tab.stored(:local, "logbook") is none and tab.is_visible("Assisted")
  tab.visit("/?star=auriga-3&by=hand")
  expect kept(tab).is_empty()
}

test "the map counts the kept orbits, and the shortlist says why it can't take one" {
  set_time_limit(120s)
  tab = by_hand_after("auriga-2", ["Dec 1"])
  expect tab.texts(css(".hint")) == ["Label each dip with the planets that you think made it."]
  expect form_notes(tab)
    == List.filled(2, "Try an orbit that fits, and its hour is filled in here.")
  keep_orbit(tab, "b", 29, 6)
  expect tab.texts(css(".count")) == ["1 orbit kept"]
  try_orbit(tab, "b", 30, 6)
  expect tab.is_visible("You can keep up to 12 for each planet.")
  for period in 30..=40 { keep_orbit(tab, "b", period, 6) }

  expect tab.texts(css(".count")) == ["12 orbits kept"]
  try_orbit(tab, "b", 41, 6)
  expect tab.is_visible("The shortlist is full. Drop an orbit to make room.")
  try_orbit(tab, "b", 29, 5)
  expect tab.is_visible("An orbit that's crossed off can't be kept.")
}

test "two tabs share a shortlist, and one that's behind loses none of the other's orbits" {
  (first, second) = (by_hand_after("auriga-2", []), by_hand_after("auriga-2", []))
  keep_orbit(first, "b", 29, 6)
  expect kept(second) == ["29/6"]
  unheard = `{"orbits":[{"period":29,"start":6},{"period":58,"start":6}]}`
  second.store(:local, "shortlist/auriga-2/b", unheard, is_heard: false)
  keep_orbit(second, "b", 30, 7)
  first.click("Drop period 29 h, start 6 h")
  expect kept(first) == ["58/6", "30/7"] and kept(second) == ["58/6", "30/7"]
}

test "a shortlist that can't be saved or read costs only itself" {
  set_time_limit(120s)
  tab = by_hand_after("orion-77", [])
  keep_orbit(tab, "b", 29, 6)
  tab.set_storage_full(true)
  for period in [30, 31] { keep_orbit(tab, "c", period, 7) }

  expect kept(tab) == ["30/7", "31/7"] and tab.count(role(:alert)) == 1
  tab.set_storage_full(false)
  thirteen = List.filled_by(13, start => `{"period":40,"start":` + "{start}}")
  unreadable = each("[", thirteen.join(","), "{thirteen[0]},{thirteen[0]}")
  tab.store(:local, "shortlist/orion-77/d", `{"orbits":[` + unreadable + "]}")
  tab.reload()
  expect tab.texts(role(:tab)) == ["b 1 kept", "c None kept", "d None kept"]
}
