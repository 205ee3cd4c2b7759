// How a season that was worked out by hand ends.
import test_tabs { BrowserTab, css, role, wait }
import ../playing {
  announce, ask_for_help, by_hand_after, entry, label_button, labels_shown, logbook_cells,
  open_notebook, store_logbook, toggle_label, try_orbit, verdict,
}

with test_tabs

// Waits for the verdict, and gives the logbook's result and what's said of the labels.
fn ending(tab: BrowserTab) -> List<Text> {
  wait(9s)
  tab.click("Other stars")
  [logbook_cells(tab)[2]] + tab.texts(css(".labelled"))
}

test "a win by hand is scored from the record, and says how many labels were right" {
  set_time_limit(120s)
  tab = by_hand_after("taurus-26", ["Dec 1", "Dec 5", "Dec 9"])
  toggle_label(tab, "Dec 1, 21:00", "b")
  is_helped = each(false, true)
  if is_helped { ask_for_help(tab) }
  announce(tab, ["Dec 10, 09:00"])
  tab.click("Other stars")
  expect logbook_cells(tab) == ["Taurus 26", "3", "Announced"] and tab.count(css(".labelled")) == 0
  tab.click("Close")
  if is_helped {
    expect ending(tab) == ["Discovered"] and not tab.screen().contains("label")
  } else {
    expect ending(tab) == ["Discovered by hand", "You labelled 1 of 2 dips rightly."]
  }

  expect tab.texts(css(".score")) == [
    "You watched 3 nights. The observatory's robot needs 10 to be sure of this star, so you beat it.",
  ]
}

test "labels that settle a twin's orbit leave the win a gamble" {
  set_time_limit(120s)
  dates = ["Dec 4", "Dec 8", "Dec 10", "Dec 13", "Dec 14", "Dec 18", "Dec 19", "Dec 22"]
  tab = by_hand_after("gemini-31", dates)
  for dip in ["Dec 8, 22:00", "Dec 22, 02:00"] { toggle_label(tab, dip, "c") }

  for dip in ["Dec 10, 02:00", "Dec 14, 23:00", "Dec 18, 20:00", "Dec 19, 03:00"] {
    toggle_label(tab, dip, "b")
  }

  open_notebook(tab, "c")
  said = tab.texts(css(".gap button")).map(offer => {
    tab.click(offer)
    "{offer}: {tab.texts(css(".verdict strong"))[0]}"
  })

  expect said == [
    "5 × 68 h: Fits so far.",
    "10 × 34 h: Doesn't fit your labels.",
    "17 × 20 h: Crossed off.",
    "20 × 17 h: Crossed off.",
  ]
  tab.click("10 × 34 h")
  expect verdict(tab).contains("at 20:00 on the night of Dec 18")
  announce(tab, ["Dec 24, 00:00", "Dec 25, 22:00"])
  expect ending(tab) == ["Discovered by hand", "You labelled 6 of 6 dips rightly."]
  expect tab.texts(css(".score"))[0].ends_with("Your gamble paid off.")
  expect tab.texts(role(:tab))[1] == "c 6 orbits"
}

test "a right label names every planet that crossed, and a miss is told of its labels too" {
  set_time_limit(120s)
  tab = by_hand_after("auriga-5", ["Dec 2"])
  expect tab.has_text(css(".summary"), "1 dip: 2.35% at 03:00.")
  for planet in ["b", "c"] { toggle_label(tab, "Dec 2, 03:00", planet) }

  for (planet, period) in [("c", 63), ("b", 40)] {
    try_orbit(tab, planet, period, 33)
    expect verdict(tab).starts_with("Fits so far.")
  }

  right = each(0, 1)
  if right == 0 {
    toggle_label(tab, "Dec 2, 03:00", "b")
    expect verdict(tab).starts_with("Doesn't fit your labels.")
  }

  announce(tab, ["Dec 4, 19:00", "Dec 5, 17:00"])
  expect ending(tab) == ["Missed", "You labelled {right} of 1 dip rightly."]
}

test "the link that's copied doesn't choose a way" {
  tab = by_hand_after("taurus-26", ["Dec 1"])
  announce(tab, ["Dec 3, 07:00"])
  wait(4s)
  tab.click("Copy a link to this one")
  expect (tab.copied() else "").ends_with("/?star=taurus-26")
  expect tab.is_visible("Link copied. A friend who opens it gets the same planets and weather.")
}

test "a season with no dips has no word on labels" {
  tab = by_hand_after("taurus-26", [])
  announce(tab, [3])
  expect ending(tab) == ["Discovered by hand"]
}

test "labels are fixed by the announcement, and nothing is given away until the verdict" {
  tab = by_hand_after("auriga-2", ["Dec 1"])
  toggle_label(tab, "Dec 1, 00:00", "c")
  announce(tab, [35, 31])
  expect tab.is_disabled(label_button("Dec 1, 00:00", "b")) and tab.is_visible("1 dip: c at 00:00.")
  expect tab.texts(role(:tab)) == ["b None kept", "c None kept"]
  wait(6s)
  expect tab.is_visible("1 dip: b at 00:00.") and tab.count(css(".labelling")) == 0
  expect tab.texts(role(:tab)) == ["b 57 orbits", "c 1,824 orbits"]
  tab.reload()
  expect tab.is_visible("You labelled 0 of 1 dip rightly.")
}

test "a tab that hasn't heard of the announcement can't change a label" {
  tab = by_hand_after("auriga-2", ["Dec 1"])
  finished = entry("auriga-2", [0], announced: [35, 31], is_won: true, way: :by_hand)
  store_logbook(tab, [finished], is_heard: false)
  toggle_label(tab, "Dec 1, 00:00", "b")
  expect labels_shown(tab) == [""]
  tab.reload()
  expect tab.is_visible("You labelled 0 of 1 dip rightly.")
}
