import random
import test_tabs { BrowserTab, css, role, wait }
import ./playing {
  auriga_after, entry, logbook_cells, open_notebook, star_after, store_logbook, try_orbit, watch,
}

with test_tabs

// The period and the start in a planet's fold. An untouched one is at 40 hours, and isn't drawn in
// the calendar.
fn fold_of(tab: BrowserTab, planet: Str) -> Text {
  open_notebook(tab, planet)
  period = tab.value("Trial period")
  if period == "40" and tab.count(css(".night .foretold")) == 0 { return "untouched" }
  "{period}/{tab.value("Trial start")}"
}

test "a trial with only a period outlasts a reload, and goes on following its best start" {
  set_time_limit(120s)
  tab = star_after("taurus-26", [])
  tab.type("Trial period", "34")
  tab.reload()
  tab.click("Other stars")
  expect logbook_cells(tab).is_empty()
  expect tab.is_visible("The stars that you watch will be listed here.")
  tab.click("Close")
  watch(tab, "Dec 1")
  expect fold_of(tab, "b") == "34/3"
  for date in ["Dec 5", "Dec 9"] { watch(tab, date) }

  // Three orbits stand, but they agree on the next crossing, so it's no gamble.
  expect tab.texts(role(:tab)) == ["b 3 orbits"]
  tab.click("Announce…")
  expect tab.texts(css("option:checked")) == ["Dec 10, 09:00"]
  tab.click("Send the announcement")
  wait(4s)
  expect tab.texts(css(".score")) == [
    "You watched 3 nights. The observatory's robot needs 10 to be sure of this star, so you beat it.",
  ]
}

test "a reload fills in the form from each planet's trial, and leaves an untouched fold untouched" {
  set_time_limit(120s)
  dates = ["Dec 1", "Dec 3", "Dec 7", "Dec 9", "Dec 12", "Dec 15", "Dec 18", "Dec 20"]
  tab = star_after("orion-77", dates)
  try_orbit(tab, "b", 30, 27)
  try_orbit(tab, "c", 42, 6)
  tab.reload()
  expect ["b", "c", "d"].map(planet => fold_of(tab, planet)) == ["30/27", "42/6", "untouched"]
  tab.click("Announce…")
  expect tab.texts(css("option:checked")) == ["Dec 21, 15:00", "Dec 21, 06:00", "Choose an hour"]
}

test "each star keeps its own trials, and a trial doesn't make it the star that was played last" {
  set_time_limit(120s)
  tab = auriga_after(["Dec 1"])
  try_orbit(tab, "b", 70, 65)
  tab.visit("/?star=auriga-3")
  expect fold_of(tab, "b") == "untouched"
  try_orbit(tab, "b", 50, 7)
  tab.click("Other stars")
  expect logbook_cells(tab) == ["Auriga 2", "1", "Under way"]
  tab.click("Auriga 2")
  expect fold_of(tab, "b") == "70/65"
  tab.back()
  expect fold_of(tab, "b") == "50/7"
  tab.visit("/")
  expect tab.address() == "/?star=auriga-2" and fold_of(tab, "b") == "70/65"
}

test "a trial that can't be read costs only itself" {
  set_time_limit(120s)
  tab = auriga_after(["Dec 1"])
  tab.store(:local, "trial/auriga-2/b", `{"orbit":{"period":29,"start":6}}`)
  tab.store(
    :local,
    "trial/auriga-2/c",
    each("", "[", `{"period":15}`, `{"period":73}`, `{"orbit":{"period":39,"start":39}}`),
  )
  tab.reload()
  expect fold_of(tab, "b") == "29/6" and fold_of(tab, "c") == "untouched"
  expect tab.is_visible("11 nights left") and tab.count(role(:alert)) == 0
  try_orbit(tab, "c", 39, 31)
  tab.reload()
  expect fold_of(tab, "c") == "39/31"
}

test "a trial that can't be saved is still tried, and costs only itself" {
  tab = auriga_after([])
  try_orbit(tab, "b", 29, 6)
  tab.set_storage_full(true)
  try_orbit(tab, "c", 39, 31)
  expect fold_of(tab, "c") == "39/31" and tab.count(role(:alert)) == 0
  tab.set_storage_full(false)
  watch(tab, "Dec 1")
  tab.reload()
  expect fold_of(tab, "b") == "29/6" and fold_of(tab, "c") == "untouched"
  expect tab.is_visible("11 nights left")
}

test "a tab that hasn't heard of another's moves and trials doesn't save over them" {
  tab = auriga_after(["Dec 1"])
  store_logbook(tab, [entry("auriga-2", [0], announced: [35, 31], is_won: true)], is_heard: false)
  logbook = tab.stored(:local, "logbook")
  tab.store(:local, "trial/auriga-2/b", `{"period":29}`, is_heard: false)
  tab.store(:local, "trial/auriga-2/c", `{"period":60}`, is_heard: false)
  try_orbit(tab, "c", 39, 31)
  expect tab.stored(:local, "logbook") == logbook
  tab.reload()
  expect tab.is_visible("Right on time. The discovery is yours.")
  expect tab.value("Trial period") == "29"
  open_notebook(tab, "c")
  expect tab.value("Trial period") == "39" and tab.value("Trial start") == "31"
}

type Step = try_it | try_in_both | try_with_storage_full | watch_a_night | reload

// The model has each planet's latest trial that was saved, and what each tab should show.
test "two tabs keep the later trial of each planet, and no trial touches the logbook" {
  set_time_limit(120s)
  var rng = random.new(each(0..3))
  tabs = [auriga_after([]), auriga_after([])]
  planets = ["b", "c"]
  var saved: List<Text> = ["untouched", "untouched"]
  var shown = List.filled(2, saved), nights = 0
  for round in 0..15 {
    (here, planet) = (rng.below(2), rng.below(2))
    (tab, other) = (tabs[here], tabs[1 - here])
    (period, start) = (41 + round, 1 + rng.below(40))
    logbook = tab.stored(:local, "logbook")
    step = Step.all[round % Step.all.size]
    match step {
      :try_it | :try_in_both => {
        if step is :try_in_both { try_orbit(other, planets[planet], 72, 71) }
        try_orbit(tab, planets[planet], period, start)
        saved[planet] = "{period}/{start}"
        for edit folds in shown { folds[planet] = saved[planet] }
      }
      :try_with_storage_full => {
        tab.set_storage_full(true)
        try_orbit(tab, planets[planet], period, start)
        tab.set_storage_full(false)
        shown[here][planet] = "{period}/{start}"

        // Hearing of the other planet's trial mustn't undo this one.
        try_orbit(other, planets[1 - planet], period, 0)
        saved[1 - planet] = "{period}/0"
        for edit folds in shown { folds[1 - planet] = saved[1 - planet] }
      }
      :watch_a_night => {
        nights += 1
        watch(tab, "Dec {nights}")
      }
      :reload => {
        tab.reload()
        shown[here] = saved
      }
    }

    if step is not :watch_a_night { expect tab.stored(:local, "logbook") == logbook }
    for i, each_tab in tabs {
      expect planets.map(letter => fold_of(each_tab, letter)) == shown[i]
      expect each_tab.count(css(".night.watched")) == nights and each_tab.count(role(:alert)) == 0
    }
  }
}
