import test_tabs { css, open_tab, role, wait }
import ./playing {
  announce, auriga_after, by_hand_after, entry, pick, read_attribute, star_after, store_logbook,
  watch,
}

with test_tabs

test "a booking spends a night, and closes the nights that it skipped" {
  tab = auriga_after([])
  expect tab.is_visible("12 nights left")
  pick(tab, "Dec 4")
  expect tab.texts(css(".forecast")) == [
    "Dec 4: Mostly clear. Expect 0 to 1 of its 12 hours to be clouded. Skips 3 nights for good.",
  ]
  watch(tab, "Dec 4")
  expect tab.is_visible("11 nights left") and tab.count(css(".lamps .lit")) == 11
  expect tab.is_disabled("Dec 3, Overcast") and tab.is_checked("Dec 5, Patchy cloud")
  expect not tab.has_text(css(".forecast"), "Skips")
}

test "a watched night can't be booked again" {
  tab = auriga_after(["Dec 1"])
  pick(tab, "Dec 1")
  expect tab.is_visible("You watched Dec 1. Choose a later night to book.")
  expect tab.texts(css(".booking button")) == ["Announce…"]
}

test "a double click books one night" {
  tab = auriga_after([])
  tab.double_click("Watch Dec 1")
  wait(6s)
  expect tab.is_visible("11 nights left") and tab.is_visible("Watch Dec 2")
}

test "the telescope is closed after twelve nights" {
  tab = auriga_after([])
  for day in 1..=12 { watch(tab, "Dec {day}") }

  expect tab.is_visible("0 nights left") and tab.is_visible("All twelve nights are spent.")
  expect tab.is_disabled("Dec 13, Overcast")
}

test "the season can end with nights unspent" {
  tab = auriga_after(["Jan 5"])
  expect tab.is_visible("11 nights left") and tab.is_visible("The season has no more nights.")
}

test "the calendar shows each hour that was seen, in its planet's lane" {
  tab = auriga_after(["Dec 7"])
  expect read_attribute(tab, "[data-night='Dec 7'] .planet-b .crossed", "y") == "56"
  expect read_attribute(tab, "[data-night='Dec 7'] .planet-c .crossed", "y") == "32"
  expect read_attribute(tab, "[data-night='Dec 7'] .planet-b .clouded", "y") == "88"
  expect tab.count(css(".night .planet-b .absent")) == 10
}

test "a coming night shows where the standing orbits cross" {
  tab = auriga_after(["Dec 1", "Dec 6"])
  expect tab.texts(css(".prospects li"))
    == ["b crosses that night on 1 of 2 orbits", "c crosses that night on 401 of 1,490 orbits"]
  expect read_attribute(tab, "[data-night='Dec 7'] .planet-b .chance", "y") == "58"
  expect read_attribute(tab, "[data-night='Dec 7'] .planet-b .chance", "width") == "71%"
}

test "a reload partway through a night doesn't give it back" {
  tab = auriga_after([])
  tab.click("Watch Dec 1")
  wait(500ms)
  expect tab.count(css(".night .crossed")) == 0
  tab.reload()
  expect tab.is_visible("11 nights left") and tab.count(css(".night .crossed")) == 1
}

test "two tabs share one season" {
  (first, second) = (auriga_after([]), auriga_after([]))
  pick(second, "Dec 2")
  watch(first, "Dec 4")
  expect second.is_visible("11 nights left") and second.is_visible("Watch Dec 5")
}

test "a tab that hasn't heard of a later booking can't book an earlier night" {
  tab = auriga_after([])
  store_logbook(tab, [entry("auriga-2", [3])], is_heard: false)
  watch(tab, "Dec 1")
  expect tab.is_visible("11 nights left") and tab.is_disabled("Dec 1, Mostly clear")
}

test "a tab that hasn't heard of a later booking can't announce an hour that has passed" {
  tab = auriga_after([])
  tab.click("Announce…")
  tab.type("Next crossing of b", "6")
  tab.type("Next crossing of c", "31")
  store_logbook(tab, [entry("auriga-2", [3])], is_heard: false)
  tab.click("Send the announcement")
  expect tab.count(css(".finale")) == 0 and tab.is_visible("Watch Dec 5")
}

test "a tab that hasn't heard of another star's booking doesn't save over it" {
  tab = auriga_after([])
  store_logbook(tab, [entry("orion-4", [3])], is_heard: false)
  watch(tab, "Dec 1")
  tab.visit("/?star=orion-4")
  expect tab.is_visible("The night of Dec 4") and tab.is_visible("11 nights left")
}

test "a finished season that the first release saved opens as it was left" {
  tab = auriga_after([])
  saved = `{"entries":[{"star":{"constellation":"auriga","number":2},"moves":[{"book":0},{"announce":[35,31]}],"is_won":true}]}`
  tab.store(:local, "logbook", saved)
  tab.reload()
  expect tab.is_visible("Right on time. The discovery is yours.")
  expect tab.is_visible("1 dip: b at 00:00.") and tab.is_visible("11 nights left")
  expect tab.has_text(css(".score"), "to be sure of this star. Your gamble paid off.")
}

test "a season that an earlier release saved under way is assisted, unless it says by hand" {
  tab = by_hand_after("auriga-2", [])
  (saved, tally) = each(
    (
      `{"entries":[{"star":{"constellation":"auriga","number":2},"moves":[{"book":0},{"book":5}]}]}`,
      "b 2 orbits",
    ),
    (
      `{"entries":[{"star":{"constellation":"auriga","number":2},"moves":[{"book":0},{"book":5}],"way":"by_hand"}]}`,
      "b None kept",
    ),
  )
  tab.store(:local, "logbook", saved)
  tab.reload()
  expect tab.is_visible("10 nights left") and tab.texts(role(:tab))[0] == tally
}

test "the game goes on when the browser can't save it" {
  tab = auriga_after([])
  tab.set_storage_full(true)
  watch(tab, "Dec 1")
  watch(tab, "Dec 2")
  expect tab.is_visible("10 nights left")
}

test "a tab that has stopped saving says so, however long it's played" {
  tab = auriga_after([])
  tab.set_storage_full(true)
  watch(tab, "Dec 1")
  if tab.is_visible("Dismiss") { tab.click("Dismiss") }

  // There's room again, but this tab's logbook is now behind the other's, and isn't saved over it.
  tab.set_storage_full(false)
  _ = star_after("orion-4", ["Dec 1"])
  watch(tab, "Dec 2")
  expect tab.count(role(:alert)) == 1 and tab.has_text(role(:alert), "saved")
}

test "a logbook that can't be read at all doesn't vanish without a word" {
  tab = auriga_after(["Dec 1"])
  tab.store(:local, "logbook", `{"entries":[{"star":{"constell`)
  tab.reload()
  expect tab.count(role(:alert)) == 1 and tab.has_text(role(:alert), "couldn't be read")
}

test "an address that names no star, or a damaged logbook, opens a fresh season" {
  tab = open_tab("/?star=lyra-0")
  tab.store(:local, "logbook", "not a logbook")
  tab.reload()
  expect tab.is_visible("Taurus 26 · One planet") and tab.is_visible("12 nights left")
}

test "a saved night that isn't in the season costs no other move, on its star or another" {
  tab = auriga_after([])
  damaged = `{"entries":[{"star":{"constellation":"auriga","number":2},"moves":[{"book":3}]},{"star":{"constellation":"orion","number":4},"moves":[{"book":36},{"book":5}]}]}`
  tab.store(:local, "logbook", damaged)
  tab.reload()
  expect tab.texts(css(".allowance")) == ["11 nights left"]
  watch(tab, "Dec 5")

  // What was passed over isn't destroyed by the next save.
  expect tab.stored(:local, "logbook.replaced") == damaged
  tab.visit("/?star=orion-4")
  expect tab.is_visible("The night of Dec 6") and tab.is_visible("11 nights left")
}

test "the advice and the prospects follow the game" {
  tab = auriga_after([])
  expect tab.is_visible("Hunt for a first dip on a clear night.")
  watch(tab, "Dec 1")
  expect tab.is_visible("Watch a night on which the standing orbits disagree.")
  for date in ["Dec 7", "Dec 12"] { watch(tab, date) }

  expect tab.is_visible("No doubt is left. Find each orbit in the fold, and announce.")
  pick(tab, "Dec 18")
  expect tab.texts(css(".prospects li")) == ["b will cross that night", "c won't cross that night"]
  expect star_after("orion-4", ["Jan 5"]).is_visible("Choose your best orbits, and announce.")
}

test "the instructions open and close" {
  tab = auriga_after([])
  tab.click("How to play")
  expect tab.has_text(role(:dialog), "of 16 to 72 whole hours")
  expect tab.has_text(role(:dialog), "Working a star out by hand")
  tab.click("To the telescope")
  expect tab.count(role(:dialog)) == 0
}

test "the page fits a phone, from the first night to the end" {
  set_time_limit(120s)
  tab = star_after("orion-4", ["Dec 1", "Dec 5", "Dec 8", "Dec 10", "Dec 14", "Dec 16"])
  tab.resize(each(360, 768), 740)
  expect not tab.overflows_horizontally(css("html"))
  announce(tab, [400, 400, 400])
  wait(9s)
  expect tab.is_visible("Find another star") and not tab.overflows_horizontally(css("html"))
}

test "no run of random clicks, keys and reloads breaks the page" {
  set_time_limit(120s)
  tab = star_after(each("taurus-26", "orion-4", "gemini-4", "orion-77&by=hand"), ["Dec 1", "Dec 5"])
  tab.run_random_steps(60)
}
