// The logbook through reloads, older releases, damage, other tabs, and storage that comes and goes.
import random
import test_tabs { BrowserTab, css, open_tab, role, wait }
import ./logbook { Entry, Logbook }
import ./playing {
  auriga_after, book_next, by_hand_after, entry, listed_stars, pick, remove_star, star_after,
  store_logbook, watch,
}
import ./stars { Star }

with test_tabs

test "a reload partway through a night doesn't give it back" {
  tab = auriga_after([])
  tab.click("Watch Dec 1")
  wait(500ms)
  expect tab.count(css(".night .crossed")) == 0
  tab.reload()
  expect tab.is_visible("11 nights left") and tab.count(css(".night .crossed")) == 1
}

test "two tabs share one season" {
  (first, second) = (auriga_after([]), auriga_after([]))
  pick(second, "Dec 2")
  watch(first, "Dec 4")
  expect second.is_visible("11 nights left") and second.is_visible("Watch Dec 5")
}

test "a tab that hasn't heard of a later booking can't book an earlier night" {
  tab = auriga_after([])
  store_logbook(tab, [entry("auriga-2", [3])], is_heard: false)
  watch(tab, "Dec 1")
  expect tab.is_visible("11 nights left") and tab.is_disabled("Dec 1, Mostly clear")
}

test "a tab that hasn't heard of a later booking can't announce an hour that has passed" {
  tab = auriga_after([])
  tab.click("Announce…")
  tab.type("Next crossing of b", "6")
  tab.type("Next crossing of c", "31")
  store_logbook(tab, [entry("auriga-2", [3])], is_heard: false)
  tab.click("Send the announcement")
  expect tab.count(css(".finale")) == 0 and tab.is_visible("Watch Dec 5")
}

test "a tab that hasn't heard of another star's booking doesn't save over it" {
  tab = auriga_after([])
  store_logbook(tab, [entry("orion-4", [3])], is_heard: false)
  watch(tab, "Dec 1")
  tab.visit("/?star=orion-4")
  expect tab.is_visible("The night of Dec 4") and tab.is_visible("11 nights left")
}

test "a finished season that the first release saved opens as it was left" {
  tab = auriga_after([])
  saved = `{"entries":[{"star":{"constellation":"auriga","number":2},"moves":[{"book":0},{"announce":[35,31]}],"is_won":true}]}`
  tab.store(:local, "logbook", saved)
  tab.reload()
  expect tab.is_visible("Right on time. The discovery is yours.")
  expect tab.is_visible("1 dip: b at 00:00.") and tab.is_visible("11 nights left")
  expect tab.has_text(css(".score"), "to be sure of this star. Your gamble paid off.")
}

test "a season that an earlier release saved under way is assisted, unless it says by hand" {
  tab = by_hand_after("auriga-2", [])
  (saved, tally) = each(
    (
      `{"entries":[{"star":{"constellation":"auriga","number":2},"moves":[{"book":0},{"book":5}]}]}`,
      "b 2 orbits",
    ),
    (
      `{"entries":[{"star":{"constellation":"auriga","number":2},"moves":[{"book":0},{"book":5}],"way":"by_hand"}]}`,
      "b None kept",
    ),
  )
  tab.store(:local, "logbook", saved)
  tab.reload()
  expect tab.is_visible("10 nights left") and tab.texts(role(:tab))[0] == tally
}

test "a logbook that can't be read at all doesn't vanish without a word" {
  tab = auriga_after(["Dec 1"])
  tab.store(:local, "logbook", `{"entries":[{"star":{"constell`)
  tab.reload()
  expect tab.count(role(:alert)) == 1 and tab.has_text(role(:alert), "couldn't be read")
}

test "an address that names no star, or a damaged logbook, opens a fresh season" {
  tab = open_tab("/?star=lyra-0")
  tab.store(:local, "logbook", "not a logbook")
  tab.reload()
  expect tab.is_visible("Taurus 26 · One planet") and tab.is_visible("12 nights left")
}

test "a saved night that isn't in the season costs no other move, on its star or another" {
  tab = auriga_after([])
  damaged = `{"entries":[{"star":{"constellation":"auriga","number":2},"moves":[{"book":3}]},{"star":{"constellation":"orion","number":4},"moves":[{"book":36},{"book":5}]}]}`
  tab.store(:local, "logbook", damaged)
  tab.reload()
  expect tab.texts(css(".allowance")) == ["11 nights left"]
  watch(tab, "Dec 5")

  // What was passed over isn't destroyed by the next save.
  expect tab.stored(:local, "logbook.replaced") == damaged
  tab.visit("/?star=orion-4")
  expect tab.is_visible("The night of Dec 6") and tab.is_visible("11 nights left")
}

test "the game goes on when the browser can't save it" {
  tab = auriga_after([])
  tab.set_storage_full(true)
  watch(tab, "Dec 1")
  watch(tab, "Dec 2")
  expect tab.is_visible("10 nights left")
}

const auriga = Star { constellation: :auriga, number: 2 }
const orion = Star { constellation: :orion, number: 4 }

type Step = watch_here | watch_there | watch_in_both | fill_storage | free_storage

fn nights_saved(tab: BrowserTab, star: Star) -> Size {
  text = tab.stored(:local, "logbook") else return 0
  (Logbook.from_saved(text) else panic("the page saved it")).entry(star).nights_used()
}

fn expect_saved_or_warned(tab: BrowserTab, star: Star) {
  if tab.is_visible("Dismiss") { tab.click("Dismiss") }
  is_saved = tab.count(css(".night.watched")) == nights_saved(tab, star)
  expect tab.count(role(:alert)) == (if is_saved { 0 } else { 1 })
}

test "a tab has a warning up exactly when a reload would lose one of its nights" {
  set_time_limit(120s)
  var rng = random.new(each(0..6))
  (here, there) = (open_tab("/?star={auriga.code()}"), open_tab("/?star={orion.code()}"))
  for _ in 0..10 {
    match Step.all[rng.below(Step.all.size)] {
      :watch_here => book_next(here)
      :watch_there => book_next(there)
      :watch_in_both => for tab in [here, there] { book_next(tab) }
      :fill_storage => for tab in [here, there] { tab.set_storage_full(true) }
      :free_storage => for tab in [here, there] { tab.set_storage_full(false) }
    }

    wait(5s)
    expect_saved_or_warned(here, auriga)
    expect_saved_or_warned(there, orion)
  }
}

const play_on =
  "Your latest moves aren't saved. You can play on, but they'll be lost if you reload or leave."

const reload = "Another tab has saved your logbook, so this one can't any more. Reload to go on from what's saved. This tab's unsaved moves will be lost."

fn warning(tab: BrowserTab) -> Text { tab.texts(css(".almanac [role=alert]")).join("") }

fn with_an_unsaved_night(has_saved_one: Bool = true) -> BrowserTab {
  tab = star_after("orion-77", if has_saved_one { ["Dec 1"] } else { [] })
  tab.set_storage_full(true)
  watch(tab, "Dec 3")
  tab.set_storage_full(false)
  expect warning(tab) == play_on
  tab
}

test "a tab that can't save again says to reload, as soon as another has saved" {
  set_time_limit(120s)
  has_saved_one = each(true, false)
  tab = with_an_unsaved_night(has_saved_one: has_saved_one)
  if tab.is_visible("Dismiss") { tab.click("Dismiss") }
  _ = star_after("auriga-2", ["Dec 1"])
  expect warning(tab) == reload
  watch(tab, "Dec 7")
  expect warning(tab) == reload and tab.count(role(:alert)) == 1
  tab.reload()
  expect tab.is_visible(if has_saved_one { "11 nights left" } else { "12 nights left" })
  expect tab.count(role(:alert)) == 0
  tab.click("Other stars")
  expect listed_stars(tab) == (if has_saved_one { ["Auriga 2", "Orion 77"] } else { ["Auriga 2"] })
}

test "a trial in another tab doesn't stop this one from saving" {
  tab = with_an_unsaved_night()
  star_after("auriga-2", []).type("Trial period", "50")
  expect warning(tab) == play_on
  watch(tab, "Dec 7")
  expect warning(tab) == ""
  tab.reload()
  expect tab.is_visible("9 nights left")
}

// The warning is judged by what then happens, and not by a model of when a tab may save.
test "a tab says to reload exactly when its next night wouldn't be saved, even with room" {
  set_time_limit(120s)
  var rng = random.new(each(0..8))
  tab = open_tab("/?star={auriga.code()}")
  var elsewhere: List<logbook.Move> = []
  for _ in 0..5 {
    // Another tab may save first, and this one may be frozen and not hear of it.
    is_heard = rng.below(2) == 0
    is_saved_elsewhere = rng.below(2) == 0
    if is_saved_elsewhere {
      elsewhere.push(:book(elsewhere.size))
      newest = Logbook.from_saved(tab.stored(:local, "logbook") else "") else Logbook {}
      entries = [Entry { star: orion, moves: elsewhere }, newest.entry(auriga)]
      store_logbook(tab, entries, is_heard: is_heard)
    }

    (said, is_full) = (warning(tab), rng.below(2) == 0)
    tab.set_storage_full(is_full)
    book_next(tab)
    wait(5s)
    if tab.is_visible("Dismiss") { tab.click("Dismiss") }
    is_saved = tab.count(css(".night.watched")) == nights_saved(tab, auriga)
    if is_full {
      expect warning(tab) == play_on or warning(tab) == reload
    } else {
      expect warning(tab) == (if is_saved { "" } else { reload })
      if is_heard or not is_saved_elsewhere { expect (said == reload) == not is_saved }
    }

    if warning(tab) == reload and not is_full { tab.reload() }
  }
}

test "another tab's removal stops a tab from saving, until putting back undoes it" {
  set_time_limit(120s)
  other = star_after("auriga-2", ["Dec 1"])
  tab = with_an_unsaved_night()
  other.click("Other stars")
  remove_star(other, "Orion 77")
  expect warning(tab) == reload
  other.visit("/?star=orion-77")
  other.click("Put back in my logbook")
  expect warning(tab) == play_on
  watch(tab, "Dec 7")
  expect warning(tab) == "" and other.is_visible("9 nights left")
}

// After a deploy, Stet won't save over what only the new release knows. A test can't deploy, so
// here full storage stands in for that refusal.
test "a tab that can't save over a later release's logbook says to reload" {
  tab = star_after("auriga-2", [])
  tab.store(:local, "logbook", `{"entries":[],"medals":3}`)
  is_from_before = each(false, true)
  if is_from_before { tab.reload() }
  tab.set_storage_full(true)
  watch(tab, "Dec 1")
  expect warning(tab) == (if is_from_before { play_on } else { reload })
}
