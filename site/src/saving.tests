// Plays in two tabs at once, in a browser whose storage comes and goes.
import random
import test_tabs { BrowserTab, css, open_tab, role, wait }
import ./logbook { Entry, Logbook }
import ./playing { book_next, listed_stars, remove_star, star_after, store_logbook, watch }
import ./stars { Star }

with test_tabs

const auriga = Star { constellation: :auriga, number: 2 }
const orion = Star { constellation: :orion, number: 4 }

type Step = watch_here | watch_there | watch_in_both | fill_storage | free_storage

fn nights_saved(tab: BrowserTab, star: Star) -> Size {
  text = tab.stored(:local, "logbook") else return 0
  (Logbook.from_saved(text) else panic("the page saved it")).entry(star).nights_used()
}

fn expect_saved_or_warned(tab: BrowserTab, star: Star) {
  if tab.is_visible("Dismiss") { tab.click("Dismiss") }
  is_saved = tab.count(css(".night.watched")) == nights_saved(tab, star)
  expect tab.count(role(:alert)) == (if is_saved { 0 } else { 1 })
}

test "a tab has a warning up exactly when a reload would lose one of its nights" {
  set_time_limit(120s)
  var rng = random.new(each(0..6))
  (here, there) = (open_tab("/?star={auriga.code()}"), open_tab("/?star={orion.code()}"))
  for _ in 0..10 {
    match Step.all[rng.below(Step.all.size)] {
      :watch_here => book_next(here)
      :watch_there => book_next(there)
      :watch_in_both => for tab in [here, there] { book_next(tab) }
      :fill_storage => for tab in [here, there] { tab.set_storage_full(true) }
      :free_storage => for tab in [here, there] { tab.set_storage_full(false) }
    }

    wait(5s)
    expect_saved_or_warned(here, auriga)
    expect_saved_or_warned(there, orion)
  }
}

const play_on =
  "Your latest moves aren't saved. You can play on, but they'll be lost if you reload or leave."

const reload = "Another tab has saved your logbook, so this one can't any more. Reload to go on from what's saved. This tab's unsaved moves will be lost."

fn warning(tab: BrowserTab) -> Text { tab.texts(css(".almanac [role=alert]")).join("") }

fn with_an_unsaved_night() -> BrowserTab {
  tab = star_after("orion-77", ["Dec 1"])
  tab.set_storage_full(true)
  watch(tab, "Dec 3")
  tab.set_storage_full(false)
  expect warning(tab) == play_on
  tab
}

test "a tab that can't save again says to reload, as soon as another has saved" {
  set_time_limit(120s)
  tab = with_an_unsaved_night()
  _ = star_after("auriga-2", ["Dec 1"])
  expect warning(tab) == reload
  watch(tab, "Dec 7")
  expect warning(tab) == reload
  tab.reload()
  expect tab.is_visible("11 nights left") and tab.count(role(:alert)) == 0
  tab.click("Other stars")
  expect listed_stars(tab) == ["Auriga 2", "Orion 77"]
}

test "a trial in another tab doesn't stop this one from saving" {
  tab = with_an_unsaved_night()
  star_after("auriga-2", []).type("Trial period", "50")
  expect warning(tab) == play_on
  watch(tab, "Dec 7")
  expect warning(tab) == ""
  tab.reload()
  expect tab.is_visible("9 nights left")
}

// The warning is judged by what then happens, and not by a model of when a tab may save.
test "a tab says to reload exactly when its next night wouldn't be saved, even with room" {
  set_time_limit(120s)
  var rng = random.new(each(0..8))
  tab = open_tab("/?star={auriga.code()}")
  var elsewhere: List<logbook.Move> = []
  for _ in 0..5 {
    // Another tab may save first, and this one may be frozen and not hear of it.
    is_heard = rng.below(2) == 0
    is_saved_elsewhere = rng.below(2) == 0
    if is_saved_elsewhere {
      elsewhere.push(:book(elsewhere.size))
      newest = Logbook.from_saved(tab.stored(:local, "logbook") else "") else Logbook {}
      entries = [Entry { star: orion, moves: elsewhere }, newest.entry(auriga)]
      store_logbook(tab, entries, is_heard: is_heard)
    }

    (said, is_full) = (warning(tab), rng.below(2) == 0)
    tab.set_storage_full(is_full)
    book_next(tab)
    wait(5s)
    if tab.is_visible("Dismiss") { tab.click("Dismiss") }
    is_saved = tab.count(css(".night.watched")) == nights_saved(tab, auriga)
    if is_full {
      expect warning(tab) == play_on or warning(tab) == reload
    } else {
      expect warning(tab) == (if is_saved { "" } else { reload })
      if is_heard or not is_saved_elsewhere { expect (said == reload) == not is_saved }
    }

    if warning(tab) == reload and not is_full { tab.reload() }
  }
}

test "another tab's removal stops a tab from saving, until putting back undoes it" {
  set_time_limit(120s)
  other = star_after("auriga-2", ["Dec 1"])
  tab = with_an_unsaved_night()
  other.click("Other stars")
  remove_star(other, "Orion 77")
  expect warning(tab) == reload
  other.visit("/?star=orion-77")
  other.click("Put back in my logbook")
  expect warning(tab) == play_on
  watch(tab, "Dec 7")
  expect warning(tab) == "" and other.is_visible("9 nights left")
}

// After a deploy, Stet won't save over what only the new release knows. A test can't deploy, so
// here full storage stands in for that refusal.
test "a tab that can't save over a later release's logbook says to reload" {
  tab = star_after("auriga-2", [])
  tab.store(:local, "logbook", `{"entries":[],"medals":3}`)
  is_from_before = each(false, true)
  if is_from_before { tab.reload() }
  tab.set_storage_full(true)
  watch(tab, "Dec 1")
  expect warning(tab) == (if is_from_before { play_on } else { reload })
}
