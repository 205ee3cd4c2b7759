// Plays in two tabs at once, in a browser whose storage comes and goes.
import random
import test_tabs { BrowserTab, css, open_tab, role, wait }
import ./logbook { Logbook }
import ./stars { Star }

with test_tabs

const auriga = Star { constellation: :auriga, number: 2 }
const orion = Star { constellation: :orion, number: 4 }

type Step = watch_here | watch_there | watch_in_both | fill_storage | free_storage

fn book_next(tab: BrowserTab) { tab.click(css(".booking > button:first-of-type")) }

fn nights_saved(tab: BrowserTab, star: Star) -> Size {
  text = tab.stored(:local, "logbook") else return 0
  (Logbook.from_saved(text) else panic("the page saved it")).entry(star).nights_used()
}

fn expect_saved_or_warned(tab: BrowserTab, star: Star) {
  if tab.is_visible("Dismiss") { tab.click("Dismiss") }
  is_saved = tab.count(css(".night.watched")) == nights_saved(tab, star)
  expect tab.count(role(:alert)) == (if is_saved { 0 } else { 1 })
}

test "a tab has a warning up exactly when a reload would lose one of its nights" {
  set_time_limit(120s)
  var rng = random.new(each(0..6))
  (here, there) = (open_tab("/?star={auriga.code()}"), open_tab("/?star={orion.code()}"))
  for _ in 0..10 {
    match Step.all[rng.below(Step.all.size)] {
      :watch_here => book_next(here)
      :watch_there => book_next(there)
      :watch_in_both => for tab in [here, there] { book_next(tab) }
      :fill_storage => for tab in [here, there] { tab.set_storage_full(true) }
      :free_storage => for tab in [here, there] { tab.set_storage_full(false) }
    }

    wait(5s)
    expect_saved_or_warned(here, auriga)
    expect_saved_or_warned(there, orion)
  }
}
