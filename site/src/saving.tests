// Plays in two tabs at once, in a browser whose storage comes and goes.
import random
import test_tabs { BrowserTab, css, open_tab, role, wait }

with test_tabs

type Step = watch_here | watch_there | watch_in_both | fill_storage | free_storage

fn book_next(tab: BrowserTab) { tab.click(css(".booking > button:first-of-type")) }

// The tab shows what a new one at its address does, or else it has a warning up.
fn expect_saved_or_warned(tab: BrowserTab) {
  if tab.is_visible("Dismiss") { tab.click("Dismiss") }
  fresh = open_tab(tab.address())
  is_saved = fresh.texts(css(".allowance")) == tab.texts(css(".allowance"))
  fresh.close()
  expect tab.count(role(:alert)) == (if is_saved { 0 } else { 1 })
}

test "a tab has a warning up exactly when a reload would lose one of its nights" {
  set_time_limit(120s)
  var rng = random.new(each(0..6))
  (here, there) = (open_tab("/?star=auriga-2"), open_tab("/?star=orion-4"))
  for _ in 0..10 {
    match Step.all[rng.below(Step.all.size)] {
      :watch_here => book_next(here)
      :watch_there => book_next(there)
      :watch_in_both => for tab in [here, there] { book_next(tab) }
      :fill_storage => for tab in [here, there] { tab.set_storage_full(true) }
      :free_storage => for tab in [here, there] { tab.set_storage_full(false) }
    }

    wait(5s)
    for tab in [here, there] { expect_saved_or_warned(tab) }
  }
}
