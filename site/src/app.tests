import test_tabs { css, open_tab, role, wait }
import ./playing { auriga_after, form_notes, pick, star_after, verdict, watch }

with test_tabs

test "the example in README plays as it's written" {
  tab = open_tab("/?star=taurus-26")
  expect tab.is_visible("b 2,508 orbits") and tab.is_visible("b 1.20%")
  tab.click("Watch Dec 1")
  wait(5s)
  expect tab.is_visible("1 dip: b at 21:00.") and tab.is_visible("b 57 orbits")
  watch(tab, "Dec 5")
  expect tab.is_visible("1 dip: b at 03:00. Cloud hid 2 hours.") and tab.is_visible("b 3 orbits")
  expect tab.has_text(css(".gap"), "102 hours apart")
  expect tab.texts(css(".gap button")) == ["2 × 51 h", "3 × 34 h", "6 × 17 h"]
  tab.click("3 × 34 h")
  expect verdict(tab).starts_with("Still standing.")

  pick(tab, "Dec 6")
  expect tab.is_visible("b crosses that night on 1 of 3 orbits")
  watch(tab, "Dec 6")
  expect tab.is_visible("No dip in 3 clear hours. Cloud hid 9 hours.")
  expect tab.texts(css(".gap .refuted")) == ["6 × 17 h"]
  watch(tab, "Dec 8")
  expect tab.is_visible("No dip in 9 clear hours. Cloud hid 3 hours.")
    and tab.is_visible("b 2 orbits")

  tab.click("Announce…")
  expect tab.texts(css("option:checked, .support"))
    == ["Dec 10, 09:00", "Certain: every standing orbit agrees."]
  tab.click("Send the announcement")
  wait(4s)
  expect tab.is_visible("Right on time. The discovery is yours.")
  expect tab.texts(css(".score")) == [
    "You watched 4 nights. The observatory's robot needs 10 to be sure of this star, so you beat it.",
  ]
  expect tab.is_visible("Its period is 34 h, and its start is 3 h.")
}

test "a booking spends a night, and closes the nights that it skipped" {
  tab = auriga_after([])
  expect tab.is_visible("12 nights left")
  pick(tab, "Dec 4")
  expect tab.texts(css(".forecast")) == [
    "Dec 4: Mostly clear. Expect 0 to 1 of its 12 hours to be clouded. Skips 3 nights for good.",
  ]
  watch(tab, "Dec 4")
  expect tab.is_visible("11 nights left") and tab.count(css(".lamps .lit")) == 11
  expect tab.is_disabled("Dec 3, Overcast") and tab.is_checked("Dec 5, Patchy cloud")
  expect not tab.has_text(css(".forecast"), "Skips")
}

test "a watched night can't be booked again" {
  tab = auriga_after(["Dec 1"])
  pick(tab, "Dec 1")
  expect tab.is_visible("You watched Dec 1. Choose a later night to book.")
  expect tab.texts(css(".booking button")) == ["Announce…"]
}

test "a double click books one night" {
  tab = auriga_after([])
  tab.double_click("Watch Dec 1")
  wait(6s)
  expect tab.is_visible("11 nights left") and tab.is_visible("Watch Dec 2")
}

test "the telescope is closed after twelve nights" {
  tab = auriga_after([])
  for day in 1..=12 { watch(tab, "Dec {day}") }

  expect tab.is_visible("0 nights left") and tab.is_visible("All twelve nights are spent.")
  expect tab.is_disabled("Dec 13, Overcast")
}

test "the season can end with nights unspent" {
  tab = auriga_after(["Jan 5"])
  expect tab.is_visible("11 nights left") and tab.is_visible("The season has no more nights.")
}

test "the advice and the prospects follow the game" {
  tab = auriga_after([])
  expect tab.is_visible("Hunt for a first dip on a clear night.")
  watch(tab, "Dec 1")
  expect tab.is_visible("Watch a night on which the standing orbits disagree.")
  for date in ["Dec 7", "Dec 12"] { watch(tab, date) }

  expect tab.is_visible("No doubt is left. Find each orbit in the fold, and announce.")
  pick(tab, "Dec 18")
  expect tab.texts(css(".prospects li")) == ["b will cross that night", "c won't cross that night"]
  expect star_after("orion-4", ["Jan 5"]).is_visible("Choose your best orbits, and announce.")
}

test "the welcome, the hints and the map's count follow an assisted game" {
  tab = auriga_after([])
  expect tab.has_text(css(".welcome"), "planets b and c")
  expect tab.texts(css(".hint")) == ["No dips yet. An old survey measured how deep they'll be."]
  expect form_notes(tab)
    == List.filled(2, "Try a standing orbit in the fold, and its hour is filled in here.")
  for date in ["Dec 1", "Dec 6", "Dec 7"] { watch(tab, date) }

  expect tab.texts(css(".hint")) == ["A dip belongs to the planet whose band it ends in."]
  expect tab.texts(css(".count")) == ["1 of 2,508 orbits is still standing"]
}

test "the instructions open and close" {
  tab = auriga_after([])
  tab.click("How to play")
  expect tab.has_text(role(:dialog), "of 16 to 72 whole hours")
  expect tab.has_text(role(:dialog), "Working a star out by hand")
  tab.click("To the telescope")
  expect tab.count(role(:dialog)) == 0
}

test "no run of random clicks, keys and reloads breaks the page" {
  set_time_limit(120s)
  tab = star_after(each("taurus-26", "orion-4", "gemini-4", "orion-77&by=hand"), ["Dec 1", "Dec 5"])
  tab.run_random_steps(60)
}
