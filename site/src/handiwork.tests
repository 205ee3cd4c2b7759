// Labels dips and keeps orbits in a browser whose storage comes and goes.
import random
import test_tabs { BrowserTab, css, role, wait }
import ./playing {
  announce, ask_for_help, book_next, by_hand_after, clear_label, entry, keep_orbit, label_button,
  labels_shown, open_notebook, store_logbook, toggle_label, try_orbit, watch,
}

with test_tabs

const warning =
  "Your latest labels or kept orbits aren't saved. They'll be lost if you reload or leave."

// The dips are at 00:00 on Dec 1, 18:00 on Dec 3, and 21:00 and 01:00 on Dec 7.
fn with_unsaved_handiwork() -> BrowserTab {
  tab = by_hand_after("orion-77", ["Dec 1", "Dec 3", "Dec 7"])
  tab.set_storage_full(true)
  tab.type("Trial period", "60")
  expect tab.count(role(:alert)) == 0
  toggle_label(tab, "Dec 7, 21:00", "b")
  expect tab.texts(role(:alert)) == [warning]
  keep_orbit(tab, "b", 60, 27)
  expect tab.texts(role(:alert)) == [warning]
  tab
}

fn all_stored(tab: BrowserTab) -> List<Text> {
  tab.stored_keys(:local).sorted().map(key => "{key} {tab.stored(:local, key) else ""}")
}

test "each label, shortlist and trial is saved under a key of its own, beside the logbook" {
  set_time_limit(120s)
  tab = by_hand_after("orion-77", ["Dec 1"])
  for planet in ["c", "d"] { toggle_label(tab, "Dec 1, 00:00", planet) }

  keep_orbit(tab, "b", 30, 27)
  open_notebook(tab, "c")
  tab.type("Trial period", "42")
  var saved: List<Text> = [
    `label/orion-77/6 {"planets":6}`,
    `logbook {"entries":[{"star":{"constellation":"orion","number":77},"moves":[{"book":0}],"is_won":false,"way":"by_hand","is_removed":false}]}`,
    `shortlist/orion-77/b {"orbits":[{"period":30,"start":27}]}`,
    `trial/orion-77/b {"orbit":{"period":30,"start":27}}`,
    `trial/orion-77/c {"period":42}`,
  ]
  expect all_stored(tab) == saved

  clear_label(tab, "Dec 1, 00:00")
  open_notebook(tab, "b")
  tab.click("Drop period 30 h, start 27 h")
  saved[0] = `label/orion-77/6 {"planets":0}`
  saved[2] = `shortlist/orion-77/b {"orbits":[]}`
  expect all_stored(tab) == saved
}

test "a label and a kept orbit that can't be saved get a warning, and a trial doesn't" {
  set_time_limit(120s)
  tab = with_unsaved_handiwork()
  tab.reload()
  expect tab.is_visible("9 nights left") and labels_shown(tab) == ["", "", "", ""]
  expect tab.texts(role(:tab))[0] == "b None kept" and tab.count(role(:alert)) == 0
}

test "once there's room, the next night or label saves them all" {
  set_time_limit(120s)
  tab = with_unsaved_handiwork()
  tab.set_storage_full(false)
  is_night = each(true, false)
  if is_night { watch(tab, "Dec 9") } else { toggle_label(tab, "Dec 1, 00:00", "c") }
  expect tab.count(role(:alert)) == 0
  tab.reload()
  expect tab.is_visible(if is_night { "8 nights left" } else { "9 nights left" })
  expect labels_shown(tab) == [if is_night { "" } else { "c" }, "", "b", ""]
  expect tab.texts(role(:tab))[0] == "b 1 kept"
}

// The labels of the first two dips, and the shortlist for b.
fn handiwork_shown(tab: BrowserTab) -> List<Text> {
  labels_shown(tab)[..2] + tab.texts(css(".shortlist [aria-pressed]"))
}

type Step = label | keep_or_drop | watch_a_night | try_a_period | reload

// Whatever the steps, a second tab that saves nothing shows what a reload would find.
test "the warning is up exactly when a reload would change a label or a shortlist" {
  set_time_limit(120s)
  var rng = random.new(each(0..6))
  tab = by_hand_after("orion-77", ["Dec 1", "Dec 3"])
  witness = by_hand_after("orion-77", [])
  for _ in 0..20 {
    (step, is_full) = (Step.all[rng.below(Step.all.size)], rng.below(3) > 0)
    saved_before = handiwork_shown(witness)
    shown_before = handiwork_shown(tab)
    tab.set_storage_full(is_full)
    match step {
      :label => toggle_label(tab, ["Dec 1, 00:00", "Dec 3, 18:00"][rng.below(2)], "c")
      :keep_or_drop => {
        period = [30, 60][rng.below(2)]
        drop = "Drop period {period} h, start 27 h"
        if tab.is_visible(drop) { tab.click(drop) } else { keep_orbit(tab, "b", period, 27) }
      }
      :watch_a_night => {
        book_next(tab)
        wait(5s)
      }
      :try_a_period => tab.type("Trial period", "{41 + rng.below(9)}")
      :reload => tab.reload()
    }

    (shown, saved) = (handiwork_shown(tab), handiwork_shown(witness))
    should_save = not is_full and step is :label | :keep_or_drop | :watch_a_night
    expect saved == (if should_save { shown } else { saved_before })
    expect step is :label | :keep_or_drop | :reload or shown == shown_before
    expect tab.is_visible(warning) == (shown != saved)
    if tab.is_visible("Dismiss") { tab.click("Dismiss") }
  }
}

test "the warning is only at its own star, and is still there on coming back" {
  set_time_limit(120s)
  tab = with_unsaved_handiwork()
  tab.click("Other stars")
  tab.click("A new star in Orion: Three planets")
  expect tab.is_visible("12 nights left") and not tab.is_visible(warning)
  tab.back()
  expect labels_shown(tab) == ["", "", "b", ""] and tab.is_visible(warning)
}

test "any other move or change saves them too" {
  set_time_limit(120s)
  tab = with_unsaved_handiwork()
  tab.set_storage_full(false)
  match each("help", "announcement", "orbit") {
    "help" => ask_for_help(tab)
    "announcement" => announce(tab, [207, 200, 200])
    else => keep_orbit(tab, "c", 42, 6)
  }

  expect tab.count(role(:alert)) == 0
  expect tab.stored(:local, "label/orion-77/147") == `{"planets":1}`
  expect tab.stored(:local, "shortlist/orion-77/b") == `{"orbits":[{"period":60,"start":27}]}`
}

// Whether the warning about labels is up, and whether the one about moves is.
fn warnings(tab: BrowserTab) -> (Bool, Bool) {
  (tab.is_visible(warning), tab.has_text(css(".almanac"), "Your latest moves aren't saved."))
}

test "the warnings about labels and about moves come and go apart" {
  set_time_limit(120s)
  tab = by_hand_after("auriga-2", ["Dec 1"])
  tab.set_storage_full(true)
  keep_orbit(tab, "b", 29, 6)
  expect warnings(tab) == (true, false)
  tab.click("Drop period 29 h, start 6 h")
  expect warnings(tab) == (false, false)
  toggle_label(tab, "Dec 1, 00:00", "b")
  watch(tab, "Dec 4")
  expect warnings(tab) == (true, true)

  tab.set_storage_full(false)
  toggle_label(tab, "Dec 1, 00:00", "c")
  expect warnings(tab) == (false, true)
  watch(tab, "Dec 6")
  expect warnings(tab) == (false, false)
  tab.reload()
  expect tab.is_visible("9 nights left") and labels_shown(tab)[0] == "bc"
}

test "an announcement that can't be saved still gets its verdict, and a reload reopens the season" {
  set_time_limit(120s)
  tab = by_hand_after("taurus-26", ["Dec 1"])
  tab.set_storage_full(true)
  toggle_label(tab, "Dec 1, 21:00", "b")
  announce(tab, ["Dec 3, 07:00"])
  wait(4s)
  expect tab.is_visible("Right on time. The discovery is yours.")
  expect tab.is_visible("You labelled 1 of 1 dip rightly.") and warnings(tab) == (true, true)

  tab.set_storage_full(false)
  tab.reload()
  expect tab.is_visible("Playing by hand") and tab.is_visible("11 nights left")
  expect labels_shown(tab) == [""] and tab.count(role(:alert)) == 0
}

test "a label that was unsaved at another tab's announcement is never saved, and says so" {
  set_time_limit(120s)
  tab = with_unsaved_handiwork()
  tab.set_storage_full(false)
  finished = entry("orion-77", [0, 2, 6], announced: [207, 200, 200], way: :by_hand)
  store_logbook(tab, [finished], is_heard: false)
  if each(true, false) { keep_orbit(tab, "b", 30, 27) } else { watch(tab, "Dec 9") }
  expect tab.stored(:local, "label/orion-77/147") is none and tab.is_visible(warning)
}

test "an unsaved label goes over another tab's only if it was the later, heard of or not" {
  set_time_limit(120s)
  tab = by_hand_after("orion-77", ["Dec 1"])
  (is_later, is_heard) = (each(true, false), each(true, false))
  if is_later {
    tab.store(:local, "label/orion-77/6", `{"planets":0}`, is_heard: is_heard)
  }

  tab.set_storage_full(true)
  toggle_label(tab, "Dec 1, 00:00", "c")
  tab.set_storage_full(false)
  if not is_later {
    tab.store(:local, "label/orion-77/6", `{"planets":4}`, is_heard: is_heard)
  }

  watch(tab, "Dec 4")
  kept = if is_later { "c" } else { "d" }
  expect labels_shown(tab)[0] == kept and tab.count(role(:alert)) == 0
  tab.reload()
  expect labels_shown(tab)[0] == kept
}

test "the warning is in view from the labels and from the shortlist, and moves neither" {
  set_time_limit(120s)
  tab = by_hand_after("orion-77", ["Dec 1"])
  try_orbit(tab, "b", 60, 27)
  tab.resize(each(390, 1280), 800)
  tab.set_storage_full(true)
  button = each(label_button("Dec 1, 00:00", "b"), "Keep this orbit")
  tab.hover(button)
  place = tab.bounding_box(button)
  tab.click(button)
  shown = tab.bounding_box(role(:alert))
  expect shown.y >= 0.0 and shown.y + shown.height <= 800.0
  expect tab.bounding_box(button).y == place.y
}
