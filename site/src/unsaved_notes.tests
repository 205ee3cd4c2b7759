// Labels dips and keeps orbits in a browser whose storage comes and goes.
import test_tabs { BrowserTab, role }
import ./playing { by_hand_after, keep_orbit, labels_shown, toggle_label, watch }

with test_tabs

const warning =
  "Your latest labels or kept orbits aren't saved. They'll be lost if you reload or leave."

// The dips are at 00:00 on Dec 1, 18:00 on Dec 3, and 21:00 and 01:00 on Dec 7.
fn with_unsaved_notes() -> BrowserTab {
  tab = by_hand_after("orion-77", ["Dec 1", "Dec 3", "Dec 7"])
  tab.set_storage_full(true)
  tab.type("Trial period", "60")
  expect tab.count(role(:alert)) == 0
  toggle_label(tab, "Dec 7, 21:00", "b")
  expect tab.texts(role(:alert)) == [warning]
  keep_orbit(tab, "b", 60, 27)
  expect tab.texts(role(:alert)) == [warning]
  tab
}

test "a label and a kept orbit that can't be saved get a warning, and a trial doesn't" {
  set_time_limit(120s)
  tab = with_unsaved_notes()
  tab.reload()
  expect tab.is_visible("9 nights left") and labels_shown(tab) == ["", "", "", ""]
  expect tab.texts(role(:tab))[0] == "b None kept" and tab.count(role(:alert)) == 0
}

test "once there's room, the next night or label saves them all" {
  set_time_limit(120s)
  tab = with_unsaved_notes()
  tab.set_storage_full(false)
  is_night = each(true, false)
  if is_night { watch(tab, "Dec 9") } else { toggle_label(tab, "Dec 1, 00:00", "c") }
  expect tab.count(role(:alert)) == 0
  tab.reload()
  expect tab.is_visible(if is_night { "8 nights left" } else { "9 nights left" })
  expect labels_shown(tab) == [if is_night { "" } else { "c" }, "", "b", ""]
  expect tab.texts(role(:tab))[0] == "b 1 kept"
}
