// Works a star out by hand with no pointer.
import test_tabs { BrowserTab, css, open_tab, wait }
import ./playing { label_button, labels_shown }

with test_tabs

fn tab_to(tab: BrowserTab, target: Str) {
  for _ in 0..80 {
    if tab.is_focused(target) { return }
    tab.press("tab")
  }

  panic("Tab never reaches {target}")
}

// The control keeps the focus, so the next key goes on from there.
fn press(tab: BrowserTab, target: Str) {
  tab_to(tab, target)
  tab.press("space")
  expect tab.is_focused(target)
}

test "the switch, the labels, the shortlist and help all work by keyboard" {
  set_time_limit(120s)
  tab = open_tab("/?star=auriga-2")
  press(tab, "By hand")
  tab_to(tab, "Watch Dec 1")
  tab.press("enter")
  wait(5s)
  press(tab, label_button("Dec 1, 00:00", "c"))
  press(tab, "Clear the label of 00:00 on the night of Dec 1")
  tab.press("shift+tab")
  tab.press("shift+tab")
  tab.press("enter")
  expect labels_shown(tab) == ["b"]

  press(tab, "Keep this orbit")
  press(tab, "Period 40 h, start 6 h: put it in the fold")
  tab_to(tab, "Drop period 40 h, start 6 h")
  tab.press("enter")
  expect tab.count(css(".shortlist li")) == 0 and tab.is_focused(css(".shortlist"))

  tab_to(tab, "Ask for help")
  tab.press("enter")
  tab.press("escape")
  expect tab.is_focused("Ask for help")
  tab.press("enter")
  tab_to(tab, "Make it assisted")
  tab.press("enter")
  expect tab.is_visible("b 57 orbits") and tab.is_focused(css(".way"))
}
