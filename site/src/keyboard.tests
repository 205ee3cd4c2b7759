// Works a star out by hand, and tidies the logbook, with no pointer.
import test_tabs { BrowserTab, css, open_tab, wait }
import ./playing {
  label_button, labels_shown, listed_stars, logbook_cells, open_long_logbook, remove_star,
  three_stars,
}

with test_tabs

fn tab_to(tab: BrowserTab, target: Str) {
  for _ in 0..80 {
    if tab.is_focused(target) { return }
    tab.press("tab")
  }

  panic("Tab never reaches {target}")
}

// The control keeps the focus, so the next key goes on from there.
fn press(tab: BrowserTab, target: Str) {
  tab_to(tab, target)
  tab.press("space")
  expect tab.is_focused(target)
}

test "the switch, the labels, the shortlist and help all work by keyboard" {
  set_time_limit(120s)
  tab = open_tab("/?star=auriga-2")
  press(tab, "By hand")
  tab_to(tab, "Watch Dec 1")
  tab.press("enter")
  wait(5s)
  press(tab, label_button("Dec 1, 00:00", "c"))
  press(tab, "Clear the label of 00:00 on the night of Dec 1")
  tab.press("shift+tab")
  tab.press("shift+tab")
  tab.press("enter")
  expect labels_shown(tab) == ["b"]

  press(tab, "Keep this orbit")
  press(tab, "Period 40 h, start 6 h: put it in the fold")
  tab_to(tab, "Drop period 40 h, start 6 h")
  tab.press("enter")
  expect tab.count(css(".shortlist li")) == 0 and tab.is_focused(css(".shortlist"))

  tab_to(tab, "Ask for help")
  tab.press("enter")
  tab.press("escape")
  expect tab.is_focused("Ask for help")
  tab.press("enter")
  tab_to(tab, "Make it assisted")
  tab.press("enter")
  expect tab.is_visible("b 57 orbits") and tab.is_focused(css(".way"))
}

fn enter(tab: BrowserTab, target: Str) {
  tab_to(tab, target)
  tab.press("enter")
}

fn is_focus_in_catalog(tab: BrowserTab) -> Bool { tab.count(css(".catalog :focus")) == 1 }

test "on a phone, a star can be kept or removed by keyboard, and the focus stays in the dialog" {
  set_time_limit(120s)
  tab = three_stars()
  tab.resize(390, 800)
  enter(tab, "Other stars")
  expect not tab.overflows_horizontally(css(".catalog, .logbook, td"))
  expect tab.name_of(css("tr:has([href$=orion-77]) button")) == "Remove Orion 77"
  for is_escaped in [false, true] {
    enter(tab, "Remove Orion 77")
    expect tab.is_visible("Remove Orion 77 from your logbook?") and not is_focus_in_catalog(tab)
    if is_escaped { tab.press("escape") } else { enter(tab, "Keep it") }
    expect listed_stars(tab) == ["Gemini 31", "Orion 77", "Auriga 2"]
    expect tab.is_focused("Remove Orion 77")
  }

  enter(tab, "Remove Orion 77")
  enter(tab, "Remove")
  expect is_focus_in_catalog(tab)
  expect logbook_cells(tab) == ["Gemini 31", "1", "Under way", "Auriga 2", "1", "Under way"]
  tab.reload()
  enter(tab, "Other stars")
  expect logbook_cells(tab) == ["Gemini 31", "1", "Under way", "Auriga 2", "1", "Under way"]
  tab.press("escape")

  // The arrows move through the calendar's radio buttons, of which Tab reaches only the marked one.
  tab_to(tab, css(".night input:checked"))
  for _ in 5..8 { tab.press("down") }

  enter(tab, "Watch Dec 8")
  wait(5s)
  enter(tab, "Other stars")
  expect logbook_cells(tab) == ["Gemini 31", "2", "Under way", "Auriga 2", "1", "Under way"]
}

test "the focus stays in the dialog when the only row goes, whichever tab removes it" {
  set_time_limit(120s)
  tab = open_long_logbook(1)
  tab_to(tab, "Remove Gemini 999")
  (is_asking, is_elsewhere) = each((true, false), (true, true), (false, true))
  if is_asking { tab.press("enter") }
  if is_elsewhere {
    other = open_tab("/?star=taurus-1")
    other.click("Other stars")
    remove_star(other, "Gemini 999")
  }

  if is_asking { enter(tab, "Remove") }
  expect listed_stars(tab).is_empty() and is_focus_in_catalog(tab)
}

test "the keyboard reaches a row far down a long logbook, and goes on from there once it's gone" {
  set_time_limit(120s)
  tab = open_long_logbook(200)
  tab.resize(390, 800)

  // Only the rows near the view are drawn, so each is reached from the one before.
  for number in reverse 970..=999 { tab_to(tab, "Gemini {number}") }

  enter(tab, "Remove Gemini 970")
  enter(tab, "Remove")
  expect tab.is_focused("Gemini 969") and not listed_stars(tab).has("Gemini 970")
}
