// Takes stars off the logbook's list.
import test_tabs { css, open_tab, role }
import ./playing {
  announce, ask_for_help, auriga_after, by_hand_after, entry, go_and_watch, keep_orbit,
  labels_shown, listed_stars, logbook_cells, open_long_logbook, remove_from_gemini, remove_star,
  star_after, store_logbook, three_stars, toggle_label, watch,
}

with test_tabs

test "every star but this one can be removed, and stays unless that's confirmed" {
  set_time_limit(120s)
  tab = three_stars()
  saved = tab.stored(:local, "logbook")
  tab.click("Other stars")
  expect tab.texts(css("td button")) == ["Remove", "Remove"]
  expect tab.is_visible("Remove Auriga 2") and not tab.is_visible("Remove Gemini 31")
  for is_escaped in [false, true] {
    tab.click("Remove Orion 77")
    expect tab.is_visible("Remove Orion 77 from your logbook?")
    if is_escaped { tab.press("escape") } else { tab.click("Keep it") }
    expect not tab.is_visible("Keep it") and tab.is_visible("Choose a star")
    expect listed_stars(tab) == ["Gemini 31", "Orion 77", "Auriga 2"]
  }

  expect tab.stored(:local, "logbook") == saved
}

test "a removed star stays off the list, through a reload and a move at another" {
  set_time_limit(120s)
  tab = three_stars()
  tab.click("Other stars")
  remove_star(tab, "Orion 77")
  expect tab.is_visible("Choose a star")
  expect logbook_cells(tab) == ["Gemini 31", "1", "Under way", "Auriga 2", "1", "Under way"]
  tab.reload()
  tab.click("Other stars")
  expect logbook_cells(tab) == ["Gemini 31", "1", "Under way", "Auriga 2", "1", "Under way"]
  tab.click("Close")
  watch(tab, "Dec 8")
  tab.click("Other stars")
  expect logbook_cells(tab) == ["Gemini 31", "2", "Under way", "Auriga 2", "1", "Under way"]
}

test "in a sorted list, the focus goes to the next row as it's shown, and a reload unsorts it" {
  set_time_limit(120s)
  tab = auriga_after(["Dec 1", "Dec 2"])
  go_and_watch(tab, "orion-77", ["Dec 1", "Dec 3", "Dec 7"])
  go_and_watch(tab, "gemini-31", ["Dec 4"])
  tab.visit("/?star=taurus-26")
  tab.click("Other stars")
  tab.click(css("th button", text: "Nights"))
  expect listed_stars(tab) == ["Gemini 31", "Auriga 2", "Orion 77"]
  remove_star(tab, "Gemini 31")
  expect tab.is_focused("Auriga 2")
  tab.reload()
  tab.click("Other stars")
  expect listed_stars(tab) == ["Orion 77", "Auriga 2"]
}

test "finished stars go from both tabs at once, and leave the list as a new browser has it" {
  set_time_limit(120s)
  first = star_after("taurus-26", ["Dec 1", "Dec 5", "Dec 9"])
  announce(first, [207])
  go_and_watch(first, "auriga-5&by=hand", ["Dec 2"])
  announce(first, [73, 95])
  first.visit("/?star=gemini-1")
  second = open_tab("/?star=gemini-1")
  for tab in [first, second] {
    tab.click("Other stars")
    expect logbook_cells(tab) == ["Auriga 5", "1", "Missed", "Taurus 26", "3", "Discovered"]
  }

  remove_star(first, "Auriga 5")
  for tab in [first, second] {
    expect logbook_cells(tab) == ["Taurus 26", "3", "Discovered"]
  }

  remove_star(second, "Taurus 26")
  for tab in [first, second] {
    expect tab.is_visible("The stars that you watch will be listed here.")
    expect listed_stars(tab).is_empty()
  }

  // The miss can't be announced again.
  first.visit("/?star=auriga-5")
  expect first.is_visible("The season is over.") and first.is_visible("Played by hand")
}

test "an address with no star opens the listed star that was played last, or else Taurus 26" {
  set_time_limit(120s)
  tab = star_after("auriga-2", ["Dec 1"])
  go_and_watch(tab, "orion-77", ["Dec 1"])
  remove_from_gemini(tab, "Orion 77")
  tab.visit("/")
  expect tab.is_visible("Auriga 2 · Two planets") and tab.is_visible("11 nights left")
  remove_from_gemini(tab, "Auriga 2")
  tab.visit("/")
  expect tab.is_visible("Taurus 26 · One planet")
}

test "a star's season, labels, shortlist and trial outlast any removal, even its own" {
  set_time_limit(120s)
  tab = by_hand_after("orion-77", ["Dec 1", "Dec 3", "Dec 7", "Dec 9", "Dec 12"])
  for dip in ["Dec 7, 21:00", "Dec 12, 21:00"] { toggle_label(tab, dip, "b") }
  for period in [60, 30] { keep_orbit(tab, "b", period, 27) }

  go_and_watch(tab, "auriga-2", ["Dec 1"])
  for removed in ["Auriga 2", "Orion 77"] {
    remove_from_gemini(tab, removed)
    tab.visit("/?star=orion-77")
    expect tab.is_visible("Playing by hand") and tab.is_visible("7 nights left")
    expect labels_shown(tab) == ["", "", "b", "", "b"] and tab.texts(role(:tab))[0] == "b 2 kept"
    expect tab.value("Trial period") == "30" and tab.value("Trial start") == "27"
  }
}

test "a tab that's at a removed star plays on, and only a move lists the star again" {
  set_time_limit(120s)
  tab = by_hand_after("orion-77", ["Dec 1"])
  other = star_after("auriga-2", ["Dec 1"])
  remove_from_gemini(other, "Orion 77")
  toggle_label(tab, "Dec 1, 00:00", "c")
  keep_orbit(tab, "b", 30, 27)
  expect listed_stars(other) == ["Auriga 2"]
  is_help = each(false, true)
  if is_help { ask_for_help(tab) } else { watch(tab, "Dec 3") }
  expect logbook_cells(other)
    == ["Orion 77", if is_help { "1" } else { "2" }, "Under way", "Auriga 2", "1", "Under way"]
}

test "removing a star that was given help doesn't make it by hand again" {
  set_time_limit(120s)
  tab = by_hand_after("orion-77", [])
  ask_for_help(tab)
  remove_from_gemini(tab, "Orion 77")
  tab.visit("/?star=orion-77&by=hand")
  expect tab.is_visible("b 2,508 orbits") and tab.count(css(".masthead [aria-pressed]")) == 0
}

test "a yes removes the star that was asked about, though another tab has reordered the rows" {
  set_time_limit(120s)
  tab = three_stars()
  tab.click("Other stars")
  tab.click("Remove Orion 77")
  _ = star_after("auriga-2", ["Dec 4"])
  tab.click("Remove")
  expect logbook_cells(tab) == ["Auriga 2", "2", "Under way", "Gemini 31", "1", "Under way"]
}

test "two tabs that are asking at once each remove their own star, and no other" {
  set_time_limit(120s)
  first = open_long_logbook(3)
  second = open_tab("/?star=taurus-1")
  second.click("Other stars")
  first.click("Remove Gemini 999")
  second.click("Remove Gemini 997")
  for tab in [first, second] { tab.click("Remove") }
  for tab in [first, second] { expect listed_stars(tab) == ["Gemini 998"] }
}

test "Back takes the question away, so the star that it leads to isn't removed" {
  set_time_limit(120s)
  tab = star_after("auriga-2", ["Dec 1"])
  tab.click("Other stars")
  tab.click("A new star in Orion: Three planets")
  tab.click("Other stars")
  tab.click("Remove Auriga 2")
  tab.back()
  expect not tab.is_visible("Keep it") and listed_stars(tab) == ["Auriga 2"]
}

test "a logbook from before stars could be removed lists them all, and an unheard move is kept" {
  set_time_limit(120s)
  tab = open_tab("/?star=gemini-31")
  saved = `{"entries":[{"star":{"constellation":"taurus","number":26},"moves":[{"announce":[3]}],"is_won":true},{"star":{"constellation":"orion","number":4},"moves":[{"book":3}],"way":"by_hand"}]}`
  tab.store(:local, "logbook", saved)
  tab.reload()
  tab.click("Other stars")
  expect logbook_cells(tab) == ["Taurus 26", "0", "Discovered", "Orion 4", "1", "Under way"]
  taurus = entry("taurus-26", [], announced: [3], is_won: true)
  orion = entry("orion-4", [3], way: :by_hand)
  store_logbook(tab, [entry("auriga-2", [0]), taurus, orion], is_heard: false)
  remove_star(tab, "Taurus 26")
  expect listed_stars(tab) == ["Auriga 2", "Orion 4"]
}

test "a removal that can't be saved gets a warning, and is saved with the next move" {
  set_time_limit(120s)
  tab = three_stars()
  tab.set_storage_full(true)
  tab.click("Other stars")
  remove_star(tab, "Orion 77")
  expect listed_stars(tab) == ["Gemini 31", "Auriga 2"]
  tab.click("Close")
  expect tab.has_text(css(".almanac"), "aren't saved")
  tab.set_storage_full(false)
  watch(tab, "Dec 8")
  tab.reload()
  tab.click("Other stars")
  expect listed_stars(tab) == ["Gemini 31", "Auriga 2"]
}
