import test_tabs { css, role, wait }
import ../playing { announce, auriga_after, logbook_cells, star_after, watch }

with test_tabs

test "a new star begins afresh, and Back returns to the season that was left" {
  set_time_limit(120s)
  tab = auriga_after(["Dec 1"])
  tab.click("c 1,824 orbits")
  tab.click("Other stars")
  tab.click("A new star in Taurus: One planet")
  expect tab.address().starts_with("/?star=taurus-") and tab.count(role(:dialog)) == 0
  expect tab.is_visible("12 nights left") and tab.texts(role(:tab)) == ["b 2,508 orbits"]
  tab.back()
  expect tab.is_visible("Auriga 2 · Two planets") and tab.is_visible("11 nights left")
}

test "leaving a star partway through a night doesn't carry the night over" {
  set_time_limit(120s)
  tab = auriga_after([])
  tab.click("Watch Dec 1")
  tab.click("Other stars")
  tab.click("A new star in Orion: Three planets")
  expect tab.is_visible("Watch Dec 1") and tab.count(css(".curve")) == 0
  tab.click("Watch Dec 1")
  wait(5s)
  tab.back()
  expect tab.is_visible("1 dip: b at 00:00.") and tab.is_visible("Watch Dec 2")
}

test "the logbook lists each star with its nights and its result, and reopens it" {
  set_time_limit(120s)
  tab = star_after("taurus-26", ["Dec 1", "Dec 5"])
  for (code, hour) in [("taurus-26", 139), ("taurus-1", 0)] {
    tab.visit("/?star={code}")
    announce(tab, [hour])
  }

  tab.visit("/?star=auriga-2")
  watch(tab, "Dec 1")
  tab.click("Other stars")
  expect logbook_cells(tab)
    == ["Auriga 2", "1", "Under way", "Taurus 1", "0", "Missed", "Taurus 26", "2", "Discovered"]
  tab.click("Taurus 26")
  expect tab.is_visible("Right on time. The discovery is yours.") and tab.count(role(:dialog)) == 0
  tab.click("Copy a link to this one")
  expect (tab.copied() else "").ends_with("/?star=taurus-26")
}

test "the logbook says Announced until the finale gives its verdict" {
  tab = star_after("taurus-26", [])
  announce(tab, [3])
  tab.click("Other stars")
  expect tab.is_visible("Waiting…") and logbook_cells(tab) == ["Taurus 26", "0", "Announced"]
  wait(3s)
  expect tab.is_visible("Right on time. The discovery is yours.")
  expect logbook_cells(tab) == ["Taurus 26", "0", "Discovered"]
  expect tab.texts(css(".score")) == [
    "You watched 0 nights. The observatory's robot needs 10 to be sure of this star. Your gamble paid off.",
  ]
}

test "the row that takes a removed one's focus is the one below it, or else the one above" {
  stars = List.filled_by(3, row => Star { constellation: :orion, number: row + 1 })
  rows = stars.map(star => Row { star, title: "", nights: 0, result: "" })
  expect stars.map(star => neighbor_of(star, rows)?.star.number else 0) == [2, 3, 2]
  expect neighbor_of(stars[0], rows[..1]) is none and neighbor_of(stars[0], rows[1..]) is none
}
