import test_tabs { css, open_tab, role, wait }
import ../playing { announce, auriga_after, logbook_cells, star_after, watch }

with test_tabs

test "a new star begins afresh, and Back returns to the season that was left" {
  set_time_limit(120s)
  tab = auriga_after(["Dec 1"])
  tab.click("c 1,824 orbits")
  tab.click("Other stars")
  tab.click("A new star in Taurus: One planet")
  expect tab.address().starts_with("/?star=taurus-") and tab.count(role(:dialog)) == 0
  expect tab.is_visible("12 nights left") and tab.texts(role(:tab)) == ["b 2,508 orbits"]
  tab.back()
  expect tab.is_visible("Auriga 2 · Two planets") and tab.is_visible("11 nights left")
}

test "leaving a star partway through a night doesn't carry the night over" {
  set_time_limit(120s)
  tab = auriga_after([])
  tab.click("Watch Dec 1")
  tab.click("Other stars")
  tab.click("A new star in Orion: Three planets")
  expect tab.is_visible("Watch Dec 1") and tab.count(css(".curve")) == 0
  tab.click("Watch Dec 1")
  wait(5s)
  tab.back()
  expect tab.is_visible("1 dip: b at 00:00.") and tab.is_visible("Watch Dec 2")
}

test "the logbook lists each star with its nights and its result, and reopens it" {
  set_time_limit(120s)
  tab = star_after("taurus-26", ["Dec 1", "Dec 5"])
  for (code, hour) in [("taurus-26", 139), ("taurus-1", 0)] {
    tab.visit("/?star={code}")
    announce(tab, [hour])
  }

  tab.visit("/?star=auriga-2")
  watch(tab, "Dec 1")
  tab.click("Other stars")
  expect logbook_cells(tab)
    == ["Auriga 2", "1", "Under way", "Taurus 1", "0", "Missed", "Taurus 26", "2", "Discovered"]
  tab.click("Taurus 26")
  expect tab.is_visible("Right on time. The discovery is yours.") and tab.count(role(:dialog)) == 0
  tab.click("Copy a link to this one")
  expect (tab.copied() else "").ends_with("/?star=taurus-26")
}

test "the plain address opens the star that was played last, and then stays on it" {
  other = auriga_after(["Dec 1"])
  tab = open_tab("/")
  expect tab.is_visible("Auriga 2 · Two planets")
  other.visit("/?star=orion-4")
  watch(other, "Dec 1")
  expect tab.is_visible("Auriga 2 · Two planets")
}

test "a reload of the plain address stays on its star, whatever another tab has played" {
  tab = open_tab("/")
  watch(tab, "Dec 1")
  _ = star_after("orion-4", ["Dec 1"])
  tab.reload()
  expect tab.texts(css("hgroup p")) == ["Taurus 26 · One planet"]
  expect tab.address() == "/?star=taurus-26"
}

test "a link opens its star, whatever its capitals" {
  tab = open_tab("/?star=Orion-4")
  expect tab.is_visible("Orion 4 · Three planets") and tab.count(role(:alert)) == 0
}

test "a link may have a space for its hyphen" {
  tab = open_tab(each("/?star=Orion 4", "/?star=orion%204", "/?star=orion+4"))
  expect tab.is_visible("Orion 4 · Three planets") and tab.count(role(:alert)) == 0
}

test "a link to a star that isn't in the catalog says so, and an empty one doesn't" {
  tab = open_tab("/?star=orion-1000")
  expect tab.is_visible("Taurus 26 · One planet")
  expect tab.is_visible(`There's no star called "orion-1000", so this is Taurus 26.`)
  tab.visit("/?star=")
  expect tab.is_visible("Taurus 26 · One planet") and tab.count(role(:alert)) == 0
}

test "the logbook says Announced until the finale gives its verdict" {
  tab = star_after("taurus-26", [])
  announce(tab, [3])
  tab.click("Other stars")
  expect tab.is_visible("Waiting…") and logbook_cells(tab) == ["Taurus 26", "0", "Announced"]
  wait(3s)
  expect tab.is_visible("Right on time. The discovery is yours.")
  expect logbook_cells(tab) == ["Taurus 26", "0", "Discovered"]
  expect tab.texts(css(".score")) == [
    "You watched 0 nights. The observatory's robot needs 10 to be sure of this star. Your gamble paid off.",
  ]
}

test "the row that takes a removed one's focus is the one below it, or else the one above" {
  stars = List.filled_by(3, row => Star { constellation: :orion, number: row + 1 })
  rows = stars.map(star => Row { star, title: "", nights: 0, result: "" })
  expect stars.map(star => neighbor_of(star, rows)?.star.number else 0) == [2, 3, 2]
  expect neighbor_of(stars[0], rows[..1]) is none and neighbor_of(stars[0], rows[1..]) is none
}
