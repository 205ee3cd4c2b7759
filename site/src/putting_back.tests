// Puts removed stars back on the logbook's list.
import random
import test_tabs { css, open_tab, role }
import ./logbook { Entry }
import ./playing {
  announce, by_hand_after, entry, go_and_watch, keep_orbit, labels_shown, listed_stars,
  logbook_cells, remove_from_gemini, remove_star, star_after, store_logbook, three_stars,
  toggle_label, watch,
}
import ./stars { Star }

with test_tabs

const put_back = "Put back in my logbook"

test "a discovery goes back in its place, in every tab and after a reload" {
  set_time_limit(120s)
  first = star_after("auriga-2", ["Dec 1"])
  go_and_watch(first, "taurus-26", ["Dec 1", "Dec 5", "Dec 9"])
  announce(first, [207])
  go_and_watch(first, "gemini-31", ["Dec 4"])
  first.click("Other stars")
  remove_star(first, "Taurus 26")

  second = open_tab("/?star=taurus-26")
  verdict = second.texts(css(".results"))
  second.press_in(put_back, "enter")
  expect not second.is_visible(put_back) and second.count(css(".masthead :focus")) == 1
  expect second.texts(css(".results")) == verdict and second.count(role(:dialog)) == 0
  second.click("Other stars")
  rows: List<Text> = [
    "Gemini 31", "1", "Under way", "Taurus 26", "3", "Discovered", "Auriga 2", "1", "Under way",
  ]
  expect logbook_cells(first) == rows and logbook_cells(second) == rows
  second.reload()
  second.click("Other stars")
  expect logbook_cells(second) == rows
  second.visit("/")
  expect second.is_visible("Gemini 31 · Two planets, nearly the same size")
}

test "a season that's under way goes back as it was, and only a removed star has the button" {
  set_time_limit(120s)
  tab = by_hand_after("orion-77", ["Dec 1", "Dec 3", "Dec 7"])
  toggle_label(tab, "Dec 7, 21:00", "b")
  keep_orbit(tab, "b", 60, 27)
  expect not tab.is_visible(put_back)
  remove_from_gemini(tab, "Orion 77")
  tab.click("Close")
  expect not tab.is_visible(put_back)

  tab.visit("/?star=orion-77")
  tab.click(put_back)
  expect tab.is_visible("Playing by hand") and labels_shown(tab) == ["", "", "b", ""]
  expect tab.texts(role(:tab))[0] == "b 1 kept" and tab.is_visible("Watch Dec 8")
  tab.click("Other stars")
  expect logbook_cells(tab) == ["Orion 77", "3", "Under way"]
}

test "putting back gets a warning if it can't be saved, and is saved with the next move" {
  set_time_limit(120s)
  tab = three_stars()
  remove_from_gemini(tab, "Orion 77")
  tab.visit("/?star=orion-77")
  tab.set_storage_full(true)
  tab.click(put_back)
  expect not tab.is_visible(put_back) and tab.has_text(css(".almanac"), "aren't saved")
  tab.set_storage_full(false)
  tab.click("Other stars")
  tab.click("Auriga 2")
  watch(tab, "Dec 8")
  tab.visit("/?star=orion-77")
  expect not tab.is_visible(put_back) and tab.count(role(:alert)) == 0
}

// A season of each kind: under way, won, with every night spent, missed, and with only help so far.
const seasons: List<Entry> = [
  entry("taurus-1", [3], way: :by_hand),
  entry("taurus-26", [0], announced: [37], is_won: true),
  entry("taurus-2", List.filled_by(12, night => night)),
  entry("taurus-3", [], announced: [0], way: :by_hand),
  entry("taurus-4", []),
]

test "any removals can be undone in any order, which leaves the logbook just as it was" {
  set_time_limit(120s)
  var rng = random.new(each(0..2))
  list = open_tab("/?star=orion-1")
  store_logbook(list, seasons)
  saved = list.stored(:local, "logbook")
  list.click("Other stars")
  page = open_tab("/?star=orion-1")
  stars = seasons.map(it => it.star)

  // Each star is removed at its first turn, and put back at its second.
  var turns = stars + stars, removed = Set<Star>()
  rng.shuffle(edit turns)
  for star in turns {
    page.visit("/?star={star.code()}")
    expect page.is_visible(put_back) == removed.has(star)
    if removed.has(star) {
      page.click(put_back)
      _ = removed.swap_remove(star)
    } else {
      remove_star(list, star.title())
      removed.add(star)
    }

    expect page.is_visible(put_back) == removed.has(star)
    expect listed_stars(list) == stars.filter(it => not removed.has(it)).map(it => it.title())
  }

  expect list.stored(:local, "logbook") == saved
}
