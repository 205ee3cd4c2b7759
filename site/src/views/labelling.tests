import test_tabs { BrowserTab, css, role }
import ../playing {
  by_hand_after, clear_label, labels_shown, read_attribute, toggle_label, try_orbit, verdict,
}

with test_tabs

// Dec 1 has c at 00:00 (1.15%), and Dec 7 has b at 21:00 (0.64%) and d at 01:00 (2.20%).
fn three_dips() -> BrowserTab { by_hand_after("orion-77", ["Dec 1", "Dec 7"]) }

test "a dip takes one or more planets, right or wrong, and can be cleared" {
  tab = three_dips()
  expect tab.texts(css(".labelling span"))
    == ["Night of Dec 1, 00:00 1.15%", "Night of Dec 7, 21:00 0.64%", "Night of Dec 7, 01:00 2.20%"]
  toggle_label(tab, "Dec 7, 21:00", "d")
  for planet in ["c", "b", "d", "d"] { toggle_label(tab, "Dec 7, 01:00", planet) }

  expect labels_shown(tab) == ["", "d", "bc"]
  tab.click("By depth")
  expect labels_shown(tab) == ["d", "", "bc"]
  clear_label(tab, "Dec 7, 01:00")
  expect labels_shown(tab) == ["d", "", ""]
}

test "every chart follows a wrong label" {
  tab = three_dips()
  toggle_label(tab, "Dec 7, 01:00", "b")
  expect tab.has_text(css(".summary"), "2 dips: 0.64% at 21:00, b at 01:00.")
  expect tab.texts(css(".curve .planet-b text")) == ["2.20%"]
  expect tab.texts(css(".curve .unlabelled text")) == ["0.64%"]
  expect tab.name_of(css(".plumb.planet-b")) == "2.20% at 01:00 on the night of Dec 7: b"
  expect read_attribute(tab, ".night .crossed", "y") == "56"
  expect tab.count(css(".night .planet-b .crossed")) == 1
    and tab.count(css(".night .unlabelled")) == 6
  expect tab.count(css("[data-hour='151'] .crossed")) == 1
  tab.click(css("[role=tab] .planet-d"))
  expect tab.count(css("[data-hour='151'] .absent")) == 1
}

test "a label of several planets gets their band, and the chart has room for it" {
  tab = three_dips()
  for planet in ["b", "c", "d"] { toggle_label(tab, "Dec 1, 00:00", planet) }

  expect tab.texts(css(".band text")) == ["b 0.55%", "c 1.15%", "d 2.25%", "b + c + d 3.95%"]

  // The chart is 140 pixels for 4.07%, and this band begins at 3.83%.
  expect read_attribute(tab, ".band.planet-unknown rect", "y") == "131"
}

test "a trial is judged by the labels, for the planet that it's tried for" {
  set_time_limit(120s)
  tab = by_hand_after("orion-77", ["Dec 1", "Dec 3", "Dec 7", "Dec 9", "Dec 12"])
  try_orbit(tab, "b", 42, 6)
  toggle_label(tab, "Dec 1, 00:00", "c")
  expect verdict(tab)
    == "Doesn't fit your labels. It would cross at 00:00 on the night of Dec 1, but that dip's label leaves out b."
  expect tab.count(css("[data-hour='6'] .objection")) == 1
  try_orbit(tab, "c", 42, 6)
  expect verdict(tab) == "Fits so far. It next crosses on Dec 14, 06:00."
  try_orbit(tab, "c", 70, 57)
  expect verdict(tab)
    == "Doesn't fit your labels. It misses the dip at 00:00 on the night of Dec 1, which has c on its label."
}

test "a period and the gap follow the planet's latest labels" {
  tab = three_dips()
  tab.type("Trial period", "50")
  expect tab.value("Trial start") == "0" and tab.has_text(css(".gap"), "No labelled dip of b's")
  toggle_label(tab, "Dec 7, 21:00", "b")
  toggle_label(tab, "Dec 1, 00:00", "b")
  expect tab.value("Trial start") == "47" and tab.texts(css(".gap button")) == ["3 × 47 h"]
  toggle_label(tab, "Dec 7, 01:00", "b")
  expect tab.value("Trial start") == "1"
  expect tab.texts(css(".gap"))
    == ["The last two labelled dips are 4 hours apart. No period divides that."]
}

test "the list and the verdict have the right dates across the new year" {
  tab = by_hand_after("auriga-2", ["Dec 31", "Jan 1", "Jan 2"])
  expect tab.texts(css(".labelling span"))
    == ["Night of Dec 31, 05:00 0.68%", "Night of Jan 2, 22:00 1.82%"]
  toggle_label(tab, "Dec 31, 05:00", "b")
  tab.type("Trial period", "29")
  expect tab.value("Trial start") == "6"
  expect verdict(tab) == "Fits so far. It next crosses on Jan 3, 15:00."
}

test "an unlabelled dip takes the trial through it, and opens no other planet's notebook" {
  tab = three_dips()
  tab.click("2.20% at 01:00 on the night of Dec 7: unlabelled")
  expect tab.texts(css("[role=tab][aria-selected=true] .letter")) == ["b"]
  expect tab.value("Trial start") == "31"
}

test "labels outlast a reload, keep to their star, and are no moves" {
  set_time_limit(120s)
  tab = three_dips()

  // Auriga 2 has a dip at that very hour too.
  other = by_hand_after("auriga-2", ["Dec 1"])
  logbook = tab.stored(:local, "logbook")
  toggle_label(tab, "Dec 1, 00:00", "c")
  tab.reload()
  expect labels_shown(tab) == ["c", "", ""] and labels_shown(other) == [""]
  expect tab.stored(:local, "logbook") == logbook
}

test "two tabs share their labels, and the later is kept" {
  set_time_limit(120s)
  (first, second) = (three_dips(), by_hand_after("orion-77", []))
  toggle_label(first, "Dec 1, 00:00", "c")
  toggle_label(second, "Dec 7, 21:00", "b")
  expect labels_shown(first) == ["c", "b", ""] and labels_shown(second) == ["c", "b", ""]
  clear_label(second, "Dec 1, 00:00")
  expect labels_shown(first) == ["", "b", ""]

  first.store(:local, "label/orion-77/151", `{"planets":4}`, is_heard: false)
  toggle_label(first, "Dec 1, 00:00", "d")
  first.reload()
  expect labels_shown(first) == ["d", "b", "d"]
}

test "a label that can't be saved or read costs only itself" {
  set_time_limit(120s)
  tab = by_hand_after("auriga-2", ["Dec 1", "Dec 7"])
  toggle_label(tab, "Dec 1, 00:00", "b")
  tab.set_storage_full(true)
  toggle_label(tab, "Dec 7, 22:00", "c")
  expect labels_shown(tab) == ["b", "c", ""] and tab.count(role(:alert)) == 1
  tab.set_storage_full(false)
  tab.store(:local, "label/auriga-2/151", each("[", `{"planets":8}`, `{"planets":5}`))
  tab.reload()
  expect labels_shown(tab) == ["b", "", ""] and tab.count(role(:alert)) == 0
}
