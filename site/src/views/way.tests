import test_tabs { BrowserTab, css, open_tab, role }
import ../playing {
  announce, ask_for_help, by_hand_after, entry, logbook_cells, star_after, store_logbook,
  three_kept, toggle_label, try_orbit, verdict, watch,
}

with test_tabs

// The way that's pressed in the switch, if there is one.
fn switch_of(tab: BrowserTab) -> List<Text> { tab.texts(css(".masthead [aria-pressed=true]")) }

fn is_by_hand(tab: BrowserTab) -> Bool {
  is_searched = tab.count(css(".dots.standing")) == 1
  expect is_searched != tab.has_text(css(".almanac .legend"), "kept orbits")
  not is_searched
}

test "the switch is no move, and goes with the first" {
  set_time_limit(120s)
  tab = open_tab("/?star=Orion 4")
  expect tab.is_visible("Orion 4 · Three planets") and tab.count(role(:alert)) == 0
  expect switch_of(tab) == ["Assisted"] and not is_by_hand(tab)
  tab.click("By hand")
  tab.reload()
  expect switch_of(tab) == ["By hand"] and is_by_hand(tab)
  tab.click("Assisted")
  tab.click("Other stars")
  expect logbook_cells(tab).is_empty() and tab.stored_keys(:local).is_empty()
  tab.click("Close")
  watch(tab, "Dec 1")
  expect switch_of(tab).is_empty()
  tab.visit("/?star=orion-4&by=hand")
  expect switch_of(tab).is_empty() and not is_by_hand(tab)
}

test "a star that was begun by hand stays so, whatever the link says" {
  tab = by_hand_after("orion-4", ["Dec 1"])
  tab.visit(each("/?star=orion-4", "/?star=orion-4&by=assisted", "/", "/?star=lyra-0"))
  expect switch_of(tab).is_empty() and is_by_hand(tab) and tab.is_visible("Playing by hand")
}

test "a link that names no star still chooses the way" {
  tab = open_tab(each("/?by=hand", "/?star=lyra-0&by=Hand"))
  expect tab.address() == "/?star=taurus-26&by=hand" and is_by_hand(tab)
}

test "a second tab takes the way of the first move, whichever it had chosen" {
  set_time_limit(120s)
  (assisted, by_hand) = (star_after("orion-4", []), by_hand_after("orion-4", []))
  is_hand_first = each(true, false)
  watch(if is_hand_first { by_hand } else { assisted }, "Dec 1")
  watch(if is_hand_first { assisted } else { by_hand }, "Dec 2")
  for tab in [assisted, by_hand] {
    expect is_by_hand(tab) == is_hand_first and switch_of(tab).is_empty()
  }
}

test "an assisted tab that hasn't heard of a first move by hand gets no help with the second" {
  tab = star_after("orion-4", [])
  store_logbook(tab, [entry("orion-4", [0], way: :by_hand)], is_heard: false)
  watch(tab, "Dec 2")
  expect is_by_hand(tab) and tab.is_visible("10 nights left")
}

test "by hand, the dips come unnamed, and nothing is searched" {
  set_time_limit(120s)
  tab = by_hand_after("orion-77", ["Dec 1", "Dec 3", "Dec 7", "Dec 9", "Dec 12"])
  expect tab.texts(css(".summary")) == ["1 dip: 0.57% at 21:00. Cloud hid 3 hours."]
  expect tab.count(css(".plumb.unlabelled")) == 5 and tab.count(css(".fold .unlabelled")) == 5
  expect tab.count(css(".night .unlabelled")) == 3 * 5 and tab.count(css(".crossed")) == 0
  expect tab.count(css("li", text: "Unlabelled dip")) == 4
  expect tab.texts(role(:tab)) == ["b None kept", "c None kept", "d None kept"]
  expect tab.texts(css(".prospects li"))
    == ["b", "c", "d"].map(planet => "{planet} has no kept orbit that fits")
  expect tab.count(css(".chance, .standing")) == 0 and not tab.screen().contains("standing")

  tab.type("Trial period", "42")
  expect verdict(tab)
    == "Crossed off. It would cross at 18:00 on the night of Dec 1, but that hour was clear and had no dip."
  try_orbit(tab, "b", 42, 6)
  expect verdict(tab) == "Fits so far. It next crosses on Dec 14, 06:00."
  try_orbit(tab, "b", 70, 57)
  expect verdict(tab).starts_with("Fits so far.")
}

test "by hand, a dip that no one planet could have made gets no band of its own" {
  tab = by_hand_after("orion-3", ["Dec 19"])
  expect tab.texts(css(".band text")) == ["b 0.55%", "c 1.15%", "d 2.25%"]
}

test "asking for help makes the season assisted for good, in every tab, and costs no night" {
  set_time_limit(120s)
  first = three_kept()
  for date in ["Dec 15", "Dec 18"] { watch(first, date) }

  toggle_label(first, "Dec 7, 01:00", "b")
  second = by_hand_after("orion-77", [])
  ask_for_help(first)
  for tab in [first, second, by_hand_after("orion-77", [])] {
    expect tab.texts(role(:tab)) == ["b Pinned down", "c Pinned down", "d 2 orbits"]
    expect tab.is_visible("5 nights left") and switch_of(tab).is_empty()
    expect tab.name_of(css(".plumb:nth-child(4)")) == "2.20% at 01:00 on the night of Dec 7: d"
    expect tab.count(css(".labelling, .shortlist")) == 0 and not tab.is_visible("Ask for help")
  }
}

test "help in another tab reorders the panels, and leaves the focus and an open form alone" {
  set_time_limit(120s)
  (tab, other) = (by_hand_after("auriga-2", ["Dec 1"]), by_hand_after("auriga-2", []))
  expect tab.texts(css(".panel > header h2"))
    == ["The season", "Compare the dips", "Fold the record"]
  tab.click("By depth")
  target = each("Watch Dec 2", "Trial period", "Next crossing of b")
  if target == "Next crossing of b" { tab.click("Announce…") }
  tab.focus(target)

  ask_for_help(other)
  expect tab.is_focused(target) and not is_by_hand(tab)
  if target == "Next crossing of b" { tab.click("Not yet") }
  expect tab.texts(css(".panel > header h2"))
    == ["Compare the dips", "The season", "Fold the record"]
  expect tab.texts(css(".depths [aria-pressed=true]")) == ["By date"]
}

test "help takes a yes, for the star that it was asked at" {
  set_time_limit(120s)
  tab = by_hand_after("auriga-2", ["Dec 1"])
  tab.click("Other stars")
  tab.click("A new star in Orion: Three planets")
  tab.click("By hand")
  logbook = tab.stored(:local, "logbook")
  tab.click("Ask for help")
  match each("decline", "escape", "back") {
    "decline" => tab.click("Stay by hand")
    "escape" => tab.press("escape")
    else => tab.back()
  }

  expect not tab.is_visible("Make it assisted") and is_by_hand(tab)
  expect tab.stored(:local, "logbook") == logbook
}

test "asking for help is a move, even before any night" {
  tab = by_hand_after("auriga-2", ["Dec 1"])
  tab.visit("/?star=orion-4&by=hand")
  ask_for_help(tab)
  expect switch_of(tab).is_empty() and not is_by_hand(tab)
  tab.visit("/?by=hand")
  expect tab.is_visible("Orion 4 · Three planets") and not is_by_hand(tab)
}

test "help isn't offered after the announcement, or given to a tab that was already asking" {
  (first, second) = (by_hand_after("taurus-26", ["Dec 1"]), by_hand_after("taurus-26", []))
  second.click("Ask for help")
  announce(first, [37])
  expect not first.is_visible("Ask for help") and is_by_hand(first)
  expect not second.is_visible("Make it assisted")
}

test "help that can't be saved isn't shown, since a reload would take it back" {
  set_time_limit(120s)
  tab = by_hand_after("orion-77", if each(true, false) { ["Dec 1"] } else { [] })
  tab.set_storage_full(true)
  watch(tab, "Dec 3")
  ask_for_help(tab)
  expect is_by_hand(tab) and tab.has_text(css(".held-back"), "until it's saved")

  tab.set_storage_full(false)
  if each(true, false) { watch(tab, "Dec 7") } else { ask_for_help(tab) }
  expect not is_by_hand(tab) and tab.count(css(".held-back")) == 0
  tab.reload()
  expect not is_by_hand(tab)
}

test "a tab that has stopped saving gives no help with a star that another has begun by hand" {
  set_time_limit(120s)
  behind = star_after("orion-77", [])
  behind.set_storage_full(true)
  watch(behind, "Dec 1")
  behind.set_storage_full(false)
  expect not is_by_hand(behind)
  other = by_hand_after("orion-77", ["Dec 1"])
  watch(behind, "Dec 3")
  expect is_by_hand(behind) and is_by_hand(other)
}
