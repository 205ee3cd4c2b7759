import test_tabs { BrowserTab, css, role, wait }
import ../playing { announce, auriga_after, read_attribute, star_after, watch }

with test_tabs

// Both planets are pinned down by dawn on Dec 13. b next crosses at hour 296, and c at 304.
fn pinned_down() -> BrowserTab { auriga_after(["Dec 1", "Dec 7", "Dec 12"]) }

test "folding to each planet's last orbit fills in the form, and wins" {
  tab = pinned_down()
  expect tab.texts(css(".booking .primary")) == ["Announce…"]
  tab.click("Next standing orbit")
  tab.click("c Pinned down")
  tab.click("Next standing orbit")
  tab.click("Announce…")
  expect tab.count(css(".support", text: "Certain: every standing orbit agrees.")) == 2
  tab.click("Send the announcement")
  expect tab.is_focused(css(".finale"))
  wait(6s)
  expect tab.is_visible("Right on time. The discovery is yours.")
  expect tab.texts(css(".score")) == [
    "You watched 3 nights. The observatory's robot needs 6 to be sure of this star, so you beat it.",
  ]
  expect tab.texts(css(".results li p")) == [
    "Crossed on Dec 14, 02:00, just as you said.",
    "Crossed on Dec 14, 10:00, just as you said.",
  ]
}

test "a later crossing doesn't count, and each result waits for its planet" {
  tab = pinned_down()
  announce(tab, [296, 343])
  expect tab.is_visible("Telescopes turn to Auriga 2…") and tab.count(css(".right")) == 0
  wait(2500ms)
  expect tab.count(css(".right")) == 1 and tab.is_visible("Announced for Dec 16, 01:00.")
  wait(4s)
  expect tab.is_visible("Only 1 of 2 came on time.") and not tab.has_text(css(".score"), "beat")
  expect tab.is_visible("Crossed on Dec 14, 10:00, but you said Dec 16, 01:00.")
  expect tab.is_visible("Its period is 39 h, and its start is 31 h.")
}

test "an announcement can't be taken back by reloading, or followed by a booking" {
  tab = pinned_down()
  announce(tab, [280, 281])
  tab.reload()
  expect tab.is_visible("The star kept its secret.") and tab.is_visible("The season is over.")
  expect tab.count(css(".booking button")) == 0 and tab.is_disabled("Dec 13, Overcast")
}

test "a half-filled form can't be sent, and closing it costs nothing" {
  tab = pinned_down()
  tab.click("Announce…")
  tab.type("Next crossing of b", "296")
  expect tab.is_disabled("Send the announcement")
  tab.click("Not yet")
  watch(tab, "Dec 13")
  expect tab.is_visible("8 nights left")
}

test "the form offers the 72 hours from now, and says how many orbits bear one out" {
  tab = auriga_after(["Dec 1", "Dec 6"])
  tab.type("Trial period", "50")
  tab.click("Announce…")
  expect tab.value("Next crossing of b") == ""
  choices = tab.texts(css(".planet-b option"))
  expect choices.size == 73 and choices[1] == "Dec 7, 06:00" and choices[72] == "Dec 10, 05:00"
  tab.type("Next crossing of b", "151")
  expect tab.is_visible("A gamble: 1 of the 2 standing orbits would bear it out.")
  tab.type("Next crossing of b", "152")
  expect tab.is_visible("Hopeless: no standing orbit agrees.")
}

test "the form closes if another tab moves the season on" {
  (first, second) = (auriga_after(["Dec 1"]), auriga_after([]))
  first.click("Announce…")
  expect first.count(role(:dialog)) == 1
  watch(second, "Dec 6")
  expect first.count(role(:dialog)) == 0
}

test "the form closes if Back goes to another star, even one at the same hour" {
  tab = star_after("auriga-1", [])
  tab.click("Other stars")
  tab.click("A new star in Auriga: Two planets")
  tab.click("Announce…")
  expect tab.count(role(:dialog)) == 1
  tab.back()
  expect tab.is_visible("Auriga 1 · Two planets") and tab.count(role(:dialog)) == 0
}

test "a form that Back closed stays closed when the player returns to its star" {
  tab = star_after("auriga-1", [])
  tab.click("Other stars")
  tab.click("A new star in Orion: Three planets")
  tab.click("Announce…")
  tab.back()
  tab.forward()
  expect tab.has_text(css("hgroup p"), "Orion") and tab.count(role(:dialog)) == 0
}

test "waiting for one star's crossings doesn't hide another's result" {
  tab = auriga_after([])
  announce(tab, [6, 31])
  wait(6s)
  tab.click("Other stars")
  tab.click("A new star in Auriga: Two planets")
  announce(tab, [0, 0])
  expect tab.has_text(css("#finale-title"), "Telescopes turn to")
  tab.back()
  expect tab.is_visible("Right on time. The discovery is yours.")
}

test "with reduced motion, the clock jumps from one crossing to the next" {
  tab = auriga_after([])
  tab.set_reduced_motion(true)
  announce(tab, [6, 31])
  wait(300ms)
  expect tab.texts(css(".orrery .time")) == ["Dec 2, 00:00"]
  wait(2s)
  expect tab.is_visible("Right on time. The discovery is yours.")
}

test "nothing can be announced while a night is being shown" {
  tab = auriga_after([])
  tab.click("Watch Dec 1")
  expect tab.is_disabled("Announce…")
}

test "the orrery stops at the last crossing, and the calendar shows the ones that were missed" {
  tab = auriga_after(["Dec 2"])
  announce(tab, [64, 70])
  expect tab.count(css(".night .foretold")) == 0
  wait(6s)
  expect tab.texts(css(".orrery .time")) == ["Dec 4, 16:00"]
  expect tab.count(css(".orrery .planet-c .crossing")) == 1
  expect tab.count(css(".orrery .planet-b .crossing")) == 0
  expect read_attribute(tab, "[data-night='Dec 2'] .planet-c .foretold", "y") == "56"
}

test "a crossing that's due at this very dawn is the next one" {
  tab = auriga_after(["Dec 1", "Dec 6", "Dec 8"])
  tab.click("4 × 29 h")
  tab.click("Announce…")
  expect tab.value("Next crossing of b") == "180"
}

test "a tie with the robot doesn't beat it" {
  tab = auriga_after(["Dec 1", "Dec 4", "Dec 8", "Dec 9", "Dec 10", "Dec 12"])
  announce(tab, [296, 304])
  wait(6s)
  expect tab.is_visible("Right on time. The discovery is yours.")
  expect tab.texts(css(".score"))
    == ["You watched 6 nights. The observatory's robot needs 6 to be sure of this star."]
}

test "a win with one gamble in it doesn't beat the robot" {
  set_time_limit(120s)
  tab = star_after("orion-77", ["Dec 1", "Dec 3", "Dec 7", "Dec 9", "Dec 12", "Dec 15", "Dec 18"])
  tab.click("Announce…")
  for (planet, hour) in [("b", "Dec 20, 09:00"), ("c", "Dec 19, 12:00"), ("d", "Dec 19, 10:00")] {
    tab.type("Next crossing of {planet}", hour)
  }

  expect tab.texts(css(".support")) == [
    "Certain: every standing orbit agrees.",
    "Certain: every standing orbit agrees.",
    "A gamble: 1 of the 2 standing orbits would bear it out.",
  ]
  tab.click("Send the announcement")
  wait(9s)
  expect tab.is_visible("Right on time. The discovery is yours.")
  expect tab.texts(css(".score")) == [
    "You watched 7 nights. The observatory's robot needs 8 to be sure of this star. Your gamble paid off.",
  ]
}

test "a gamble that took more nights than the robot's has still paid off" {
  tab = auriga_after(["Dec 1", "Dec 2", "Dec 3", "Dec 4", "Dec 5", "Dec 6", "Jan 5"])
  announce(tab, [876, 889])
  wait(6s)
  expect tab.texts(css(".score")) == [
    "You watched 7 nights. The observatory's robot needs 6 to be sure of this star. Your gamble paid off.",
  ]
}

// The fold opens on a period of 40 hours, which is Taurus 395's.
test "the form is filled in when the fold opens on the only orbit left" {
  tab = star_after("taurus-395", ["Dec 2", "Dec 6", "Dec 8", "Dec 11", "Dec 14", "Dec 15"])
  expect tab.texts(css(".verdict")) == ["The only orbit left. It next crosses on Dec 16, 19:00."]
  tab.click("Announce…")
  expect tab.value("Next crossing of b") == "361"
}
