// What's playing out at one star never changes what another shows.
import test_tabs { BrowserTab, css, role, wait }
import ./playing { announce, auriga_after, pick, resume }

with test_tabs

fn open_from_logbook(tab: BrowserTab, title: Str) {
  tab.click("Other stars")
  tab.click(title)
}

test "a night or a finale at Taurus 26 holds nothing back at Auriga 2" {
  set_time_limit(120s)
  tab = auriga_after(["Dec 1", "Dec 4", "Dec 8", "Dec 9", "Dec 10", "Dec 12"])
  tab.visit("/?star=taurus-26")
  tab.click("Watch Dec 1")
  open_from_logbook(tab, "Auriga 2")
  expect tab.texts(role(:tab)) == ["b Pinned down", "c Pinned down"]
  tab.back()
  expect tab.texts(css(".summary")) == ["Watching…"]
  tab.forward()

  announce(tab, [296, 304])
  wait(6s)
  open_from_logbook(tab, "Taurus 26")
  announce(tab, [37])
  open_from_logbook(tab, "Auriga 2")
  expect tab.texts(css(".results li p")) == [
    "Crossed on Dec 14, 02:00, just as you said.",
    "Crossed on Dec 14, 10:00, just as you said.",
  ]
  tab.back()
  expect tab.is_visible("Waiting…")
}

// The page's words, and how many there are of each shape that depends on the hour.
fn appearance(tab: BrowserTab) -> (Text, List<Int>) {
  shapes = ["main *", ".beam.on", ".dimmed", ".cloud.here", ".revealed", ".waiting", ".crossing"]
  (tab.screen(), shapes.map(selector => tab.count(css(selector))))
}

// The other star's clock is behind this one's, and then far ahead of it.
test "a star looks the same whatever is playing out at another" {
  set_time_limit(120s)
  tab = resume("auriga-2", [0, 3, 7])
  if each(false, true) {
    announce(tab, [180, 187])
    tab.reload()
  }

  at_rest = appearance(tab)
  (date, dawn) = each(("Dec 1", 12), ("Jan 5", 852))
  tab.click("Other stars")
  tab.click("A new star in Orion: Three planets")
  pick(tab, date)
  tab.click("Watch {date}")
  tab.back()
  expect appearance(tab) == at_rest
  tab.forward()
  expect tab.texts(css(".summary")) == ["Watching…"]

  wait(5s)
  announce(tab, [dawn, dawn, dawn])
  tab.back()
  expect appearance(tab) == at_rest
  tab.forward()
  expect tab.has_text(css("#finale-title"), "Telescopes turn to")
}
