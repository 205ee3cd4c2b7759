// Nobody is left playing another star than the one in their link without being told.
import random
import test_tabs { BrowserTab, css, open_tab, role, wait }
import ./playing { auriga_after, star_after, watch }
import ./stars { Constellation, Star }

with test_tabs

fn star_shown(tab: BrowserTab) -> Text { tab.texts(css("hgroup p"))[0].cut_text(" · ").0 }

fn notices(tab: BrowserTab) -> List<Text> { tab.texts(css("[role=alert] p")) }

test "a link opens its star, whatever its capitals" {
  tab = open_tab("/?star=Orion-4")
  expect tab.is_visible("Orion 4 · Three planets") and tab.count(role(:alert)) == 0
}

test "a link may have a space for its hyphen" {
  tab = open_tab(each("/?star=Orion 4", "/?star=orion%204", "/?star=orion+4"))
  expect tab.is_visible("Orion 4 · Three planets") and tab.count(role(:alert)) == 0
}

test "a link to a star that isn't in the catalog says so, and an empty one doesn't" {
  tab = open_tab("/?star=orion-1000")
  expect tab.is_visible("Taurus 26 · One planet")
  expect tab.is_visible(`There's no star called "orion-1000", so this is Taurus 26.`)
  tab.visit("/?star=")
  expect tab.is_visible("Taurus 26 · One planet") and tab.count(role(:alert)) == 0
}

// Each letter is typed in either case, and every other link then has a character lost or added.
test "a link opens the star that it names, or else says which was opened in its place" {
  set_time_limit(120s)
  tab = auriga_after(["Dec 1"])
  var rng = random.new(1)
  for round in 0..24 {
    star = Star { constellation: Constellation.all[round / 6], number: 100 + rng.below(900) }
    var name = ""
    for letter in star.code().chars {
      name.add(if rng.chance(0.5) { "{letter}".upper_ascii() } else { "{letter}" })
    }

    is_mistyped = round % 2 == 1
    if is_mistyped {
      at = rng.below(star.constellation.name.size + 1)
      name = match round % 6 {
        1 => name[..at] + name[at + 1..]
        3 => name[..at] + "é" + name[at..]
        else => name + "0"
      }
    }

    tab.visit("/?star={name}")
    if is_mistyped {
      expect star_shown(tab) == "Auriga 2" and tab.address() == "/?star=auriga-2"
      expect notices(tab) == ["There's no star called \"{name}\", so this is Auriga 2."]
    } else {
      expect star_shown(tab) == star.title() and notices(tab).is_empty()
    }
  }
}

test "an address with no name, or an empty one, gets no notice" {
  tab = open_tab(each("/", "/?star", "/?star=", "/?planet=b"))
  expect star_shown(tab) == "Taurus 26" and notices(tab).is_empty()
}

test "the plain address opens the star that was played last, and then stays on it" {
  other = auriga_after(["Dec 1"])
  tab = open_tab("/")
  expect tab.is_visible("Auriga 2 · Two planets")
  other.visit("/?star=orion-4")
  watch(other, "Dec 1")
  expect tab.is_visible("Auriga 2 · Two planets")
}

test "a reload of the plain address stays on its star, whatever another tab has played" {
  tab = open_tab("/")
  watch(tab, "Dec 1")
  _ = star_after("orion-4", ["Dec 1"])
  tab.reload()
  expect tab.texts(css("hgroup p")) == ["Taurus 26 · One planet"]
  expect tab.address() == "/?star=taurus-26"
}

type Ending = dismiss | reload | leave_and_return

test "the notice stays until it's dismissed, the page is reloaded or the star changes" {
  set_time_limit(120s)
  tab = open_tab("/?star=orion-1000")
  watch(tab, "Dec 1")
  tab.type("Trial period", "34")
  wait(10m)
  expect notices(tab) == [`There's no star called "orion-1000", so this is Taurus 26.`]
  match each(Ending.all) {
    :dismiss => tab.click("Dismiss")
    :reload => tab.reload()
    :leave_and_return => {
      tab.click("Other stars")
      tab.click("A new star in Orion: Three planets")
      expect tab.count(role(:alert)) == 0
      tab.back()
    }
  }

  expect star_shown(tab) == "Taurus 26" and tab.count(role(:alert)) == 0
}

test "a long name is cut short, and its notice fits a phone" {
  tab = open_tab("/?star={"W".repeat(2000)}")
  tab.resize(360, 740)
  expect notices(tab) == ["There's no star called \"{"W".repeat(40)}…\", so this is Taurus 26."]
  expect not tab.overflows_horizontally(css("html, [role=alert]"))
}
