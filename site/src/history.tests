// Goes to and fro between two stars in one tab's history.
import test_tabs { BrowserTab, css, open_tab, role }
import ./playing { watch }

with test_tabs

type Step = back_or_forward | reload | open_form

fn heading(tab: BrowserTab) -> Text { tab.texts(css("hgroup p")).join("") }

// A walk that has every run of three steps in it.
fn long_walk() -> List<Step> {
  var steps = List<Step>()
  for first in Step.all {
    for second in Step.all {
      for third in Step.all { steps.extend([first, second, third]) }
    }
  }

  steps
}

test "Back, Forward and a reload show the star that was there, and only a press opens the form" {
  set_time_limit(180s)
  tab = open_tab(each("/?star=auriga-2", "/", "/?star=lyra-0"))
  earlier = heading(tab)
  tab.click("Other stars")
  tab.click("A new star in Orion: Three planets")
  watch(tab, "Dec 1")
  later = heading(tab)
  var is_on_later = true, is_form_open = false
  for step in long_walk() {
    match step {
      :back_or_forward => {
        if is_on_later { tab.back() } else { tab.forward() }
        is_on_later = not is_on_later
      }
      :reload => tab.reload()
      :open_form => if not is_form_open { tab.click("Announce…") }
    }

    is_form_open = step is :open_form
    expect heading(tab) == (if is_on_later { later } else { earlier })
    expect tab.count(role(:dialog)) == (if is_form_open { 1 } else { 0 })
  }
}
