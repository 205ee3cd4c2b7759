// The instructions, and a line of advice that follows the game.
import widgets/dialog
import ../analysis
import ../game
import ../orbits { longest_period, shortest_period }
import ../shortlist { most_kept }
import ./wording

pub fn advice() -> Text {
  if game.season.is_over() { return "" }
  if analysis.is_pinned_down {
    return "No doubt is left. Find each orbit in the fold, and announce."
  }

  if not game.can_book_a_night { return "Choose your best orbits, and announce." }
  if analysis.dips.is_empty() { return "Hunt for a first dip on a clear night." }
  wording.current.advice_after_a_dip
}

pub view Help(on.close) {
  <dialog.Dialog class="help" aria-labelledby="help-title" on.close={on.close()}>
    // With the focus on the button, the dialog would open scrolled to its end.
    <h2 id="help-title" tabindex="-1" autofocus>"How to play"</h2>
    <ol>
      <li>
        <b>"Book a night."</b>
        " You have twelve, each from 18:00 to 06:00. Time only moves forward, so the nights that "
        "you skip are gone."
      </li>
      <li>
        <b>"Compare the dips."</b>
        " A planet dims the star for one hour as it crosses, always by about the same depth. Two "
        "that cross together add up."
      </li>
      <li>
        <b>"Fold the record."</b>
        " An orbit has a period, of {shortest_period} to {longest_period} whole hours, and a start, "
        "which is the hour of its first crossing, counted from dusk on Dec 1. Slide the period until "
        "a planet's dips stack up in one column, with no clear, steady hour among them."
      </li>
      <li>
        <b>"Settle the doubts."</b>
        " Two dips could be one orbit apart or several. The calendar lights up where the standing "
        "orbits would cross, so a night without a dip can tell you as much as a night with one."
      </li>
      <li>
        <b>"Announce."</b>
        " Name the hour of every planet's next crossing, and you win. You only get one try."
      </li>
    </ol>
    <p>
      "An orbit is crossed off only when it contradicts an hour that you saw. A clouded hour proves "
      "nothing. Every star can be solved in ten nights or fewer, if they're the right ones."
    </p>
    <ByHand/>
    <button class="primary" on.click={on.close()}>"To the telescope"</button>
  </dialog.Dialog>
}

view ByHand() {
  <h3>"Working a star out by hand"</h3>
  <p>
    "Until a star's first move, you can switch from Assisted to By hand. The page then names no dip "
    "and searches no orbits."
  </p>
  <ul>
    <li>
      <b>"Label the dips"</b>
      " in Compare the dips, each with the planet or planets that you think made it. The charts "
      "believe you, right or wrong."
    </li>
    <li>
      <b>"Try orbits."</b>
      " One is crossed off if it crosses in a clear hour with no dip. If only a label is against it, "
      "it doesn't fit your labels, and the label may be what's wrong."
    </li>
    <li>
      <b>"Keep a shortlist"</b>
      " of up to {most_kept} orbits for each planet. The calendar counts those that fit, though the "
      "real one may not be among them."
    </li>
    <li>
      <b>"Ask for help"</b>
      " if you're stuck. It costs no night, but makes the season assisted for good."
    </li>
  </ul>
  <p>
    "Your labels don't decide whether you win. They're fixed once you announce, and the verdict says "
    "how many were right."
  </p>
}
