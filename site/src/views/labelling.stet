// The dips by hand, with a button for each planet that the player can put one down to.
import ../calendar { night_name, night_of, oclock, watched_hour_name }
import ../dips { Dip }
import ../evidence { includes, toggled }
import ../game
import ../handiwork
import ../sky { letter, percent }
import ./chart { tint }
import ./depths { Comparison }
import ./legend { DottedKey }

pub view Labelling() {
  live hint = if game.season.is_over() {
    "Your labels are fixed now."
  } else {
    "Label each dip with the planets that you think made it."
  }

  <Comparison hint={@hint}>
    view beside(dips) {
      <ul class="labelling" aria-label="Your labels">
        for dip in dips { <Row dip={dip}/> }
      </ul>
    }
    view legend() { <DottedKey/> }
  </Comparison>
}

// "Night of" tells this date from the form's, which is a day later in the small hours.
view Row(dip: Dip) {
  live night = night_name(night_of(dip.hour))
  live when = watched_hour_name(dip.hour)
  live label = handiwork.labels.at(dip.hour)

  <li>
    <span>
      "Night of {@night}, {oclock(dip.hour)} " <b>{percent(dip.dimming)}</b>
    </span>
    for planet in 0..game.season.planet_count() {
      <button
        class="plain toggle {tint(planet)}"
        aria-label="Label {@when} as {letter(planet)}"
        aria-pressed={includes(@label, planet)}
        disabled={game.season.is_over()}
        on.click={handiwork.label_dip(dip.hour, toggled(@label, planet))}
      >
        {letter(planet)}
      </button>
    }
    // This isn't disabled once it's been pressed, since it would lose the keyboard's focus.
    <button
      class="small ghost"
      aria-label="Clear the label of {@when}"
      aria-disabled={dip.is_unlabelled()}
      disabled={game.season.is_over()}
      on.click={handiwork.label_dip(dip.hour, 0)}
    >
      "Clear"
    </button>
  </li>
}
