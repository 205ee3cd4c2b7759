// The open planet's shortlist, and the button that adds the trial to it.
import icons { Icon }
import ../desk
import ../handiwork
import ../orbits { Orbit }
import ../shortlist { Refusal, most_kept }
import ../sky { letter }
import ./trial { VerdictByHand }

table excuse(refusal: Refusal) -> Str {
  :already_kept => "It's on the shortlist."
  :crossed_off  => "An orbit that's crossed off can't be kept."
  :full         => "The shortlist is full. Drop an orbit to make room."
}

pub view KeptOrbits() {
  live list = handiwork.shortlist_for(desk.planet)
  live verdict = desk.verdict_on(desk.orbit)
  live refusal = @list.refusal(desk.orbit, @verdict)

  // This takes the focus from a row that's dropped.
  <section class="shortlist" tabindex="-1" aria-label="Shortlist for {letter(desk.planet)}">
    <header>
      // The button isn't disabled once it's been pressed, since it would lose the keyboard's focus.
      <button
        aria-disabled={@refusal is not none}
        aria-describedby="shortlist-note"
        on.click={handiwork.keep(desk.planet, desk.orbit, @verdict)}
      >
        <Icon name={icons.bookmark_plus}/>
        "Keep this orbit"
      </button>
      <p id="shortlist-note" role="status">
        if @refusal is some(why) {
          {excuse(why)}
        } else {
          "You can keep up to {most_kept} for each planet."
        }
      </p>
    </header>
    <ul>
      for orbit in @list.orbits key (orbit.period, orbit.start) { <Kept orbit={orbit}/> }
    </ul>
  </section>
}

view Kept(orbit: Orbit) {
  live name = "Period {orbit.period} h, start {orbit.start} h"

  <li>
    <button
      class="small"
      aria-label="{@name}: put it in the fold"
      aria-pressed={desk.orbit == orbit}
      on.click={desk.try_orbit(orbit)}
    >
      {@name}
    </button>
    <button
      class="small ghost"
      aria-label="Drop {@name.lower_ascii()}"
      on.click={handiwork.drop(desk.planet, orbit)}
    >
      "Drop"
    </button>
    <p><VerdictByHand orbit={orbit}/></p>
  </li>
}
