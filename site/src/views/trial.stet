// The controls for the trial orbit, and what the record has to say about it.
import icons { Icon }
import ../calendar { Hour, hour_name, watched_hour_name }
import ../desk
import ../evidence { Clue }
import ../folding
import ../orbits { Orbit, Period, longest_period, shortest_period }
import ../playback
import ../season { Notebook }
import ../sky { letter }
import ./wording

fn try_period(hours: Int) { desk.try_period(Period.of(hours) else return) }

fn try_start(start: Int) {
  period = desk.orbit.period
  if 0 <= start < period { desk.try_orbit(Orbit { period, start }) }
}

pub view Sliders() {
  <div class="sliders">
    <label>
      <span>"Period " <b>"{desk.orbit.period} h"</b></span>
      <input
        type="range"
        aria-label="Trial period"
        min={shortest_period}
        max={longest_period}
        value={Int(desk.orbit.period)}
        on.input={try_period(value)}
      />
    </label>
    <label>
      <span>"Start " <b>"{desk.orbit.start} h"</b></span>
      <input
        type="range"
        aria-label="Trial start"
        min="0"
        max={desk.orbit.period - 1}
        value={desk.orbit.start}
        on.input={try_start(value)}
      />
    </label>
  </div>
}

pub view Verdict() {
  <p class="verdict" role="status">
    match desk.findings {
      :assisted(notebook) => <AssistedVerdict notebook={notebook}/>
      :by_hand(_) => <VerdictByHand orbit={desk.orbit}/>
    }
  </p>
}

view AssistedVerdict(notebook: Notebook) {
  if folding.objection(notebook.clues, desk.orbit) is some(clue) {
    <strong class="refuted"><Icon name={icons.x}/>"Crossed off."</strong>
    " {reason(clue)}"
  } else {
    <strong class="standing">
      <Icon name={icons.check}/>
      if notebook.standing.size == 1 { "The only orbit left." } else { "Still standing." }
    </strong>
    " {next_crossing(desk.orbit)}"
  }
}

pub view VerdictByHand(orbit: Orbit) {
  match desk.verdict_on(orbit) {
    :crossed_off(hour) => {
      <strong class="refuted"><Icon name={icons.x}/>"Crossed off."</strong>
      " It would cross at {watched_hour_name(hour)}, but that hour was clear and had no dip."
    }
    :misfit(hour) => {
      <strong class="misfit"><Icon name={icons.tag}/>"Doesn't fit your labels."</strong>
      " {misfit_reason(orbit, hour)}"
    }
    :fits => {
      <strong class="fits"><Icon name={icons.check}/>"Fits so far."</strong>
      " {next_crossing(orbit)}"
    }
  }
}

fn next_crossing(orbit: Orbit) -> Text {
  "It next crosses on {hour_name(orbit.next_crossing(playback.shown_until))}."
}

fn misfit_reason(orbit: Orbit, hour: Hour) -> Text {
  (name, when) = (letter(desk.planet), watched_hour_name(hour))
  if orbit.crosses_at(hour) {
    return "It would cross at {when}, but that dip's label leaves out {name}."
  }

  "It misses the dip at {when}, which has {name} on its label."
}

fn reason(clue: Clue) -> Text {
  (name, when) = (letter(desk.planet), watched_hour_name(clue.hour))
  if clue.sign is :crossed {
    return "You saw {name} cross at {when}, and this orbit misses that."
  }

  "It would cross at {when}, but that hour was clear and had no dip of {name}'s."
}

// The periods that divide the time between the planet's last two sightings.
pub view Gap() {
  live name = letter(desk.planet)
  live kind = wording.current.sighting

  <div class="gap">
    match folding.sightings(desk.findings.clues()) {
      [] => <span>"No {@kind} dip of {@name}'s yet. Steady hours can cross orbits off too."</span>
      [_] => <span>
        "One {@kind} dip of {@name}'s so far. It takes another to measure the time between them."
      </span>
      [.., earlier, later] => {
        divisions = folding.divisions(later - earlier)
        <span>
          "The last two {@kind} dips are {later - earlier} hours apart. "
          if divisions.is_empty() { "No period divides that." } else { "That could be" }
        </span>
        for division in divisions {
          orbit = Orbit.through(later, division.period)
          <button
            class="small"
            class.refuted={desk.findings.is_standing(orbit) == false}
            aria-pressed={desk.orbit.period == division.period}
            on.click={desk.try_period(division.period)}
          >
            "{division.orbit_count} × {division.period} h"
          </button>
        }
      }
    }
  </div>
}
