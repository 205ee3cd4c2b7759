// The form that ends the game, with an hour for each planet's next crossing.
import widgets/dialog
import ../analysis
import ../calendar { Hour, hour_name }
import ../desk
import ../folding
import ../game
import ../moves
import ../orbits { Orbit, longest_period }
import ../outlook
import ../sky { PlanetId, letter }
import ./chart { tint }

// The next crossing of the orbit in this planet's fold, if it stands. There's only one
// announcement, so the form offers no guess that the player didn't choose.
fn suggested_hour(planet: PlanetId) -> Hour? {
  if analysis.is_by_hand {
    return (try chosen_by_hand(planet)).next_crossing(game.season.now())
  }

  (orbit, standing) = (desk.folded_orbit(planet), analysis.notebooks[planet].standing)
  is_unchosen_guess = desk.tried_orbit(planet) is none and standing.size > 1
  if is_unchosen_guess or not standing.has(orbit) { return none }
  orbit.next_crossing(game.season.now())
}

// The trial if it fits, or else the only kept orbit that does. An untouched fold is no trial.
fn chosen_by_hand(planet: PlanetId) -> Orbit? {
  notebook = analysis.notebooks[planet]
  if desk.tried_orbit(planet) is some(trial) and folding.objection(notebook, trial) is none {
    return trial
  }

  [only] = notebook.standing else return none
  only
}

pub view Announcement(on.close) {
  var hours = List.filled_by(game.season.planet_count(), planet => suggested_hour(planet))

  live chosen = @hours.filter_map(hour => hour)
  live is_complete = @chosen.size == @hours.size

  fn send() {
    if not @is_complete { return }
    moves.announce(@chosen)
    on.close()
  }

  <dialog.Dialog aria-labelledby="announcement-title" on.close={on.close()}>
    <form on.submit={send()}>
      <h2 id="announcement-title">"Tell the world when to look"</h2>
      <p>
        "It's {hour_name(game.season.now())}. Name the very next crossing from now on, by day or by "
        "night, since it's always dark somewhere. You get one announcement, and it ends the season."
      </p>
      for planet in 0..@hours.size { <HourField planet={planet} hour={edit @hours[planet]}/> }
      <footer>
        <button type="button" on.click={on.close()}>"Not yet"</button>
        <button class="primary" disabled={not @is_complete}>"Send the announcement"</button>
      </footer>
    </form>
  </dialog.Dialog>
}

view HourField(planet: PlanetId, edit hour: Hour?) {
  live now = game.season.now()

  <label class={tint(planet)}>
    <span><b class="letter">{letter(planet)}</b> " will next cross on"</span>
    <select aria-label="Next crossing of {letter(planet)}" value={edit @hour}>
      <option value="">"Choose an hour"</option>
      for choice in @now..@now + longest_period {
        <option value="{choice}">{hour_name(choice)}</option>
      }
    </select>
    <small class="support">{support(planet, @hour)}</small>
  </label>
}

fn support(planet: PlanetId, chosen: Hour?) -> Text {
  if analysis.is_by_hand {
    return if chosen is none {
      "Try an orbit that fits, and its hour is filled in here."
    } else {
      ""
    }
  }

  hour = chosen else return "Try a standing orbit in the fold, and its hour is filled in here."
  standing = analysis.notebooks[planet].standing
  agreeing = outlook.crossing_next_at(standing, game.season.now(), hour)
  if agreeing == standing.size { return "Certain: every standing orbit agrees." }
  if agreeing == 0 { return "Hopeless: no standing orbit agrees." }
  "A gamble: {agreeing} of the {standing.size.with_commas()} standing orbits would bear it out."
}
