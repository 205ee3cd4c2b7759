// The form that ends the game, with an hour for each planet's next crossing.
import widgets/dialog
import ../analysis
import ../by_hand { Worksheet }
import ../calendar { Hour, hour_name }
import ../desk
import ../folding
import ../game
import ../moves
import ../orbits { Orbit, longest_period }
import ../outlook
import ../season { Notebook }
import ../sky { PlanetId, letter }
import ./chart { tint }
import ./wording

// There's only one announcement, so the form offers no guess that the player didn't choose.
fn suggested_hour(planet: PlanetId) -> Hour? {
  orbit = match analysis.findings[planet] {
    :assisted(notebook) => standing_choice(notebook, planet)
    :by_hand(sheet) => fitting_choice(sheet, planet)
  }

  orbit?.next_crossing(game.season.now())
}

// The orbit in the planet's fold, if it stands, and was tried or is the only one left.
fn standing_choice(notebook: Notebook, planet: PlanetId) -> Orbit? {
  orbit = desk.folded_orbit(planet)
  is_unchosen_guess = desk.tried_orbit(planet) is none and notebook.standing.size > 1
  if is_unchosen_guess or not notebook.standing.has(orbit) { return none }
  orbit
}

// The trial if it fits, or else the only kept orbit that does. An untouched fold is no trial.
fn fitting_choice(sheet: Worksheet, planet: PlanetId) -> Orbit? {
  if desk.tried_orbit(planet) is some(trial) and folding.objection(sheet.clues, trial) is none {
    return trial
  }

  [only] = sheet.fitting else return none
  only
}

pub view Announcement(on.close) {
  var hours = List.filled_by(game.season.planet_count(), planet => suggested_hour(planet))

  live chosen = @hours.filter_map(hour => hour)
  live is_complete = @chosen.size == @hours.size

  fn send() {
    if not @is_complete { return }
    moves.announce(@chosen)
    on.close()
  }

  <dialog.Dialog aria-labelledby="announcement-title" on.close={on.close()}>
    <form on.submit={send()}>
      <h2 id="announcement-title">"Tell the world when to look"</h2>
      <p>
        "It's {hour_name(game.season.now())}. Name the very next crossing from now on, by day or by "
        "night, since it's always dark somewhere. You get one announcement, and it ends the season."
      </p>
      for planet in 0..@hours.size { <HourField planet={planet} hour={edit @hours[planet]}/> }
      <footer>
        <button type="button" on.click={on.close()}>"Not yet"</button>
        <button class="primary" disabled={not @is_complete}>"Send the announcement"</button>
      </footer>
    </form>
  </dialog.Dialog>
}

view HourField(planet: PlanetId, edit hour: Hour?) {
  live now = game.season.now()

  <label class={tint(planet)}>
    <span><b class="letter">{letter(planet)}</b> " will next cross on"</span>
    <select aria-label="Next crossing of {letter(planet)}" value={edit @hour}>
      <option value="">"Choose an hour"</option>
      for choice in @now..@now + longest_period {
        <option value="{choice}">{hour_name(choice)}</option>
      }
    </select>
    <small class="support">
      if @hour is some(hour) {
        // By hand, the form gives no opinion of an hour.
        if analysis.findings[planet] is :assisted(notebook) { {support(notebook.standing, hour)} }
      } else {
        {wording.current.empty_hour}
      }
    </small>
  </label>
}

fn support(standing: [Orbit], hour: Hour) -> Text {
  agreeing = outlook.crossing_next_at(standing, game.season.now(), hour)
  if agreeing == standing.size { return "Certain: every standing orbit agrees." }
  if agreeing == 0 { return "Hopeless: no standing orbit agrees." }
  "A gamble: {agreeing} of the {standing.size.with_commas()} standing orbits would bear it out."
}
