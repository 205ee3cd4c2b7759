// What the marked night has to offer, and the button that spends one of the twelve on it.
import icons { Icon }
import ../calendar { Night, dusk, night_name }
import ../desk
import ../game
import ../outlook
import ../sky { letter }

fn watch(night: Night) {
  if game.is_watching { return }
  desk.pick_night(none)
  game.watch(night)
}

pub view Booking() {
  <div class="booking">
    if desk.night is some(night) and game.season.can_book(night) {
      <Prospects night={night}/>
      // The button isn't disabled while a night is shown, since it would lose the keyboard's focus.
      <button class="primary" aria-disabled={game.is_watching} on.click={watch(night)}>
        <Icon name={icons.telescope}/>
        if game.is_watching { "Watching…" } else { "Watch {night_name(night)}" }
      </button>
    } else {
      <p class="closed">{why_closed()}</p>
    }
  </div>
}

fn why_closed() -> Text {
  if game.season.nights_left() == 0 { return "All twelve nights are spent." }
  if desk.night is some(night) {
    return "You watched {night_name(night)}. Choose a later night to book."
  }

  "The season has no more nights."
}

view Prospects(night: Night) {
  live forecast = game.season.forecast(night)
  live skipped = (dusk(night) - game.season.now()) / 24

  <div class="prospects">
    <p class="forecast">
      <strong>"{night_name(night)}: {@forecast.label}."</strong>
      " Expect {@forecast.fewest_clouded} to {@forecast.most_clouded} of its 12 hours to be clouded."
      if @skipped > 0 {
        <span class="warning">" Skips {@skipped.with_noun("night", "nights")} for good."</span>
      }
    </p>
    <ul>
      for planet, notebook in game.notebooks key planet {
        crossing = outlook.crossing_during(notebook.standing, night)
        <li class="planet-{letter(planet)}">
          <b class="letter">{letter(planet)}</b>
          " crosses that night on {crossing.with_commas()} of {notebook.standing.size.with_commas()}"
          if notebook.standing.size == 1 { " orbit" } else { " orbits" }
        </li>
      }
    </ul>
  </div>
}
