// What the marked night has to offer, and the button that spends one of the twelve on it.
import icons { Icon }
import ../address
import ../analysis
import ../calendar { Night, dusk, night_name }
import ../desk
import ../game
import ../moves
import ../orbits { Orbit }
import ../outlook
import ../playback
import ../saving
import ../sky { letter }
import ./announcement { Announcement }
import ./chart { tint }

fn watch(night: Night) {
  if playback.is_watching { return }
  desk.pick_night(none)
  moves.watch(night)

  // In style.css's one-column layout, the light curve is about a screen above this button.
  if Window.matches_media("(max-width: 60rem)") { Window.scroll_into_view("report") }
}

pub view Booking() {
  live is_time_to_announce = analysis.is_pinned_down or not game.can_book_a_night

  <div class="booking">
    if desk.night is some(night) and game.season.can_book(night) {
      <Prospects night={night}/>
      // The button isn't disabled while a night is shown, since it would lose the keyboard's focus.
      <button
        class.primary={not @is_time_to_announce}
        aria-disabled={playback.is_watching}
        on.click={watch(night)}
      >
        <Icon name={icons.telescope}/>
        if playback.is_watching { "Watching…" } else { "Watch {night_name(night)}" }
      </button>
    } else {
      <p class="closed">{why_closed()}</p>
    }
    if not game.season.is_over() {
      // The form is for one star at one moment, so it closes if Back or another tab changes either.
      <AnnounceButton key={(address.star, game.season.now())} is_primary={@is_time_to_announce}/>
    }
  </div>
  <LogbookWarning/>
}

// Stet's own notice comes only with the first save that fails. This stays for as long as it's true,
// below the buttons, so that it doesn't move them from under the pointer.
view LogbookWarning() {
  trouble = saving.trouble else return

  match trouble {
    :needs_a_reload => <p class="alert warning" role="alert">
      "Another tab has saved your logbook, so this one can't any more. Reload to go on from what's "
      "saved. This tab's unsaved moves will be lost."
    </p>
    :unsaved_moves => <p class="alert warning" role="alert">
      "Your latest moves aren't saved. You can play on, but they'll be lost if you reload or leave."
    </p>
    :unreadable => <p class="alert warning" role="alert">
      "Your logbook couldn't be read, so your next move will start a new one."
    </p>
  }
}

view AnnounceButton(is_primary: Bool) {
  var is_open = false

  <button class.primary={is_primary} disabled={playback.is_watching} on.click={@is_open = true}>
    <Icon name={icons.megaphone}/>
    "Announce…"
  </button>
  if @is_open { <Announcement on.close={@is_open = false}/> }
}

fn why_closed() -> Text {
  if game.season.is_over() { return "The season is over." }
  if game.season.nights_left() == 0 { return "All twelve nights are spent." }
  if desk.night is some(night) and game.can_book_a_night {
    return "You watched {night_name(night)}. Choose a later night to book."
  }

  "The season has no more nights."
}

view Prospects(night: Night) {
  live forecast = game.season.forecast(night)
  live skipped = (dusk(night) - game.season.now()) / 24

  <div class="prospects">
    <p class="forecast">
      <strong>"{night_name(night)}: {@forecast.label}."</strong>
      " Expect {@forecast.fewest_clouded} to {@forecast.most_clouded} of its 12 hours to be clouded."
      if @skipped > 0 {
        <span class="warning">" Skips {@skipped.with_noun("night", "nights")} for good."</span>
      }
    </p>
    <ul>
      for planet, findings in analysis.findings key planet {
        <li class={tint(planet)}>
          <b class="letter">{letter(planet)}</b>
          match findings {
            :assisted(notebook) => " {prospect(notebook.standing, night)}"
            :by_hand(sheet) => " {prospect_by_hand(sheet.fitting, night)}"
          }
        </li>
      }
    </ul>
  </div>
}

fn prospect(standing: [Orbit], night: Night) -> Text {
  crossing = outlook.crossing_during(standing, night)
  if crossing == 0 { return "won't cross that night" }
  if crossing == standing.size { return "will cross that night" }
  "crosses that night on {crossing.with_commas()} of {standing.size.with_commas()} orbits"
}

// The real orbit may not have been kept, so this promises nothing.
fn prospect_by_hand(fitting: [Orbit], night: Night) -> Text {
  if fitting.is_empty() { return "has no kept orbit that fits" }
  "crosses that night on {outlook.crossing_during(fitting, night)} of {fitting.size} kept orbits"
}
