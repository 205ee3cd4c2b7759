// The game that's on the screen. The address names its star, and the logbook holds its moves.
import ./address
import ./by_hand
import ./calendar { Hour, Night, dawn, dusk }
import ./dips { dips_in }
import ./labels
import ./logbook { Move }
import ./saving
import ./score { LabelScore, Score, score_labels, score_of }
import ./shortlists
import ./stars { Star }

const time_for_each_hour = 180ms
const time_for_a_dip = 700ms
const glide_ms = 2000.0

pub live is_removed = saving.logbook.is_removed(address.star)

pub live way = saving.logbook.way(address.star, address.chosen_way)

pub live can_choose_way =
  not saving.logbook.has_played(address.star) and not saving.after_a_reload.has_played(address.star)

// No help is shown while a reload would find the season by hand.
pub live is_help_held_back =
  @way is :assisted and saving.after_a_reload.way(address.star, address.chosen_way) is :by_hand

// The views get no sight of the sky, except through the season.
live puzzle = address.star.puzzle()

pub live season = saving.logbook.season(address.star, @puzzle.sky)

// Even this count depends on the sky, so it's held back until the announcement.
pub live robot_nights: Size? = if @season.is_over() { @puzzle.solution.size } else { none }

pub live score: Score? = @robot_nights.map(nights => score_of(@season, nights))

pub live label_score: LabelScore? = if @season.is_over() and @way is :by_hand {
  score_labels(@season, labels.all)
} else {
  none
}

// This counts another tab's announcement, even if this one hasn't taken it in.
pub fn has_been_announced() -> Bool {
  @season.is_over() or saving.in_storage().season(address.star, @puzzle.sky).is_over()
}

// This star's labels and shortlists. Those that couldn't be saved are tried again after a move or a
// change to any of them, so that they don't take the room that it needs.
pub live has_unsaved_notes = labels.has_unsaved or shortlists.has_unsaved

pub fn save_notes_again() {
  labels.save_again()
  shortlists.save_again()
}

// A night is saved whole as soon as it's booked, and then shown an hour at a time.
data Playback { star: Star, until: Hour }

var playback: Playback? = none

pub live is_watching = @playback?.star == address.star

pub live shown_until: Hour = if @playback is some(playback) and playback.star == address.star {
  playback.until
} else {
  @season.now()
}

pub live record = @season.record(@shown_until)

// While this is true, the views get only what follows from the player's own work.
pub live is_by_hand = (@way is :by_hand or @is_help_held_back) and not @is_revealed

pub live dips = if @is_by_hand {
  by_hand.labelled_dips(@record, labels.all)
} else {
  dips_in(@record, @season.depths())
}

// Some dip fits either of two planets.
pub live has_unsure_dip = @dips.any(dip => dip.suspects.size > 1)

pub live notebooks = List.filled_by(@season.planet_count(), planet => if @is_by_hand {
  by_hand.notebook(@record, labels.all, planet, shortlists.get(planet).orbits)
} else {
  @season.notebook(planet, @shown_until)
})

pub live is_pinned_down =
  not @is_by_hand and @notebooks.all(notebook => notebook.standing.size == 1)

// After the announcement, time runs on to the last of the crossings. `clock` is the hour that it
// has reached, with a fraction.
data Vigil { star: Star, hour: F64 }

var vigil: Vigil? = none

live crossings = @season.outcomes().map(outcome => outcome.actual).sorted()

// The star whose verdict is being held back, even if the player has gone on to another.
pub live star_in_suspense = @vigil?.star

pub live is_revealed = @season.is_over() and @star_in_suspense != address.star

pub live clock = if @vigil is some(vigil) and vigil.star == address.star {
  vigil.hour
} else {
  F64(@crossings.last() else @season.now())
}

fn play(move: Move) -> Bool {
  (watched, sky, chosen) = (address.star, @puzzle.sky, address.chosen_way)
  saving.change(it => it.play(watched, sky, move, chosen: chosen))
}

pub fn ask_for_help() {
  (asked_for, sky, chosen) = (address.star, @puzzle.sky, address.chosen_way)
  _ = saving.change(it => it.ask_for_help(asked_for, sky, chosen))
  save_notes_again()
}

pub fn remove_from_logbook(removed: Star) { saving.change(it => it.remove(removed)) }
pub fn put_back_in_logbook(removed: Star) { saving.change(it => it.put_back(removed)) }

pub action watch(night: Night) {
  restart if running

  @playback = none
  if not play(:book(night)) { return }
  save_notes_again()
  watched = address.star
  for hour in dusk(night)..=dawn(night) {
    @playback = Playback { star: watched, until: hour }
    is_dip = @dips.any(dip => dip.hour + 1 == hour)
    await sleep(if is_dip { time_for_a_dip } else { time_for_each_hour })
  }

  @playback = none
}

pub action announce(hours: List<Hour>) {
  restart if running

  @vigil = none

  // Here the notes go first, since no label is saved after an announcement.
  save_notes_again()
  if not play(:announce(hours)) { return }
  (watched, stops) = (address.star, @crossings)
  var from = @season.now()
  @vigil = Vigil { star: watched, hour: F64(from) }
  Window.focus("finale")
  for stop in stops {
    await glide(watched, from, stop)
    await sleep(time_for_a_dip)
    from = stop
  }

  @vigil = none
}

// Runs the clock from one hour to another, starting and stopping gently.
fn glide(watched: Star, from: Hour, to: Hour) {
  began = await Window.next_frame()
  is_instant = from == to or Window.matches_media("(prefers-reduced-motion: reduce)")
  var share = if is_instant { 1.0 } else { 0.0 }
  while share < 1.0 {
    eased = share * share * (3.0 - 2.0 * share)
    @vigil = Vigil { star: watched, hour: F64(from) + F64(to - from) * eased }
    share = (await Window.next_frame() - began) / glide_ms
  }

  @vigil = Vigil { star: watched, hour: F64(to) }
}
