// The game that's on the screen. The address names its star, and the logbook holds its moves. This
// is the only part of the page that holds the sky.
import ./address
import ./calendar { season_nights }
import ./logbook { Move }
import ./saving
import ./score { Score, score_of }
import ./stars { Star }

live puzzle = address.star.puzzle()

// The rest of the page gets no sight of the sky, except through this.
pub live season = saving.logbook.season(address.star, @puzzle.sky)

// Bookings only move forward, so if any night can still be booked, the last one can.
pub live can_book_a_night = @season.can_book(season_nights - 1)

// Even this count depends on the sky, so it's held back until the announcement.
pub live robot_nights: Size? = if @season.is_over() { @puzzle.solution.size } else { none }

pub live score: Score? = @robot_nights.map(nights => score_of(@season, nights))

pub live is_removed = saving.logbook.is_removed(address.star)
pub live way = saving.logbook.way(address.star, address.chosen_way)

pub live can_choose_way =
  not saving.logbook.has_played(address.star) and not saving.after_a_reload.has_played(address.star)

// No help is shown while a reload would find the season by hand.
pub live is_help_held_back =
  @way is :assisted and saving.after_a_reload.way(address.star, address.chosen_way) is :by_hand

// This counts another tab's announcement, even if this one hasn't taken it in.
pub fn has_been_announced() -> Bool {
  @season.is_over() or saving.in_storage().season(address.star, @puzzle.sky).is_over()
}

// Returns false if the rules refuse the move.
pub fn play(move: Move) -> Bool {
  (star, sky, chosen) = (address.star, @puzzle.sky, address.chosen_way)
  saving.change(it => it.play(star, sky, move, chosen: chosen))
}

pub fn ask_for_help() {
  (star, sky, chosen) = (address.star, @puzzle.sky, address.chosen_way)
  _ = saving.change(it => it.ask_for_help(star, sky, chosen))
}

pub fn remove_from_logbook(star: Star) { saving.change(it => it.remove(star)) }
pub fn put_back_in_logbook(star: Star) { saving.change(it => it.put_back(star)) }
