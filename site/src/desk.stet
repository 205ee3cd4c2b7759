// What the player is looking at and trying out. None of it is a move in the game, so it isn't
// saved.
import ./calendar { Night, season_nights }
import ./game
import ./stars { Star }

data Desk { night: Night? = none }

// Each star has a desk of its own, so nothing that was chosen for one is applied to another.
var desks = Map<Star, Desk>()

live desk = @desks.get(game.star) else Desk {}

// The night that's marked in the calendar: one to book, or a watched one to look at again.
pub live night: Night? = if @desk.night is some(picked) and can_pick(picked) {
  picked
} else {
  first_free_night()
}

// The night whose light curve is drawn.
pub live night_on_show: Night? = if @night is some(marked) and game.season.nights.has(marked) {
  marked
} else {
  game.season.nights.last()
}

pub fn can_pick(night: Night) -> Bool {
  game.season.can_book(night) or game.season.nights.has(night)
}

fn first_free_night() -> Night? {
  for night in 0..season_nights {
    if game.season.can_book(night) { return night }
  }

  none
}

pub fn pick_night(night: Night?) { @desks.get_or_insert(game.star, Desk {}).night = night }
