// What's kept between visits: the moves that have been made on each star. A season is rebuilt by
// playing them again, so not even a logbook that's been edited by hand can break the rules.
import json { Json }
import ./calendar { Hour, Night }
import ./season { Season }
import ./sky { Sky }
import ./stars { Constellation, Star, StarNumber, stars_in_each }

pub type Move = book(Night) | announce(List<Hour>)
pub Move is Json

// `is_won` is noted so that the logbook can be listed without drawing each star's sky.
pub data Entry { star: Star, moves: List<Move>, is_won: Bool = false }
pub Entry is Json

pub fn Entry.nights_used(self) -> Size { @moves.count(move => move is :book(_)) }
pub fn Entry.is_over(self) -> Bool { @moves.any(move => move is :announce(_)) }

// The star that was played last comes first.
pub data Logbook { entries: List<Entry> = [] }
pub Logbook is Json

pub fn Logbook.entry(self, star: Star) -> Entry {
  @entries.first_where(entry => entry.star == star) else Entry { star, moves: [] }
}

// The first star from this number on that hasn't been played, or this one if they all have.
pub fn Logbook.unplayed_star(self, constellation: Constellation, from: StarNumber) -> Star {
  for step in 0..stars_in_each {
    star = Star { constellation, number: (from - 1 + step) % stars_in_each + 1 }
    if @entry(star).moves.is_empty() { return star }
  }

  Star { constellation, number: from }
}

pub fn Logbook.season(self, star: Star, sky: Sky) -> Season {
  var season = Season(sky)
  for move in @entry(star).moves { _ = make_move(edit season, move) }

  season
}

// Returns false, and notes nothing, if the rules refuse the move.
pub fn Logbook.play(edit self, star: Star, sky: Sky, move: Move) -> Bool {
  claim result or identical(self, old self)

  // Playing one star never loses the work on another.
  claim every entry in old @entries { entry.star == star or @entries.has(entry) }

  var season = @season(star, sky)
  if not make_move(edit season, move) { return false }

  latest = Entry { star, moves: @entry(star).moves + [move], is_won: season.is_won() }
  @entries = [latest] + @entries.filter(entry => entry.star != star)
  true
}

fn make_move(edit season: Season, move: Move) -> Bool {
  {
    match move {
      :book(night) => season.book(night)
      :announce(hours) => season.announce(hours)
    }
  } catch _ {
    return false
  }

  true
}
