// What's kept between visits: the moves that have been made on each star. A season is rebuilt by
// playing them again, so not even a logbook that's been edited by hand can break the rules.
import json { Json, RawJson }
import ./calendar { Hour, Night, dawn }
import ./season { Season }
import ./sky { Sky }
import ./stars { Constellation, Star, StarNumber, stars_in_each }

pub type Move = book(Night) | announce(List<Hour>)
pub Move is Json

// `is_won` is noted so that the logbook can be listed without drawing each star's sky.
pub data Entry { star: Star, moves: List<Move>, is_won: Bool = false }
pub Entry is Json

pub fn Entry.nights_used(self) -> Size { @moves.count(move => move is :book(_)) }
pub fn Entry.is_over(self) -> Bool { @moves.any(move => move is :announce(_)) }

// The star that was played last comes first.
pub data Logbook { entries: List<Entry> = [] }
pub Logbook is Json

// The saved text, with its entries and their moves left unread.
data RawLogbook is Json { entries: List<RawJson> }
data RawEntry is Json { star: Star, moves: List<RawJson>, is_won: Bool = false }

// An entry or a move that can't be read is passed over, so that it doesn't cost all the others.
pub fn Logbook.from_saved(text: Str) -> Logbook? {
  if json.try_decode<Logbook>(text) is some(whole) { return whole }
  saved = try json.try_decode<RawLogbook>(text)
  Logbook { entries: saved.entries.filter_map(salvage_entry) }
}

fn salvage_entry(raw: RawJson) -> Entry? {
  saved = try json.try_decode<RawEntry>(raw.text())
  moves = saved.moves.filter_map(move => json.try_decode<Move>(move.text()))
  Entry { star: saved.star, moves, is_won: saved.is_won }
}

pub proof fn reads_back_as_saved(logbook: Logbook) {
  claim Logbook.from_saved(json.encode(logbook)) == logbook
}

pub fn Logbook.entry(self, star: Star) -> Entry {
  claim result.star == star
  claim if @entries.any(it => it.star == star) {
    @entries.has(result)
  } else {
    result.moves.is_empty()
  }

  @entries.first_where(entry => entry.star == star) else Entry { star, moves: [] }
}

// The first star from this number on that hasn't been played, or this one if they all have.
pub fn Logbook.unplayed_star(self, constellation: Constellation, from: StarNumber) -> Star {
  for step in 0..stars_in_each {
    star = Star { constellation, number: (from - 1 + step) % stars_in_each + 1 }
    if @entry(star).moves.is_empty() { return star }
  }

  Star { constellation, number: from }
}

// The moves that have been made in a season, in order.
pub spec fn moves_in(season: Season) -> [Move] {
  bookings = season.nights.map(night => Move.book(night))
  if season.announced is some(hours) { bookings + [Move.announce(hours)] } else { bookings }
}

// The rules of the game, in terms of the moves alone.
pub spec fn may_follow(made: [Move], move: Move, planet_count: Int) -> Bool {
  match move {
    :book(night) => made.size < 12 and made.all(it => it is :book(booked) and booked < night)
    :announce(hours) => hours.size == planet_count
      and made.all(it => it is :book(booked) and hours.all(hour => hour >= dawn(booked)))
  }
}

// These moves, without any that the rules refuse.
pub spec fn lawful(moves: [Move], planet_count: Int) -> [Move] {
  last = moves.last() else return []
  made = lawful(moves[..moves.size - 1], planet_count)
  if may_follow(made, last, planet_count) { made + [last] } else { made }
}

// `play` notes only lawful moves, so this holds of any entry that hasn't been edited by hand.
pub proof fn entry_sums_up_its_season(entry: Entry, season: Season) {
  require entry.moves == moves_in(season)
  claim entry.nights_used() == season.nights.size and entry.is_over() == season.is_over()
}

pub fn Logbook.season(self, star: Star, sky: Sky) -> Season {
  claim never panics
  claim result.is_under(sky)
  claim moves_in(result) == lawful(@entry(star).moves, sky.planets.size)

  var season = Season(sky)
  moves = @entry(star).moves
  for at, move in moves {
    invariant season.is_under(sky) and moves_in(season) == lawful(moves[..at], sky.planets.size)

    _ = make_move(edit season, move)
  }

  season
}

// Returns false, and notes nothing, if the rules refuse the move.
pub fn Logbook.play(edit self, star: Star, sky: Sky, move: Move) -> Bool {
  spec made = moves_in(old @season(star, sky))
  claim result == may_follow(made, move, sky.planets.size)
  claim result or identical(self, old self)

  // An accepted move is kept, and the season that the page plays from has it after the others.
  claim if result { @entry(star).moves == old @entry(star).moves + [move] }
  claim if result { moves_in(@season(star, sky)) == made + [move] }

  // The star is then listed once, at the top, with its true result.
  claim if result {
    @entries[0].star == star and @entries.count(entry => entry.star == star) == 1
  }

  claim if result { @entry(star).is_won == @season(star, sky).is_won() }

  // Playing one star never loses the work on another.
  claim every entry in old @entries { entry.star == star or @entries.has(entry) }
  claim every other: Star { other == star or @entry(other) == old @entry(other) }

  var season = @season(star, sky)
  if not make_move(edit season, move) { return false }

  latest = Entry { star, moves: @entry(star).moves + [move], is_won: season.is_won() }
  @entries = [latest] + @entries.filter(entry => entry.star != star)
  true
}

fn make_move(edit season: Season, move: Move) -> Bool {
  claim result == may_follow(moves_in(old season), move, season.planet_count())
  claim moves_in(season) == moves_in(old season) + (if result { [move] } else { [] })
  claim every sky: Sky { season.is_under(sky) == (old season).is_under(sky) }

  {
    match move {
      :book(night) => season.book(night)
      :announce(hours) => season.announce(hours)
    }
  } catch _ {
    return false
  }

  true
}
