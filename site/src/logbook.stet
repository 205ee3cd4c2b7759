// What's kept between visits: the moves that have been made on each star. A season is rebuilt by
// playing them again, so not even a logbook that's been edited by hand can break the rules.
import json { Json, RawJson }
import ./calendar { Hour, Night, dawn }
import ./season { Season }
import ./sky { Sky }
import ./stars { Constellation, Star, StarNumber, stars_in_each }

pub type Move = book(Night) | announce(List<Hour>)
pub Move is Json

// Whether the page does the astronomy, or leaves it to the player.
pub table Way | label: Str {
  assisted    | "Assisted"
  by_hand     | "By hand"
}

pub Way is Json

// `is_won` is noted so that the logbook can be listed without drawing each star's sky. Asking for
// help is noted in `way` and not among the moves, so it can't be passed over as one of those can.
// A star that's been removed keeps its entry, and is only left off the list.
pub data Entry {
  star: Star,
  moves: List<Move>,
  is_won: Bool = false,
  way: Way = :assisted,
  is_removed: Bool = false,
}

pub Entry is Json

pub fn Entry.nights_used(self) -> Size { @moves.count(move => move is :book(_)) }
pub fn Entry.is_over(self) -> Bool { @moves.any(move => move is :announce(_)) }

// The star that was played last comes first.
pub data Logbook { entries: List<Entry> = [] }
pub Logbook is Json

// The saved text, with its entries and their moves left unread.
data RawLogbook is Json { entries: List<RawJson> }

data RawEntry is Json {
  star: Star,
  moves: List<RawJson>,
  is_won: Bool = false,
  way: RawJson?,
  is_removed: RawJson?,
}

// An entry or a move that can't be read is passed over, so that it doesn't cost all the others.
pub fn Logbook.from_saved(text: Str) -> Logbook? {
  if json.try_decode<Logbook>(text) is some(whole) { return whole }
  saved = try json.try_decode<RawLogbook>(text)
  Logbook { entries: saved.entries.filter_map(salvage_entry) }
}

fn salvage_entry(raw: RawJson) -> Entry? {
  saved = try json.try_decode<RawEntry>(raw.text())
  moves = saved.moves.filter_map(move => json.try_decode<Move>(move.text()))
  way = json.try_decode<Way>(saved.way?.text() else "") else Way.assisted
  is_removed = json.try_decode<Bool>(saved.is_removed?.text() else "") else false
  Entry { star: saved.star, moves, is_won: saved.is_won, way, is_removed }
}

pub proof fn reads_back_as_saved(logbook: Logbook) {
  claim Logbook.from_saved(json.encode(logbook)) == logbook
}

pub fn Logbook.entry(self, star: Star) -> Entry {
  claim result.star == star
  claim if @entries.any(it => it.star == star) {
    @entries.has(result)
  } else {
    result.moves.is_empty()
  }

  @entries.first_where(entry => entry.star == star) else Entry { star, moves: [] }
}

pub fn Logbook.has_played(self, star: Star) -> Bool { @entries.any(entry => entry.star == star) }

// The rows under "Your logbook", with the star that was played last first.
pub fn Logbook.listed(self) -> List<Entry> { @entries.filter(entry => not entry.is_removed) }

pub fn Logbook.is_removed(self, star: Star) -> Bool {
  claim result == (@has_played(star) and not @listed().any(row => row.star == star))

  @has_played(star) and @entries.all(entry => entry.star != star or entry.is_removed)
}

// The way that's chosen counts only until the star's first move.
pub fn Logbook.way(self, star: Star, chosen: Way) -> Way {
  claim result == (if @entries.any(it => it.star == star) { @entry(star).way } else { chosen })

  if @has_played(star) { @entry(star).way } else { chosen }
}

// The first star from this number on that hasn't been played, or this one if they all have.
pub fn Logbook.unplayed_star(self, constellation: Constellation, from: StarNumber) -> Star {
  for step in 0..stars_in_each {
    star = Star { constellation, number: (from - 1 + step) % stars_in_each + 1 }
    if not @has_played(star) { return star }
  }

  Star { constellation, number: from }
}

// The moves that have been made in a season, in order.
pub spec fn moves_in(season: Season) -> [Move] {
  bookings = season.nights.map(night => Move.book(night))
  if season.announced is some(hours) { bookings + [Move.announce(hours)] } else { bookings }
}

// The rules of the game, in terms of the moves alone.
pub spec fn may_follow(made: [Move], move: Move, planet_count: Int) -> Bool {
  match move {
    :book(night) => made.size < 12 and made.all(it => it is :book(booked) and booked < night)
    :announce(hours) => hours.size == planet_count
      and made.all(it => it is :book(booked) and hours.all(hour => hour >= dawn(booked)))
  }
}

// These moves, without any that the rules refuse.
pub spec fn lawful(moves: [Move], planet_count: Int) -> [Move] {
  last = moves.last() else return []
  made = lawful(moves[..moves.size - 1], planet_count)
  if may_follow(made, last, planet_count) { made + [last] } else { made }
}

// `play` notes only lawful moves, so this holds of any entry that hasn't been edited by hand.
pub proof fn entry_sums_up_its_season(entry: Entry, season: Season) {
  require entry.moves == moves_in(season)
  claim entry.nights_used() == season.nights.size and entry.is_over() == season.is_over()
}

pub fn Logbook.season(self, star: Star, sky: Sky) -> Season {
  claim never panics
  claim result.is_under(sky)
  claim moves_in(result) == lawful(@entry(star).moves, sky.planets.size)

  var season = Season(sky)
  moves = @entry(star).moves
  for at, move in moves {
    invariant season.is_under(sky) and moves_in(season) == lawful(moves[..at], sky.planets.size)

    _ = make_move(edit season, move)
  }

  season
}

// Returns false, and notes nothing, if the rules refuse the move.
pub fn Logbook.play(edit self, star: Star, sky: Sky, move: Move, chosen: Way = :assisted) -> Bool {
  spec made = moves_in(old @season(star, sky))
  claim result == may_follow(made, move, sky.planets.size)
  claim result or identical(self, old self)

  // An accepted move is kept, and the season that the page plays from has it after the others.
  claim if result { @entry(star).moves == old @entry(star).moves + [move] }
  claim if result { moves_in(@season(star, sky)) == made + [move] }

  // The star is then listed once, at the top, with its true result, even if it had been removed.
  claim if result {
    @entries[0].star == star and @entries.count(entry => entry.star == star) == 1
  }

  claim if result { @listed() == [@entry(star)] + without(old @listed(), star) }
  claim if result { @entry(star).is_won == @season(star, sky).is_won() }

  // The first move settles the star's way, and no later one changes it.
  claim if result {
    every later: Way { @way(star, later) == old @way(star, chosen) }
  }

  // Playing one star never loses the work on another.
  claim every entry in old @entries { entry.star == star or @entries.has(entry) }
  claim every other: Star { other == star or @entry(other) == old @entry(other) }
  claim every other: Star {
    other == star or @has_played(other) == old @has_played(other)
  }

  var season = @season(star, sky)
  if not make_move(edit season, move) { return false }

  moves = @entry(star).moves + [move]
  @put_first(Entry {
    star,
    moves,
    is_won: season.is_won(),
    way: @way(star, chosen),
    is_removed: false,
  })

  true
}

// Returns false, and notes nothing, unless the season is by hand and hasn't been announced.
pub fn Logbook.ask_for_help(edit self, star: Star, sky: Sky, chosen: Way) -> Bool {
  claim result == (old @way(star, chosen) is :by_hand and not old @season(star, sky).is_over())
  claim result or identical(self, old self)

  // The season is assisted whatever is chosen later, and it has cost no night.
  claim if result {
    every later: Way { @way(star, later) is :assisted }
  }

  claim @entry(star).moves == old @entry(star).moves
  claim @entry(star).is_won == old @entry(star).is_won

  // It's a move, so the star is then listed once, at the top.
  claim if result {
    @entries[0].star == star and @entries.count(entry => entry.star == star) == 1
  }

  claim if result { @listed() == [@entry(star)] + without(old @listed(), star) }
  claim every entry in old @entries { entry.star == star or @entries.has(entry) }
  claim every other: Star { other == star or @entry(other) == old @entry(other) }
  claim every other: Star {
    other == star or @has_played(other) == old @has_played(other)
  }

  if @way(star, chosen) is :assisted or @season(star, sky).is_over() { return false }
  @put_first(Entry { ..@entry(star), way: :assisted, is_removed: false })
  true
}

// Takes a star off the list. Its moves are kept, since its sky would be the same a second time.
pub fn Logbook.remove(edit self, star: Star) {
  claim @listed() == without(old @listed(), star)
  claim every other: Star { other == star or @entry(other) == old @entry(other) }

  // No star gets back a night, its announcement or its choice of way, or passes for a new one.
  claim every other: Star { @entry(other).moves == old @entry(other).moves }
  claim every other: Star { @has_played(other) == old @has_played(other) }
  claim every other: Star {
    every chosen: Way { @way(other, chosen) == old @way(other, chosen) }
  }

  @entries =
    @entries.map(entry => Entry { ..entry, is_removed: entry.is_removed or entry.star == star })
}

// Lists a star again. It's no move, so the star keeps its place.
pub fn Logbook.put_back(edit self, star: Star) {
  claim not @is_removed(star)
  claim without(@listed(), star) == without(old @listed(), star)
  claim every other: Star { other == star or @entry(other) == old @entry(other) }

  // The stars are still in the order that they were played, and each has its season and its result.
  claim @entries.map(entry => entry.star) == old @entries.map(entry => entry.star)
  claim @entry(star) == Entry { ..old @entry(star), is_removed: false }

  @entries =
    @entries.map(entry => Entry { ..entry, is_removed: entry.is_removed and entry.star != star })
}

// The other stars' rows, as they were and in the same order.
pub spec fn without(rows: [Entry], star: Star) -> [Entry] { rows.filter(row => row.star != star) }

fn Logbook.put_first(edit self, latest: Entry) {
  claim @entry(latest.star) == latest
  claim latest.is_removed or @listed() == [latest] + without(old @listed(), latest.star)
  claim every other: Star { other == latest.star or @entry(other) == old @entry(other) }

  proof filters_commute(@entries, latest.star)
  @entries = [latest] + @entries.filter(entry => entry.star != latest.star)
}

// Leaving out a star and leaving out those that were removed can be done in either order.
proof fn filters_commute(entries: [Entry], star: Star) {
  claim without(entries, star).filter(entry => not entry.is_removed)
    == without(entries.filter(entry => not entry.is_removed), star)

  if entries.size > 0 { filters_commute(entries[..entries.size - 1], star) }
}

fn make_move(edit season: Season, move: Move) -> Bool {
  claim result == may_follow(moves_in(old season), move, season.planet_count())
  claim moves_in(season) == moves_in(old season) + (if result { [move] } else { [] })
  claim every sky: Sky { season.is_under(sky) == (old season).is_under(sky) }

  {
    match move {
      :book(night) => season.book(night)
      :announce(hours) => season.announce(hours)
    }
  } catch _ {
    return false
  }

  true
}
