import ./examples { planet, steady_sky }

const first = Star { constellation: :taurus, number: 1 }
const second = Star { constellation: :taurus, number: 2 }
const third = Star { constellation: :taurus, number: 3 }

fn example_sky() -> Sky { steady_sky([planet(120, 36, 2)]) }

test "each star keeps its own moves, and the latest is listed first" {
  var logbook = Logbook {}
  expect logbook.play(first, example_sky(), :book(0))
  expect logbook.play(second, example_sky(), :book(5))
  expect logbook.play(first, example_sky(), :book(3))
  expect logbook.entries.map(entry => entry.star) == [first, second]
  expect logbook.season(first, example_sky()).nights == [0, 3]
  expect logbook.season(second, example_sky()).nights == [5]
}

test "a new star is one that hasn't been played" {
  var logbook = Logbook {}
  expect logbook.play(Star { constellation: :taurus, number: 999 }, example_sky(), :book(0))
  expect logbook.play(first, example_sky(), :book(0))
  expect logbook.unplayed_star(:taurus, 999) == second
  expect logbook.unplayed_star(:orion, 999).number == 999
}

test "a win is noted, and nothing can follow it" {
  var logbook = Logbook {}
  expect logbook.play(first, example_sky(), :book(0))
  expect logbook.play(first, example_sky(), :announce([38]))
  expect not logbook.play(first, example_sky(), :book(1))
  entry = logbook.entry(first)
  expect entry.is_won and entry.is_over() and entry.nights_used() == 1
}

test "the first move settles a star's way, whatever is chosen later" {
  (chosen, later) = (each(Way.all), each(Way.all))
  var logbook = Logbook {}
  expect not logbook.play(first, example_sky(), :announce([]), chosen: chosen)
  expect logbook.way(first, later) == later
  expect logbook.play(first, example_sky(), :book(0), chosen: chosen)
  expect logbook.play(first, example_sky(), :book(1), chosen: later)
  expect logbook.way(first, later) == chosen and logbook.way(second, later) == later
}

test "asking for help is a move that costs no night, and can't be undone" {
  var logbook = Logbook {}
  expect logbook.play(first, example_sky(), :book(0), chosen: :by_hand)
  expect logbook.play(second, example_sky(), :book(0), chosen: :by_hand)
  expect logbook.ask_for_help(first, example_sky(), :assisted)
  expect logbook.entries.map(entry => (entry.star, entry.way, Int(entry.nights_used())))
    == [(first, Way.assisted, 1), (second, Way.by_hand, 1)]
  expect logbook.play(first, example_sky(), :book(1), chosen: :by_hand)
  expect logbook.way(first, :by_hand) is :assisted
}

test "asking for help can be a star's first move, but can't follow its announcement" {
  var logbook = Logbook {}
  expect not logbook.ask_for_help(first, example_sky(), :assisted) and logbook.entries.is_empty()
  expect logbook.ask_for_help(first, example_sky(), :by_hand)
  expect logbook.way(first, :by_hand) is :assisted and logbook.unplayed_star(:taurus, 1) == second
  expect logbook.play(second, example_sky(), :announce([2]), chosen: :by_hand)
  expect not logbook.ask_for_help(second, example_sky(), :by_hand)
}

fn listed_stars(logbook: Logbook) -> List<Star> { logbook.listed().map(entry => entry.star) }

test "a removed star is off the list until its next move, and the others keep their order" {
  var logbook = Logbook {}
  for star in [third, second, first] {
    expect logbook.play(star, example_sky(), :book(4), chosen: :by_hand)
  }

  logbook.remove(second)
  expect not logbook.play(second, example_sky(), :book(3))
  expect listed_stars(logbook) == [first, third]
  expect logbook.play(third, example_sky(), :book(5))
  expect listed_stars(logbook) == [third, first]
  expect match each("book", "announce", "help") {
    "book" => logbook.play(second, example_sky(), :book(5))
    "announce" => logbook.play(second, example_sky(), :announce([110]))
    else => logbook.ask_for_help(second, example_sky(), :assisted)
  }

  expect listed_stars(logbook) == [second, third, first]
}

test "a removed star keeps its season and its way, and isn't new" {
  var logbook = Logbook {}
  expect logbook.play(first, example_sky(), :book(0), chosen: :by_hand)
  expect logbook.ask_for_help(first, example_sky(), :by_hand)
  expect logbook.play(first, example_sky(), :announce([37]))
  season = logbook.season(first, example_sky())
  logbook.remove(first)
  expect logbook.listed().is_empty() and logbook.season(first, example_sky()) == season
  expect logbook.way(first, :by_hand) is :assisted and logbook.unplayed_star(:taurus, 1) == second
  expect not logbook.play(first, example_sky(), :announce([38]))
}

test "removing a star that was never played notes nothing" {
  var logbook = Logbook {}
  logbook.remove(first)
  expect logbook == Logbook {}
}

test "an entry is listed unless it plainly says that it was removed" {
  start = `{"entries":[{"star":{"constellation":"taurus","number":1},"moves":[{"book":3}]`
  rest = each("", `,"is_won":false,"way":"by_hand"`, `,"is_removed":null`, `,"is_removed":"yes"`)
  expect Logbook.from_saved(start + rest + "}]}").map(listed_stars) == some([first])
}

test "an entry with no way, or with one that can't be read, is assisted and keeps its moves" {
  start = `{"entries":[{"star":{"constellation":"taurus","number":1},"moves":[{"book":3}]`
  saved = start + each("", `,"way":"by_ear"`, `,"way":null`, `,"way":7`) + "}]}"
  expect Logbook.from_saved(saved)
    == Logbook { entries: [Entry { star: first, moves: [:book(3)], way: :assisted }] }
}

test "saved moves that break the rules are passed over" {
  logbook = Logbook { entries: [Entry { star: first, moves: [:book(4), :book(2), :book(6)] }] }
  expect logbook.season(first, example_sky()).nights == [4, 6]
}

test "a season is the same after it's been saved and read back" (moves: List<Move>) {
  var logbook = Logbook {}, season = Season(example_sky())
  for move in moves {
    expect logbook.play(first, example_sky(), move) == make_move(edit season, move)
  }

  expect json.decode<Logbook>(json.encode(logbook)).season(first, example_sky()) == season
}

// What a hand edit, or a later build, could leave among the entries or the moves.
type Junk = value(json.Sample) | night(Int) | hour(Int) | star(Int)

fn Junk.json(self) -> Text {
  match self {
    :value(sample) => sample.tree().json()
    :night(night) => json.fill(`{"book":?}`, night)
    :hour(hour) => json.fill(`{"announce":[38,?]}`, hour)
    :star(number) => json.fill(`{"star":{"constellation":"lyra","number":?},"moves":[]}`, number)
  }
}

fn list_with(take items: List<Text>, junk: Junk, place: u8) -> Text {
  items.insert(place % (items.size + 1), junk.json())
  "[{items.join(",")}]"
}

test "an entry or a move that can't be read costs no other" (
  logbook: Logbook,
  junk: Junk,
  place: u8,
) {
  if json.try_decode<Move>(junk.json()) is not none { return }
  entries = logbook.entries.map(entry => {
    moves = list_with(entry.moves.map(move => json.encode(move)), junk, place)
    rest =
      json.fill(`{"is_won":?,"way":?,"is_removed":?}`, entry.is_won, entry.way, entry.is_removed)
    "\{\"star\":{json.encode(entry.star)},\"moves\":{moves},{rest[1..]}"
  })

  expect Logbook.from_saved("\{\"entries\":{list_with(entries, junk, place)}\}") == logbook
}
