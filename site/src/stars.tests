import fnv

test "a star's code names it" (star: Star) { expect Star.from_code(star.code()) == star }

test "a star's title names it too" (star: Star) { expect Star.from_code(star.title()) == star }

test "one space or one hyphen parts a name from its number" {
  expect Star.from_code(each("orion4", "orion  4", "orion -4", "orion- 4", "ori on-4")) is none
}

test "a code that isn't in the catalog names no star" {
  expect Star.from_code(each("", "orion", "orion-", "orion-0", "orion-1000", "lyra-3")) is none
}

test "every star can be won in the robot's nights, by announcing the one orbit left" {
  set_time_limit(5m)
  for constellation in Constellation.all {
    for number in 1..=stars_in_each {
      expect is_won_without_guessing(Star { constellation, number })
    }
  }
}

fn is_won_without_guessing(star: Star) -> Bool {
  puzzle = star.puzzle()
  var season = Season(puzzle.sky)
  for night in puzzle.solution { season.book(night) }

  var hours = List<calendar.Hour>()
  for planet in 0..season.planet_count() {
    [orbit] = season.notebook(planet, season.now()).standing else return false
    hours.push(orbit.next_crossing(season.now()))
  }

  season.announce(hours)
  season.is_won() and 6 <= season.nights.size <= 10
}

test "the weather keeps to its forecast" (seed: u32) {
  var rng = random.new(seed)
  sky = draw_sky(edit rng, [120])
  for night, forecast in sky.forecasts {
    clouded = sky.watch(night).count(seen => seen.reading is :clouded)
    expect forecast.fewest_clouded <= clouded <= forecast.most_clouded
  }
}

// A saved game holds only its star and its nights, so a change here would spoil every one.
test "a star keeps its sky" {
  puzzle = Star { constellation: :auriga, number: 2 }.puzzle()
  expect puzzle.sky.planets.map(planet => planet.orbit)
    == [Orbit { period: 29, start: 6 }, Orbit { period: 39, start: 31 }]
  expect puzzle.solution == [0, 3, 7, 8, 9, 11]
}

// These were taken from the catalog as it was first published. If one changes, then so have the
// skies under saved games and shared links, so undo the change and leave the number alone.
test "every star keeps its planets, its weather and its robot's nights" {
  set_time_limit(5m)
  (name, published) = each(
    ("taurus", "943a8de3c1b9fe34"),
    ("auriga", "38bbf136a9d5b0ea"),
    ("orion", "42571efea3cf5526"),
    ("gemini", "d1d3da04e420064a"),
  )
  var fingerprint = fnv.hash_64("")
  for number in 1..=999 {
    star = Star.from_code("{name}-{number}") else panic("{name}-{number} has left the catalog")
    fingerprint = fnv.hash_64(spelled_out(star.puzzle()), earlier: fingerprint)
  }

  expect fingerprint.hex(16) == published
}

fn spelled_out(puzzle: Puzzle) -> Text {
  planets = puzzle.sky.planets.map(it => "{it.depth}/{it.orbit.period}/{it.orbit.start}")
  forecasts = puzzle.sky.forecasts.map(forecast => "{forecast.name}")
  air = puzzle.sky.air.map(hour => if hour is :clear(flicker) { "{flicker}" } else { "cloud" })
  nights = puzzle.solution.map(night => "{night}")
  (planets + forecasts + air + nights).join(" ") + "\n"
}
