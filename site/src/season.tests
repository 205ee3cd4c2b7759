import ./examples { planet, steady_sky }

// b crosses at hours 2, 38, 74 and 110, and c at 7, 57 and 107.
fn pair_after(nights: [Night], clouded: List<Int> = []) -> Season {
  var season = Season(steady_sky([planet(70, 36, 2), planet(160, 50, 7)], clouded))
  for night in nights { season.book(night) }

  season
}

test "a night can't be booked twice, or once it has been skipped" {
  var season = pair_after([0, 3])
  expect season.book(3) fails Refusal.already_past
  expect season.book(2) fails Refusal.already_past
  season.book(4)
  expect season.nights == [0, 3, 4] and season.nights_left() == 9 and season.now() == 108
}

test "there's no thirteenth night" {
  var season = pair_after([0, 1, 2, 3, 4, 5, 6, 7, 8, 9, 10, 11])
  expect season.book(12) fails Refusal.no_nights_left
}

test "the record has every hour of the booked nights, up to the hour that's asked for" {
  season = pair_after([0, 3])
  expect season.record(season.now()).size == 24
  expect season.record(74).map(seen => Int(seen.hour))
    == [0, 1, 2, 3, 4, 5, 6, 7, 8, 9, 10, 11, 72, 73]
}

test "each planet's notebook goes by its own dips" {
  season = pair_after([0, 3])
  periods = season.notebook(0, season.now()).standing.map(orbit => Int(orbit.period))
  expect periods == [18, 24, 36, 72]
  expect season.notebook(1, season.now()).standing.all(orbit => orbit.start == 7)
}

// With depths this far apart, every clear hour shows exactly which planets crossed.
test "just the orbits that match the real one in every clear hour are left standing" (
  real: [Orbit; 3],
  gaps: [u8; 12],
  clouded: List<u8>,
  flicker: sky.Flicker,
) {
  var above = steady_sky([
    Planet { depth: 55, orbit: real[0] },
    Planet { depth: 115, orbit: real[1] },
    Planet { depth: 225, orbit: real[2] },
  ])
  above.air = List.filled_by(season_hours, hour => if clouded.has(u8.wrap(hour)) {
    sky.Air.cloud
  } else {
    sky.Air.clear(flicker)
  })

  var season = Season(above), clear_hours = List<Int>(), night = -1
  for gap in gaps[..1 + gaps[0] % 12] {
    night += 1 + gap % 3
    season.book(night)
    for hour in night * 24..night * 24 + 12 {
      if not clouded.has(u8.wrap(hour)) { clear_hours.push(hour) }
    }
  }

  for id, truth in real {
    matching = orbits.all().filter(
      orbit => clear_hours.all(
        hour => (hour % orbit.period == orbit.start) == (hour % truth.period == truth.start)
      )
    )
    expect season.notebook(id, season.now()).standing == matching
  }
}

test "the next crossing of every planet wins" {
  var season = pair_after([0, 3])
  expect not season.is_won() and season.outcomes().is_empty()
  season.announce([110, 107])
  expect season.is_won()
}

test "one wrong hour loses, and so does a real crossing that isn't the next" {
  (for_b, for_c) = each((110, 108), (146, 107), (107, 110))
  var season = pair_after([0, 3])
  season.announce([for_b, for_c])
  expect season.is_over() and not season.is_won()
}

test "a crossing that has happened can't be announced, and nor can just one planet's" {
  var season = pair_after([0, 3])
  expect season.announce([74, 107]) fails Refusal.already_past
  expect season.announce([110]) fails Refusal.not_one_for_each_planet
}

test "the announcement is final" {
  var season = pair_after([0, 3])
  season.announce([111, 107])
  expect season.announce([110, 107]) fails Refusal.already_announced
  expect season.book(4) fails Refusal.already_announced
}

test "a crossing after the season's last night can be announced" {
  var season = pair_after([35])
  season.announce([866, 857])
  expect season.is_won()
}
