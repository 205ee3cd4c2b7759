// One game: the nights that have been booked, what they showed, and the announcement that ends it.
import ./calendar { Hour, Night, dawn, dusk, season_hours }
import ./evidence { Clue, allows, clue_from, truth_is_never_contradicted }
import ./orbits { Orbit, is_next_crossing, next_crossing_is_the_only_one }
import ./sky { Depth, Forecast, Observation, Planet, PlanetId, Sky }

part secret

pub const telescope_nights = 12

pub type Refusal = already_announced | no_nights_left | already_past | not_one_for_each_planet

// The sky is private, so the page can only learn of it by booking nights or ending the game.
pub type Season { sky: Sky, pub readonly nights: List<Night>, pub readonly announced: List<Hour>? }
  claim @nights.size <= telescope_nights
  // Bookings only move forward in time.
  claim every later in 0..@nights.size {
    every earlier in 0..later { @nights[earlier] < @nights[later] }
  }
  // An announcement has an hour for each planet, and each is after every night that was watched.
  claim if @announced is some(hours) {
    hours.size == @sky.planets.size and every hour in hours {
      every night in @nights { dawn(night) <= hour }
    }
  }

pub fn Season.new(take sky: Sky) -> Season {
  claim result.is_under(old sky) and result.nights.is_empty() and result.announced is none

  Season { sky, nights: [], announced: none }
}

// This lets other files' claims name the sky, which their code can't read.
pub spec fn Season.is_under(self, sky: Sky) -> Bool { identical(@sky, sky) }

pub fn Season.depths(self) -> List<Depth> { @sky.depths() }
pub fn Season.planet_count(self) -> Size { @sky.planets.size }
pub fn Season.forecast(self, night: Night) -> Forecast { @sky.forecasts[night] }
pub fn Season.is_over(self) -> Bool { @announced is not none }

pub fn Season.nights_left(self) -> Int {
  claim result >= 0 and result + @nights.size == 12

  telescope_nights - @nights.size
}

// Time stands still at the dawn after the last night that was watched.
pub fn Season.now(self) -> Hour {
  claim result <= season_hours
  claim @nights.all(night => dawn(night) <= result)
  claim if @nights.is_empty() { result == 0 } else { @nights.any(night => dawn(night) == result) }

  dawn(@nights.last() else return 0)
}

pub fn Season.can_book(self, night: Night) -> Bool {
  claim result == (not @is_over() and @nights.size < 12 and @nights.all(booked => booked < night))

  not @is_over() and @nights_left() > 0 and dusk(night) >= @now()
}

pub fn Season.book(edit self, night: Night) {
  claim succeeds == old @can_book(night)
  claim if fails { identical(self, old self) }
  claim if succeeds {
    identical(self, Season { ..old self, nights: old @nights + [night] })
  }

  if @is_over() { fail Refusal.already_announced }
  if @nights_left() == 0 { fail Refusal.no_nights_left }
  if dusk(night) < @now() { fail Refusal.already_past }
  @nights.push(night)
}

pub spec fn Season.has_watched(self, hour: Hour) -> Bool {
  @nights.any(night => dusk(night) <= hour < dawn(night))
}

// The hours that have been watched before `until`, which lets the page show a night hour by hour.
pub fn Season.record(self, until: Hour) -> List<Observation> {
  claim every seen in result {
    seen.hour < until and @has_watched(seen.hour) and seen == @sky.observe(seen.hour)
  }

  // No watched hour is left out, and each comes once, in order.
  claim every hour in 0..until {
    if @has_watched(hour) { result.has(@sky.observe(hour)) }
  }

  claim every later in 0..result.size {
    every earlier in 0..later { result[earlier].hour < result[later].hour }
  }

  watched = @nights.flat_map(night => @sky.watch(night))
  proof nights_join_in_order(@sky, @nights)
  prove every later in 0..watched.size {
    every earlier in 0..later { watched[earlier].hour < watched[later].hour }
  }

  watched.filter(seen => seen.hour < until)
}

proof fn nights_join_in_order(sky: Sky, nights: [Night]) {
  require every later in 0..nights.size {
    every earlier in 0..later { nights[earlier] < nights[later] }
  }

  require every night in nights { sky.watch(night) returns _ }

  spec watched = nights.flat_map(night => sky.watch(night))
  claim watched.size == 12 * nights.size
  claim every i, seen in watched { seen.hour == dusk(nights[i / 12]) + i % 12 }

  if nights.size > 0 { nights_join_in_order(sky, nights[..nights.size - 1]) }
}

// All that the record says about one planet.
pub data Notebook { clues: List<Clue>, standing: List<Orbit> }

pub fn Season.notebook(self, planet: PlanetId, until: Hour) -> Notebook {
  require planet < @planet_count()
  claim never panics
  claim result.clues == @record(until).map(seen => clue_from(seen, @depths(), planet))
  claim every orbit: Orbit {
    result.standing.has(orbit) == not result.clues.any(clue => clue.contradicts(orbit))
  }

  // The orbits that stand are just those that every hour in the record allows, each listed once.
  claim every orbit: Orbit {
    result.standing.has(orbit)
      == every seen in @record(until) { allows(seen, @depths(), planet, orbit) }
  }

  claim orbits.are_in_order(result.standing)

  // The player is never steered away from the right answer.
  claim result.standing.has(@sky.planets[planet].orbit)

  depths = @depths()
  record = @record(until)
  clues = record.map(seen => clue_from(seen, depths, planet))
  prove every seen in record {
    not clue_from(seen, depths, planet).contradicts(@sky.planets[planet].orbit)
  } by {
    truth_is_never_contradicted(@sky, planet, seen.hour)
  }

  prove every orbit: Orbit {
    every seen in record {
      clue_from(seen, depths, planet).contradicts(orbit) == not allows(seen, depths, planet, orbit)
    }
  } by {
    evidence.contradicted_unless_allowed(@sky, planet, seen.hour, orbit)
  }

  Notebook { clues, standing: evidence.standing(orbits.all(), clues) }
}

// Ends the game, with the hour at which the player says that each planet will next cross.
pub fn Season.announce(edit self, hours: [Hour]) {
  claim succeeds
    == (not old @is_over() and hours.size == @planet_count() and hours.all(hour => hour >= @now()))
  claim if fails { identical(self, old self) } else { @announced == hours }
  claim @nights == old @nights and identical(@sky, old @sky)

  if @is_over() { fail Refusal.already_announced }
  if hours.size != @planet_count() { fail Refusal.not_one_for_each_planet }
  if hours.any(hour => hour < @now()) { fail Refusal.already_past }
  @announced = hours.list()
}

pub data Outcome { planet: Planet, announced: Hour, actual: Hour }

pub fn Outcome.is_right(self) -> Bool { @announced == @actual }

// How each planet's announcement turned out. It's empty until then, so it gives nothing away.
pub fn Season.outcomes(self) -> List<Outcome> {
  claim result.size == (if @is_over() { @planet_count() } else { 0 })
  claim if @announced is some(hours) {
    every i, planet in @sky.planets {
      result[i]
        == Outcome { planet, announced: hours[i], actual: planet.orbit.next_crossing(@now()) }
    }
  }

  hours = @announced else return []
  var found = List<Outcome>()
  for i, planet in @sky.planets {
    found.push(Outcome { planet, announced: hours[i], actual: planet.orbit.next_crossing(@now()) })
  }

  found
}

pub fn Season.is_won(self) -> Bool {
  claim never panics
  claim result
    == (@announced is some(hours)
      and every i, planet in @sky.planets { is_next_crossing(planet.orbit, @now(), hours[i]) })

  hours = @announced else return false
  outcomes = @outcomes()

  // Just one hour is a planet's next crossing, so it's enough to compare with the actual one.
  prove every i, planet in @sky.planets {
    outcomes[i].is_right() == is_next_crossing(planet.orbit, @now(), hours[i])
  } by {
    next_crossing_is_the_only_one(planet.orbit, @now(), hours[i])
  }

  outcomes.all(outcome => outcome.is_right())
}
