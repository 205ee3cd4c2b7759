// What the standing orbits predict, which is what makes one night a better choice than another.
import ./calendar { Hour, Night, dawn, dusk, season_hours }
import ./orbits { Orbit, is_next_crossing }

// For each hour of the season, how many of these orbits have a crossing in it.
pub fn crossings_by_hour(standing: [Orbit]) -> List<Int> {
  claim result.size == season_hours
  claim every hour, count in result { count == standing.count(orbit => orbit.crosses_at(hour)) }

  var counts = List.filled(season_hours, 0)
  for orbit in standing {
    var hour = orbit.start
    while hour < season_hours {
      counts[hour] += 1
      hour += orbit.period
    }
  }

  counts
}

pub spec fn crosses_during(orbit: Orbit, night: Night) -> Bool {
  any hour in dusk(night)..dawn(night) { orbit.crosses_at(hour) }
}

// How many of these orbits have a crossing while this night is dark.
pub fn crossing_during(standing: [Orbit], night: Night) -> Size {
  claim result == standing.count(orbit => crosses_during(orbit, night))

  // The real orbit is always standing, so "won't cross" and "will cross" can be relied on.
  claim (result == 0) == every orbit in standing { not crosses_during(orbit, night) }
  claim (result == standing.size) == every orbit in standing { crosses_during(orbit, night) }

  standing.count(orbit => orbit.next_crossing(dusk(night)) < dawn(night))
}

// How many of these orbits would make an announcement of this hour right.
pub fn crossing_next_at(standing: [Orbit], now: Hour, hour: Hour) -> Size {
  require now <= season_hours
  claim result == standing.count(orbit => is_next_crossing(orbit, now, hour))

  // So an hour that's called hopeless can't be right, and one that's called certain can't be wrong.
  claim (result == 0) == every orbit in standing { not is_next_crossing(orbit, now, hour) }
  claim (result == standing.size) == every orbit in standing { is_next_crossing(orbit, now, hour) }

  standing.count(orbit => orbit.next_crossing(now) == hour)
}

test "the counts match asking each orbit about each hour" (standing: List<Orbit>, night: Night) {
  counts = crossings_by_hour(standing)
  var crossing = Set<Int>()
  for hour in dusk(night)..dawn(night) {
    expect counts[hour] == standing.count(orbit => orbit.crosses_at(hour))
    for i, orbit in standing {
      if orbit.crosses_at(hour) { crossing.add(i) }
    }
  }

  expect crossing_during(standing, night) == crossing.size
}
