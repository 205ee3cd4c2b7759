// What the standing orbits predict, which is what makes one night a better choice than another.
import ./calendar { Hour, Night, dawn, dusk, season_hours }
import ./orbits { Orbit }

// For each hour of the season, how many of these orbits have a crossing in it.
pub fn crossings_by_hour(standing: [Orbit]) -> List<Int> {
  var counts = List.filled(season_hours, 0)
  for orbit in standing {
    var hour = orbit.start
    while hour < season_hours {
      counts[hour] += 1
      hour += orbit.period
    }
  }

  counts
}

// How many of these orbits have a crossing while this night is dark.
pub fn crossing_during(standing: [Orbit], night: Night) -> Size {
  standing.count(orbit => orbit.next_crossing(dusk(night)) < dawn(night))
}

// How many of these orbits would make an announcement of this hour right.
pub fn crossing_next_at(standing: [Orbit], now: Hour, hour: Hour) -> Size {
  standing.count(orbit => orbit.next_crossing(now) == hour)
}

test "the counts match asking each orbit about each hour" (standing: List<Orbit>, night: Night) {
  counts = crossings_by_hour(standing)
  var crossing = Set<Int>()
  for hour in dusk(night)..dawn(night) {
    expect counts[hour] == standing.count(orbit => orbit.crosses_at(hour))
    for i, orbit in standing {
      if orbit.crosses_at(hour) { crossing.add(i) }
    }
  }

  expect crossing_during(standing, night) == crossing.size
}
