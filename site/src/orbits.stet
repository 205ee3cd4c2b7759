// An orbit says when a planet crosses its star. Each crossing fills one whole hour.
import json { Json }
import ./calendar { Hour, season_hours }

pub const shortest_period = 16
pub const longest_period = 72

pub type Period = Int where shortest_period <= it <= longest_period

// `start` is the hour of the season's first crossing.
pub data Orbit { period: Period, start: Int } where 0 <= start < period
pub Orbit is Json

// The orbit of this period that has a crossing at this hour.
pub fn Orbit.through(hour: Hour, period: Period) -> Orbit {
  claim result.period == period and result.crosses_at(hour)

  Orbit { period, start: hour % period }
}

pub fn Orbit.crosses_at(self, hour: Hour) -> Bool {
  claim result == (hour >= @start and (hour - @start) % @period == 0)

  hour % @period == @start
}

// The first crossing that hasn't begun before `now`.
pub fn Orbit.next_crossing(self, now: Hour) -> Hour {
  require now <= season_hours
  claim now <= result < now + @period and @crosses_at(result)
  claim every hour in now..result { not @crosses_at(hour) }

  wait = @start - now % @period
  now + (if wait < 0 { wait + @period } else { wait })
}

// The planet crosses at `hour`, which is still to come, and it doesn't cross before then.
pub spec fn is_next_crossing(orbit: Orbit, now: Hour, hour: Hour) -> Bool {
  now <= hour
    and orbit.crosses_at(hour)
    and every before in now..hour { not orbit.crosses_at(before) }
}

pub proof fn next_crossing_is_the_only_one(orbit: Orbit, now: Hour, hour: Hour) {
  require now <= season_hours
  claim is_next_crossing(orbit, now, hour) == (hour == orbit.next_crossing(now))
}

// By period and then by start, with none twice, so that the list's size counts orbits.
pub spec fn are_in_order(listed: [Orbit]) -> Bool {
  every later in 0..listed.size {
    every earlier in 0..later {
      (listed[earlier].period, listed[earlier].start) < (listed[later].period, listed[later].start)
    }
  }
}

// Every orbit that a planet could have.
pub fn all() -> List<Orbit> {
  claim every orbit: Orbit { result.has(orbit) }
  claim are_in_order(result)

  var found = List<Orbit>()
  for period in shortest_period..=longest_period {
    invariant are_in_order(found) and found.all(orbit => orbit.period < period)

    for start in 0..period {
      invariant every orbit: Orbit {
        (orbit.period, orbit.start) >= (period, start) or found.has(orbit)
      }

      found.push(Orbit { period, start })
    }
  }

  found
}

expect all().size == 2508
expect Orbit { period: 30, start: 7 }.next_crossing(37) == 37
expect Orbit { period: 30, start: 7 }.next_crossing(38) == 67
expect Orbit.through(100, 30) == Orbit { period: 30, start: 10 }
