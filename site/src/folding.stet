// Trying an orbit against the record. Folding over a period puts hours that are a whole number of
// periods apart in one column, so the real period stacks a planet's dips on top of each other.
import ./calendar { Hour }
import ./evidence { Clue }
import ./orbits { Orbit, Period }
import ./season { Notebook }

// The first observed hour that crosses this orbit off.
pub fn objection(clues: [Clue], orbit: Orbit) -> Clue? {
  claim (result is none) == not clues.any(clue => clue.contradicts(orbit))
  claim if result is some(clue) {
    clues.has(clue) and clue.contradicts(orbit) and clue.sign is not :clouded
  }

  clues.first_where(clue => clue.contradicts(orbit))
}

// The hours at which the planet certainly crossed.
pub fn sightings(clues: [Clue]) -> List<Hour> {
  claim every clue in clues { clue.sign is not :crossed or result.has(clue.hour) }
  claim every orbit: Orbit {
    if objection(clues, orbit) is none { result.all(hour => orbit.crosses_at(hour)) }
  }

  clues.filter(clue => clue.sign is :crossed).map(clue => clue.hour)
}

// How many of the dips that are, or may be, the planet's fall in this orbit's column.
pub fn dips_lined_up(notebook: Notebook, orbit: Orbit) -> Size {
  notebook.clues.count(clue => clue.sign is :crossed | :unsure and orbit.crosses_at(clue.hour))
}

pub fn with_period(period: Period) -> List<Orbit> {
  claim result.all(orbit => orbit.period == period)
  claim every orbit: Orbit { orbit.period != period or result[orbit.start] == orbit }

  List.filled_by(period, start => Orbit { period, start })
}

// The start to try first for a period: one that still stands, and then the one with most dips.
pub fn best_fit(notebook: Notebook, period: Period) -> Orbit {
  claim result.period == period
  claim every orbit: Orbit {
    if orbit.period == period and objection(notebook.clues, orbit) is none {
      objection(notebook.clues, result) is none
    }
  }

  with_period(period).min_by(
    orbit => (objection(notebook.clues, orbit) is not none, 0 - dips_lined_up(notebook, orbit))
  ) else panic("every period has a start")
}

// Two sightings this far apart are `orbit_count` orbits apart, if the planet has this period.
pub data Division { orbit_count: Int, key period: Period }

pub fn divisions(gap: Int) -> List<Division> {
  claim every division in result { division.orbit_count * division.period == gap }
  claim every period: Period { gap % period != 0 or result.any(it => it.period == period) }

  var found = List<Division>()
  for period in reverse orbits.shortest_period..=orbits.longest_period {
    invariant every done in period + 1..=orbits.longest_period {
      gap % done != 0 or found.any(it => it.period == done)
    }

    if gap % period == 0 { found.push(Division { orbit_count: gap / period, period }) }
  }

  found
}

// These two step through the standing orbits by period and then start, and wrap round at the ends.
pub fn standing_after(notebook: Notebook, orbit: Orbit) -> Orbit? {
  notebook.standing.first_where(other => is_before(orbit, other)) else notebook.standing.first()
}

pub fn standing_before(notebook: Notebook, orbit: Orbit) -> Orbit? {
  notebook.standing.last_where(other => is_before(other, orbit)) else notebook.standing.last()
}

fn is_before(a: Orbit, b: Orbit) -> Bool { (a.period, a.start) < (b.period, b.start) }
