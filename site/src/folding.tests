import ./examples { planet, steady_sky }
import ./season { Season }

// The planet is seen at hours 2 and 74, which leaves the periods 18, 24, 36 and 72.
fn two_sightings() -> Notebook {
  var season = Season(steady_sky([planet(120, 36, 2)]))
  for night in [0, 3] {
    season.book(night) catch _ { panic("the night is free") }
  }

  season.notebook(0, season.now())
}

fn orbit(period: Period, start: Int) -> Orbit { Orbit { period, start } }

test "the objection is the first hour that contradicts the orbit" {
  expect objection(two_sightings().clues, orbit(36, 2)) is none
  expect objection(two_sightings().clues, orbit(36, 1))?.hour == 1
  expect objection(two_sightings().clues, orbit(50, 2))?.hour == 74
}

test "a period is tried through its dips, whether or not it stands" {
  expect best_fit(two_sightings(), 24) == orbit(24, 2)
  expect best_fit(two_sightings(), 50) == orbit(50, 2)
  expect dips_lined_up(two_sightings(), orbit(24, 2)) == 2
  expect dips_lined_up(two_sightings(), orbit(50, 2)) == 1
}

test "a gap is divided into every period that fits it" {
  expect divisions(102).map(it => (it.orbit_count, Int(it.period))) == [(2, 51), (3, 34), (6, 17)]
}

test "stepping passes over what's crossed off, and wraps round" {
  expect standing_after(two_sightings(), orbit(25, 9)) == orbit(36, 2)
  expect standing_after(two_sightings(), orbit(72, 2)) == orbit(18, 2)
  expect standing_before(two_sightings(), orbit(36, 2)) == orbit(24, 2)
  expect standing_before(two_sightings(), orbit(18, 2)) == orbit(72, 2)
}
