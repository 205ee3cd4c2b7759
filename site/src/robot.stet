// The observatory's robot plays a season knowing only what a player would. It shows that a star
// can be solved without guessing, and sets the number of nights to beat.
import ./calendar { Night, dark_hours, dusk, season_nights }
import ./evidence { clue_from }
import ./orbits { Orbit }
import ./season { Season }

// The robot chooses among this many of the coming nights, so that the season lasts.
const nights_ahead = 4

// The nights that it takes to cross off every orbit but the real ones, or none if it can't.
pub fn solve(take season: Season) -> List<Night>? {
  var standing = List.filled(season.planet_count(), orbits.all())
  while standing.any(left => left.size > 1) {
    night = try best_night(season, standing)
    season.book(night) catch _ { panic("the robot chose a night that can't be booked") }
    tonight = season.record(season.now()).filter(seen => seen.hour >= dusk(night))
    for planet in 0..standing.size {
      clues = tonight.map(seen => clue_from(seen, season.depths(), planet))
      standing[planet] = evidence.standing(standing[planet], clues)
    }
  }

  season.nights
}

fn best_night(season: Season, standing: [List<Orbit>]) -> Night? {
  var choices = List<Night>()
  for night in 0..season_nights {
    if season.can_book(night) and choices.size < nights_ahead { choices.push(night) }
  }

  choices.min_by(night => {
    forecast = season.forecast(night)
    clear_half_hours = 2 * dark_hours - forecast.fewest_clouded - forecast.most_clouded
    0 - clear_half_hours * standing.sum(left => share_ruled_out(left, night))
  })
}

// How many in a thousand of these orbits a clear night can be expected to cross off. Orbits that
// cross at the same hour of it, or that both miss it, can't be told apart.
fn share_ruled_out(left: [Orbit], night: Night) -> Int {
  var alike = List.filled(dark_hours + 1, 0)
  for orbit in left {
    alike[min(orbit.next_crossing(dusk(night)) - dusk(night), dark_hours)] += 1
  }

  1000 - 1000 * alike.sum(count => count * count) / (left.size * left.size)
}
