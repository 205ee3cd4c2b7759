// How a finished season measures up to the robot, which never guesses, and its labels to the sky.
import ./by_hand { Labels, is_dip }
import ./calendar { Hour }
import ./evidence { Lineup, allows, includes }
import ./orbits { Orbit, is_next_crossing }
import ./outlook
import ./season { Outcome, Season }

pub type Score = missed | won_on_a_gamble | won_for_certain | beat_the_robot

// Each announced hour is the next crossing of every orbit that the watched hours allow its planet.
pub spec fn left_no_doubt(season: Season) -> Bool {
  season.announced is some(hours) and every planet, hour in hours {
    every orbit: Orbit {
      is_next_crossing(orbit, season.now(), hour) or any seen in season.record(season.now()) {
        not allows(seen, season.depths(), planet, orbit)
      }
    }
  }
}

pub fn score_of(season: Season, robot_nights: Size) -> Score {
  claim (result is :missed) == not season.is_won()
  claim (result is :won_on_a_gamble) == (season.is_won() and not left_no_doubt(season))
  claim (result is :beat_the_robot)
    == (season.is_won() and left_no_doubt(season) and season.nights.size < robot_nights)

  if not season.is_won() { return :missed }
  now = season.now()
  for planet, outcome in season.outcomes() {
    standing = season.notebook(planet, now).standing
    agreeing = outlook.crossing_next_at(standing, now, outcome.announced)
    if agreeing < standing.size { return :won_on_a_gamble }
  }

  if season.nights.size < robot_nights { :beat_the_robot } else { :won_for_certain }
}

// Luck never beats the robot. The same announcement wins under any sky that reads the same.
pub proof fn beating_the_robot_takes_no_luck(season: Season, other: Season, robot_nights: Size) {
  require score_of(season, robot_nights) is :beat_the_robot
  require other.announced == season.announced and other.now() == season.now()
  require other.depths() == season.depths()
  require other.record(season.now()) == season.record(season.now())
  claim other.is_won()

  // The other sky's real orbits are among those that stand.
  prove every planet in 0..other.planet_count() {
    other.notebook(planet, other.now()).standing.has(other.outcomes()[planet].planet.orbit)
  }
}

pub data LabelScore { right: Size, dips: Size }

// A right label names exactly the planets that crossed, whatever else the dip's depth would fit.
pub fn score_labels(season: Season, labels: Labels) -> LabelScore {
  require season.is_over()
  spec seen_dips = season.record(season.now()).filter(seen => is_dip(seen))
  claim result.dips == seen_dips.size
  claim result.right == seen_dips.count(seen => every planet, outcome in season.outcomes() {
    includes(labels.at(seen.hour), planet) == outcome.planet.orbit.crosses_at(seen.hour)
  })

  outcomes = season.outcomes()
  dips = season.record(season.now()).filter(seen => seen.has_dip())
  right = dips.count(seen => is_right(labels.at(seen.hour), seen.hour, outcomes))
  LabelScore { right, dips: dips.size }
}

fn is_right(label: Lineup, hour: Hour, outcomes: [Outcome]) -> Bool {
  for planet, outcome in outcomes {
    if includes(label, planet) != outcome.planet.orbit.crosses_at(hour) { return false }
  }

  true
}
