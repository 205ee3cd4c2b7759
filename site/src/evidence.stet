// What an observed hour says about a planet, and which orbits it rules out. This knows how deep
// each planet's dips are, but not when they come.
import ./calendar { Hour, season_hours }
import ./orbits { Orbit }
import ./sky { Depth, Observation, PlanetId, Reading, Sky, noise }

// Which planets are in front of the star at one time, with a bit for each.
pub type Lineup = Int where 0 <= it < 8

pub table lineups(planet_count: Int) -> List<Lineup> {
  1    => [0, 1]
  2    => [0, 1, 2, 3]
  else => [0, 1, 2, 3, 4, 5, 6, 7]
}

pub fn includes(lineup: Lineup, planet: PlanetId) -> Bool { (lineup >> planet) % 2 == 1 }

pub fn lineup_depth(lineup: Lineup, depths: [Depth]) -> Int {
  share(lineup, depths, 0) + share(lineup, depths, 1) + share(lineup, depths, 2)
}

fn share(lineup: Lineup, depths: [Depth], planet: PlanetId) -> Int {
  if planet < depths.size and includes(lineup, planet) { depths[planet] } else { 0 }
}

// The lineups that could have dimmed the star this much. There are several if their depths are so
// alike that noise can hide the difference.
pub fn explanations(dimming: Int, depths: [Depth]) -> List<Lineup> {
  lineups(depths.size).filter(lineup => (lineup_depth(lineup, depths) - dimming).abs() <= noise)
}

// What one hour says about one planet. `unsure` is a dip that may be this planet's or another's.
pub type Sign = crossed | absent | unsure | clouded

pub fn sign_of(reading: Reading, depths: [Depth], planet: PlanetId) -> Sign {
  :clear(dimming) = reading else return :clouded
  fitting = explanations(dimming, depths)
  may_have_crossed = fitting.any(lineup => includes(lineup, planet))
  may_be_absent = fitting.any(lineup => not includes(lineup, planet))

  if may_have_crossed == may_be_absent { return :unsure }
  if may_have_crossed { :crossed } else { :absent }
}

pub data Clue { key hour: Hour, reading: Reading, sign: Sign }

pub fn clue_from(seen: Observation, depths: [Depth], planet: PlanetId) -> Clue {
  Clue { hour: seen.hour, reading: seen.reading, sign: sign_of(seen.reading, depths, planet) }
}

pub fn Clue.contradicts(self, orbit: Orbit) -> Bool {
  match @sign {
    :crossed => not orbit.crosses_at(@hour)
    :absent => orbit.crosses_at(@hour)
    :unsure | :clouded => false
  }
}

// The candidates that aren't crossed off.
pub fn standing(candidates: [Orbit], clues: [Clue]) -> List<Orbit> {
  claim every orbit: Orbit {
    result.has(orbit) == (candidates.has(orbit) and not clues.any(clue => clue.contradicts(orbit)))
  }

  candidates.filter(orbit => not clues.any(clue => clue.contradicts(orbit)))
}

// A clouded hour is evidence against no orbit, for any planet.
pub proof fn clouds_rule_out_nothing(hour: Hour, depths: [Depth], planet: PlanetId, orbit: Orbit) {
  claim not clue_from(Observation { hour, reading: :clouded }, depths, planet).contradicts(orbit)
}

// Whatever the planets, the weather and the noise, no hour is held against a planet's real orbit.
// So an orbit is only crossed off if no sky that has it could have given that reading.
pub proof fn truth_is_never_contradicted(sky: Sky, planet: PlanetId, hour: Hour) {
  require planet < sky.planets.size and hour < season_hours
  claim not clue_from(sky.observe(hour), sky.depths(), planet)
    .contradicts(sky.planets[planet].orbit)

  // The lineup that was really there is always one of a clear reading's explanations.
  real = real_lineup(sky, hour)
  prove includes(real, planet) == sky.planets[planet].orbit.crosses_at(hour)
  prove lineup_depth(real, sky.depths()) == sky.dimming_at(hour)
  if sky.observe(hour).reading is :clear(dimming) {
    prove explanations(dimming, sky.depths()).has(real)
  }
}

spec fn real_lineup(sky: Sky, hour: Hour) -> Lineup {
  real_bit(sky, hour, 0) + 2 * real_bit(sky, hour, 1) + 4 * real_bit(sky, hour, 2)
}

spec fn real_bit(sky: Sky, hour: Hour, planet: PlanetId) -> Int {
  if planet < sky.planets.size and sky.planets[planet].orbit.crosses_at(hour) { 1 } else { 0 }
}
