// What an observed hour says about a planet, and which orbits it rules out. This knows how deep
// each planet's dips are, but not when they come.
import ./calendar { Hour, season_hours }
import ./orbits { Orbit, are_in_order }
import ./sky { Depth, Observation, PlanetId, Reading, Sky, noise }

// Which planets are in front of the star at one time, with a bit for each.
pub type Lineup = Int where 0 <= it < 8

pub table lineups(planet_count: Int) -> List<Lineup> {
  1    => [0, 1]
  2    => [0, 1, 2, 3]
  else => [0, 1, 2, 3, 4, 5, 6, 7]
}

pub fn includes(lineup: Lineup, planet: PlanetId) -> Bool { (lineup >> planet) % 2 == 1 }

// This lineup with the planet put in, or taken out if it was in.
pub fn toggled(lineup: Lineup, planet: PlanetId) -> Lineup {
  claim every other: PlanetId {
    includes(result, other) == (includes(lineup, other) != (other == planet))
  }

  if includes(lineup, planet) { lineup - (1 << planet) } else { lineup + (1 << planet) }
}

pub fn lineup_depth(lineup: Lineup, depths: [Depth]) -> Int {
  share(lineup, depths, 0) + share(lineup, depths, 1) + share(lineup, depths, 2)
}

fn share(lineup: Lineup, depths: [Depth], planet: PlanetId) -> Int {
  if planet < depths.size and includes(lineup, planet) { depths[planet] } else { 0 }
}

// The lineups that could have dimmed the star this much. There are several if their depths are so
// alike that noise can hide the difference.
pub fn explanations(dimming: Int, depths: [Depth]) -> List<Lineup> {
  lineups(depths.size).filter(lineup => (lineup_depth(lineup, depths) - dimming).abs() <= noise)
}

// What one hour says about one planet. `unsure` is a dip that may be this planet's or another's,
// and `unlabelled` is one that the player has yet to label, in a season that's worked out by hand.
pub type Sign = crossed | absent | unsure | unlabelled | clouded

// The star could give this reading with this planet crossing it, or with it not crossing. Either of
// the other planets may be crossing too, or both, or neither.
pub spec fn could_read(dimming: Int, depths: [Depth], planet: PlanetId, is_crossing: Bool) -> Bool {
  rest = dimming - (if is_crossing { depth_of(depths, planet) } else { 0 })
  (one, other) = (depth_of(depths, (planet + 1) % 3), depth_of(depths, (planet + 2) % 3))
  is_noise(rest) or is_noise(rest - one) or is_noise(rest - other) or is_noise(rest - one - other)
}

// A planet that the star doesn't have dims it by nothing.
spec fn depth_of(depths: [Depth], planet: PlanetId) -> Int {
  if planet < depths.size { depths[planet] } else { 0 }
}

spec fn is_noise(dimming: Int) -> Bool { -12 <= dimming <= 12 }

pub fn sign_of(reading: Reading, depths: [Depth], planet: PlanetId) -> Sign {
  claim (result is :clouded) == (reading is :clouded)
  claim if reading is :clear(dimming) and planet < depths.size {
    with_it = could_read(dimming, depths, planet, true)
    without_it = could_read(dimming, depths, planet, false)
    (result is :crossed) == (with_it and not without_it)
      and (result is :absent) == (without_it and not with_it)
  }

  :clear(dimming) = reading else return :clouded
  fitting = explanations(dimming, depths)
  may_have_crossed = fitting.any(lineup => includes(lineup, planet))
  may_be_absent = fitting.any(lineup => not includes(lineup, planet))

  if may_have_crossed == may_be_absent { return :unsure }
  if may_have_crossed { :crossed } else { :absent }
}

pub data Clue { key hour: Hour, reading: Reading, sign: Sign }

pub fn clue_from(seen: Observation, depths: [Depth], planet: PlanetId) -> Clue {
  Clue { hour: seen.hour, reading: seen.reading, sign: sign_of(seen.reading, depths, planet) }
}

pub fn Clue.contradicts(self, orbit: Orbit) -> Bool {
  match @sign {
    :crossed => not orbit.crosses_at(@hour)
    :absent => orbit.crosses_at(@hour)
    :unsure | :unlabelled | :clouded => false
  }
}

// The candidates that aren't crossed off.
pub fn standing(candidates: [Orbit], clues: [Clue]) -> List<Orbit> {
  claim every orbit: Orbit {
    result.has(orbit) == (candidates.has(orbit) and not clues.any(clue => clue.contradicts(orbit)))
  }

  claim if are_in_order(candidates) { are_in_order(result) }

  candidates.filter(orbit => not clues.any(clue => clue.contradicts(orbit)))
}

// A clouded hour is evidence against no orbit, for any planet.
pub proof fn clouds_rule_out_nothing(hour: Hour, depths: [Depth], planet: PlanetId, orbit: Orbit) {
  claim not clue_from(Observation { hour, reading: :clouded }, depths, planet).contradicts(orbit)
}

// This hour could have read as it did if the planet had this orbit, whatever the others' are.
pub spec fn allows(seen: Observation, depths: [Depth], planet: PlanetId, orbit: Orbit) -> Bool {
  :clear(dimming) = seen.reading else return true
  could_read(dimming, depths, planet, orbit.crosses_at(seen.hour))
}

// An hour counts against just the orbits that it doesn't allow.
pub proof fn contradicted_unless_allowed(sky: Sky, planet: PlanetId, hour: Hour, orbit: Orbit) {
  require planet < sky.planets.size and hour < season_hours
  claim clue_from(sky.observe(hour), sky.depths(), planet).contradicts(orbit)
    == not allows(sky.observe(hour), sky.depths(), planet, orbit)
}

// A clear hour in which nothing crossed is held against every orbit that has a crossing in it.
pub proof fn steady_hour_rules_out(sky: Sky, planet: PlanetId, hour: Hour, orbit: Orbit) {
  require planet < sky.planets.size and hour < season_hours
  require sky.air[hour] is :clear(_) and not sky.planets.any(it => it.orbit.crosses_at(hour))
  claim clue_from(sky.observe(hour), sky.depths(), planet).contradicts(orbit)
    == orbit.crosses_at(hour)
}

// Noise can't make a dip that has this planet in it look like one that hasn't.
pub spec fn stands_out(depths: [Depth], planet: PlanetId) -> Bool {
  (one, other) = (depth_of(depths, (planet + 1) % 3), depth_of(depths, (planet + 2) % 3))
  every by_one in [0, one, 0 - one] {
    every by_other in [0, other, 0 - other] {
      (depth_of(depths, planet) + by_one + by_other).abs() > 24
    }
  }
}

// For such a planet, a clear hour is held against every orbit that differs from the real one in it.
pub proof fn clear_hour_settles(sky: Sky, planet: PlanetId, hour: Hour, orbit: Orbit) {
  require planet < sky.planets.size and hour < season_hours
  require sky.air[hour] is :clear(_) and stands_out(sky.depths(), planet)
  claim clue_from(sky.observe(hour), sky.depths(), planet).contradicts(orbit)
    == (orbit.crosses_at(hour) != sky.planets[planet].orbit.crosses_at(hour))

  contradicted_unless_allowed(sky, planet, hour, orbit)
  contradicted_unless_allowed(sky, planet, hour, sky.planets[planet].orbit)
  truth_is_never_contradicted(sky, planet, hour)
}

// Whatever the planets, the weather and the noise, no hour is held against a planet's real orbit.
// So an orbit is only crossed off if no sky that has it could have given that reading.
pub proof fn truth_is_never_contradicted(sky: Sky, planet: PlanetId, hour: Hour) {
  require planet < sky.planets.size and hour < season_hours
  claim not clue_from(sky.observe(hour), sky.depths(), planet)
    .contradicts(sky.planets[planet].orbit)

  // The lineup that was really there is always one of a clear reading's explanations.
  real = real_lineup(sky, hour)
  prove includes(real, planet) == sky.planets[planet].orbit.crosses_at(hour)
  prove lineup_depth(real, sky.depths()) == sky.dimming_at(hour)
  if sky.observe(hour).reading is :clear(dimming) {
    prove explanations(dimming, sky.depths()).has(real)
  }
}

spec fn real_lineup(sky: Sky, hour: Hour) -> Lineup {
  real_bit(sky, hour, 0) + 2 * real_bit(sky, hour, 1) + 4 * real_bit(sky, hour, 2)
}

spec fn real_bit(sky: Sky, hour: Hour, planet: PlanetId) -> Int {
  if planet < sky.planets.size and sky.planets[planet].orbit.crosses_at(hour) { 1 } else { 0 }
}
