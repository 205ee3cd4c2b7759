// The dips in a record, and which planets their depths point to.
import ./calendar { Hour }
import ./evidence { Lineup, explanations, includes }
import ./sky { Depth, Observation, PlanetId, letter, most_planets }

pub data Dip { key hour: Hour, dimming: Int, suspects: List<Lineup> }

pub fn dips_in(record: [Observation], depths: [Depth]) -> List<Dip> {
  claim every dip in result {
    dip.dimming > 12 and record.has(Observation { hour: dip.hour, reading: :clear(dip.dimming) })
  }

  claim every dip in result {
    every lineup in evidence.lineups(depths.size) {
      dip.suspects.has(lineup)
        == ((evidence.lineup_depth(lineup, depths) - dip.dimming).abs() <= 12)
    }
  }

  claim every seen in record {
    if seen.reading is :clear(dimming) and dimming > 12 { result.any(dip => dip.hour == seen.hour) }
  }

  record.filter_map(seen => {
    dimming = try seen.dip()
    Dip { hour: seen.hour, dimming, suspects: explanations(dimming, depths) }
  })
}

pub fn planets_in(lineup: Lineup) -> List<PlanetId> {
  var planets = List<PlanetId>()
  for planet in 0..most_planets {
    if includes(lineup, planet) { planets.push(planet) }
  }

  planets
}

pub fn sole_planet_in(lineup: Lineup) -> PlanetId? {
  [planet] = planets_in(lineup) else return none
  planet
}

pub fn lineup_name(lineup: Lineup) -> Text {
  planets_in(lineup).map(planet => "{letter(planet)}").join(" + ")
}

// Such as "b", "b + c" for two planets together, or "b or c" if the depth can't tell them apart.
pub fn Dip.blame(self) -> Text { @suspects.map(lineup_name).join(" or ") }

// Only by hand can a dip have no suspect.
pub fn Dip.is_unlabelled(self) -> Bool { @suspects.is_empty() }

// The planet that certainly made this dip by itself.
pub fn Dip.sole_planet(self) -> PlanetId? {
  [lineup] = @suspects else return none
  sole_planet_in(lineup)
}

test "only a reading beyond the noise is a dip, and its depth says whose" {
  readings: List<sky.Reading> = [:clear(12), :clouded, :clear(95), :clear(108), :clear(216)]
  record = List.filled_by(readings.size, hour => Observation { hour, reading: readings[hour] })
  dips = dips_in(record, [100, 116])
  expect dips.map(dip => dip.blame()) == ["b", "b or c", "b + c"]
  expect dips.map(dip => dip.sole_planet()) == [0, none, none]
}
