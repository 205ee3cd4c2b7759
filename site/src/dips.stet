// The dips in a record, and which planets each is put down to.
import ./calendar { Hour }
import ./evidence { Lineup, explanations, includes }
import ./sky { Depth, Observation, PlanetId, letter, most_planets }

// Assisted, a dip is put down to each lineup that its depth fits, and the real one is among them.
// By hand, it goes by the player's label, which may be wrong, or have no planets.
pub type Ascription = by_depth(suspects: List<Lineup>) | by_label(label: Lineup)

pub data Dip { key hour: Hour, dimming: Int, ascription: Ascription }

pub fn dips_in(record: [Observation], depths: [Depth]) -> List<Dip> {
  claim every dip in result {
    dip.dimming > 12 and record.has(Observation { hour: dip.hour, reading: :clear(dip.dimming) })
  }

  claim every dip in result {
    dip.ascription is :by_depth(_) and every lineup in evidence.lineups(depths.size) {
      dip.put_down_to().has(lineup)
        == ((evidence.lineup_depth(lineup, depths) - dip.dimming).abs() <= 12)
    }
  }

  claim every seen in record {
    if seen.reading is :clear(dimming) and dimming > 12 { result.any(dip => dip.hour == seen.hour) }
  }

  record.filter_map(seen => {
    dimming = try seen.dip()
    Dip { hour: seen.hour, dimming, ascription: :by_depth(explanations(dimming, depths)) }
  })
}

pub fn planets_in(lineup: Lineup) -> List<PlanetId> {
  var planets = List<PlanetId>()
  for planet in 0..most_planets {
    if includes(lineup, planet) { planets.push(planet) }
  }

  planets
}

pub fn sole_planet_in(lineup: Lineup) -> PlanetId? {
  [planet] = planets_in(lineup) else return none
  planet
}

pub fn lineup_name(lineup: Lineup) -> Text {
  planets_in(lineup).map(planet => "{letter(planet)}").join(" + ")
}

pub fn Dip.put_down_to(self) -> List<Lineup> {
  match @ascription {
    :by_depth(suspects) => suspects
    :by_label(0) => []
    :by_label(label) => [label]
  }
}

// Such as "b", "b + c" for two planets together, or "b or c" if the depth can't tell them apart.
pub fn Dip.blame(self) -> Text { @put_down_to().map(lineup_name).join(" or ") }

pub fn Dip.is_unlabelled(self) -> Bool { @ascription is :by_label(0) }

// Its depth fits either of two planets.
pub fn Dip.is_unsure(self) -> Bool { @ascription is :by_depth([_, _, ..]) }

// The planet that this dip is put down to, if that's just one.
pub fn Dip.sole_planet(self) -> PlanetId? {
  [lineup] = @put_down_to() else return none
  sole_planet_in(lineup)
}

test "only a reading beyond the noise is a dip, and its depth says whose" {
  readings: List<sky.Reading> = [:clear(12), :clouded, :clear(95), :clear(108), :clear(216)]
  record = List.filled_by(readings.size, hour => Observation { hour, reading: readings[hour] })
  dips = dips_in(record, [100, 116])
  expect dips.map(dip => dip.blame()) == ["b", "b or c", "b + c"]
  expect dips.map(dip => dip.sole_planet()) == [0, none, none]
}
