// What's really up there, and what the telescope reads when it looks. Dimming is counted in
// hundredths of a percent of the star's light.
import ./calendar { Hour, Night, dark_hours, dawn, dusk, season_hours, season_nights }
import ./orbits { Orbit }

pub const most_planets = 3

// The most by which a reading can be off, either way.
pub const noise = 12

// A planet's place in the list of its star's planets.
pub type PlanetId = Int where 0 <= it < most_planets

// Even the smallest planet makes a dip that can't be mistaken for noise.
pub type Depth = Int where 2 * noise < it <= 1000
pub type Flicker = Int where -noise <= it <= noise
pub type Dimming = Int where -noise <= it <= most_planets * 1000 + noise

pub data Planet { depth: Depth, orbit: Orbit }
pub type Air = cloud | clear(flicker: Flicker)

pub type Reading = clouded | clear(dimming: Dimming)
pub data Observation { key hour: Hour, reading: Reading }

// How deep this hour's dip is, if it was clear and dimmer than noise could make it.
pub fn Observation.dip(self) -> Dimming? {
  if @reading is :clear(dimming) and dimming > noise { dimming } else { none }
}

pub fn Observation.has_dip(self) -> Bool { @dip() is not none }

// A clouded hour may hide a dip, so it isn't known to be without one.
pub fn Observation.is_clear_without_dip(self) -> Bool { @reading is :clear(_) and not @has_dip() }

pub table Forecast | label: Str     | fewest_clouded: Int | most_clouded: Int {
  fine             | "Mostly clear" | 0                   | 1
  patchy           | "Patchy cloud" | 2                   | 4
  overcast         | "Overcast"     | 6                   | 10
}

// There's a forecast for each night, and air for each hour.
pub data Sky { planets: List<Planet>, forecasts: List<Forecast>, air: List<Air> }
  where 1 <= planets.size <= most_planets
    and forecasts.size == season_nights
    and air.size == season_hours

pub fn Sky.depths(self) -> List<Depth> {
  claim result.size == @planets.size and every i, planet in @planets { result[i] == planet.depth }

  @planets.map(planet => planet.depth)
}

// Planets that cross in the same hour add their depths together.
pub fn Sky.dimming_at(self, hour: Hour) -> Int {
  @planets.sum(planet => if planet.orbit.crosses_at(hour) { Int(planet.depth) } else { 0 })
}

pub fn Sky.observe(self, hour: Hour) -> Observation {
  require hour < season_hours
  claim result.hour == hour
  claim (result.reading is :clouded) == (@air[hour] is :cloud)

  // A clear hour reads the depths of the planets that cross in it, give or take 0.12%.
  spec crossing = @planets.filter(planet => planet.orbit.crosses_at(hour))
  claim if result.reading is :clear(dimming) {
    (dimming - crossing.sum(planet => Int(planet.depth))).abs() <= 12
  }

  // So noise never makes a dip, and never hides one.
  claim if result.reading is :clear(dimming) { (dimming > 12) == not crossing.is_empty() }

  reading: Reading = match @air[hour] {
    :cloud => :clouded
    :clear(flicker) => :clear(@dimming_at(hour) + flicker)
  }

  Observation { hour, reading }
}

pub fn Sky.watch(self, night: Night) -> List<Observation> {
  claim result.size == dark_hours
  claim every i, seen in result { seen == @observe(dusk(night) + i) }

  var record = List<Observation>()
  for hour in dusk(night)..dawn(night) { record.push(@observe(hour)) }

  record
}

// Astronomers letter a star's planets from b.
pub table letter(planet: PlanetId) -> Literal {
  0    => "b"
  1    => "c"
  else => "d"
}

pub const letters: List<Text> = List.filled_by(most_planets, planet => "{letter(planet)}")

pub fn percent(dimming: Int) -> Text { "{(F64(dimming) / 100.0).to_fixed(2)}%" }
