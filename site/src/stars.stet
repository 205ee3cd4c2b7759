// The catalog. A star's planets and weather follow from its name, so everyone who opens the same
// star plays the same season.
import json { Json }
import random { Rng }
import ./calendar { Night, dark_hours, dusk, season_hours, season_nights }
import ./evidence { stands_out }
import ./orbits { Orbit, Period, longest_period }
import ./robot
import ./season { Season }
import ./sky { Air, Depth, Forecast, Planet, PlanetId, Sky, most_planets, noise }

pub table Constellation | title: Str | challenge: Str {
  taurus                | "Taurus"   | "One planet"
  auriga                | "Auriga"   | "Two planets"
  orion                 | "Orion"    | "Three planets"
  gemini                | "Gemini"   | "Two planets, nearly the same size"
}

table depths_in(constellation: Constellation) -> List<Depth> {
  :taurus => [120]
  :auriga => [70, 170]
  :orion  => [55, 115, 225]
  :gemini => [100, 116]
}

// Only in Gemini can a clear hour leave it in doubt whether a planet crossed.
pub proof fn only_twins_are_confused(constellation: Constellation, planet: PlanetId) {
  require planet < depths_in(constellation).size
  claim stands_out(depths_in(constellation), planet) == (constellation is not :gemini)
}

pub const stars_in_each = 999

pub type StarNumber = Int where 1 <= it <= stars_in_each
pub data Star { constellation: Constellation, number: StarNumber }

pub Constellation is Json
pub Star is Json

pub fn Star.title(self) -> Text { "{@constellation.title} {@number}" }

// How the star is written in an address, such as "orion-12".
pub fn Star.code(self) -> Text { "{@constellation.name}-{@number}" }

// Capitals don't matter, and a space will do for the hyphen.
pub fn Star.from_code(code: Str) -> Star? {
  hyphenated = code.replace(" ", "-")
  (name, some(digits)) = hyphenated.cut('-') else return none
  number = try StarNumber.of(try digits.to_int())
  Star { constellation: try Constellation.from_name(name.lower_ascii()), number }
}

// A sky, and the nights in which the robot solved it.
pub data Puzzle { sky: Sky, solution: List<Night> }

// A puzzle is neither a giveaway, nor one that leaves no night to spare.
const fewest_nights = 6
const most_nights = 10

// Draws skies until the robot finds one fair.
pub fn Star.puzzle(self) -> Puzzle {
  claim result.sky.depths() == depths_in(@constellation)

  // The shorter periods that a player can try are all decoys.
  claim result.sky.planets.all(planet => planet.orbit.period >= 26)

  var rng = random.stream(@number, Int(@constellation))
  loop {
    sky = draw_sky(edit rng, depths_in(@constellation))
    solution = robot.solve(Season(sky)) else continue
    if fewest_nights <= solution.size <= most_nights { return Puzzle { sky, solution } }
  }
}

fn draw_sky(edit rng: Rng, depths: [Depth]) -> Sky {
  require depths.size <= most_planets
  claim result.depths() == depths

  periods = rng.sample(real_periods(), depths.size)
  var planets = List<Planet>()
  for i, period in periods {
    planets.push(Planet { depth: depths[i], orbit: Orbit { period, start: rng.below(period) } })
  }

  forecasts = List.filled_by(season_nights, _ => draw_forecast(edit rng))
  Sky { planets, forecasts, air: draw_air(edit rng, forecasts) }
}

// The shortest periods give a dip most nights, so they're only there to be mistaken for the truth.
fn real_periods() -> List<Period> {
  var periods = List<Period>()
  for period in 26..=longest_period { periods.push(period) }

  periods
}

fn draw_forecast(edit rng: Rng) -> Forecast {
  match rng.below(10) {
    0..=4 => :fine
    5..=7 => :patchy
    else => :overcast
  }
}

// Each night has one bank of cloud, which is as long as its forecast allows.
fn draw_air(edit rng: Rng, forecasts: [Forecast]) -> List<Air> {
  var air = List.filled_by(season_hours, _ => Air.clear(rng.below(2 * noise + 1) - noise))
  for night, forecast in forecasts {
    length =
      forecast.fewest_clouded + rng.below(forecast.most_clouded - forecast.fewest_clouded + 1)
    arrival = dusk(night) + rng.below(dark_hours - length + 1)
    air[arrival..arrival + length].fill(:cloud)
  }

  air
}
