// Skies for tests to share.
import ./calendar { season_hours, season_nights }
import ./orbits { Orbit, Period }
import ./sky { Air, Depth, Forecast, Planet, Sky }

pub fn planet(depth: Depth, period: Period, start: Int) -> Planet {
  Planet { depth, orbit: Orbit { period, start } }
}

// A sky with no noise, and with cloud in just these hours.
pub fn steady_sky(planets: List<Planet>, clouded: List<Int> = []) -> Sky {
  Sky {
    planets,
    forecasts: List.filled(season_nights, Forecast.fine),
    air: List.filled_by(season_hours, hour => if clouded.has(hour) {
      Air.cloud
    } else {
      Air.clear(0)
    }),
  }
}
