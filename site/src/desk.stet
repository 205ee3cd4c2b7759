// What the player is looking at and trying out. None of it is a move in the game, and only the
// trials are saved.
import ./address
import ./analysis
import ./by_hand
import ./calendar { Night, season_nights }
import ./game
import ./handiwork
import ./orbits { Orbit, Period }
import ./playback
import ./sky { PlanetId }
import ./stars { Star }
import ./trials

const first_trial_period = 40

data Desk { night: Night? = none, planet: PlanetId = 0 }

// Each star has a desk of its own, so nothing that was chosen for one is applied to another.
var desks = Map<Star, Desk>()

live desk = @desks.get(address.star) else Desk {}

// The night that's marked in the calendar: one to book, or a watched one to look at again.
pub live night: Night? = if @desk.night is some(picked) and can_pick(picked) {
  picked
} else {
  first_free_night()
}

// The night whose light curve is drawn.
pub live night_on_show: Night? = if @night is some(marked) and game.season.nights.has(marked) {
  marked
} else {
  game.season.nights.last()
}

// The planet whose notebook is open, and the orbit that's being tried for it.
pub live planet = @desk.planet
pub live findings = analysis.findings[@planet]
pub live orbit = folded_orbit(@planet)

// The orbit in this planet's fold, which has one before any has been tried.
pub fn folded_orbit(planet: PlanetId) -> Orbit {
  tried_orbit(planet) else analysis.findings[planet].opening_orbit(first_trial_period)
}

pub fn tried_orbit(planet: PlanetId) -> Orbit? {
  match try trials.get(planet) {
    :period(period) => analysis.findings[planet].opening_orbit(period)
    :orbit(orbit) => orbit
  }
}

// What the record and the labels say of an orbit, by hand, for the planet whose notebook is open.
pub fn verdict_on(orbit: Orbit) -> by_hand.Verdict {
  by_hand.verdict(playback.record, handiwork.labels, @planet, orbit)
}

pub fn can_pick(night: Night) -> Bool {
  game.season.can_book(night) or game.season.nights.has(night)
}

fn first_free_night() -> Night? {
  for night in 0..season_nights {
    if game.season.can_book(night) { return night }
  }

  none
}

pub fn pick_night(night: Night?) { @desks.get_or_insert(address.star, Desk {}).night = night }

pub fn open_notebook(planet: PlanetId) {
  @desks.get_or_insert(address.star, Desk {}).planet = planet
}

pub fn try_period(period: Period) { trials.set(@planet, :period(period)) }
pub fn try_orbit(orbit: Orbit) { trials.set(@planet, :orbit(orbit)) }
