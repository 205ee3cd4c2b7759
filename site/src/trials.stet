// The orbit that's being tried for each planet of each star.
import json { Json }
import storage
import ./address
import ./jotter
import ./orbits { Orbit, Period }
import ./sky { PlanetId, letter, most_planets }

const key_prefix = "trial/"

// A trial that has only a period follows the best start for it, as new dips come in.
pub type Trial = period(Period) | orbit(Orbit)
pub Trial is Json { is_saved = true }

var tried = jotter.blank<Trial>()

fn key_for(planet: PlanetId) -> Text { "{key_prefix}{address.star.code()}/{letter(planet)}" }

pub fn get(planet: PlanetId) -> Trial? { @tried.get(key_for(planet)) }

pub fn set(planet: PlanetId, trial: Trial) {
  // So trying an orbit can't lose or change a move.
  claim before Storage.set(_, written, _) { written.starts_with("trial/") }

  @tried.set(key_for(planet), trial)
}

fn read_saved() {
  for planet in 0..most_planets { @tried.read_saved(key_for(planet)) }
}

task follow_the_star {
  restart on address.star

  read_saved()
}

live other_tabs = storage.watch(key_prefix, on.outside_change: read_saved())
