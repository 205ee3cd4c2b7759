// The orbit that's being tried for each planet of each star. Each is saved under a key of its own,
// so one that can't be saved or read costs no other, and none of them is ever in the logbook.
import json { Json }
import storage
import ./game
import ./orbits { Orbit, Period }
import ./sky { PlanetId, letter, most_planets }

const key_prefix = "trial/"

// A trial that has only a period follows the best start for it, as new dips come in.
pub type Trial = period(Period) | orbit(Orbit)
pub Trial is Json { is_saved = true }

// Both are by key. `tried` is ahead of what was last seen in storage wherever a save has failed.
var tried = Map<Text, Trial>()
var last_saved = Map<Text, Trial>()

fn key_for(planet: PlanetId) -> Text { "{key_prefix}{game.star.code()}/{letter(planet)}" }

pub fn get(planet: PlanetId) -> Trial? { @tried.get(key_for(planet)) }

pub fn set(planet: PlanetId, trial: Trial) {
  // So trying an orbit can't lose or change a move.
  claim before Storage.set(_, written, _) { written.starts_with("trial/") }

  key = key_for(planet)
  @tried[key] = trial
  if Storage.set(:local, key, json.encode(trial)) { @last_saved[key] = trial }
}

// Takes in each of this star's trials that has been saved since this tab last looked.
fn read_saved() {
  for planet in 0..most_planets {
    key = key_for(planet)
    trial = json.try_decode<Trial>(Storage.get(:local, key) else continue) else continue
    if @last_saved.get(key) == trial { continue }
    @last_saved[key] = trial
    @tried[key] = trial
  }
}

task follow_the_star {
  restart on game.star

  read_saved()
}

live other_tabs = storage.watch(key_prefix, on.outside_change: read_saved())
