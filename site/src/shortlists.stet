// The shortlist for each planet of each star.
import storage
import ./address
import ./by_hand { Verdict }
import ./game
import ./jotter
import ./orbits { Orbit }
import ./shortlist { Shortlist }
import ./sky { PlanetId, letter, most_planets }

const key_prefix = "shortlist/"

var lists = jotter.blank<Shortlist>()

fn key_for(planet: PlanetId) -> Text { "{key_prefix}{address.star.code()}/{letter(planet)}" }

pub fn get(planet: PlanetId) -> Shortlist { @lists.get(key_for(planet)) else Shortlist() }

live keys = List.filled_by(most_planets, planet => key_for(planet))

pub live has_unsaved = @keys.any(key => @lists.is_unsaved(key, Shortlist()))

pub fn keep(planet: PlanetId, orbit: Orbit, verdict: Verdict) {
  var list = newest(planet)
  if not list.keep(orbit, verdict) { return }
  set(planet, list)
  game.save_notes_again()
}

pub fn drop(planet: PlanetId, orbit: Orbit) {
  var list = newest(planet)
  list.drop(orbit)
  set(planet, list)
  game.save_notes_again()
}

// Another tab may have kept an orbit that this one hasn't heard of.
fn newest(planet: PlanetId) -> Shortlist {
  read_saved()
  get(planet)
}

fn set(planet: PlanetId, list: Shortlist) {
  // So keeping an orbit can't lose or change a move.
  claim before Storage.set(_, written, _) { written.starts_with("shortlist/") }

  @lists.set(key_for(planet), list)
}

pub fn save_again() {
  claim before Storage.set(_, written, _) { written.starts_with("shortlist/") }

  if not @has_unsaved { return }
  for key in @keys { @lists.save_again(key, Shortlist()) }
}

fn read_saved() {
  for key in @keys { @lists.read_saved(key) }
}

task follow_the_star {
  restart on address.star

  read_saved()
}

live other_tabs = storage.watch(key_prefix, on.outside_change: read_saved())
