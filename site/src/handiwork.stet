// The player's work by hand: a label for each dip, and a shortlist for each planet. Unlike a trial,
// any of it that can't be saved gets a warning, and is tried again.
import ./by_hand { Labels, Verdict }
import ./calendar { Hour, Night, dark_hours, dusk }
import ./evidence { Lineup, lineups }
import ./game
import ./jotter { jotter }
import ./notes { Label }
import ./orbits { Orbit }
import ./shortlist { Shortlist }
import ./sky { PlanetId, letter, letters }

live watched_hours = game.season.nights.flat_map(hours_of)

fn hours_of(night: Night) -> List<Hour> {
  List.filled_by(dark_hours, hour => Hour(dusk(night) + hour))
}

live given = jotter<Label>(@watched_hours.map(hour => "{hour}"))
live shortlists = jotter<Shortlist>(letters)

pub live labels = Labels { by_hour: Map.of(@watched_hours, hour => (hour, planets_at(hour))) }

// A label that names a planet that the star doesn't have counts as one that can't be read.
fn planets_at(hour: Hour) -> Lineup {
  label = @given.get("{hour}") else return 0
  if lineups(game.season.planet_count()).has(label.planets) { label.planets } else { 0 }
}

pub fn label_dip(hour: Hour, planets: Lineup) {
  set_label(hour, planets)
  save_again()
}

fn set_label(hour: Hour, planets: Lineup) {
  // So labelling a dip can't lose or change a move.
  claim before Storage.set(_, written, _) { written.starts_with("label/") }

  // Labels are fixed by the announcement.
  claim before Storage.set(_, _, _) { game.has_been_announced returned false }

  if not game.has_been_announced() { @given.set("{hour}", Label { planets }) }
}

pub fn shortlist_for(planet: PlanetId) -> Shortlist {
  @shortlists.get(letter(planet)) else Shortlist()
}

pub fn keep(planet: PlanetId, orbit: Orbit, verdict: Verdict) {
  var list = newest_shortlist(planet)
  if not list.keep(orbit, verdict) { return }
  set_shortlist(planet, list)
  save_again()
}

pub fn drop(planet: PlanetId, orbit: Orbit) {
  var list = newest_shortlist(planet)
  list.drop(orbit)
  set_shortlist(planet, list)
  save_again()
}

// Another tab may have kept an orbit that this one hasn't heard of.
fn newest_shortlist(planet: PlanetId) -> Shortlist {
  @shortlists.read_saved()
  shortlist_for(planet)
}

fn set_shortlist(planet: PlanetId, list: Shortlist) {
  // So keeping an orbit can't lose or change a move.
  claim before Storage.set(_, written, _) { written.starts_with("shortlist/") }

  @shortlists.set(letter(planet), list)
}

pub live has_unsaved = @given.has_unsaved() or @shortlists.has_unsaved()

// This comes after a move or a change, so that it doesn't take the room that those need.
pub fn save_again() {
  save_labels_again()
  save_shortlists_again()
}

// A label that was unsaved at the announcement stays so, since another tab may have made that.
fn save_labels_again() {
  claim before Storage.set(_, written, _) { written.starts_with("label/") }
  claim before Storage.set(_, _, _) { game.has_been_announced returned false }

  if @given.has_unsaved() and not game.has_been_announced() { @given.save_again() }
}

fn save_shortlists_again() {
  claim before Storage.set(_, written, _) { written.starts_with("shortlist/") }

  if @shortlists.has_unsaved() { @shortlists.save_again() }
}
