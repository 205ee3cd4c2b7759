// The label that the player has given each dip of each star.
import json { Json }
import storage
import ./address
import ./by_hand { Labels }
import ./calendar { Hour, dawn, dusk }
import ./evidence { Lineup, lineups }
import ./game
import ./jotter

const key_prefix = "label/"

// A label that's cleared is saved with no planets, so that other tabs hear of that too.
data Label { planets: Lineup }
Label is Json { is_saved = true }

const no_label = Label { planets: 0 }

var given = jotter.blank<Label>()

live watched_hours = game.season.nights.flat_map(hours_of)

fn hours_of(night: calendar.Night) -> List<Hour> {
  List.filled_by(dawn(night) - dusk(night), hour => Hour(dusk(night) + hour))
}

fn key_for(hour: Hour) -> Text { "{key_prefix}{address.star.code()}/{hour}" }

pub live all = Labels { by_hour: Map.of(@watched_hours, hour => (hour, planets_at(hour))) }

// A label that names a planet that the star doesn't have counts as one that can't be read.
fn planets_at(hour: Hour) -> Lineup {
  label = @given.get(key_for(hour)) else return 0
  if lineups(game.season.planet_count()).has(label.planets) { label.planets } else { 0 }
}

pub live has_unsaved = @watched_hours.any(hour => @given.is_unsaved(key_for(hour), no_label))

pub fn give(hour: Hour, planets: Lineup) {
  set(hour, planets)
  game.save_notes_again()
}

fn set(hour: Hour, planets: Lineup) {
  // So labelling a dip can't lose or change a move.
  claim before Storage.set(_, written, _) { written.starts_with("label/") }

  // Labels are fixed by the announcement.
  claim before Storage.set(_, _, _) { game.has_been_announced returned false }

  if game.has_been_announced() { return }
  @given.set(key_for(hour), Label { planets })
}

// A label that was unsaved at the announcement stays so, since another tab may have made that.
pub fn save_again() {
  claim before Storage.set(_, written, _) { written.starts_with("label/") }
  claim before Storage.set(_, _, _) { game.has_been_announced returned false }

  if not @has_unsaved or game.has_been_announced() { return }
  for hour in @watched_hours { @given.save_again(key_for(hour), no_label) }
}

fn read_saved() {
  for hour in @watched_hours { @given.read_saved(key_for(hour)) }
}

task follow_the_season {
  restart on address.star, @watched_hours

  read_saved()
}

live other_tabs = storage.watch(key_prefix, on.outside_change: read_saved())
