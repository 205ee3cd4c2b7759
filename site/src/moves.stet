// The player's three moves, with what the page does before and after each.
import ./calendar { Hour, Night }
import ./game
import ./playback
import ./vigil

pub fn watch(night: Night) {
  playback.cut_short()
  if not game.play(:book(night)) { return }
  game.save_notes_again()
  playback.show(night)
}

pub fn announce(hours: List<Hour>) {
  vigil.cut_short()

  // Here the notes go first, since no label is saved after an announcement.
  game.save_notes_again()
  if game.play(:announce(hours)) { vigil.begin() }
}

pub fn ask_for_help() {
  game.ask_for_help()
  game.save_notes_again()
}
