// The player's three moves, with what the page does before and after each.
import ./calendar { Hour, Night }
import ./game
import ./handiwork
import ./playback
import ./vigil

pub fn watch(night: Night) {
  playback.cut_short()
  if not game.play(:book(night)) { return }
  handiwork.save_again()
  playback.show(night)
}

pub fn announce(hours: List<Hour>) {
  vigil.cut_short()

  // Here the handiwork goes first, since no label is saved after an announcement.
  handiwork.save_again()
  if game.play(:announce(hours)) { vigil.begin() }
}

pub fn ask_for_help() {
  game.ask_for_help()
  handiwork.save_again()
}
