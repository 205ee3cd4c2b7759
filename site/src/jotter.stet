// Working notes, such as trials. Each is saved under a key of its own, so one that can't be saved
// or read costs no other, and none of them is ever in the logbook.
import json { Json }

// Both are by key. `notes` is ahead of what was last seen in storage wherever a save has failed.
pub type Jotter<T> { notes: Map<Text, T>, last_saved: Map<Text, T> }

pub fn blank<T>() -> Jotter<T> { Jotter { notes: Map(), last_saved: Map() } }

pub fn Jotter.get(self, key: Str) -> read T? { @notes.get(key) }

pub fn Jotter.set<T: Json + Copy + Owned>(edit self, key: Str, note: T) {
  @notes[key] = note
  if Storage.set(:local, key, json.encode(note)) { @last_saved[key] = note }
}

// Takes in this note if it has been saved since this tab last looked.
pub fn Jotter.read_saved<T: Json + Copy + Equal + Owned>(edit self, key: Str) {
  note = json.try_decode<T>(Storage.get(:local, key) else return) else return
  if @last_saved.get(key) == note { return }
  @last_saved[key] = note
  @notes[key] = note
}
