// Working notes, such as trials. Each is saved under a key of its own, so one that can't be saved
// or read costs no other, and none of them is ever in the logbook.
import json { Json }

// Both are by key. `notes` is ahead of what was last seen in storage wherever a save has failed.
pub type Jotter<T> { notes: Map<Text, T>, last_saved: Map<Text, T> }

pub fn blank<T>() -> Jotter<T> { Jotter { notes: Map(), last_saved: Map() } }

pub fn Jotter.get(self, key: Str) -> read T? { @notes.get(key) }

pub fn Jotter.set<T: Json + Copy + Owned>(edit self, key: Str, note: T) {
  @notes[key] = note
  if Storage.set(:local, key, json.encode(note)) {
    @last_saved[key] = note
  } else if stored<T>(key) is some(earlier) {
    // Another tab may have saved this unheard, and it mustn't pass for a later note than ours.
    @last_saved[key] = earlier
  } else {
    _ = @last_saved.swap_remove(key)
  }
}

// Whether a reload would change this note. Having none is the same as having `empty`.
pub fn Jotter.is_unsaved<T: Copy + Equal>(self, key: Str, empty: T) -> Bool {
  (@notes.get(key) else empty) != (@last_saved.get(key) else empty)
}

// Tries again with a note that isn't saved, unless another tab has saved a later one.
pub fn Jotter.save_again<T: Json + Copy + Equal + Owned>(edit self, key: Str, empty: T) {
  @read_saved(key)
  if @is_unsaved(key, empty) { @set(key, @notes.get(key) else empty) }
}

// Takes in this note if it has been saved since this tab last looked.
pub fn Jotter.read_saved<T: Json + Copy + Equal + Owned>(edit self, key: Str) {
  note = stored<T>(key) else return
  if @last_saved.get(key) == note { return }
  @last_saved[key] = note
  @notes[key] = note
}

fn stored<T: Json + Owned>(key: Str) -> T? { json.try_decode<T>(try Storage.get(:local, key)) }
