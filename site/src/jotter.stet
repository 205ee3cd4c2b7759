// Keeps one kind of note. Each is saved under a key of its own, such as "label/orion-77/6", so one
// that can't be saved or read costs no other.
import json { Json }
import storage
import ./address
import ./notes { Note }

// `names` are those of the notes that the star on the screen can have, such as "6" in that key.
pub helper jotter<T: Note + Json + Copy + Equal + Owned>(names: [Text]) {
  // Both are by key, for every star that this tab has shown. `notes` is ahead of what was last seen
  // in storage wherever a save has failed.
  var notes = Map<Text, T>(), last_saved = Map<Text, T>()

  fn key_for(name: Str) -> Text { "{T.prefix()}{address.star.code()}/{name}" }

  pub fn get(name: Str) -> T? { @notes.get(key_for(name)) }

  pub fn set(name: Str, note: T) {
    key = key_for(name)
    @notes[key] = note
    if Storage.set(:local, key, json.encode(note)) {
      @last_saved[key] = note
    } else if stored<T>(key) is some(earlier) {
      // Another tab may have saved this unheard, and it mustn't pass for a later note than ours.
      @last_saved[key] = earlier
    } else {
      _ = @last_saved.swap_remove(key)
    }
  }

  // This note, if a reload would change it.
  fn unsaved(name: Str) -> T? {
    note = try get(name)
    saved = @last_saved.get(key_for(name))
    is_same = if saved is none { note.is_blank() } else { note == saved }
    if is_same { none } else { note }
  }

  pub fn has_unsaved() -> Bool { names.any(name => unsaved(name) is not none) }

  // Tries again with the notes that aren't saved, unless another tab has saved later ones.
  pub fn save_again() {
    read_saved()
    for name in names {
      if unsaved(name) is some(note) { set(name, note) }
    }
  }

  // Takes in the notes that have been saved since this tab last looked.
  pub fn read_saved() {
    for name in names {
      key = key_for(name)
      note = stored<T>(key) else continue
      if @last_saved.get(key) == note { continue }
      @last_saved[key] = note
      @notes[key] = note
    }
  }

  task follow_the_star {
    restart on address.star, names

    read_saved()
  }

  // Nothing reads this. It only has to exist, to hear of what other tabs save.
  live other_tabs = storage.watch(T.prefix(), on.outside_change: read_saved())
}

fn stored<T: Json + Owned>(key: Str) -> T? { json.try_decode<T>(try Storage.get(:local, key)) }
