// The three kinds of note that are saved beside the logbook: trials, labels and shortlists.
import json { Json }
import ./evidence { Lineup }
import ./orbits { Orbit, Period }
import ./shortlist { Shortlist }

// A trial that has only a period follows the best start for it, as new dips come in.
pub type Trial = period(Period) | orbit(Orbit)
pub Trial is Json { is_saved = true }

// A label that's cleared is saved with no planets, so that other tabs hear of that too.
pub data Label { planets: Lineup }
pub Label is Json { is_saved = true }

pub trait Note {
  // How its keys in storage begin.
  prefix() -> Str uses nothing

  // Whether having this is the same as having none.
  is_blank(self) -> Bool uses nothing
}

pub Trial is Note {
  fn prefix() -> Str { "trial/" }
  fn is_blank(self) -> Bool { false }
}

pub Label is Note {
  fn prefix() -> Str { "label/" }
  fn is_blank(self) -> Bool { @planets == 0 }
}

pub Shortlist is Note {
  fn prefix() -> Str { "shortlist/" }
  fn is_blank(self) -> Bool { @orbits.is_empty() }
}
