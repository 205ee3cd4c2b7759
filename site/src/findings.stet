// What the page has on one planet. The charts draw either kind alike, but only an assisted notebook
// comes from a search, so only that can say which orbits stand.
import ./by_hand { Worksheet }
import ./evidence { Clue }
import ./folding
import ./orbits { Orbit, Period }
import ./season { Notebook }

pub type Findings = assisted(Notebook) | by_hand(Worksheet)

pub fn Findings.clues(self) -> [Clue] {
  match self {
    :assisted(notebook) => notebook.clues
    :by_hand(sheet) => sheet.clues
  }
}

// The orbits that the calendar counts. By hand, the real one may not be among them.
pub fn Findings.candidates(self) -> [Orbit] {
  match self {
    :assisted(notebook) => notebook.standing
    :by_hand(sheet) => sheet.fitting
  }
}

pub fn Findings.is_pinned_down(self) -> Bool {
  self is :assisted(notebook) and notebook.standing.size == 1
}

// By hand, the page doesn't say, since marking orbits that weren't tried would be a search.
pub fn Findings.is_standing(self, orbit: Orbit) -> Bool? {
  :assisted(notebook) = self else return none
  folding.objection(notebook.clues, orbit) is none
}

// The orbit that a trial with only a period stands for. Finding the best start would be a search
// too.
pub fn Findings.opening_orbit(self, period: Period) -> Orbit {
  match self {
    :assisted(notebook) => folding.best_fit(notebook, period)
    :by_hand(sheet) => by_hand.through_latest(folding.sightings(sheet.clues), period)
  }
}
