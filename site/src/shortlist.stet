// The orbits that the player has kept for one planet, in the order that they were kept.
import json { Json }
import ./by_hand { Verdict }
import ./orbits { Orbit }

pub const most_kept = 12

pub type Shortlist { pub readonly orbits: List<Orbit> }
  claim @orbits.size <= 12
  // allow(slow-guard): a shortlist that the page saved has at most twelve orbits.
  claim every later in 0..@orbits.size {
    every earlier in 0..later { @orbits[earlier] != @orbits[later] }
  }

pub Shortlist is Json { is_saved = true }

pub fn Shortlist.new() -> Shortlist { Shortlist { orbits: [] } }

pub type Refusal = already_kept | crossed_off | full

// Why this orbit can't be kept, if it can't.
pub fn Shortlist.refusal(self, orbit: Orbit, verdict: Verdict) -> Refusal? {
  if @orbits.has(orbit) { return :already_kept }
  if verdict is :crossed_off(_) { return :crossed_off }
  if @orbits.size == most_kept { return :full }
  none
}

pub fn Shortlist.keep(edit self, orbit: Orbit, verdict: Verdict) -> Bool {
  claim result
    == (verdict is not :crossed_off(_) and old @orbits.size < 12 and not old @orbits.has(orbit))
  claim @orbits == old @orbits + (if result { [orbit] } else { [] })

  if @refusal(orbit, verdict) is not none { return false }
  @orbits.push(orbit)
  true
}

pub fn Shortlist.drop(edit self, orbit: Orbit) {
  claim @orbits == old @orbits.filter(kept => kept != orbit)

  @orbits = @orbits.filter(kept => kept != orbit)
}
