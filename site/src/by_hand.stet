// A season that's worked out by hand. Nothing here is told how deep the planets are, or is given an
// orbit that the player didn't choose, so it can't say whose a dip is, or search.
import ./calendar { Hour, season_hours }
import ./dips { Dip }
import ./evidence { Clue, Lineup, Sign, includes }
import ./orbits { Orbit, Period }
import ./sky { Observation, PlanetId, Sky }

// The planets that the player has put each dip down to. With none, it's unlabelled.
pub data Labels { by_hour: Map<Hour, Lineup> = Map() }

pub fn Labels.at(self, hour: Hour) -> Lineup { @by_hour.get(hour) else 0 }

pub spec fn is_dip(seen: Observation) -> Bool { seen.reading is :clear(dimming) and dimming > 12 }

pub spec fn is_steady(seen: Observation) -> Bool {
  seen.reading is :clear(dimming) and dimming <= 12
}

// Each dip is put down to just the planets on its label.
pub fn labelled_dips(record: [Observation], labels: Labels) -> List<Dip> {
  claim every dip in result {
    dip.dimming > 12 and record.has(Observation { hour: dip.hour, reading: :clear(dip.dimming) })
  }

  claim every seen in record { not is_dip(seen) or result.any(dip => dip.hour == seen.hour) }
  claim every dip in result { dip.ascription == :by_label(labels.at(dip.hour)) }
  claim every dip in result {
    if labels.at(dip.hour) == 0 {
      dip.put_down_to().is_empty()
    } else {
      dip.put_down_to() == [labels.at(dip.hour)]
    }
  }

  record.filter_map(seen => {
    dimming = try seen.dip()
    Dip { hour: seen.hour, dimming, ascription: :by_label(labels.at(seen.hour)) }
  })
}

fn sign_of(seen: Observation, labels: Labels, planet: PlanetId) -> Sign {
  if seen.reading is :clouded { return :clouded }
  if not seen.has_dip() { return :absent }
  label = labels.at(seen.hour)
  if label == 0 { return :unlabelled }
  if includes(label, planet) { :crossed } else { :absent }
}

fn clue_from(seen: Observation, labels: Labels, planet: PlanetId) -> Clue {
  Clue { hour: seen.hour, reading: seen.reading, sign: sign_of(seen, labels, planet) }
}

// The orbit misses a dip that has this planet on its label, or crosses at one that has only others.
pub spec fn defies_label(
  seen: Observation,
  labels: Labels,
  planet: PlanetId,
  orbit: Orbit,
) -> Bool {
  is_dip(seen)
    and labels.at(seen.hour) != 0
    and includes(labels.at(seen.hour), planet) != orbit.crosses_at(seen.hour)
}

pub spec fn crosses_unseen(seen: Observation, orbit: Orbit) -> Bool {
  is_steady(seen) and orbit.crosses_at(seen.hour)
}

// Each but the last has the earliest hour that's against the orbit in that way.
pub type Verdict = crossed_off(Hour) | misfit(Hour) | fits

pub fn verdict(record: [Observation], labels: Labels, planet: PlanetId, orbit: Orbit) -> Verdict {
  spec unseen = record.first_where(seen => crosses_unseen(seen, orbit))
  spec defied = record.first_where(seen => defies_label(seen, labels, planet, orbit))
  claim if unseen is some(seen) { result == :crossed_off(seen.hour) }
  claim if unseen is none and defied is some(seen) { result == :misfit(seen.hour) }
  claim if unseen is none and defied is none { result is :fits }

  steady = record.first_where(seen => seen.is_clear_without_dip() and orbit.crosses_at(seen.hour))
  if steady is some(seen) { return :crossed_off(seen.hour) }
  against = record.first_where(seen => clue_from(seen, labels, planet).contradicts(orbit))
  if against is some(seen) { :misfit(seen.hour) } else { :fits }
}

// An orbit that's crossed off under some labels is crossed off, by the same hour, under none.
pub proof fn no_label_crosses_off(
  record: [Observation],
  labels: Labels,
  planet: PlanetId,
  orbit: Orbit,
) {
  claim if verdict(record, labels, planet, orbit) is :crossed_off(hour) {
    verdict(record, Labels {}, planet, orbit) == :crossed_off(hour)
  }
}

// However wrong the labels are, and whichever planet it's tried for.
pub proof fn truth_is_never_crossed_off(
  sky: Sky,
  record: [Observation],
  labels: Labels,
  real: PlanetId,
  tried_for: PlanetId,
) {
  require real < sky.planets.size
  require every seen in record { seen.hour < season_hours and seen == sky.observe(seen.hour) }
  claim verdict(record, labels, tried_for, sky.planets[real].orbit) is not :crossed_off(_)
}

// The player's work on one planet. `fitting` has the kept orbits that fit, which is no proof of
// any.
pub data Worksheet { clues: List<Clue>, kept: List<Orbit>, fitting: List<Orbit> }

pub fn worksheet(
  record: [Observation],
  labels: Labels,
  planet: PlanetId,
  kept: [Orbit],
) -> Worksheet {
  claim result.kept == kept
  claim result.fitting == kept.filter(orbit => verdict(record, labels, planet, orbit) is :fits)
  claim every orbit: Orbit {
    result.clues.any(clue => clue.contradicts(orbit))
      == (verdict(record, labels, planet, orbit) is not :fits)
  }

  claim result.clues.size == record.size and every i, seen in record {
    clue = result.clues[i]
    clue.hour == seen.hour
      and (clue.sign is :crossed) == (is_dip(seen) and includes(labels.at(seen.hour), planet))
      and (clue.sign is :unlabelled) == (is_dip(seen) and labels.at(seen.hour) == 0)
      and (clue.sign is :clouded) == (seen.reading is :clouded)
      and clue.sign is not :unsure
  }

  Worksheet {
    clues: record.map(seen => clue_from(seen, labels, planet)),
    kept,
    fitting: kept.filter(orbit => verdict(record, labels, planet, orbit) is :fits),
  }
}

// Only a dip's depth could say whose it is, and no verdict or mark depends on that.
pub proof fn depths_give_nothing_away(
  one: [Observation],
  other: [Observation],
  labels: Labels,
  planet: PlanetId,
  orbit: Orbit,
) {
  require one.size == other.size and every i, seen in one {
    seen.hour == other[i].hour
      and is_dip(seen) == is_dip(other[i])
      and is_steady(seen) == is_steady(other[i])
  }

  claim verdict(one, labels, planet, orbit) == verdict(other, labels, planet, orbit)
  claim every i, clue in worksheet(one, labels, planet, []).clues {
    clue.sign == worksheet(other, labels, planet, []).clues[i].sign
  }
}

// The orbit that a trial with only a period stands for.
pub fn through_latest(labelled: [Hour], period: Period) -> Orbit {
  claim result.period == period
  claim if labelled.last() is some(latest) { result.crosses_at(latest) } else { result.start == 0 }

  Orbit.through(labelled.last() else 0, period)
}
