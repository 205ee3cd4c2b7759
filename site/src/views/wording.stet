// The words that are all that differs, where both ways of playing show the same thing.
import ../analysis

pub data Wording {
  chance_key: Text,
  dip_key: Text,
  sighting: Text,
  advice_after_a_dip: Text,
  empty_hour: Text,
}

const assisted = Wording {
  chance_key: "Wider is likelier to cross",
  dip_key: "Seen dip",
  sighting: "sure",
  advice_after_a_dip: "Watch a night on which the standing orbits disagree.",
  empty_hour: "Try a standing orbit in the fold, and its hour is filled in here.",
}

const by_hand = Wording {
  chance_key: "Wider is on more kept orbits",
  dip_key: "Labelled dip",
  sighting: "labelled",
  advice_after_a_dip: "Label the dips, keep orbits that fit, and watch where they disagree.",
  empty_hour: "Try an orbit that fits, and its hour is filled in here.",
}

pub live current = if analysis.is_by_hand { by_hand } else { assisted }
