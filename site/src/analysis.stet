// What the page makes of the hours that have been shown. By hand, the views get only what follows
// from the player's own work.
import ./by_hand
import ./dips { dips_in }
import ./findings { Findings }
import ./game
import ./handiwork
import ./playback
import ./score { LabelScore, score_labels }
import ./sky { PlanetId }
import ./vigil

pub live is_by_hand = (game.way is :by_hand or game.is_help_held_back) and not vigil.is_revealed

pub live dips = if @is_by_hand {
  by_hand.labelled_dips(playback.record, handiwork.labels)
} else {
  dips_in(playback.record, game.season.depths())
}

pub live has_unsure_dip = @dips.any(dip => dip.is_unsure())

pub live findings = List.filled_by(game.season.planet_count(), planet => findings_on(planet))

fn findings_on(planet: PlanetId) -> Findings {
  if not @is_by_hand {
    return :assisted(game.season.notebook(planet, playback.shown_until))
  }

  kept = handiwork.shortlist_for(planet).orbits
  :by_hand(by_hand.worksheet(playback.record, handiwork.labels, planet, kept))
}

pub live is_pinned_down = @findings.all(it => it.is_pinned_down())

pub live label_score: LabelScore? = if game.season.is_over() and game.way is :by_hand {
  score_labels(game.season, handiwork.labels)
} else {
  none
}
