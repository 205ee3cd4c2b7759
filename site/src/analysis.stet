// What the page makes of the hours that have been shown. By hand, the views get only what follows
// from the player's own work.
import ./by_hand
import ./dips { dips_in }
import ./game
import ./handiwork
import ./playback
import ./score { LabelScore, score_labels }
import ./vigil

pub live is_by_hand = (game.way is :by_hand or game.is_help_held_back) and not vigil.is_revealed

pub live dips = if @is_by_hand {
  by_hand.labelled_dips(playback.record, handiwork.labels)
} else {
  dips_in(playback.record, game.season.depths())
}

pub live has_unsure_dip = @dips.any(dip => dip.is_unsure())

pub live notebooks = List.filled_by(game.season.planet_count(), planet => if @is_by_hand {
  by_hand.notebook(
    playback.record,
    handiwork.labels,
    planet,
    handiwork.shortlist_for(planet).orbits,
  )
} else {
  game.season.notebook(planet, playback.shown_until)
})

pub live is_pinned_down =
  not @is_by_hand and @notebooks.all(notebook => notebook.standing.size == 1)

pub live label_score: LabelScore? = if game.season.is_over() and game.way is :by_hand {
  score_labels(game.season, handiwork.labels)
} else {
  none
}
