// The game that's on the screen. The address names its star, and the logbook holds its moves.
import json
import router
import storage
import ./by_hand
import ./calendar { Hour, Night, dawn, dusk }
import ./dips { dips_in }
import ./labels
import ./logbook { Logbook, Move, Way }
import ./score { LabelScore, Score, score_labels, score_of }
import ./shortlists
import ./stars { Star }

const logbook_key = "logbook"
const time_for_each_hour = 180ms
const time_for_a_dip = 700ms
const glide_ms = 2000.0

// This one shows a dip on its first night, so that a newcomer has something to go on.
const first_star = Star { constellation: :taurus, number: 26 }

live saved = storage.slot(logbook_key, Logbook {}, from_text: Logbook.from_saved)

pub live logbook = @saved.value
pub live listed = @logbook.listed()
pub live is_removed = @logbook.is_removed(@star)
pub live has_unsaved_moves = @saved.has_failed
pub live is_logbook_unreadable = @saved.is_unreadable

// This slot is never changed, so it has what's really stored even while `saved` is ahead of that.
// It's left as text until then, since a long logbook is slow to read.
live stored = storage.slot(logbook_key, "", from_text: as_it_is)

fn as_it_is(text: Str) -> Text? { text }

live after_a_reload = if @has_unsaved_moves {
  Logbook.from_saved(@stored.value) else Logbook {}
} else {
  @logbook
}

var stored_at_opening = @stored.value
var stored_before_failing = ""

// Once a save has failed, `saved` won't write over any text but the one that it failed on. Nor will
// it write over what a later release has saved since this tab was opened.
pub live needs_a_reload =
  @has_unsaved_moves and (@stored.value != @stored_before_failing or @is_from_a_later_release)

live is_from_a_later_release =
  @stored.value != @stored_at_opening and not is_wholly_readable(@stored.value)

fn is_wholly_readable(text: Str) -> Bool {
  _ = json.decode_saved<Logbook>(text) catch _ { return false }
  true
}

fn change_logbook<R: Owned>(make_change: pure fn(edit Logbook) -> R) -> R {
  had_failed = @has_unsaved_moves
  outcome = @saved.change(make_change)

  // A frozen tab may not have heard of another's save.
  @stored.read_again()
  if not had_failed { @stored_before_failing = @stored.value }
  outcome
}

// This is read once, so that playing another star in another tab doesn't change this one.
var star_at_opening = @listed.first()?.star else first_star

live name_in_address = router.query("star") else ""
live star_in_address = Star.from_code(@name_in_address)

pub live star = @star_in_address else @star_at_opening

live way_in_address: Way = if (router.query("by") else "").lower_ascii() == "hand" {
  :by_hand
} else {
  :assisted
}

pub live way = @logbook.way(@star, @way_in_address)
pub live can_choose_way = not @logbook.has_played(@star) and not @after_a_reload.has_played(@star)

// No help is shown while a reload would find the season by hand.
pub live is_help_held_back =
  @way is :assisted and @after_a_reload.way(@star, @way_in_address) is :by_hand

// A choice is no move, so until there is one it's kept in the address.
pub fn choose_way(chosen: Way) {
  match chosen {
    :assisted => router.replace("?star={@star.code()}")
    :by_hand => router.replace("?star={@star.code()}&by=hand")
  }
}

// A name that the address had and the catalog hasn't, for as long as the player is to be told of
// it.
pub var unknown_name: Text? = none

// An address that names no star is given this one, so that a reload or Back comes to it again.
task name_the_star {
  run while @star_in_address is none

  if not @name_in_address.is_empty() { @unknown_name = @name_in_address }
  choose_way(@way_in_address)
}

pub fn forget_unknown_name() { @unknown_name = none }

task forget_on_leaving {
  run while @star != @star_at_opening

  forget_unknown_name()
}

// The views get no sight of the sky, except through the season.
live puzzle = @star.puzzle()

pub live season = @logbook.season(@star, @puzzle.sky)

// Even this count depends on the sky, so it's held back until the announcement.
pub live robot_nights: Size? = if @season.is_over() { @puzzle.solution.size } else { none }

pub live score: Score? = @robot_nights.map(nights => score_of(@season, nights))

pub live label_score: LabelScore? = if @season.is_over() and @way is :by_hand {
  score_labels(@season, labels.all)
} else {
  none
}

// This counts another tab's announcement, even if this one hasn't taken it in.
pub fn has_been_announced() -> Bool {
  if @season.is_over() { return true }
  newest = Logbook.from_saved(Storage.get(:local, logbook_key) else return false) else return false
  newest.season(@star, @puzzle.sky).is_over()
}

// This star's labels and shortlists. Those that couldn't be saved are tried again after a move or a
// change to any of them, so that they don't take the room that it needs.
pub live has_unsaved_notes = labels.has_unsaved or shortlists.has_unsaved

pub fn save_notes_again() {
  labels.save_again()
  shortlists.save_again()
}

// A night is saved whole as soon as it's booked, and then shown an hour at a time.
data Playback { star: Star, until: Hour }

var playback: Playback? = none

pub live is_watching = @playback?.star == @star

pub live shown_until: Hour = if @playback is some(playback) and playback.star == @star {
  playback.until
} else {
  @season.now()
}

pub live record = @season.record(@shown_until)

// While this is true, the views get only what follows from the player's own work.
pub live is_by_hand = (@way is :by_hand or @is_help_held_back) and not @is_revealed

pub live dips = if @is_by_hand {
  by_hand.labelled_dips(@record, labels.all)
} else {
  dips_in(@record, @season.depths())
}

// Some dip fits either of two planets.
pub live has_unsure_dip = @dips.any(dip => dip.suspects.size > 1)

pub live notebooks = List.filled_by(@season.planet_count(), planet => if @is_by_hand {
  by_hand.notebook(@record, labels.all, planet, shortlists.get(planet).orbits)
} else {
  @season.notebook(planet, @shown_until)
})

pub live is_pinned_down =
  not @is_by_hand and @notebooks.all(notebook => notebook.standing.size == 1)

// After the announcement, time runs on to the last of the crossings. `clock` is the hour that it
// has reached, with a fraction.
data Vigil { star: Star, hour: F64 }

var vigil: Vigil? = none

live crossings = @season.outcomes().map(outcome => outcome.actual).sorted()

// The star whose verdict is being held back, even if the player has gone on to another.
pub live star_in_suspense = @vigil?.star

pub live is_revealed = @season.is_over() and @star_in_suspense != @star

pub live clock = if @vigil is some(vigil) and vigil.star == @star {
  vigil.hour
} else {
  F64(@crossings.last() else @season.now())
}

fn play(move: Move) -> Bool {
  (watched, sky, chosen) = (@star, @puzzle.sky, @way_in_address)
  change_logbook(it => it.play(watched, sky, move, chosen: chosen))
}

pub fn ask_for_help() {
  (asked_for, sky, chosen) = (@star, @puzzle.sky, @way_in_address)
  _ = change_logbook(it => it.ask_for_help(asked_for, sky, chosen))
  save_notes_again()
}

pub fn remove_from_logbook(removed: Star) { change_logbook(it => it.remove(removed)) }
pub fn put_back_in_logbook(removed: Star) { change_logbook(it => it.put_back(removed)) }

pub action watch(night: Night) {
  restart if running

  @playback = none
  if not play(:book(night)) { return }
  save_notes_again()
  watched = @star
  for hour in dusk(night)..=dawn(night) {
    @playback = Playback { star: watched, until: hour }
    is_dip = @dips.any(dip => dip.hour + 1 == hour)
    await sleep(if is_dip { time_for_a_dip } else { time_for_each_hour })
  }

  @playback = none
}

pub action announce(hours: List<Hour>) {
  restart if running

  @vigil = none

  // Here the notes go first, since no label is saved after an announcement.
  save_notes_again()
  if not play(:announce(hours)) { return }
  (watched, stops) = (@star, @crossings)
  var from = @season.now()
  @vigil = Vigil { star: watched, hour: F64(from) }
  Window.focus("finale")
  for stop in stops {
    await glide(watched, from, stop)
    await sleep(time_for_a_dip)
    from = stop
  }

  @vigil = none
}

// Runs the clock from one hour to another, starting and stopping gently.
fn glide(watched: Star, from: Hour, to: Hour) {
  began = await Window.next_frame()
  is_instant = from == to or Window.matches_media("(prefers-reduced-motion: reduce)")
  var share = if is_instant { 1.0 } else { 0.0 }
  while share < 1.0 {
    eased = share * share * (3.0 - 2.0 * share)
    @vigil = Vigil { star: watched, hour: F64(from) + F64(to - from) * eased }
    share = (await Window.next_frame() - began) / glide_ms
  }

  @vigil = Vigil { star: watched, hour: F64(to) }
}
