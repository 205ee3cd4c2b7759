// The game that's on the screen. The address names its star, and the logbook holds its moves.
import router
import storage
import ./calendar { Hour, Night, dawn, dusk }
import ./dips { dips_in }
import ./logbook { Logbook, Move }
import ./stars { Star }

const time_for_each_hour = 180ms
const time_for_a_dip = 700ms

// This one shows a dip on its first night, so that a newcomer has something to go on.
const first_star = Star { constellation: :taurus, number: 26 }

live saved = storage.slot("logbook", Logbook {})

pub live star = Star.from_code(router.query("star") else "") else first_star

pub live puzzle = @star.puzzle()
pub live season = @saved.value.season(@star, @puzzle.sky)

// A night is saved whole as soon as it's booked, and then shown an hour at a time.
data Playback { star: Star, until: Hour }

var playback: Playback? = none

pub live is_watching = @playback?.star == @star

pub live shown_until: Hour = if @playback is some(playback) and playback.star == @star {
  playback.until
} else {
  @season.now()
}

pub live record = @season.record(@shown_until)

pub live dips = dips_in(@record, @season.depths())
pub live notebooks =
  List.filled_by(@season.planet_count(), planet => @season.notebook(planet, @shown_until))

fn play(move: Move) -> Bool {
  (watched, sky) = (@star, @puzzle.sky)
  @saved.change(it => it.play(watched, sky, move))
}

pub action watch(night: Night) {
  restart if running

  if not play(:book(night)) { return }
  watched = @star
  for hour in dusk(night)..=dawn(night) {
    @playback = Playback { star: watched, until: hour }
    is_dip = @dips.any(dip => dip.hour + 1 == hour)
    await sleep(if is_dip { time_for_a_dip } else { time_for_each_hour })
  }

  @playback = none
}
