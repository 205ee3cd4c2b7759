// The finale's clock. After the announcement, time runs on to the last of the crossings, and the
// verdict waits for it.
import ./address
import ./calendar { Hour }
import ./game
import ./playback { time_for_a_dip }
import ./stars { Star }

const glide_ms = 2000.0

data Progress { star: Star, hour: F64 }

var progress: Progress? = none

live crossings = game.season.outcomes().map(outcome => outcome.actual).sorted()

// The star whose verdict is being held back, even if the player has gone on to another.
pub live star_in_suspense = @progress?.star

pub live is_revealed = game.season.is_over() and @star_in_suspense != address.star

// The hour that time has reached, with a fraction.
pub live clock = if @progress is some(progress) and progress.star == address.star {
  progress.hour
} else {
  F64(@crossings.last() else game.season.now())
}

pub action begin() {
  restart if running

  (star, stops) = (address.star, @crossings)
  var from = game.season.now()
  @progress = Progress { star, hour: F64(from) }
  Window.focus("finale")
  for stop in stops {
    await glide(star, from, stop)
    await sleep(time_for_a_dip)
    from = stop
  }

  @progress = none
}

pub fn cut_short() {
  begin.stop()
  @progress = none
}

// Runs the clock from one hour to another, starting and stopping gently.
fn glide(star: Star, from: Hour, to: Hour) {
  began = await Window.next_frame()
  is_instant = from == to or Window.matches_media("(prefers-reduced-motion: reduce)")
  var share = if is_instant { 1.0 } else { 0.0 }
  while share < 1.0 {
    eased = share * share * (3.0 - 2.0 * share)
    @progress = Progress { star, hour: F64(from) + F64(to - from) * eased }
    share = (await Window.next_frame() - began) / glide_ms
  }

  @progress = Progress { star, hour: F64(to) }
}
