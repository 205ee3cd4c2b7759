// A night is saved whole as soon as it's booked, and then shown an hour at a time.
import ./address
import ./calendar { Hour, Night, dawn, dusk }
import ./game
import ./stars { Star }

const time_for_each_hour = 180ms
pub const time_for_a_dip = 700ms

data Progress { star: Star, until: Hour }

var progress: Progress? = none

pub live is_watching = @progress?.star == address.star

pub live shown_until: Hour = if @progress is some(progress) and progress.star == address.star {
  progress.until
} else {
  game.season.now()
}

// The hours that have been shown, which are all that the views may know of.
pub live record = game.season.record(@shown_until)

pub action show(night: Night) {
  restart if running

  star = address.star
  for hour in dusk(night)..=dawn(night) {
    @progress = Progress { star, until: hour }
    is_dip = @record.any(seen => seen.hour + 1 == hour and seen.has_dip())
    await sleep(if is_dip { time_for_a_dip } else { time_for_each_hour })
  }

  @progress = none
}

pub fn cut_short() {
  show.stop()
  @progress = none
}
