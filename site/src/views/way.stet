// Which way the star is played: a choice until its first move, and then a reminder.
import ../game
import ../logbook { Way }

pub view WayOfPlaying() {
  if game.can_choose_way {
    <div class="segmented" role="group" aria-label="Way to play this star">
      for way in Way.all {
        <button aria-pressed={game.way == way} on.click={game.choose_way(way)}>{way.label}</button>
      }
    </div>
  } else if game.way is :by_hand {
    <span class="badge primary">"Playing by hand"</span>
  }
}
