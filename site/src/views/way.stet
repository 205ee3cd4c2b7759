// Which way the star is played: a choice until its first move, and then a reminder and a way out.
import icons { Icon }
import widgets/dialog
import ../address
import ../analysis
import ../game
import ../logbook { Way }
import ../moves

pub view WayOfPlaying() {
  // This takes the focus from a button that goes.
  <div class="row way" tabindex="-1">
    if game.can_choose_way {
      <div class="segmented" role="group" aria-label="Way to play this star">
        for way in Way.all {
          <button aria-pressed={game.way == way} on.click={address.choose_way(way)}>
            {way.label}
          </button>
        }
      </div>
    } else if game.way is :by_hand {
      <span class="badge primary">
        if game.season.is_over() { "Played by hand" } else { "Playing by hand" }
      </span>
    }
    if analysis.is_by_hand and not game.season.is_over() { <AskForHelp key={address.star}/> }
  </div>
}

// The question goes with this view, so a yes can't reach another star, or a season that has ended.
view AskForHelp() {
  var is_asking = false

  task ask {
    run while @is_asking

    is_sure = await dialog.confirm(
      "Ask for help with {address.star.title()}?",
      detail: "The page will name the dips and search the orbits, and your labels will count for nothing. It costs no night, but this season can't go back to being by hand.",
      accept: "Make it assisted",
      decline: "Stay by hand",
      is_destructive: true,
    )
    if is_sure { moves.ask_for_help() }
    @is_asking = false
  }

  <button on.click={@is_asking = true}><Icon name={icons.life_buoy}/>"Ask for help"</button>
}

pub view HelpHeldBack() {
  if game.is_help_held_back and not game.season.is_over() {
    <p class="alert warning held-back" role="status">
      "This browser isn't saving your moves, and a reload would find this star by hand. Help is held "
      "back until it's saved."
    </p>
  }
}
