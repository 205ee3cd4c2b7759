import site
import widgets/tooltips
import ./game
import ./season { telescope_nights }
import ./views/almanac { Almanac }
import ./views/depths { Depths }
import ./views/finale { Finale }
import ./views/tonight { Tonight }
import ./views/workbench { Workbench }

const config = site.Config { base: "./" }

view Page() {
  <div class="observatory dark">
    <Masthead/>
    <main>
      if game.season.is_over() { <Finale/> }
      <Tonight/>
      <Depths/>
      <Almanac/>
      <Workbench/>
    </main>
    <tooltips.Tooltips/>
  </div>
}

view Masthead() {
  live left = game.season.nights_left()

  <header class="masthead">
    <hgroup>
      <h1>"Twelve Nights of Starlight"</h1>
      <p>"{game.star.title()} · {game.star.constellation.challenge}"</p>
    </hgroup>
    <div class="allowance">
      <span class="lamps" aria-hidden="true">
        for lamp in 0..telescope_nights { <i class.lit={lamp < @left}></i> }
      </span>
      <span>"{@left.with_noun("night", "nights")} left"</span>
    </div>
  </header>
}
