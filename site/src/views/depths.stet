// Every dip so far, side by side, against the depths that the planets are known to have.
import ../analysis
import ../calendar { date_of, night_of, watched_hour_name }
import ../desk
import ../dips { Dip, lineup_name, planets_in, sole_planet_in }
import ../evidence { Lineup, lineup_depth, lineups }
import ../game
import ../orbits { Orbit }
import ../sky { noise, percent }
import ./chart { drop, tint }

const height = 140

// Two planets crossing together get a band once a dip has been deep enough to need one, or by hand,
// once a dip has been labelled with them.
live bands = lineups(game.season.planet_count()).filter(
  lineup => sole_planet_in(lineup) is not none
    or analysis.dips.any(dip => dip.put_down_to().has(lineup))
)

// Opens the notebook of a planet that may have made the dip, and runs the trial orbit through it.
fn follow(dip: Dip) {
  planets = dip.put_down_to().flat_map(planets_in)
  if not planets.has(desk.planet) and planets.first() is some(planet) { desk.open_notebook(planet) }

  desk.try_orbit(Orbit.through(dip.hour, desk.orbit.period))
}

pub view Depths() {
  live hint = if analysis.has_unsure_dip {
    "A hollow dip fits either planet, so it's no proof of either."
  } else {
    "A dip belongs to the planet whose band it ends in."
  }

  <Comparison hint={@hint}/>
}

// `beside` is given the dips in the order that the chart has them.
pub view Comparison(hint: Str, beside: view([Dip]) = view(_) {}, legend: view() = view() {}) {
  var is_by_depth = false

  live shown = if @is_by_depth {
    analysis.dips.sorted_by(dip => dip.dimming)
  } else {
    analysis.dips
  }

  <section class="panel depths" aria-labelledby="depths-title">
    <header>
      <h2 id="depths-title">"Compare the dips"</h2>
      <div class="segmented" role="group" aria-label="Order of the dips">
        <button class="small" aria-pressed={not @is_by_depth} on.click={@is_by_depth = false}>
          "By date"
        </button>
        <button class="small" aria-pressed={@is_by_depth} on.click={@is_by_depth = true}>
          "By depth"
        </button>
      </div>
    </header>
    <div class="comparison">
      <div class="gauge">
        <svg class="chart" height={height}>
          <line class="rule" x2="100%"/>
          <text x="100%" dx="6" y="4">"Steady light"</text>
          for lineup in @bands { <Band lineup={lineup}/> }
        </svg>
        <div class="plumbs">
          for dip in @shown { <Plumb dip={dip}/> }
        </div>
      </div>
      if not @shown.is_empty() { beside(@shown) }
    </div>
    <footer>
      <p class="hint">
        if @shown.is_empty() {
          "No dips yet. An old survey measured how deep they'll be."
        } else {
          {hint}
        }
      </p>
      legend()
    </footer>
  </section>
}

view Band(lineup: Lineup) {
  live depth = lineup_depth(lineup, game.season.depths())

  <g class="band {tint(sole_planet_in(lineup))}">
    <rect
      y={drop(@depth - noise, height)}
      width="100%"
      height={drop(@depth + noise, height) - drop(@depth - noise, height)}
    />
    <text x="100%" dx="6" y={drop(@depth, height) + 4}>
      "{lineup_name(lineup)} {percent(@depth)}"
    </text>
  </g>
}

view Plumb(dip: Dip) {
  live whose = if dip.is_unlabelled() { "unlabelled" } else { dip.blame() }
  live label = "{percent(dip.dimming)} at {watched_hour_name(dip.hour)}: {@whose}"

  <button
    class="plain plumb {tint(dip.sole_planet())}"
    class.unsure={dip.is_unsure()}
    class.unlabelled={dip.is_unlabelled()}
    aria-label={@label}
    data-tip={@label}
    on.click={follow(dip)}
  >
    <span>"{date_of(night_of(dip.hour)).day}"</span>
    <i style.height="{drop(dip.dimming, height)}px"></i>
  </button>
}
