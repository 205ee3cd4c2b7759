// The season as a row of nights, each of which runs from dusk at the top to dawn at the bottom.
import icons { Icon }
import ../analysis
import ../calendar { Night, dark_hours, date_of, dawn, dusk, night_name, season_nights }
import ../desk
import ../evidence { Clue }
import ../game
import ../orbits { Orbit }
import ../outlook
import ../sky { Forecast, PlanetId }
import ../vigil
import ./booking { Booking }
import ./chart { tint }
import ./help { advice }
import ./legend { Entry, HourEntries }
import ./wording

const hour_height = 8

live crossings = analysis.findings.map(it => outlook.crossings_by_hour(it.candidates()))

live is_trying = desk.tried_orbit(desk.planet) is not none

pub view Almanac() {
  <section class="panel almanac" aria-labelledby="almanac-title">
    <header>
      <h2 id="almanac-title">"The season"</h2>
      <p class="advice">{advice()}</p>
      <ul class="legend barred planet-b">
        <Entry swatch="likely">{wording.current.chance_key}</Entry>
        <Entry swatch="tried">
          if vigil.is_revealed { "Real crossing" } else { "Trial orbit" }
        </Entry>
        <Entry swatch="dip">{wording.current.dip_key}</Entry>
        <HourEntries/>
      </ul>
    </header>
    <div
      class="nights"
      class.revealed={vigil.is_revealed}
      role="radiogroup"
      aria-label="Nights of the season"
    >
      <div class="clock" aria-hidden="true">
        <span>"18:00"</span>
        <span>"00:00"</span>
        <span>"06:00"</span>
      </div>
      for night in 0..season_nights { <NightTile night={night}/> }
    </div>
    <Booking/>
  </section>
}

view NightTile(night: Night) {
  live is_watched = game.season.nights.has(night)
  live forecast = game.season.forecast(night)
  live date = date_of(night)

  <label
    class="night"
    data-night={night_name(night)}
    class.watched={@is_watched}
    class.gone={not desk.can_pick(night)}
  >
    <input
      type="radio"
      name="night"
      aria-label="{night_name(night)}, {if @is_watched { "watched" } else { @forecast.label }}"
      checked={desk.night == night}
      disabled={not desk.can_pick(night)}
      on.change={desk.pick_night(night)}
    />
    <span class="month">
      if @date.day == 1 { {@date.month} }
    </span>
    <span class="day">"{@date.day}"</span>
    <svg viewBox="0 0 30 {dark_hours * hour_height}" preserveAspectRatio="none" aria-hidden="true">
      for planet, findings in analysis.findings key planet {
        <svg class={tint(planet)} x={lane_start(planet)} width={lane_start(1)}>
          if @is_watched {
            for clue in findings.clues() if dusk(night) <= clue.hour < dawn(night) {
              <Seen clue={clue}/>
            }
          } else if game.season.can_book(night) {
            <Chances night={night} planet={planet}/>
            if planet == desk.planet and @is_trying { <Crossing night={night} orbit={desk.orbit}/> }
          }
          if vigil.is_revealed and game.season.outcomes().get(planet) is some(outcome) {
            <Crossing night={night} orbit={outcome.planet.orbit}/>
          }
        </svg>
      }
    </svg>
    <span class="weather {@forecast.name}">
      <Icon name={if @is_watched { icons.telescope } else { weather_icon(@forecast) }}/>
    </span>
  </label>
}

// Each planet has a lane down the night.
fn lane_start(planet: Int) -> Text { "{100.0 * F64(planet) / F64(analysis.findings.size)}%" }

fn top_of(hour: Int) -> Int { hour % 24 * hour_height }

view Seen(clue: Clue) {
  <rect class="hour {clue.sign.name}" y={top_of(clue.hour)} width="100%" height={hour_height - 1}/>
}

view Chances(night: Night, planet: PlanetId) {
  counts = @crossings.get(planet) else return
  findings = analysis.findings.get(planet) else return

  for hour in dusk(night)..dawn(night) if counts[hour] > 0 {
    // The square root keeps a small chance visible beside a large one.
    width = 100.0 * (F64(counts[hour]) / F64(findings.candidates().size)).sqrt()
    <rect
      class="chance"
      x="{(50.0 - width / 2.0).to_fixed(0)}%"
      y={top_of(hour) + 2}
      width="{width.to_fixed(0)}%"
      height={hour_height - 5}
      rx="1.5"
    />
  }
}

view Crossing(night: Night, orbit: Orbit) {
  hour = orbit.next_crossing(dusk(night))

  if hour < dawn(night) {
    <rect class="foretold" y={top_of(hour)} width="100%" height={hour_height - 1}/>
  }
}

table weather_icon(forecast: Forecast) -> icons.Drawing {
  :fine     => icons.sparkles
  :patchy   => icons.cloud_moon
  :overcast => icons.cloudy
}
