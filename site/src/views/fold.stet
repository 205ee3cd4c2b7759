// The record folded over the trial period, with a row for each night that was watched.
import ../calendar { Night, night_name, night_of }
import ../desk
import ../evidence { Clue }
import ../folding
import ../game
import ../orbits { Orbit }
import ../season { telescope_nights }
import ./chart { column_edge, column_middle }

const row_height = 15
const starts_y = telescope_nights * row_height + 8

live period = desk.orbit.period

// Where an hour lands in the fold.
fn percent_across(hour: Int) -> F64 { 100.0 * F64(hour % @period) / F64(@period) }

fn pick_start(event: PointerEvent) {
  start = (event.x / event.width * F64(@period)).floor().to_int_clamped(0, @period - 1)
  desk.try_orbit(Orbit { period: @period, start })
}

// The start slider does for a keyboard what a click does, and the verdict puts the fold in words.
pub view Fold() {
  <svg
    class="chart fold"
    height={starts_y + 28}
    role="presentation"
    aria-hidden="true"
    on.click={pick_start(event)}
  >
    <rect
      class="trial"
      class.refuted={folding.objection(desk.findings.clues(), desk.orbit) is not none}
      style.translate="{percent_across(desk.orbit.start)}%"
      y="-3"
      width={column_edge(1, @period)}
      height={starts_y + 16}
    />
    for row in 0..telescope_nights {
      <g transform="translate(0 {row * row_height})">
        <line class="rule" x2="100%" y1="7" y2="7"/>
        if game.season.nights.get(row) is some(night) { <NightRow night={night}/> }
      </g>
    }
    if game.season.nights.is_empty() {
      <text class="middle blank" x="50%" y="94">"Each night that you watch fills a row."</text>
    }
    <Starts/>
  </svg>
}

view NightRow(night: Night) {
  <text class="last" x="-8" y="11">{night_name(night)}</text>
  for clue in desk.findings.clues() if night_of(clue.hour) == night { <Tile clue={clue}/> }
}

view Tile(clue: Clue) {
  live height = if clue.sign is :crossed | :unsure | :unlabelled { 14 } else { 6 }

  <g class="tile" data-hour={clue.hour} style.translate="{percent_across(clue.hour)}%">
    <rect
      class={clue.sign.name}
      y={7 - @height / 2}
      width={column_edge(1, @period)}
      height={@height}
      rx="2"
    />
    if clue.contradicts(desk.orbit) {
      <circle class="objection" cx={column_middle(0, @period)} cy="7" r="10"/>
    }
  </g>
}

// Under each column, a lamp shows whether the orbit that starts there still stands.
view Starts() {
  <text class="last" x="-8" y={starts_y + 9}>"Starts"</text>
  for orbit in folding.with_period(@period) key orbit.start {
    x = column_middle(orbit.start, @period)
    is_standing = desk.findings.is_standing(orbit) == true
    <circle
      class="start"
      class.standing={is_standing}
      cx={x}
      cy={starts_y + 5}
      r={if is_standing { 3.0 } else { 1.2 }}
    />
    if orbit.start % 10 == 0 {
      <text class="middle" x={x} y={starts_y + 26}>"{orbit.start} h"</text>
    }
  }
}
