// Every possible orbit as a dot, by period across and start up. A dot goes out when it's crossed
// off. By hand, only the kept orbits are lit.
import icons { Icon }
import ../analysis
import ../desk
import ../folding
import ../handiwork
import ../orbits { Orbit, Period, longest_period, shortest_period }
import ./chart { column_middle }

const columns = longest_period - shortest_period + 1
const height = 216

// A click this many pixels from a lit orbit picks it, since the dots are too small to hit.
const reach = 12.0

const every_orbit = orbits.all()
const every_dot = dots(every_orbit)

// One path draws them all, with a line of no length for each, whose round ends make a dot.
fn dots(shown: [Orbit]) -> Text {
  shown.map(orbit => "M{orbit.period} {longest_period - orbit.start}h0").join("")
}

fn x_of(period: Period) -> Text { column_middle(period - shortest_period, columns) }

fn y_of(start: Int) -> F64 {
  F64(height) * (1.0 - (F64(start) + 0.5) / F64(longest_period))
}

fn distance(orbit: Orbit, event: PointerEvent) -> F64 {
  x = event.width * (F64(orbit.period - shortest_period) + 0.5) / F64(columns)
  (x - event.x).hypot(y_of(orbit.start) - event.y)
}

fn nearest(among: [Orbit], event: PointerEvent) -> Orbit? {
  among.filter(orbit => distance(orbit, event) <= reach).min_by(orbit => distance(orbit, event))
}

live lit = if analysis.is_by_hand {
  handiwork.shortlist_for(desk.planet).orbits
} else {
  desk.notebook.standing
}

fn pick(event: PointerEvent) {
  try_any(nearest(@lit, event) else nearest(every_orbit, event))
}

fn try_any(orbit: Orbit?) { desk.try_orbit(orbit else return) }

// The buttons and the sliders do for a keyboard what a click on the map does.
pub view OrbitMap() {
  live standing = desk.notebook.standing

  <div class="orbits">
    <p class="count">
      <b>{@lit.size.with_commas()}</b>
      if analysis.is_by_hand {
        if @lit.size == 1 { " orbit kept" } else { " orbits kept" }
      } else {
        " of {every_orbit.size.with_commas()} orbits"
        <br/>
        if @lit.size == 1 { "is still standing" } else { "are still standing" }
      }
    </p>
    <svg
      class="chart map"
      height={height}
      role="presentation"
      aria-hidden="true"
      on.click={pick(event)}
    >
      <svg
        viewBox="{F64(shortest_period) - 0.5} 0.5 {columns} {longest_period}"
        preserveAspectRatio="none"
      >
        <path class="dots all" d={every_dot}/>
        if analysis.is_by_hand {
          <path class="dots unfit" d={dots(@lit.filter(orbit => not @standing.has(orbit)))}/>
          <path class="dots fitting" d={dots(@standing)}/>
        } else {
          <path class="dots standing" class.few={@standing.size <= 80} d={dots(@standing)}/>
        }
      </svg>
      <circle class="tried" cx={x_of(desk.orbit.period)} cy={y_of(desk.orbit.start)} r="8"/>
      <Axes/>
    </svg>
    if analysis.is_by_hand {
      <ul class="legend">
        <li><i class="swatch fitting"></i>"Kept, and fits"</li>
        <li><i class="swatch unfit"></i>"Kept, but doesn't"</li>
      </ul>
    } else {
      <Steppers/>
    }
  </div>
}

view Axes() {
  for period in 20..=longest_period by 10 {
    <text class="middle" x={x_of(period)} y={height + 14}>"{period} h"</text>
  }
  for start in 0..longest_period by 20 {
    <text x="100%" dx="6" y={y_of(start) + 3.0}>"{start} h"</text>
  }
  <text x="100%" dx="6" y="6">"Start"</text>
  <text class="middle" x="50%" y={height + 28}>"Period"</text>
}

view Steppers() {
  <div class="steppers">
    <button
      class="small"
      aria-label="Previous standing orbit"
      on.click={try_any(folding.standing_before(desk.notebook, desk.orbit))}
    >
      <Icon name={icons.chevron_left}/>
      "Previous"
    </button>
    <button class="small" on.click={try_any(folding.standing_after(desk.notebook, desk.orbit))}>
      "Next standing orbit"
      <Icon name={icons.chevron_right}/>
    </button>
  </div>
}
