// Every possible orbit as a dot, by period across and start up. Assisted, the standing orbits are
// lit, and by hand, the kept ones.
import icons { Icon }
import ../by_hand { Worksheet }
import ../desk
import ../folding
import ../orbits { Orbit, Period, longest_period, shortest_period }
import ../season { Notebook }
import ./chart { column_middle }
import ./legend { Entry }

const columns = longest_period - shortest_period + 1
const height = 216

// A click this many pixels from a lit orbit picks it, since the dots are too small to hit.
const reach = 12.0

const every_orbit = orbits.all()
const every_dot = dots(every_orbit)

// One path draws them all, with a line of no length for each, whose round ends make a dot.
fn dots(shown: [Orbit]) -> Text {
  shown.map(orbit => "M{orbit.period} {longest_period - orbit.start}h0").join("")
}

fn x_of(period: Period) -> Text { column_middle(period - shortest_period, columns) }

fn y_of(start: Int) -> F64 {
  F64(height) * (1.0 - (F64(start) + 0.5) / F64(longest_period))
}

fn distance(orbit: Orbit, event: PointerEvent) -> F64 {
  x = event.width * (F64(orbit.period - shortest_period) + 0.5) / F64(columns)
  (x - event.x).hypot(y_of(orbit.start) - event.y)
}

fn nearest(among: [Orbit], event: PointerEvent) -> Orbit? {
  among.filter(orbit => distance(orbit, event) <= reach).min_by(orbit => distance(orbit, event))
}

fn try_any(orbit: Orbit?) { desk.try_orbit(orbit else return) }

pub view StandingMap(notebook: Notebook) {
  live count = notebook.standing.size

  <div class="orbits">
    <p class="count">
      <b>{@count.with_commas()}</b>
      " of {every_orbit.size.with_commas()} orbits"
      <br/>
      if @count == 1 { "is still standing" } else { "are still standing" }
    </p>
    <Grid lit={notebook.standing}>
      <path class="dots standing" class.few={@count <= 80} d={dots(notebook.standing)}/>
    </Grid>
    <Steppers notebook={notebook}/>
  </div>
}

pub view KeptMap(sheet: Worksheet) {
  <div class="orbits">
    <p class="count">
      <b>{sheet.kept.size.with_commas()}</b>
      if sheet.kept.size == 1 { " orbit kept" } else { " orbits kept" }
    </p>
    <Grid lit={sheet.kept}>
      <path class="dots unfit" d={dots(sheet.kept.filter(orbit => not sheet.fitting.has(orbit)))}/>
      <path class="dots fitting" d={dots(sheet.fitting)}/>
    </Grid>
    <ul class="legend">
      <Entry swatch="fitting">"Kept, and fits"</Entry>
      <Entry swatch="unfit">"Kept, but doesn't"</Entry>
    </ul>
  </div>
}

// The children draw the lit orbits. The buttons and the sliders do for a keyboard what a click on
// the map does.
view Grid(lit: [Orbit], children: view()) {
  <svg
    class="chart map"
    height={height}
    role="presentation"
    aria-hidden="true"
    on.click={try_any(nearest(lit, event) else nearest(every_orbit, event))}
  >
    <svg
      viewBox="{F64(shortest_period) - 0.5} 0.5 {columns} {longest_period}"
      preserveAspectRatio="none"
    >
      <path class="dots all" d={every_dot}/>
      children()
    </svg>
    <circle class="tried" cx={x_of(desk.orbit.period)} cy={y_of(desk.orbit.start)} r="8"/>
    <Axes/>
  </svg>
}

view Axes() {
  for period in 20..=longest_period by 10 {
    <text class="middle" x={x_of(period)} y={height + 14}>"{period} h"</text>
  }
  for start in 0..longest_period by 20 {
    <text x="100%" dx="6" y={y_of(start) + 3.0}>"{start} h"</text>
  }
  <text x="100%" dx="6" y="6">"Start"</text>
  <text class="middle" x="50%" y={height + 28}>"Period"</text>
}

view Steppers(notebook: Notebook) {
  <div class="steppers">
    <button
      class="small"
      aria-label="Previous standing orbit"
      on.click={try_any(folding.standing_before(notebook, desk.orbit))}
    >
      <Icon name={icons.chevron_left}/>
      "Previous"
    </button>
    <button class="small" on.click={try_any(folding.standing_after(notebook, desk.orbit))}>
      "Next standing orbit"
      <Icon name={icons.chevron_right}/>
    </button>
  </div>
}
