// One night at the telescope: the latest, or whichever watched night is marked in the calendar.
import ../address
import ../analysis
import ../calendar { Night, dark_hours, dusk, night_name, night_of, oclock }
import ../desk
import ../dips { Dip }
import ../game
import ../playback
import ../sky { Observation, percent }
import ./chart { column_edge, column_middle, drop, tint }
import ./legend { DottedKey }
import ./scene { Scene }

const steady_y = 20
const drop_height = 100
const text_height = 15
const floor_y = steady_y + drop_height + 2 * text_height + 2

pub view Tonight() {
  // At dusk there's none, since the record still ends with an earlier night.
  live this_hour = playback.record.last_where(
    seen => playback.is_watching and seen.hour + 1 == playback.shown_until
  )

  <section class="panel tonight" aria-label="At the telescope">
    <div class="window"><Scene seen={@this_hour}/></div>
    <div class="report" id="report">
      if desk.night_on_show is some(night) { <Report night={night}/> } else { <Welcome/> }
    </div>
  </section>
}

view Welcome() {
  <div class="welcome">
    <h2>"Something is circling {address.star.title()}."</h2>
    <p>
      "When a planet crosses its star, the light dips for one hour. You have the telescope for "
      "twelve nights this winter. Catch a few dips, work out the rhythm, and announce the next "
      "crossing of {planet_names(game.season.planet_count())} before it happens."
    </p>
    <p class="primary">"Choose a night in the calendar, and watch it."</p>
  </div>
}

table planet_names(count: Int) -> Str {
  1    => "planet b"
  2    => "planets b and c"
  else => "planets b, c and d"
}

view Report(night: Night) {
  live record = playback.record.filter(seen => night_of(seen.hour) == night)
  live dips = analysis.dips.filter(dip => night_of(dip.hour) == night)

  <header>
    <h2>"The night of {night_name(night)}"</h2>
    <DottedKey/>
  </header>
  <LightCurve night={night} record={@record} dips={@dips}/>
  <p class="summary" role="status">
    if @record.size < dark_hours { "Watching…" } else { {summary(@record, @dips)} }
  </p>
}

fn name_of(dip: Dip) -> Text {
  if dip.is_unlabelled() { percent(dip.dimming) } else { dip.blame() }
}

fn summary(record: [Observation], dips: [Dip]) -> Text {
  sightings = dips.map(dip => "{name_of(dip)} at {oclock(dip.hour)}").join(", ")
  clouded = record.count(seen => seen.reading is :clouded)
  light = if dips.is_empty() {
    "No dip in {(dark_hours - clouded).with_noun("clear hour", "clear hours")}."
  } else {
    "{dips.size.with_noun("dip", "dips")}: {sightings}."
  }

  if clouded == 0 { return light }
  "{light} Cloud hid {clouded.with_noun("hour", "hours")}."
}

view LightCurve(night: Night, record: [Observation], dips: [Dip]) {
  <svg
    class="chart curve"
    height={floor_y + 16}
    role="img"
    aria-label="The star's brightness, hour by hour"
  >
    <line class="rule" x2="100%" y1={steady_y} y2={steady_y}/>
    for column in 0..dark_hours by 2 {
      <text class="middle" x={column_middle(column, dark_hours)} y={floor_y + 14}>
        {oclock(dusk(night) + column)}
      </text>
    }
    for column, seen in record key seen.hour {
      match seen.reading {
        :clouded => <rect
          class="cloud"
          x={column_edge(column, dark_hours)}
          width={column_edge(1, dark_hours)}
          height={floor_y}
        />
        :clear(dimming) => {
          x = column_middle(column, dark_hours)
          if column > 0 and record[column - 1].reading is :clear(before) {
            <line
              class="trace"
              x1={column_middle(column - 1, dark_hours)}
              y1={y_of(before)}
              x2={x}
              y2={y_of(dimming)}
            />
          }
          <circle class="reading" cx={x} cy={y_of(dimming)} r="2.5"/>
        }
      }
    }
    for dip in dips { <DipMark dip={dip} text_y={depth_y(dip, dips)}/> }
  </svg>
}

fn y_of(dimming: Int) -> Int { steady_y + drop(dimming, drop_height) }

// A depth is wider than its hour, so it's written below the dips on either side too, where the line
// can't reach. Those of dips in a row take turns between two heights, to keep off each other.
fn depth_y(dip: Dip, dips: [Dip]) -> Int {
  var first: Int = dip.hour, last: Int = dip.hour
  while dips.any(other => other.hour == first - 1) { first -= 1 }
  while dips.any(other => other.hour == last + 1) { last += 1 }

  in_a_row = dips.filter(other => first <= other.hour <= last)
  lowest = in_a_row.map(other => other.dimming).max() else panic("the dip is among them")
  y_of(lowest) + 4 + text_height * (1 + (dip.hour - first) % 2)
}

view DipMark(dip: Dip, text_y: Int) {
  live x = column_middle(dip.hour % 24, dark_hours)

  <g class="dip {tint(dip.sole_planet())}" class.unlabelled={dip.is_unlabelled()}>
    <line class="leader" x1={@x} x2={@x} y1={y_of(dip.dimming)} y2={text_y - text_height}/>
    <circle cx={@x} cy={y_of(dip.dimming)} r="5.5"/>
    <text class="middle" x={@x} y={text_y}>{percent(dip.dimming)}</text>
  </g>
}
