// What the charts share. A chart has a fixed height and no viewBox, and places things across by
// percentages, so that its text stays the same size on any screen.
import ../analysis
import ../dips { Dip }
import ../evidence { lineup_depth }
import ../game
import ../sky { PlanetId, letter, noise }

// The left edge of one of `count` equal columns.
pub fn column_edge(column: Int, count: Int) -> Text { percentage(F64(column) / F64(count)) }

pub fn column_middle(column: Int, count: Int) -> Text {
  percentage((F64(column) + 0.5) / F64(count))
}

fn percentage(share: F64) -> Text { "{(100.0 * share).to_fixed(2)}%" }

// Every chart of dimming has room for the deepest planet, and for the deepest dip so far.
pub live deepest =
  max(game.season.depths().max() else 0, analysis.dips.map(room_for).max() else 0) + noise

// A wrong label can call for a band that's far below its dip.
fn room_for(dip: Dip) -> Int {
  :by_label(label) = dip.ascription else return dip.dimming
  max(dip.dimming, lineup_depth(label, game.season.depths()))
}

// How far down a reading goes, where the deepest goes down by `height`.
pub fn drop(dimming: Int, height: Int) -> Int { dimming * height / @deepest }

// The class that colors something for its planet, or white if it isn't one planet's alone.
pub fn tint(planet: PlanetId?) -> HtmlName {
  "planet-{letter(planet else return "planet-unknown")}"
}
