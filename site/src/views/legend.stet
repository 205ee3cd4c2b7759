// The entries of the charts' keys. legend.css styles every swatch.
import ../analysis

pub view Entry(swatch: Literal, children: view()) {
  <li><i class="swatch {swatch}"></i>children()</li>
}

// The calendar and the fold both have these marks for a watched hour, besides a planet's dip.
pub view HourEntries() {
  if analysis.is_by_hand { <Unlabelled/> }
  if analysis.has_unsure_dip { <Entry swatch="either">"Either planet's dip"</Entry> }
  <Entry swatch="steady">"No crossing"</Entry>
  <Entry swatch="cloud">"Clouded"</Entry>
}

// The key of a chart that draws dips as dots, which needs one only by hand.
pub view DottedKey() {
  if analysis.is_by_hand { <ul class="legend dotted"><Unlabelled/></ul> }
}

view Unlabelled() { <Entry swatch="unlabelled">"Unlabelled dip"</Entry> }
