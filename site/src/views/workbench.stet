// The notebook, which has a page for each planet.
import widgets/tabs
import ../analysis
import ../desk
import ../findings { Findings }
import ../sky { PlanetId, letter }
import ./chart { tint }
import ./fold { Fold }
import ./kept { KeptOrbits }
import ./legend { Entry, HourEntries }
import ./orbit_map { KeptMap, StandingMap }
import ./trial { Gap, Sliders, Verdict }

pub view Workbench() {
  live planets = List.filled_by(analysis.findings.size, planet => PlanetId(planet))

  <section class="panel workbench" aria-labelledby="workbench-title">
    <header>
      <h2 id="workbench-title">"Fold the record"</h2>
      <tabs.Tabs
        id="planets"
        aria-label="Planets"
        items={@planets}
        selected={desk.planet}
        on.select={desk.open_notebook(value)}
      >
        view label(planet) { <Tally planet={planet}/> }
      </tabs.Tabs>
      <ul class="legend tiled {tint(desk.planet)}">
        <Entry swatch="dip">"This planet's dip"</Entry>
        <HourEntries/>
        <Entry swatch="ring">"Contradicts the trial"</Entry>
      </ul>
    </header>
    <tabs.Panel id="planets">
      <div class="pages {tint(desk.planet)}">
        <div class="folding">
          <Sliders/>
          <Fold/>
          <Verdict/>
          <Gap/>
        </div>
        match desk.findings {
          :assisted(notebook) => <StandingMap notebook={notebook}/>
          :by_hand(sheet) => {
            <KeptOrbits/>
            <KeptMap sheet={sheet}/>
          }
        }
      </div>
    </tabs.Panel>
  </section>
}

view Tally(planet: PlanetId) {
  findings = analysis.findings.get(planet) else return

  <span class={tint(planet)}><b class="letter">{letter(planet)}</b>" {tally(findings)}"</span>
}

fn tally(findings: Findings) -> Text {
  match findings {
    :assisted(_) if findings.is_pinned_down() => "Pinned down"
    :assisted(notebook) => "{notebook.standing.size.with_commas()} orbits"
    :by_hand(sheet) if sheet.kept.is_empty() => "None kept"
    :by_hand(sheet) => "{sheet.kept.size} kept"
  }
}
