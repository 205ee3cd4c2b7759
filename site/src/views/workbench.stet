// The notebook, which has a page for each planet.
import widgets/tabs
import ../analysis
import ../desk
import ../handiwork
import ../sky { PlanetId, letter }
import ./chart { UnlabelledKey, tint }
import ./fold { Fold }
import ./kept { KeptOrbits }
import ./orbit_map { OrbitMap }
import ./trial { Gap, Sliders, Verdict }

pub view Workbench() {
  live planets = List.filled_by(analysis.notebooks.size, planet => PlanetId(planet))

  <section class="panel workbench" aria-labelledby="workbench-title">
    <header>
      <h2 id="workbench-title">"Fold the record"</h2>
      <tabs.Tabs
        id="planets"
        aria-label="Planets"
        items={@planets}
        selected={desk.planet}
        on.select={desk.open_notebook(value)}
      >
        view label(planet) { <Tally planet={planet}/> }
      </tabs.Tabs>
      <ul class="legend {tint(desk.planet)}">
        <li><i class="swatch dip"></i>"This planet's dip"</li>
        <UnlabelledKey/>
        if analysis.has_unsure_dip { <li><i class="swatch either"></i>"Either planet's dip"</li> }
        <li><i class="swatch steady"></i>"No crossing"</li>
        <li><i class="swatch cloud"></i>"Clouded"</li>
        <li><i class="swatch ring"></i>"Contradicts the trial"</li>
      </ul>
    </header>
    <tabs.Panel id="planets">
      <div class="pages {tint(desk.planet)}">
        <div class="folding">
          <Sliders/>
          <Fold/>
          <Verdict/>
          <Gap/>
        </div>
        if analysis.is_by_hand { <KeptOrbits/> }
        <OrbitMap/>
      </div>
    </tabs.Panel>
  </section>
}

view Tally(planet: PlanetId) {
  notebook = analysis.notebooks.get(planet) else return
  count = notebook.standing.size

  <span class={tint(planet)}>
    <b class="letter">{letter(planet)}</b>
    if analysis.is_by_hand {
      kept = handiwork.shortlist_for(planet).orbits.size
      if kept == 0 { " None kept" } else { " {kept} kept" }
    } else if count == 1 {
      " Pinned down"
    } else {
      " {count.with_commas()} orbits"
    }
  </span>
}
