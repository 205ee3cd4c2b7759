// How the announcement turned out. Each planet's result is held back until it has crossed.
import browser
import widgets/toasts
import ../address
import ../analysis
import ../calendar { hour_name }
import ../game
import ../score { Score }
import ../season { Outcome }
import ../sky { PlanetId, letter }
import ../vigil
import ./chart { tint }
import ./orrery { Orrery }

action copy_link() {
  skip if running

  link = "{window.origin}{window.location.pathname}?star={address.star.code()}"
  if await Clipboard.write(link) {
    toasts.show(
      "Link copied. A friend who opens it gets the same planets and weather.",
      kind: :success,
    )
  } else {
    toasts.show("This browser wouldn't copy the link, which is {link}", kind: :error, duration: 0s)
  }
}

pub view Finale(on.choose_star) {
  <section class="panel finale" id="finale" tabindex="-1" aria-labelledby="finale-title">
    <Orrery/>
    <div class="results">
      <div role="status">
        <h2 id="finale-title">{headline()}</h2>
        <p class="score">
          if vigil.is_revealed { {score()} }
        </p>
        if vigil.is_revealed and analysis.label_score is some(labelled) and labelled.dips > 0 {
          <p class="labelled">
            "You labelled {labelled.right} of {labelled.dips.with_noun("dip", "dips")} rightly."
          </p>
        }
      </div>
      <ul>
        for planet, outcome in game.season.outcomes() key planet {
          <Result planet={planet} outcome={outcome}/>
        }
      </ul>
      <div class="row" class.waiting={not vigil.is_revealed}>
        <button class="primary" on.click={on.choose_star()}>"Find another star"</button>
        <button on.click={copy_link()}>"Copy a link to this one"</button>
      </div>
    </div>
  </section>
}

fn headline() -> Text {
  if not vigil.is_revealed { return "Telescopes turn to {address.star.title()}…" }
  if game.season.is_won() { return "Right on time. The discovery is yours." }
  outcomes = game.season.outcomes()
  right = outcomes.count(outcome => outcome.is_right())
  if right == 0 {
    "The star kept its secret."
  } else {
    "Only {right} of {outcomes.size} came on time."
  }
}

fn score() -> Text {
  used = game.season.nights.size
  par = game.robot_nights else return ""
  robot = "The observatory's robot needs {par} to be sure of this star"
  ending = ending_for(game.score else return "")
  "You watched {used.with_noun("night", "nights")}. {robot}{ending}"
}

table ending_for(score: Score) -> Str {
  :beat_the_robot             => ", so you beat it."
  :won_on_a_gamble            => ". Your gamble paid off."
  :won_for_certain or :missed => "."
}

view Result(planet: PlanetId, outcome: Outcome) {
  <li class={tint(planet)}>
    <b class="letter">{letter(planet)}</b>
    <div>
      if vigil.clock < F64(outcome.actual) {
        <p>"Announced for {hour_name(outcome.announced)}."</p>
        <small>"Waiting…"</small>
      } else {
        if outcome.is_right() {
          <p class="right">"Crossed on {hour_name(outcome.actual)}, just as you said."</p>
        } else {
          <p class="wrong">
            "Crossed on {hour_name(outcome.actual)}, but you said {hour_name(outcome.announced)}."
          </p>
        }
        <small>
          "Its period is {outcome.planet.orbit.period} h, and its start is {outcome.planet.orbit.start} h."
        </small>
      }
    </div>
  </li>
}
