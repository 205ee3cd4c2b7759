// Plays games on the page, and checks its figures against a slow, plain model. The model
// takes a star's sky from the catalog, and shares none of the rules' code.
import random
import test_tabs { BrowserTab, css, role, wait }
import ./calendar { hour_name, night_name, oclock, watched_hour_name }
import ./playing { announce, pick, read_attribute, resume, try_orbit, wait_for_hours }
import ./sky { Sky }
import ./stars { Constellation, Star }

with test_tabs

const letters = ["b", "c", "d"]

data Path { period: Int, start: Int }

fn Path.crosses(self, hour: Int) -> Bool { (hour - @start) % @period == 0 }

fn Path.next(self, now: Int) -> Int {
  var hour = @start
  while hour < now { hour += @period }

  hour
}

fn real_path(above: Sky, planet: Int) -> Path {
  orbit = above.planets[planet].orbit
  Path { period: orbit.period, start: orbit.start }
}

// A clear hour, and each group of planets that could have dimmed the star as much as it read.
data Sight { hour: Int, dimming: Int, groups: List<List<Int>> }

fn sight_at(above: Sky, hour: Int) -> Sight? {
  :clear(flicker) = above.air[hour] else return none
  var dimming: Int = flicker, groups: List<List<Int>> = [[]]
  for id, planet in above.planets {
    if real_path(above, id).crosses(hour) { dimming += planet.depth }
    groups = groups + groups.map(group => group + [id])
  }

  groups.retain(group => (group.sum(id => Int(above.planets[id].depth)) - dimming).abs() <= 12)
  Sight { hour, dimming, groups }
}

fn standing(sights: [Sight], planet: Int) -> List<Path> {
  var found = List<Path>()
  for period in 16..=72 {
    for start in 0..period {
      path = Path { period, start }
      fits = sights.all(
        sight => sight.groups.any(group => group.has(planet) == path.crosses(sight.hour))
      )
      if fits { found.push(path) }
    }
  }

  found
}

fn tally(left: [Path]) -> Text {
  if left.size == 1 { "Pinned down" } else { "{left.size.with_commas()} orbits" }
}

fn prospect(left: [Path], night: Int) -> Text {
  crossing = left.count(path => path.next(night * 24) < night * 24 + 12)
  if crossing == 0 { return "won't cross that night" }
  if crossing == left.size { return "will cross that night" }
  "crosses that night on {crossing.with_commas()} of {left.size.with_commas()} orbits"
}

fn verdict(left: [Path], tried: Path, now: Int) -> Text {
  if not left.has(tried) { return "Crossed off." }
  opening = if left.size == 1 { "The only orbit left." } else { "Still standing." }
  "{opening} It next crosses on {hour_name(tried.next(now))}."
}

fn support(left: [Path], hour: Int, now: Int) -> Text {
  agreeing = left.count(path => path.next(now) == hour)
  if agreeing == 0 { return "Hopeless: no standing orbit agrees." }
  if agreeing == left.size { return "Certain: every standing orbit agrees." }
  "A gamble: {agreeing} of the {left.size.with_commas()} standing orbits would bear it out."
}

// Only a win has more to its score than the two counts.
fn score(used: Int, robot: Int, is_won: Bool, is_certain: Bool) -> Text {
  counts = "You watched {used.with_noun("night", "nights")}. The observatory's robot needs {robot}"
  if is_won and not is_certain {
    return "{counts} to be sure of this star. Your gamble paid off."
  }

  if is_won and used < robot { return "{counts} to be sure of this star, so you beat it." }
  "{counts} to be sure of this star."
}

fn summary(sights: [Sight], night: Int) -> Text {
  clear = sights.filter(sight => sight.hour / 24 == night)
  dips = clear.filter(sight => sight.dimming > 12).map(sight => {
    suspects = sight.groups.map(group => group.map(id => "{letters[id]}").join(" + "))
    "{suspects.join(" or ")} at {oclock(sight.hour)}"
  })

  light = if dips.is_empty() {
    "No dip in {clear.size.with_noun("clear hour", "clear hours")}."
  } else {
    "{dips.size.with_noun("dip", "dips")}: {dips.join(", ")}."
  }

  if clear.size == 12 { return light }
  "{light} Cloud hid {(12 - clear.size).with_noun("hour", "hours")}."
}

fn gap(sights: [Sight], planet: Int) -> Text {
  match sights.filter(sight => sight.groups.all(group => group.has(planet))) {
    [] => "No sure dip"
    [_] => "One sure dip"
    [.., earlier, later] => "The last two sure dips are {later.hour - earlier.hour} hours apart."
  }
}

fn slider(tab: BrowserTab, name: Str) -> Int { tab.value(name).to_int() else panic("no {name}") }

// The page has this planet's notebook open, and has the calendar on the night after this hour's.
fn expect_figures(tab: BrowserTab, above: Sky, sights: [Sight], open: Int, now: Int) {
  left = List.filled_by(above.planets.size, planet => standing(sights, planet))
  expect tab.texts(role(:tab)) == List.filled_by(left.size, id => "{letters[id]} {tally(left[id])}")
  expect tab.texts(css(".prospects li"))
    == List.filled_by(left.size, id => "{letters[id]} {prospect(left[id], now / 24 + 1)}")
  expect tab.count(css(".plumb")) == sights.count(sight => sight.dimming > 12)
  expect tab.count(css(".plumb.unsure")) == sights.count(sight => sight.groups.size > 1)
  expect tab.has_text(css(".advice"), "No doubt") == left.all(paths => paths.size == 1)
  expect read_attribute(tab, ".dots.standing", "d")
    == left[open].map(path => "M{path.period} {72 - path.start}h0").join("")
  expect tab.texts(css(".gap"))[0].starts_with(gap(sights, open))

  tried = Path { period: slider(tab, "Trial period"), start: slider(tab, "Trial start") }
  expect tab.texts(css(".verdict"))[0].starts_with(verdict(left[open], tried, now))
  expect tab.count(css(".fold .refuted")) == (if left[open].has(tried) { 0 } else { 1 })
  expect (tab.count(css(".fold .objection")) == 0) == left[open].has(tried)
  expect tab.count(css(".start.standing")) == left[open].count(path => path.period == tried.period)
}

// The scene has the latest hour of tonight that's been shown, and a bare star before the first.
fn expect_scene(tab: BrowserTab, above: Sky, tonight: Int, shown: Int) {
  var crossings = 0, clouds = 0
  if shown > 0 {
    match sight_at(above, tonight * 24 + shown - 1) {
      some(sight) => if sight.dimming > 12 { crossings = 1 }
      none => clouds = 1
    }
  }

  expect tab.count(css(".silhouette")) == crossings and tab.count(css(".dimmed")) == crossings
  expect tab.count(css(".cloud.here")) == clouds
}

fn expect_calendar(tab: BrowserTab, above: Sky, sights: [Sight], tonight: Int) {
  for night in tonight + 1..36 {
    expect tab.is_enabled("{night_name(night)}, {above.forecasts[night].label}")
  }

  for planet in 0..above.planets.size {
    left = standing(sights, planet)
    for night in tonight + 1..=tonight + 3 {
      lit = List.filled_by(12, hour => left.any(path => path.crosses(night * 24 + hour)))
      lane = "[data-night='{night_name(night)}'] .planet-{letters[planet]}"
      expect tab.count(css("{lane} .chance")) == lit.count(it => it)
    }
  }
}

// A game takes seconds, so this plays a few for each constellation, from its first night to its
// eleventh, and a seed chooses the rest.
test "the page agrees with the model at each hour of a night, and on who wins" {
  set_time_limit(120s)
  constellation = each(Constellation.all)
  nights_before = each(0, 2, 5, 10)
  var rng = random.stream(nights_before, Int(constellation))
  star = Star { constellation, number: 1 + rng.below(999) }
  above = star.puzzle().sky
  var earlier = List<Int>(), sights = List<Sight>(), tonight = 0
  for _ in 0..nights_before {
    earlier.push(tonight)
    for hour in tonight * 24..tonight * 24 + 12 {
      if sight_at(above, hour) is some(sight) { sights.push(sight) }
    }

    tonight += 1 + rng.below(3)
  }

  tab = resume(star.code(), earlier)
  open = rng.below(above.planets.size)
  tab.click(css("[role=tab] .planet-{letters[open]}"))
  tab.type("Trial period", "{rng.between(16, 72)}")
  pick(tab, night_name(tonight))
  tab.click("Watch {night_name(tonight)}")
  for shown in 0..12 {
    wait_for_hours(tab, shown)
    expect_figures(tab, above, sights, open, tonight * 24 + shown)
    expect_scene(tab, above, tonight, shown)
    if sight_at(above, tonight * 24 + shown) is some(sight) { sights.push(sight) }
  }

  wait(2s)
  now = tonight * 24 + 12
  expect_figures(tab, above, sights, open, now)
  expect_calendar(tab, above, sights, tonight)
  expect tab.texts(css(".summary")) == [summary(sights, tonight)]

  is_right = List.filled_by(above.planets.size, _ => rng.chance(0.7))
  var is_certain = true
  tab.click("Announce…")
  for planet in 0..above.planets.size {
    next = real_path(above, planet).next(now)
    hour = if is_right[planet] { next } else { now + (next - now + 1) % 72 }
    tab.type("Next crossing of {letters[planet]}", "{hour}")
    expect tab.texts(css(".planet-{letters[planet]} .support"))
      == [support(standing(sights, planet), hour, now)]
    if standing(sights, planet).any(path => path.next(now) != hour) { is_certain = false }
  }

  tab.set_frame_rate(2)
  tab.click("Send the announcement")
  wait(15s)
  right = is_right.count(it => it)
  expect tab.count(css(".results .right")) == right
  expect tab.count(css(".results .wrong")) == above.planets.size - right
  expect tab.is_visible("Right on time. The discovery is yours.") == (right == above.planets.size)
  expect tab.texts(css(".score"))
    == [score(nights_before + 1, star.puzzle().solution.size, is_right.all(it => it), is_certain)]
}

type Touch = untouched | period | start | next_standing

// Each of these stars has a planet whose period is 40 hours, which is where the fold opens.
test "the form has the hour of the fold's orbit, if it was tried and stands, or is the last one" {
  set_time_limit(120s)
  star = Star.from_code(each("auriga-5", "orion-16", "gemini-2")) else panic("no such star")
  puzzle = star.puzzle()
  nights = puzzle.solution[..each(1, puzzle.solution.size)].map(night => Int(night))
  now = nights[nights.size - 1] * 24 + 12
  touch = each(Touch.all)
  tab = resume(star.code(), nights)
  var hours = List<Text>()
  for planet in 0..puzzle.sky.planets.size {
    tab.click(css("[role=tab] .planet-{letters[planet]}"))
    match touch {
      :untouched => {}
      :period => tab.type("Trial period", "{real_path(puzzle.sky, planet).period + 1}")
      :start => tab.type("Trial start", "{(slider(tab, "Trial start") + 1) % 40}")
      :next_standing => tab.click("Next standing orbit")
    }

    shown = Path { period: slider(tab, "Trial period"), start: slider(tab, "Trial start") }
    is_last = tab.has_text(css(".verdict"), "The only orbit left.")
    is_tried = touch is not :untouched and tab.has_text(css(".verdict"), "Still standing.")
    hours.push(if is_last or is_tried { "{shown.next(now)}" } else { "" })
  }

  tab.click("Announce…")
  expect List.filled_by(hours.size, planet => tab.value("Next crossing of {letters[planet]}"))
    == hours
}

// What the player has done by hand: the planets on each dip's label, and the open planet's orbits.
data Work { labels: Map<Int, List<Int>>, planet: Int, kept: List<Path> }

// How a verdict by hand begins, and the hour that it names.
fn Work.verdict(self, sights: [Sight], path: Path, now: Int) -> (Text, Text) {
  for sight in sights {
    if sight.dimming <= 12 and path.crosses(sight.hour) {
      return ("Crossed off.", watched_hour_name(sight.hour))
    }
  }

  for sight in sights {
    label = @labels.get(sight.hour) else continue
    if not label.is_empty() and label.has(@planet) != path.crosses(sight.hour) {
      return ("Doesn't fit your labels.", watched_hour_name(sight.hour))
    }
  }

  ("Fits so far.", hour_name(path.next(now)))
}

fn Work.fitting(self, sights: [Sight]) -> List<Path> {
  @kept.filter(path => @verdict(sights, path, 0).0 == "Fits so far.")
}

// The trial has only this period, and the calendar is on the night after this hour's.
fn expect_work(tab: BrowserTab, work: Work, sights: [Sight], period: Int, now: Int) {
  own = sights.filter(sight => (work.labels.get(sight.hour) else []).has(work.planet))
  tried = Path { period, start: (own.last()?.hour else 0) % period }
  expect slider(tab, "Trial start") == tried.start
  said = tab.texts(css(".verdict, .shortlist li p"))
  expect said.size == 1 + work.kept.size
  for i, path in [tried] + work.kept {
    (opening, hour) = work.verdict(sights, path, now)
    expect said[i].starts_with(opening) and said[i].contains(hour)
  }

  (fitting, dusk) = (work.fitting(sights), (now / 24 + 1) * 24)
  crossing = fitting.count(path => path.next(dusk) < dusk + 12)
  expect tab.texts(css(".prospects li"))[work.planet][2..]
    == if fitting.is_empty() {
      "has no kept orbit that fits"
    } else {
      "crosses that night on {crossing} of {fitting.size} kept orbits"
    }

  expect read_attribute(tab, ".dots.fitting", "d")
    == fitting.map(path => "M{path.period} {72 - path.start}h0").join("")
  expect tab.count(css(".fold .crossed")) == own.size
    and tab.count(css(".standing, .gap .refuted")) == 0
  expect tab.count(css(".plumb.unlabelled")) == sights.count(
    sight => sight.dimming > 12 and (work.labels.get(sight.hour) else []).is_empty()
  )
  if own is [.., earlier, later] {
    expect tab.has_text(css(".gap"), "are {later.hour - earlier.hour} hours apart")
  }
}

// Most labels are right, and the rest are at random. The real orbit is kept, and others that run
// through a dip.
test "by hand, the page agrees with the model at each hour of a night, and on the labels" {
  set_time_limit(120s)
  constellation = each(Constellation.all)
  nights_before = each(3, 8)
  var rng = random.stream(nights_before, Int(constellation))
  star = Star { constellation, number: 1 + rng.below(999) }
  above = star.puzzle().sky
  planets = List.filled_by(above.planets.size, planet => planet)
  earlier = List.filled_by(nights_before, night => 2 * night + rng.below(2))
  tonight = 2 * nights_before
  var sights = earlier
    .flat_map(night => List.filled_by(12, hour => night * 24 + hour))
    .filter_map(hour => sight_at(above, hour))

  tab = resume(star.code(), earlier, way: :by_hand)
  var work = Work { labels: Map(), planet: rng.below(planets.size), kept: [] }, right = 0
  dips = sights.filter(sight => sight.dimming > 12)
  for dip in dips {
    truth = planets.filter(planet => real_path(above, planet).crosses(dip.hour))
    label = if rng.chance(0.7) { copy truth } else { planets.filter(_ => rng.chance(0.4)) }
    for planet in label {
      tab.click("Label {watched_hour_name(dip.hour)} as {letters[planet]}")
    }

    if label == truth { right += 1 }
    work.labels[dip.hour] = label
  }

  real = real_path(above, work.planet)
  var trials: List<Path> = [real]
  for dip in dips[..min(dips.size, 4)] {
    period = rng.between(40, 72)
    trials.push(Path { period, start: dip.hour % period })
  }

  for path in trials {
    try_orbit(tab, letters[work.planet], path.period, path.start)
    can_keep = work.verdict(sights, path, 0).0 != "Crossed off." and not work.kept.has(path)
    expect tab.is_enabled("Keep this orbit") == can_keep
    if not can_keep { continue }
    tab.click("Keep this orbit")
    work.kept.push(path)
  }

  period = rng.between(16, 25)
  tab.type("Trial period", "{period}")
  pick(tab, night_name(tonight))
  tab.click("Watch {night_name(tonight)}")
  for shown in 0..=12 {
    wait_for_hours(tab, shown)
    expect_work(tab, work, sights, period, tonight * 24 + shown)
    expect work.kept[0] == real
      and not tab.has_text(css(".shortlist li:first-child"), "Crossed off")
    if shown < 12 and sight_at(above, tonight * 24 + shown) is some(sight) { sights.push(sight) }
  }

  wait(2s)
  tab.set_frame_rate(2)
  announce(tab, planets.map(planet => real_path(above, planet).next(tonight * 24 + 12)))
  wait(15s)
  dip_count = sights.count(sight => sight.dimming > 12)
  expect tab.is_visible("Right on time. The discovery is yours.")
  expect tab.texts(css(".labelled")).join("")
    == if dip_count == 0 {
      ""
    } else {
      "You labelled {right} of {dip_count.with_noun("dip", "dips")} rightly."
    }
}
