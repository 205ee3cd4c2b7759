// The real planets, going round as the clock runs on from the announcement.
import math
import ../calendar { Hour, hour_name }
import ../game
import ../sky { Planet, PlanetId }
import ../vigil
import ./chart { tint }
import ./scene { Specks }

const star_radius = 52.0

// The orbits are seen nearly edge on, so that each planet passes in front of the star.
const tilt = 0.16

data Body { key id: PlanetId, radius: F64, orbit_radius: F64, angle: F64 }

// The angle is 0 at a crossing. Orbits grow by Kepler's third law.
fn body_of(id: PlanetId, planet: Planet, longest: Int) -> Body {
  orbit = planet.orbit
  Body {
    id,
    radius: F64(planet.depth).sqrt() * 0.8,
    orbit_radius: 235.0 * (F64(orbit.period) / F64(longest)).pow(2.0 / 3.0),
    angle: 2.0 * math.pi * (vigil.clock - F64(orbit.start)) / F64(orbit.period),
  }
}

fn Body.is_near(self) -> Bool { @angle.cos() >= 0.0 }

// The star is painted with the gradients of the scene, which is always on the page.
pub view Orrery() {
  live planets = game.season.outcomes().map(outcome => outcome.planet)
  live longest = @planets.map(planet => Int(planet.orbit.period)).max() else 1
  live bodies = List.filled_by(@planets.size, id => body_of(id, @planets[id], @longest))

  <svg
    class="orrery"
    viewBox="-260 -115 520 230"
    role="img"
    aria-label="The planets in their orbits"
  >
    <g transform="translate(-180 -115)"><Specks/></g>
    <circle r="125" fill="url(#glow)"/>
    for body in @bodies { <HalfOrbit body={body} is_near={false}/> }
    <circle class="sun" r={star_radius} fill="url(#disc)"/>
    for body in @bodies { <HalfOrbit body={body} is_near={true}/> }
    <text class="time" y="100">{hour_name(Hour(vigil.clock.floor().to_int() else 0))}</text>
  </svg>
}

// The far half of an orbit is drawn behind the star, and the near half in front of it.
view HalfOrbit(body: Body, is_near: Bool) {
  live across = body.orbit_radius
  live sweep = if is_near { 0 } else { 1 }

  <g class={tint(body.id)}>
    <path class="track" d="M {-@across} 0 A {@across} {@across * tilt} 0 0 {@sweep} {@across} 0"/>
    if body.is_near() == is_near {
      x = @across * body.angle.sin()
      <circle
        class="body"
        class.crossing={is_near and x.abs() < star_radius}
        cx={x}
        cy={@across * tilt * body.angle.cos()}
        r={body.radius}
      />
    }
  </g>
}
