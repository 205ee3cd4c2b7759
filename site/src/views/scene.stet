// The observatory under the star, which is drawn far larger than any telescope could show it.
import random
import ../analysis
import ../sky { Observation }

data Speck { x: Int, y: Int, radius: F64 }

const specks = scatter_specks(90)

fn scatter_specks(count: Size) -> List<Speck> {
  var rng = random.new(12)
  List.filled_by(count, _ => Speck {
    x: rng.below(520) - 80,
    y: rng.below(220),
    radius: 0.3 + rng.float() * 0.9,
  })
}

// `seen` is the hour that's being watched, if there is one.
pub view Scene(seen: Observation?) {
  live is_clouded = seen is some(now) and now.reading is :clouded
  live dip = analysis.dips.first_where(dip => seen is some(now) and now.hour == dip.hour)

  <svg class="scene" viewBox="0 0 360 250" preserveAspectRatio="xMidYMax slice" aria-hidden="true">
    <defs>
      <linearGradient id="dusk" x2="0" y2="1">
        <stop offset="0" stop-color="#090e2a"/>
        <stop offset="0.6" stop-color="#1b2766"/>
        <stop offset="0.9" stop-color="#53498c"/>
      </linearGradient>
      <StarGradients/>
    </defs>
    <rect x="-200" y="-100" width="760" height="350" fill="url(#dusk)"/>
    <Specks/>
    <path class="beam" class.on={seen is not none} d="M 112 160 L 215 62 L 250 116 Z"/>
    <g class="star" class.dimmed={@dip is not none} transform="translate(232 89)">
      <circle r="95" fill="url(#glow)"/>
      <circle r="33" fill="url(#disc)"/>
    </g>
    if @dip is some(dip) {
      <circle class="silhouette" key={dip.hour} cx="232" cy="95" r={F64(dip.dimming).sqrt() * 0.6}/>
    }
    <path
      class="cloud"
      class.here={@is_clouded}
      d="M 160 130 a 24 24 0 0 1 8 -46 a 42 42 0 0 1 78 -26 a 32 32 0 0 1 48 24 a 24 24 0 0 1 6 48 Z"
    />
    <Ground/>
  </svg>
}

view StarGradients() {
  <radialGradient id="glow">
    <stop offset="0.3" stop-color="#ffc766" stop-opacity="0.55"/>
    <stop offset="0.55" stop-color="#ff9d4d" stop-opacity="0.14"/>
    <stop offset="1" stop-color="#ff9d4d" stop-opacity="0"/>
  </radialGradient>
  <radialGradient id="disc">
    <stop offset="0" stop-color="#fffdf2"/>
    <stop offset="0.7" stop-color="#ffe9ad"/>
    <stop offset="1" stop-color="#ffbe5c"/>
  </radialGradient>
}

pub view Specks() {
  for i, speck in specks key i {
    <circle
      class="speck"
      cx={speck.x}
      cy={speck.y}
      r={speck.radius}
      style.animation-delay="{-370 * i}ms"
    />
  }
}

view Ground() {
  <path
    fill="#1a1f4b"
    d="M -200 215 L -40 196 L 30 210 L 190 200 L 255 182 L 320 204 L 420 188 L 560 215 V 250 H -200 Z"
  />
  <path
    fill="#38437f"
    d="M -200 240 Q -20 235 50 212 Q 100 200 160 217 Q 260 243 560 228 V 250 H -200 Z"
  />
  for x, height in [26, 36, 28] key x {
    <path
      fill="#0b1030"
      d="M {262 + x * 19} {238 - height} l 7 {height / 2} h -3 l 7 {height / 2} h -22 l 7 -{height / 2} h -3 Z"
    />
  }
  <path stroke="#c5cdf2" stroke-width="8" d="M 96 176 L 119 153"/>
  <path fill="#9aa6dc" d="M 66 186 a 28 28 0 0 1 36 -27 L 94 180 L 117 170 a 28 28 0 0 1 5 16 Z"/>
  <path fill="#151b45" d="M 63 185 h 62 v 4 h -3 v 23 h -56 v -23 h -3 Z"/>
  <path fill="#ffb95e" d="M 76 212 v -12 a 4.5 4.5 0 0 1 9 0 v 12 Z M 101 196 h 10 v 7 h -10 Z"/>
}
