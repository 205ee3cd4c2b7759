import ./orbits

const pair: List<Depth> = [70, 160]
const twins: List<Depth> = [100, 116]

fn signs(reading: Reading, depths: [Depth]) -> (Sign, Sign) {
  (sign_of(reading, depths, 0), sign_of(reading, depths, 1))
}

test "a dip's depth says which planets made it" {
  expect signs(:clear(12), pair) == (:absent, :absent)
  expect signs(:clear(58), pair) == (:crossed, :absent)
  expect signs(:clear(172), pair) == (:absent, :crossed)
  expect signs(:clear(230), pair) == (:crossed, :crossed)
  expect signs(:clouded, pair) == (:clouded, :clouded)
}

test "a dip that fits either twin is held against neither" {
  expect signs(:clear(103), twins) == (:crossed, :absent)
  expect signs(:clear(104), twins) == (:unsure, :unsure)
  expect signs(:clear(112), twins) == (:unsure, :unsure)
  expect signs(:clear(113), twins) == (:absent, :crossed)
}

test "the third planet is told from the other two together" {
  expect explanations(160, [50, 110, 220]) == [3]
  expect explanations(220, [50, 110, 220]) == [4]
}

fn standing_after(readings: [(Hour, Reading)]) -> List<Orbit> {
  clues = readings.map(((hour, reading)) => clue_from(Observation { hour, reading }, [120], 0))
  standing(orbits.all(), clues)
}

test "two sightings could be one orbit apart or several" {
  left = standing_after([(2, :clear(120)), (74, :clear(115))])
  expect left.map(orbit => (Int(orbit.period), orbit.start)) == [(18, 2), (24, 2), (36, 2), (72, 2)]
}

test "a clear hour between two sightings crosses periods off, and a clouded one doesn't" {
  after_clear = standing_after([(2, :clear(120)), (26, :clear(3)), (74, :clear(115))])
  expect after_clear.map(orbit => Int(orbit.period)) == [18, 36, 72]

  after_cloud = standing_after([(2, :clear(120)), (26, :clouded), (74, :clear(115))])
  expect after_cloud.map(orbit => Int(orbit.period)) == [18, 24, 36, 72]
}

test "a steady hour crosses off one start of each period" {
  expect standing_after([(100, :clear(0))]).size == 2508 - 57
}
