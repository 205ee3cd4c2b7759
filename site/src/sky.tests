import ./examples { planet, steady_sky }

fn dips(record: [Observation]) -> List<Observation> {
  record.filter(seen => seen.reading != :clear(0))
}

test "a night runs from dusk to dawn, and shows the crossings in it" {
  sky = steady_sky([planet(120, 26, 1)])
  expect sky.watch(1).map(seen => Int(seen.hour))
    == [24, 25, 26, 27, 28, 29, 30, 31, 32, 33, 34, 35]
  expect dips(sky.watch(1)) == [Observation { hour: 27, reading: :clear(120) }]
}

test "a crossing by day isn't seen" {
  sky = steady_sky([planet(120, 48, 12)])
  expect dips(sky.watch(0)).is_empty() and dips(sky.watch(1)).is_empty()
}

test "two planets that cross together make one deeper dip" {
  sky = steady_sky([planet(70, 30, 4), planet(160, 41, 4)])
  expect dips(sky.watch(0)) == [Observation { hour: 4, reading: :clear(230) }]
}

test "a cloud hides a crossing" {
  sky = steady_sky([planet(120, 30, 4)], clouded: [4])
  expect dips(sky.watch(0)) == [Observation { hour: 4, reading: :clouded }]
}

expect percent(7) == "0.07%" and percent(230) == "2.30%"
