import ./examples { planet, steady_sky }

// b crosses at hours 2 and 74, and c at 7. Hours 9 and 79 are clouded.
fn two_nights() -> List<Observation> {
  above = steady_sky([planet(70, 36, 2), planet(160, 50, 7)], clouded: [9, 79])
  above.watch(0) + above.watch(3)
}

fn labels_of(pairs: [(Hour, Lineup)]) -> Labels { Labels { by_hour: Map.of(pairs, pair => pair) } }

fn verdict_for_b(labels: Labels, period: Period, start: Int) -> Verdict {
  verdict(two_nights(), labels, 0, Orbit { period, start })
}

test "a steady hour crosses an orbit off, and a cloud or an unlabelled dip doesn't" {
  expect verdict_for_b(Labels {}, 36, 3) == :crossed_off(3)
  expect verdict_for_b(Labels {}, 70, 9) == :fits and verdict_for_b(Labels {}, 50, 7) == :fits
}

test "an orbit has to cross at its planet's dips, and not at those of others alone" {
  expect verdict_for_b(labels_of([(2, 1), (74, 1)]), 50, 2) == :misfit(74)
  expect verdict_for_b(labels_of([(2, 2), (74, 2)]), 36, 2) == :misfit(2)
  expect verdict_for_b(labels_of([(2, 3), (7, 2), (74, 0)]), 36, 2) == :fits
}

test "being crossed off comes first, even if a label is against the orbit earlier" {
  expect verdict_for_b(labels_of([(2, 1)]), 33, 7) == :crossed_off(73)
}

test "a label on an hour that has no dip, or hasn't been shown, counts for nothing" {
  stray = labels_of([(3, 1), (9, 1), (38, 2), (200, 1)])
  expect verdict_for_b(stray, 36, 2) == :fits and verdict_for_b(stray, 36, 3) == :crossed_off(3)
  expect labelled_dips(two_nights(), stray) == labelled_dips(two_nights(), Labels {})
}

test "a dip goes by its label, however deep it is" {
  dips = labelled_dips(two_nights(), labels_of([(2, 2), (7, 3)]))
  expect dips.map(dip => (dip.dimming, dip.blame())) == [(70, "c"), (160, "b + c"), (70, "")]
}

test "a period runs through the latest labelled dip, or else starts at 0" {
  expect through_latest([2, 74], 50).start == 24 and through_latest([], 50).start == 0
}
