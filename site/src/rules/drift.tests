test "an extra copy creeps forward, and a missing one drifts back" {
  expect drift_of(12, 13).to_fixed(1) == "27.7"
  expect drift_of(12, 12) == 0.0
  expect drift_of(12, 11).to_fixed(1) == "-32.7"
}

test "the count changes halfway between two drifts" {
  expect closest_copies(12, 13) == 12 and closest_copies(12, 14) == 13
  expect closest_copies(12, -16) == 12 and closest_copies(12, -17) == 11
}

test "the nearest drift wins, even where rounding the count would give another" {
  // This asks for 6.49 copies. Seven drift at -51.4, which is nearer than the -120 of six.
  expect closest_copies(8, -84) == 7
}

test "a tie goes to the slower drift" {
  expect closest_copies(8, 20) == 8
  expect closest_copies(10, -20) == 10
}

test "every request agrees with a search through all the counts" {
  for slots in min_slots..=max_slots {
    for wanted in -max_drift..=max_drift {
      chosen = (drift_of(slots, closest_copies(slots, wanted)) - F64(wanted)).abs()
      for other in 1..=60 {
        step = 360.0 / F64(slots) - 360.0 / F64(other)
        expect chosen <= (step * F64(slots) - F64(wanted)).abs() + 1e-9
      }
    }
  }
}

test "there's a notch for each count that can be reached" {
  expect notches(12).map(notch => notch.copies) == [10, 11, 12, 13, 14, 15, 16]
  expect notches(8).map(notch => notch.drift.round()) == [-90.0, -51.0, 0.0, 40.0, 72.0, 90.0]
}

test "every drift that gives thirteen copies on twelve slots has the same one stand for it" {
  for drift in 14..=39 { expect lowest_alike(12, drift) == 14 }
  expect lowest_alike(12, 40) == 40
}
