import ./drift { Drift, closest_copies, drift_of }

fn degrees(ticks: Int) -> F64 { radians(ticks).to_degrees().round_to(6) }

test "eight things stand 45 degrees apart" {
  expect evenly_spaced(8).map(degrees)
    == [0.0, -45.0, -90.0, -135.0, -180.0, -225.0, -270.0, -315.0]
}

test "the view holds until the next slot comes by" {
  expect last_flash(12, full_turn / 12 - 1) == 0
  expect degrees(last_flash(12, full_turn / 12)) == 30.0
  expect degrees(last_flash(12, full_turn - 1)) == 330.0
}

test "stepping goes round in both directions" {
  expect degrees(flash_after(12, 5, -1)) == 330.0
  expect flash_after(12, full_turn - 1, 1) == 0
}

test "each flash has one of the disc's own slots at the top" (slots: Slots, time: u32) {
  expect evenly_spaced(slots).has(-last_flash(slots, Int(time) * 1009 % full_turn))
}

test "an animal seen in flashes travels at the drift that's promised" (
  slots: Slots,
  wanted: Drift,
) {
  copies = closest_copies(slots, wanted)
  seen_next_at = evenly_spaced(copies)[1] + flash_after(slots, 0, 1)
  expect degrees(seen_next_at * slots).is_near(drift_of(slots, copies), 1e-5)
}
