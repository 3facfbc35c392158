// How many copies a ring holds, and how fast that makes them seem to travel.
//
// Between two flashes the disc turns by 1/slots, which brings each copy to within
// 1/slots - 1/copies of where its neighbor was. The eye takes the two for one animal, so in a whole
// turn of the disc that animal seems to travel (copies - slots) / copies of a lap.

pub const min_slots = 8
pub const max_slots = 16
pub const max_drift = 90

pub type Slots = Int where min_slots <= it <= max_slots

// A speed round the ring, in degrees for each turn of the disc. Forward is positive.
pub type Drift = Int where -max_drift <= it <= max_drift

// No drift is best matched by a number outside this range, as `closest_copies` proves.
pub const min_copies = 6
pub const max_copies = 21

pub type Copies = Int where min_copies <= it <= max_copies

// How far the drift of this many copies is from the wanted one, multiplied by the copies so that
// it's a whole number.
spec fn scaled_miss(slots: Int, wanted: Int, copies: Int) -> Int {
  miss = 360 * (copies - slots) - wanted * copies
  if miss < 0 { -miss } else { miss }
}

spec fn are_tied(slots: Int, wanted: Int, one: Int, other: Int) -> Bool {
  scaled_miss(slots, wanted, one) * other == scaled_miss(slots, wanted, other) * one
}

// The number of copies whose drift is nearest to the wanted one. A tie goes to the slower drift.
pub fn closest_copies(slots: Slots, wanted: Drift) -> Copies {
  // No whole number of copies, however large, comes closer.
  claim every other: Int {
    if other >= 1 {
      scaled_miss(slots, wanted, result) * other <= scaled_miss(slots, wanted, other) * result
    }
  }

  // Any other number that comes just as close has a faster drift.
  claim every other: Int {
    if other >= 1 and other != result and are_tied(slots, wanted, result, other) {
      (result - slots).abs() * other < (other - slots).abs() * result
    }
  }

  // An animal never runs the opposite way from the one that was asked for.
  claim if wanted >= 0 { result >= slots }
  claim if wanted <= 0 { result <= slots }

  // It moves less than half of the way to its neighbor in a flash, or the eye would lose it.
  claim 2 * (result - slots).abs() < slots

  // The exact answer is seldom whole, so it lies between these two.
  fewer = 360 * slots / (360 - wanted)
  more = fewer + 1
  too_slow_by = (360 * slots - (360 - wanted) * fewer) * more
  too_fast_by = ((360 - wanted) * more - 360 * slots) * fewer
  if too_slow_by < too_fast_by or (too_slow_by == too_fast_by and wanted > 0) {
    fewer
  } else {
    more
  }
}

// One drift to stand for all of those that give the same number of copies.
pub fn lowest_alike(slots: Slots, wanted: Drift) -> Drift {
  claim closest_copies(slots, result) == closest_copies(slots, wanted)
  claim every lower in -max_drift..result {
    closest_copies(slots, lower) != closest_copies(slots, wanted)
  }

  copies = closest_copies(slots, wanted)
  for drift in -max_drift..wanted {
    if closest_copies(slots, drift) == copies { return drift }
  }

  wanted
}

// The drift that this many copies really have, in degrees for each turn of the disc.
pub fn drift_of(slots: Slots, copies: Copies) -> F64 { 360.0 * F64(copies - slots) / F64(copies) }

// A number of copies that can be asked for, and where it lies among the drifts.
pub data Notch { key copies: Copies, drift: F64 }

// The first and last notches may lie beyond what can be asked for, and are then put at the limit.
pub fn notches(slots: Slots) -> List<Notch> {
  limit = F64(max_drift)
  var found = List<Notch>()
  for copies in closest_copies(slots, -max_drift)..=closest_copies(slots, max_drift) {
    found.push(Notch { copies, drift: drift_of(slots, copies).clamp(-limit, limit) })
  }

  found
}
