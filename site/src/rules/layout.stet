// The measurements of the printed disc. Lengths are in micrometers, so that they're whole numbers.

pub const millimeter = 1000

// A disc that's 180 mm across fits on both A4 and US Letter.
pub const disc_radius = 90 * millimeter

// A slot is a notch in the rim, which scissors can cut. No part of one is nearer to the center than
// `slot_bottom`.
pub const slot_bottom = 79 * millimeter
pub const slot_width = 3 * millimeter

// The rings keep this far from the slots, to allow for a slip of the scissors.
pub const slot_margin = 2 * millimeter

pub const max_rings = 4

pub type RingCount = Int where 1 <= it <= max_rings
type Radius = Int where 16 * millimeter <= it <= slot_bottom - slot_margin

// The space that a ring takes up.
pub data Band { inner: Radius, outer: Radius } where outer - inner >= 12 * millimeter

pub fn Band.middle(self) -> Int { (@inner + @outer) / 2 }
pub fn Band.height(self) -> Int { @outer - @inner }

// The radius of each edge between rings, in millimeters, from the outside in. Inner rings are
// thinner, since their slices are too narrow for a large drawing anyway.
table edge(rings: RingCount, index: Int) -> Int {
  _ | 0 => 77
  1 | _ => 48
  2 | 1 => 52
  2 | _ => 29
  3 | 1 => 56
  3 | 2 => 35
  3 | _ => 20
  4 | 1 => 59
  4 | 2 => 42
  4 | 3 => 28
  _ | _ => 16
}

// The band of the ring that's `index` places in from the rim.
pub fn band(rings: RingCount, index: Int) -> Band {
  require 0 <= index < rings

  Band { inner: edge(rings, index + 1) * millimeter, outer: edge(rings, index) * millimeter }
}

pub proof fn rings_never_overlap(rings: RingCount, outside: Int, inside: Int) {
  require 0 <= outside < inside < rings

  claim band(rings, inside).outer <= band(rings, outside).inner
}

test "every ring has a band, and they meet edge to edge" {
  for rings in 1..=max_rings {
    expect band(rings, 0).outer == 77_000
    for index in 1..rings {
      expect band(rings, index).outer == band(rings, index - 1).inner
    }
  }
}
