// The measurements of the printed disc. Lengths are in micrometers, so that they're whole numbers.

pub const millimeter = 1000

// The two that the maker chooses are in millimeters, as they are on the page and in a file.
pub const min_size = 120
pub const max_size = 350
pub const size_step = 10

pub type DiscSize = Int where min_size <= it <= max_size and it % size_step == 0

pub type Millimeters = Decimal(1)
pub type SlotWidth = Millimeters where 10 <= it.units <= 60 and it.units % 5 == 0

pub const slot_widths: List<SlotWidth> = [1, 1.5, 2, 2.5, 3, 3.5, 4, 4.5, 5, 5.5, 6]

pub fn disc_radius(size: DiscSize) -> Int { size * millimeter / 2 }

// A slot is a notch in the rim, which scissors can cut.
const slot_depth = 11 * millimeter

// No part of a slot is nearer to the center than this.
pub fn slot_bottom(size: DiscSize) -> Int { disc_radius(size) - slot_depth }

pub fn slot_gap(width: SlotWidth) -> Int { width.units * millimeter / 10 }

// The rings keep this far from the slots, to allow for a slip of the scissors.
pub const slot_margin = 2 * millimeter

// The rings and the hub are designed for a disc that's 180 mm across, where they reach out to 77.
// This gives what one of their lengths becomes on a disc of any size.
pub fn in_proportion(size: DiscSize, length: Int) -> Int {
  length * (slot_bottom(size) - slot_margin) / (77 * millimeter)
}

// How far a border reaches beyond its animal's ink.
pub fn border_width(size: DiscSize) -> Int { in_proportion(size, 600) }

pub const max_rings = 4

pub type RingCount = Int where 1 <= it <= max_rings
type Radius = Int where 9 * millimeter <= it <= 162 * millimeter

// The space that a ring takes up, on a disc of this size. The hub grows with the disc, so there's
// always room for a border, which does too.
pub data Band { size: DiscSize, inner: Radius, outer: Radius }
  where 7 * millimeter <= outer - inner <= 62 * millimeter
    and inner >= 80 * size
    and outer <= slot_bottom(size) - slot_margin

pub fn Band.middle(self) -> Int { (@inner + @outer) / 2 }
pub fn Band.height(self) -> Int { @outer - @inner }

// The radius of each edge between the rings of a 180 mm disc, in millimeters, from the outside in.
// Inner rings are thinner, since their slices are too narrow for a large drawing anyway.
table edge(rings: RingCount, index: Int) -> Int {
  _ | 0 => 77
  1 | _ => 48
  2 | 1 => 52
  2 | _ => 29
  3 | 1 => 56
  3 | 2 => 35
  3 | _ => 20
  4 | 1 => 59
  4 | 2 => 42
  4 | 3 => 28
  _ | _ => 16
}

// The band of the ring that's `index` places in from the rim.
pub fn band(size: DiscSize, rings: RingCount, index: Int) -> Band {
  require 0 <= index < rings

  claim result.size == size

  // The rings begin 13 mm inside the rim.
  claim if index == 0 { result.outer == 500 * size - 13_000 }

  Band {
    size,
    inner: in_proportion(size, edge(rings, index + 1) * millimeter),
    outer: in_proportion(size, edge(rings, index) * millimeter),
  }
}

pub proof fn rings_never_overlap(size: DiscSize, rings: RingCount, outside: Int, inside: Int) {
  require 0 <= outside < inside < rings

  claim band(size, rings, inside).outer <= band(size, rings, outside).inner
}

test "every ring has a band, and they meet edge to edge" {
  for size in min_size..=max_size by size_step {
    for rings in 1..=max_rings {
      expect band(size, rings, 0).outer == 500 * size - 13_000
      for index in 1..rings {
        expect band(size, rings, index).outer == band(size, rings, index - 1).inner
      }
    }
  }
}
