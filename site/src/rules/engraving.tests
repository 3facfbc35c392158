import math { pi }
import ./disc { Animal }
import ./drift { Drift, Slots }
import ./layout { DiscSize, RingCount }
import ./motion { Motion }
import ./sketches { disc_of, line }

// This measures with real trigonometry, and shares nothing with `RingSlice.holds`.
fn expect_clear(disc: Disc) {
  for index in 0..disc.rings.size {
    space = band(disc.size, disc.rings.size, index)
    figures = engrave(disc, index)
    border = if disc.rings[index].has_border { 600 * (disc.size - 26) / 154 } else { 0 }
    for mark in figures.flat_map(figure => figure.marks) {
      for spot in mark.spots {
        (x, y, reach) = (F64(spot.across), F64(spot.out), F64(mark.reach + border))
        radius = x.hypot(y)
        expect F64(space.inner) <= radius - reach
        expect radius + reach <= F64(space.outer) <= F64(500 * disc.size - 13_000)
        expect x.abs().atan2(y) + (reach / radius).asin() < pi / F64(figures.size)
      }
    }
  }
}

test "no copy touches a slot, another ring or its neighbor" (
  animal: Animal,
  rings: RingCount,
  slots: Slots,
  drift: Drift,
  size: DiscSize,
  has_border: Bool,
) {
  expect_clear(disc_of(animal, rings, slots, drift, size: size, has_border: has_border))
}

test "nor does a frame round the whole pad, in the widest pen and the wildest motion" {
  frame = line([(-300, -200), (300, -200), (300, 200), (-300, 200)], width: 60)
  motion = Motion { bob: 100, lean: 100, stretch: 100, stride: 100 }
  (animal, size) = (Animal { drawing: [frame], motion }, each(120, 180, 350))
  (rings, slots, drift) = (each(1, 2, 3, 4), each(8, 16), each(-90, 90))
  expect_clear(disc_of(animal, rings, slots, drift, size: size, has_border: each(false, true)))
}

test "nor does the largest drawing that a file may hold, in the smallest slice" {
  frame = line([(-1000, -1000), (1000, -1000), (1000, 1000), (-1000, 1000)], width: 60)
  has_border = each(false, true)
  expect_clear(disc_of(Animal { drawing: [frame] }, 4, 16, 90, size: 120, has_border: has_border))
}

test "each copy is the next pose of the drawing" {
  animal = Animal { drawing: [line([(0, 0)], ink: :leaf)], motion: Motion { bob: 50 } }
  figures = engrave(disc_of(animal, 4, 8, 0), 0)

  // The ring's middle is 68 mm out, and its scale is 50.
  expect figures.map(figure => figure.marks[0].spots[0].out - 68_000)
    == [0, 1050, 1500, 1050, 0, -1050, -1500, -1050]
  expect figures[0].marks[0] is Mark { ink: :leaf, reach: 250, is_filled: false, .. }
}
