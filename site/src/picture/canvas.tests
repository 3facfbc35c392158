// The fitting allows for a round pen of the stroke's own width, so each canvas has to use one.
import test_tabs { BrowserTab }
import ../looking { color_on_pad, has_color, mirror, open_sharp, paper }
import ../rules/disc { Animal, Disc, Ring, Tint }
import ../rules/drawing { Ink, Stroke }
import ../rules/sketches { line }
import ./ruler { Place }

with test_tabs

fn open_drawing(stroke: Stroke) -> BrowserTab {
  open_sharp(Disc(12, Ring { tint: :sky, animal: Animal { drawing: [stroke] } }))
}

// A bracket with two ends and a sharp corner. Its ink reaches 30 units from its line.
fn open_bracket() -> BrowserTab {
  open_drawing(line([(-100, -100), (100, -100), (100, -100), (100, 100)], ink: :leaf, width: 60))
}

// Places on the pad, just inside the ink and just outside it: at a side, at an end and at the
// corner. A square end would cover the third of those outside, and a miter the fourth.
const inside: List<(Int, Int)> = [(0, -124), (-124, -100), (-117, -117), (117, -117)]
const outside: List<(Int, Int)> = [(0, -136), (-136, -100), (-126, -126), (126, -126)]

// A lone ring's middle is 62.5 mm out, and a unit of the pad is 0.08 mm on it.
fn is_painted(tab: BrowserTab, target: Str, places: [(Int, Int)], color: Str) -> Bool {
  width = tab.bounding_box(target).width
  forward = if target == paper { -1.0 } else { 1.0 }
  places.all(((x, y)) => {
    at = Place { x: forward * 0.08 * F64(x), y: 0.08 * F64(y) - 62.5 }
    has_color(tab, target, width, at, color)
  })
}

test "the pen is round and of its real width on the pad" {
  tab = open_bracket()
  expect inside.all(((x, y)) => color_on_pad(tab, x, y) == "leaf")
  expect outside.all(((x, y)) => color_on_pad(tab, x, y) == "sky")
}

test "so it is in the mirror, and on paper" {
  (tab, target) = (open_bracket(), each(mirror, paper))
  tab.set_printing(target == paper)
  expect is_painted(tab, target, inside, Ink.leaf.color)
  expect is_painted(tab, target, outside, Tint.sky.color)
}

test "a shape that's drawn round twice has no hole, and its outline has its real width" {
  corners = [(-100, -100), (100, -100), (100, 100), (-100, 100)].flat_map(it => [it, it])
  square = Stroke { ..line(corners + corners, ink: :leaf, width: 60), is_filled: true }
  (tab, target) = (open_drawing(square), each(mirror, paper))
  tab.set_printing(target == paper)
  expect is_painted(tab, target, [(0, 0), (0, -64)], Ink.leaf.color)
  expect is_painted(tab, target, inside + [(0, -76)], Ink.soot.color)
  expect is_painted(tab, target, outside, Tint.sky.color)
}

test "the border of a shape that's smaller than the border's pen has no hole" {
  set_time_limit(120s)
  speck = Stroke {
    ..line([(-2, 0), (0, -2), (2, 0), (0, 2)], ink: :leaf, width: 2),
    is_filled: true,
  }

  tab = open_sharp(Disc(12, Ring {
    tint: :sky,
    animal: Animal { drawing: [speck] },
    has_border: true,
  }))

  target = each(mirror, paper)
  tab.set_printing(target == paper)

  // The shape's ink reaches 2.5 units from its middle, and the border 10.
  expect is_painted(tab, target, [(4, 0), (0, -4), (-3, 3), (0, 8), (-8, 0)], Ink.soot.color)
  expect is_painted(tab, target, [(13, 0), (0, -13), (-9, 9)], Tint.sky.color)
}
