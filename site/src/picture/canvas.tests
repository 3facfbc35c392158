// The fitting allows for a round pen of the stroke's own width, so each canvas has to use one.
import test_tabs { BrowserTab }
import ../looking { color_on_pad, has_color, mirror, open_sharp, paper }
import ../rules/disc { Animal, Disc, Ring, Tint }
import ../rules/drawing { Ink }
import ../rules/sketches { line }
import ./ruler { Place }

with test_tabs

// A bracket with two ends and a sharp corner. Its ink reaches 30 units from its line.
fn open_bracket() -> BrowserTab {
  bracket = line([(-100, -100), (100, -100), (100, -100), (100, 100)], ink: :leaf, width: 60)
  open_sharp(Disc(12, Ring { tint: :sky, animal: Animal { drawing: [bracket] } }))
}

// Places on the pad, just inside the ink and just outside it: at a side, at an end and at the
// corner. A square end would cover the third of those outside, and a miter the fourth.
const inside: List<(Int, Int)> = [(0, -124), (-124, -100), (-117, -117), (117, -117)]
const outside: List<(Int, Int)> = [(0, -136), (-136, -100), (-126, -126), (126, -126)]

// A lone ring's middle is 62.5 mm out, and a unit of the pad is 0.08 mm on it.
fn expect_round(tab: BrowserTab, target: Str, forward: F64) {
  width = tab.bounding_box(target).width
  for (places, color) in [(inside, Ink.leaf.color), (outside, Tint.sky.color)] {
    for (x, y) in places {
      at = Place { x: forward * 0.08 * F64(x), y: 0.08 * F64(y) - 62.5 }
      expect has_color(tab, target, width, at, color)
    }
  }
}

test "the pen is round and of its real width on the pad" {
  tab = open_bracket()
  expect inside.all(((x, y)) => color_on_pad(tab, x, y) == "leaf")
  expect outside.all(((x, y)) => color_on_pad(tab, x, y) == "sky")
}

test "so it is in the mirror" { expect_round(open_bracket(), mirror, 1.0) }

test "so it is on paper, where the drawing is reversed" {
  tab = open_bracket()
  tab.set_printing(true)
  expect_round(tab, paper, -1.0)
}
