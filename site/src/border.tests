// The Border switch, and what it shows on the page.
import json
import test_tabs { BrowserTab, css, wait }
import ./animals/stable
import ./looking {
  color_on_disc, color_on_pad, copies, download_svg, draw, has_color, has_poles, mirror, open_file,
  open_sharp, open_still, paper, patches, saved_disc, slide, stroke_count,
}
import ./picture/ruler { Place }
import ./picture/svg { svg_file }
import ./rules/disc { Tint }
import ./rules/drawing { Ink }
import ./rules/sketches { dash, still_with_border }

with test_tabs

// Leaves a still dash on the Horse's ring, and turns on its border.
fn open_bordered_dash() -> BrowserTab {
  tab = open_sharp(stable.first_disc())
  tab.click("Clear")
  for slider in ["Bob", "Lean", "Stretch", "Stride"] { slide(tab, slider, 0) }
  draw(tab, [(-50, 0), (50, 0)])
  tab.click("Border")
  tab
}

// The colors at the top dash's middle, and in its border, where the pole would be.
fn top_dash(tab: BrowserTab) -> List<Text> {
  [66.5, 67.2].map(out => color_on_disc(tab, mirror, out, 0.0))
}

// Which rings have a border, from the rim inward.
fn borders(tab: BrowserTab) -> List<Bool> { saved_disc(tab).rings.map(ring => ring.has_border) }

// Places across and out from a dash's middle. They're each 0.2 mm from an edge: along it, outward
// along the pole, off the round end, and beside the pole.
const round_a_dash: List<(F64, F64, Literal)> = [
  (3.1, 0.0, Ink.scarlet.color),
  (3.5, 0.0, Ink.soot.color),
  (3.7, 0.0, Ink.soot.color),
  (4.1, 0.0, Tint.sky.color),
  (0.0, 0.2, Ink.scarlet.color),
  (0.0, 0.6, Ink.soot.color),
  (0.0, 0.8, Ink.soot.color),
  (0.0, 1.2, Ink.gold.color),
  (3.75, 0.85, Tint.sky.color),
  (0.58, 5.5, Tint.sky.color),
]

test "all 13 dashes have their border, in the mirror, on paper and in the file" {
  set_time_limit(120s)
  tab = open_bordered_dash()
  expect saved_disc(tab) == still_with_border(:sky, [dash()])
  expect download_svg(tab).text() == svg_file(still_with_border(:sky, [dash()]))
  for target in [mirror, paper] {
    tab.set_printing(target == paper)
    width = tab.bounding_box(target).width
    for i in 0..13 {
      side = if i % 2 == 0 { 1.0 } else { -1.0 }
      for (across, up, color) in round_a_dash {
        (x, out) = (side * across, 66.5 + side * up)
        at = Place.polar(x.hypot(out), 360.0 * F64(i) / 13.0 + x.atan2(out).to_degrees())
        expect has_color(tab, target, width, at, color)
      }
    }
  }
}

test "the pad and the small pictures don't show it, and Paint and Erase don't pick it" {
  set_time_limit(120s)
  tab = open_bordered_dash()

  // The dash reaches 7 units from its line, a near miss 12, and the border would reach 17.
  expect color_on_pad(tab, 0, -4) == "scarlet" and color_on_pad(tab, 0, -14) == "sky"
  expect stroke_count(tab) == 1
  tab.click("Leaf")
  for tool in ["Paint", "Erase"] {
    tab.click(tool)
    draw(tab, [(0, -14)])
  }

  expect saved_disc(tab) == still_with_border(:sky, [dash()])
}

test "a flip is one step, and is kept by the browser and in a file" {
  set_time_limit(120s)
  tab = open_bordered_dash()
  tab.click("Undo")
  expect top_dash(tab) == ["scarlet", "gold"] and not tab.is_checked("Border")
  tab.click("Redo")
  tab.reload()
  wait(50ms)
  expect top_dash(tab) == ["scarlet", "soot"] and tab.is_checked("Border")

  tab.click("Save to a file")
  tab.click("Start over")
  expect not tab.is_checked("Border")
  open_file(tab, tab.downloads()[0].body)
  expect top_dash(tab) == ["scarlet", "soot"] and tab.is_checked("Border")
}

test "Clear leaves the switch on and only the poles, and Swap for leaves it on too" {
  set_time_limit(120s)
  tab = open_bordered_dash()
  expect patches(tab, mirror, 67.2, "soot").size == 13
  tab.click("Clear")
  expect tab.is_checked("Border") and has_poles(tab, mirror, 13)
  expect patches(tab, mirror, 67.2, "soot") == [] and top_dash(tab) == ["gold", "gold"]
  tab.click("Swap for Fox")
  expect tab.is_checked("Border")
}

test "each ring has its own switch, which is off at first and goes with it when it's moved" {
  tab = open_still()
  expect borders(tab) == [false, false, false]
  tab.click("Edit Tortoise")
  tab.click("Border")
  tab.click("Edit Horse")
  expect not tab.is_checked("Border") and copies(tab) == ["13", "11", "12"]
  tab.focus("Move Tortoise")
  for key in ["space", "up", "space"] { tab.press(key) }
  expect tab.is_checked("Border") and borders(tab) == [false, true, false]
  tab.click("Add a ring")
  expect not tab.is_checked("Border") and borders(tab) == [false, true, false, false]
}

test "it comes after Pole for the keyboard, and the note tells of the room that it takes" {
  tab = open_still()
  tab.focus("Pole")
  for key in ["tab", "space"] { tab.press(key) }
  expect tab.is_checked("Border") and tab.texts(css(".fit")) == ["Shrunk to 77% to fit"]
  tab.press("ctrl+z")
  expect not tab.is_checked("Border") and tab.texts(css(".fit")) == ["Shrunk to 82% to fit"]
}

test "two tabs keep each other's borders" {
  (first, second) = (open_still(), open_still())
  second.click("Edit Ostrich")
  for tab in [first, second] { tab.click("Border") }
  wait(100ms)
  expect borders(first) == [true, true, false] and borders(second) == borders(first)
}

test "a file with no word of borders has none, and gives the same SVG" {
  file = json.encode(stable.first_disc()).replace(`,"has_border":false`, "")
  expect not file.contains("border")
  tab = open_still()
  tab.click("Border")
  open_file(tab, file)
  tab.click("Replace it")
  expect not tab.is_checked("Border")
  expect download_svg(tab).text() == svg_file(stable.first_disc())
}
