// A large disc's pieces, measured on their canvases against the SVG file of the whole disc.
import test_tabs { BrowserTab, css, role, wait }
import ./looking { is_color, open_sharp, open_still }
import ./picture/ruler { Place, read_svg, sample }
import ./picture/svg { svg_file }
import ./rules/disc { Disc, Tint }
import ./rules/drawing { Ink }
import ./rules/layout { DiscSize }
import ./rules/sketches { dash, first_disc_with, still_with_border }

with test_tabs

fn disc_to_print(size: DiscSize) -> Disc {
  first_disc_with([:size(size), :slot_width(4.5), :slots(13)])
}

// The part of the disc that a sheet should have, in millimeters from the center.
data Part { name: Text, left: F64, top: F64, right: F64, bottom: F64 }

fn parts(size: Int) -> List<Part> {
  rim = F64(size) / 2.0
  if size <= 180 {
    return [Part { name: "The disc", left: -rim, top: -rim, right: rim, bottom: rim }]
  }

  left = Part { name: "Left half", left: -rim, top: -rim, right: 5.0, bottom: rim }
  right = Part { ..left, name: "Right half", left: -5.0, right: rim }
  if size <= 240 { return [left, right] }
  [
    Part { ..left, name: "Top left quarter", bottom: 5.0 },
    Part { ..right, name: "Top right quarter", bottom: 5.0 },
    Part { ..left, name: "Bottom left quarter", top: -5.0 },
    Part { ..right, name: "Bottom right quarter", top: -5.0 },
  ]
}

// A part is in the middle of its canvas, and is measured at 96 of the browser's pixels to the inch.
fn is_printed(tab: BrowserTab, part: Part, at: Place, color: Str) -> Bool {
  target = role(:img, "{part.name} on paper")
  box = tab.bounding_box(target)
  x = box.width / 2.0 + (at.x - (part.left + part.right) / 2.0) * 96.0 / 25.4
  y = box.height / 2.0 + (at.y - (part.top + part.bottom) / 2.0) * 96.0 / 25.4
  is_color(tab.color_at(target, x, y), color)
}

test "each piece is its part of the disc at true size, and so is a strip that two of them share" {
  set_time_limit(120s)
  size = each(120, 190, 240, 250, 350)
  (tab, file) = (open_sharp(disc_to_print(size)), read_svg(svg_file(disc_to_print(size))))
  tab.set_printing(true)
  for part in parts(size) {
    // Of every three places, one is within 5 mm of each center line. They're all near an edge.
    var probes = [0, 0, 0]
    for i in 1..6000 {
      if probes[i % 3] == 8 { continue }
      (across, down) = ((F64(i) * 0.7548777).floor_mod(1.0), (F64(i) * 0.5698403).floor_mod(1.0))
      at = Place {
        x: if i % 3 == 1 {
          9.6 * across - 4.8
        } else {
          part.left + across * (part.right - part.left)
        },
        y: if i % 3 == 2 { 9.6 * down - 4.8 } else { part.top + down * (part.bottom - part.top) },
      }

      found = sample(file, at)
      if not (0.15 < found.clearance < 0.35) { continue }
      expect is_printed(tab, part, at, found.color)
      probes[i % 3] += 1
    }

    expect probes == [8, 8, 8]
  }
}

test "on the quarters of the largest disc, a dash is 1.71 mm wide and its border 1.26" {
  set_time_limit(120s)
  tab = open_sharp(still_with_border(:sky, [dash()]))
  tab.type("Size", "350 mm")
  tab.set_printing(true)

  // These go out and in from the top dash, which both top quarters have, and keep off the pole.
  (scarlet, soot, sky) = (Ink.scarlet.color, Ink.soot.color, Tint.sky.color)
  for part in parts(350)[..2] {
    for (off, color) in [(0.75, scarlet), (0.96, soot), (2.01, soot), (2.22, sky)] {
      for side in [-1.0, 1.0] {
        expect is_printed(tab, part, Place { x: 3.0, y: side * off - 139.91 }, color)
      }
    }
  }
}

test "a piece stops 5 mm past a center line, and has a cross beyond each end of that line" {
  set_time_limit(120s)
  size = each(190, 240, 250, 350)
  tab = open_sharp(disc_to_print(size))
  tab.set_printing(true)
  for part in parts(size) {
    (x_side, y_side) =
      (if part.right == 5.0 { 1.0 } else { -1.0 }, if part.bottom == 5.0 { 1.0 } else { -1.0 })
    var crosses: List<Place> = [
      Place { x: 0.0, y: part.top - 2.0 },
      Place { x: 0.0, y: part.bottom + 2.0 },
    ]
    var ends: List<(Place, Place)> = [
      (Place { x: 4.8 * x_side, y: -8.0 * y_side }, Place { x: 5.2 * x_side, y: -8.0 * y_side }),
    ]
    if size >= 250 {
      crosses += [Place { x: part.left - 2.0, y: 0.0 }, Place { x: part.right + 2.0, y: 0.0 }]
      ends.push(
        (Place { x: -8.0 * x_side, y: 4.8 * y_side }, Place { x: -8.0 * x_side, y: 5.2 * y_side })
      )
    }

    for (inside, outside) in ends {
      expect not is_printed(tab, part, inside, "clear") and is_printed(tab, part, outside, "clear")
    }

    for cross in crosses {
      for (x, y) in [(1.0, 0.0), (-1.0, 0.0), (0.0, 1.0), (0.0, -1.0)] {
        expect is_printed(tab, part, Place { x: cross.x + x, y: cross.y + y }, "#000000")
        expect is_printed(
          tab,
          part,
          Place { x: cross.x + x + 0.25 * y, y: cross.y + y + 0.25 * x },
          "clear",
        )
      }
    }
  }
}

test "the dialog shows each piece by name, and says how many sheets there will be" {
  set_time_limit(120s)
  (size, sheets) = each((180, "1 sheet"), (190, "3 sheets"), (240, "3 sheets"), (250, "5 sheets"))
  tab = open_still()
  tab.resize(340, 700)
  tab.type("Size", "{size} mm")
  tab.type("Slot width", "1.5 mm")
  tab.click("Print the disc")
  expect tab.is_visible("{sheets} of A4 or Letter")
    and not tab.overflows_horizontally(css("dialog"))
  expect tab.is_visible("It's {size} mm across, and its slots are 1.5 mm wide.")
  expect tab.count(css("dialog canvas")) == parts(size).size
  expect tab.bounding_boxes(css("dialog canvas, .primary:focus"))
    .all(it => 0.0 < it.y < 700.0 - it.height)
  for part in parts(size) {
    expect size == 180 or tab.is_visible(part.name)
    expect is_inked(tab, part)
  }

  // Only the pieces that there are get a step to join them.
  steps = tab.texts(css(".sheets li")).filter(step => step.starts_with("Trim"))
  expect steps.size == parts(size).size / 2
  expect steps.any(step => step.contains("right half")) == (parts(size).size == 2)
}

fn is_inked(tab: BrowserTab, part: Part) -> Bool {
  target = role(:img, "{part.name} on paper")
  box = tab.bounding_box(target)
  tab.color_at(target, box.width / 2.0, box.height / 2.0).a == 255
}

test "every piece is printed with its name, and a bar to measure" {
  set_time_limit(120s)
  size = each(120, 240, 350)
  tab = open_sharp(disc_to_print(size))
  if each(true, false) { tab.click("Print the disc") }
  tab.set_printing(true)
  check = "Print at 100%, and measure this bar. It should be 50 mm long."
  expect tab.texts(css(".check")) == parts(size).map(_ => Text(check))
  expect size == 120 or tab.texts(css(".sheet strong")) == parts(size).map(part => part.name)
  expect tab.bounding_boxes(css(".bar rect")).map(bar => (bar.width * 25.4 / 96.0).to_fixed(1))
    == parts(size).map(_ => Text("50.0"))
}

test "the open dialog follows a size that's chosen in another tab" {
  set_time_limit(120s)
  (tab, other) = (open_still(), open_still())
  tab.click("Print the disc")
  for size in [350, 200, 240, 120] {
    other.type("Size", "{size} mm")
    wait(100ms)
    expect tab.count(css("dialog canvas")) == parts(size).size
    expect parts(size).all(part => is_inked(tab, part))
  }
}
