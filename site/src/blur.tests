// Real blur, measured on the mirror's canvas.
import math { pi }
import test_tabs { BrowserTab, TestColor, wait }
import ./animals/stable
import ./looking {
  color_on_pad, download_svg, draw, has_poles, mirror, open_sharp, open_still, paper, pixel,
}
import ./picture/ruler { Place, SvgPath, read_svg, sample }
import ./picture/svg { svg_file }
import ./rules/layout { DiscSize, SlotWidth }
import ./rules/sketches { first_disc_with, still_with_border, upright_dash }

with test_tabs

// The color at 75.5 mm from the center, this many millimeters clockwise from an angle.
fn beside(tab: BrowserTab, millimeters: F64, degrees: F64 = 0.0) -> TestColor {
  (x, y) = pixel(tab, mirror, 75.5, degrees + (millimeters / 75.5).to_degrees())
  tab.color_at(mirror, x, y)
}

// The sky has 226 of blue, and gold has 56.
fn gold_share(color: TestColor) -> F64 { F64(226 - color.b) / 170.0 }

// Halving a level rounds it, so each may be out by one.
fn is_sky(color: TestColor) -> Bool {
  [color.r - 197, color.g - 224, color.b - 226].all(off => off.abs() <= 1) and color.a == 255
}

// Clearing the Horse leaves its poles, which are 0.76 mm wide.
fn open_blurred_poles() -> BrowserTab {
  tab = open_sharp(stable.first_disc())
  tab.click("Clear")
  tab.click("Real blur")
  tab
}

test "a pole is spread evenly to both sides, by as much as the slots are wide" {
  set_time_limit(120s)
  tab = open_blurred_poles()
  for side in [-1.0, 1.0] {
    for out in [0.0, 0.4, 0.8] {
      expect gold_share(beside(tab, out * side)).is_near(0.28, 0.02)
    }

    expect gold_share(beside(tab, 1.5 * side)) > 0.03 and is_sky(beside(tab, 2.0 * side))
  }

  expect is_sky(beside(tab, 0.0, degrees: 180.0 / 13.0))
  tab.type("Slot width", "1 mm")
  expect gold_share(beside(tab, 0.0)) > 0.7
  for side in [-1.0, 1.0] {
    expect gold_share(beside(tab, 0.6 * side)) > 0.1 and is_sky(beside(tab, 1.1 * side))
  }

  tab.click("Real blur")
  expect gold_share(beside(tab, 0.0)) > 0.98 and is_sky(beside(tab, 0.65))
}

test "it's the same while the disc spins" {
  set_time_limit(120s)
  tab = open_blurred_poles()
  tab.click("Spin")
  wait(300ms)
  for out in [-0.8, 0.0, 0.8] {
    expect gold_share(beside(tab, out, degrees: 90.0)).is_near(0.28, 0.02)
  }
}

// The mean of the file's colors along an arc, as red, green, blue and opacity. The file is
// reversed.
fn mean_color(paths: [SvgPath], radius: F64, degrees: F64, sweep: F64) -> List<F64> {
  var sums = List.filled(4, 0.0)
  for i in 0..100 {
    color = sample(paths, Place.polar(radius, sweep * (F64(i) - 49.5) / 100.0 - degrees)).color
    if color == "clear" { continue }
    rgb = color[1..].parse_digits(16) else panic("that isn't a color")
    for j, level in [rgb >> 16, (rgb >> 8) % 256, rgb % 256, 255] { sums[j] += F64(level) / 100.0 }
  }

  sums
}

test "a flash is the file's face, averaged over the angle for which the file's slots are open" {
  set_time_limit(120s)
  cut: (DiscSize, SlotWidth) = each((120, 6), (180, 3), (350, 4.5))
  disc = first_disc_with([:size(cut.0), :slot_width(cut.1)])
  tab = open_sharp(disc)
  tab.click("Real blur")
  tab.click("Next flash")
  (paths, rim, width) = (read_svg(svg_file(disc)), F64(cut.0) / 2.0, tab.bounding_box(mirror).width)
  dots = tab.attribute(mirror, "width")?.to_int() else panic("the canvas has no size")
  sweep = F64(cut.1) / (rim - 5.5) * 180.0 / pi

  // A place only counts if the blur shows there, and no edge runs along the arc.
  var compared = 0
  for i in 0..2000 {
    // These steps scatter the places evenly, and each is the middle of one of the canvas's pixels.
    (x, y) =
      ((F64(i * 755 % dots) + 0.5) / F64(dots), (F64(i * 571 % (dots - 1)) + 0.5) / F64(dots))
    at = Place { x: (2.0 * x - 1.0) * rim, y: (2.0 * y - 1.0) * rim }
    (radius, degrees) = (at.radius(), at.degrees() - 30.0)
    if sample(paths, Place.polar(radius, -degrees)).clearance > 0.9 { continue }

    // Near the center the smear is under five pixels long, and a pixel's own width would count.
    if sweep.to_radians() * radius / rim * F64(dots) / 2.0 < 5.0 { continue }
    wanted = mean_color(paths, radius, degrees, sweep)
    if distance(wanted, mean_color(paths, radius, degrees, 0.0)) < 40.0
        or [-rim / 400.0, rim / 400.0].any(
          off => distance(wanted, mean_color(paths, radius + off, degrees, sweep)) > 8.0
        ) {
      continue
    }

    found = tab.color_at(mirror, x * width, y * width)
    seen = [found.r, found.g, found.b, 255].map(level => F64(level * found.a) / 255.0)
    expect distance(seen, wanted) < 12.0
    compared += 1
  }

  expect compared >= 50
}

fn distance(a: [F64], b: [F64]) -> F64 {
  var most = 0.0
  for i, level in a { most = max(most, (level - b[i]).abs()) }
  most
}

fn is_mix(found: TestColor, scarlet: F64, soot: F64, sky: F64) -> Bool {
  wanted = [(201.0, 43.0, 197.0), (48.0, 29.0, 224.0), (44.0, 26.0, 226.0)].map(
    levels => scarlet * levels.0 + soot * levels.1 + sky * levels.2
  )
  distance([F64(found.r), F64(found.g), F64(found.b)], wanted) < 4.0
}

test "a border is blurred with the rest" {
  set_time_limit(120s)
  tab = open_sharp(still_with_border(:sky, [upright_dash(:scarlet)]))
  (x, y) = pixel(tab, mirror, 66.5, 0.0)
  for switch in ["Border", "Real blur"] { tab.click(switch) }
  expect is_mix(tab.color_at(mirror, x, y), 0.34, 0.0, 0.66)
  tab.click("Border")
  expect is_mix(tab.color_at(mirror, x, y), 0.34, 0.51, 0.15)
}

test "it follows a stroke, and Undo" {
  set_time_limit(120s)
  tab = open_blurred_poles()
  (x, y) = pixel(tab, mirror, 66.5, 0.0)
  before = tab.color_at(mirror, x, y)
  draw(tab, [(-250, 0), (250, 0)])
  wait(300ms)
  expect tab.color_at(mirror, x, y).g < 100
  expect gold_share(beside(tab, 0.0)).is_near(0.28, 0.02)
  tab.click("Undo")
  expect tab.color_at(mirror, x, y) == before
}

test "it's no part of the disc and no step for Undo, and is off after a reload" {
  tab = open_still()
  expect not tab.is_checked("Real blur")
  tab.press_in("Real blur", "space")
  expect tab.is_checked("Real blur") and tab.is_disabled("Undo")
  tab.click("Start over")
  expect tab.is_visible("This is already the first disc.")
  tab.reload()
  expect not tab.is_checked("Real blur") and has_poles(tab, mirror, 13)
}

test "the pad, the paper and the SVG are never blurred" {
  set_time_limit(120s)
  tab = open_still()
  tab.click("Real blur")
  draw(tab, [(220, 100)])
  expect color_on_pad(tab, 220, 100) == "scarlet"
  tab.click("Undo")
  expect download_svg(tab).text() == svg_file(stable.first_disc())
  tab.click("Print the disc")
  expect has_poles(tab, paper, 13) and not has_poles(tab, mirror, 13)
  tab.set_printing(true)
  expect has_poles(tab, paper, 13)
}
