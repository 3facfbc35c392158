import test_tabs { BrowserTab, css, role, wait }
import ./looking {
  color_on_disc, download_svg, has_poles, mirror, open_still, paper, patches, slide,
}

with test_tabs

test "the sheet has the slots and the copies that were chosen" {
  set_time_limit(120s)
  tab = open_still()
  tab.type("Slots", "10")
  slide(tab, "Drift of Horse", 60)
  tab.click("Print the disc")
  expect patches(tab, paper, 86.0, "clear") == List.filled_by(10, i => 36 * i)
  expect has_poles(tab, paper, 12) and tab.has_text(css("ol"), "its 10 white slots")
  tab.click("Close")
  expect not tab.is_visible(paper)
}

test "a flash in the preview is the printed disc, turned by whole slots and reflected" {
  set_time_limit(120s)
  tab = open_still()
  tab.click("Next flash")
  tab.click("Next flash")
  tab.click("Print the disc")

  // The two canvases have different pixels, so they're only compared away from edges.
  var compared = Set<Text>()
  for millimeters in [46.0, 66.0] {
    for step in 0..60 {
      degrees = 6.0 * F64(step)
      seen = solid_color(tab, millimeters, degrees) else continue
      expect color_on_disc(tab, paper, millimeters, 60.0 - degrees) == seen
      compared.add(seen)
    }
  }

  expect ["soot", "cream", "ivory", "sky"].all(name => compared.has(name))
}

fn solid_color(tab: BrowserTab, millimeters: F64, degrees: F64) -> Text? {
  seen = color_on_disc(tab, mirror, millimeters, degrees)
  for (out, along) in [(0.5, 0.0), (-0.5, 0.0), (0.0, 0.6), (0.0, -0.6)] {
    if color_on_disc(tab, mirror, millimeters + out, degrees + along) != seen { return none }
  }

  seen
}

test "a printout has just the latest disc, 180 mm across, with or without the dialog" {
  tab = open_still()
  slide(tab, "Drift of Horse", 72)
  if each(true, false) { tab.click("Print the disc") }
  tab.set_printing(true)
  box = tab.bounding_box(paper)
  expect (box.width * 25.4 / 96.0).is_near(180.0, 0.1) and box.height == box.width
  expect has_poles(tab, paper, 15)
  expect not tab.is_visible(mirror) and not tab.is_visible(role(:button))
}

test "a printout has 300 dots to the inch, from the dialog or by the browser's own command" {
  tab = open_still()
  if each(true, false) {
    tab.click("Print the disc")
    tab.click("Print")
  }

  tab.set_printing(true)
  expect (tab.bounding_box(paper).width * 25.4 / 96.0).is_near(180.0, 0.1)
  for side in ["width", "height"] {
    dots = tab.attribute(paper, side)?.to_int() else panic("the canvas has no size")
    expect dots >= 2126
  }
}

test "the open dialog follows a change that's made in another tab" {
  (tab, other) = (open_still(), open_still())
  tab.click("Print the disc")
  slide(other, "Drift of Horse", 72)
  wait(100ms)
  expect has_poles(tab, paper, 15)
}

test "the SVG file is life size and reversed, and has every copy" {
  file = download_svg(open_still())
  lines = file.text().lines().map(line => Text(line))
  expect file.name == "carousel-disc.svg"
  expect lines[0].contains("width='190mm' height='190mm' viewBox='-95000 -95000 190000 190000'")
  expect lines[1].contains("scale(-1 1)")

  // Only a horse's saddle cloth is peacock blue.
  expect lines.count(line => line.contains("fill='#1f7391'")) == 13
  expect lines.has("<g transform='rotate(-27.6923)'>")
}
