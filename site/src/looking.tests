// Helps page tests to work the controls and read the canvases.
import json
import test_tabs { BrowserTab, TestColor, TestFile, css, open_blank_tab, role, wait }
import ./picture/ruler { Place }
import ./rules/disc { Disc, Tint }
import ./rules/drawing { Ink }
import ./rules/layout { DiscSize }

pub const mirror = role(:img, "The disc in the mirror")
pub const paper = role(:img, "The disc on paper")
pub const pad = role(:img, "The slice to draw on")

// Opens the page with the disc held at its first flash.
pub fn open_still() -> BrowserTab {
  tab = open_blank_tab()
  tab.set_reduced_motion(true)
  tab.visit("/")
  wait(50ms)
  tab
}

// Opens the page at a saved disc, on a screen that's sharp enough to show a quarter of a
// millimeter.
pub fn open_sharp(disc: Disc) -> BrowserTab {
  tab = open_blank_tab()
  tab.set_reduced_motion(true)
  tab.resize(1280, 900, pixel_ratio: 2.0)
  tab.visit("/")
  store_disc(tab, disc)
  wait(50ms)
  tab
}

// A disc fills its canvas whatever its size, so a helper that measures in millimeters has to be
// given any size but this.
const first_size: DiscSize = 180

// The pixel that's this far from the center of the disc, and this far clockwise from the top.
pub fn pixel(
  tab: BrowserTab,
  target: Str,
  millimeters: F64,
  degrees: F64,
  size: DiscSize = first_size,
) -> (F64, F64) {
  pixel_at(Place.polar(millimeters, degrees), tab.bounding_box(target).width, size)
}

fn pixel_at(at: Place, width: F64, size: DiscSize) -> (F64, F64) {
  ((at.x / F64(size) + 0.5) * width, (at.y / F64(size) + 0.5) * width)
}

pub fn color_on_disc(
  tab: BrowserTab,
  target: Str,
  millimeters: F64,
  degrees: F64,
  size: DiscSize = first_size,
) -> Text {
  (x, y) = pixel(tab, target, millimeters, degrees, size: size)
  color(tab, target, x, y)
}

// The name of the ink or the tint at a pixel, or "clear" where nothing is painted. It's the nearest
// one, since a thin line is blended a little with what's beside it. An edge that's
// near to none of them is "mixed".
pub fn color(tab: BrowserTab, target: Str, x: F64, y: F64) -> Text {
  found = tab.color_at(target, x, y)
  if found.a == 0 { return "clear" }
  paints = Ink.all.map(ink => (ink.name, ink.color)) + Tint.all.map(tint => (tint.name, tint.color))
  nearest = paints.min_by(paint => difference(found, paint.1)) else panic("there are no paints")
  if difference(found, nearest.1) < 70 { nearest.0 } else { "mixed" }
}

// Whether a canvas has just this color, or "clear", at a place on the disc. `width` is the
// canvas's.
pub fn has_color(
  tab: BrowserTab,
  target: Str,
  width: F64,
  at: Place,
  wanted: Str,
  size: DiscSize = first_size,
) -> Bool {
  (x, y) = pixel_at(at, width, size)
  is_color(tab.color_at(target, x, y), wanted)
}

pub fn is_color(found: TestColor, wanted: Str) -> Bool {
  if wanted == "clear" { found.a < 8 } else { found.a > 247 and difference(found, wanted) < 16 }
}

fn difference(found: TestColor, hex: Str) -> Int {
  rgb = hex[1..].parse_digits(16) else panic("that isn't a color")
  (found.r - (rgb >> 16)).abs() + (found.g - (rgb >> 8) % 256).abs() + (found.b - rgb % 256).abs()
}

// The angles at which patches of a color begin, going once round a circle.
pub fn patches(
  tab: BrowserTab,
  target: Str,
  millimeters: F64,
  wanted: Str,
  size: DiscSize = first_size,
) -> List<Int> {
  width = tab.bounding_box(target).width
  found = List.filled_by(360, angle => {
    (x, y) = pixel_at(Place.polar(millimeters, F64(angle)), width, size)
    color(tab, target, x, y) == wanted
  })

  List
    .filled_by(360, angle => angle)
    .filter(angle => found[angle] and not found[(angle + 359) % 360])
}

// Whether the outermost ring of a 180 mm disc has a pole at each of `count` even steps from the
// angle `first`.
pub fn has_poles(tab: BrowserTab, target: Str, count: Int, first: F64 = 0.0) -> Bool {
  count.all_below(i => {
    degrees = first + 360.0 * F64(i) / F64(count)
    color_on_disc(tab, target, 75.5, degrees) == "gold"
  })
}

// Drags a slider to a value, and lets go of it.
pub fn slide(tab: BrowserTab, slider: Str, to: Int) {
  tab.type(slider, "{to}")
  tab.press("tab")
}

// The number of copies that's lit in each lane.
pub fn copies(tab: BrowserTab) -> List<Text> { tab.texts(css(".notches .chosen")) }

// How many strokes the selected ring's drawing has.
pub fn stroke_count(tab: BrowserTab) -> Int { tab.count(css(".lane.selected .portrait path")) }

// The pixel for a point in the pad's own coordinates.
pub fn pad_pixel(tab: BrowserTab, x: Int, y: Int) -> (F64, F64) {
  scale = tab.bounding_box(pad).width / 600.0
  (F64(x + 300) * scale, F64(y + 200) * scale)
}

pub fn color_on_pad(tab: BrowserTab, x: Int, y: Int) -> Text {
  at = pad_pixel(tab, x, y)
  color(tab, pad, at.0, at.1)
}

pub fn point_on_pad(tab: BrowserTab, x: Int, y: Int) {
  at = pad_pixel(tab, x, y)
  tab.point_at(pad, at.0, at.1)
}

pub fn draw(tab: BrowserTab, points: [(Int, Int)]) {
  point_on_pad(tab, points[0].0, points[0].1)
  tab.pointer_down()
  for (x, y) in points[1..] { point_on_pad(tab, x, y) }
  tab.pointer_up()
}

pub fn point_on_mirror(
  tab: BrowserTab,
  millimeters: F64,
  degrees: F64,
  size: DiscSize = first_size,
) {
  (x, y) = pixel(tab, mirror, millimeters, degrees, size: size)
  tab.point_at(mirror, x, y)
}

pub fn drag(tab: BrowserTab, millimeters: F64, angles: [F64], size: DiscSize = first_size) {
  point_on_mirror(tab, millimeters, angles[0], size: size)
  tab.pointer_down()
  for degrees in angles[1..] { point_on_mirror(tab, millimeters, degrees, size: size) }
  tab.pointer_up()
}

// Puts a disc in the browser's storage, as another tab's change would.
pub fn store_disc(tab: BrowserTab, disc: Disc, is_heard: Bool = true) {
  tab.store(:unsent, "disc", json.encode(disc), is_heard: is_heard)
}

pub fn open_file(tab: BrowserTab, contents: [u8]) {
  tab.add_file("mine.json", "application/json", contents)
  tab.type("Open a saved disc", "mine.json")
}

pub fn download_svg(tab: BrowserTab) -> TestFile {
  for button in ["Print the disc", "Download SVG", "Close"] { tab.click(button) }
  newest_download(tab)
}

// The whole disc, as it's saved to a file.
pub fn saved_disc(tab: BrowserTab) -> Disc {
  tab.click("Save to a file")
  downloaded_disc(tab)
}

pub fn downloaded_disc(tab: BrowserTab) -> Disc {
  json.try_decode<Disc>(newest_download(tab).text()) else panic("that isn't a disc")
}

fn newest_download(tab: BrowserTab) -> TestFile {
  tab.downloads().last() else panic("nothing was downloaded")
}
