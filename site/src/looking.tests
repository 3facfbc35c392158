// Helps page tests to read a canvas that the disc fills.
import test_tabs { BrowserTab, role }

pub const mirror = role(:img, "The disc in the mirror")

// The pixel that's this far from the center of the disc, and this far clockwise from the top.
pub fn pixel(tab: BrowserTab, target: Str, millimeters: F64, degrees: F64) -> (F64, F64) {
  half = tab.bounding_box(target).width / 2.0
  radius = half * millimeters / 90.0
  (half + radius * degrees.to_radians().sin(), half - radius * degrees.to_radians().cos())
}

pub fn color_on_disc(tab: BrowserTab, target: Str, millimeters: F64, degrees: F64) -> Text {
  (x, y) = pixel(tab, target, millimeters, degrees)
  color(tab, target, x, y)
}

// A color such as "#c9302c", or "clear" where nothing is painted.
pub fn color(tab: BrowserTab, target: Str, x: F64, y: F64) -> Text {
  found = tab.color_at(target, x, y)
  if found.a == 0 { "clear" } else { "#{found.r.hex(2)}{found.g.hex(2)}{found.b.hex(2)}" }
}

// The angles at which patches of a color begin, going once round a circle.
pub fn patches(tab: BrowserTab, target: Str, millimeters: F64, wanted: Str) -> List<Int> {
  found =
    List.filled_by(360, angle => color_on_disc(tab, target, millimeters, F64(angle)) == wanted)
  List
    .filled_by(360, angle => angle)
    .filter(angle => found[angle] and not found[(angle + 359) % 360])
}
