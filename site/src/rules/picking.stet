// Finds the stroke that's under the pointer. It goes by the ink that the pad shows, since a curve
// can be far from the straight lines between a stroke's points.
import ./drawing { PadPlace, Point, Stroke }
import ./footprint { Footprint }

// A near miss can be this far from the ink.
const slack = 5.0

// Ink that's no wider than this is hard to hit.
const thin_width = 14

// The position of the stroke that shows at a point. A near miss counts on bare paper, and for a
// thin line that lies over a wider stroke.
pub fn pick(drawing: [Stroke], point: Point) -> Int? {
  var near: Int? = none, near_and_thin: Int? = none
  for i, stroke in reverse drawing {
    if is_far_off(stroke, point) { continue }
    ink = Footprint.of(stroke)
    gap = gap_to(ink, point.place())
    is_thin = stroke.width <= thin_width and not ink.is_filled
    if gap <= 0.0 {
      return if is_thin { i } else { near_and_thin else i }
    }

    if gap <= slack and near is none { near = i }
    if gap <= slack and is_thin and near_and_thin is none { near_and_thin = i }
  }

  near
}

// A curve never swings outside its points, so most strokes needn't be measured.
fn is_far_off(stroke: Stroke, point: Point) -> Bool {
  reach = F64(stroke.width) / 2.0 + slack
  stroke.points.all(it => F64(it.x - point.x) > reach)
    or stroke.points.all(it => F64(point.x - it.x) > reach)
    or stroke.points.all(it => F64(it.y - point.y) > reach)
    or stroke.points.all(it => F64(point.y - it.y) > reach)
}

// How far a place is from a stroke's ink. It's zero or less on the ink.
fn gap_to(ink: Footprint, at: PadPlace) -> F64 {
  var nearest = F64.infinity(), windings = 0
  for i in 1..ink.line.size {
    nearest = min(nearest, distance_to_line(at, ink.line[i - 1], ink.line[i]))
    windings += crossing(at, ink.line[i - 1], ink.line[i])
  }

  if ink.is_filled and windings != 0 { 0.0 } else { nearest - ink.radius }
}

fn distance_to_line(at: PadPlace, from: PadPlace, to: PadPlace) -> F64 {
  (dx, dy, x, y) = (to.0 - from.0, to.1 - from.1, at.0 - from.0, at.1 - from.1)
  share = if from == to { 0.0 } else { ((x * dx + y * dy) / (dx * dx + dy * dy)).clamp(0.0, 1.0) }
  (x - share * dx).hypot(y - share * dy)
}

// This is 1 if the line passes downward on the place's right, and -1 if it passes upward there.
fn crossing(at: PadPlace, from: PadPlace, to: PadPlace) -> Int {
  side = (to.0 - from.0) * (at.1 - from.1) - (to.1 - from.1) * (at.0 - from.0)
  if from.1 <= at.1 < to.1 and side > 0.0 { return 1 }
  if to.1 <= at.1 < from.1 and side < 0.0 { -1 } else { 0 }
}
