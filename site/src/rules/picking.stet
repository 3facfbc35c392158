// Finds the stroke that's under the pointer.
import ./drawing { Point, Stroke }

// A thin line can be picked from this far off.
const slack = 5.0

// The position of the uppermost stroke at a point, which is the one that shows there.
pub fn pick(drawing: [Stroke], point: Point) -> Int? {
  drawing.find_last_where(stroke => covers(stroke, point))
}

fn covers(stroke: Stroke, point: Point) -> Bool {
  var windings = 0
  for i, from in stroke.points {
    to = stroke.points.get(i + 1) else if stroke.is_filled { stroke.points[0] } else { from }
    if distance_to_line(point, from, to) <= F64(stroke.width) / 2.0 + slack { return true }
    windings += crossing(point, from, to)
  }

  stroke.is_filled and windings != 0
}

fn distance_to_line(point: Point, from: Point, to: Point) -> F64 {
  if from == to { return point.distance(from) }
  (dx, dy) = (to.x - from.x, to.y - from.y)
  share = F64((point.x - from.x) * dx + (point.y - from.y) * dy) / F64(dx * dx + dy * dy)
  point.distance(from.toward(to, share.clamp(0.0, 1.0)))
}

// This is 1 if the line passes downward on the point's right, and -1 if it passes upward there.
fn crossing(point: Point, from: Point, to: Point) -> Int {
  side = (to.x - from.x) * (point.y - from.y) - (to.y - from.y) * (point.x - from.x)
  if from.y <= point.y < to.y and side > 0 { return 1 }
  if to.y <= point.y < from.y and side < 0 { -1 } else { 0 }
}
