// Flat shapes, with outlines in SVG's notation, which a canvas and an SVG file can both draw.
import ../rules/drawing { Ink, Stroke }

pub data Shape { path: Text, fill: Literal? = none, stroke: Literal? = none, width: Int = 0 }

// Shapes that are turned about the origin together. The angle is in ticks.
pub data Layer { angle: Int = 0, shapes: List<Shape> }

type Pair = (Int, Int)

pub fn circle(radius: Int, x: Int = 0, y: Int = 0) -> Text {
  half = "A{radius} {radius} 0 0 0"
  "M{x - radius} {y}{half} {x + radius} {y}{half} {x - radius} {y}Z"
}

// A stroke at the size that it has on the pad.
pub fn of_stroke(stroke: Stroke) -> Shape {
  inked(stroke.points.map(p => (Int(p.x), Int(p.y))), stroke.ink, stroke.width, stroke.is_filled)
}

pub fn inked(points: [Pair], ink: Ink, width: Int, is_filled: Bool) -> Shape {
  (x, y) = points.first() else return Shape { path: "" }

  // Some browsers leave out a line that has no length, so a dot is a circle.
  if points.all(point => point == (x, y)) {
    Shape { path: circle(width / 2, x: x, y: y), fill: ink.color }
  } else if is_filled {
    Shape { path: closed_curve(points), fill: ink.color, stroke: Ink.soot.color, width }
  } else {
    Shape { path: open_curve(points), stroke: ink.color, width }
  }
}

// These curves smooth a line by cutting its corners. They never swing outside its points, as a
// curve through them would, so a stroke that has been fitted to its slice stays there.
fn open_curve(points: [Pair]) -> Text {
  var path = "M{points[0].0} {points[0].1}"
  for i, point in points { path.add(bend(point, points.get(i + 1) else point)) }
  path
}

fn closed_curve(points: [Pair]) -> Text {
  var path = "M{midpoint(points[points.size - 1], points[0])}"
  for i, point in points { path.add(bend(point, points[(i + 1) % points.size])) }
  path + "Z"
}

fn bend(corner: Pair, next: Pair) -> Text { "Q{corner.0} {corner.1} {midpoint(corner, next)}" }

fn midpoint(a: Pair, b: Pair) -> Text { "{(a.0 + b.0) / 2} {(a.1 + b.1) / 2}" }

expect open_curve([(0, 0), (8, 0), (8, 8)]) == "M0 0Q0 0 4 0Q8 0 8 4Q8 8 8 8"
expect closed_curve([(0, 0), (8, 0), (8, 8)]) == "M4 4Q0 0 4 0Q8 0 8 4Q8 8 4 4Z"
expect inked([(5, 5), (5, 5)], :gold, 4, false).path == "M3 5A2 2 0 0 0 7 5A2 2 0 0 0 3 5Z"
expect inked([], :gold, 4, true).path == ""
