// Flat shapes, which a canvas and an SVG file can both draw.
import ../rules/curves { Pair, PenPath, is_halfway, pen_path }
import ../rules/drawing { Ink, Stroke }

// The maker's ink is kept as numbers, so that claims can say where it goes. The disc's own
// ornaments are written straight in SVG's notation.
pub type Outline = drawn(PenPath) | ornament(path: Text)

pub data Shape { outline: Outline, fill: Literal? = none, stroke: Literal? = none, width: Int = 0 }

// Shapes that are turned about the origin together. The angle is in ticks.
pub data Layer { angle: Int = 0, shapes: List<Shape> }

// The outline in SVG's notation.
pub fn Shape.path(self) -> Text {
  match @outline {
    :drawn(:blank) => ""
    :drawn(:dot((x, y), radius)) => circle(radius, x: x, y: y)
    :drawn(:curve(start, bends, is_closed)) => {
      var path = "M{start.0} {start.1}"
      for bend in bends {
        path.add("Q{bend.corner.0} {bend.corner.1} {bend.end.0} {bend.end.1}")
      }

      if is_closed { path + "Z" } else { path }
    }
    :ornament(path) => path
  }
}

pub fn circle(radius: Int, x: Int = 0, y: Int = 0) -> Text {
  half = "A{radius} {radius} 0 0 0"
  "M{x - radius} {y}{half} {x + radius} {y}{half} {x - radius} {y}Z"
}

// A stroke at the size that it has on the pad.
pub fn of_stroke(stroke: Stroke) -> Shape {
  points: List<Pair> = stroke.points.map(point => (point.x, point.y))
  inked(points, stroke.ink, stroke.width, stroke.is_filled)
}

pub fn inked(points: [Pair], ink: Ink, width: Int, is_filled: Bool) -> Shape {
  claim never panics
  claim result.traces(points, ink, width, is_filled)

  path = pen_path(points, width, is_filled)
  match path {
    :blank => Shape { outline: :drawn(path) }
    :dot(_, _) => Shape { outline: :drawn(path), fill: ink.color }
    :curve(_, _, true) => Shape {
      outline: :drawn(path),
      fill: ink.color,
      stroke: Ink.soot.color,
      width,
    }
    :curve(_, _, false) => Shape { outline: :drawn(path), stroke: ink.color, width }
  }
}

// Whether a shape is the line through these points, in this ink and this width. It has a bend at
// each point in turn, and each bend ends halfway to the next.
pub spec fn Shape.traces(self, points: [Pair], ink: Ink, width: Int, is_filled: Bool) -> Bool {
  last = points.size - 1
  match @outline {
    :drawn(:blank) => points.size == 0
    :drawn(:dot(center, radius)) => points.size > 0
      and points.all(point => point == center)
      and radius == width / 2
      and @fill == some(ink.color)
      and @stroke is none
      and @width == 0
    :drawn(:curve(start, bends, is_closed)) => bends.size == points.size > 0
      and (every i in 0..=last { bends[i].corner == points[i] })
      and (every i in 0..last { is_halfway(bends[i].end, points[i], points[i + 1]) })
      and is_closed == is_filled
      and @width == width
      and if is_filled {
        is_halfway(start, points[last], points[0])
          and bends[last].end == start
          and @fill == some(ink.color)
          and @stroke == some(Ink.soot.color)
      } else {
        start == points[0]
          and bends[last].end == points[last]
          and @fill is none
          and @stroke == some(ink.color)
      }
    :ornament(_) => false
  }
}

// Soot to lay behind an inked shape, which reaches `margin` further all round. It needs no fill,
// since the shape's own would hide it.
pub fn Shape.border(self, margin: Int) -> Shape {
  claim result.surrounds(self, margin)

  match @outline {
    :drawn(:blank) => Shape { outline: :drawn(:blank) }
    :drawn(:dot(center, radius)) => Shape {
      outline: :drawn(:dot(center, radius + margin)),
      fill: Ink.soot.color,
    }

    // A loop is left open where its ends meet. Chromium leaves a hole in the middle of a closed one
    // that's smaller than its pen, and the round ends cover that.
    :drawn(:curve(start, bends, _)) => Shape {
      outline: :drawn(:curve(start, bends, false)),
      stroke: Ink.soot.color,
      width: @width + 2 * margin,
    }
    :ornament(_) => panic("an ornament has no border")
  }
}

// Whether a shape is all soot, and follows the very same line as another with a pen that reaches
// `margin` further.
pub spec fn Shape.surrounds(self, inner: Shape, margin: Int) -> Bool {
  soot = some(Ink.soot.color)
  match inner.outline {
    :drawn(:blank) => @outline is :drawn(:blank)
    :drawn(:dot(center, radius)) => @outline is :drawn(:dot(own_center, own_radius))
      and own_center == center
      and own_radius - radius == margin
      and @fill == soot
      and @stroke is none
      and @width == 0
    :drawn(:curve(start, bends, _)) => @outline is :drawn(:curve(own_start, own_bends, _))
      and own_start == start
      and own_bends == bends
      and @width - inner.width == 2 * margin
      and @stroke == soot
      and @fill is none
    :ornament(_) => false
  }
}

const turn: List<Pair> = [(0, 0), (8, 0), (8, 8)]

expect inked(turn, :gold, 4, false).path() == "M0 0Q0 0 4 0Q8 0 8 4Q8 8 8 8"
expect inked(turn, :gold, 4, true).path() == "M4 4Q0 0 4 0Q8 0 8 4Q8 8 4 4Z"
expect inked([(5, 5), (5, 5)], :gold, 4, false).path() == "M3 5A2 2 0 0 0 7 5A2 2 0 0 0 3 5Z"
expect inked([], :gold, 4, true).path() == ""
