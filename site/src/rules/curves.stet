// The path that a pen takes by a stroke's points. It's both what is drawn and what is measured.
import ./fit { Length }

pub type Pair = (Length, Length)

// A quadratic curve, which goes on from the one before. It heads for `corner`, and turns to `end`.
pub data Bend { corner: Pair, end: Pair }

pub type PenPath =
  | blank
  | dot(center: Pair, radius: Int)
  | curve(start: Pair, bends: List<Bend>, is_closed: Bool)

pub fn pen_path(points: [Pair], width: Int, is_closed: Bool) -> PenPath {
  first = points.first() else return :blank

  // Some browsers leave out a line that has no length, so a dot is a circle.
  if points.all(point => point == first) { return :dot(first, width / 2) }
  if is_closed { closed_curve(points) } else { open_curve(points) }
}

// These curves smooth a line by cutting its corners. They never swing outside its points, as a
// curve through them would, so a stroke that has been fitted to its slice stays there.
fn open_curve(points: [Pair]) -> PenPath {
  bends = List.filled_by(points.size, i => bend(points[i], points[min(i + 1, points.size - 1)]))
  :curve(points[0], bends, false)
}

fn closed_curve(points: [Pair]) -> PenPath {
  bends = List.filled_by(points.size, i => bend(points[i], points.get(i + 1) else points[0]))
  :curve(bends[points.size - 1].end, bends, true)
}

fn bend(corner: Pair, next: Pair) -> Bend {
  Bend { corner, end: ((corner.0 + next.0) / 2, (corner.1 + next.1) / 2) }
}

// Half a unit may be lost in rounding.
pub spec fn is_halfway(middle: Pair, a: Pair, b: Pair) -> Bool {
  middle.0 == (a.0 + b.0) / 2 and middle.1 == (a.1 + b.1) / 2
}
