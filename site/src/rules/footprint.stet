// Where a stroke's ink lies on the pad, in a form that can be measured.
import ./curves { Bend, Pair, pen_path }
import ./drawing { PadPlace, Stroke, between }

// The ink covers every place within `radius` of the straight lines that join these places, and all
// that they go round if it's filled. A dot is a line of no length, and is never filled.
pub data Footprint { line: List<PadPlace>, radius: F64, is_filled: Bool = false }

pub fn Footprint.of(stroke: Stroke) -> Footprint {
  points: List<Pair> = stroke.points.map(point => (point.x, point.y))
  match pen_path(points, stroke.width, stroke.is_filled) {
    :blank => Footprint { line: [], radius: 0.0 }
    :dot(center, radius) => Footprint { line: [place(center), place(center)], radius: F64(radius) }
    :curve(start, bends, is_closed) => Footprint {
      line: straightened(start, bends),
      radius: F64(stroke.width) / 2.0,
      is_filled: is_closed,
    }
  }
}

// Cuts a curve into straight lines, which stay within a quarter of a unit of it.
fn straightened(start: Pair, bends: [Bend]) -> List<PadPlace> {
  var line: List<PadPlace> = [place(start)]
  for bend in bends {
    (from, corner, end) = (line[line.size - 1], place(bend.corner), place(bend.end))
    sharpness = (from.0 - 2.0 * corner.0 + end.0).abs() + (from.1 - 2.0 * corner.1 + end.1).abs()
    cuts = sharpness.sqrt().to_int_clamped()
    for cut in 0..=cuts {
      share = (F64(cut) + 1.0) / (F64(cuts) + 1.0)
      line.push(between(between(from, corner, share), between(corner, end, share), share))
    }
  }

  line
}

fn place(pair: Pair) -> PadPlace { (F64(pair.0), F64(pair.1)) }
