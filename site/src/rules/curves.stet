// Follows the curves that the pad draws, so that their ink can be measured.
import ../picture/shapes { Bend, Pair }

pub type Place = (F64, F64)

pub fn place(pair: Pair) -> Place { (F64(pair.0), F64(pair.1)) }

// Cuts a curve into straight lines, which stay within a quarter of a unit of it.
pub fn straightened(start: Pair, bends: [Bend]) -> List<Place> {
  var line: List<Place> = [place(start)]
  for bend in bends {
    (from, corner, end) = (line[line.size - 1], place(bend.corner), place(bend.end))
    sharpness = (from.0 - 2.0 * corner.0 + end.0).abs() + (from.1 - 2.0 * corner.1 + end.1).abs()
    cuts = sharpness.sqrt().to_int_clamped()
    for cut in 0..=cuts {
      share = (F64(cut) + 1.0) / (F64(cuts) + 1.0)
      line.push(between(between(from, corner, share), between(corner, end, share), share))
    }
  }

  line
}

pub fn between(from: Place, to: Place, share: F64) -> Place {
  (from.0 + share * (to.0 - from.0), from.1 + share * (to.1 - from.1))
}
