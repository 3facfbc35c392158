// What the maker draws. Coordinates are those of the drawing pad, from its center, with y down.
import json { Json }

pub const pad_width = 600
pub const pad_height = 400

// The part of the pad's height that stands for the ring.
pub const pad_ring_height = 360

// This is wider than the pad, since a drawing swings past its edges when it moves.
pub const max_coordinate = 1000

pub type Coordinate = Int where -max_coordinate <= it <= max_coordinate
pub type PenWidth = Int where 2 <= it <= 60

pub table Ink | label: Str | color: Literal {
  soot        | "Soot"     | "#2b1d1a"
  ivory       | "Ivory"    | "#fffaf0"
  chestnut    | "Chestnut" | "#a8622f"
  scarlet     | "Scarlet"  | "#c9302c"
  blush       | "Blush"    | "#f0a196"
  gold        | "Gold"     | "#eab238"
  leaf        | "Leaf"     | "#4f8f4c"
  peacock     | "Peacock"  | "#1f7391"
}

pub Ink is Json

pub data Point is Json { x: Coordinate, y: Coordinate }

// A filled stroke is closed, painted with its ink and outlined in soot, like a carving.
pub data Stroke is Json { ink: Ink, width: PenWidth, is_filled: Bool, points: List<Point> }

pub type Drawing = List<Stroke>

// A place on the pad or off it, which needn't be a whole point.
pub type PadPlace = (F64, F64)

pub fn between(from: PadPlace, to: PadPlace, share: F64) -> PadPlace {
  (from.0 + share * (to.0 - from.0), from.1 + share * (to.1 - from.1))
}

pub fn Point.nearest(x: F64, y: F64) -> Point {
  Point {
    x: x.round().to_int_clamped(-max_coordinate, max_coordinate),
    y: y.round().to_int_clamped(-max_coordinate, max_coordinate),
  }
}

pub fn Point.place(self) -> PadPlace { (F64(@x), F64(@y)) }

pub fn Point.distance(self, other: Point) -> F64 { F64(other.x - @x).hypot(F64(other.y - @y)) }

// The middle of the box that holds all of these drawings, or of the pad if they're blank.
pub fn center_of(drawings: [Drawing]) -> Point {
  claim drawings.all(drawing => is_around(drawing, result))

  var left: Coordinate = max_coordinate, right: Coordinate = -max_coordinate
  var top: Coordinate = max_coordinate, bottom: Coordinate = -max_coordinate
  for i, drawing in drawings {
    invariant drawings[..i].all(done => is_boxed(done, left, top, right, bottom))

    for stroke in drawing {
      for point in stroke.points {
        left = min(left, point.x)
        right = max(right, point.x)
        top = min(top, point.y)
        bottom = max(bottom, point.y)
      }
    }
  }

  Point { x: (left + right) / 2, y: (top + bottom) / 2 }
}

// Whether a drawing is no further from a center than any drawing can be from the pad's.
pub spec fn is_around(drawing: [Stroke], center: Point) -> Bool {
  every stroke in drawing {
    every point in stroke.points {
      (point.x - center.x).abs() <= max_coordinate and (point.y - center.y).abs() <= max_coordinate
    }
  }
}

spec fn is_boxed(drawing: [Stroke], left: Int, top: Int, right: Int, bottom: Int) -> Bool {
  every stroke in drawing {
    every point in stroke.points { left <= point.x <= right and top <= point.y <= bottom }
  }
}
