// Small drawings for the other tests.
import ./drawing { Ink, PenWidth, Point, Stroke }

pub fn line(points: [(Int, Int)], ink: Ink = :soot, width: PenWidth = 10) -> Stroke {
  Stroke { ink, width, is_filled: false, points: points.map(((x, y)) => Point { x, y }) }
}

pub fn pairs(stroke: Stroke) -> List<(Int, Int)> { stroke.points.map(p => (Int(p.x), Int(p.y))) }
