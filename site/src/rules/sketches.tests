// Small drawings for the other tests.
import ../animals/stable
import ../picture/ruler { Piece, read_svg }
import ../picture/shapes
import ./disc { Animal, Disc, Tint }
import ./drawing { Ink, PenWidth, Point, Stroke }

pub fn line(points: [(Int, Int)], ink: Ink = :soot, width: PenWidth = 10) -> Stroke {
  Stroke { ink, width, is_filled: false, points: points.map(((x, y)) => Point { x, y }) }
}

pub fn dash() -> Stroke { line([(-50, 0), (50, 0)], ink: :scarlet, width: 14) }
pub fn upright(ink: Ink) -> Stroke { line([(0, -50), (0, 50)], ink: ink, width: 14) }

// The first disc, with a drawing that has a border and no motion in place of one ring's animal.
pub fn still_with_border(tint: Tint, drawing: [Stroke]) -> Disc {
  var disc = stable.first_disc()
  disc.apply(:ring(tint, :animal(Animal { drawing })))
  disc.apply(:ring(tint, :border(true)))
  disc
}

pub fn pairs(stroke: Stroke) -> List<(Int, Int)> { stroke.points.map(p => (Int(p.x), Int(p.y))) }

// A drawing's ink, as the ruler reads it. A unit of the pad becomes a millimeter.
pub fn measure(drawing: [Stroke]) -> List<Piece> {
  var file = "<svg xmlns='http://www.w3.org/2000/svg' width='2mm' height='2mm' viewBox='-1 -1 2 2'>"
  file.add("<g stroke-linecap='round' stroke-linejoin='round'>")
  for shape in drawing.map(shapes.of_stroke) {
    file.add("<path d='{shape.path()}' stroke-width='{shape.width}'")
    file.add(" fill='{shape.fill else "none"}' stroke='{shape.stroke else "none"}'/>")
  }

  read_svg(file + "</g></svg>")
}
