// Small drawings and discs for the other tests.
import ../animals/stable
import ../picture/ruler { SvgPath, read_svg }
import ../picture/shapes
import ./disc { Animal, Change, Disc, Ring, Tint }
import ./drawing { Ink, PenWidth, Point, Stroke }
import ./drift { Drift, Slots }
import ./layout { DiscSize, RingCount, SlotWidth }

pub fn line(points: [(Int, Int)], ink: Ink = :soot, width: PenWidth = 10) -> Stroke {
  Stroke { ink, width, is_filled: false, points: points.map(((x, y)) => Point { x, y }) }
}

pub fn dash() -> Stroke { line([(-50, 0), (50, 0)], ink: :scarlet, width: 14) }
pub fn upright_dash(ink: Ink) -> Stroke { line([(0, -50), (0, 50)], ink: ink, width: 14) }

pub fn pairs(stroke: Stroke) -> List<(Int, Int)> { stroke.points.map(p => (Int(p.x), Int(p.y))) }

// A drawing's ink, as the ruler reads it. A unit of the pad becomes a millimeter.
pub fn measure(drawing: [Stroke]) -> List<SvgPath> {
  var file = "<svg xmlns='http://www.w3.org/2000/svg' width='2mm' height='2mm' viewBox='-1 -1 2 2'>"
  file.add("<g stroke-linecap='round' stroke-linejoin='round'>")
  for shape in drawing.map(shapes.of_stroke) {
    file.add("<path d='{shape.path()}' stroke-width='{shape.width}'")
    file.add(" fill='{shape.fill else "none"}' stroke='{shape.stroke else "none"}'/>")
  }

  read_svg(file + "</g></svg>")
}

// An animal that's small enough to measure in every copy.
pub type Sketch = Animal
  where it.drawing.size <= 6 and it.drawing.all(stroke => stroke.points.size <= 12)

pub fn carved(name: Str) -> Animal {
  stable.animals.first_where(it => it.name == name) else panic("there's no such animal")
}

pub fn changed(take disc: Disc, changes: [Change]) -> Disc {
  for change in changes { disc.apply(change) }
  disc
}

pub fn first_disc_with(changes: [Change]) -> Disc { changed(stable.first_disc(), changes) }

// The first disc, with a drawing that has a border and no motion in place of one ring's animal.
pub fn still_with_border(tint: Tint, drawing: [Stroke]) -> Disc {
  first_disc_with([:ring(tint, :animal(Animal { drawing })), :ring(tint, :border(true))])
}

// A disc whose rings are all alike.
pub fn disc_of(
  animal: Animal,
  rings: RingCount,
  slots: Slots,
  drift: Drift,
  size: DiscSize = 180,
  slot_width: SlotWidth = 3,
  has_border: Bool = false,
) -> Disc {
  var disc = Disc(slots, Ring { tint: Tint.all[0], animal, drift, has_border })
  for tint in Tint.all[1..rings] { disc.add(Ring { tint, animal, drift, has_border }) }
  changed(disc, [:size(size), :slot_width(slot_width)])
}
