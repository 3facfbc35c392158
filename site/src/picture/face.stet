// The whole face of the disc, as the mirror shows it, in micrometers from its center with y down.
// The preview and the printout are both drawn from this, so they can't disagree.
import ../rules/angles { evenly_spaced, full_turn, radians }
import ../rules/disc { Disc }
import ../rules/drawing { Ink }
import ../rules/drift { Slots }
import ../rules/engraving { Mark, engrave, pole, ring_slice }
import ../rules/layout { band, disc_radius, slot_bottom, slot_width }
import ./shapes { Layer, Pair, Shape, circle }

const rim_color: Literal = "#7c1d22"

pub fn face(disc: Disc) -> List<Layer> {
  var layers = rim(disc.slots)
  for index in 0..disc.rings.size { layers.append(ring(disc, index)) }
  layers + canopy(disc.slots, band(disc.rings.size, disc.rings.size - 1).inner)
}

fn ring(disc: Disc, index: Int) -> List<Layer> {
  slice = ring_slice(disc, index)
  poles: List<Mark> = if disc.rings[index].has_pole { [pole(slice)] } else { [] }
  figures = engrave(disc, index).map(figure => Layer {
    angle: figure.angle,
    shapes: poles.map(shape_of) + figure.marks.map(shape_of),
  })

  [edged_plate(slice.band.outer, disc.rings[index].tint.color)] + figures
}

fn shape_of(mark: Mark) -> Shape {
  points: List<Pair> = mark.spots.map(spot => (spot.across, -spot.out))
  shapes.inked(points, mark.ink, 2 * mark.reach, mark.is_filled)
}

// The edge is inside the radius, so that it covers nothing of the ring outside.
fn edged_plate(radius: Int, color: Literal) -> Layer {
  Layer {
    shapes: [
      Shape {
        outline: :ornament(circle(radius - 200)),
        fill: color,
        stroke: "#c99a3c",
        width: 400,
      },
    ],
  }
}

// The ornaments here and on the canopy are repeated once for each slot, so they seem to stand still
// while the animals race past.
fn rim(slots: Slots) -> List<Layer> {
  card = Layer { shapes: [Shape { outline: :ornament(scissor_line(slots)), fill: rim_color }] }
  lamps: List<Shape> = [
    lamp(full_turn / slots * 3 / 10, 900, :ivory),
    lamp(full_turn / slots * 5 / 10, 1900, :gold),
    lamp(full_turn / slots * 7 / 10, 900, :ivory),
  ]

  [card] + evenly_spaced(slots).map(angle => Layer { angle, shapes: lamps })
}

fn lamp(angle: Int, radius: Int, ink: Ink) -> Shape {
  (x, y) = turned(0, 83_500, angle)
  Shape { outline: :ornament(circle(radius, x: x, y: y)), fill: ink.color }
}

// The line that the scissors follow. The slots are real gaps in it, and aren't painted on.
fn scissor_line(slots: Slots) -> Text {
  half = slot_width / 2
  top = (disc_radius * disc_radius - half * half).isqrt()
  var path = "M{at(half, top, 0)}"
  for angle in evenly_spaced(slots) {
    path.add(
      "L{at(half, slot_bottom, angle)}L{at(-half, slot_bottom, angle)}L{at(-half, top, angle)}"
    )
    path.add("A{disc_radius} {disc_radius} 0 0 0 {at(half, top, angle - full_turn / slots)}")
  }

  path + "Z"
}

// The striped hub, with a dot for the pin.
fn canopy(slots: Slots, radius: Int) -> List<Layer> {
  length = radius - 400
  spread = full_turn / slots / 4
  stripe = Shape {
    outline: :ornament(
      "M0 0L{at(0, length, -spread)}A{length} {length} 0 0 1 {at(0, length, spread)}Z"
    ),
    fill: Ink.scarlet.color,
  }

  stripes = evenly_spaced(slots).map(angle => Layer { angle, shapes: [stripe] })
  pin = Layer { shapes: [Shape { outline: :ornament(circle(700)), fill: Ink.soot.color }] }
  [edged_plate(radius, Ink.ivory.color)] + stripes + [edged_plate(5000, Ink.gold.color), pin]
}

fn at(across: Int, out: Int, angle: Int) -> Text {
  (x, y) = turned(across, out, angle)
  "{x} {y}"
}

fn turned(across: Int, out: Int, angle: Int) -> (Int, Int) {
  (sin, cos) = (radians(angle).sin(), radians(angle).cos())
  x = F64(across) * cos + F64(out) * sin
  y = F64(across) * sin - F64(out) * cos
  (x.round().to_int_clamped(), y.round().to_int_clamped())
}
