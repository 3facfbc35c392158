// The parts of the face that the maker doesn't draw: the rim with its slots, each ring's paper, and
// the hub. Where they lie is only tested.
import ../rules/angles { evenly_spaced, full_turn, radians }
import ../rules/disc { Disc }
import ../rules/drawing { Ink }
import ../rules/drift { Slots }
import ../rules/layout { DiscSize, disc_radius, in_proportion, slot_bottom, slot_gap }
import ./shapes { Layer, Shape, circle }

const rim_color: Literal = "#7c1d22"

pub spec fn is_ornamental(layer: Layer) -> Bool {
  layer.shapes.all(shape => shape.outline is :ornament(_))
}

// The edge is inside the radius, so that it covers nothing of the ring outside.
pub fn edged_plate(size: DiscSize, radius: Int, color: Literal) -> Layer {
  half_edge = in_proportion(size, 200)
  Layer {
    shapes: [
      Shape {
        outline: :ornament(circle(radius - half_edge)),
        fill: color,
        stroke: "#c99a3c",
        width: 2 * half_edge,
      },
    ],
  }
}

// The ornaments here and on the canopy are repeated once for each slot, so they seem to stand still
// while the animals race past.
pub fn rim(disc: Disc) -> List<Layer> {
  claim result.all(is_ornamental)

  (slots, out) = (disc.slots, disc_radius(disc.size) - 6500)
  card = Layer { shapes: [Shape { outline: :ornament(scissor_line(disc)), fill: rim_color }] }
  lamps: List<Shape> = [
    lamp(out, full_turn / slots * 3 / 10, 900, :ivory),
    lamp(out, full_turn / slots * 5 / 10, 1900, :gold),
    lamp(out, full_turn / slots * 7 / 10, 900, :ivory),
  ]

  [card] + evenly_spaced(slots).map(angle => Layer { angle, shapes: lamps })
}

fn lamp(out: Int, angle: Int, radius: Int, ink: Ink) -> Shape {
  (x, y) = turned(0, out, angle)
  Shape { outline: :ornament(circle(radius, x: x, y: y)), fill: ink.color }
}

// The line that the scissors follow. The slots are real gaps in it, and aren't painted on.
fn scissor_line(disc: Disc) -> Text {
  (slots, radius, bottom) = (disc.slots, disc_radius(disc.size), slot_bottom(disc.size))
  half = slot_gap(disc.slot_width) / 2
  top = (radius * radius - half * half).isqrt()
  var path = "M{at(half, top, 0)}"
  for angle in evenly_spaced(slots) {
    path.add("L{at(half, bottom, angle)}L{at(-half, bottom, angle)}L{at(-half, top, angle)}")
    path.add("A{radius} {radius} 0 0 0 {at(half, top, angle - full_turn / slots)}")
  }

  path + "Z"
}

// The striped hub, with a dot for the pin.
pub fn canopy(size: DiscSize, slots: Slots, radius: Int) -> List<Layer> {
  claim result.all(is_ornamental)

  length = radius - in_proportion(size, 400)
  half_angle = full_turn / slots / 4
  stripe = Shape {
    outline: :ornament(
      "M0 0L{at(0, length, -half_angle)}A{length} {length} 0 0 1 {at(0, length, half_angle)}Z"
    ),
    fill: Ink.scarlet.color,
  }

  stripes = evenly_spaced(slots).map(angle => Layer { angle, shapes: [stripe] })
  boss = edged_plate(size, in_proportion(size, 5000), Ink.gold.color)
  dot = Shape { outline: :ornament(circle(in_proportion(size, 700))), fill: Ink.soot.color }
  [edged_plate(size, radius, Ink.ivory.color)] + stripes + [boss, Layer { shapes: [dot] }]
}

fn at(across: Int, out: Int, angle: Int) -> Text {
  (x, y) = turned(across, out, angle)
  "{x} {y}"
}

fn turned(across: Int, out: Int, angle: Int) -> (Int, Int) {
  (sin, cos) = (radians(angle).sin(), radians(angle).cos())
  x = F64(across) * cos + F64(out) * sin
  y = F64(across) * sin - F64(out) * cos
  (x.round().to_int_clamped(), y.round().to_int_clamped())
}
