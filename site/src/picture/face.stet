// The whole face of the disc, as the mirror shows it, in micrometers from its center with y down.
// The preview and the printout are both drawn from this, so they can't disagree.
import ../rules/angles { evenly_spaced, full_turn, radians }
import ../rules/curves { Pair }
import ../rules/disc { Disc }
import ../rules/drawing { Ink }
import ../rules/drift { Slots, closest_copies }
import ../rules/engraving { Mark, engrave, pole, ring_slice }
import ../rules/fit { Reach, RingSlice }
import ../rules/layout { DiscSize, band, disc_radius, in_proportion, slot_bottom, slot_gap }
import ./room { has_margin, has_room, room_halfway, stays_in }
import ./shapes { Layer, Shape, circle }

const rim_color: Literal = "#7c1d22"

pub fn face(disc: Disc) -> List<Layer> {
  // Every copy of every ring is on it.
  claim every index in 0..disc.rings.size {
    every layer in copies(disc, index) { result.has(layer) }
  }

  // Apart from those, it has only the disc's own ornaments.
  claim every layer in result {
    is_ornamental(layer) or any index in 0..disc.rings.size { copies(disc, index).has(layer) }
  }

  var layers = rim(disc)
  for index, ring in disc.rings {
    invariant every done in 0..index {
      every layer in copies(disc, done) { layers.has(layer) }
    }

    invariant every layer in layers {
      is_ornamental(layer) or any done in 0..index { copies(disc, done).has(layer) }
    }

    layers.push(edged_plate(disc.size, ring_slice(disc, index).band.outer, ring.tint.color))
    layers.append(copies(disc, index))
  }

  hub = band(disc.size, disc.rings.size, disc.rings.size - 1).inner
  layers + canopy(disc.size, disc.slots, hub)
}

spec fn is_ornamental(layer: Layer) -> Bool {
  layer.shapes.all(shape => shape.outline is :ornament(_))
}

// A layer for each copy on a ring. Behind its drawing is any border, and behind that any pole.
fn copies(disc: Disc, index: Int) -> List<Layer> {
  require 0 <= index < disc.rings.size

  claim never panics
  claim result.size == closest_copies(disc.slots, disc.rings[index].drift)
  claim every i, layer in result { layer.angle * result.size == -i * full_turn }
  claim every layer in result {
    layer.shapes.all(shape => stays_in(shape, ring_slice(disc, index)))
  }

  // Each layer has all of its figure's marks, in order. They come last, so no border hides one.
  spec ring = disc.rings[index]
  spec pole_count = if ring.has_pole { 1 } else { 0 }
  spec border_count = if ring.has_border { ring.animal.drawing.size } else { 0 }
  spec behind = pole_count + border_count
  claim every i, figure in engrave(disc, index) {
    result[i].shapes.size == behind + figure.marks.size
      and every j, mark in figure.marks { shows(result[i].shapes[behind + j], mark) }
  }

  // The pole is at the very back, and then comes a border for each mark of this copy's own pose.
  claim every layer in result {
    if ring.has_pole { shows(layer.shapes[0], pole(ring_slice(disc, index))) }
  }

  claim every layer in result {
    every j in 0..border_count {
      layer.shapes[pole_count + j].surrounds(layer.shapes[behind + j], 600 * (disc.size - 26) / 154)
    }
  }

  slice = ring_slice(disc, index)
  poles: List<Mark> = if disc.rings[index].has_pole { [pole(slice)] } else { [] }
  engrave(disc, index).map(figure => Layer {
    angle: figure.angle,
    shapes: shapes_of(poles, slice, 0) + with_border(figure.marks, slice),
  })
}

// The whole border goes first, so that no stroke's share of it hides an earlier stroke.
fn with_border(marks: [Mark], slice: RingSlice) -> List<Shape> {
  proved require marks.all(mark => mark.is_inside(slice, slice.border()))

  spec behind = if slice.has_border { marks.size } else { 0 }
  claim result.size == behind + marks.size and result.all(shape => stays_in(shape, slice))
  claim every j, mark in marks { shows(result[behind + j], mark) }
  claim every j in 0..behind { result[j].surrounds(result[behind + j], slice.border()) }

  margin = slice.border()
  drawing = shapes_of(marks, slice, margin)
  if not slice.has_border { return drawing }
  drawing.map(shape => shape.border(margin)) + drawing
}

// Whether a shape is this mark, in the picture's coordinates.
spec fn shows(shape: Shape, mark: Mark) -> Bool {
  shape.traces(
    mark.spots.map(spot => (spot.across, -spot.out)),
    mark.ink,
    2 * mark.reach,
    mark.is_filled,
  )
}

fn shapes_of(marks: [Mark], slice: RingSlice, margin: Reach) -> List<Shape> {
  proved require marks.all(mark => mark.is_inside(slice, margin))

  claim result.size == marks.size
  claim every i, shape in result { shows(shape, marks[i]) and stays_in(shape, slice) }
  claim result.all(shape => has_margin(shape, slice, margin))

  made = marks.map(shape_of)
  prove every i, shape in made { stays_in(shape, slice) and has_margin(shape, slice, margin) } by {
    // The ink has room by itself, and so has the margin that its border goes in.
    shown_inside(shape, marks[i], slice, 0)
    shown_inside(shape, marks[i], slice, margin)
  }

  made
}

fn shape_of(mark: Mark) -> Shape {
  claim shows(result, mark)

  points: List<Pair> = mark.spots.map(spot => (spot.across, -spot.out))
  shapes.inked(points, mark.ink, 2 * mark.reach, mark.is_filled)
}

proof fn shown_inside(shape: Shape, mark: Mark, slice: RingSlice, margin: Reach) {
  require shows(shape, mark), mark.is_inside(slice, margin)

  claim has_margin(shape, slice, margin)

  if shape.outline is :drawn(:curve(start, bends, is_closed)) {
    prove every i, bend in bends {
      has_room(slice, bend.corner.0, bend.corner.1, mark.reach + margin, 1)
        and has_room(slice, bend.end.0, bend.end.1, mark.reach + margin, 1)
    } by {
      next = if i + 1 < bends.size { i + 1 } else if is_closed { 0 } else { i }
      room_halfway(slice, mark.spots[i], mark.spots[next], mark.reach + margin, bend.end)
    }
  }
}

// The edge is inside the radius, so that it covers nothing of the ring outside.
fn edged_plate(size: DiscSize, radius: Int, color: Literal) -> Layer {
  half_edge = in_proportion(size, 200)
  Layer {
    shapes: [
      Shape {
        outline: :ornament(circle(radius - half_edge)),
        fill: color,
        stroke: "#c99a3c",
        width: 2 * half_edge,
      },
    ],
  }
}

// The ornaments here and on the canopy are repeated once for each slot, so they seem to stand still
// while the animals race past.
fn rim(disc: Disc) -> List<Layer> {
  claim result.all(is_ornamental)

  (slots, out) = (disc.slots, disc_radius(disc.size) - 6500)
  card = Layer { shapes: [Shape { outline: :ornament(scissor_line(disc)), fill: rim_color }] }
  lamps: List<Shape> = [
    lamp(out, full_turn / slots * 3 / 10, 900, :ivory),
    lamp(out, full_turn / slots * 5 / 10, 1900, :gold),
    lamp(out, full_turn / slots * 7 / 10, 900, :ivory),
  ]

  [card] + evenly_spaced(slots).map(angle => Layer { angle, shapes: lamps })
}

fn lamp(out: Int, angle: Int, radius: Int, ink: Ink) -> Shape {
  (x, y) = turned(0, out, angle)
  Shape { outline: :ornament(circle(radius, x: x, y: y)), fill: ink.color }
}

// The line that the scissors follow. The slots are real gaps in it, and aren't painted on.
fn scissor_line(disc: Disc) -> Text {
  (slots, radius, bottom) = (disc.slots, disc_radius(disc.size), slot_bottom(disc.size))
  half = slot_gap(disc.slot_width) / 2
  top = (radius * radius - half * half).isqrt()
  var path = "M{at(half, top, 0)}"
  for angle in evenly_spaced(slots) {
    path.add("L{at(half, bottom, angle)}L{at(-half, bottom, angle)}L{at(-half, top, angle)}")
    path.add("A{radius} {radius} 0 0 0 {at(half, top, angle - full_turn / slots)}")
  }

  path + "Z"
}

// The striped hub, with a dot for the pin.
fn canopy(size: DiscSize, slots: Slots, radius: Int) -> List<Layer> {
  claim result.all(is_ornamental)

  length = radius - in_proportion(size, 400)
  half_angle = full_turn / slots / 4
  stripe = Shape {
    outline: :ornament(
      "M0 0L{at(0, length, -half_angle)}A{length} {length} 0 0 1 {at(0, length, half_angle)}Z"
    ),
    fill: Ink.scarlet.color,
  }

  stripes = evenly_spaced(slots).map(angle => Layer { angle, shapes: [stripe] })
  boss = edged_plate(size, in_proportion(size, 5000), Ink.gold.color)
  dot = Shape { outline: :ornament(circle(in_proportion(size, 700))), fill: Ink.soot.color }
  [edged_plate(size, radius, Ink.ivory.color)] + stripes + [boss, Layer { shapes: [dot] }]
}

fn at(across: Int, out: Int, angle: Int) -> Text {
  (x, y) = turned(across, out, angle)
  "{x} {y}"
}

fn turned(across: Int, out: Int, angle: Int) -> (Int, Int) {
  (sin, cos) = (radians(angle).sin(), radians(angle).cos())
  x = F64(across) * cos + F64(out) * sin
  y = F64(across) * sin - F64(out) * cos
  (x.round().to_int_clamped(), y.round().to_int_clamped())
}
