// The copies of a ring's animal as shapes, which are proved to stay in their slices.
import ../rules/angles { full_turn }
import ../rules/curves { Pair }
import ../rules/disc { Disc }
import ../rules/drift { closest_copies }
import ../rules/engraving { Mark, engrave, pole, ring_slice }
import ../rules/fit { Reach, RingSlice }
import ./room { has_margin, has_room, room_halfway, stays_in }
import ./shapes { Layer, Shape }

// A layer for each copy on a ring. Behind its drawing is any border, and behind that any pole.
pub fn copies(disc: Disc, index: Int) -> List<Layer> {
  require 0 <= index < disc.rings.size

  claim never panics
  claim result.size == closest_copies(disc.slots, disc.rings[index].drift)
  claim every i, layer in result { layer.angle * result.size == -i * full_turn }
  claim every layer in result {
    layer.shapes.all(shape => stays_in(shape, ring_slice(disc, index)))
  }

  // Each layer has all of its figure's marks, in order. They come last, so no border hides one.
  spec ring = disc.rings[index]
  spec pole_count = if ring.has_pole { 1 } else { 0 }
  spec border_count = if ring.has_border { ring.animal.drawing.size } else { 0 }
  spec behind = pole_count + border_count
  claim every i, figure in engrave(disc, index) {
    result[i].shapes.size == behind + figure.marks.size
      and every j, mark in figure.marks { shows(result[i].shapes[behind + j], mark) }
  }

  // The pole is at the very back, and then comes a border for each mark of this copy's own pose.
  claim every layer in result {
    if ring.has_pole { shows(layer.shapes[0], pole(ring_slice(disc, index))) }
  }

  claim every layer in result {
    every j in 0..border_count {
      layer.shapes[pole_count + j].surrounds(layer.shapes[behind + j], 600 * (disc.size - 26) / 154)
    }
  }

  slice = ring_slice(disc, index)
  poles: List<Mark> = if disc.rings[index].has_pole { [pole(slice)] } else { [] }
  engrave(disc, index).map(figure => Layer {
    angle: figure.angle,
    shapes: shapes_of(poles, slice, 0) + with_border(figure.marks, slice),
  })
}

// The whole border goes first, so that no stroke's share of it hides an earlier stroke.
fn with_border(marks: [Mark], slice: RingSlice) -> List<Shape> {
  proved require marks.all(mark => mark.is_inside(slice, slice.border()))

  spec behind = if slice.has_border { marks.size } else { 0 }
  claim result.size == behind + marks.size and result.all(shape => stays_in(shape, slice))
  claim every j, mark in marks { shows(result[behind + j], mark) }
  claim every j in 0..behind { result[j].surrounds(result[behind + j], slice.border()) }

  margin = slice.border()
  drawing = shapes_of(marks, slice, margin)
  if not slice.has_border { return drawing }
  drawing.map(shape => shape.border(margin)) + drawing
}

// Whether a shape is this mark, in the picture's coordinates.
spec fn shows(shape: Shape, mark: Mark) -> Bool {
  shape.traces(
    mark.spots.map(spot => (spot.across, -spot.out)),
    mark.ink,
    2 * mark.reach,
    mark.is_filled,
  )
}

fn shapes_of(marks: [Mark], slice: RingSlice, margin: Reach) -> List<Shape> {
  proved require marks.all(mark => mark.is_inside(slice, margin))

  claim result.size == marks.size
  claim every i, shape in result { shows(shape, marks[i]) and stays_in(shape, slice) }
  claim result.all(shape => has_margin(shape, slice, margin))

  made = marks.map(shape_of)
  prove every i, shape in made { stays_in(shape, slice) and has_margin(shape, slice, margin) } by {
    // The ink has room by itself, and so has the margin that its border goes in.
    shown_inside(shape, marks[i], slice, 0)
    shown_inside(shape, marks[i], slice, margin)
  }

  made
}

fn shape_of(mark: Mark) -> Shape {
  claim shows(result, mark)

  points: List<Pair> = mark.spots.map(spot => (spot.across, -spot.out))
  shapes.inked(points, mark.ink, 2 * mark.reach, mark.is_filled)
}

proof fn shown_inside(shape: Shape, mark: Mark, slice: RingSlice, margin: Reach) {
  require shows(shape, mark), mark.is_inside(slice, margin)

  claim has_margin(shape, slice, margin)

  if shape.outline is :drawn(:curve(start, bends, is_closed)) {
    prove every i, bend in bends {
      has_room(slice, bend.corner.0, bend.corner.1, mark.reach + margin, 1)
        and has_room(slice, bend.end.0, bend.end.1, mark.reach + margin, 1)
    } by {
      next = if i + 1 < bends.size { i + 1 } else if is_closed { 0 } else { i }
      room_halfway(slice, mark.spots[i], mark.spots[next], mark.reach + margin, bend.end)
    }
  }
}
