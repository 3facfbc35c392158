// Where a shape's ink can go: not only round its points, but along its curves and in its fill.
// `curves_do_no_harm` and `fills_do_no_harm` prove that it never touches a slot, another ring or a
// neighbor. As in the picture, y is down, so the slice at the top has negative ones.
import ../rules/circles {
  distance_scales, distances_add, is_within, nearer_is_within, wider_is_within,
}
import ../rules/curves { Pair, is_halfway }
import ../rules/fit { Reach, RingSlice, Spot }
import ../rules/layout { slot_bottom, slot_margin }
import ./shapes { Shape }

// Whether every point that steers a shape has room round it for the ink, and for a margin beyond.
pub spec fn has_margin(shape: Shape, slice: RingSlice, margin: Int) -> Bool {
  every point: Pair {
    if is_anchor(shape, point) { has_room(slice, point.0, point.1, spread(shape) + margin, 1) }
  }
}

// Whether it has room for the ink alone.
pub spec fn stays_in(shape: Shape, slice: RingSlice) -> Bool { has_margin(shape, slice, 0) }

// The points that steer a shape.
pub spec fn is_anchor(shape: Shape, point: Pair) -> Bool {
  match shape.outline {
    :drawn(:blank) => false
    :drawn(:dot(center, _)) => point == center
    :drawn(:curve(start, bends, _)) =>
      point == start or bends.any(bend => point == bend.corner or point == bend.end)
    // Nothing is known of these, so they could be anywhere.
    :ornament(_) => true
  }
}

// How far a shape's ink reaches from its line, given round ends and corners.
pub spec fn spread(shape: Shape) -> Int {
  radius = if shape.outline is :drawn(:dot(_, radius)) { radius } else { 0 }
  radius + (shape.width + 1) / 2
}

// Whether the slice holds a square of ink. Its lengths are in `parts` of a micrometer, so that it
// can be anywhere along a curve. The slice's sides really slope by more than pi / copies.
pub spec fn has_room(slice: RingSlice, x: Int, y: Int, reach: Int, parts: Int) -> Bool {
  side = x.abs() + reach
  (bottom, top) = (-y - reach, -y + reach)
  reach >= 0
    and bottom >= slice.band.inner * parts
    and is_within(side, top, slice.band.outer * parts)
    and 10 * side * slice.copies <= 31 * bottom
}

// Whether the speck of ink at (x / parts, y / parts) does no harm. Turning a copy into its place
// doesn't change how far that is from the center, so this holds all the way round the disc.
pub spec fn is_harmless(slice: RingSlice, x: Int, y: Int, parts: Int) -> Bool {
  squared = x * x + y * y
  (inner, outer) = (slice.band.inner * parts, slice.band.outer * parts)

  // The slots are 11 mm deep, and the ink is at least 2 mm further in. It's also clear of the very
  // line that their bottoms are cut along, wherever the layout puts that.
  is_clear_of_slots = is_within(x, y, (500 * slice.band.size - 13_000) * parts)
    and is_within(x, y, (slot_bottom(slice.band.size) - slot_margin) * parts)
  is_in_its_ring = inner * inner <= squared <= outer * outer

  // It's within 3.1 / copies radians of the center line, and the sides are at pi / copies.
  is_clear_of_neighbors = y < 0 and 10 * x.abs() * slice.copies <= 31 * -y

  is_clear_of_slots and is_in_its_ring and is_clear_of_neighbors
}

// The point that's `gone / (gone + left)` of the way along a bend is given by the formula for a
// quadratic curve. Here (x, y) is any speck of the ink round it.
pub proof fn curves_do_no_harm(
  shape: Shape,
  slice: RingSlice,
  index: Int,
  gone: Int,
  left: Int,
  x: Int,
  y: Int,
) {
  require stays_in(shape, slice)
  require gone >= 0, left >= 0, gone + left > 0

  claim if shape.outline is :drawn(:curve(start, bends, _)) and 0 <= index < bends.size {
    from = if index == 0 { start } else { bends[index - 1].end }
    (corner, end) = (bends[index].corner, bends[index].end)
    along_x = left * left * from.0 + 2 * gone * left * corner.0 + gone * gone * end.0
    along_y = left * left * from.1 + 2 * gone * left * corner.1 + gone * gone * end.1
    parts = (gone + left) * (gone + left)
    reach = spread(shape) * parts
    if (x - along_x).abs() <= reach and (y - along_y).abs() <= reach {
      is_harmless(slice, x, y, parts)
    }
  }

  if shape.outline is :drawn(:curve(start, bends, _)) and 0 <= index < bends.size {
    from = if index == 0 { start } else { bends[index - 1].end }
    fills_do_no_harm(
      shape,
      slice,
      from,
      bends[index].corner,
      bends[index].end,
      left * left,
      2 * gone * left,
      gone * gone,
      x,
      y,
    )
  }
}

// A fill lies between its shape's anchors, so each point of it is a weighted mean of some three of
// them. So is the center of a dot. Here (x, y) is any speck of ink round such a point.
pub proof fn fills_do_no_harm(
  shape: Shape,
  slice: RingSlice,
  a: Pair,
  b: Pair,
  c: Pair,
  weight_a: Int,
  weight_b: Int,
  weight_c: Int,
  x: Int,
  y: Int,
) {
  spec parts = weight_a + weight_b + weight_c
  spec mean_x = weight_a * a.0 + weight_b * b.0 + weight_c * c.0
  spec mean_y = weight_a * a.1 + weight_b * b.1 + weight_c * c.1
  spec reach = spread(shape)

  require stays_in(shape, slice), is_anchor(shape, a), is_anchor(shape, b), is_anchor(shape, c)
  require weight_a >= 0, weight_b >= 0, weight_c >= 0, parts > 0

  claim if (x - mean_x).abs() <= reach * parts and (y - mean_y).abs() <= reach * parts {
    is_harmless(slice, x, y, parts)
  }

  room_scales(slice, a.0, a.1, reach, weight_a)
  room_scales(slice, b.0, b.1, reach, weight_b)
  room_scales(slice, c.0, c.1, reach, weight_c)
  rooms_add(
    slice,
    reach,
    weight_a * a.0,
    weight_a * a.1,
    weight_a,
    weight_b * b.0,
    weight_b * b.1,
    weight_b,
  )
  rooms_add(
    slice,
    reach,
    weight_a * a.0 + weight_b * b.0,
    weight_a * a.1 + weight_b * b.1,
    weight_a + weight_b,
    weight_c * c.0,
    weight_c * c.1,
    weight_c,
  )
  room_is_harmless(slice, mean_x, mean_y, reach * parts, parts, x, y)
}

proof fn room_scales(slice: RingSlice, x: Int, y: Int, reach: Int, weight: Int) {
  require has_room(slice, x, y, reach, 1), weight >= 0

  claim has_room(slice, weight * x, weight * y, reach * weight, weight)
}

// The room in a slice is convex.
proof fn rooms_add(
  slice: RingSlice,
  reach: Int,
  x1: Int,
  y1: Int,
  parts1: Int,
  x2: Int,
  y2: Int,
  parts2: Int,
) {
  require parts1 >= 0, parts2 >= 0
  require has_room(slice, x1, y1, reach * parts1, parts1),
    has_room(slice, x2, y2, reach * parts2, parts2)

  claim has_room(slice, x1 + x2, y1 + y2, reach * (parts1 + parts2), parts1 + parts2)

  (side1, top1) = (x1.abs() + reach * parts1, reach * parts1 - y1)
  (side2, top2) = (x2.abs() + reach * parts2, reach * parts2 - y2)
  side = (x1 + x2).abs() + reach * (parts1 + parts2)
  distances_add(side1, top1, slice.band.outer * parts1, side2, top2, slice.band.outer * parts2)
  nearer_is_within(
    side,
    top1 + top2,
    side1 + side2,
    top1 + top2,
    slice.band.outer * (parts1 + parts2),
  )
}

proof fn room_is_harmless(
  slice: RingSlice,
  at_x: Int,
  at_y: Int,
  reach: Int,
  parts: Int,
  x: Int,
  y: Int,
) {
  require has_room(slice, at_x, at_y, reach, parts), parts > 0

  claim if (x - at_x).abs() <= reach and (y - at_y).abs() <= reach {
    is_harmless(slice, x, y, parts)
  }

  if (x - at_x).abs() <= reach and (y - at_y).abs() <= reach {
    // The speck is no further out than the far corner of its square.
    nearer_is_within(x, y, at_x.abs() + reach, reach - at_y, slice.band.outer * parts)
    nearer_is_within(0, slice.band.inner * parts, 0, -y, -y)
    wider_is_within(x, y, slice.band.outer * parts, (500 * slice.band.size - 13_000) * parts)
  }
}

// Rounding may move the end of a bend toward a side, which is why `has_room` allows a little more
// slope than the fitting does.
pub proof fn room_halfway(slice: RingSlice, a: Spot, b: Spot, reach: Reach, middle: Pair) {
  require slice.holds(a, reach), slice.holds(b, reach)
  require is_halfway(middle, (a.across, -a.out), (b.across, -b.out))

  claim has_room(slice, middle.0, middle.1, reach, 1)

  (side_a, top_a) = (a.across.abs() + reach, a.out + reach)
  (side_b, top_b) = (b.across.abs() + reach, b.out + reach)
  (side, top) = (middle.0.abs() + reach, reach - middle.1)

  // The middle is no further out than the mean of the two ends.
  distances_add(side_a, top_a, slice.band.outer, side_b, top_b, slice.band.outer)
  nearer_is_within(side * 2, top * 2, side_a + side_b, top_a + top_b, slice.band.outer * 2)
}
