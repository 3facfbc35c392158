// Why the search in `fit` always finds a size, and finds the largest.
part of fit

import ./circles { distance_scales, distances_add, is_within, nearer_is_within }
import ./drawing { PenWidth, is_around }

// At a scale of 1 any drawing is a speck in the middle of its slice, so the search can't fail.
proof fn smallest_scale_fits(fitting: Fitting, poses: [Drawing]) {
  require fitting.scale == 1, poses.all(pose => is_around(pose, fitting.center))

  claim fitting.holds(poses)

  prove every pose in poses {
    every stroke in pose {
      every point in stroke.points {
        fitting.slice.holds(fitting.place(point), fitting.full_reach(stroke))
      }
    }
  } by {
    speck_fits(fitting.slice, fitting.place(point), fitting.full_reach(stroke))
  }
}

proof fn speck_fits(slice: RingSlice, spot: Spot, reach: Reach) {
  require -1000 <= spot.across <= 1000, -1000 <= spot.out - slice.band.middle() <= 1000
  require reach <= 30 + slice.border()

  claim slice.holds(spot, reach)
}

// No border is more than 1.3 mm wide, so every slice has room for a speck with one.
proof fn middle_has_room(slice: RingSlice, speck: Int) {
  require speck == 100 + slice.border()

  spec middle = slice.band.middle()
  claim middle - speck >= slice.band.inner and speck * slice.copies <= 3 * (middle - speck)
  claim is_within(speck, middle + speck, slice.band.outer)

  // The corner is no further out than the way to it along the two sides.
  prove speck <= 1400
  distances_add(speck, 0, speck, 0, middle + speck, middle + speck)
}

// This is why the search can halve its range.
proof fn smaller_fits_too(fitting: Fitting, scale: Scale, poses: [Drawing]) {
  require scale <= fitting.scale

  spec smaller = Fitting { ..fitting, scale }
  claim if fitting.holds(poses) { smaller.holds(poses) }

  if scale < fitting.scale and fitting.holds(poses) {
    prove every pose in poses { smaller.holds_pose(pose) } by {
      smaller_pose_fits(fitting, scale, pose)
    }
  }
}

proof fn smaller_pose_fits(fitting: Fitting, scale: Scale, pose: [Stroke]) {
  require scale < fitting.scale, fitting.holds_pose(pose)

  spec smaller = Fitting { ..fitting, scale }
  claim smaller.holds_pose(pose)

  prove every stroke in pose {
    every point in stroke.points {
      smaller.slice.holds(smaller.place(point), smaller.full_reach(stroke))
    }
  } by {
    smaller_point_fits(fitting, scale, stroke, point)
  }
}

proof fn smaller_point_fits(fitting: Fitting, scale: Scale, stroke: Stroke, point: Point) {
  require scale < fitting.scale
  require fitting.slice.holds(fitting.place(point), fitting.full_reach(stroke))

  spec smaller = Fitting { ..fitting, scale }
  claim smaller.slice.holds(smaller.place(point), smaller.full_reach(stroke))

  spec (dx, dy) = (point.x - fitting.center.x, point.y - fitting.center.y)

  edge_moves_in(dx.abs(), stroke.width, scale, fitting.scale)  // The ink's side.
  edge_moves_in(dy, stroke.width, scale, fitting.scale)        // Its bottom.
  edge_moves_in(-dy, stroke.width, scale, fitting.scale)       // Its top.
  between_fits(
    fitting.slice,
    smaller.place(point),
    smaller.full_reach(stroke),
    fitting.place(point),
    fitting.full_reach(stroke),
    scale,
    fitting.scale,
  )
}

// The edge of the ink moves toward the middle in proportion to the scale, apart from its rounding.
proof fn edge_moves_in(offset: Int, width: PenWidth, small: Scale, large: Scale) {
  require small < large

  claim (offset * small + (width * small + 1) / 2) * large
    <= (offset * large + (width * large + 1) / 2) * small + 100 * (large - small)
}

// Ink fits if it lies between some that does and a speck in the middle of the slice.
proof fn between_fits(
  slice: RingSlice,
  near: Spot,
  near_reach: Reach,
  far: Spot,
  far_reach: Reach,
  small: Scale,
  large: Scale,
) {
  spec (middle, rest, outer) = (slice.band.middle(), large - small, slice.band.outer)
  spec speck = 100 + slice.border()
  spec (side, far_side) = (near.across.abs() + near_reach, far.across.abs() + far_reach)
  spec (top, far_top) = (near.out + near_reach, far.out + far_reach)
  spec (bottom, far_bottom) = (near.out - near_reach, far.out - far_reach)

  require small < large, slice.holds(far, far_reach)
  require side * large <= far_side * small + speck * rest
  require top * large <= far_top * small + (middle + speck) * rest
  require bottom * large >= far_bottom * small + (middle - speck) * rest

  claim slice.holds(near, near_reach)

  middle_has_room(slice, speck)
  prove bottom >= slice.band.inner
  between_slopes(
    side,
    bottom,
    far_side,
    far_bottom,
    speck,
    middle - speck,
    small,
    large,
    slice.copies,
  )

  prove is_within(side, top, outer) by {
    distance_scales(speck, middle + speck, outer, rest)
    distance_scales(far_side, far_top, outer, small)
    distances_add(
      far_side * small,
      far_top * small,
      outer * small,
      speck * rest,
      (middle + speck) * rest,
      outer * rest,
    )
    nearer_is_within(
      side * large,
      top * large,
      far_side * small + speck * rest,
      far_top * small + (middle + speck) * rest,
      outer * large,
    )
  }
}

// A corner that lies between two that are inside the slice's sloping side is inside it too.
proof fn between_slopes(
  side: Int,
  bottom: Int,
  far_side: Int,
  far_bottom: Int,
  speck_side: Int,
  speck_bottom: Int,
  small: Int,
  large: Int,
  copies: Int,
) {
  spec rest = large - small

  require 0 < small < large, copies > 0
  require far_side * copies <= 3 * far_bottom, speck_side * copies <= 3 * speck_bottom
  require side * large <= far_side * small + speck_side * rest
  require bottom * large >= far_bottom * small + speck_bottom * rest

  claim side * copies <= 3 * bottom

  mul_monotonic(side * large, far_side * small + speck_side * rest, copies)
}
