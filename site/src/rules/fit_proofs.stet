// Why the search in `fit` always finds a size, and finds the largest.
part of fit

import ./circles { distance_scales, distances_add, is_within, nearer_is_within }
import ./drawing { PenWidth, is_around }

// At a scale of 1 any drawing is a speck in the middle of its slice, so the search can't fail.
proof fn smallest_scale_fits(fitting: Fitting, poses: [Drawing]) {
  require fitting.scale == 1, poses.all(pose => is_around(pose, fitting.center))

  claim fitting.holds(poses)

  prove every pose in poses {
    every stroke in pose {
      every point in stroke.points {
        fitting.slice.holds(fitting.place(point), fitting.reach(stroke))
      }
    }
  } by {
    speck_fits(fitting.slice, fitting.place(point), fitting.reach(stroke))
  }
}

proof fn speck_fits(slice: RingSlice, spot: Spot, reach: Reach) {
  require -1000 <= spot.across <= 1000, -1000 <= spot.out - slice.band.middle() <= 1000
  require reach <= 30

  claim slice.holds(spot, reach)
}

// This is why the search can halve its range.
proof fn smaller_fits_too(fitting: Fitting, scale: Scale, poses: [Drawing]) {
  require scale <= fitting.scale

  spec smaller = Fitting { ..fitting, scale }
  claim if fitting.holds(poses) { smaller.holds(poses) }

  if scale < fitting.scale and fitting.holds(poses) {
    prove every pose in poses { smaller.holds_pose(pose) } by {
      smaller_pose_fits(fitting, scale, pose)
    }
  }
}

proof fn smaller_pose_fits(fitting: Fitting, scale: Scale, pose: [Stroke]) {
  require scale < fitting.scale, fitting.holds_pose(pose)

  spec smaller = Fitting { ..fitting, scale }
  claim smaller.holds_pose(pose)

  prove every stroke in pose {
    every point in stroke.points {
      smaller.slice.holds(smaller.place(point), smaller.reach(stroke))
    }
  } by {
    smaller_point_fits(fitting, scale, stroke, point)
  }
}

proof fn smaller_point_fits(fitting: Fitting, scale: Scale, stroke: Stroke, point: Point) {
  require scale < fitting.scale
  require fitting.slice.holds(fitting.place(point), fitting.reach(stroke))

  spec smaller = Fitting { ..fitting, scale }
  claim smaller.slice.holds(smaller.place(point), smaller.reach(stroke))

  spec (dx, dy) = (point.x - fitting.center.x, point.y - fitting.center.y)

  edge_moves_in(dx.abs(), stroke.width, scale, fitting.scale)  // The ink's side.
  edge_moves_in(dy, stroke.width, scale, fitting.scale)        // Its bottom.
  edge_moves_in(-dy, stroke.width, scale, fitting.scale)       // Its top.
  between_fits(
    fitting.slice,
    smaller.place(point),
    smaller.reach(stroke),
    fitting.place(point),
    fitting.reach(stroke),
    scale,
    fitting.scale,
  )
}

// The edge of the ink moves toward the middle in proportion to the scale, apart from its rounding.
proof fn edge_moves_in(offset: Int, width: PenWidth, small: Scale, large: Scale) {
  require small < large

  claim (offset * small + (width * small + 1) / 2) * large
    <= (offset * large + (width * large + 1) / 2) * small + 100 * (large - small)
}

// Ink fits if it lies between some that does and a speck in the middle of the slice.
proof fn between_fits(
  slice: RingSlice,
  near: Spot,
  near_reach: Reach,
  far: Spot,
  far_reach: Reach,
  small: Scale,
  large: Scale,
) {
  spec (middle, rest, outer) = (slice.band.middle(), large - small, slice.band.outer)
  spec (side, far_side) = (near.across.abs() + near_reach, far.across.abs() + far_reach)
  spec (top, far_top) = (near.out + near_reach, far.out + far_reach)
  spec (bottom, far_bottom) = (near.out - near_reach, far.out - far_reach)

  require small < large, slice.holds(far, far_reach)
  require side * large <= far_side * small + 100 * rest
  require top * large <= far_top * small + (middle + 100) * rest
  require bottom * large >= far_bottom * small + (middle - 100) * rest

  claim slice.holds(near, near_reach)

  prove bottom >= slice.band.inner
  prove side * slice.copies <= 3 * bottom by {
    mul_monotonic(side * large, far_side * small + 100 * rest, slice.copies)
    mul_monotonic(far_side * slice.copies, 3 * far_bottom, small)
  }

  prove is_within(side, top, outer) by {
    prove is_within(100, middle + 100, outer)
    distance_scales(100, middle + 100, outer, rest)
    distance_scales(far_side, far_top, outer, small)
    distances_add(
      far_side * small,
      far_top * small,
      outer * small,
      100 * rest,
      (middle + 100) * rest,
      outer * rest,
    )
    nearer_is_within(
      side * large,
      top * large,
      far_side * small + 100 * rest,
      far_top * small + (middle + 100) * rest,
      outer * large,
    )
    distance_scales(side, top, outer, large)
  }
}
