// Works out where each line of each copy goes on the disc.
import ./angles { evenly_spaced, full_turn }
import ./disc { Disc }
import ./drawing { Drawing, Ink, Stroke }
import ./drift { closest_copies }
import ./fit { Fitting, Reach, RingSlice, Spot, fit }
import ./layout { band, in_proportion }
import ./motion { poses }

// A stroke as it's printed. Its ink spreads by `reach` to each side.
pub data Mark { ink: Ink, reach: Reach, is_filled: Bool, spots: List<Spot> }

// One copy of a drawing. Its marks are given as if it were at the top, and then turned by `angle`.
pub data Figure { angle: Int, marks: List<Mark> }

pub fn ring_slice(disc: Disc, index: Int) -> RingSlice {
  require 0 <= index < disc.rings.size

  claim never panics
  claim result.band == band(disc.size, disc.rings.size, index)
  claim result.copies == closest_copies(disc.slots, disc.rings[index].drift)
  claim result.has_border == disc.rings[index].has_border

  RingSlice {
    band: band(disc.size, disc.rings.size, index),
    copies: disc.copies(disc.rings[index]),
    has_border: disc.rings[index].has_border,
  }
}

// A ring's animal in each of its poses, and the one size that they're all drawn at.
pub data FittedPoses { poses: List<Drawing>, fitting: Fitting }

pub fn fitted_poses(disc: Disc, index: Int) -> FittedPoses {
  require 0 <= index < disc.rings.size

  spec animal = disc.rings[index].animal
  claim never panics
  claim result.poses == poses(animal.drawing, animal.motion, ring_slice(disc, index).copies)
  claim result.fitting == fit(result.poses, ring_slice(disc, index))

  ring = disc.rings[index]
  slice = ring_slice(disc, index)
  all_poses = poses(ring.animal.drawing, ring.animal.motion, slice.copies)
  fitting = fit(all_poses, slice)
  FittedPoses { poses: all_poses, fitting }
}

// All the copies on the ring that's `index` places in from the rim.
pub fn engrave(disc: Disc, index: Int) -> List<Figure> {
  require 0 <= index < disc.rings.size

  claim never panics
  claim result.size == closest_copies(disc.slots, disc.rings[index].drift)
  claim every i, figure in result { figure.angle * result.size == -i * full_turn }
  claim every figure in result {
    figure.marks.size == disc.rings[index].animal.drawing.size
      and figure.marks.all(
        mark => mark.is_inside(ring_slice(disc, index), ring_slice(disc, index).border())
      )
  }

  // Each copy is the whole of its own pose, at the size that `fit` chose.
  spec expected = fitted_poses(disc, index)
  claim every i, figure in result {
    every j, stroke in expected.poses[i] {
      is_scaled_copy(figure.marks[j], stroke, expected.fitting)
    }
  }

  fitted = fitted_poses(disc, index)
  angles = evenly_spaced(fitted.fitting.slice.copies)
  List.filled_by(angles.size, i => Figure {
    angle: angles[i],
    marks: marks_of(fitted.poses[i], fitted.fitting),
  })
}

// The mark has the stroke's ink, its pen and all of its points, upright and the right way round.
pub spec fn is_scaled_copy(mark: Mark, stroke: Stroke, fitting: Fitting) -> Bool {
  (center, scale, space) = (fitting.center, fitting.scale, fitting.slice.band)
  mark.ink == stroke.ink
    and mark.is_filled == stroke.is_filled
    and 0 <= 2 * mark.reach - stroke.width * scale <= 1
    and mark.spots.size == stroke.points.size
    and every k, point in stroke.points {
      mark.spots[k].across == (point.x - center.x) * scale
        and mark.spots[k].out == (space.inner + space.outer) / 2 + (center.y - point.y) * scale
    }
}

fn marks_of(pose: [Stroke], fitting: Fitting) -> List<Mark> {
  proved require fitting.holds_pose(pose)

  claim result.size == pose.size
    and result.all(mark => mark.is_inside(fitting.slice, fitting.slice.border()))
  claim every j, stroke in pose { is_scaled_copy(result[j], stroke, fitting) }

  pose.map(stroke => mark_of(stroke, fitting))
}

fn mark_of(stroke: Stroke, fitting: Fitting) -> Mark {
  claim is_scaled_copy(result, stroke, fitting)

  Mark {
    ink: stroke.ink,
    reach: fitting.reach(stroke),
    is_filled: stroke.is_filled,
    spots: stroke.points.map(point => fitting.place(point)),
  }
}

// The brass pole that a carousel animal rides up and down.
pub fn pole(slice: RingSlice) -> Mark {
  claim result.is_inside(slice, 0)

  (inset, reach) = (in_proportion(slice.band.size, 400), in_proportion(slice.band.size, 380))
  foot = Spot { across: 0, out: slice.band.inner + inset }
  top = Spot { across: 0, out: slice.band.outer - inset }
  Mark { ink: :gold, reach, is_filled: false, spots: [foot, top] }
}

// Whether the slice holds the mark's ink, and a margin all round it.
pub fn Mark.is_inside(self, slice: RingSlice, margin: Reach) -> Bool {
  Reach.of(@reach + margin) is some(reach) and @spots.all(spot => slice.holds(spot, reach))
}
