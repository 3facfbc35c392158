// Works out where each line of each copy goes on the disc.
import ./angles { evenly_spaced, full_turn }
import ./disc { Disc }
import ./drawing { Ink, Stroke }
import ./drift { closest_copies }
import ./fit { Fitting, Reach, RingSlice, Spot, fit }
import ./layout { band, slot_bottom, slot_margin }
import ./motion { poses }

// A stroke as it's printed. Its ink spreads by `reach` to each side.
pub data Mark { ink: Ink, reach: Reach, is_filled: Bool, spots: List<Spot> }

// One copy of a drawing. Its marks are given as if it were at the top, and then turned by `angle`.
pub data Figure { angle: Int, marks: List<Mark> }

pub fn ring_slice(disc: Disc, index: Int) -> RingSlice {
  RingSlice { band: band(disc.rings.size, index), copies: disc.copies(disc.rings[index]) }
}

// All the copies on the ring that's `index` places in from the rim.
pub fn engrave(disc: Disc, index: Int) -> List<Figure> {
  require 0 <= index < disc.rings.size

  claim result.size == closest_copies(disc.slots, disc.rings[index].drift)
  claim every i, figure in result { figure.angle * result.size == -i * full_turn }
  claim every figure in result {
    figure.marks.size == disc.rings[index].animal.drawing.size
      and figure.marks.all(mark => mark.is_inside(ring_slice(disc, index)))
  }

  animal = disc.rings[index].animal
  slice = ring_slice(disc, index)
  all_poses = poses(animal.drawing, animal.motion, slice.copies)
  fitting = fit(all_poses, slice)
  angles = evenly_spaced(slice.copies)
  List.filled_by(slice.copies, i => Figure {
    angle: angles[i],
    marks: marks_of(all_poses[i], fitting),
  })
}

// The size at which `engrave` draws a ring's animal, as a percentage of its size on the pad.
pub fn percent_size(disc: Disc, index: Int) -> Int {
  animal = disc.rings[index].animal
  slice = ring_slice(disc, index)
  fit(poses(animal.drawing, animal.motion, slice.copies), slice).percent()
}

fn marks_of(pose: [Stroke], fitting: Fitting) -> List<Mark> {
  proved require fitting.holds_pose(pose)

  claim result.size == pose.size and result.all(mark => mark.is_inside(fitting.slice))

  pose.map(stroke => mark_of(stroke, fitting))
}

fn mark_of(stroke: Stroke, fitting: Fitting) -> Mark {
  Mark {
    ink: stroke.ink,
    reach: fitting.reach(stroke),
    is_filled: stroke.is_filled,
    spots: stroke.points.map(point => fitting.place(point)),
  }
}

// The brass pole that a carousel animal rides up and down.
pub fn pole(slice: RingSlice) -> Mark {
  claim result.is_inside(slice)

  foot = Spot { across: 0, out: slice.band.inner + 400 }
  top = Spot { across: 0, out: slice.band.outer - 400 }
  Mark { ink: :gold, reach: 380, is_filled: false, spots: [foot, top] }
}

pub fn Mark.is_inside(self, slice: RingSlice) -> Bool {
  @spots.all(spot => slice.holds(spot, @reach))
}

// Here (x, y) is any speck of the ink round one of a mark's spots. Turning a copy into its place
// doesn't change how far that is from the center, so this holds all the way round the disc.
pub proof fn ink_never_touches_a_slot(slice: RingSlice, spot: Spot, reach: Reach, x: Int, y: Int) {
  require slice.holds(spot, reach)
  require -reach <= x - spot.across <= reach, -reach <= y - spot.out <= reach

  spec limit = slot_bottom - slot_margin
  claim x * x + y * y <= limit * limit

  // Nor does it stray into another ring.
  claim slice.band.inner * slice.band.inner <= x * x + y * y <= slice.band.outer * slice.band.outer
}
