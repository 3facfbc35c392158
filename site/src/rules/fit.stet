// Shrinks a drawing until every pose of it is inside its own slice of its ring.
import ./drawing { Drawing, Point, Stroke, center_of, pad_ring_height }
import ./drift { Copies }
import ./layout { Band, border_width }

part fit_proofs

// A drawing that's being tried for size may be far off the disc, but never by a meter.
pub type Length = Int where -1_000_000 <= it <= 1_000_000
pub type Reach = Int where 0 <= it <= 1_000_000

// A place on the disc, as seen with the slice at the top. `out` is measured up from the center of
// the disc, and `across` is measured forward from the slice's center line.
pub data Spot { across: Length, out: Length }

// One copy's share of a ring, which has to hold the copy's border too.
pub data RingSlice { band: Band, copies: Copies, has_border: Bool = false }

// How far the border reaches beyond the ink. Shrinking a drawing doesn't change that.
pub fn RingSlice.border(self) -> Reach {
  // It's 0.6 mm where the rings are 154 mm across, as they are inside a 180 mm disc's rim.
  claim result == if @has_border { 600 * (@band.size - 26) / 154 } else { 0 }

  if @has_border { border_width(@band.size) } else { 0 }
}

// Whether the slice holds all the ink within `reach` of a spot. picture/room.stet proves that it
// then holds the curves and fills between such spots too.
pub fn RingSlice.holds(self, spot: Spot, reach: Reach) -> Bool {
  // It refuses a spot only if some of the square round it is outside.
  claim result == every x in spot.across - reach..=spot.across + reach {
    every y in spot.out - reach..=spot.out + reach { @has_speck(x, y) }
  }

  side = spot.across.abs() + reach
  bottom = spot.out - reach
  top = spot.out + reach

  // These two corners settle it.
  spec far_x = if spot.across < 0 { -side } else { side }
  prove if @has_speck(far_x, bottom) and @has_speck(far_x, top) { side * @copies <= 3 * bottom }

  bottom >= @band.inner
    and side * side + top * top <= @band.outer * @band.outer
    and side * @copies <= 3 * bottom
}

// The slice's sides slope by tan(pi / copies), which is a little more than 3 / copies.
pub spec fn RingSlice.has_speck(self, x: Int, y: Int) -> Bool {
  y >= @band.inner and x * x + y * y <= @band.outer * @band.outer and x.abs() * @copies <= 3 * y
}

// Micrometers on the disc for each unit of the pad.
pub type Scale = Int where 1 <= it <= 200

// The scale of a drawing that needs no shrinking.
pub fn RingSlice.full_scale(self) -> Scale {
  // The part of the pad that stands for the ring is then as high as the ring, to the nearest below.
  claim result * pad_ring_height <= @band.outer - @band.inner < (result + 1) * pad_ring_height

  @band.height() / pad_ring_height
}

// The pad's `center` goes to the middle of the slice. All of a ring's poses share one fitting, so
// that an animal doesn't change size as it runs.
pub data Fitting { slice: RingSlice, center: Point, scale: Scale }

pub fn Fitting.place(self, point: Point) -> Spot {
  Spot {
    across: (point.x - @center.x) * @scale,
    out: @slice.band.middle() - (point.y - @center.y) * @scale,
  }
}

// How far a stroke's ink spreads to each side of its line.
pub fn Fitting.reach(self, stroke: Stroke) -> Reach {
  // The two sides make up the pen's width at this scale, and at most a micrometer more.
  claim 0 <= 2 * result - stroke.width * @scale <= 1

  (stroke.width * @scale + 1) / 2
}

// How far it spreads with its border, which is the room that it needs.
pub fn Fitting.full_reach(self, stroke: Stroke) -> Reach { @reach(stroke) + @slice.border() }

pub fn Fitting.percent(self) -> Int {
  // It's rounded down, so a drawing that was shrunk at all is never said to be at 100.
  claim result * @slice.full_scale() <= 100 * @scale < (result + 1) * @slice.full_scale()

  100 * @scale / @slice.full_scale()
}

pub fn Fitting.holds_pose(self, pose: [Stroke]) -> Bool {
  pose.all(stroke => stroke.points.all(point => @slice.holds(@place(point), @full_reach(stroke))))
}

pub fn Fitting.holds(self, poses: [Drawing]) -> Bool {
  claim result == every pose in poses {
    every stroke in pose {
      every point in stroke.points {
        @slice.holds(@place(point), @reach(stroke) + @slice.border())
      }
    }
  }

  poses.all(pose => @holds_pose(pose))
}

pub fn fit(poses: [Drawing], slice: RingSlice) -> Fitting {
  claim result.slice == slice and result.holds(poses)

  // It's never enlarged, and it's only shrunk as far as it has to be: no larger size would fit.
  claim result.scale <= slice.full_scale()
  claim every scale in result.scale + 1..=slice.full_scale() {
    not Fitting { ..result, scale }.holds(poses)
  }

  center = center_of(poses)
  var fitting = Fitting { slice, center, scale: 1 }
  var too_large: Int = slice.full_scale() + 1
  proof smallest_scale_fits(fitting, poses)
  while too_large - fitting.scale > 1 {
    invariant fitting.slice == slice and fitting.center == center and fitting.holds(poses)
    invariant fitting.scale < too_large <= slice.full_scale() + 1

    // The search closes in on a scale that fits, and is next to one that doesn't.
    invariant too_large > slice.full_scale()
      or not Fitting { slice, center, scale: too_large }.holds(poses)

    halfway = Fitting { slice, center, scale: (fitting.scale + too_large) / 2 }
    if halfway.holds(poses) { fitting = halfway } else { too_large = halfway.scale }
  }

  prove every scale in too_large..=slice.full_scale() {
    not Fitting { slice, center, scale }.holds(poses)
  } by {
    smaller_fits_too(Fitting { slice, center, scale }, too_large, poses)
  }

  fitting
}
