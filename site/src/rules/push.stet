// Dragging an animal round its ring. Each degree that it's dragged asks for a degree more drift.
import ./disc { Disc, Ring, Tint }
import ./drift { Drift, max_drift }
import ./layout { Band, band }

// A hand wobbles by this many degrees in a tap, which shouldn't change the race.
const wobble = 2.0

// Angles here are in degrees, clockwise from the top. `origin` is the one that means no drift.
pub type Push {
  pub readonly tint: Tint,
  pub readonly band: Band,
  pub readonly origin: F64,
  start: Drift,
  swept: F64 = 0.0,
}

// Takes hold of the ring at a place on the disc's face, if there's one there.
pub fn Push.begin(disc: Disc, x: F64, y: F64) -> Push? {
  for index, ring in disc.rings {
    space = band(disc.size, disc.rings.size, index)
    if F64(space.inner) <= x.hypot(y) <= F64(space.outer) {
      return Push {
        tint: ring.tint,
        band: space,
        origin: bearing(x, y) - F64(ring.drift),
        start: ring.drift,
      }
    }
  }

  none
}

// The pointer is taken to have come the short way round, so nothing jumps at the bottom of the
// disc.
pub fn Push.follow(edit self, x: F64, y: F64) {
  last = @origin + F64(@start) + @swept
  @swept += (bearing(x, y) - last + 180.0).floor_mod(360.0) - 180.0
}

pub fn Push.drift(self) -> Drift {
  if @swept.abs() < wobble { return @start }
  (F64(@start) + @swept).round().to_int_clamped(-max_drift, max_drift)
}

fn bearing(x: F64, y: F64) -> F64 { x.atan2(-y).to_degrees() }
