// Turns one drawing into a loop of poses, each a little further on than the last.
import json { Json }
import math { pi, tau }
import ./drawing { Coordinate, Drawing, Point, Stroke, center_of }
import ./drift { Copies }
import ./legs { hip_line, is_one_leg }

const leg_length = 130.0

// What each amount does at 100 percent.
const full_bob = 60.0
const full_lean = 25.0.to_radians()
const full_stretch = 0.25
const full_stride = 75.0

pub type Percent = Int where 0 <= it <= 100

pub data Motion is Json {
  bob: Percent = 0,
  lean: Percent = 0,
  stretch: Percent = 0,
  stride: Percent = 0,
}

pub table Movement | label: Str {
  bob              | "Bob"
  lean             | "Lean"
  stretch          | "Stretch"
  stride           | "Stride"
}

pub fn Motion.amount(self, movement: Movement) -> edit Percent {
  match movement {
    :bob => @bob
    :lean => @lean
    :stretch => @stretch
    :stride => @stride
  }
}

// One pose for each copy. Together they make one whole cycle, so the last leads into the first.
pub fn poses(drawing: [Stroke], motion: Motion, copies: Copies) -> List<Drawing> {
  claim never panics
  claim result.size == copies

  // Motion only moves points. It drops none, and changes no stroke's ink or pen.
  claim every pose in result {
    pose.size == drawing.size and every j, stroke in drawing {
      pose[j] == Stroke { ..stroke, points: pose[j].points }
        and pose[j].points.size == stroke.points.size
    }
  }

  body = Body { center: center_of([drawing]), legs: leg_span(drawing) }
  List.filled_by(copies, i => {
    beat = Beat.at(tau * F64(i) / F64(copies), motion)
    drawing.map(stroke => Stroke { ..stroke, points: stroke.points.map(p => beat.move(p, body)) })
  })
}

// `legs` has the x of the hindmost and the foremost point below the hip line, unless it's one leg.
type Body { center: Point, legs: (Coordinate, Coordinate)? }

fn leg_span(drawing: [Stroke]) -> (Coordinate, Coordinate)? {
  if is_one_leg(drawing) { return none }
  xs = drawing.flat_map(stroke => stroke.points.filter(p => p.y > hip_line).map(p => p.x))
  (try xs.min(), try xs.max())
}

// A motion at one moment of its cycle.
type Beat { phase: F64, rise: F64, lean_sin: F64, lean_cos: F64, length: F64, stride: F64 }

// The nose points up while the animal rises, and it's longest at the top of its leap.
fn Beat.at(phase: F64, motion: Motion) -> Beat {
  lean = -share(motion.lean) * full_lean * phase.cos()
  Beat {
    phase,
    rise: share(motion.bob) * full_bob * phase.sin(),
    lean_sin: lean.sin(),
    lean_cos: lean.cos(),
    length: 1.0 + share(motion.stretch) * full_stretch * phase.sin(),
    stride: share(motion.stride) * full_stride,
  }
}

fn share(amount: Percent) -> F64 { F64(amount) / 100.0 }

fn Beat.move(self, point: Point, body: Body) -> Point {
  (swing, lift) = @step(point, body)
  x = (F64(point.x - body.center.x) + swing) * @length
  y = (F64(point.y - body.center.y) - lift) / @length
  Point.nearest(
    F64(body.center.x) + x * @lean_cos - y * @lean_sin,
    F64(body.center.y) + x * @lean_sin + y * @lean_cos - @rise,
  )
}

// How far forward and up the stride carries a point. The forelegs are half a cycle from the hind
// ones, and the change between them is gradual, so that no drawing is torn apart. A single leg
// is all foreleg.
fn Beat.step(self, point: Point, body: Body) -> (F64, F64) {
  if point.y <= hip_line { return (0.0, 0.0) }
  along = match body.legs {
    some((hind, fore)) if hind != fore => F64(point.x - hind) / F64(fore - hind)
    else => 1.0
  }

  forwardness = (2.0 * along - 0.5).clamp(0.0, 1.0)
  depth = F64(point.y - hip_line) / leg_length

  // The foot trails the knee, which bends the leg, and it's lifted as it swings forward.
  phase = @phase + pi * (1.0 - forwardness) - 0.5 * depth
  (@stride * depth * phase.sin(), @stride * depth * 0.2 * (1.0 + phase.cos()))
}
