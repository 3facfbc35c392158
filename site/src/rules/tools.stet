// What a tool does to a drawing as it's moved over the pad.
import ./disc { RingChange }
import ./drawing { Drawing, Ink, PadPlace, PenWidth, Point, Stroke, between, pad_height, pad_width }
import ./picking { pick }

pub type Tool = pen | shape | paint | eraser

pub table Nib | label: Str   | width: PenWidth {
  fine        | "Fine nib"   | 6
  medium      | "Medium nib" | 14
  broad       | "Broad nib"  | 32
}

const outline_width = 5

// Points any closer than this would only record the hand's trembling.
const least_step = 5.0

// One use of a tool, from the press to the release.
pub type ToolUse = drawing(Stroke) | painting(Sweep, Ink) | erasing(Sweep)

pub fn ToolUse.begin(tool: Tool, ink: Ink, nib: Nib, drawing: [Stroke], at: PadPlace) -> ToolUse {
  points: List<Point> = [nearest_on_pad(at)]
  match tool {
    :pen => :drawing(Stroke { ink, width: nib.width, is_filled: false, points })
    :shape => :drawing(Stroke { ink, width: outline_width, is_filled: true, points })
    :paint => :painting(Sweep.begin(drawing, at), ink)
    :eraser => :erasing(Sweep.begin(drawing, at))
  }
}

pub fn ToolUse.move_to(edit self, to: PadPlace) {
  match edit self {
    :drawing(stroke) => draw_to(edit stroke, to)
    :painting(sweep, _) | :erasing(sweep) => sweep.move_to(to)
  }
}

pub fn ToolUse.change(self) -> RingChange {
  match self {
    :drawing(stroke) => :add(stroke)
    :painting(sweep, ink) => :paint(sweep.picked, ink)
    :erasing(sweep) => :erase(sweep.picked)
  }
}

// A stroke that leaves the pad runs along its edge, so that nothing is drawn where it can't be
// seen.
fn draw_to(edit stroke: Stroke, to: PadPlace) {
  (last, point) = (stroke.points[stroke.points.size - 1], nearest_on_pad(to))
  if last.distance(point) >= least_step { stroke.points.push(point) }
}

// The strokes that Paint or Erase has passed over. `picked` has positions in the drawing as it was
// at the press, so a stroke that the eraser uncovers is safe until the next one.
type Sweep {
  drawing: Drawing,
  picked: List<Int> = [],

  // Where the pointer was last reported, which may be off the pad.
  pointer: PadPlace,

  // Where the picking has got to on the pad, which stays behind while the pointer only trembles.
  reached: Point,
}

fn Sweep.begin(drawing: [Stroke], at: PadPlace) -> Sweep {
  var sweep = Sweep { drawing, pointer: at, reached: nearest_on_pad(at) }
  sweep.pick_at(at)
  sweep
}

fn Sweep.move_to(edit self, to: PadPlace) {
  if is_on_pad(@pointer) and is_on_pad(to) { @move_on_pad(to) } else { @move_off_pad(to) }
  @pointer = to
}

// A near miss counts, so steps as long as the pen's pass over nothing.
fn Sweep.move_on_pad(edit self, to: PadPlace) {
  point = nearest_on_pad(to)
  if @reached.distance(point) < least_step { return }
  @pick_along(@reached.place(), point.place(), least_step)
  @reached = point
}

// With an end off the pad every unit counts, since the pointer may only graze it, or just miss it.
fn Sweep.move_off_pad(edit self, to: PadPlace) {
  @pick_along(@pointer, to, 1.0)
  @reached = nearest_on_pad(to)
}

// A fast pointer is only reported here and there, so this fills in its path.
fn Sweep.pick_along(edit self, from: PadPlace, to: PadPlace, spacing: F64) {
  steps = ((to.0 - from.0).hypot(to.1 - from.1) / spacing).to_int_clamped() + 1
  for step in 1..=steps { @pick_at(between(from, to, F64(step) / F64(steps))) }
}

fn Sweep.pick_at(edit self, at: PadPlace) {
  if not is_on_pad(at) { return }
  found = pick(@drawing, Point.nearest(at.0, at.1)) else return
  if not @picked.has(found) { @picked.push(found) }
}

fn nearest_on_pad(at: PadPlace) -> Point {
  (right, bottom) = (F64(pad_width / 2), F64(pad_height / 2))
  Point.nearest(at.0.clamp(-right, right), at.1.clamp(-bottom, bottom))
}

fn is_on_pad(at: PadPlace) -> Bool { Point.nearest(at.0, at.1) == nearest_on_pad(at) }
