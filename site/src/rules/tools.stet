// What a tool does to a drawing as it's moved over the pad.
import ./curves { Place, between }
import ./disc { RingChange }
import ./drawing { Drawing, Ink, PenWidth, Point, Stroke, pad_height, pad_width }
import ./picking { pick }

pub type Tool = pen | shape | paint | eraser

pub table Nib | label: Str   | width: PenWidth {
  fine        | "Fine nib"   | 6
  medium      | "Medium nib" | 14
  broad       | "Broad nib"  | 32
}

const outline_width = 5

// Points any closer than this would only record the hand's trembling.
const least_step = 5.0

// One use of a tool, from the press to the release. `picked` has positions in the drawing as it was
// at the press, so a stroke that the eraser uncovers is safe until the next one. `pointer` is where
// it was last reported, which may be off the pad.
pub type ToolUse {
  tool: Tool,
  ink: Ink,
  nib: Nib,
  drawing: Drawing,
  pointer: Place? = none,
  points: List<Point> = [],
  picked: List<Int> = [],
}

pub fn ToolUse.new(tool: Tool, ink: Ink, nib: Nib, drawing: [Stroke]) -> ToolUse {
  ToolUse { tool, ink, nib, drawing }
}

// A stroke that leaves the pad runs along its edge, so that nothing is drawn where it can't be
// seen.
fn nearest_on_pad(at: Place) -> Point {
  (right, bottom) = (F64(pad_width / 2), F64(pad_height / 2))
  Point.nearest(at.0.clamp(-right, right), at.1.clamp(-bottom, bottom))
}

fn is_on_pad(at: Place) -> Bool { Point.nearest(at.0, at.1) == nearest_on_pad(at) }

pub fn ToolUse.move_to(edit self, to: Place) {
  from = replace(edit @pointer, to) else to
  (point, is_sweep) = (nearest_on_pad(to), @tool is :paint | :eraser)
  if is_sweep and not (is_on_pad(from) and is_on_pad(to)) {
    // Here every unit counts, since the pointer may only graze the pad, or only just miss it.
    @pick_along(from, to, 1.0)
  } else {
    last = @points.last() else point
    if not @points.is_empty() and last.distance(point) < least_step { return }
    if is_sweep { @pick_along(last.place(), point.place(), least_step) }
  }

  @points.push(point)
}

// A fast pointer is only reported here and there, so this fills in its path.
fn ToolUse.pick_along(edit self, from: Place, to: Place, spacing: F64) {
  steps = ((to.0 - from.0).hypot(to.1 - from.1) / spacing).to_int_clamped() + 1
  for step in 1..=steps {
    at = between(from, to, F64(step) / F64(steps))
    if not is_on_pad(at) { continue }
    found = pick(@drawing, Point.nearest(at.0, at.1)) else continue
    if not @picked.has(found) { @picked.push(found) }
  }
}

pub fn ToolUse.change(self) -> RingChange {
  match @tool {
    :pen => :add(Stroke { ink: @ink, width: @nib.width, is_filled: false, points: @points })
    :shape => :add(Stroke { ink: @ink, width: outline_width, is_filled: true, points: @points })
    :paint => :paint(@picked, @ink)
    :eraser => :erase(@picked)
  }
}
