// Tells one leg from several, by the ink that the pad shows below its dashed line.
import ./drawing { PadPlace, Stroke, between }
import ./footprint { Footprint }

// Whatever is drawn below this line on the pad counts as legs.
pub const hip_line = 40

// Ink that's this wide is taken for several legs, even if they touch.
const several_width = 60.0

// A stretch of the pad's width.
type Span { left: F64, right: F64 }

// Whether the ink below the line is less than 60 wide, with no upright gap in it.
pub fn is_one_leg(drawing: [Stroke]) -> Bool {
  var spans = List<Span>(), left = F64.infinity(), right = -F64.infinity()
  for stroke in drawing {
    if is_above_hips(stroke) { continue }
    for span in spans_below(Footprint.of(stroke)) {
      left = min(left, span.left)
      right = max(right, span.right)
      if right - left >= several_width { return false }
      spans.push(span)
    }
  }

  spans.sort_with((a, b) => a.left < b.left)
  var reached = left
  for span in spans {
    if span.left > reached { return false }
    reached = max(reached, span.right)
  }

  not spans.is_empty()
}

// A curve never swings outside its points, and its ink reaches half of the pen's width. So a stroke
// whose points are all that far above the line has no ink below it, and needn't be measured.
fn is_above_hips(stroke: Stroke) -> Bool {
  stroke.points.all(point => F64(point.y) + F64(stroke.width) / 2.0 <= F64(hip_line))
}

// A fill adds nothing, since some of its outline is always straight below it.
fn spans_below(ink: Footprint) -> List<Span> {
  var spans = List<Span>()
  for i in 1..ink.line.size {
    if span_below(ink.line[i - 1], ink.line[i], ink.radius) is some(span) { spans.push(span) }
  }

  spans
}

// The ink of a straight line reaches furthest at a round end, or where a side crosses the hip line.
fn span_below(from: PadPlace, to: PadPlace, radius: F64) -> Span? {
  hip = F64(hip_line)
  var xs = List<F64>()
  for (x, y) in [from, to] {
    above = max(hip - y, 0.0)
    if above >= radius { continue }
    half = (radius * radius - above * above).sqrt()
    xs.extend([x - half, x + half])
  }

  (dx, dy) = (to.0 - from.0, to.1 - from.1)
  if dy != 0.0 {
    for side in [-radius, radius] {
      (across, down) = (side * dy / dx.hypot(dy), -side * dx / dx.hypot(dy))
      share = (hip - from.1 - down) / dy
      if 0.0 < share < 1.0 { xs.push(between(from, to, share).0 + across) }
    }
  }

  Span { left: try xs.min(), right: try xs.max() }
}
