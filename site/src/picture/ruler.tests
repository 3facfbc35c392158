// Reads an SVG file back as a print shop would, so that tests can measure what's on the sheet.
// It shares no code with the page, and panics at anything in the file that it doesn't know.
import html { Tag }
import math { tau }

// A place on the sheet, in millimeters from its middle, with y down.
pub data Place { x: F64, y: F64 }

// Angles are in degrees, clockwise from the top.
pub fn Place.polar(radius: F64, degrees: F64) -> Place {
  Place { x: radius * degrees.to_radians().sin(), y: -radius * degrees.to_radians().cos() }
}

pub fn Place.radius(self) -> F64 { @x.hypot(@y) }
pub fn Place.degrees(self) -> F64 { @x.atan2(-@y).to_degrees() }
pub fn Place.distance(self, other: Place) -> F64 { (@x - other.x).hypot(@y - other.y) }

// One path, with its curves cut into short straight lines. It's all within `size` of `middle`.
pub data SvgPath {
  line: List<Place>,
  fill: Text?,
  stroke: Text?,
  half_width: F64,
  middle: Place,
  size: F64,
}

// What an element takes from the groups round it. Its units are mirrored if `flip` is -1, and then
// turned and scaled.
type Frame {
  scale: F64,
  flip: F64 = 1.0,
  turn: F64 = 0.0,
  cap: Text = "butt",
  join: Text = "miter",
}

// The paths are listed from the back to the front.
pub fn read_svg(file: Str) -> List<SvgPath> {
  var frames = List<Frame>(), paths = List<SvgPath>()
  for token in html.tokens(file) {
    match token {
      :start(tag) if tag.name == "svg" => frames.push(whole_sheet(tag))
      :start(tag) if tag.name == "g" => frames.push(group(tag, frames[frames.size - 1]))
      :start(tag) if tag.name == "path" and tag.is_self_closing => {
        if read_path(tag, frames[frames.size - 1]) is some(found) { paths.push(found) }
      }
      :end(name) if name == (if frames.size == 1 { "svg" } else { "g" }) => _ = frames.pop()
      :text(text) if text.is_blank() => continue
      else => panic("the file has something besides groups and paths")
    }
  }

  if not frames.is_empty() { panic("an element is left open") }
  paths
}

fn whole_sheet(tag: Tag) -> Frame {
  allow_only(tag, ["xmlns", "width", "height", "viewbox"])
  if value(tag, "xmlns") != "http://www.w3.org/2000/svg" { panic("this isn't SVG") }
  [left, top, width, height] = numbers(value(tag, "viewbox")) else panic("that isn't a view box")
  is_square = width == height and value(tag, "width") == value(tag, "height")
  if not is_square or left != -width / 2.0 or top != left { panic("the sheet isn't centered") }
  Frame {
    scale: number(value(tag, "width").strip_suffix("mm") else panic("it's not in mm")) / width,
  }
}

fn group(tag: Tag, take frame: Frame) -> Frame {
  allow_only(tag, ["transform", "stroke-linecap", "stroke-linejoin"])
  if tag.get("stroke-linecap") is some(cap) { frame.cap = cap }
  if tag.get("stroke-linejoin") is some(join) { frame.join = join }
  transform = tag.get("transform") else return frame
  if transform == "scale(-1 1)" { return Frame { ..frame, flip: -frame.flip } }
  degrees = transform.strip_prefix("rotate(")?.strip_suffix(")") else panic("that isn't a turn")
  Frame { ..frame, turn: frame.turn + frame.flip * number(degrees).to_radians() }
}

fn read_path(tag: Tag, frame: Frame) -> SvgPath? {
  allow_only(tag, ["d", "fill", "stroke", "stroke-width"])
  if frame.cap != "round" or frame.join != "round" {
    panic("a pen that isn't round reaches further")
  }

  (sin, cos) = (frame.turn.sin() * frame.scale, frame.turn.cos() * frame.scale)
  line = trace(value(tag, "d")).map(at => Place {
    x: frame.flip * at.x * cos - at.y * sin,
    y: frame.flip * at.x * sin + at.y * cos,
  })

  middle = try line.first()
  stroke = paint(value(tag, "stroke"))
  half_width = if stroke is none {
    0.0
  } else {
    number(value(tag, "stroke-width")) * frame.scale / 2.0
  }

  var size = 0.0
  for at in line { size = max(size, at.distance(middle) + half_width) }
  SvgPath { fill: paint(value(tag, "fill")), stroke, half_width, middle, size, line }
}

fn trace(path: Str) -> List<Place> {
  var spaced = Text(path), line = List<Place>()
  for letter in ["M", "L", "Q", "A", "Z"] { spaced = spaced.replace(letter, ";{letter}") }
  for step in spaced.split(';') {
    if step.is_empty() { continue }
    match (step[..1], numbers(step[1..])[..], line.last()) {
      ("M", [x, y], none) | ("L", [x, y], some(_)) => line.push(Place { x, y })
      ("Q", [corner_x, corner_y, x, y], some(from)) => for i in 1..=8 {
        (t, u) = (F64(i) / 8.0, 1.0 - F64(i) / 8.0)
        line.push(Place {
          x: u * u * from.x + 2.0 * t * u * corner_x + t * t * x,
          y: u * u * from.y + 2.0 * t * u * corner_y + t * t * y,
        })
      }
      ("A", [radius, same, _, large, sweep, x, y], some(from))
          if radius == same and large == 0.0 => {
        line.append(short_arc(from, Place { x, y }, radius, is_clockwise: sweep == 1.0))
      }
      ("Z", [], some(_)) => line.push(line[0])
      else => panic("a path has an unknown step")
    }
  }

  line
}

fn short_arc(from: Place, to: Place, radius: F64, is_clockwise: Bool = true) -> List<Place> {
  chord = from.distance(to)
  angle = 2.0 * min(chord / (2.0 * radius), 1.0).asin() * if is_clockwise { 1.0 } else { -1.0 }
  inward = 0.5 / (angle / 2.0).tan()
  center = Place {
    x: (from.x + to.x) / 2.0 - inward * (to.y - from.y),
    y: (from.y + to.y) / 2.0 + inward * (to.x - from.x),
  }

  start = (from.y - center.y).atan2(from.x - center.x)
  steps = (120.0 * angle.abs() / tau).ceil().to_int_clamped(1, 60)
  List.filled_by(steps, i => {
    along = start + angle * F64(i + 1) / F64(steps)
    Place { x: center.x + radius * along.cos(), y: center.y + radius * along.sin() }
  })
}

fn allow_only(tag: Tag, names: [Str]) {
  if tag.attributes.any(((name, _)) => not names.has(name)) { panic("an attribute is unknown") }
}

fn value(tag: Tag, name: Str) -> Text { tag.get(name) else panic("an attribute is missing") }

fn paint(color: Str) -> Text? {
  if color == "none" { none } else { color }
}

fn number(text: Str) -> F64 { text.to_float() else panic("that isn't a number") }
fn numbers(text: Str) -> List<F64> { text.words().list().map(number) }

// The color at a place, or "clear", and how many millimeters it is from the nearest edge, up to 1.
pub data Sample { color: Text, clearance: F64 }

pub fn sample(paths: [SvgPath], at: Place) -> Sample {
  var clearance = 1.0
  for path in reverse paths {
    if at.distance(path.middle) > path.size + 1.0 { continue }
    (distance, is_enclosed) = path.locate(at)
    clearance = min(clearance, (distance - path.half_width).abs())
    if path.stroke is some(color) and distance < path.half_width {
      return Sample { color, clearance }
    }

    if path.fill is some(color) and is_enclosed { return Sample { color, clearance } }
  }

  Sample { color: "clear", clearance }
}

// How far a place is outside a path's ink, or inside it if that's negative.
pub fn SvgPath.gap(self, at: Place) -> F64 {
  (distance, is_enclosed) = @locate(at)
  (if is_enclosed and @fill is not none { -distance } else { distance }) - @half_width
}

// How far a place is from the line, and whether the line winds round it.
fn SvgPath.locate(self, at: Place) -> (F64, Bool) {
  var nearest = F64.infinity(), windings = 0
  for i in 1..@line.size {
    (from, to) = (@line[i - 1], @line[i])
    (dx, dy, x, y) = (to.x - from.x, to.y - from.y, at.x - from.x, at.y - from.y)
    share = ((x * dx + y * dy) / (dx * dx + dy * dy + 1e-18)).clamp(0.0, 1.0)
    nearest = min(nearest, (x - share * dx).powi(2) + (y - share * dy).powi(2))
    if from.y <= at.y < to.y and dx * y > dy * x { windings += 1 }
    if to.y <= at.y < from.y and dx * y < dy * x { windings -= 1 }
  }

  (nearest.sqrt(), windings != 0)
}

test "the ruler reads a quarter of a pie, turned and then mirrored" {
  paths = read_svg(
    "<svg xmlns='http://www.w3.org/2000/svg' width='40mm' height='40mm' viewBox='-200 -200 400 400'>"
      + "<g transform='scale(-1 1)' stroke-linecap='round' stroke-linejoin='round'>"
      + "<g transform='rotate(90)'>"
      + "<path d='M0 0L0 -100A100 100 0 0 1 100 0Z' fill='red' stroke='tan' stroke-width='20'/>"
      + "</g></g></svg>"
  )

  expect [8.9, 9.1, 10.9, 11.1].map(out => sample(paths, Place.polar(out, 225.0)).color)
    == ["red", "tan", "tan", "clear"]
  expect sample(paths, Place.polar(8.5, 225.0)).clearance.is_near(0.5, 0.01)
  expect sample(paths, Place.polar(5.0, each(45.0, 135.0, 315.0))).color == "clear"
}
