// Borders, measured in the SVG file.
import ../animals/stable
import ../rules/disc { Animal, Disc, Ring, Tint }
import ../rules/drawing { Ink, Stroke }
import ../rules/layout { DiscSize }
import ../rules/sketches { Sketch, changed, dash, first_disc_with, still_with_border, upright_dash }
import ./ruler { Place, SvgPath, read_svg, sample }
import ./svg { svg_file }

fn printed(disc: Disc, size: DiscSize = 180) -> List<SvgPath> {
  read_svg(svg_file(changed(disc, [:size(size)])))
}

// The ink or the tint at a place in the slice whose center line is at this angle.
fn color_at(file: [SvgPath], across: F64, out: F64, degrees: F64 = 0.0) -> Text {
  color =
    sample(file, Place.polar(across.hypot(out), degrees + across.atan2(out).to_degrees())).color
  ink = Ink.all.first_where(it => it.color == color)?.name
  ink else Tint.all.first_where(it => it.color == color)?.name else color
}

// The colors on a straight way from a place, and the millimeters at which each gives way to the
// next, as in "scarlet 0.41 soot". `way` is a step of a millimeter, across and out.
fn walk(file: [SvgPath], out: F64, way: (F64, F64), length: F64, degrees: F64 = 0.0) -> Text {
  near = file.filter(it => it.gap(Place.polar(out, degrees)) < length)
  var last = color_at(near, 0.0, out, degrees: degrees), found = copy last
  for step in 0..(length * 100.0).to_int_clamped() {
    gone = F64(step) / 100.0
    color = color_at(near, way.0 * (gone + 0.005), out + way.1 * (gone + 0.005), degrees: degrees)
    if color != last { found.add(" {gone.to_fixed(2)} {color}") }
    last = color
  }

  found
}

test "all 13 dashes keep their scarlet, and have 0.6 mm of soot round it, in front of the pole" {
  file = printed(still_with_border(:sky, [dash()]))
  for i in 0..13 {
    degrees = 360.0 * F64(i) / 13.0
    for side in [-1.0, 1.0] {
      expect walk(file, 66.5, (side, 0.0), 4.5, degrees: degrees) == "scarlet 3.31 soot 3.91 sky"
      expect walk(file, 66.5, (0.0, side), 2.0, degrees: degrees) == "scarlet 0.41 soot 1.01 gold"

      // The pole has no border, and a square end would cover the last of these places.
      expect walk(file, 72.0, (side, 0.0), 2.0, degrees: degrees) == "gold 0.38 sky"
      expect [0.70, 0.72].map(
        off => color_at(file, side * (2.9 + off), 66.5 + off, degrees: degrees)
      ) == ["soot", "sky"]
    }
  }
}

test "a border grows and shrinks with the disc, and not with its ring" {
  (tint, size, middle, scarlet, border) = each(
    (Tint.sky, 120, 40.6, "0.49", "0.37"),
    (Tint.sky, 180, 66.5, "0.81", "0.60"),
    (Tint.sky, 350, 139.9, "1.71", "1.26"),
    (Tint.rose, 180, 27.5, "0.57", "0.60"),
  )

  file = printed(still_with_border(tint, [dash()]), size: size)
  [.., outer, inner] = file.filter(it => it.fill is none and it.gap(Place.polar(middle, 0.0)) < 0.0)
    else panic("it's bare")
  expect inner.stroke == Ink.scarlet.color and (2.0 * inner.half_width).to_fixed(2) == scarlet
  expect outer.stroke == Ink.soot.color
    and (outer.half_width - inner.half_width).to_fixed(2) == border
}

test "where two strokes cross, there's soot only round the outside" {
  file = printed(still_with_border(:sky, [dash(), upright_dash(:leaf)]))
  for side in [-1.0, 1.0] {
    expect walk(file, 66.5, (side, 0.0), 4.5) == "leaf 0.41 scarlet 3.31 soot 3.91 sky"
    expect color_at(file, 0.7 * side, 67.2) == "soot"
  }
}

test "a ring with no drawing gets no border" {
  disc = still_with_border(:sky, [])
  expect svg_file(disc) == svg_file(changed(disc, [:ring(:sky, :border(false))]))
}

test "a border changes nothing on the other rings" {
  before = printed(stable.first_disc())
  after = printed(first_disc_with([:ring(:cream, :border(true))]))
  expect after.size > before.size
  expect after.filter(it => not (35.0 < it.middle.radius() < 55.7))
    == before.filter(it => not (35.0 < it.middle.radius() < 55.7))
}

// Each copy is as its drawing alone would be, with soot on all the paper that's within the border's
// width of its ink, and on no other. That's tried at places round the lines, in every pose.
fn expect_bordered(animal: Animal, size: DiscSize) {
  drawing =
    animal.drawing.map(it => Stroke { ..it, ink: if it.ink == :soot { :leaf } else { it.ink } })
  ring = Ring { tint: :sky, animal: Animal { ..animal, drawing }, has_border: true }
  file = printed(Disc(8, ring), size: size)
  (scale, strokes) =
    ((F64(size) / 2.0 - 13.0) / 77.0, drawing.count(it => not it.points.is_empty()))
  inks = file.filter(it => {
    48.0 * scale < it.middle.radius() < 76.7 * scale and (it.fill else it.stroke) != Ink.soot.color
  })

  expect inks.size == 8 * strokes
  for i, path in inks {
    own = inks[i / strokes * strokes..(i / strokes + 1) * strokes]
    for j in 0..4 {
      from = path.line[(7 * i + 13 * j) % path.line.size]
      step = Place.polar(path.half_width + scale * (0.2 * F64(j) + 0.05), F64(97 * i + 131 * j))
      at = Place { x: from.x + step.x, y: from.y + step.y }
      gap = own.map(it => it.gap(at)).min() else panic("a copy has a stroke")
      found = sample(file, at).color
      if gap < 0.0 {
        expect found == sample(own, at).color
      } else if (gap - 0.6 * scale).abs() > 0.005 {
        expect (found == Ink.soot.color) == (gap < 0.6 * scale)
      }
    }
  }
}

test "a border covers the paper near any drawing, and none of its ink" (
  animal: Sketch,
  size: DiscSize,
) {
  expect_bordered(animal, size)
}

test "so it does for each carved animal" {
  expect_bordered(stable.animals[each(0..stable.animals.size)], each(120, 180, 350))
}
