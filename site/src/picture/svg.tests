import codec
import math { pi }
import sha256 { sha256 }
import ../animals/stable
import ../rules/commentary { fit_note, slot_note }
import ../rules/disc { Animal, Tint }
import ../rules/drawing { Ink, Stroke }
import ../rules/drift { Drift, Slots, max_slots, min_slots }
import ../rules/layout { DiscSize, RingCount, SlotWidth, slot_widths }
import ../rules/motion { Motion }
import ../rules/sketches { Sketch, carved, disc_of, first_disc_with, line }
import ./ruler { Place, SvgPath, read_svg, sample }

// The edges of a 180 mm disc's rings, from the rim inward, for each number of rings.
const edges: List<List<F64>> = [
  [77.0, 48.0],
  [77.0, 52.0, 29.0],
  [77.0, 56.0, 35.0, 20.0],
  [77.0, 59.0, 42.0, 28.0, 16.0],
]

// The outer and inner edges of a ring, in millimeters.
fn edges_of(disc: Disc, index: Int) -> (F64, F64) {
  (all, scale) = (edges[disc.rings.size - 1], (F64(disc.size) / 2.0 - 13.0) / 77.0)
  (all[index] * scale, all[index + 1] * scale)
}

// No ornament has these inks, so each tells one ring's animal from the rest of the disc.
const ring_inks: List<Ink> = [:leaf, :peacock, :blush, :chestnut]

// The disc's file, with each ring's animal repainted in that ring's ink.
fn read_repainted(take disc: Disc) -> List<SvgPath> {
  for index, ring in copy disc.rings {
    every_stroke = List.filled_by(ring.animal.drawing.size, i => i)
    disc.apply(:ring(ring.tint, :paint(every_stroke, ring_inks[index])))
  }

  read_svg(svg_file(disc))
}

fn in_ink(paths: [SvgPath], ink: Ink) -> List<SvgPath> {
  paths.filter(path => (path.fill else path.stroke) == ink.color)
}

// Every copy is there, and its ink and its border stay in its own slice of its own ring. A
// micrometer is allowed for the rounding of the file's angles.
fn expect_clear(disc: Disc) {
  paths = read_repainted(disc)
  for index, ring in disc.rings {
    (outer, inner) = edges_of(disc, index)
    (copies, strokes) =
      (disc.copies(ring), ring.animal.drawing.count(it => not it.points.is_empty()))
    drawn = in_ink(paths, ring_inks[index])
    expect drawn.size == copies * strokes
    borders = in_ink(paths, :soot).filter(path => inner < path.middle.radius() < outer)
    expect borders.size == if ring.has_border { drawn.size } else { 0 }
    for i, path in drawn + borders {
      center_line = 360.0 * F64(i / strokes) / F64(copies)
      for at in path.line {
        expect inner - 0.001 <= at.radius() - path.half_width
        expect at.radius() + path.half_width <= outer + 0.001
        aside = ((at.degrees() - center_line + 180.0).floor_mod(360.0) - 180.0).abs().to_radians()
        expect aside + (path.half_width / at.radius()).asin() < pi / F64(copies)
      }
    }
  }
}

test "the file's ink never touches a slot, another ring or its neighbor" (
  animal: Sketch,
  rings: RingCount,
  slots: Slots,
  drift: Drift,
  size: DiscSize,
  has_border: Bool,
) {
  expect_clear(disc_of(animal, rings, slots, drift, size: size, has_border: has_border))
}

test "nor does a frame with sharp corners, in the widest pen and the wildest motion" {
  corners = [(-300, -200), (300, -200), (300, 200), (-300, 200)]
  frame = Stroke {
    ..line(corners.flat_map(it => [it, it]), width: 60),
    is_filled: each(true, false),
  }

  motion = each(Motion {}, Motion { bob: 100, lean: 100, stretch: 100, stride: 100 })
  (slots, drift) = each((8, -90), (16, 90))
  (animal, rings, size) =
    (Animal { drawing: [frame], motion }, each(1, 2, 3, 4), each(120, 180, 350))
  expect_clear(disc_of(animal, rings, slots, drift, size: size, has_border: each(false, true)))
}

test "nor does any carved animal" {
  animal = stable.animals[each(0..stable.animals.size)]
  expect_clear(disc_of(animal, 4, 12, 28, size: each(120, 180, 350), has_border: each(false, true)))
}

test "a line and a dot have their real sizes, and are reversed" {
  drawing = [line([(-100, 50), (100, 50)], width: 30), line([(100, -50)], width: 20)]
  paths = in_ink(read_repainted(disc_of(Animal { drawing }, 1, 12, 0)), :leaf)

  // A lone ring's middle is 62.5 mm out, and a unit of the pad is 0.08 mm on it.
  (bar, dot) = (paths[0], paths[1])
  expect bar.half_width.is_near(1.2, 1e-6) and bar.fill is none
  expect bar.line[0].distance(Place { x: 8.0, y: -58.5 }) < 1e-6
  expect bar.line[bar.line.size - 1].distance(Place { x: -8.0, y: -58.5 }) < 1e-6
  expect dot.line.all(at => at.distance(Place { x: -8.0, y: -66.5 }).is_near(0.8, 1e-6))
}

test "a drawing that's too tall fills its ring's height, at the size that the note gives" {
  disc = disc_of(Animal { drawing: [line([(0, -200), (0, 200)], width: 60)] }, 1, 12, 0)
  post = in_ink(read_repainted(disc), :leaf)[0]
  height = post.line[0].distance(post.line[post.line.size - 1]) + 2.0 * post.half_width

  // At full size it would be 36.8 mm high. The ring has 29, less what its curve takes at the
  // corners.
  expect height.is_near(28.52, 0.001) and fit_note(disc, 0) == "Shrunk to 77% to fit"
}

test "each ring's paper runs from edge to edge, and no ornament covers its animals" {
  rings = each(1, 2, 3, 4)
  disc = disc_of(Animal { drawing: [line([(0, 0)])] }, rings, 9, 0, size: each(120, 180, 350))
  paths = read_repainted(disc)
  for index in 0..rings {
    (outer, inner) = edges_of(disc, index)
    gilt = 0.4 * (F64(disc.size) / 2.0 - 13.0) / 77.0
    for copy_angle in 0..360 by 40 {
      degrees = F64(copy_angle)
      expect sample(paths, Place.polar((inner + outer) / 2.0, degrees)).color
        == ring_inks[index].color
      for radius in [inner + 0.05, outer - gilt - 0.05] {
        expect sample(paths, Place.polar(radius, degrees)).color == Tint.all[index].color
      }
    }
  }
}

test "any number of slots are evenly spaced, as wide as was chosen and 11 mm deep, with nothing in them" {
  slots = each(min_slots..=max_slots)
  cut: (DiscSize, SlotWidth) = each((180, 3), (120, 6), (300, 3), (350, 1), (190, 4.5))
  (rim, half) = (F64(cut.0) / 2.0, F64(cut.1) / 2.0)
  paths = read_svg(svg_file(disc_of(Animal {}, 1, slots, 0, size: cut.0, slot_width: cut.1)))
  expect paths[0].line.all(at => rim - 11.001 <= at.radius() <= rim + 0.001)
  for slot in 0..slots {
    degrees = 360.0 * F64(slot) / F64(slots)
    for depth in [10.95, 8.0, 6.5, 5.0, 0.2] {
      out = rim - depth
      for across in [-half - 0.05, -half + 0.05, 0.0, half - 0.05, half + 0.05] {
        at = Place.polar(out.hypot(across), degrees + across.atan2(out).to_degrees())
        expect (sample(paths, at).color == "clear") == (across.abs() < half)
      }
    }

    expect sample(paths, Place.polar(rim - 11.05, degrees)).color != "clear"
    expect sample(paths, Place.polar(rim - 0.1, degrees + 180.0 / F64(slots))).color != "clear"
  }
}

test "the figures are those of the slots in the file, at every size and width" {
  (size, slots) = (120 + 10 * each(0..24), each(min_slots..=max_slots))
  for width in slot_widths {
    disc = disc_of(Animal {}, 1, slots, 0, size: size, slot_width: width)

    // The scissors begin at a slot's mouth, and go down one side of it and across its bottom.
    [mouth, corner, other_corner, ..] = read_svg(svg_file(disc))[0].line else panic("it's uncut")
    angle = corner.distance(other_corner) / ((mouth.radius() + corner.y.abs()) / 2.0)
    (degrees, percent) = (angle * 180.0 / pi, 100.0 * F64(slots) * angle / (2.0 * pi))
    expect slot_note(disc)
      == "A slot is open for {degrees.to_fixed(1)}°, and the slots pass {percent.to_fixed(0)}% of the light."
  }
}

// Where each ring's paper begins, and then the hub's, to a tenth of a millimeter.
fn measured_edges(disc: Disc) -> List<Text> {
  plates = read_svg(svg_file(disc)).filter(path => path.stroke == "#c99a3c")
  plates[..=disc.rings.size].map(plate => (plate.middle.radius() + plate.half_width).to_fixed(1))
}

test "a 300 mm disc is one file with a 5 mm margin, and its rings keep their proportions" {
  disc = first_disc_with([:size(300)])
  expect svg_file(disc).contains("width='310mm' height='310mm'")
  expect measured_edges(disc) == ["137.0", "99.6", "62.3", "35.6"]
}

test "so do four rings on the smallest disc, which still hold their animals" {
  disc = disc_of(carved("Fox"), 4, 16, 50, size: 120, slot_width: 6)
  expect measured_edges(disc) == ["47.0", "36.0", "25.6", "17.1", "9.8"]
  expect_clear(disc)
}

test "the poles and the hub keep their proportions too" {
  paths = read_svg(svg_file(first_disc_with([:size(350)])))
  [.., boss, dot] = paths else panic("the file is empty")
  pole = in_ink(paths, :gold).first_where(it => it.fill is none) else panic("there's no pole")

  // Each is 162 / 77 of what it is at 180 mm.
  expect (2.0 * pole.half_width).is_near(1.6, 0.005)
  expect (boss.middle.radius() + boss.half_width).is_near(10.52, 0.005)
  expect dot.middle.radius().is_near(1.47, 0.005)
}

test "the first disc gives the file whose hash is recorded here" {
  expect codec.hex(sha256(svg_file(stable.first_disc()).bytes))
    == "a2ab62446f853c29c2df8877554341d99c79ea7fe07173f74a9b2bdffe3111a6"
}

test "the dot for the pin is at the very center" {
  paths = read_svg(svg_file(stable.first_disc()))
  for degrees in [0.0, 120.0, 240.0] {
    expect sample(paths, Place.polar(0.65, degrees)).color == Ink.soot.color
    expect sample(paths, Place.polar(0.75, degrees)).color == Ink.gold.color
  }
}

test "the disc that the preview follows has just the picture of the one that's printed" (
  animal: Animal,
  rings: RingCount,
  slots: Slots,
  drift: Drift,
  size: DiscSize,
  slot_width: SlotWidth,
  has_border: Bool,
) {
  disc =
    disc_of(animal, rings, slots, drift, size: size, slot_width: slot_width, has_border: has_border)
  expect face(disc.as_pictured()) == face(disc)
}
