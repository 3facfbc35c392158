import math { pi }
import ../animals/stable
import ../rules/commentary { fit_note }
import ../rules/disc { Animal, Ring, Tint }
import ../rules/drawing { Ink, Stroke }
import ../rules/drift { Drift, Slots, max_slots, min_slots }
import ../rules/layout { RingCount }
import ../rules/motion { Motion }
import ../rules/sketches { line }
import ./ruler { Piece, Place, read_svg, sample }

// The edges of the rings in millimeters, from the rim inward, for each number of rings.
const edges: List<List<F64>> = [
  [77.0, 48.0],
  [77.0, 52.0, 29.0],
  [77.0, 56.0, 35.0, 20.0],
  [77.0, 59.0, 42.0, 28.0, 16.0],
]

// No ornament has these inks, so each tells one ring's animal from the rest of the disc.
const ring_inks: List<Ink> = [:leaf, :peacock, :blush, :chestnut]

fn disc_of(animal: Animal, rings: RingCount, slots: Slots, drift: Drift) -> Disc {
  all = List.filled_by(rings, index => {
    drawing = animal.drawing.map(stroke => Stroke { ..stroke, ink: ring_inks[index] })
    Ring { tint: Tint.all[index], animal: Animal { ..animal, drawing }, drift }
  })

  var disc = Disc(slots, all[0])
  for ring in all[1..] { disc.add(ring) }
  disc
}

fn in_ink(pieces: [Piece], ink: Ink) -> List<Piece> {
  pieces.filter(piece => (piece.fill else piece.stroke) == ink.color)
}

// Every copy is there, and its ink stays in its own slice of its own ring. A micrometer is allowed
// for the rounding of the file's angles.
fn expect_clear(disc: Disc) {
  pieces = read_svg(svg_file(disc))
  for index, ring in disc.rings {
    (outer, inner) = (edges[disc.rings.size - 1][index], edges[disc.rings.size - 1][index + 1])
    (copies, strokes) =
      (disc.copies(ring), ring.animal.drawing.count(it => not it.points.is_empty()))
    drawn = in_ink(pieces, ring_inks[index])
    expect drawn.size == copies * strokes
    for i, piece in drawn {
      center_line = 360.0 * F64(i / strokes) / F64(copies)
      for at in piece.line {
        expect inner - 0.001 <= at.radius() - piece.half_width
        expect at.radius() + piece.half_width <= outer + 0.001
        aside = ((at.degrees() - center_line + 180.0).floor_mod(360.0) - 180.0).abs().to_radians()
        expect aside + (piece.half_width / at.radius()).asin() < pi / F64(copies)
      }
    }
  }
}

type Sketch = Animal
  where it.drawing.size <= 6 and it.drawing.all(stroke => stroke.points.size <= 12)

test "the file's ink never touches a slot, another ring or its neighbor" (
  animal: Sketch,
  rings: RingCount,
  slots: Slots,
  drift: Drift,
) {
  expect_clear(disc_of(animal, rings, slots, drift))
}

test "nor does a frame with sharp corners, in the widest pen and the wildest motion" {
  corners = [(-300, -200), (300, -200), (300, 200), (-300, 200)]
  frame = Stroke {
    ..line(corners.flat_map(it => [it, it]), width: 60),
    is_filled: each(true, false),
  }

  motion = each(Motion {}, Motion { bob: 100, lean: 100, stretch: 100, stride: 100 })
  (slots, drift) = each((8, -90), (16, 90))
  expect_clear(disc_of(Animal { drawing: [frame], motion }, each(1, 2, 3, 4), slots, drift))
}

test "nor does any carved animal" {
  expect_clear(disc_of(stable.animals[each(0..stable.animals.size)], 4, 12, 28))
}

test "a line and a dot have their real sizes, and are reversed" {
  drawing = [line([(-100, 50), (100, 50)], width: 30), line([(100, -50)], width: 20)]
  pieces = in_ink(read_svg(svg_file(disc_of(Animal { drawing }, 1, 12, 0))), :leaf)

  // A lone ring's middle is 62.5 mm out, and a unit of the pad is 0.08 mm on it.
  (bar, dot) = (pieces[0], pieces[1])
  expect bar.half_width.is_near(1.2, 1e-6) and bar.fill is none
  expect bar.line[0].distance(Place { x: 8.0, y: -58.5 }) < 1e-6
  expect bar.line[bar.line.size - 1].distance(Place { x: -8.0, y: -58.5 }) < 1e-6
  expect dot.line.all(at => at.distance(Place { x: -8.0, y: -66.5 }).is_near(0.8, 1e-6))
}

test "a drawing that's too tall fills its ring's height, at the size that the note gives" {
  disc = disc_of(Animal { drawing: [line([(0, -200), (0, 200)], width: 60)] }, 1, 12, 0)
  post = in_ink(read_svg(svg_file(disc)), :leaf)[0]
  height = post.line[0].distance(post.line[post.line.size - 1]) + 2.0 * post.half_width

  // At full size it would be 36.8 mm high. The ring has 29, less what its curve takes at the
  // corners.
  expect height.is_near(28.52, 0.001) and fit_note(disc, 0) == "Shrunk to 77% to fit"
}

test "each ring's paper runs from edge to edge, and no ornament covers its animals" {
  rings = each(1, 2, 3, 4)
  pieces = read_svg(svg_file(disc_of(Animal { drawing: [line([(0, 0)])] }, rings, 9, 0)))
  for index in 0..rings {
    (outer, inner) = (edges[rings - 1][index], edges[rings - 1][index + 1])
    for copy_angle in 0..360 by 40 {
      degrees = F64(copy_angle)
      expect sample(pieces, Place.polar((inner + outer) / 2.0, degrees)).color
        == ring_inks[index].color
      for radius in [inner + 0.05, outer - 0.45] {
        expect sample(pieces, Place.polar(radius, degrees)).color == Tint.all[index].color
      }
    }
  }
}

test "any number of slots are evenly spaced, 3 mm wide and 11 mm deep, with nothing in them" {
  slots = each(min_slots..=max_slots)
  pieces = read_svg(svg_file(disc_of(Animal {}, 1, slots, 0)))
  expect pieces[0].line.all(at => 78.999 <= at.radius() <= 90.001)
  for slot in 0..slots {
    degrees = 360.0 * F64(slot) / F64(slots)
    for out in [79.05, 82.0, 83.5, 85.0, 89.8] {
      for across in [-1.55, -1.45, 0.0, 1.45, 1.55] {
        at = Place.polar(out.hypot(across), degrees + across.atan2(out).to_degrees())
        expect (sample(pieces, at).color == "clear") == (across.abs() < 1.5)
      }
    }

    expect sample(pieces, Place.polar(78.95, degrees)).color != "clear"
    expect sample(pieces, Place.polar(89.9, degrees + 180.0 / F64(slots))).color != "clear"
  }
}

test "the dot for the pin is at the very center" {
  pieces = read_svg(svg_file(stable.first_disc()))
  for degrees in [0.0, 120.0, 240.0] {
    expect sample(pieces, Place.polar(0.65, degrees)).color == Ink.soot.color
    expect sample(pieces, Place.polar(0.75, degrees)).color == Ink.gold.color
  }
}

test "the disc that the preview follows has just the picture of the one that's printed" (
  animal: Animal,
  rings: RingCount,
  slots: Slots,
  drift: Drift,
) {
  disc = disc_of(animal, rings, slots, drift)
  expect face(disc.as_pictured()) == face(disc)
}
