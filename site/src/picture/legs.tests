// Legs that are drawn in place of the Horse, measured in the SVG file.
import codec
import sha256 { sha256 }
import ../animals/stable
import ../rules/disc { Change, Disc }
import ../rules/drawing { Ink, Stroke }
import ../rules/sketches { changed, first_disc_with, line }
import ./ruler { SvgPath, read_svg }
import ./svg { svg_file }

fn leg(x: fn(Int) -> Int) -> Stroke {
  line(List.filled_by(24, i => (x(i), 30 + 6 * i)), ink: :scarlet, width: 14)
}

fn tremble(i: Int) -> Int { i / 3 % 2 }
fn wave(i: Int) -> Int { (2.0 * (F64(i) / 2.2).sin()).round().to_int_clamped() }

fn in_place_of_horse(drawing: [Stroke]) -> Disc {
  cleared = first_disc_with([:ring(:sky, :clear)])
  changed(cleared, drawing.map(stroke => Change.ring(:sky, :add(stroke))))
}

// The scarlet lines of the outer ring, copy by copy.
fn scarlet_lines(drawing: [Stroke]) -> List<SvgPath> {
  read_svg(svg_file(in_place_of_horse(drawing)))
    .filter(path => path.stroke == Ink.scarlet.color and path.middle.radius() > 56.0)
}

// It's rounded to a tenth of a millimeter.
fn length(path: SvgPath) -> F64 {
  var total = 0.0
  for i in 1..path.line.size { total += path.line[i - 1].distance(path.line[i]) }
  total.round_to(1)
}

test "a leg that trembles or waves is as long as a straight one, in every copy" {
  copies = scarlet_lines([each(leg(_ => 0), leg(tremble), leg(wave))])
  expect copies.size == 13
  for path in copies { expect 6.4 <= length(path) <= 8.9 }
}

test "its foot keeps its length, and stays on its end" {
  foot = line(List.filled_by(7, i => (6 * i, 168)), ink: :scarlet, width: 14)
  paths = scarlet_lines([leg(tremble), foot])
  expect paths.size == 26
  for i in 0..26 by 2 {
    (shin, sole) = (paths[i], paths[i + 1])
    expect 1.9 <= length(sole) <= 2.3

    // They were drawn a unit apart, and rounding may add another.
    expect shin.line[shin.line.size - 1].distance(sole.line[0]) < 0.17
  }
}

fn fingerprint(disc: Disc) -> Text { codec.hex(sha256(svg_file(disc).bytes))[..16] }

test "two legs with a gap between them give the file whose hash is recorded here" {
  expect fingerprint(in_place_of_horse([leg(_ => -20), leg(_ => 20)])) == "3df42ead66e9c70e"
}

test "so does each carved animal" {
  found = stable.animals.map(animal => fingerprint(first_disc_with([:ring(:sky, :animal(animal))])))
  expect found == [
    "a2ab62446f853c29", "2ecb92636be3dceb", "db1934c87532ea76", "32238348b9375e36",
    "33d4fbf838024d6c", "f9add38ca8cb4dea",
  ]
}
