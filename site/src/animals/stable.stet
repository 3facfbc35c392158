// The ready-carved animals, and the disc that a first visit begins with.
import ../rules/disc { Animal, Disc, Ring }
import ../rules/drawing { Ink, PenWidth, Point, Stroke }
import ../rules/motion { Motion }

const horse_file: Str = embed "horse.txt"
const ostrich_file: Str = embed "ostrich.txt"
const hare_file: Str = embed "hare.txt"
const tortoise_file: Str = embed "tortoise.txt"
const fox_file: Str = embed "fox.txt"
const fish_file: Str = embed "fish.txt"

const horse = carve("Horse", horse_file, Motion { bob: 25, lean: 40, stretch: 20, stride: 90 })
const ostrich = carve("Ostrich", ostrich_file, Motion { bob: 15, lean: 25, stride: 100 })
const hare = carve("Hare", hare_file, Motion { bob: 60, lean: 55, stretch: 50, stride: 90 })
const tortoise = carve("Tortoise", tortoise_file, Motion { bob: 20, lean: 20, stride: 70 })
const fox = carve("Fox", fox_file, Motion { bob: 45, lean: 30, stretch: 35, stride: 100 })
const fish = carve("Fish", fish_file, Motion { bob: 90, lean: 80, stretch: 30, stride: 60 })

pub const animals: List<Animal> = [horse, ostrich, hare, tortoise, fox, fish]

const names = animals.map(animal => animal.name)

pub fn is_carved_name(name: Str) -> Bool { names.has(name) }

// One ring has an extra copy, one has a copy missing, and one has a copy for each slot.
pub fn first_disc() -> Disc {
  var disc = Disc(12, Ring { tint: :sky, animal: horse, drift: 28, has_pole: true })
  disc.add(Ring { tint: :cream, animal: ostrich, drift: -33 })
  disc.add(Ring { tint: :rose, animal: tortoise })
  disc
}

fn carve(name: Str, file: Str, motion: Motion) -> Animal {
  drawing = file.lines().map(line => parse_stroke(line) else panic("an animal's file is malformed"))
  Animal { name, drawing, motion }
}

// Reads a line such as "shape gold 5 0,0 40,0 20,30", which has a kind, an ink, a pen's width and
// points. A point that's written twice makes a sharp corner.
fn parse_stroke(line: Str) -> Stroke? {
  words = line.words().list()
  [kind, ink, width, ..] = words else return none
  var points = List<Point>()
  for word in words[3..] {
    (x, some(y)) = word.cut(',') else return none
    points.push(Point.nearest(try x.to_float(), try y.to_float()))
  }

  Stroke {
    ink: try Ink.from_name(ink),
    width: try PenWidth.of(try width.to_int()),
    is_filled: kind == "shape",
    points,
  }
}

test "every animal is on the pad, where its strokes can be reached" {
  for stroke in animals.flat_map(animal => animal.drawing) {
    expect stroke.points.all(point => point.x.abs() <= 300 and point.y.abs() <= 200)
  }
}

test "the first disc shows all three kinds of ring" {
  disc = first_disc()
  expect disc.rings.map(ring => disc.copies(ring)) == [13, 11, 12]
}
