// What's picked is compared with what's drawn, as the tests' own ruler measures it.
import ../animals/stable
import ../picture/ruler
import ./drawing { PenWidth }
import ./sketches { line, measure }

// The ruler cuts each curve into eight straight lines, so it can be this far out.
const doubt = 1.5

// A line or a dot from the fine or the medium nib is hard to hit.
fn is_hard_to_hit(stroke: Stroke) -> Bool {
  stroke.width <= 14 and (not stroke.is_filled or stroke.points.all(it => it == stroke.points[0]))
}

fn expect_true_picks(drawing: [Stroke], reach: Int, step: Int) {
  paths = measure(drawing)
  for x in -reach..=reach by step {
    for y in -reach..=reach by step {
      gaps = paths.map(path => path.gap(ruler.Place { x: F64(x), y: F64(y) }))
      picked = pick(drawing, Point { x, y }) else {
        expect gaps.all(gap => gap > 5.0 - doubt)
        continue
      }

      // The press was on that stroke or near it, and no stroke above it has ink there.
      expect gaps[picked] < 5.0 + doubt
      expect gaps[picked + 1..].all(gap => gap > -doubt)

      // A near miss only beats ink that shows if it's much the harder of the two to hit.
      if gaps[picked] > doubt and gaps.find_last_where(gap => gap < doubt) is some(shown) {
        expect gaps[shown] > -doubt
          or (is_hard_to_hit(drawing[picked]) and not is_hard_to_hit(drawing[shown]))
      }
    }
  }
}

test "a press picks the stroke that shows there, on every carved animal" {
  expect_true_picks(stable.animals[each(0..stable.animals.size)].drawing, 300, 7)
}

type Near = Int where -100 <= it <= 100
type Path = List<(Near, Near)> where 1 <= it.size <= 6
type Pile = List<(Path, PenWidth, Bool)> where it.size <= 4

test "and on any pile of strokes" (pile: Pile) {
  drawing = pile.map(((path, width, is_filled)) => {
    Stroke { ..line(path.map(((x, y)) => (Int(x), Int(y))), width: width), is_filled }
  })

  expect_true_picks(drawing, 120, 12)
}
