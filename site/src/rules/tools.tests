import random
import ./sketches { line }

const corners: List<(Int, Int)> = [(-100, -100), (100, -100), (100, 100), (-100, 100)]

fn use(tool: Tool, drawing: [Stroke], path: [(Int, Int)]) -> RingChange {
  places = path.map(((x, y)) => (F64(x), F64(y)))
  var tool_use = ToolUse.begin(tool, :gold, :fine, drawing, places[0])
  for at in places[1..] { tool_use.move_to(at) }
  tool_use.change()
}

test "a pen leaves out the hand's trembling" {
  expect use(:pen, [], [(0, 0), (2, 2), (9, 0), (9, 1)])
    == :add(line([(0, 0), (9, 0)], ink: :gold, width: 6))
}

test "a shape is picked anywhere inside it, whichever way round it was drawn" {
  shape = Stroke { ..line(each(corners, corners.reversed())), is_filled: true }
  expect pick([shape], Point { x: 0, y: 0 }) == 0
  expect pick([shape], Point { x: -150, y: 0 }) is none
}

test "a line is only picked near its ink" {
  expect pick([line(corners)], Point { x: 110, y: 0 }) == 0
  expect pick([line(corners)], Point { x: each(111, 0, -100), y: 0 }) is none
}

test "rubbing at one place doesn't dig into the strokes underneath" {
  pile = [line([(0, 0), (50, 0)]), line([(0, 0), (50, 0)])]
  expect use(:eraser, pile, [(0, 0), (40, 0), (0, 0)]) == :erase([1])
}

test "a quick swipe catches the lines between the pointer's reports" {
  fence = [line([(-30, -50), (-30, 50)]), line([(0, 90)]), line([(30, -50), (30, 50)], width: 2)]
  expect use(:paint, fence, [(-200, 0), (200, 0)]) == :paint([0, 2], :gold)
}

test "a stroke is picked where it shows, and not where a corner was rounded off the one above" {
  back = Stroke { ..line(corners.flat_map(it => [it, it])), is_filled: true }
  rounded = Stroke { ..line(corners), is_filled: true }
  expect use(:eraser, [back, rounded], [(90, 90)]) == :erase([0])
}

test "so is a stroke that shows just beside another" {
  stripes = [line([(-50, 0), (50, 0)], width: 6), line([(-50, 6), (50, 6)], width: 6)]
  expect use(:eraser, stripes, [(0, 0)]) == :erase([0])
}

test "a quick stroke is picked on its curve" {
  expect use(:eraser, [line([(-200, 0), (0, 0), (0, 200)])], [(-25, 25)]) == :erase([0])
}

test "a thin line or a dot is picked by a near miss, even over a fill or a broad line" {
  under = each(Stroke { ..line(corners), is_filled: true }, line([(-50, 0), (50, 0)], width: 32))
  thin = each(line([(-50, 0), (50, 0)], width: 6), Stroke {
    ..line([(0, 0)], width: 6),
    is_filled: true,
  })

  expect [8, 9].map(y => use(:eraser, [under, thin], [(0, y)])) == [:erase([1]), :erase([0])]
}

// Dots of width 6, every 20 units all round the pad's edge, and again 20 further in.
fn fringe() -> List<(Int, Int)> {
  List
    .filled_by(31 * 21, i => (20 * (i % 31) - 300, 20 * (i / 31) - 200))
    .filter(((x, y)) => x.abs() >= 280 or y.abs() >= 180)
}

// A path that goes on and off the pad, by leaps, by trembles and along its edges.
fn wander(seed: Int) -> List<(Int, Int)> {
  var dice = random.new(seed), x = dice.below(601) - 300, y = dice.below(401) - 200
  var path: List<(Int, Int)> = [(x, y)]
  for _ in 0..6 {
    (sign, little) = (2 * dice.below(2) - 1, dice.below(7) - 3)
    match dice.below(6) {
      0 => x = sign * 300 + little
      1 => y = sign * 200 + little
      2 => (x, y) = (x + little, y + dice.below(7) - 3)
      3 => (x, y) = (dice.below(5001) - 2500, dice.below(3001) - 1500)
      else => (x, y) = (dice.below(901) - 450, dice.below(701) - 350)
    }

    path.push((x, y))
  }

  path
}

// The places on the pad that a pointer passes, no more than a unit apart. `margin` makes the pad
// that much larger.
fn visited(path: [(Int, Int)], margin: F64) -> List<(F64, F64)> {
  var places = List<(F64, F64)>()
  for i in 1..path.size {
    ((x, y), (to_x, to_y)) = (path[i - 1], path[i])
    steps = (to_x - x).abs() + (to_y - y).abs() + 1
    for step in 0..=steps {
      share = F64(step) / F64(steps)
      places.push((F64(x) + share * F64(to_x - x), F64(y) + share * F64(to_y - y)))
    }
  }

  places.filter(((x, y)) => x.abs() <= 300.0 + margin and y.abs() <= 200.0 + margin)
}

fn is_within(reach: F64, places: [(F64, F64)], dot: (Int, Int)) -> Bool {
  places.any(((x, y)) => (x - F64(dot.0)).hypot(y - F64(dot.1)) <= reach)
}

test "a sweep takes the dots that the pointer crossed on the pad, and none that it didn't come near" {
  set_time_limit(120s)
  dots = fringe()
  drawing = dots.map(dot => line([dot], width: 6))
  for seed in 0..200 {
    path = wander(seed)
    :erase(picked) = use(:eraser, drawing, path) else panic("the eraser only erases")
    expect use(:paint, drawing, path) == :paint(picked, :gold)

    // A dot's ink and a near miss reach 8, and a tremble of up to 5 may have been left out.
    (surely, maybe) = (visited(path, 0.0), visited(path, 1.0))
    for i, dot in dots {
      expect if picked.has(i) {
        is_within(14.0, maybe, dot)
      } else {
        not is_within(1.0, surely, dot)
      }
    }
  }
}

test "a pointer that only just slips off the pad takes nothing as it runs along outside" {
  edge = [line([(100, -200)])]
  expect use(:eraser, edge, [(0, -199), (0, -201), (290, -201)]) == :erase([])
  expect use(:eraser, edge, [(0, -199), (0, -200), (290, -200)]) == :erase([0])
}

test "a leap that only grazes the pad's corner takes what's there" {
  expect use(:eraser, [line([(300, 200)])], [(926, -61), (158, 258)]) == :erase([0])
}
