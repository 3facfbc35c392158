import random
import ./sketches { line, measure, pairs }

// Where the ends of a line are in each of eight poses.
fn ends(from: (Int, Int), to: (Int, Int), motion: Motion) -> List<List<(Int, Int)>> {
  poses([line([from, to])], motion, 8).map(pose => pairs(pose[0]))
}

test "without motion, every copy is the drawing itself" (drawing: Drawing, copies: Copies) {
  expect poses(drawing, Motion {}, copies).all(pose => pose == drawing)
}

test "a bob rises and falls once round the ring" {
  heights = ends((0, 0), (9, 0), Motion { bob: 50 }).map(pose => pose[0].1)
  expect heights == [0, -21, -30, -21, 0, 21, 30, 21]
}

test "a lean rocks the drawing about its own middle" {
  leaning = ends((0, 0), (200, 0), Motion { lean: 100 })
  expect leaning[0] == [(9, 42), (191, -42)]
  expect leaning[2] == [(0, 0), (200, 0)]
  expect leaning[4] == [(9, -42), (191, 42)]
}

test "a stretch makes it long and low, and then short and tall" {
  stretched = ends((-100, -30), (100, 30), Motion { stretch: 100 })
  expect stretched[2] == [(-125, -24), (125, 24)]
  expect stretched[6] == [(-75, -40), (75, 40)]
}

test "a stride swings the feet opposite ways, and leaves the hips alone" {
  legs = [line([(-100, 40), (-100, 170)]), line([(100, 40), (100, 170)])]
  galloping = poses(legs, Motion { stride: 100 }, 8)
  expect galloping[2].map(leg => leg.points[1].x) == [-166, 166]
  expect galloping[6].map(leg => leg.points[1].x) == [-34, 34]
  expect galloping.all(pose => pose.map(leg => pairs(leg)[0]) == [(-100, 40), (100, 40)])
}

test "a single upright leg swings too" {
  expect ends((0, 0), (0, 170), Motion { stride: 100 })[2][1].0 == 66
}

// How far a full stride carries each of a drawing's points, in each of eight poses.
fn swings(drawing: [Stroke]) -> List<List<(Int, Int)>> {
  drawn = drawing.flat_map(pairs)
  poses(drawing, Motion { stride: 100 }, 8).map(pose => {
    moved = pose.flat_map(pairs)
    List.filled_by(drawn.size, i => (moved[i].0 - drawn[i].0, moved[i].1 - drawn[i].1))
  })
}

// The same for one straight leg, with a point at each of the drawing's heights.
fn straight_swings(drawing: [Stroke]) -> List<List<(Int, Int)>> {
  swings([line(drawing.flat_map(pairs).map(((_, y)) => (0, y)))])
}

// The same under a belly whose ink is too wide for one leg. It has no point below the line, so it
// has no say in which legs are the hind ones.
fn spread_swings(drawing: [Stroke]) -> List<List<(Int, Int)>> {
  swings(drawing + [line([(-200, 40), (200, 40)])]).map(pose => pose[..pose.size - 2].list())
}

// Whether the ink below the dashed line is less than 60 wide, with no upright gap in it. That's
// found by dabbing the pen along every line, and noting which tenths of a unit get ink. `extra`
// makes each dab that much larger.
fn looks_like_one_leg(drawing: [Stroke], extra: F64) -> Bool {
  var inked = List.filled(2000, false)
  for path in measure(drawing) {
    for i in 1..path.line.size {
      (from, to) = (path.line[i - 1], path.line[i])
      dabs = (10.0 * from.distance(to)).to_int_clamped() + 1
      for dab in 0..=dabs {
        along = F64(dab) / F64(dabs)
        (x, y) = (from.x + along * (to.x - from.x), from.y + along * (to.y - from.y))
        (radius, above) = (max(path.half_width + extra, 0.0), max(40.0 - y, 0.0))
        if above >= radius { continue }
        half = (radius * radius - above * above).sqrt()
        (left, right) = (10.0 * (x - half) + 1000.0, 10.0 * (x + half) + 1000.0)
        inked[left.to_int_clamped()..=right.to_int_clamped()].fill(true)
      }
    }
  }

  (some(first), some(last)) = (inked.find(true), inked.find_last_where(it => it)) else return false
  last - first < 600 and not inked[first..last].has(false)
}

// Up to three lines or shapes, which are about as wide as a leg can be, and cross the dashed line.
fn scrawl(seed: Int) -> Drawing {
  var dice = random.new(seed)
  List.filled_by(1 + dice.below(3), _ => {
    (middle, spread) = (dice.below(51) - 25, 1 + dice.below(60))
    points = List.filled_by(2 + dice.below(4), _ => {
      (middle + dice.below(spread) - spread / 2, dice.below(100))
    })

    Stroke { ..line(points, width: 2 + dice.below(20)), is_filled: dice.below(3) == 0 }
  })
}

test "narrow ink with no gap swings as a straight leg does, and other ink is spread as legs are" {
  set_time_limit(120s)
  var ones = 0, others = 0
  for seed in 0..300 {
    drawing = scrawl(seed)

    // The ruler's curves are a little out, so it can't judge the closest calls.
    is_one = looks_like_one_leg(drawing, -0.5)
    if is_one != looks_like_one_leg(drawing, 0.5) { continue }
    if is_one {
      expect swings(drawing) == straight_swings(drawing)
      ones += 1
    } else {
      expect swings(drawing) == spread_swings(drawing)
      others += 1
    }
  }

  expect ones > 80 and others > 80
}
