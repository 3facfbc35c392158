import ./sketches { line, pairs }

// Where the ends of a line are in each of eight poses.
fn ends(from: (Int, Int), to: (Int, Int), motion: Motion) -> List<List<(Int, Int)>> {
  poses([line([from, to])], motion, 8).map(pose => pairs(pose[0]))
}

test "without motion, every copy is the drawing itself" (drawing: Drawing, copies: Copies) {
  expect poses(drawing, Motion {}, copies).all(pose => pose == drawing)
}

test "a bob rises and falls once round the ring" {
  heights = ends((0, 0), (9, 0), Motion { bob: 50 }).map(pose => pose[0].1)
  expect heights == [0, -21, -30, -21, 0, 21, 30, 21]
}

test "a lean rocks the drawing about its own middle" {
  leaning = ends((0, 0), (200, 0), Motion { lean: 100 })
  expect leaning[0] == [(9, 42), (191, -42)]
  expect leaning[2] == [(0, 0), (200, 0)]
  expect leaning[4] == [(9, -42), (191, 42)]
}

test "a stretch makes it long and low, and then short and tall" {
  stretched = ends((-100, -30), (100, 30), Motion { stretch: 100 })
  expect stretched[2] == [(-125, -24), (125, 24)]
  expect stretched[6] == [(-75, -40), (75, 40)]
}

test "a stride swings the feet opposite ways, and leaves the hips alone" {
  legs = [line([(-100, 40), (-100, 170)]), line([(100, 40), (100, 170)])]
  galloping = poses(legs, Motion { stride: 100 }, 8)
  expect galloping[2].map(leg => leg.points[1].x) == [-166, 166]
  expect galloping[6].map(leg => leg.points[1].x) == [-34, 34]
  expect galloping.all(pose => pose.map(leg => pairs(leg)[0]) == [(-100, 40), (100, 40)])
}

test "a single upright leg swings too" {
  expect ends((0, 0), (0, 170), Motion { stride: 100 })[2][1].0 == 66
}
