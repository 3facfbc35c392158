import ./sketches { line }

const corners: List<(Int, Int)> = [(-100, -100), (100, -100), (100, 100), (-100, 100)]

fn use(tool: Tool, drawing: [Stroke], path: [(Int, Int)]) -> RingChange {
  var gesture = Gesture(tool, :gold, :fine, drawing)
  for (x, y) in path { gesture.move_to(Point { x, y }) }
  gesture.change()
}

test "a pen leaves out the hand's trembling" {
  expect use(:pen, [], [(0, 0), (2, 2), (9, 0), (9, 1)])
    == :add(line([(0, 0), (9, 0)], ink: :gold, width: 6))
}

test "a shape is picked anywhere inside it, whichever way round it was drawn" {
  shape = Stroke { ..line(each(corners, corners.reversed())), is_filled: true }
  expect pick([shape], Point { x: 0, y: 0 }) == 0
  expect pick([shape], Point { x: -150, y: 0 }) is none
}

test "a line is only picked near its ink" {
  expect pick([line(corners)], Point { x: 110, y: 0 }) == 0
  expect pick([line(corners)], Point { x: each(111, 0, -100), y: 0 }) is none
}

test "rubbing at one place doesn't dig into the strokes underneath" {
  pile = [line([(0, 0), (50, 0)]), line([(0, 0), (50, 0)])]
  expect use(:eraser, pile, [(0, 0), (40, 0), (0, 0)]) == :erase([1])
}

test "a quick swipe catches the lines between the pointer's reports" {
  fence = [line([(-30, -50), (-30, 50)]), line([(0, 90)]), line([(30, -50), (30, 50)], width: 2)]
  expect use(:paint, fence, [(-200, 0), (200, 0)]) == :paint([0, 2], :gold)
}

test "a piece is picked where it shows, and not where a corner was rounded off the one above" {
  back = Stroke { ..line(corners.flat_map(it => [it, it])), is_filled: true }
  rounded = Stroke { ..line(corners), is_filled: true }
  expect use(:eraser, [back, rounded], [(90, 90)]) == :erase([0])
}

test "so is a piece that shows just beside another" {
  stripes = [line([(-50, 0), (50, 0)], width: 6), line([(-50, 6), (50, 6)], width: 6)]
  expect use(:eraser, stripes, [(0, 0)]) == :erase([0])
}

test "a quick stroke is picked on its curve" {
  expect use(:eraser, [line([(-200, 0), (0, 0), (0, 200)])], [(-25, 25)]) == :erase([0])
}

test "a thin line or a dot is picked by a near miss, even over a fill or a broad line" {
  under = each(Stroke { ..line(corners), is_filled: true }, line([(-50, 0), (50, 0)], width: 32))
  thin = each(line([(-50, 0), (50, 0)], width: 6), Stroke {
    ..line([(0, 0)], width: 6),
    is_filled: true,
  })

  expect [8, 9].map(y => use(:eraser, [under, thin], [(0, y)])) == [:erase([1]), :erase([0])]
}
