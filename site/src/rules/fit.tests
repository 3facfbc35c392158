import ./sketches { line }

// This band is 18 mm high, so its full scale is 50.
fn slice_of(copies: Copies, has_border: Bool = false) -> RingSlice {
  RingSlice { band: Band { size: 180, inner: 41_000, outer: 59_000 }, copies, has_border }
}

test "a small drawing keeps its size, and goes to the middle of its slice" {
  fitting = fit([[line([(100, 100), (140, 120)])]], slice_of(12))
  expect fitting.percent() == 100
  expect fitting.place(Point { x: 140, y: 120 }) == Spot { across: 1000, out: 49_500 }
}

test "a tall drawing is shrunk to the ring's height, with the width of its pen" {
  // 18,000 / 410 is 43.9.
  expect fit([[line([(0, -200), (0, 200)])]], slice_of(12)).scale == 43
}

test "a wide drawing is shrunk further when it has more neighbors" {
  wide: Drawing = [line([(-300, 0), (300, 0)])]
  expect fit([wide], slice_of(10)).scale == 48
  expect fit([wide], slice_of(20)).scale == 24
}

test "there's room for the highest pose and the lowest together" {
  high: Drawing = [line([(0, -300), (0, 0)])]
  low: Drawing = [line([(0, 0), (0, 300)])]
  expect fit([high, low], slice_of(12)).scale == 29
}

test "a border takes its 0.6 mm on every side, however far the drawing is shrunk" {
  // 16,800 / 410 is 40.98.
  expect fit([[line([(0, -200), (0, 200)])]], slice_of(12, has_border: true)).scale == 40

  // At 22 the border's corner is 7.31 mm across and 49.29 out, where the slice has 7.39.
  expect fit([[line([(-300, 0), (300, 0)])]], slice_of(20, has_border: true)).scale == 22
}

test "a drawing that has room for its border keeps its size" {
  drawing: Drawing = each([], [line([(100, 100), (140, 120)])])
  expect fit([drawing], slice_of(12, has_border: true)).percent() == 100
}

test "a blank drawing isn't shrunk" { expect fit([[]], slice_of(12)).percent() == 100 }
