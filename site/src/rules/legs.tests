import ./sketches { line }

fn leg_at(x: Int, width: Int = 14) -> Stroke { line([(x, 30), (x, 168)], width: width) }

test "a leg is less than 60 wide, counting the pen" {
  expect [45, 46].map(toe => is_one_leg([leg_at(0), line([(0, 168), (toe, 168)], width: 14)]))
    == [true, false]
  expect [59, 60].map(width => is_one_leg([leg_at(0, width: width)])) == [true, false]
}

test "lines that touch are one leg, and the least gap makes them two" {
  expect [14, 15].map(x => is_one_leg([leg_at(x), leg_at(0)])) == [true, false]
}

test "a gap is closed by ink at any height below the line, and by none above it" {
  expect [33, 34, 190].map(y => is_one_leg([
    leg_at(-20),
    leg_at(20),
    line([(-20, y), (20, y)], width: 14),
  ])) == [false, true, true]
}

test "a body only counts where its ink hangs below the line" {
  expect [33, 34].map(y => is_one_leg([line([(-90, y), (90, y)], width: 14), leg_at(0)]))
    == [true, false]
  expect is_one_leg([line([(-200, -160), (0, 45)]), line([(0, 45), (0, 168)])])
}

test "a dot is a leg, and a drawing with nothing below the line has none" {
  expect is_one_leg([line([(0, 100)]), line([])])
  expect not is_one_leg([]) and not is_one_leg([line([(0, 0)])])
}
