import test_tabs { BrowserTab, css, wait }
import ./rules/disc { Animal, Disc, Ring }
import ./rules/drawing { Stroke }
import ./rules/sketches { carved, line, pairs }
import ./looking {
  color_on_disc, color_on_pad, draw, mirror, open_still, pad, pad_pixel, patches, pixel,
  point_on_pad, saved_disc, store_disc,
}

with test_tabs

test "a line that's drawn on the slice appears on every copy, before the pen is lifted" {
  set_time_limit(120s)
  tab = open_still()
  tab.click("Edit Ostrich")
  expect patches(tab, mirror, 48.5, "leaf").is_empty()
  tab.click("Leaf")
  tab.click("Broad nib")
  point_on_pad(tab, -220, -120)
  tab.pointer_down()
  point_on_pad(tab, -220, 40)
  expect color_on_pad(tab, -208, -40) == "leaf" and color_on_pad(tab, -198, -40) == "cream"
  expect patches(tab, mirror, 48.5, "leaf").size == 11
}

test "a shape is filled in, and a tap leaves a dot" {
  tab = open_still()
  draw(tab, [(220, 100)])
  tab.click("Shape")
  tab.click("Peacock")
  draw(tab, [(-200, -160), (-80, -160), (-80, -100), (-200, -100)])
  expect color_on_pad(tab, 220, 100) == "scarlet" and color_on_pad(tab, -140, -130) == "peacock"
  tab.click("Undo")
  expect color_on_pad(tab, 220, 100) == "scarlet" and color_on_pad(tab, -140, -130) == "sky"
}

fn newest_stroke(tab: BrowserTab) -> Stroke {
  saved_disc(tab).rings[0].animal.drawing.last() else panic("the ring is blank")
}

test "a line keeps each point that's at least 5 from the last one that it kept" {
  tab = open_still()
  draw(tab, [(0, -150), (4, -150), (3, -146), (6, -143), (9, -146)])
  expect pairs(newest_stroke(tab)) == [(0, -150), (3, -146), (9, -146)]
}

test "a line that goes off the pad's corner waits there, and follows the edge back" {
  tab = open_still()
  draw(tab, [(250, 150), (320, 230), (330, 240), (320, 0), (250, 0)])
  expect pairs(newest_stroke(tab)) == [(250, 150), (300, 200), (300, 0), (250, 0)]
}

test "choosing an ink keeps Shape in hand, and choosing a nib picks up the Pen" {
  tab = open_still()
  path: List<(Int, Int)> = [(200, 50), (260, 50), (230, 110)]
  for button in ["Shape", "Gold"] { tab.click(button) }
  draw(tab, path)
  expect newest_stroke(tab) == Stroke { ..line(path, ink: :gold, width: 5), is_filled: true }
  tab.click("Fine nib")
  draw(tab, path)
  expect newest_stroke(tab) == line(path, ink: :gold, width: 6)
}

test "a stroke that leaves the pad stays on its edge, and the disc's slots stay clear" {
  set_time_limit(120s)
  tab = open_still()
  before = tab.texts(css(".fit"))
  tab.click("Leaf")
  tab.click("Broad nib")
  draw(tab, [(-250, -150), (-340, -260), (0, -260), (320, -260)])
  expect color_on_pad(tab, 0, -190) == "leaf" and tab.texts(css(".fit")) != before
  expect patches(tab, mirror, 78.0, "leaf").is_empty()
  expect color_on_disc(tab, mirror, 80.0, 0.0) == "clear"
}

test "pressing a ring in the mirror puts its animal on the pad" {
  tab = open_still()
  (x, y) = pixel(tab, mirror, 28.0, 90.0)
  tab.point_at(mirror, x, y)
  tab.pointer_down()
  tab.pointer_up()
  expect tab.texts(css(".selected strong")) == ["Tortoise"] and color_on_pad(tab, 75, 90) == "leaf"
}

test "changing rings in the middle of a stroke leaves it on the ring where it began" {
  tab = open_still()
  point_on_pad(tab, 180, 80)
  tab.pointer_down()
  tab.press_in("Edit Ostrich", "enter")
  point_on_pad(tab, 180, 120)
  tab.pointer_up()
  expect color_on_pad(tab, 180, 80) == "cream"
  tab.click("Edit Horse")
  expect color_on_pad(tab, 180, 80) == "scarlet" and color_on_pad(tab, 180, 120) == "sky"
}

test "an interrupted touch leaves no mark" {
  tab = open_still()
  (x, y) = pad_pixel(tab, 220, 100)
  tab.finger_down(pad, x, y)
  expect color_on_pad(tab, 220, 100) == "scarlet"
  tab.cancel_touch()
  expect color_on_pad(tab, 220, 100) == "sky" and tab.is_disabled("Undo")
}

test "Paint recolors the stroke that's pressed, and the eraser uncovers what's under it" {
  tab = open_still()
  tab.click("Paint")
  tab.click("Leaf")
  draw(tab, [(-20, -35)])
  expect color_on_pad(tab, -20, -35) == "leaf" and color_on_pad(tab, -20, 5) == "peacock"
  tab.click("Erase")
  draw(tab, [(-20, -35)])
  expect color_on_pad(tab, -20, -35) == "peacock" and color_on_pad(tab, -120, -10) == "ivory"
}

test "erasing nothing is no step, and choosing an ink puts the eraser down" {
  tab = open_still()
  tab.click("Erase")
  draw(tab, [(220, 100), (220, 140)])
  expect tab.is_disabled("Undo")
  tab.click("Gold")
  draw(tab, [(220, 100)])
  expect color_on_pad(tab, 220, 100) == "gold"
}

const over_the_top: List<(Int, Int)> = [(-200, -150), (-200, -260), (200, -260)]

test "Paint and Erase take nothing from above the pad, where the Pen runs along its edge" {
  set_time_limit(120s)
  tab = open_still()
  tab.click("Swap for Hare")
  hare = saved_disc(tab)
  for tool in ["Erase", "Paint"] {
    tab.click(tool)
    draw(tab, over_the_top)
    expect saved_disc(tab) == hare
  }

  for tool in ["Pen", "Shape"] {
    tab.click(tool)
    draw(tab, over_the_top)
    expect pairs(newest_stroke(tab)) == [(-200, -150), (-200, -200), (200, -200)]
  }
}

test "a sweep goes on when it comes back to the pad, and is still one step" {
  tab = open_still()
  for button in ["Swap for Hare", "Erase"] { tab.click(button) }
  hare = carved("Hare").drawing
  draw(tab, over_the_top + [(200, -150), (130, -150)])
  expect saved_disc(tab).rings[0].animal.drawing == hare[..4] + hare[5..]
  tab.click("Undo")
  expect saved_disc(tab).rings[0].animal.drawing == hare
}

test "Clear empties the slice, and Undo brings the animal back" {
  tab = open_still()
  tab.click("Clear")
  expect color_on_pad(tab, -120, -10) == "sky" and tab.is_disabled("Clear")
  expect tab.is_visible("Draw an animal here, facing right.")
  tab.click("Undo")
  expect color_on_pad(tab, -120, -10) == "ivory"
}

test "with a detailed drawing, the pad keeps up and the mirror follows at a pause" {
  detailed = Animal { drawing: [line(List.filled_by(1000, i => (i % 20 - 10, 0)))] }
  tab = open_still()
  store_disc(tab, Disc(12, Ring { tint: :sky, animal: detailed }))
  tab.click("Broad nib")
  point_on_pad(tab, 0, 0)
  tab.pointer_down()
  expect color_on_pad(tab, 0, 0) == "scarlet" and color_on_disc(tab, mirror, 62.5, 0.0) == "soot"
  wait(250ms)
  expect color_on_disc(tab, mirror, 62.5, 0.0) == "scarlet"
}

test "the stroke that follows naming an animal is drawn to its end" {
  tab = open_still()
  tab.type("Name", "Dobbin")
  draw(tab, [(220, 0), (220, 60), (220, 120)])
  expect color_on_pad(tab, 220, 100) == "scarlet" and tab.is_visible("Edit Dobbin")
}
