import test_tabs { css }
import ./looking { copies, drag, has_poles, mirror, open_still, pixel, point_on_mirror }

with test_tabs

test "a dragged ring changes as it goes, and the whole drag is one step" {
  tab = open_still()
  point_on_mirror(tab, 66.0, 0.0)
  tab.pointer_down()
  point_on_mirror(tab, 66.0, 22.0)
  expect tab.texts(css(".stop.chosen")) == ["14"] and has_poles(tab, mirror, 14)
  point_on_mirror(tab, 66.0, 44.0)
  tab.pointer_up()
  expect tab.value("Drift of Horse") == "72" and copies(tab) == ["15", "11", "12"]
  expect tab.count(css(".stop")) == 0
  tab.click("Undo")
  expect copies(tab) == ["13", "11", "12"] and tab.is_disabled("Undo")
}

test "Escape gives up a drag, and the rest of the hand's movement does nothing" {
  tab = open_still()
  point_on_mirror(tab, 66.0, 0.0)
  tab.pointer_down()
  point_on_mirror(tab, 66.0, 44.0)
  expect copies(tab) == ["15", "11", "12"] and tab.count(css(".scale")) == 1
  tab.press("escape")
  expect copies(tab) == ["13", "11", "12"] and tab.count(css(".scale")) == 0
  point_on_mirror(tab, 66.0, 60.0)
  tab.pointer_up()
  expect tab.value("Drift of Horse") == "28" and tab.is_disabled("Undo")
}

test "a drag can cross the bottom of the disc, and stops at the limit however far it goes" {
  tab = open_still()
  drag(tab, 45.0, [160.0, 200.0, 220.0])
  expect tab.value("Drift of Ostrich") == "27"
  drag(tab, 28.0, [0.0, -100.0, -200.0, -300.0])
  expect tab.value("Drift of Tortoise") == "-90"
}

test "a shaky tap changes nothing, and nor does a drag on the rim or the hub" {
  tab = open_still()
  drag(tab, 66.0, [0.0, 1.2])
  drag(tab, 85.0, [10.0, 60.0])
  drag(tab, 10.0, [10.0, 60.0])
  expect tab.is_disabled("Undo")
}

test "a second finger is ignored, and an interrupted touch is taken back" {
  tab = open_still()
  (start, end) = (pixel(tab, mirror, 66.0, 0.0), pixel(tab, mirror, 66.0, 44.0))
  other = pixel(tab, mirror, 45.0, 0.0)
  tab.finger_down(mirror, start.0, start.1)
  tab.finger_down(mirror, other.0, other.1, finger: 2)
  tab.finger_move(mirror, end.0, end.1, finger: 2)
  tab.finger_up(finger: 2)
  expect copies(tab) == ["13", "11", "12"]
  tab.finger_move(mirror, end.0, end.1)
  expect copies(tab) == ["15", "11", "12"]
  tab.cancel_touch()
  expect copies(tab) == ["13", "11", "12"] and tab.is_disabled("Undo")
}

test "the lit stop is under the pointer, when that asks for just its drift" {
  tab = open_still()
  point_on_mirror(tab, 66.0, 0.0)
  tab.pointer_down()
  point_on_mirror(tab, 66.0, 44.0)
  (glass, stop) = (tab.bounding_box(mirror), tab.bounding_box(css(".stop.chosen circle")))
  (x, y) = pixel(tab, mirror, 79.0, 44.0)
  expect (stop.x + stop.width / 2.0).is_near(glass.x + x, 2.0)
  expect (stop.y + stop.height / 2.0).is_near(glass.y + y, 2.0)
}
