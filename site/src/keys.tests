import test_tabs
import ./looking { color_on_pad, draw, open_still, pad, point_on_pad, saved_disc }

with test_tabs

test "the keys step, spin, undo and redo" {
  tab = open_still()
  for key in [".", ".", ","] { tab.press(key) }
  expect tab.is_visible("Through slot 2 of 12")
  tab.press("s")
  expect tab.is_visible("Hold")
  draw(tab, [(220, 100)])
  tab.press("ctrl+z")
  expect color_on_pad(tab, 220, 100) == "sky"
  tab.press("ctrl+shift+z")
  expect color_on_pad(tab, 220, 100) == "scarlet"
}

test "Undo or Escape in the middle of a stroke drops that stroke, and no other" {
  tab = open_still()
  draw(tab, [(220, 0)])
  point_on_pad(tab, 180, 80)
  tab.pointer_down()
  tab.press(each("ctrl+z", "escape"))
  point_on_pad(tab, 180, 120)
  tab.pointer_up()
  expect color_on_pad(tab, 180, 80) == "sky" and color_on_pad(tab, 180, 120) == "sky"
  expect color_on_pad(tab, 220, 0) == "scarlet"
}

test "typing a name isn't taken for shortcuts, and Escape gives it up" {
  tab = open_still()
  tab.type("Name", "Mrs. B")
  expect tab.is_visible("Through slot 1 of 12") and tab.is_visible("Edit Mrs. B")
  tab.press("escape")
  expect tab.value("Name") == "Horse"
}

test "the keyboard alone can draw a line" {
  tab = open_still()
  tab.press_in("Clear", "enter")
  for key in ["tab", "space", "right", "right", "right", "space"] { tab.press(key) }
  expect color_on_pad(tab, 30, 0) == "scarlet" and color_on_pad(tab, 45, 0) == "sky"
}

const cursor = "Draw with the keyboard"

test "each tool does the same by the keyboard as by a pointer, in one step" {
  set_time_limit(120s)
  tab = open_still()
  before = saved_disc(tab)
  tab.click(each("Pen", "Shape", "Paint", "Erase"))
  draw(tab, [(0, 0), (0, -40), (-40, -40), (-50, -40), (-50, -30), (-10, -30)])
  by_pointer = saved_disc(tab)
  tab.click("Undo")

  tab.focus(cursor)
  for key in ["space", "shift+up", "shift+left", "left", "down", "shift+right", "enter"] {
    tab.press(key)
  }

  expect saved_disc(tab) == by_pointer and by_pointer != before
  tab.click("Undo")
  expect saved_disc(tab) == before
}

test "the keyboard's cursor shows where the tool is, and stops at the edge of the pad" {
  tab = open_still()
  tab.focus(cursor)
  for _ in 0..9 {
    for key in ["shift+right", "shift+up"] { tab.press(key) }
  }

  for key in ["left", "down"] { tab.press(key) }
  expect tab.is_disabled("Undo")
  (whole, ring) = (tab.bounding_box(pad), tab.bounding_box(cursor))
  expect ((ring.x + ring.width / 2.0 - whole.x) / whole.width).is_near(590.0 / 600.0, 0.003)
  expect ((ring.y + ring.height / 2.0 - whole.y) / whole.height).is_near(10.0 / 400.0, 0.003)
  for key in ["space", "space"] { tab.press(key) }
  expect color_on_pad(tab, 290, -190) == "scarlet"
}

test "a stroke by the keyboard is kept on leaving the pad, and Escape gives it up" {
  tab = open_still()
  tab.click("Clear")
  tab.focus(cursor)
  for key in ["space", "shift+right"] { tab.press(key) }
  way_out = each("tab", "escape", "a pointer")
  if way_out == "a pointer" { draw(tab, [(220, 0), (220, 120)]) } else { tab.press(way_out) }
  expect tab.attribute(cursor, "aria-pressed") == "false"
  expect (color_on_pad(tab, 20, 0) == "scarlet") == (way_out != "escape")
  expect (color_on_pad(tab, 220, 100) == "scarlet") == (way_out == "a pointer")
}
