import test_tabs
import ./looking { color_on_pad, draw, open_still, point_on_pad, saved_disc }

with test_tabs

test "the keys step, spin, undo and redo" {
  tab = open_still()
  for key in [".", ".", ","] { tab.press(key) }
  expect tab.is_visible("Through slot 2 of 12")
  tab.press("s")
  expect tab.is_visible("Hold")
  draw(tab, [(220, 100)])
  tab.press("ctrl+z")
  expect color_on_pad(tab, 220, 100) == "sky"
  tab.press("ctrl+shift+z")
  expect color_on_pad(tab, 220, 100) == "scarlet"
}

test "Undo or Escape in the middle of a stroke drops that stroke, and no other" {
  tab = open_still()
  draw(tab, [(220, 0)])
  point_on_pad(tab, 180, 80)
  tab.pointer_down()
  tab.press(each("ctrl+z", "escape"))
  point_on_pad(tab, 180, 120)
  tab.pointer_up()
  expect color_on_pad(tab, 180, 80) == "sky" and color_on_pad(tab, 180, 120) == "sky"
  expect color_on_pad(tab, 220, 0) == "scarlet"
}

test "typing a name isn't taken for shortcuts, and Escape gives it up" {
  tab = open_still()
  tab.type("Name", "Mrs. B")
  expect tab.is_visible("Through slot 1 of 12") and tab.is_visible("Edit Mrs. B")
  tab.press("escape")
  expect tab.value("Name") == "Horse"
}

test "the keyboard alone can draw a line" {
  tab = open_still()
  tab.press_in("Clear", "enter")
  for key in ["tab", "space", "right", "right", "right", "space"] { tab.press(key) }
  expect color_on_pad(tab, 30, 0) == "scarlet" and color_on_pad(tab, 45, 0) == "sky"
}

const cursor = "Draw with the keyboard"

test "each tool does the same by the keyboard as by a pointer, in one step" {
  tab = open_still()
  before = saved_disc(tab)
  tab.click(each("Pen", "Shape", "Paint", "Erase"))
  draw(tab, [(0, 0), (0, -40), (-40, -40), (-50, -40), (-50, -30), (-10, -30)])
  by_pointer = saved_disc(tab)
  tab.click("Undo")

  tab.focus(cursor)
  for key in ["space", "shift+up", "shift+left", "left", "down", "shift+right", "enter"] {
    tab.press(key)
  }

  expect saved_disc(tab) == by_pointer and by_pointer != before
  tab.click("Undo")
  expect saved_disc(tab) == before
}
