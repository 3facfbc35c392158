import test_tabs { BrowserTab, css, wait }
import ./animals/stable
import ./looking {
  color_on_disc, copies, mirror, open_file, open_still, pixel, point_on_mirror, saved_disc,
}

with test_tabs

fn says(tab: BrowserTab, angle: Str, light: Str) -> Bool {
  tab.texts(css(".figures"))
    == ["A slot is open for {angle}, and the slots pass {light} of the light."]
}

fn chosen(tab: BrowserTab) -> List<Text> { [tab.value("Size"), tab.value("Slot width")] }

test "the page offers every size and every width" {
  tab = open_still()
  widths = ["1", "1.5", "2", "2.5", "3", "3.5", "4", "4.5", "5", "5.5", "6"]
  expect tab.texts(css(".choices option"))
    == List.filled_by(24, i => "{120 + 10 * i} mm") + widths.map(width => "{width} mm")
}

test "the figures follow the width and the number of slots, and each change is one step" {
  tab = open_still()
  expect says(tab, "2.0°", "7%")
  tab.type("Slot width", "1.5 mm")
  expect says(tab, "1.0°", "3%")
  tab.type("Slots", "16")
  expect says(tab, "1.0°", "5%")
  tab.click("Undo")
  tab.click("Undo")
  expect saved_disc(tab) == stable.first_disc() and tab.is_disabled("Undo")
  expect says(tab, "2.0°", "7%") and chosen(tab) == ["180", "3.0"]
}

test "a size changes the figures, and no drawing, drift or count of copies" {
  tab = open_still()
  tab.type("Size", "300 mm")
  expect says(tab, "1.2°", "4%") and copies(tab) == ["13", "11", "12"]
  expect saved_disc(tab).rings == stable.first_disc().rings
  tab.click("Add a ring")
  tab.click("Swap for Fox")
  for (control, choice) in [("Size", "120 mm"), ("Slots", "16"), ("Slot width", "6 mm")] {
    tab.type(control, choice)
  }

  expect says(tab, "6.3°", "28%")
}

test "both work by keyboard, and outlast a reload" {
  tab = open_still()
  tab.press_in("Size", "down")
  tab.press("tab")
  tab.press("up")
  expect chosen(tab) == ["190", "2.5"]
  tab.press("ctrl+z")
  expect chosen(tab) == ["190", "3.0"]
  tab.press("ctrl+y")
  tab.reload()
  expect chosen(tab) == ["190", "2.5"]
}

test "two tabs keep each other's choices" {
  (first, second) = (open_still(), open_still())
  first.type("Size", "240 mm")
  second.type("Slot width", "5 mm")
  wait(100ms)
  expect chosen(first) == ["240", "5.0"] and chosen(second) == chosen(first)
}

test "a disc of another size isn't the first disc, so Start over asks" {
  tab = open_still()
  tab.type("Size", "240 mm")
  tab.click("Start over")
  tab.click("Replace it")
  expect tab.value("Size") == "180"
  tab.click("Undo")
  expect tab.value("Size") == "240"
  tab.reload()
  expect tab.value("Size") == "240"
}

const unsized_disc = `{"slots":8,"rings":[{"tint":"sky","animal":{"name":"Dobbin"}}]}`

test "a file brings its own size and width, and one that gives neither brings 180 and 3" {
  tab = open_still()
  tab.type("Size", "350 mm")
  tab.type("Slot width", "4.5 mm")
  tab.click("Save to a file")
  open_file(tab, unsized_disc)
  expect chosen(tab) == ["180", "3.0"] and tab.is_visible("Edit Dobbin")
  open_file(tab, tab.downloads()[0].text())
  expect chosen(tab) == ["350", "4.5"]
}

test "so does a disc that the browser kept without them" {
  tab = open_still()
  tab.store(each(:unsent, :local), "disc", unsized_disc)
  tab.reload()
  expect chosen(tab) == ["180", "3.0"] and tab.is_visible("Edit Dobbin")
}

test "a file with a size or a width that isn't offered is refused, and the disc stays" {
  tab = open_still()
  open_file(tab, `{` + each(`"size":185,`, `"size":360,`, `"slot_width":0.5,`) + unsized_disc[1..])
  expect tab.is_visible("That file isn't a disc that was saved here.")
  expect saved_disc(tab) == stable.first_disc() and tab.is_disabled("Undo")
}

test "a press in the mirror picks the ring that's there at this size" {
  tab = open_still()
  for (size, name) in [(180, "Ostrich"), (120, "Horse")] {
    tab.type("Size", "{size} mm")

    // It's the same place in the mirror both times.
    point_on_mirror(tab, 0.3 * F64(size), 0.0, size: size)
    tab.pointer_down()
    tab.pointer_up()
    expect tab.texts(css(".selected strong")) == [name]
  }
}

test "the disc fills the mirror at every size, and the scale of a drag is on its ring" {
  tab = open_still()
  size = each(120, 350)
  tab.type("Size", "{size} mm")
  rim = F64(size) / 2.0
  expect color_on_disc(tab, mirror, rim - rim / 150.0, 5.0, size: size) != "clear"
  expect color_on_disc(tab, mirror, rim + rim / 150.0, 40.0, size: size) == "clear"

  // The outer ring is dragged just inside its edge, and its scale is just outside.
  (grip, scale) = (rim - 13.0 - rim / 18.0, rim - 13.0 + rim / 45.0)
  point_on_mirror(tab, grip, 0.0, size: size)
  tab.pointer_down()
  point_on_mirror(tab, grip, 44.0, size: size)
  (glass, stop) = (tab.bounding_box(mirror), tab.bounding_box(css(".stop.chosen circle")))
  (x, y) = pixel(tab, mirror, scale, 44.0, size: size)
  expect (stop.x + stop.width / 2.0).is_near(glass.x + x, 2.0)
  expect (stop.y + stop.height / 2.0).is_near(glass.y + y, 2.0)
}
