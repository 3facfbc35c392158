import test_tabs { BrowserTab, css }
import ./looking {
  color_on_disc, color_on_pad, copies, draw, has_poles, mirror, open_still, stroke_count, slide,
}

with test_tabs

// Leaves the outer ring blank, with twelve copies and no motion. Its middle is 66.5 mm out, and a
// unit of the pad is 0.058 mm on it.
fn open_blank_ring() -> BrowserTab {
  tab = open_still()
  tab.click("Clear")
  tab.click("Pole")
  for slider in ["Drift of Sky ring", "Bob", "Lean", "Stretch", "Stride"] { slide(tab, slider, 0) }
  tab.click("Broad nib")
  tab
}

test "a dot with a bob rises and then falls, as the flashes go by" {
  tab = open_blank_ring()
  draw(tab, [(100, -100)])
  slide(tab, "Bob", 100)
  for height in [66.5, 68.2, 69.5, 70.0, 69.5, 68.2, 66.5, 64.8, 63.5, 63.0] {
    expect color_on_disc(tab, mirror, height, 0.0) == "scarlet"
    expect color_on_disc(tab, mirror, height - 1.5, 0.0) == "sky"
    tab.click("Next flash")
  }
}

test "the note says how far the drawing was shrunk, and leaves room for its motion" {
  tab = open_blank_ring()
  expect tab.texts(css(".fit")) == ["Fits as drawn"]

  // With the nib this is 432 units high, so 21 mm allows a scale of 48 in place of 58.
  draw(tab, [(0, 0), (0, -220), (0, 220)])
  expect tab.texts(css(".fit")) == ["Shrunk to 82% to fit"]

  // A full bob adds 120 units, which leaves a scale of 38.
  slide(tab, "Bob", 100)
  expect tab.texts(css(".fit")) == ["Shrunk to 65% to fit"]
}

test "each slider sets its own movement, on the selected ring alone" {
  tab = open_still()
  sliders = ["Bob", "Lean", "Stretch", "Stride"]
  for i, slider in sliders { slide(tab, slider, 5 * i) }
  tab.click("Edit Ostrich")
  expect sliders.map(slider => tab.value(slider)) == ["15", "25", "0", "100"]
  tab.reload()
  expect sliders.map(slider => tab.value(slider)) == ["0", "5", "10", "15"]
}

test "swapping in another animal keeps the ring's pace and its pole" {
  tab = open_still()
  tab.click("Swap for Fox")
  expect tab.texts(css(".lane strong")) == ["Fox", "Ostrich", "Tortoise"]
  expect color_on_pad(tab, 0, -10) == "scarlet"
  expect copies(tab) == ["13", "11", "12"] and has_poles(tab, mirror, 13)
  tab.click("Pole")
  expect not has_poles(tab, mirror, 13)
}

test "a name that's left half typed stays with its own ring, as one step" {
  tab = open_still()
  tab.type("Name", "Dobbin")
  tab.click("Edit Ostrich")
  expect tab.texts(css(".lane strong")) == ["Dobbin", "Ostrich", "Tortoise"]
  expect tab.value("Name") == "Ostrich"
  tab.click("Undo")
  expect tab.is_visible("Edit Horse") and tab.is_disabled("Undo")
}

test "the mirror shows a drawing the same way round as the pad does" {
  tab = open_blank_ring()
  draw(tab, [(100, -100)])
  tab.click("Leaf")
  draw(tab, [(-100, 100)])
  expect color_on_disc(tab, mirror, 72.5, 4.6) == "scarlet"
  expect color_on_disc(tab, mirror, 61.0, -5.5) == "leaf"
}

test "the note and the pad's slice are those of the selected ring" {
  tab = open_still()
  tab.click("Edit Tortoise")
  tab.click("Clear")
  expect tab.texts(css(".fit")) == ["Fits as drawn"]

  // Halfway up, the tortoise's slice reaches 180 units to each side, and the horse's 283.
  expect color_on_pad(tab, 170, 0) == "rose" and color_on_pad(tab, 190, 0) != "rose"
  tab.click("Edit Horse")
  expect tab.texts(css(".fit"))[0].starts_with("Shrunk to")
  expect color_on_pad(tab, 273, 0) == "sky" and color_on_pad(tab, 293, 0) != "sky"
}

test "Clear keeps a name that the maker gave, and Swap for brings the carved animal's" {
  tab = open_still()
  tab.click("Clear")
  expect tab.texts(css(".selected strong")) == ["Sky ring"]
  tab.click("Undo")
  tab.type("Name", "Dobbin")
  tab.click("Clear")
  expect stroke_count(tab) == 0 and tab.texts(css(".selected strong")) == ["Dobbin"]
  expect tab.value("Name") == "Dobbin"
  tab.click("Swap for Hare")
  expect tab.texts(css(".selected strong")) == ["Hare"]
}
