import test_tabs
import ./looking { color_on_pad, copies, draw, open_file, open_still, slide }

with test_tabs

test "a disc that's saved to a file can be opened, and opened again" {
  tab = open_still()
  slide(tab, "Drift of Horse", 90)
  draw(tab, [(220, 100)])
  tab.click("Save to a file")
  for _ in 0..2 {
    tab.click("Start over")
    expect copies(tab) == ["13", "11", "12"] and color_on_pad(tab, 220, 100) == "sky"
    open_file(tab, tab.downloads()[0].body)
    expect copies(tab) == ["16", "11", "12"] and color_on_pad(tab, 220, 100) == "scarlet"
  }
}

test "starting over can be undone, even after a second press" {
  tab = open_still()
  tab.click("Remove Horse")
  tab.click("Start over")
  tab.click("Replace it")
  tab.click("Start over")
  tab.click("Undo")
  expect copies(tab) == ["11", "12"]
}

test "any other file is refused, and the disc stays" {
  tab = open_still()
  text = each("hello", `{"slots":3,"rings":[{"tint":"sky","animal":{}}]}`)
  open_file(tab, text)
  expect tab.is_visible("That file isn't a disc that was saved here.") and tab.is_disabled("Undo")
}

fn file_with_dot(x: Int, width: Int) -> Text {
  stroke =
    `{"ink":"leaf","is_filled":false,"points":[{"y":0,"x":` + "{x}" + `}],"width":` + "{width}"
  `{"slots":12,"rings":[{"tint":"sky","animal":{"drawing":[` + stroke + `}]}}]}`
}

test "a file's drawing has to be within the limits that the fitting was proved for" {
  tab = open_still()
  (x, width, is_allowed) = each((1000, 60, true), (1001, 60, false), (1000, 61, false))
  open_file(tab, file_with_dot(x, width))
  expect tab.is_visible("That file isn't a disc that was saved here.") != is_allowed
  expect copies(tab).size == if is_allowed { 1 } else { 3 }
}
