import test_tabs { css, open_blank_tab }
import ./looking { open_still }

with test_tabs

test "the page and its dialog fit a phone, a tablet and a laptop" {
  tab = open_still()
  tab.resize(each(340, 900, 1280), 800)
  tab.type("Name", "Wwwwwwwwwwwwwwwwwwwwwwww")
  tab.click("Add a ring")
  expect not tab.overflows_horizontally(css("html, .panel"))
  expect tab.bounding_box("Remove Ostrich").x > tab.bounding_box("Edit Ostrich").x + 100.0
  tab.click("Print the disc")
  expect not tab.overflows_horizontally(css("dialog"))
}

test "the narrowest phone shows the number of slots, and all of Print, Pole and Border" {
  set_time_limit(120s)
  tab = open_blank_tab()
  if each(true, false) { tab.add_touch_screen() }
  tab.set_reduced_motion(true)
  tab.visit("/")
  roomy = tab.bounding_box("Slots").width
  for width in [390, 360, 340, 320] {
    tab.resize(width, 640)
    expect not tab.overflows_horizontally(
      css("html, .panel, .toolbar, .toolbar button, .movements label")
    )
    expect tab.value("Slots") == "12" and tab.bounding_box("Slots").width >= roomy
    for control in ["Print the disc", "Pole", "Border"] {
      box = tab.bounding_box(control)
      expect box.x >= 0.0 and box.x + box.width <= F64(width)
    }
  }

  for switch in ["Pole", "Border"] { tab.tap(switch) }
  expect not tab.is_checked("Pole") and tab.is_checked("Border")
  tab.tap("Print the disc")
  expect tab.is_visible("Download SVG") and not tab.overflows_horizontally(css("html, dialog"))
}

test "nothing that's done at random breaks the page" {
  set_time_limit(120s)
  open_still().run_random_steps(60)
}
