import test_tabs { css }
import ./looking { open_still }

with test_tabs

test "the page and its dialog fit a phone, a tablet and a laptop" {
  tab = open_still()
  tab.resize(each(340, 900, 1280), 800)
  tab.type("Name", "Wwwwwwwwwwwwwwwwwwwwwwww")
  tab.click("Add a ring")
  expect not tab.overflows_horizontally(css("html, .panel"))
  expect tab.bounding_box("Remove Ostrich").x > tab.bounding_box("Edit Ostrich").x + 100.0
  tab.click("Print the disc")
  expect not tab.overflows_horizontally(css("dialog"))
}

test "nothing that's done at random breaks the page" {
  set_time_limit(120s)
  open_still().run_random_steps(60)
}
