// Scrolling the page never changes the disc.
import test_tabs { BrowserTab, css, open_blank_tab }
import ./animals/stable
import ./looking { copies, saved_disc }

with test_tabs

fn open_phone() -> BrowserTab {
  tab = open_blank_tab()
  tab.add_touch_screen()
  tab.set_reduced_motion(true)
  tab.resize(390, 700)
  tab.visit("/")
  tab
}

// Brings a control into the window, and puts a finger this share of the way along it.
fn touch(tab: BrowserTab, control: Str, share: F64) {
  tab.scroll_by(css(".toolbar"), 0.0, tab.bounding_box(control).y - 520.0)
  box = tab.bounding_box(control)
  tab.finger_down(control, share * box.width, box.height / 2.0)
}

// Moves the finger from there, by this many pixels across and down.
fn move(tab: BrowserTab, control: Str, share: F64, step: (F64, F64)) {
  box = tab.bounding_box(control)
  tab.finger_move(control, share * box.width + step.0, box.height / 2.0 + step.1)
}

// Swipes from a control, and expects the page to scroll.
fn swipe(tab: BrowserTab, control: Str, share: F64, step: (F64, F64)) {
  touch(tab, control, share)
  top = tab.bounding_box(css("main")).y
  move(tab, control, share, step)
  tab.finger_up()
  expect (tab.bounding_box(css("main")).y - top) * step.1 > 0.0
}

test "a swipe that starts on a lane or on Bob only scrolls, and a tap still sets the lane" {
  set_time_limit(120s)
  tab = open_phone()
  swipe(tab, "Drift of Horse", 0.1, (0.0, 150.0))
  expect copies(tab)[0] == "13" and tab.value("Drift of Horse") == "28" and tab.is_disabled("Undo")
  swipe(tab, "Bob", 0.1, (0.0, 150.0))
  expect tab.value("Bob") == "25" and tab.is_disabled("Undo")
  tab.reload()
  expect saved_disc(tab) == stable.first_disc()
  tab.tap("Drift of Horse")
  expect copies(tab)[0] == "12" and tab.value("Drift of Horse") == "0"
  tab.tap("Undo")
  expect copies(tab)[0] == "13" and tab.value("Drift of Horse") == "28" and tab.is_disabled("Undo")
}
