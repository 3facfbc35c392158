// Scrolling the page never changes the disc.
import random
import test_tabs { BrowserTab, becomes_true, css, open_blank_tab }
import ./animals/stable
import ./rules/disc { Disc, Ring }
import ./looking {
  copies, mirror, open_still, pad, point_on_mirror, point_on_pad, saved_disc, store_disc,
}
import ./rules/sketches { carved }

with test_tabs

fn open_phone() -> BrowserTab {
  tab = open_blank_tab()
  tab.add_touch_screen()
  tab.set_reduced_motion(true)
  tab.resize(390, 700)
  tab.visit("/")
  tab
}

// Brings a control into the window, and puts a finger this share of the way along it.
fn touch(tab: BrowserTab, control: Str, share: F64) {
  tab.scroll_by(css(".toolbar"), 0.0, tab.bounding_box(control).y - 520.0)
  box = tab.bounding_box(control)
  tab.finger_down(control, share * box.width, box.height / 2.0)
}

// Moves the finger from there, by this many pixels across and down.
fn move(tab: BrowserTab, control: Str, share: F64, step: (F64, F64)) {
  box = tab.bounding_box(control)
  tab.finger_move(control, share * box.width + step.0, box.height / 2.0 + step.1)
}

// Swipes from a control, and expects the page to scroll.
fn swipe(tab: BrowserTab, control: Str, share: F64, step: (F64, F64)) {
  touch(tab, control, share)
  top = tab.bounding_box(css("main")).y
  move(tab, control, share, step)
  tab.finger_up()
  expect (tab.bounding_box(css("main")).y - top) * step.1 > 0.0
}

test "a swipe that starts on a lane or on Bob only scrolls, and a tap still sets the lane" {
  set_time_limit(120s)
  tab = open_phone()
  swipe(tab, "Drift of Horse", 0.1, (0.0, 150.0))
  expect copies(tab)[0] == "13" and tab.value("Drift of Horse") == "28" and tab.is_disabled("Undo")
  swipe(tab, "Bob", 0.1, (0.0, 150.0))
  expect tab.value("Bob") == "25" and tab.is_disabled("Undo")
  tab.reload()
  expect saved_disc(tab) == stable.first_disc()
  tab.tap("Drift of Horse")
  expect copies(tab)[0] == "12" and tab.value("Drift of Horse") == "0"
  tab.tap("Undo")
  expect copies(tab)[0] == "13" and tab.value("Drift of Horse") == "28" and tab.is_disabled("Undo")
}

test "a slider that was swiped from still follows the disc, and a mouse" {
  set_time_limit(120s)
  tab = open_phone()
  tab.focus("Bob")
  swipe(tab, "Bob", 0.9, (0.0, 60.0))
  store_disc(tab, Disc(12, Ring { tint: :sky, animal: carved("Hare") }))
  expect becomes_true(1s, () => tab.value("Bob") == "60")
  box = tab.bounding_box("Bob")
  tab.point_at("Bob", 2.0, box.height / 2.0)
  tab.pointer_down()
  expect tab.value("Bob") == "0"
  tab.point_at("Bob", box.width + 20.0, 50.0)
  tab.pointer_up()
  expect saved_disc(tab).rings[0].animal.motion.bob == 100
  tab.tap("Undo")
  expect tab.value("Bob") == "60" and tab.is_disabled("Undo")
}

const sliders: List<Text> = [
  "Speed", "Bob", "Lean", "Stretch", "Stride", "Drift of Dobbin", "Drift of Ostrich",
  "Drift of Tortoise",
]

const other_controls: List<Text> = [
  "Clear", "Name", "Pole", "Swap for Fox", "Slots", "Remove Ostrich",
]

// What the page says, every slider's knob, and what's saved.
fn state(tab: BrowserTab) -> (Text, List<Text>, Text?) {
  (tab.screen(), sliders.map(slider => tab.value(slider)), tab.stored(:unsent, "disc"))
}

test "no swipe that scrolls changes anything, wherever it starts and whatever is in hand" {
  set_time_limit(120s)
  tab = open_phone()
  expect tab.count(css("[type=range]")) == sliders.size

  // There's a step to undo and one to redo, which finishing the name would take away.
  for button in ["Border", "Pole", "Undo"] { tab.tap(button) }
  tab.type("Name", "Dobbin")
  expect tab.is_enabled("Undo") and tab.is_enabled("Redo")
  before = state(tab)
  var dice = random.new(3)
  for control in sliders + other_controls {
    for down in [-60.0, 60.0] {
      (box, share) = (tab.bounding_box(control), 0.05 + 0.9 * dice.float())

      // It slants away from the nearer edge of the window, which a finger can't pass.
      slant = if box.x + share * box.width < 195.0 { 50.0 } else { -50.0 }
      swipe(tab, control, share, (slant * dice.float(), down))
      expect state(tab) == before
    }
  }
}

test "a tap or a sideways drag sets any slider, and a call that cuts the drag short takes it back" {
  set_time_limit(120s)
  tab = open_phone()
  tab.type("Name", "Dobbin")
  tab.press("enter")
  for slider in sliders {
    before = state(tab)
    across = (0.9 * tab.bounding_box(slider).width, 5.0)
    (least, most) = (tab.attribute(slider, "min"), tab.attribute(slider, "max"))
    touch(tab, slider, 0.09)
    move(tab, slider, 0.09, across)
    expect tab.value(slider) == most
    tab.cancel_touch()
    expect state(tab).1 == before.1 and state(tab).2 == before.2

    touch(tab, slider, 0.01)
    tab.finger_up()
    expect tab.value(slider) == least
    tapped = state(tab)
    touch(tab, slider, 0.09)
    move(tab, slider, 0.09, across)
    tab.finger_up()
    expect tab.value(slider) == most

    // The speed is no part of the disc. The others are saved as the finger lifts, in one step.
    if slider == "Speed" { continue }
    expect state(tab).2 != tapped.2
    tab.tap("Undo")
    expect tab.value(slider) == least and state(tab).2 == tapped.2
  }
}

test "a second finger that lands on a slider in the middle of a scroll leaves it alone" {
  tab = open_phone()
  touch(tab, "Drift of Horse", 0.1)
  move(tab, "Drift of Horse", 0.1, (0.0, 60.0))
  tab.finger_down("Bob", 60.0, 10.0, finger: 2)
  tab.finger_move("Bob", 75.0, 10.0, finger: 2)
  for finger in [2, 1] { tab.finger_up(finger: finger) }
  expect tab.value("Bob") == "25"
    and tab.value("Drift of Horse") == "28"
    and tab.is_disabled("Undo")
}

// Points at the first, second or third of some places, above the Horse or round its ring.
fn point(tab: BrowserTab, surface: Str, step: Int) {
  if surface == mirror { return point_on_mirror(tab, 66.0, 60.0 + 10.0 * F64(step)) }
  point_on_pad(tab, -20, 10 * step - 170)
}

test "scrolling under a pointer that's held down adds nothing to what the hand did" {
  set_time_limit(120s)
  (tab, tool) = (open_still(), each("Pen", "Erase", "the mirror"))
  tab.resize(800, 600)
  if tool != "the mirror" { tab.click(tool) }
  surface = if tool == "the mirror" { mirror } else { pad }
  discs = ["nothing", "the wheel", "a key"].map(scroller => {
    tab.scroll_by(css(".toolbar"), 0.0, tab.bounding_box(surface).y - 70.0)
    top = tab.bounding_box(surface).y
    point(tab, surface, 0)
    tab.pointer_down()
    point(tab, surface, 1)
    if scroller == "the wheel" { tab.scroll_by(surface, 0.0, 150.0) }

    // Otherwise the hand's next move would join places that it had never been between.
    expect tab.bounding_box(surface).y == top
    point(tab, surface, 2)
    if scroller == "a key" {
      for _ in 0..4 { tab.press("down") }
      expect becomes_true(5s, () => tab.bounding_box(surface).y < top - 100.0)
    }

    tab.pointer_up()
    disc = saved_disc(tab)
    tab.press("ctrl+z")
    disc
  })

  expect discs[1] == discs[0] and discs[2] == discs[0]
}
