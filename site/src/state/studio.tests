import test_tabs { BrowserTab, open_blank_tab, wait }
import ../animals/stable
import ../looking {
  color_on_pad, copies, drag, draw, open_still, point_on_pad, saved_disc, slide, stroke_count,
}

with test_tabs

test "a change can be undone and redone, and outlasts a reload" {
  tab = open_still()
  expect tab.is_disabled("Undo") and tab.is_disabled("Redo")
  slide(tab, "Drift of Horse", 90)
  tab.click("Undo")
  expect copies(tab) == ["13", "11", "12"] and tab.is_disabled("Undo")
  tab.click("Redo")
  tab.reload()
  expect copies(tab) == ["16", "11", "12"]
}

test "two tabs keep each other's work, and neither can undo the other's" {
  (first, second) = (open_still(), open_still())
  slide(first, "Drift of Horse", 90)
  slide(second, "Drift of Ostrich", 50)
  wait(100ms)
  expect copies(first) == ["16", "14", "12"] and copies(second) == copies(first)
  expect first.is_disabled("Undo")
}

test "a stroke goes on while another tab saves a change" {
  (tab, other) = (open_still(), open_still())
  point_on_pad(tab, 220, 0)
  tab.pointer_down()
  slide(other, "Drift of Ostrich", 50)
  wait(100ms)
  point_on_pad(tab, 220, 120)
  tab.pointer_up()
  expect color_on_pad(tab, 220, 100) == "scarlet" and copies(tab) == ["13", "14", "12"]
}

test "a saved disc that breaks the rules gives way to the first disc, and the page says so" {
  ring = `{"tint":"sky","animal":{}}`
  rings = each("", "{ring},{ring}")
  notice = "The disc that this browser kept couldn't be read. If you saved a file of it, open that."
  tab = open_still()
  expect not tab.is_visible(notice)
  tab.store(each(:unsent, :local), "disc", `{"slots":12,"rings":[` + rings + `]}`)
  tab.reload()
  wait(1m)
  expect copies(tab) == ["13", "11", "12"] and tab.is_visible(notice)

  // Once there's a new disc, it's not said again.
  tab.click("Remove Horse")
  tab.reload()
  expect copies(tab) == ["11", "12"] and not tab.is_visible(notice)
}

test "a disc that an earlier version of the page kept is carried on with" {
  tab = open_blank_tab()
  tab.store(:local, "disc", `{"slots":8,"rings":[{"tint":"sky","animal":{"name":"Dobbin"}}]}`)
  tab.visit("/")
  slide(tab, "Drift of Dobbin", 40)
  tab.click("Undo")
  expect copies(tab) == ["8"]
  tab.click("Redo")
  tab.reload()
  expect copies(tab) == ["9"] and tab.is_visible("Edit Dobbin")
}

test "work goes on when the browser's storage is full" {
  tab = open_still()
  if each(false, true) {
    tab.click("Swap for Hare")
    tab.click("Undo")
  }

  tab.set_storage_full(true)
  slide(tab, "Drift of Horse", 90)
  slide(tab, "Drift of Ostrich", 50)
  expect copies(tab) == ["16", "14", "12"]
  tab.click("Undo")
  expect copies(tab) == ["16", "11", "12"]
  tab.click("Redo")
  expect copies(tab) == ["16", "14", "12"]
}

// Each kind of gesture that a pointer can make on the first disc.
type Move = stroke | erasing | own_ring | other_ring

fn make(tab: BrowserTab, move: Move) {
  match move {
    :stroke | :erasing => draw(tab, [(220, 0), (100, 0), (-200, -50)])
    :own_ring => drag(tab, 66.0, [0.0, 20.0, 44.0])
    :other_ring => drag(tab, 45.0, [0.0, 20.0, 44.0])
  }
}

test "a gesture does the same, and is a step of its own, whichever control was left half set" {
  set_time_limit(120s)
  move = each(Move.stroke, :erasing, :own_ring, :other_ring)
  (control, text) = each(("Name", "Dobbin"), ("Bob", "5"), ("Drift of Horse", "0"), ("Slots", "9"))
  tab = open_still()
  if move == :erasing { tab.click("Erase") }
  tab.type(control, text)
  make(tab, move)
  hurried = saved_disc(tab)

  // The same again, once the control has long been left.
  tab.click("Undo")
  tab.click(if control == "Name" { "Edit Dobbin" } else { "Edit Horse" })
  expect tab.value(control) == text
  expect saved_disc(tab) != hurried
  make(tab, move)
  expect saved_disc(tab) == hurried
}

test "a name that's still being typed outlasts a reload" {
  tab = open_still()
  tab.type("Name", "Dobbin")
  tab.reload()
  expect tab.value("Name") == "Dobbin"
}

test "a stroke outlasts a reload with the pen still down" {
  tab = open_still()
  expect stroke_count(tab) == 20
  point_on_pad(tab, 220, 0)
  tab.pointer_down()
  point_on_pad(tab, 220, 120)
  tab.reload()
  expect stroke_count(tab) == 21 and color_on_pad(tab, 220, 100) == "scarlet"
}

test "Undo goes back 200 steps" {
  set_time_limit(120s)
  tab = open_still()

  // Each press is a step, and none of them comes back to the first disc's drift.
  tab.press_in("Drift of Horse", "right")
  for step in 2..=200 {
    tab.press(if step % 2 == 0 { "right" } else { "left" })
  }

  for _ in 0..199 { tab.press("ctrl+z") }
  expect tab.value("Drift of Horse") == "29"
  tab.click("Undo")
  expect saved_disc(tab) == stable.first_disc() and tab.is_disabled("Undo")
}
