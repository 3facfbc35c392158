import test_tabs { open_blank_tab, wait }
import ./looking { copies, open_still, slide }

with test_tabs

test "a change can be undone and redone, and outlasts a reload" {
  tab = open_still()
  expect tab.is_disabled("Undo") and tab.is_disabled("Redo")
  slide(tab, "Drift of Horse", 90)
  tab.click("Undo")
  expect copies(tab) == ["13", "11", "12"] and tab.is_disabled("Undo")
  tab.click("Redo")
  tab.reload()
  expect copies(tab) == ["16", "11", "12"]
}

test "two tabs keep each other's work, and neither can undo the other's" {
  (first, second) = (open_still(), open_still())
  slide(first, "Drift of Horse", 90)
  slide(second, "Drift of Ostrich", 50)
  wait(100ms)
  expect copies(first) == ["16", "14", "12"] and copies(second) == copies(first)
  expect first.is_disabled("Undo")
}

test "a saved disc that breaks the rules gives way to the first disc" {
  ring = `{"tint":"sky","animal":{}}`
  rings = each("", "{ring},{ring}")
  tab = open_blank_tab()
  tab.store(:local, "disc", `{"slots":12,"rings":[` + rings + `]}`)
  tab.visit("/")
  expect copies(tab) == ["13", "11", "12"]
}

test "work goes on when the browser's storage is full" {
  tab = open_still()
  tab.set_storage_full(true)
  slide(tab, "Drift of Horse", 90)
  slide(tab, "Drift of Ostrich", 50)
  expect copies(tab) == ["16", "14", "12"]
}
