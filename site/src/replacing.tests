import test_tabs { BrowserTab, css, wait }
import ./looking {
  copies, downloaded_disc, draw, has_poles, open_file, open_still, paper, point_on_pad, saved_disc,
  slide, store_disc, stroke_count,
}
import ./rules/disc { Animal, Ring }
import ./rules/sketches { carved }

with test_tabs

const plain_disc = Disc(8, Ring { tint: :mint, animal: Animal {} })

fn is_asking(tab: BrowserTab) -> Bool { tab.is_visible("Replace it") }

fn open_with_dot() -> BrowserTab {
  tab = open_still()
  draw(tab, [(220, 100)])
  tab
}

// Presses Start over, or opens a file of that disc.
fn ask_for(tab: BrowserTab, wanted: Disc) {
  if wanted == stable.first_disc() { return tab.click("Start over") }
  open_file(tab, json.encode(wanted))
}

test "Start over asks, and a disc that's saved first can be opened after a reload" {
  set_time_limit(120s)
  tab = open_with_dot()
  tab.click("Start over")
  expect is_asking(tab)
  tab.press("escape")
  expect not is_asking(tab) and stroke_count(tab) == 21
  tab.click("Start over")
  tab.click("Save it first")
  expect downloaded_disc(tab).rings[0].animal.drawing.size == 21
  expect saved_disc(tab) == stable.first_disc()
  tab.reload()
  open_file(tab, tab.downloads()[0].body)
  expect not is_asking(tab) and stroke_count(tab) == 21
}

test "a disc that was saved is replaced without a question, until it's changed" {
  set_time_limit(120s)
  tab = open_with_dot()
  tab.click("Save to a file")
  tab.click("Start over")
  expect not is_asking(tab) and stroke_count(tab) == 20
  tab.click("Undo")
  draw(tab, [(220, 0)])
  open_file(tab, tab.downloads()[0].body)
  expect is_asking(tab) and stroke_count(tab) == 22
  tab.click("Replace it")
  expect stroke_count(tab) == 21 and tab.downloads().size == 1
  tab.click("Undo")
  expect stroke_count(tab) == 22
}

test "a file that's refused gets its notice, and no question" {
  tab = open_with_dot()
  open_file(tab, "hello")
  expect tab.is_visible("That file isn't a disc that was saved here.")
  expect not is_asking(tab) and stroke_count(tab) == 21
}

test "keeping the disc leaves it, Undo and Redo as they were, and it's asked about again" {
  set_time_limit(120s)
  (tab, wanted) = (open_with_dot(), each(stable.first_disc(), plain_disc))
  draw(tab, [(220, 0)])
  tab.click("Undo")
  for uses_escape in [false, true] {
    ask_for(tab, wanted)
    expect is_asking(tab)

    // The page's shortcuts don't work behind the question.
    tab.press("ctrl+z")
    if uses_escape { tab.press("escape") } else { tab.click("Keep it") }
    expect not is_asking(tab) and stroke_count(tab) == 21 and tab.downloads().is_empty()
  }

  tab.click("Redo")
  expect stroke_count(tab) == 22 and tab.is_disabled("Redo")
  for _ in 0..2 { tab.click("Undo") }
  expect tab.is_disabled("Undo") and saved_disc(tab) == stable.first_disc()
}

test "a disc that was opened is safe, in place of the one that was saved before it" {
  set_time_limit(120s)
  tab = open_with_dot()
  ask_for(tab, plain_disc)
  tab.click("Save it first")
  expect copies(tab) == ["8"]
  tab.click("Start over")
  expect not is_asking(tab) and stroke_count(tab) == 20
  for _ in 0..2 { tab.click("Undo") }
  tab.click("Start over")
  expect is_asking(tab) and stroke_count(tab) == 21
}

type Effort = printing | a_reload | another_tab | a_later_file

test "printing doesn't make a disc safe, and only this tab's last file since a reload does" {
  set_time_limit(120s)
  tab = open_with_dot()
  match each(Effort.printing, :a_reload, :another_tab, :a_later_file) {
    :printing => for button in ["Print the disc", "Download SVG", "Print", "Close"] {
      tab.click(button)
    }
    :a_reload => {
      tab.click("Save to a file")
      tab.reload()
    }
    :another_tab => open_still().click("Save to a file")
    :a_later_file => for button in ["Save to a file", "Pole", "Save to a file", "Undo"] {
      tab.click(button)
    }
  }

  tab.click("Start over")
  expect is_asking(tab) and stroke_count(tab) == 21
}

test "work that's still in hand is asked about, and is in the file" {
  tab = open_still()
  point_on_pad(tab, 220, 100)
  tab.pointer_down()
  tab.press_in("Start over", "enter")
  tab.pointer_up()
  tab.click("Save it first")
  expect downloaded_disc(tab).rings[0].animal.drawing.size == 21 and stroke_count(tab) == 20
}

test "the file has the very disc that's replaced, whatever another tab does meanwhile" {
  set_time_limit(120s)
  (tab, wanted) = (open_with_dot(), each(stable.first_disc(), plain_disc))
  theirs = Disc(16, Ring { tint: :rose, animal: carved("Hare") })
  ask_for(tab, wanted)
  store_disc(tab, theirs, is_heard: each(true, false))
  wait(100ms)
  tab.click("Save it first")
  expect downloaded_disc(tab) == theirs and saved_disc(tab) == wanted
  tab.click("Undo")
  expect saved_disc(tab) == theirs
}

test "a change that this tab hasn't heard of is asked about too" {
  set_time_limit(120s)
  (tab, wanted) = (open_still(), each(stable.first_disc(), plain_disc))
  theirs = Disc(16, Ring { tint: :rose, animal: carved("Hare") })
  store_disc(tab, theirs, is_heard: false)
  ask_for(tab, wanted)
  tab.click("Keep it")
  expect saved_disc(tab) == theirs
}

test "two tabs that both ask lose nothing that either was told to save" {
  set_time_limit(120s)
  (first, second) = (open_with_dot(), open_still())
  slide(second, "Drift of Horse", 90)
  both = saved_disc(first)
  first.reload()
  ask_for(first, plain_disc)
  second.click("Start over")
  first.click("Save it first")
  expect downloaded_disc(first) == both
  second.click("Save it first")
  expect downloaded_disc(second) == plain_disc
  wait(100ms)
  expect saved_disc(first) == stable.first_disc()
}

test "work that the browser had no room for is asked about, and is in the file" {
  tab = open_still()
  tab.set_storage_full(true)
  draw(tab, [(220, 100)])
  tab.click("Start over")
  tab.click("Save it first")
  expect downloaded_disc(tab).rings[0].animal.drawing.size == 21 and stroke_count(tab) == 20
}

test "the question fits a phone" {
  tab = open_with_dot()
  tab.resize(340, 700)
  tab.click("Start over")
  expect not tab.overflows_horizontally(css("dialog"))
  expect tab.bounding_boxes(css("dialog button")).all(it => 0.0 < it.x < 340.0 - it.width)
}

test "the browser's Print command prints the disc, and not the question" {
  tab = open_with_dot()
  tab.click("Start over")
  tab.set_printing(true)
  expect has_poles(tab, paper, 13) and not is_asking(tab)
  tab.set_printing(false)
  expect is_asking(tab)
}
