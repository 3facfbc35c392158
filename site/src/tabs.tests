// Another tab may save a change at any moment, even in the middle of a gesture.
import test_tabs { BrowserTab, wait }
import ./animals/stable
import ./looking { open_still, point_on_mirror, point_on_pad, saved_disc, store_disc }
import ./rules/disc { Change, Disc }
import ./rules/sketches { changed, first_disc_with }

with test_tabs

// What's being done to the horse. The eraser is on its saddle, and would take the strap that's
// next in the drawing if it went by a stale position.
type Work = drawing | dragging | naming | erasing

fn begin(tab: BrowserTab, work: Work) {
  if work == :erasing { tab.click("Erase") }
  match work {
    :drawing | :erasing => point_on_pad(tab, -20, -35)
    :dragging => point_on_mirror(tab, 66.0, 0.0)
    :naming => return tab.type("Name", "Dobbin")
  }

  tab.pointer_down()
}

fn end(tab: BrowserTab, work: Work) {
  match work {
    :drawing | :erasing => point_on_pad(tab, -30, -35)
    :dragging => point_on_mirror(tab, 66.0, 44.0)
    :naming => return tab.press("enter")
  }

  tab.pointer_up()
}

fn save_elsewhere(tab: BrowserTab, disc: Disc) {
  store_disc(tab, disc)
  wait(100ms)
}

test "both tabs' work is kept, as if they had taken turns" {
  set_time_limit(120s)
  (tab, work) = (open_still(), each(Work.drawing, :dragging, :naming, :erasing))
  begin(tab, work)
  end(tab, work)
  alone = saved_disc(tab)
  expect alone != stable.first_disc()

  for change in [Change.move(:sky, 2), :ring(:sky, :erase([0])), :remove(:sky)] {
    save_elsewhere(tab, stable.first_disc())
    begin(tab, work)
    save_elsewhere(tab, first_disc_with([change]))
    end(tab, work)

    // The eraser gives up, since its strokes may have changed places.
    kept = if work == :erasing { stable.first_disc() } else { alone }
    expect saved_disc(tab) == changed(kept, [change])
  }
}

test "Undo and Redo don't erase a change that this tab hasn't heard of" {
  (tab, key) = (open_still(), each("ctrl+z", "ctrl+y"))
  for button in ["Swap for Fox", "Swap for Hare", "Undo"] { tab.click(button) }
  theirs = changed(saved_disc(tab), [:remove(:rose)])
  store_disc(tab, theirs, is_heard: false)
  tab.press(key)
  tab.reload()
  expect saved_disc(tab) == theirs
}
