import test_tabs { BrowserTab, css, open_tab, wait }
import ./looking { color_on_disc, has_poles, mirror, open_still, patches }

with test_tabs

// Which flash is showing, going by where the thirteen horses' poles are.
fn flash_seen(tab: BrowserTab) -> Int? {
  List
    .filled_by(12, flash => flash)
    .find_where(flash => has_poles(tab, mirror, 13, first: 30.0 * F64(flash)))
}

test "the first disc has twelve slots, and thirteen evenly spaced horses" {
  set_time_limit(120s)
  tab = open_still()
  expect patches(tab, mirror, 86.0, "clear") == List.filled_by(12, i => 30 * i)
  expect has_poles(tab, mirror, 13) and not has_poles(tab, mirror, 12)
}

test "each flash turns the disc by one slot, in either direction" {
  tab = open_still()
  tab.click("Next flash")
  expect flash_seen(tab) == 1 and tab.is_visible("Through slot 2 of 12")
  tab.click("Previous flash")
  tab.click("Previous flash")
  expect flash_seen(tab) == 11 and tab.is_visible("Through slot 12 of 12")
}

test "the spinning disc is never seen between two slots" {
  set_time_limit(120s)
  tab = open_still()
  tab.click("Spin")
  var seen = List<Int>()
  for _ in 0..20 {
    wait(20ms)
    expect color_on_disc(tab, mirror, 86.0, 0.0) == "clear"
    flash = flash_seen(tab) else panic("the horses are between two flashes")
    if seen.last() != flash { seen.push(flash) }
  }

  expect seen == [0, 1, 2, 3, 4]
}

test "the flashes come at the rate that's shown, and Hold stops them" {
  tab = open_still()
  tab.type("Speed", "15")
  tab.click("Spin")
  expect tab.texts(css(".readout")) == ["3 flashes a second"]
  wait(1500ms)
  tab.click("Hold")
  wait(1s)
  expect flash_seen(tab) == 4
}

test "it spins from the start, unless the person has asked for less motion" {
  expect open_tab("/").is_visible("12 flashes a second")
  expect open_still().is_visible("Spin")
}

test "a slot is 3 mm wide, and ends 79 mm from the center" {
  tab = open_still()
  for side in [-1.0, 1.0] {
    expect color_on_disc(tab, mirror, 79.6, 0.6 * side) == "clear"
    expect color_on_disc(tab, mirror, 78.6, 0.6 * side) != "clear"
    expect color_on_disc(tab, mirror, 79.6, 1.4 * side) != "clear"
  }
}
