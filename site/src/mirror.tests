import test_tabs { open_tab }
import ./looking { mirror, patches }

with test_tabs

test "the first disc has twelve slots" {
  tab = open_tab("/")
  expect patches(tab, mirror, 86.0, "clear") == List.filled_by(12, i => 30 * i)
}
