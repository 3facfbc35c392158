// The preview, the paper and the SVG file are drawn by different code, and have to show one disc.
// The file is read by the tests' own ruler, which says what the two canvases should have.
import test_tabs { BrowserTab, css, wait }
import ./animals/stable
import ./looking { download_svg, has_color, mirror, open_sharp, paper }
import ./picture/ruler { Place, read_svg, sample }
import ./rules/disc { Disc, Ring }
import ./rules/sketches { carved, first_disc_with }

with test_tabs

// A place on the printed side of the sheet, and the color that the file has there.
data Probe { at: Place, color: Text }

// Downloads the file, and picks up to eight places of each color. They're all just clear of an
// edge, where a small shift or a wrong pen shows.
fn probe_download(tab: BrowserTab) -> List<Probe> {
  paths = read_svg(download_svg(tab).text())
  var probes = List<Probe>()
  for i in 0..12_000 {
    // These steps scatter the places evenly, and in no order.
    at = Place.polar(89.5 * (F64(i) * 0.7548777).floor_mod(1.0).sqrt(), F64(i) * 205.14251)
    found = sample(paths, at)
    if 0.25 < found.clearance < 0.45 and probes.count(probe => probe.color == found.color) < 8 {
      probes.push(Probe { at, color: found.color })
    }
  }

  expect probes.size >= 56 and probes.any(probe => probe.color == "clear")
  probes
}

fn expect_on_paper(tab: BrowserTab, probes: [Probe]) {
  tab.set_printing(true)
  width = tab.bounding_box(paper).width
  expect probes.filter(probe => not has_color(tab, paper, width, probe.at, probe.color)) == []
  tab.set_printing(false)
}

// Someone behind the disc sees its face in the mirror as if the card were glass, with left and
// right swapped. They've turned it clockwise by `degrees`.
fn expect_in_mirror(tab: BrowserTab, probes: [Probe], degrees: F64) {
  width = tab.bounding_box(mirror).width
  wrong = probes.filter(probe => {
    seen_at = Place.polar(probe.at.radius(), degrees - probe.at.degrees())
    not has_color(tab, mirror, width, seen_at, probe.color)
  })

  expect wrong == []
}

// The file, the paper and every flash of a whole turn agree. Each flash takes a third of the
// probes, to save time.
fn expect_agreement(disc: Disc) {
  tab = open_sharp(disc)
  probes = probe_download(tab)
  expect_on_paper(tab, probes)
  for flash in 0..=disc.slots {
    share = List.filled_by(probes.size / 3, i => probes[3 * i + flash % 3])
    expect_in_mirror(tab, share, 360.0 * F64(flash) / F64(disc.slots))
    tab.press(".")
  }
}

test "the first disc is the same in the file, on paper and at every flash" {
  set_time_limit(120s)
  expect_agreement(stable.first_disc())
}

test "so is one ring with the fewest slots, drifting back as fast as it can" {
  set_time_limit(120s)
  expect_agreement(Disc(8, Ring { tint: :mint, animal: carved("Fox"), drift: -90, has_pole: true }))
}

test "so are two rings with an odd number of slots" {
  set_time_limit(120s)
  var disc = Disc(11, Ring { tint: :rose, animal: carved("Hare"), drift: 55 })
  disc.add(Ring { tint: :sky, animal: carved("Fish"), drift: -40, has_pole: true })
  expect_agreement(disc)
}

test "so are four rings with the most slots and the most copies" {
  set_time_limit(120s)
  fourth = Ring { tint: :mint, animal: carved("Fish"), drift: -90 }
  expect_agreement(first_disc_with([:add(fourth), :slots(16), :ring(:sky, :drift(90))]))
}

test "so is the first disc with borders on its outer and inner rings" {
  set_time_limit(120s)
  expect_agreement(first_disc_with([:ring(:sky, :border(true)), :ring(:rose, :border(true))]))
}

test "they still agree after a change, when the paper is printed from the dialog" {
  set_time_limit(120s)
  tab = open_sharp(stable.first_disc())
  tab.click("Next flash")
  tab.click("Swap for Hare")
  tab.type("Slots", "9")
  probes = probe_download(tab)

  // The disc had turned by 30 degrees, and the second of nine slots hasn't come by yet.
  expect_in_mirror(tab, probes, 0.0)
  tab.click("Print the disc")
  expect_on_paper(tab, probes)
}

// How many degrees the disc turns in a second if the maker does as the sheet says. Clockwise from
// behind is positive.
table instructed_speed(step: Str) -> F64? {
  "Spin it clockwise, as you see it from behind, about once a second." => 360.0
  "Spin it counterclockwise, as you see it from behind, about once a second." => -360.0
  else => none
}

test "a disc that's spun as its sheet says runs the same race as the preview" {
  set_time_limit(120s)
  tab = open_sharp(stable.first_disc())
  probes = probe_download(tab)
  tab.click("Print the disc")
  steps = tab.texts(css(".sheets li"))
  expect steps.any(
    step => step.ends_with("face the animals to a mirror, and look through the slots from behind.")
  )
  [speed] =
    steps.filter_map(step => instructed_speed(step)) else panic("no step says how to spin it")
  tab.click("Close")

  // The last slot to have come by is the one at a quarter of a second.
  tab.click("Spin")
  wait(300ms)
  tab.click("Hold")
  expect_in_mirror(tab, probes, speed / 4.0)
}
