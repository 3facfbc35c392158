import test_tabs { BrowserTab, css }
import ./rules/disc { Animal }
import ./rules/motion { Motion }
import ./rules/sketches { first_disc_with, line }
import ./looking {
  color_on_disc, color_on_pad, copies, draw, has_poles, mirror, open_still, paper, patches,
  saved_disc, slide, store_disc,
}

with test_tabs

test "each lane says how its ring will move" {
  tab = open_still()
  expect tab.texts(css(".lane strong")) == ["Horse", "Ostrich", "Tortoise"]
  expect tab.texts(css(".count")) == ["13 copies", "11 copies", "12 copies"]
  expect tab.texts(css(".pace"))
    == ["creeps forward 28° a turn", "drifts back 33° a turn", "runs on the spot"]

  // The horse gains 1/13 + 1/11 of a lap in each turn.
  expect tab.is_visible("Horse laps Ostrich every 6.0 turns of the disc.")
}

test "sliding a lane puts the nearest number of copies on the disc" {
  tab = open_still()
  slide(tab, "Drift of Horse", 65)
  expect tab.texts(css(".pace"))[0] == "races ahead 72° a turn" and tab.is_visible("15 copies")
  expect copies(tab) == ["15", "11", "12"] and has_poles(tab, mirror, 15)
}

test "a different number of slots keeps the race as nearly as it can" {
  set_time_limit(120s)
  tab = open_still()
  slide(tab, "Drift of Tortoise", 60)
  tab.type("Slots", "8")
  expect patches(tab, mirror, 86.0, "clear") == List.filled_by(8, i => 45 * i)
  expect copies(tab) == ["9", "7", "10"] and has_poles(tab, mirror, 9)
  tab.type("Slots", "12")
  expect copies(tab) == ["13", "11", "14"]
}

test "a new ring is ready to draw on, and the fourth is the last" {
  tab = open_still()
  tab.click("Add a ring")
  expect tab.texts(css(".selected strong")) == ["Mint ring"] and tab.is_disabled("Add a ring")
  expect copies(tab) == ["13", "11", "12", "14"]
  expect color_on_disc(tab, mirror, 22.0, 0.0) == "mint" and color_on_pad(tab, 0, 0) == "mint"
}

test "a new ring takes the free color, and is blank but already in the race" {
  tab = open_still()
  for button in ["Remove Horse", "Add a ring"] { tab.click(button) }
  expect tab.texts(css(".lane strong")) == ["Ostrich", "Tortoise", "Sky ring"]
  motion = Motion { bob: 40, lean: 30, stretch: 0, stride: 70 }
  expect saved_disc(tab).rings[2] == Ring {
    tint: :sky,
    animal: Animal { name: "", drawing: [], motion },
    drift: 50,
    has_pole: false,
    has_border: false,
  }

  expect tab.texts(css(".count"))[2] == "14 copies"
  expect tab.texts(css(".pace"))[2] == "races ahead 51° a turn"
  expect tab.is_visible("Sky ring laps Ostrich every 4.3 turns of the disc.")
}

test "a Hare in the Tortoise's place can be set to lead the race, and prints on one sheet" {
  tab = open_still()
  for button in ["Edit Tortoise", "Swap for Hare"] { tab.click(button) }
  slide(tab, "Drift of Hare", 72)
  expect tab.texts(css(".count")) == ["13 copies", "11 copies", "15 copies"]
  expect tab.texts(css(".pace"))[2] == "races ahead 72° a turn"
  expect tab.is_visible("Hare laps Ostrich every 3.4 turns of the disc.")
  tab.click("Print the disc")
  expect tab.is_visible("1 sheet of A4 or Letter")
}

test "removing the selected ring selects another, and the last one stays" {
  tab = open_still()
  tab.click("Edit Tortoise")
  tab.click("Remove Tortoise")
  tab.click("Remove Horse")
  expect tab.texts(css(".selected strong")) == ["Ostrich"] and tab.is_disabled("Remove Ostrich")
  draw(tab, [(120, 100)])
  expect color_on_pad(tab, 120, 100) == "scarlet"
}

test "a ring that's moved inward takes its pace with it, and stays selected" {
  tab = open_still()
  tab.press_in(css(".lanes li:first-child > button"), "space")
  for key in ["down", "down", "space"] { tab.press(key) }
  expect tab.texts(css(".lane strong")) == ["Ostrich", "Tortoise", "Horse"]
  expect copies(tab) == ["11", "12", "13"] and tab.texts(css(".selected strong")) == ["Horse"]

  // Its poles and its paper are now beside the hub.
  expect [0.0, 14.0].map(degrees => color_on_disc(tab, mirror, 21.0, degrees)) == ["gold", "sky"]
}

test "a lane's lit notch is as far along as its drift" {
  tab = open_still()
  lane = tab.bounding_box(css(".selected .notches"))
  notch = tab.bounding_box(css(".selected .chosen"))
  share = (notch.x + notch.width / 2.0 - lane.x) / lane.width
  expect share.is_near((90.0 + 27.7) / 180.0, 0.01)
}

// The mirror's colors at places among the outer ring's animals.
fn outer_ring_colors(tab: BrowserTab) -> List<Text> {
  List.filled_by(12, i => color_on_disc(tab, mirror, 62.0 + F64(i % 4) * 3.0, 31.0 * F64(i)))
}

test "a detailed ring's picture changes just when its count of copies does" {
  set_time_limit(120s)
  shading = List.filled_by(50, row => line(List.filled_by(100, i => (4 * i - 200, 4 * row - 100))))
  detailed = first_disc_with([:ring(:sky, :animal(Animal { name: "Horse", drawing: shading }))])
  tab = open_still()
  store_disc(tab, detailed)
  before = outer_ring_colors(tab)
  expect before.has("soot") and before.has("sky") and has_poles(tab, mirror, 13)
  for drift in 29..=39 {
    tab.type("Drift of Horse", "{drift}")
    expect copies(tab)[0] == "13" and outer_ring_colors(tab) == before
  }

  tab.type("Drift of Horse", "40")
  expect copies(tab)[0] == "14" and has_poles(tab, mirror, 14) and outer_ring_colors(tab) != before
  tab.set_printing(true)
  expect has_poles(tab, paper, 14)
}
