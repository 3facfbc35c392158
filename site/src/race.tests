import test_tabs { css }
import ./looking { copies, has_poles, mirror, open_still, patches, slide }

with test_tabs

test "each lane says how its ring will move" {
  tab = open_still()
  expect tab.texts(css(".lane strong")) == ["Horse", "Ostrich", "Tortoise"]
  expect tab.texts(css(".count")) == ["13 copies", "11 copies", "12 copies"]
  expect tab.texts(css(".pace"))
    == ["creeps forward 28° a turn", "drifts back 33° a turn", "runs on the spot"]

  // The horse gains 1/13 + 1/11 of a lap in each turn.
  expect tab.is_visible("Horse laps Ostrich every 6.0 turns of the disc.")
}

test "sliding a lane puts the nearest number of copies on the disc" {
  tab = open_still()
  slide(tab, "Drift of Horse", 65)
  expect tab.texts(css(".pace"))[0] == "races ahead 72° a turn" and tab.is_visible("15 copies")
  expect copies(tab) == ["15", "11", "12"] and has_poles(tab, mirror, 15)
}

test "a different number of slots keeps the race as nearly as it can" {
  tab = open_still()
  slide(tab, "Drift of Tortoise", 60)
  tab.type("Slots", "8")
  expect patches(tab, mirror, 86.0, "clear") == List.filled_by(8, i => 45 * i)
  expect copies(tab) == ["9", "7", "10"] and has_poles(tab, mirror, 9)
  tab.type("Slots", "12")
  expect copies(tab) == ["13", "11", "14"]
}
