import json
import ./sketches { carved, changed }

fn three_rings() -> Disc {
  var disc = Disc(12, Ring { tint: :sky, animal: Animal {} })
  for tint in [Tint.rose, Tint.mint] { disc.add(Ring { tint, animal: Animal {} }) }
  disc
}

test "a ring can be moved in either direction" {
  var disc = three_rings()
  disc.apply(:move(:mint, 0))
  expect disc.rings.map(ring => ring.tint.name) == ["mint", "sky", "rose"]
  disc.apply(:move(:mint, 1))
  expect disc.rings.map(ring => ring.tint.name) == ["sky", "mint", "rose"]
}

test "a change that's out of date does nothing" {
  var disc = three_rings()
  disc.apply(:ring(:cream, :drift(40)))
  disc.apply(:ring(:sky, :erase([3])))
  disc.apply(:remove(:cream))
  disc.apply(:move(:sky, 3))
  disc.apply(:add(Ring { tint: :sky, animal: Animal { name: "Twin" } }))
  expect disc == three_rings()
}

test "whatever is done to a disc, it can be saved and read back" (changes: List<Change>) {
  disc = changed(three_rings(), changes)
  expect json.try_decode<Disc>(json.encode(disc)) == disc
}

fn name_after_clear(name: Str) -> Text {
  var disc = Disc(12, Ring { tint: :sky, animal: Animal { ..carved("Horse"), name } })
  disc.apply(:ring(:sky, :clear))
  disc.rings[0].animal.name
}

test "Clear removes a name only if it's exactly one of the carved animals'" {
  for name in ["Horse", "Ostrich", "Hare", "Tortoise", "Fox", "Fish"] {
    expect name_after_clear(name) == ""
  }

  for name in ["Dobbin", "horse", "Horse ", "Horses", "Sky ring", " "] {
    expect name_after_clear(name) == name
  }
}

fn read_with(fields: Str) -> Disc? {
  json.try_decode<Disc>(`{"slots":12,` + fields + `"rings":[{"tint":"sky","animal":{}}]}`)
}

test "a file gives the size and the slots' width in millimeters, or else they're 180 and 3" {
  expect read_with(`"size":350,"slot_width":1.5,`) is some(Disc { size: 350, slot_width: 1.5, .. })
  expect read_with(`"size":120,"slot_width":6,`) is some(Disc { size: 120, slot_width: 6, .. })
  expect read_with("") is some(Disc { size: 180, slot_width: 3, .. })
}

test "a ring that's saved with no word of a border has none" {
  expect read_with("")?.rings[0].has_border == false
}

test "a size or a width that isn't offered can't be read" {
  for size in ["110", "185", "360", "180.5", "0", "-180", "null"] {
    expect read_with(`"size":` + "{size},") is none
  }

  for width in ["0.5", "6.5", "1.2", "1.51", "1.499", "0", "-3", "null"] {
    expect read_with(`"slot_width":` + "{width},") is none
  }
}
