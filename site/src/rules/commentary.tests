import ./disc { Animal }

test "the outlook goes by the copies, and not by what was asked for" {
  var disc = Disc(12, Ring { tint: :sky, animal: Animal { name: " Hare " }, drift: 5 })
  expect outlook(disc) == "It takes two rings to make a race."
  disc.add(Ring { tint: :mint, animal: Animal {}, drift: -5 })
  expect outlook(disc) == "It's a dead heat. Nobody overtakes."

  // Fifteen copies gain a fifth of a lap in each turn.
  disc.apply(:ring(:mint, :drift(66)))
  expect outlook(disc) == "Mint ring laps Hare every 5.0 turns of the disc."
}
