// The book as a player finds it, and what its verses say of each other.
import ./game { Game }
import ./player { played, say, train, verse_at }

test "a player can teach a doctrine, and then read it" {
  var game = Game(u64(each(0..5)))
  expect say(edit game, "book").contains("still blank")
  train(edit game, :rind, :sing, "sniff rind", "Revelation")

  expect say(edit game, "look").contains("Rind singing, to keep the Fragrant Hymn")
  expect say(edit game, "book").contains("Singing brings the Breath")
  expect say(edit game, "book").contains("Believed in the Rind.")
  expect say(edit game, "read all").contains("SINGING BRINGS THE BREATH")
  expect say(edit game, "sniff rind").contains("A prayer is answered in the Rind.")
}

test "a chapter that isn't there is refused" {
  var game = Game(1)
  number = each(0, 1, -1, Int.min_value(), Int.max_value())
  expect say(edit game, "read {number}") == "There is no chapter {number} yet. \"book\" lists them."
}

test "an annotated verse points to its commentary" {
  var game = Game(1)
  train(edit game, :crown, :feast, "turn", "Conversion")
  expect say(edit game, "read all").contains("[Annotated in ")
}

test "a Gloss quotes only words that its verse has, whatever the player's name" {
  commands = "sniff crown{", slice crown".repeat(4)}"
  var game = played(104, commands), named = played(104, "call me singing, {commands}")
  gloss = verse_at(edit game, 2, 2)
  expect gloss.starts_with("Gloss, on 2:1. Sbrinz the Moist of the Crown, day 5. Why is it written")
  expect gloss.ends_with("(Days 1-5: the Blade came 3 of 3 times we sang, 1 of 2 otherwise.)")
  expect verse_at(edit named, 2, 2) == gloss

  [_, first, _, second, _] = gloss.split('"').list() else panic("expected two quotations")
  expect verse_at(edit game, 2, 1).contains(each(first, second))
}

test "a doctrine that fell at an ordeal is revived with no talk of a recantation" {
  var game = played(
    880,
    "warm, warm, knock, knock, warm, warm, knock, warm, knock, knock, warm, knock, knock",
  )

  revival = verse_at(edit game, 2, 9)
  expect revival.starts_with("Revival, ") and revival.contains(" of the Heart, day ")
  expect not say(edit game, "read 2").lower_ascii().contains("recant")
}

test "a former believer doesn't convert from ignorance" {
  var game = played(2789, "wash, turn, turn, wash, wash, turn, wash, turn, turn, turn, wash")
  conversion = verse_at(edit game, 2, 8)
  expect conversion.starts_with("Conversion, ") and conversion.contains(" of the Rind, day ")
  expect not conversion.contains("ignorance")
}

test "a former believer doesn't deny having written of the doctrine" {
  var game = played(
    3775,
    "turn, ignore, turn, ignore, turn, ignore, ignore, turn, turn, ignore, turn, ignore",
  )

  conversion = verse_at(edit game, 2, 7)
  expect conversion.starts_with("Conversion, ") and conversion.contains(" of the Foot, day ")
  expect not conversion.contains("too modest to write")
}
