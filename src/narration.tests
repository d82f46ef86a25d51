// What the narrator says of an act, and the help. Its accounts of ordeals are in ordeal.tests.
import ./game { Game }
import ./player { played, say }
import ./printed { answered_in }

test "a slice takes the sages that it reaches, and a new one writes that night" {
  var game = Game(227)
  night = say(edit game, "slice heart")
  expect night.contains(
    "You eat it, and Nerith the Lesser, Gouda the Moist and Taleg the Well-Fed with it. Sages are "
      + "easily replaced."
  )

  expect night.contains("1:1 Wonder. Mim the Obscure of the Crown, day 1.")
}

test "sniffing the Heart reaches nobody, and still takes a night" {
  var game = Game(5)
  night = say(edit game, "sniff heart")
  expect night.starts_with(
    "You sniff, but the Heart lies too deep for any nose. Nobody feels a thing."
  )
  expect night.contains(" Day 2 ")
  expect say(edit game, "annals heart").ends_with("Day 1: we sang. Then the Stillness.")
}

test "a night without the Brine answers a prayer to leave it off" {
  var game = played(28, "wash, wash, wash")
  expect say(edit game, "listen").contains("Try leaving off the Brine for a night.")
  (line, answered) =
    each(("slice point", "the Crown"), ("ignore", "the Crown"), ("wash", ""), ("ignore 1", ""))
  expect answered_in(game.answer(line).lines) == answered
}

test "an act that reaches a region answers its prayer to speak up, heard or not" {
  var game = Game(0)
  if each(true, false) { expect say(edit game, "listen").contains("let it speak up") }
  (line, answered) = each(("slice point", "the Point"), ("wash", ""), ("ignore", ""))
  expect answered_in(game.answer(line).lines) == answered
}

test "one night's wait answers a prayer aloud only if it has no count" {
  var plain = played(28, "wash, wash, wash"), counted = played(28, "wash, wash, wash")
  (night, counted_night) = (say(edit plain, "wait"), say(edit counted, "wait 1"))
  morning = say(edit plain, "look")
  expect morning.starts_with("Day 5 ") and plain == counted
  expect night
    == "You have other things to do. Nobody feels a thing. "
      + "A prayer is answered in the Crown. {morning}"
  expect counted_night == "You forget about the cheese for 1 night. {morning}"
}

test "help explains ordeals" {
  var game = Game(1)
  expect say(edit game, "help").contains("A schism leads to an ordeal")
}

test "help lists naming among the commands that take no time" {
  var game = Game(1)
  expect say(edit game, "help").cut_text("These take no time:").1?.contains("call me NAME") == true
}
