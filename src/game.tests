import unicode
import ./player { Move, blade_schism, played, say, train, two_schisms, verse_at }
import ./printed { answered_in }

// Lets the tests in other files look behind the printed lines.
pub fn world_of(game: Game) -> read World { game.world }

test "a player can teach a doctrine, and then read it" {
  var game = Game(u64(each(0..5)))
  expect say(edit game, "book").contains("still blank")
  train(edit game, :rind, :sing, "sniff rind", "Revelation")

  expect say(edit game, "look").contains("Rind singing, to keep the Fragrant Hymn")
  expect say(edit game, "book").contains("Singing brings the Breath")
  expect say(edit game, "book").contains("Believed in the Rind.")
  expect say(edit game, "read all").contains("SINGING BRINGS THE BREATH")
  expect say(edit game, "sniff rind").contains("A prayer is answered in the Rind.")
}

test "a chapter that isn't there is refused" {
  var game = Game(1)
  number = each(0, 1, -1, Int.min_value(), Int.max_value())
  expect say(edit game, "read {number}") == "There is no chapter {number} yet. \"book\" lists them."
}

test "an annotated verse points to its commentary" {
  var game = Game(1)
  train(edit game, :crown, :feast, "turn", "Conversion")
  expect say(edit game, "read all").contains("[Annotated in ")
}

table Idle | line: Str {
  look     | "look"
  listen   | "listen"
  contents | "book"
  read_all | "read all"
  annals   | "annals rind"
  help     | "help"
  typo     | "chil"
  bad_part | "slice moon"
  blank    | ""
}

test "looking, reading and mistyping change nothing" (seed: u64, turns: List<(Idle, Move?)>) {
  var curious = Game(seed), brisk = Game(seed)
  for (idle, move) in turns {
    act = move?.line else "ignore 2"
    _ = say(edit curious, idle.line)
    expect say(edit curious, act) == say(edit brisk, act)
  }

  expect curious == brisk
}

test "two prayers are overheard each morning, and all five by listening" {
  var game = Game(1)
  expect say(edit game, "look").count("\"") == 2 * 2
  expect say(edit game, "listen").count("\"") == 2 * 5
}

test "every morning says which face is on top" {
  var game = Game(1)
  expect game.opening().lines.has("The Crown is on top.")
  expect game.answer("turn").lines.has("The Foot is on top.")
  expect game.answer(each("look", "chill", "ignore 3")).lines.has("The Foot is on top.")
  expect game.answer("turn").lines.has("The Crown is on top.")
}

test "after long neglect, the latest verses are shown and the rest are counted" {
  var game = Game(1)
  train(edit game, :rind, :sing, "sniff rind", "Revelation")
  before = world_of(game).church.chronicle.verses.size
  answer = say(edit game, "ignore 400")
  verses = world_of(game).church.chronicle.verses
  expect answer.contains("They write {verses.size - before} verses meanwhile.")
  expect answer.count(", day ") == 4 and answer.contains(" {verses[verses.size - 1].citation} ")
}

test "an endless neglect is refused, and the game goes on" {
  var game = Game(1)
  nights = each(100_001, 9_999_999_999, Int.max_value())
  expect say(edit game, "ignore {nights}").starts_with("Say how many nights") and game == Game(1)
}

test "eating the cheese ends the game, with last words from every region" {
  var game = Game(1)
  _ = say(edit game, "turn")
  answer = say(edit game, "eat the cheese")
  expect game.is_over and answer.count("\"") == 2 * 5 and answer.contains("1 verse of theology")
  expect answer.contains("Heart \"Oh. There is an outside.\"")
}

test "help explains ordeals" {
  var game = Game(1)
  expect say(edit game, "help").contains("A schism leads to an ordeal")
}

test "help lists naming among the commands that take no time" {
  var game = Game(1)
  expect say(edit game, "help").cut_text("These take no time:").1?.contains("call me NAME") == true
}

test "closing a chapter doesn't end the game or pass a night" {
  commands = "chill, ignore, chill, read 2"
  var game = played(5, commands)
  line = each("exit chapter", "quit the chapter", "ignore chapter 2", "turn the chapter")
  expect game.answer(line).lines == ["The kitchen offers no such thing. Try \"help\"."]
  expect game == played(5, commands) and say(edit game, "look").starts_with("Day 4 ")
}

test "a chapter can be read or be a name, and other filler is dropped from any command" {
  var game = played(5, "chill, ignore, chill")
  expect say(edit game, each("read chapter 2", "book chapter 2")).starts_with("CHAPTER 2: ")
  expect say(edit game, "call me chapter") == "The worms will call you Chapter."
  expect say(edit game, "quit for the night") == "" and game.is_over
}

test "a Gloss quotes only words that its verse has, whatever the player's name" {
  commands = "sniff crown{", slice crown".repeat(4)}"
  var game = played(104, commands), named = played(104, "call me singing, {commands}")
  gloss = verse_at(edit game, 2, 2)
  expect gloss.starts_with("Gloss, on 2:1. Sbrinz the Moist of the Crown, day 5. Why is it written")
  expect gloss.ends_with("(Days 1-5: the Blade came 3 of 3 times we sang, 1 of 2 otherwise.)")
  expect verse_at(edit named, 2, 2) == gloss

  [_, first, _, second, _] = gloss.split('"').list() else panic("expected two quotations")
  expect verse_at(edit game, 2, 1).contains(each(first, second))
}

test "a doctrine that fell at an ordeal is revived with no talk of a recantation" {
  var game = played(
    880,
    "warm, warm, knock, knock, warm, warm, knock, warm, knock, knock, warm, knock, knock",
  )

  revival = verse_at(edit game, 2, 9)
  expect revival.starts_with("Revival, ") and revival.contains(" of the Heart, day ")
  expect not say(edit game, "read 2").lower_ascii().contains("recant")
}

test "a former believer doesn't convert from ignorance" {
  var game = played(2789, "wash, turn, turn, wash, wash, turn, wash, turn, turn, turn, wash")
  conversion = verse_at(edit game, 2, 8)
  expect conversion.starts_with("Conversion, ") and conversion.contains(" of the Rind, day ")
  expect not conversion.contains("ignorance")
}

test "a former believer doesn't deny having written of the doctrine" {
  var game = played(
    3775,
    "turn, ignore, turn, ignore, turn, ignore, ignore, turn, turn, ignore, turn, ignore",
  )

  conversion = verse_at(edit game, 2, 7)
  expect conversion.starts_with("Conversion, ") and conversion.contains(" of the Foot, day ")
  expect not conversion.contains("too modest to write")
}

// The keys are U+0000 to U+00FF, which take in every control character.
test "nothing that's typed makes the game print a control character" (keys: List<u8>) {
  typed = keys.first_items(20).map(key => "{Char(key)}").join("")
  for start in ["", "call ", "call me ", "read ", "ignore ", "slice ", "annals "] {
    var game = Game(5)
    for line in ["{start}{typed}", "chill", "listen", "book", "read all", "eat"] {
      printed = game.answer(line).lines.join("")
      expect printed.chars.all(character => unicode.category(character) != :control)
    }
  }
}

test "a night without the Brine answers a prayer to leave it off" {
  var game = played(28, "wash, wash, wash")
  expect say(edit game, "listen").contains("Try leaving off the Brine for a night.")
  (line, answered) =
    each(("slice point", "the Crown"), ("ignore", "the Crown"), ("wash", ""), ("ignore 1", ""))
  expect answered_in(game.answer(line).lines) == answered
}

test "an act that reaches a region answers its prayer to speak up, heard or not" {
  var game = Game(0)
  if each(true, false) { expect say(edit game, "listen").contains("let it speak up") }
  (line, answered) = each(("slice point", "the Point"), ("wash", ""), ("ignore", ""))
  expect answered_in(game.answer(line).lines) == answered
}

test "the morning says who is sinning, abstaining or protesting" {
  var game = played(29, "turn, turn, warm, slice foot")
  sixth = say(edit game, "turn")
  expect sixth.contains("Day 6 Crown quarreling, though it is forbidden")
  expect sixth.contains("Foot feasting, so as not to quarrel")
  expect say(edit game, "warm").contains("Day 7 Crown singing, in protest at the Dizzy Disputation")
}

test "a slice takes the sages that it reaches, and a new one writes that night" {
  var game = Game(227)
  night = say(edit game, "slice heart")
  expect night.contains(
    "You eat it, and Nerith the Lesser, Gouda the Moist and Taleg the Well-Fed with it. Sages are "
      + "easily replaced."
  )

  expect night.contains("1:1 Wonder. Mim the Obscure of the Crown, day 1.")
}

test "sniffing the Heart reaches nobody, and still takes a night" {
  var game = Game(5)
  night = say(edit game, "sniff heart")
  expect night.starts_with(
    "You sniff, but the Heart lies too deep for any nose. Nobody feels a thing."
  )
  expect night.contains(" Day 2 ")
  expect say(edit game, "annals heart").ends_with("Day 1: we sang. Then the Stillness.")
}

test "one night's wait answers a prayer aloud only if it has no count" {
  var plain = played(28, "wash, wash, wash"), counted = played(28, "wash, wash, wash")
  (night, counted_night) = (say(edit plain, "wait"), say(edit counted, "wait 1"))
  morning = say(edit plain, "look")
  expect morning.starts_with("Day 5 ") and plain == counted
  expect night
    == "You have other things to do. Nobody feels a thing. "
      + "A prayer is answered in the Crown. {morning}"
  expect counted_night == "You forget about the cheese for 1 night. {morning}"
}

test "a wrong part, chapter or count gets just its advice, and changes nothing" {
  on_parts = "Name one part of the cheese: crown, foot, point, rind or heart."
  on_chapters = "Name a chapter, as in \"read 2\". \"book\" lists them."
  (line, advice) = each(
    ("annals", on_parts),
    ("annals moon", on_parts),
    ("slice chapter", on_parts),
    ("read two", on_chapters),
    ("book all", on_chapters),
    ("ignore chapter", "Say how many nights, from 1 to 100000, as in \"ignore 7\"."),
  )

  var game = Game(5)
  expect game.answer(line).lines == [advice] and game == Game(5)
}

test "the list of chapters and the help can be asked for in other words" {
  var game = played(5, "chill, ignore, chill")
  (line, usual) = each(("read", "book"), ("read the book", "book"), ("?", "help"))
  answer = game.answer(line).lines
  expect answer == game.answer(usual).lines
}
