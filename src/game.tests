// Which typed lines change the game, which are refused, and which end it.
import unicode
import ./player { Move, played, say }

// Lets the tests in other files look behind the printed lines.
pub fn world_of(game: Game) -> read World { game.world }

table Idle | line: Str {
  look     | "look"
  listen   | "listen"
  contents | "book"
  read_all | "read all"
  annals   | "annals rind"
  help     | "help"
  typo     | "chil"
  bad_part | "slice moon"
  blank    | ""
}

test "looking, reading and mistyping change nothing" (seed: u64, turns: List<(Idle, Move?)>) {
  var curious = Game(seed), brisk = Game(seed)
  for (idle, move) in turns {
    act = move?.line else "ignore 2"
    _ = say(edit curious, idle.line)
    expect say(edit curious, act) == say(edit brisk, act)
  }

  expect curious == brisk
}

test "the list of chapters and the help can be asked for in other words" {
  var game = played(5, "chill, ignore, chill")
  (line, usual) = each(("read", "book"), ("read the book", "book"), ("?", "help"))
  answer = game.answer(line).lines
  expect answer == game.answer(usual).lines
}

test "a chapter can be read or be a name, and other filler is dropped from any command" {
  var game = played(5, "chill, ignore, chill")
  expect say(edit game, each("read chapter 2", "book chapter 2")).starts_with("CHAPTER 2: ")
  expect say(edit game, "call me chapter") == "The worms will call you Chapter."
  expect say(edit game, "quit for the night") == "" and game.is_over
}

test "closing a chapter doesn't end the game or pass a night" {
  commands = "chill, ignore, chill, read 2"
  var game = played(5, commands)
  line = each("exit chapter", "quit the chapter", "ignore chapter 2", "turn the chapter")
  expect game.answer(line).lines == ["The kitchen offers no such thing. Try \"help\"."]
  expect game == played(5, commands) and say(edit game, "look").starts_with("Day 4 ")
}

test "a wrong part, chapter or count gets just its advice, and changes nothing" {
  on_parts = "Name one part of the cheese: crown, foot, point, rind or heart."
  on_chapters = "Name a chapter, as in \"read 2\". \"book\" lists them."
  (line, advice) = each(
    ("annals", on_parts),
    ("annals moon", on_parts),
    ("slice chapter", on_parts),
    ("read two", on_chapters),
    ("book all", on_chapters),
    ("ignore chapter", "Say how many nights, from 1 to 100000, as in \"ignore 7\"."),
  )

  var game = Game(5)
  expect game.answer(line).lines == [advice] and game == Game(5)
}

test "an endless neglect is refused, and the game goes on" {
  var game = Game(1)
  nights = each(100_001, 9_999_999_999, Int.max_value())
  expect say(edit game, "ignore {nights}").starts_with("Say how many nights") and game == Game(1)
}

// The keys are U+0000 to U+00FF, which take in every control character.
test "nothing that's typed makes the game print a control character" (keys: List<u8>) {
  typed = keys.first_items(20).map(key => "{Char(key)}").join("")
  for start in ["", "call ", "call me ", "read ", "ignore ", "slice ", "annals "] {
    var game = Game(5)
    for line in ["{start}{typed}", "chill", "listen", "book", "read all", "eat"] {
      printed = game.answer(line).lines.join("")
      expect printed.chars.all(character => unicode.category(character) != :control)
    }
  }
}

test "eating the cheese ends the game, with last words from every region" {
  var game = Game(1)
  _ = say(edit game, "turn")
  answer = say(edit game, "eat the cheese")
  expect game.is_over and answer.count("\"") == 2 * 5 and answer.contains("1 verse of theology")
  expect answer.contains("Heart \"Oh. There is an outside.\"")
}
