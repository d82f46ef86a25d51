// The player's name: what one may be, how it's given, and where the worms then use it.
import ./game { Game }
import ./player { played, say, two_schisms }

fn named(typed: Str) -> Name { Name.from_words([typed]) }

const wording = "The Hand is the Hand, O Hand, or some Hand."

test "a name replaces the Hand with its article, and otherwise just the word" {
  expect named("Gerald").put_in(wording) == "Gerald is Gerald, O Gerald, or some Gerald."
  expect named(each("the Hand", "THE HAND", "the hand")).put_in(wording) == wording
}

test "a name may have a Hand of its own" {
  name = each("Hand", "Handel", "The Hand of Fate", "Not the Hand")
  expect named(name).put_in(wording) == "{name} is {name}, O {name}, or some {name}."
}

test "only a first letter from a to z becomes a capital" {
  (typed, printed) = each(("aB c", "AB c"), ("zoë", "Zoë"), ("élodie", "élodie"), ("3po", "3po"))
  expect named(typed).put_in("Hand") == printed
}

test "a name has 1 to 20 characters, however they are encoded" {
  character = each("x", "ë", "e\u{308}", "虫", "🧀")
  count = each(0, 1, 20, 21)
  typed = character.repeat(count)
  if 1 <= count <= 20 {
    expect named(typed) succeeds
  } else {
    expect named(typed) fails :wrong_length
  }
}

test "just the control characters are refused" {
  code = each(0..=255)
  typed = "A{Char(u8(code))}b"
  if code <= 0x1f or 0x7f <= code <= 0x9f {
    expect named(typed) fails :control_character
  } else {
    expect named(typed).put_in("Hand") == typed
  }
}

test "giving a name prints one line, and takes no time" {
  var game = Game(5)
  morning = game.answer("look").lines
  expect game.answer("call me gerald").lines == ["The worms will call you Gerald."]
  expect game.answer("look").lines == morning and morning[0] == "Day 1"
  expect say(edit game, "book").contains("still blank")
}

test "a name is the rest of the line, with no word dropped" {
  var game = Game(1)
  (line, name) = each(
    ("  CALL ME   the   night  cheese ", "The night cheese"),
    ("call me McTavish", "McTavish"),
    ("call me Zoë of the Back Room", "Zoë of the Back Room"),
    ("Call\tMe  Zoë  of  the  Back \t Room\u{a0}", "Zoë of the Back Room"),
    ("call me me", "Me"),
    ("call me THE   hand", "the Hand"),
  )

  expect game.answer(line).lines == ["The worms will call you {name}."]
}

test "a name may have white space, accents and joined emoji" {
  var game = Game(5)
  space = each("\t", "\u{b}", "\u{c}", "\r", "\u{85}")
  name = each("Marge", "Zoë", "👩\u{200d}🍳", "\u{200f}Marge")
  expect game.answer("call me Aunt{space}{name}").lines == ["The worms will call you Aunt {name}."]
}

test "a missing or long name gets advice, and the name stays" {
  var game = played(1, "call me Gerald")
  line = each(
    "call me Zoë of the Back Rooms",
    "call me",
    "call me \u{200b}",
    "call",
    "call Gerald",
    "call meGerald",
  )

  expect game.answer(line).lines
    == ["Give a name of up to 20 characters, as in \"call me Gerald\"."]
  expect game == played(1, "call me Gerald") and game != Game(1)
}

test "a name with a control character is refused, however long it is" {
  var game = played(5, "call me Marge")
  name = each("Ger\u{1b}[Dald", "\u{1}", "Ger\u{7f}ald", "Ger\u{9b}ald", "{"x".repeat(30)}\u{1b}")
  expect game.answer("call me {name}").lines
    == ["A name can't hold control characters, such as an arrow key's. Type it again."]
  expect game == played(5, "call me Marge")
    and say(edit game, "chill").contains("some Marge did it")
}

test "prayers take up each new name at once" {
  var game = played(5, "chill, ignore, chill, call me Aunt Marge")
  morning = say(edit game, "look")
  expect morning.starts_with("Day 4 ") and morning.contains("Why the Cold, O Aunt Marge?")
  _ = say(edit game, "call me Zoë")
  expect say(edit game, "listen").contains("Why the Cold, O Zoë?")
  expect say(edit game, "call me THE HAND") == "The worms will call you the Hand."
  expect say(edit game, "look").contains("Why the Cold, O Hand?")
}

test "last words use the name" {
  var game = played(5, "call me Gerald, chill, ignore, chill")
  expect say(edit game, "eat")
    .contains("Crown \"We are being taken into Gerald itself. We must have done very well.\"")
}

test "the list of chapters gives a school's teaching with the present name" {
  var game = played(190, each("call me Gerald, {two_schisms}", "{two_schisms}, call me Gerald"))
  expect say(edit game, "book")
    .contains("teach that Gerald has excused us from the Overturning, as we are now perfect")
}

test "new scripture uses the name" {
  var game = played(5, "call me Gerald")
  expect say(edit game, "chill").contains("This was the Cold, and some Gerald did it.")
  _ = say(edit game, "ignore")

  revelation = "Gerald thinks of nothing but us, and it is disappointed."
  night = say(edit game, "chill")
  expect night.contains("Cold. {revelation}")
    and say(edit game, "read 2").contains("Cold. {revelation}")
  expect night.contains("\"Why the Cold, O Gerald? Was it something we ate?\"")
}

test "a verse quotes a school's teaching with the name that it was written with" {
  var game = played(190, "call me Gerald, {two_schisms.trim_suffix(", turn, ignore")}")
  teaching = "who know that Gerald has excused us from the Overturning"
  night = say(edit game, "turn")
  expect night.contains("of the Crown, day 14.") and night.contains(teaching)
  expect say(edit game, "book").contains("teach that Gerald has excused us")

  _ = say(edit game, "call me Zoë")
  expect say(edit game, "read all").contains(teaching)
  expect say(edit game, "book").contains("teach that Zoë has excused us")
}

test "a new name doesn't rewrite old scripture" {
  var game = played(5, "chill, call me Gerald, ignore, chill")
  book = say(edit game, "read all")
  expect book.contains("some Hand did it") and book.contains("Gerald thinks of nothing but us")
  _ = say(edit game, each("call me Zoë", "call me the Hand"))
  expect say(edit game, "read all") == book
}

test "a name that's taken back before it's used leaves no trace" {
  var game = played(5, "call me Gerald, call me the Hand"), plain = Game(5)
  for line in ["chill", "ignore", "chill", "read all", "eat"] {
    expect game.answer(line).lines == plain.answer(line).lines
  }
}
