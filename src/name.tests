fn named(typed: Str) -> Name { Name.from_words([typed]) }

const wording = "The Hand is the Hand, O Hand, or some Hand."

test "a name replaces the Hand with its article, and otherwise just the word" {
  expect named("Gerald").put_in(wording) == "Gerald is Gerald, O Gerald, or some Gerald."
  expect named(each("the Hand", "THE HAND", "the hand")).put_in(wording) == wording
}

test "a name may have a Hand of its own" {
  name = each("Hand", "Handel", "The Hand of Fate", "Not the Hand")
  expect named(name).put_in(wording) == "{name} is {name}, O {name}, or some {name}."
}

test "only a first letter from a to z becomes a capital" {
  (typed, printed) = each(("aB c", "AB c"), ("zoë", "Zoë"), ("élodie", "élodie"), ("3po", "3po"))
  expect named(typed).put_in("Hand") == printed
}

test "a name has 1 to 20 characters, however they are encoded" {
  character = each("x", "ë", "e\u{308}", "虫", "🧀")
  count = each(0, 1, 20, 21)
  typed = character.repeat(count)
  if 1 <= count <= 20 { expect named(typed) succeeds } else { expect named(typed) fails :bad_name }
}

test "just the control characters are refused" {
  code = each(0..=255)
  typed = "A{Char(u8(code))}b"
  if code <= 0x1f or 0x7f <= code <= 0x9f {
    expect named(typed) fails :garbled_name
  } else {
    expect named(typed).put_in("Hand") == typed
  }
}
