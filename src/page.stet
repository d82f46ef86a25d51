// Lays text out as whole lines for an 80-column terminal.
import unicode
import unicode/wrapping

const width = 78

pub type Page { pub readonly lines: List<Text> = [] }

pub fn Page.new() -> Page { Page {} }
pub fn Page.line(edit self, text: Str) { @lines.push(text) }
pub fn Page.gap(edit self) { @lines.push("") }

// Wraps the text, with `lead` before its first line and as many spaces before the others.
pub fn Page.paragraph(edit self, text: Str, lead: Str = "") {
  indent = " ".repeat(lead.size)
  is_ascii = text.is_ascii()  // Then a byte is a column, which is much quicker to measure.
  rows = wrapping.at_spaces(text, F64(width - lead.size), word => {
    F64(if is_ascii { word.size } else { unicode.display_width(word) })
  })

  for index, row in rows { @lines.push("{if index == 0 { lead } else { indent }}{row}") }
}

// Joins names as "a", "a and b" or "a, b and c".
pub fn listed(names: [Text]) -> Text {
  last = names.last() else return ""
  if names.size == 1 { last } else { "{names[..names.size - 1].join(", ")} and {last}" }
}

pub fn capitalized(text: Str) -> Text {
  first = text.first_bytes(1)
  "{first.upper_ascii()}{text[first.size..]}"
}

expect capitalized("the Cold") == "The Cold"
expect listed(["a"]) == "a"
expect listed(["a", "b", "c"]) == "a, b and c"

test "a long paragraph hangs from its lead" {
  var page = Page {}
  page.paragraph("{"a".repeat(70)} bb cc dd", lead: "1:1 ")
  expect page.lines == ["1:1 {"a".repeat(70)} bb", "    cc dd"]
}

test "a word is as wide as it looks" {
  word = each("Zoey", "Zoëy", "Zoe\u{308}y", "虫虫")
  var page = Page {}
  page.paragraph("{"a".repeat(73)} {word} {"b".repeat(74)} {word}")
  expect page.lines == ["{"a".repeat(73)} {word}", "b".repeat(74), word]
}
