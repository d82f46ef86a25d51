// Reads what the game prints, for the tests. It calls none of the game's code.

// The lines as one, with their breaks and indentation taken out.
pub fn flowed(lines: [Text]) -> Text { lines.join(" ").words().list().join(" ") }

// Joins each line with the deeply indented lines that continue it. Each has to fit the page.
pub fn passages(lines: [Text]) -> List<Text> {
  var groups = List<List<Text>>()
  for line in lines.filter(line => not line.is_blank()) {
    expect line.char_count() <= 78
    if not line.starts_with("      ") { groups.push([]) }
    groups[groups.size - 1].push(line)
  }

  groups.map(group => flowed(group))
}

// Each part of the text that's in quotation marks.
pub fn quotations(text: Str) -> List<Text> {
  parts = text.split('"').list()
  List.filled_by(parts.size / 2, index => "{parts[2 * index + 1]}")
}

// Where the narrator says that a prayer is answered, such as "the Crown and Foot", or else "".
pub fn answered_in(lines: [Text]) -> Text { sentence_after("A prayer is answered in ", lines) }

// The same for where the act is felt.
pub fn felt_in(lines: [Text]) -> Text { sentence_after("It is felt in ", lines) }

fn sentence_after(opening: Str, lines: [Text]) -> Text {
  flowed(lines).cut_text(opening).1?.cut('.').0 else ""
}
