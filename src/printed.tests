// Reads what the game prints, for the tests. It calls none of the game's code.

pub const regions: List<Text> = ["Crown", "Foot", "Point", "Rind", "Heart"]

pub const signs: List<Text> = [
  "Stillness", "Cold", "Glow", "Overturning", "Brine", "Thunder", "Blade", "Breath",
]

pub const gerunds: List<Text> = ["tunneling", "singing", "quarreling", "feasting"]

pub table past_tense(gerund: Str) -> Str {
  "tunneling"  => "tunneled"
  "singing"    => "sang"
  "quarreling" => "quarreled"
  "feasting"   => "feasted"
  else         => panic("no such conduct")
}

// A conduct in the past tense, and a sign. It stands for a region's day, or for a doctrine.
pub data Entry { conduct: Text, sign: Text }

// The lines as one, with their breaks and indentation taken out.
pub fn flowed(lines: [Text]) -> Text { lines.join(" ").words().list().join(" ") }

// Joins each line with the deeply indented lines that continue it. Each has to fit the page.
pub fn passages(lines: [Text]) -> List<Text> {
  var groups = List<List<Text>>()
  for line in lines.filter(line => not line.is_blank()) {
    expect line.char_count() <= 78
    if not line.starts_with("      ") { groups.push([]) }
    groups[groups.size - 1].push(line)
  }

  groups.map(group => flowed(group))
}

// Each part of the text that's in quotation marks.
pub fn quotations(text: Str) -> List<Text> {
  parts = text.split('"').list()
  List.filled_by(parts.size / 2, index => "{parts[2 * index + 1]}")
}

// Where the narrator says that a prayer is answered, such as "the Crown and Foot", or else "".
pub fn answered_in(lines: [Text]) -> Text { sentence_after("A prayer is answered in ", lines) }

// The same for where the act is felt.
pub fn felt_in(lines: [Text]) -> Text { sentence_after("It is felt in ", lines) }

fn sentence_after(opening: Str, lines: [Text]) -> Text {
  flowed(lines).cut_text(opening).1?.cut('.').0 else ""
}

// The narrator's sentence on each ordeal, from the number of its day.
pub fn outcomes_in(lines: [Text]) -> List<Text> {
  sentences = flowed(lines).split_text("The ordeal of day ")
  sentences[1..].map(rest => "{rest.cut('.').0}")
}

pub fn regions_named(text: Str) -> List<Text> { regions.filter(region => text.contains(region)) }

// Finds names such as "Strict Singers".
pub fn school_names(text: Str) -> Set<Text> {
  words = text.split_in(ascii_set(" ,.:?"))
  var names = Set<Text>()
  for index, word in words {
    if word is "Tunnelers" | "Singers" | "Quarrelers" | "Feasters" {
      names.add("{words[index - 1]} {word}")
    }
  }

  names
}

// A region's line on a morning, with its prayer if that's quoted.
pub data RegionLine { text: Text, region: Text, conduct: Text, prayer: Text? }

pub fn read_region_line(passage: Str) -> RegionLine? {
  [region, doing, ..] = passage.words().list() else return none
  if not (regions.has(region) and doing.contains("ing")) { return none }
  prayer = if quotations(passage) is [words] { some(words) } else { none }
  RegionLine { text: passage, region, conduct: past_tense(doing.trim_suffix(",")), prayer }
}

// How to tell, by its words, a prayer that asks for its sign.
const requests: List<Text> = [
  "Send us", ", please", "this night our", ", remember", "in all night", "ask again", "we are owed",
  "Where is", "asking questions", "our last prayer", "plenty of it", "rather be right", "Tonight,",
  "embarrass us", "a good time", "If so, send", "on purpose", "a theory", "once more",
  "draw conclusions",
]

// The same for one that asks to be spared it.
const pleas: List<Text> = [
  "Spare us", "pass from us", "be quick", "Look away", "ceremonial", "Forgive us", "Hold back",
  "Do not send", "Must we all", "We repent", "On no account", "away tonight", "Anything but",
  "withhold", "making a point", "leaving off",
]

pub type Wish = its_sign | not_its_sign | any_act

// What a prayer's words ask of tonight, if anything.
pub fn read_wish(prayer: Str) -> Wish? {
  if requests.any(words => prayer.contains(words)) { return :its_sign }
  if pleas.any(words => prayer.contains(words)) { return :not_its_sign }
  if prayer.contains("speak up") { :any_act } else { none }
}

pub data PrintedVerse {
  text: Text,
  citation: Text,
  heading: Text,
  on: Text?,  // the verse that it annotates
  region: Text,
  count: Count,
}

pub fn is_verse(passage: Str) -> Bool { passage[0].is_digit() and passage.cut(' ').0.contains(":") }

// Reads "2:5 Anathema, on 2:4. Ulm the Damp of the Crown, day 7.", and the count at its end.
pub fn read_verse(passage: Str) -> PrintedVerse? {
  if not is_verse(passage) { return none }
  words = passage.words().list()
  author = regions.first_where(region => passage.contains(" of the {region}, day "))
  is_note = words[2] == "on"
  heading = words[1].strip_suffix(if is_note { "," } else { "." })
  PrintedVerse {
    text: passage,
    citation: words[0],
    heading: heading else panic("no heading"),
    on: if is_note { words[3].trim_suffix(".") } else { none },
    region: author else panic("no author"),
    count: read_count(passage) else panic("every verse cites a count"),
  }
}

// What a printed count says, with `first` and `last` numbered from 1.
pub data Count { first: Int, last: Int, about: Entry, hits: Int, trials: Int, others: (Int, Int) }

// Reads "(Days 3-9: the Cold came 3 of 4 times we sang, 1 of 3 otherwise.)".
pub fn read_count(passage: Str) -> Count? {
  words = (try passage.cut_text("(Day").1).split_in(ascii_set(" :,.)")).filter(word => word != "")
  told = if words[0] == "s" { words[1..] } else { words[..] }
  (first, last) = told[0].cut('-')
  Count {
    first: number(first),
    last: number(last else first),
    about: Entry { conduct: told[9], sign: told[2] },
    hits: number(told[4]),
    trials: number(told[6]),
    others: if told.size > 10 { (number(told[10]), number(told[12])) } else { (0, 0) },
  }
}

fn number(word: Str) -> Int { word.to_int() else panic("not a number") }
