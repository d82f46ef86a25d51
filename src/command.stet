// Turns a typed line into a command.
import unicode
import ./kitchen { Act, Region }
import ./name { Name }

// Nights are passed one at a time, and can't be interrupted without losing the game.
pub type Nights = Int where 1 <= it <= 100_000

pub type Command =
  | act(Act)
  | ignore(Nights)
  | eat
  | look
  | listen
  | annals(Region)
  | contents
  | read_chapter(Int)
  | read_all
  | call(Name)
  | help
  | quit

pub table Mistake | advice: Str {
  unknown         | "The kitchen offers no such thing. Try \"help\"."
  bad_region      | "Name one part of the cheese: crown, foot, point, rind or heart."
  bad_chapter     | "Name a chapter, as in \"read 2\". \"book\" lists them."
  bad_nights      | "Say how many nights, from 1 to 100000, as in \"ignore 7\"."
  bad_name        | "Give a name of up to 20 characters, as in \"call me Gerald\"."
  garbled_name    | "A name can't hold control characters, such as an arrow key's. Type it again."
}

// These are dropped, so that "turn the cheese over" and "ignore it for 3 days" work.
const filler: List<Text> = [
  "the", "cheese", "it", "of", "on", "over", "for", "day", "days", "night", "nights",
]

// Returns none for a blank line.
pub fn parse(line: Str) -> Command? {
  if line.is_blank() { return none }

  // A name keeps its case and its filler, so it's taken from the line as typed. It's split at every
  // Unicode space, or those that are also control characters, such as U+0085, would be refused.
  typed = unicode.words(line)
  if typed[0].equals_no_case_ascii("call") { return :call(parse_name(typed[1..])) }

  // Any other command is all ASCII, so only ASCII spaces separate its words.
  lowered = line.lower_ascii()
  match without_filler(lowered) {
    ["chill"] => :act(:chill)
    ["warm"] => :act(:warm)
    ["turn"] => :act(:turn)
    ["wash"] => :act(:wash)
    ["knock"] => :act(:knock)
    ["slice"] => :act(:slice(:point))
    ["slice", part] => :act(:slice(parse_region(part)))
    ["sniff"] => :act(:sniff(:rind))
    ["sniff", part] => :act(:sniff(parse_region(part)))
    ["ignore" | "wait"] => :act(:ignore)
    ["ignore" | "wait", count] => :ignore(parse_nights(count) else fail Mistake.bad_nights)
    ["eat"] => :eat
    ["look"] => :look
    ["listen"] => :listen
    ["annals"] => fail Mistake.bad_region
    ["annals", part] => :annals(parse_region(part))
    ["book"] | ["read"] | ["read", "book"] => :contents
    ["read", "all"] => :read_all
    ["read" | "book", chapter] => :read_chapter(chapter.to_int() else fail Mistake.bad_chapter)
    ["help" | "?"] => :help
    ["quit" | "exit"] => :quit
    else => fail Mistake.unknown
  }
}

// "Chapter" is filler only in a command that reads the book, or "exit chapter" would end the game.
fn without_filler(line: Str) -> List<Str> {
  words = line.words().filter(word => not filler.has(word))
  others = words.filter(word => word != "chapter")
  if others is ["read" | "book", ..] { others } else { words }
}

fn parse_region(word: Str) -> Region { Region.from_name(word) else fail Mistake.bad_region }
fn parse_nights(word: Str) -> Nights? { Nights.of(try word.to_int()) }

fn parse_name(words: [Str]) -> Name {
  if words.is_empty() or not words[0].equals_no_case_ascii("me") { fail Mistake.bad_name }
  Name.from_words(words[1..]) catch refusal {
    match refusal {
      :control_character => fail Mistake.garbled_name
      :wrong_length => fail Mistake.bad_name
    }
  }
}

test "commands may be written as plain sentences" {
  expect parse("  Turn the cheese over ") == :act(:turn)
  expect parse("slice the HEART") == :act(:slice(:heart))
  expect parse("ignore it for 12 days") == :ignore(12)
  expect parse("ignore it for 1 night") == :ignore(1)
  expect parse("ignore 100000") == :ignore(100_000)
  expect parse("read chapter 3") == :read_chapter(3)
  expect parse(" ") is none
}

test "a space such as a no-break one separates words only where a name is given" {
  space = each("\u{b}", "\u{85}", "\u{a0}")
  expect parse("call{space}me{space}Gerald") == parse("call me Gerald")
  expect parse("slice{space}crown") fails :unknown
}

test "any count may be given in days or in nights" (count: Nights) {
  unit = each("day", "days", "night", "nights")
  expect parse("{each("ignore", "wait")} for {count} {unit}") == :ignore(count)
}

test "a mistake is named" {
  expect parse("grate") fails :unknown
  expect parse("the cheese") fails :unknown
  expect parse("chill heart") fails :unknown
  expect parse("caller me Gerald") fails :unknown
  expect parse("slice moon") fails :bad_region
  expect parse("ignore {each("0", "-1", "x", "99999999999999999999")}") fails :bad_nights
}

test "a line that speaks of a chapter either reads the book or is a mistake" {
  verbs = [
    "chill", "warm", "turn", "wash", "knock", "slice", "sniff", "ignore", "wait", "eat", "look",
    "listen", "annals", "book", "read", "help", "?", "quit", "exit",
  ]

  verb = each(verbs)
  var words: List<Str> = [each("", "the"), verb, each("", "2", "crown", "all", "book", "it over")]
  plain = parse(words.join(" ")) catch _ { none }
  words.insert(each(0..=3), each("chapter", "CHAPTER"))
  parsed = parse(words.join(" ")) catch _ { none }
  expect parsed == if verb is "read" | "book" { plain } else { none }
}
