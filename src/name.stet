// What the worms call the player. Their wordings are all written for the Hand.
import unicode
import ./page { capitalized }

const max_characters = 20

// A verse keeps its name for good, and sends it to the terminal at every reading.
type Printable = Text where not has_control_character(it)

pub type Name { given: Printable? }

pub type NameError = control_character | wrong_length

pub fn Name.the_hand() -> Name { Name { given: none } }

pub fn Name.from_words(words: [Str]) -> Name {
  typed = words.join(" ")

  // This refusal comes first, even if the name is too long as well. An arrow key's codes count
  // toward the length, so a name that looks short enough would get advice that made no sense.
  given = Printable.of(capitalized(typed)) else fail NameError.control_character
  if typed.is_blank() or unicode.grapheme_count(typed) > max_characters {
    fail NameError.wrong_length
  }

  if typed.equals_no_case_ascii("the Hand") { return Name.the_hand() }
  Name { given }
}

// The name goes in last, so that a "Hand" of its own is left alone.
pub fn Name.put_in(self, take wording: Text) -> Text {
  given = @given else return wording
  wording.replace("The Hand", "Hand").replace("the Hand", "Hand").replace("Hand", given)
}

fn has_control_character(text: Str) -> Bool {
  text.chars.any(character => character is '\u{0}'..='\u{1f}' | '\u{7f}'..='\u{9f}')
}
