// What the worms call the player. Their wordings are all written for the Hand.
import unicode
import ./page { capitalized }

const max_characters = 20

pub type Name { given: Text? }

pub fn Name.the_hand() -> Name { Name { given: none } }

// Returns none if the words are blank, or too long for a name.
pub fn Name.from_words(words: [Str]) -> Name? {
  typed = words.join(" ")
  if typed.is_blank() or unicode.grapheme_count(typed) > max_characters { return none }
  if typed.equals_no_case_ascii("the Hand") { return Name.the_hand() }
  Name { given: capitalized(typed) }
}

// The name goes in last, so that a "Hand" of its own is left alone.
pub fn Name.put_in(self, take wording: Text) -> Text {
  given = @given else return wording
  wording.replace("The Hand", "Hand").replace("the Hand", "Hand").replace("Hand", given)
}
