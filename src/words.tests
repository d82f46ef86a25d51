// Helpers for the tests of what worms say.
import ./kitchen { Sign }

// A sign shows in its name, and in the names of its rituals.
table traces(sign: Sign) -> (Str, Str) {
  :stillness   => ("Stillness", "Quiet ")
  :cold        => ("Cold", "Shivering ")
  :glow        => ("Glow", "Golden ")
  :overturning => ("Overturning", "Dizzy ")
  :brine       => ("Brine", "Salt ")
  :thunder     => ("Thunder", "Rumbling ")
  :blade       => ("Blade", "Thin ")
  :breath      => ("Breath", "Fragrant ")
}

// The words have no digit, and no trace of any sign but this one.
pub fn expect_only(known: Sign?, words: Str) {
  expect not words.bytes.any(byte => byte.is_digit())
  for sign in Sign.all {
    (name, ritual) = traces(sign)
    if sign != known {
      expect not words.contains(name) and not words.contains(ritual)
    }
  }
}
