import ./annals { Day }
import ./kitchen { Sign }

// Reads days written as "sing cold, feast glow".
fn annals_from(text: Str) -> Annals {
  var annals = Annals()
  for entry in text.split(',') {
    [conduct, sign] = entry.words().list() else panic("a day is two words")
    annals.record(Day {
      conduct: Conduct.from_name(conduct) else panic("no such conduct"),
      sign: Sign.from_name(sign) else panic("no such sign"),
    })
  }

  annals
}

fn found(days: Str, preached: [Doctrine] = []) -> Doctrine? {
  strongest(annals_from(days), [], preached)?.doctrine
}

const song_brings_cold = Doctrine { conduct: :sing, sign: :cold }

test "a tally counts hits, misses and the other days" {
  annals = annals_from("sing cold, sing cold, feast cold, sing glow, tunnel stillness")
  expect annals.tally(song_brings_cold, 1)
    == Tally { doctrine: song_brings_cold, from: 1, to: 5, trials: 2, hits: 1, other_hits: 1 }
}

test "twice is a doctrine, and once isn't" {
  expect found("sing cold, feast glow") is none
  expect found("sing cold, feast glow, sing cold") == song_brings_cold
}

test "what comes whatever they do is just weather" {
  expect found("sing cold, feast cold, sing cold, feast cold") is none
  expect found("sing cold, sing cold") is none
}

test "the stronger of two coincidences wins" {
  expect found("feast glow, feast glow, sing cold, sing cold, sing cold, tunnel glow")
    == song_brings_cold
}

test "a conduct or a sign that has a doctrine gets no second one" {
  annals = annals_from("sing cold, feast glow, sing cold")
  expect strongest(annals, [Doctrine { conduct: :sing, sign: :glow }], []) is none
  expect strongest(annals, [Doctrine { conduct: :feast, sign: :cold }], []) is none
  expect strongest(annals, [Doctrine { conduct: :feast, sign: :glow }], []) is not none
}

test "pilgrims lower the bar, but can't stand in for experience" {
  days = "sing glow, sing blade, sing cold, feast glow, sing cold"
  expect found(days) is none
  expect found(days, [song_brings_cold]) == song_brings_cold
  expect found("sing cold, feast glow", [song_brings_cold]) is none
}

test "a coincidence that has just failed isn't taken up" {
  expect found("sing cold, sing cold, feast glow, sing stillness") is none
}

test "the Stillness has to come three times" {
  expect found("sing stillness, sing stillness, feast glow") is none
  expect found("sing stillness, sing stillness, sing stillness, feast glow")?.sign == :stillness
}

test "the Stillness is no doctrine where it's usual" {
  expect found("{"sing stillness, ".repeat(3)}feast glow, tunnel stillness") is none
}

test "sages forget what is more than fourteen days old" {
  expect found("sing cold, {"feast stillness, ".repeat(12)}sing cold") == song_brings_cold
  expect found("sing cold, {"feast stillness, ".repeat(13)}sing cold")?.sign != :cold
}
