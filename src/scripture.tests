import ./name { Name }
import ./printed { flowed, quotations }
import ./schools { choose_titles }
import ./verse { Citation, Draft, Kind }
import ./words { expect_only }

const song_brings_cold = Doctrine { conduct: :sing, sign: :cold }

test "a count is cited with its days, numbered from 1" {
  tally = Tally { doctrine: song_brings_cold, from: 2, to: 9, trials: 4, hits: 3, other_hits: 1 }
  expect cited(tally) == "Days 3-9: the Cold came 3 of 4 times we sang, 1 of 3 otherwise."
  expect cited(Tally { ..tally, to: 3, trials: 1, hits: 1, other_hits: 0 })
    == "Day 3: the Cold came 1 of 1 time we sang."
}

test "a verse shows its place, its author, its words and its count" {
  evidence = Tally { doctrine: song_brings_cold, from: 0, to: 3, trials: 2, hits: 2, other_hits: 0 }
  on = Citation { chapter: 2, number: 1 }
  draft = Draft { kind: :conversion, region: :rind, evidence, on }
  var page = Page()
  show_verse(edit page, Verse {
    citation: Citation { ..on, number: 2 },
    sage: "Ulm",
    phrasing: 3,
    name: Name.the_hand(),
    draft,
  })

  expect page.lines == [
    "2:2   Conversion, on 2:1. Ulm of the Rind, day 3.",
    "      We were getting the Cold anyway. Our singing may as well have the",
    "      credit.",
    "      (Days 1-3: the Cold came 2 of 2 times we sang, 0 of 1 otherwise.)",
  ]
}

// Every kind of verse on the doctrine, in each of its wordings.
fn every_verse(doctrine: Doctrine, name: Name) -> List<Verse> {
  evidence = Tally { doctrine, from: 0, to: 3, trials: 2, hits: 2, other_hits: 0 }
  citation = Citation { chapter: 1, number: 1 }
  var verses = List<Verse>()
  for kind in Kind.all {
    for turn in 0..7 {  // There are seven heresies, and seven manners of keeping a ritual.
      draft = Draft { kind, region: :rind, evidence, schism: choose_titles(turn, []) }
      verses.push(Verse { citation, sage: "Ulm", phrasing: turn, name, draft })
    }
  }

  expect verses.all(verse => wordings(verse).size <= 7)
  verses
}

// The proofs are about a verse's sign and its tally, so the words mustn't add to either.
test "no wording of a verse has a number, or speaks of any sign but its own" {
  doctrine = Doctrine { conduct: each(Conduct.all), sign: each(Sign.all) }
  for verse in every_verse(doctrine, Name.the_hand()) {
    for words in wordings(verse) + [rubric_of(verse)] { expect_only(doctrine.sign, words) }
  }
}

// It's proved that a note is on a verse of its own doctrine, so this covers every note.
test "whatever a verse quotes is printed in every verse on its doctrine" {
  doctrine = Doctrine { conduct: each(Conduct.all), sign: each(Sign.all) }
  gerald = Name.from_words(["Gerald"])
  printed = [Name.the_hand(), gerald].flat_map(name => every_verse(doctrine, name)).map(verse => {
    var page = Page()
    show_verse(edit page, verse)
    flowed(page.lines)
  })

  for quoted in Set.of(printed.flat_map(text => quotations(text))) {
    for text in printed { expect text.contains(quoted) }
  }
}
