// The auditor's checks on one verse. `model` is as it was before the verse, and none changes it.
import ./audit_model { Model, subject_of }
import ./printed { PrintedVerse, quotations, read_count, school_names, signs }

// Ways of saying that a doctrine is new to the speakers, or that they never wrote of it.
const novelties: List<Text> = ["ignoran", "So that is what", " new", "first", "never", "to write"]

// Checks a verse against all that came before it. `next` is the one printed right after it.
pub fn check_verse(model: Model, verse: PrintedVerse, next: PrintedVerse?) {
  check_speech(model, verse.region, verse.text)
  check_place(model, verse)
  check_report(model, verse)
  if not model.owed.is_empty() { return check_owed(model, verse) }

  belief = (verse.region, verse.count.about)
  match verse.heading {
    "Revelation" | "Conversion" | "Revival" => check_profession(model, verse)
    "Homecoming" => {
      check_profession(model, verse)
      check_school_names(model, verse)
    }
    "Misgiving" | "Recantation" => check_renunciation(model, verse)
    "Defection" | "Surrender" => {
      check_renunciation(model, verse)
      check_school_names(model, verse)
    }
    "Schism" => {
      check_renunciation(model, verse)
      check_schism(model, verse, next)
    }
    "Anathema" => check_anathema(model, verse, next)
    "Challenge" => check_challenge(model, verse)
    "Fulfillment" | "Explanation" | "Difficulty" | "Gloss" => expect model.believed.has(belief)
    "Retrospect" => expect not model.believed.has(belief)
    else => expect verse.heading is "Wonder" | "Chronicle"
  }
}

// Nobody names a sign that they haven't felt, or cites a count that differs from the diary.
pub fn check_speech(model: Model, region: Str, passage: Str) {
  diary = model.diaries[region]
  for sign in signs {
    if passage.contains(sign) { expect diary.any(entry => entry.sign == sign) }
  }

  count = read_count(passage) else return
  expect count.last == diary.size
  span = diary[count.first - 1..count.last]
  ours = span.filter(entry => entry.conduct == count.about.conduct)
  others = span.filter(entry => entry.conduct != count.about.conduct)
  expect (count.hits, count.trials) == (ours.count(entry => entry == count.about), ours.size)
  expect count.others == (others.count(entry => entry.sign == count.about.sign), others.size)
}

// A verse takes the next number in its subject's chapter, and a note is on an earlier verse there.
fn check_place(model: Model, verse: PrintedVerse) {
  about = subject_of(verse)
  index = model.chapter_index(about)
  earlier = model.citations_on(about)
  expect verse.citation == "{index + 1}:{earlier.size + 1}"
  expect (verse.heading == "Revelation") == (about is not none and earlier.is_empty())
  expect (verse.on is not none) == (about is not none and not earlier.is_empty())
  if verse.on is some(on) { expect earlier.has(on) }
}

// What a verse says of the earlier verses is so.
fn check_report(model: Model, verse: PrintedVerse) {
  on = verse.on else return
  about = verse.count.about
  for quoted in quotations(verse.text) { expect model.verses[on].text.contains(quoted) }
  if verse.text.contains("recant") and verse.heading != "Recantation" {
    expect model.citations_on(about)
      .any(citation => model.verses[citation].heading == "Recantation")
  }

  if verse.heading == "Conversion" and model.professed.has((verse.region, about)) {
    for novelty in novelties { expect not verse.text.contains(novelty) }
  }
}

// The verses of the ordeals come before any other, and are just those that are owed.
fn check_owed(model: Model, verse: PrintedVerse) {
  PrintedVerse { heading, count, .. } = verse
  expect model.owed.any(owed => owed.is_met_by(verse))
  if heading == "Return" { expect count.hits >= 2 }
  if heading == "Defeat" { expect count.hits == 0 and count.trials >= 1 }
  if heading != "Farewell" {
    expect not school_names(verse.text).is_empty()
    check_school_names(model, verse)
  }
}

// A region takes up the strongest doctrine that's open to it, under the heading that fits.
fn check_profession(model: Model, verse: PrintedVerse) {
  PrintedVerse { heading, region, count, .. } = verse
  expect count.hits >= 2 and not model.believed.has((region, count.about))
  open = model.open_to(region, model.believed)
  expect open.get(count.about) is some(strength) and strength == open.values().max()
  expect (heading == "Homecoming") == model.denied.has((region, count.about))
  expect (heading is "Conversion" | "Homecoming") == model.is_believed(count.about)
}

// A region gives up only what has failed it twice, under the heading that fits.
fn check_renunciation(model: Model, verse: PrintedVerse) {
  PrintedVerse { heading, region, count, .. } = verse
  expect model.believed.has((region, count.about)) and count.hits == 0 and count.trials >= 2
  expect (heading is "Defection" | "Surrender") == not model.dissenters(count.about).is_empty()
  expect (heading is "Recantation" | "Surrender") == (model.believers(count.about) == [region])
}

// New schools take names that are free, and a believer for whom the doctrine holds answers at once.
fn check_schism(model: Model, verse: PrintedVerse, next: PrintedVerse?) {
  about = verse.count.about
  expect model.schools.all((_, names) => not names.has_any(school_names(verse.text)))
  reply = next else panic("nobody answers the Schism")
  expect reply.heading == "Anathema"
  expect reply.region != verse.region and model.believed.has((reply.region, about))
  expect model.diaries[reply.region].last_where(entry => entry.conduct == about.conduct) == about
}

fn check_anathema(model: Model, verse: PrintedVerse, next: PrintedVerse?) {
  expect model.believed.has((verse.region, verse.count.about))
  expect next is some(reply) and reply.heading == "Challenge" and reply.on == verse.citation
  check_school_names(model, verse)
}

// A schism has one Challenge, by its founders.
fn check_challenge(model: Model, verse: PrintedVerse) {
  expect model.dissenters(verse.count.about) == [verse.region]
  expect model.challenges.all(challenge => challenge.about != verse.count.about)
  expect verse.text.contains(" ordeal on day {model.challenge_in(verse).first_day}, ")
  check_school_names(model, verse)
}

// Schools keep their names for as long as their schism lasts.
fn check_school_names(model: Model, verse: PrintedVerse) {
  expect model.schools[verse.count.about].has_all(school_names(verse.text))
}
