// Checks the spec's rules from the player's chair. The auditor sees only printed lines, keeps its
// own diary of each region, and calls none of the game's logic. printed.tests reads the lines, and
// audit_model.tests says what the rules make of them. audit_verses.tests checks each verse, and
// audit_records.tests the annals and the book. This file plays the games, and checks the rest.
import random
import ./audit_model { Challenge, Model, Side, title_of }
import ./audit_records
import ./audit_verses { check_speech, check_verse }
import ./game { Game }
import ./player { Move, habits }
import ./printed {
  Entry, answered_in, felt_in, flowed, gerunds, is_verse, outcomes_in, passages, past_tense,
  read_region_line, read_verse, read_wish, regions, regions_named, school_names, signs,
}

const remarks: List<Text> = [
  "Fulfillment", "Explanation", "Difficulty", "Gloss", "Retrospect", "Wonder", "Chronicle",
]

const surprises: List<Text> = [
  "There is an outside",
  "We withdraw",
  "Nothing has ever happened",
  "on the very day",
  "what an event is like",
]

type Auditor {
  game: Game,
  model: Model = Model {},
  doing: Map<Text, Text> = Map(),    // each region's conduct today
  prayers: Map<Text, Text> = Map(),  // and its prayer
  outcomes: List<Text> = [],         // of all the ordeals, as the narrator told them
}

fn Auditor.new(seed: u64) -> Auditor {
  var auditor = Auditor { game: Game(seed) }
  auditor.hear(auditor.game.answer("listen").lines)
  auditor
}

fn Auditor.play(edit self, move: Move) {
  due = @model.due_today()
  summoned = @model.summoned()
  lines = @game.answer(move.line).lines
  reach = felt_in(lines)
  for region in regions {
    sign = if reach.contains(region) { move.sign } else { "Stillness" }
    @model.diaries.get_or_insert(region, []).push(Entry { conduct: @doing[region], sign })
  }

  @check_answers(lines)
  @model.hold_ordeals(summoned)
  @check_outcomes(lines, due, summoned)
  before = copy @model.believed
  @hear(lines)
  expect @model.owed.is_empty()
  if not summoned.is_empty() {
    for verse in passages(lines).filter_map(passage => read_verse(passage)) {
      expect not remarks.has(verse.heading)
    }
  }

  @check_nobody_missed_a_doctrine(before)
  @check_notices(lines)
  @check_attendance(lines)
  @hear(@game.answer("listen").lines)
}

// "ignore N" hides the days between, so the auditor watches those in a copy of the game, a night at
// a time. It then carries on with the game that skipped them.
fn Auditor.neglect(edit self, nights: Int) {
  var skipped = copy @game
  said = passages(skipped.answer("ignore {nights}").lines)
  known = @model.verses.size
  told = @outcomes.size
  for _ in 0..nights { @play(:ignore) }

  expect outcomes_in(said) == @outcomes[told..]
  written = @model.verses.values()[known..].map(verse => verse.text)
  shown = if nights == 1 { written[..] } else { written.last_items(4) }
  expect said.filter(passage => is_verse(passage)) == shown
  expect flowed(said).cut_text("They write ").1?.cut(' ').0
    == if shown.size < written.size { some("{written.size}") } else { none }
  expect flowed(said).ends_with(flowed(@game.answer("look").lines))
  @game = skipped
}

// Checks each prayer and verse among the lines, and takes note of it.
fn Auditor.hear(edit self, lines: [Text]) {
  said = passages(lines)
  for index, passage in said {
    if read_region_line(passage) is some(line) {
      check_speech(@model, line.region, passage)
      @doing[line.region] = line.conduct
      if line.prayer is some(prayer) { @prayers[line.region] = prayer }
    } else if read_verse(passage) is some(verse) {
      check_verse(@model, verse, read_verse(said[index + 1]))
      @model.heed(verse)
    }
  }
}

// The narrator lists just the regions that have got what this morning's words asked for.
fn Auditor.check_answers(self, lines: [Text]) {
  expect regions_named(answered_in(lines)) == regions.filter(region => @is_answered(region))
}

fn Auditor.is_answered(self, region: Text) -> Bool {
  prayer = @prayers[region]
  tonight = @model.diaries[region].last() else panic("no night has passed")

  // Those who repent don't name the sign that they dread.
  has_come = prayer.contains(tonight.sign)
    or (prayer.contains("We repent") and @model.believed.has((region, tonight)))

  match read_wish(prayer) {
    some(:its_sign) => has_come
    some(:not_its_sign) => not has_come
    some(:any_act) => tonight.sign != "Stillness"
    none => false
  }
}

// The narrator has a sentence for each ordeal that was due, on who felt its sign and what came of
// it.
fn Auditor.check_outcomes(
  edit self,
  lines: [Text],
  due: [Challenge],
  summoned: Map<Text, Challenge>,
) {
  told = outcomes_in(lines)
  expect told.size == due.size
  for index, challenge in due {
    about = challenge.about
    expect told[index].starts_with("{@model.today() - 1} asks whether {title_of(about)}: ")
    present = regions.filter(region => summoned.get(region) == challenge)
    (yes, no) =
      told[index].cut_text(if told[index].contains("doesn't") { "doesn't" } else { "but not" })
    expect regions_named(yes) == present.filter(region => @model.believed.has((region, about)))
    expect regions_named(no else "")
      == present.filter(region => not @model.believed.has((region, about)))
    expect told[index].ends_with("abandoned") == not @model.is_believed(about)
    expect told[index].ends_with("healed")
      == (@model.is_believed(about) and @model.dissenters(about).is_empty())
  }

  @outcomes += told
}

// A region takes up one doctrine in a night, unless none is open to it. `before` is what was
// believed after any ordeals. What others took up tonight may have come too late for it.
fn Auditor.check_nobody_missed_a_doctrine(self, before: Set<Side>) {
  for region in regions {
    taken_up = @model.believed.difference(before).count(belief => belief.0 == region)
    expect taken_up == 1
      or (taken_up == 0 and @model.open_to(region, @model.believed.intersection(before)).is_empty())
  }
}

// The morning gives each schism's next ordeal, with its doctrine and its sides, and no other.
fn Auditor.check_notices(self, lines: [Text]) {
  notices = passages(lines).filter(passage => passage.starts_with("Ordeal "))
  expect notices.size == @model.schools.size and notices.size == @model.challenges.size
  for index, challenge in @model.challenges {
    about = challenge.about
    day = @model.next_ordeal(challenge)
    tonight = if day == @model.today() { " (tonight)" } else { "" }
    expect notices[index].starts_with("Ordeal on day {day}{tonight}: whether {title_of(about)}. ")
    (kept, some(denied)) = notices[index].cut_text(", and the ") else panic("expected two sides")
    expect regions_named(kept) == @model.believers(about)
    expect regions_named(denied) == @model.dissenters(about)
    expect school_names(notices[index]) == @model.schools[about]
  }
}

// Just those who are summoned do an ordeal's conduct for its sake, and each school there is quoted.
fn Auditor.check_attendance(self, lines: [Text]) {
  summoned = @model.summoned()
  var present = Set<(Entry, Bool)>(), quoted = Set<(Entry, Bool)>(), prayers = 0
  for line in passages(lines).filter_map(passage => read_region_line(passage)) {
    region = line.region
    if line.prayer is not none { prayers += 1 }
    expect line.text.contains(", for the ordeal of ") == summoned.has(region)
    about = summoned.get(region)?.about else continue
    expect @doing[region] == about.conduct
    school = (about, @model.believed.has((region, about)))
    present.add(school)
    if line.prayer is not none { quoted.add(school) }
  }

  expect quoted == present and prayers == max(present.size, 2)
}

fn Auditor.check_records(edit self) { audit_records.check_records(edit @game, @model) }

// Each region has its last words, which name no sign and no conduct but its own. Only those who've
// never felt a thing are surprised that anything can happen.
fn Auditor.eat(edit self) {
  said = passages(@game.answer("eat").lines)
  spoken = said.filter(passage => passage.contains("\""))
  expect spoken.size == regions.size
  for index, region in regions {
    words = spoken[index]
    expect words.starts_with("{region} \"") and signs.all(sign => not words.contains(sign))
    for gerund in gerunds {
      if words.contains(gerund) { expect past_tense(gerund) == @doing[region] }
    }

    is_untouched = @model.diaries[region].all(entry => entry.sign == "Stillness")
    expect surprises.any(surprise => words.contains(surprise)) == is_untouched
  }

  expect flowed(said).contains(" and {@model.verses.size.with_noun("verse")} ")
}

test "any game keeps the rules" (seed: u64, moves: List<Move>) {
  var auditor = Auditor(seed)
  for move in moves { auditor.play(move) }
  auditor.check_records()
  auditor.eat()
}

type Neglect = Int where 1 <= it <= 40

test "ignoring the cheese for many nights keeps the rules" (
  seed: u64,
  moves: List<Move>,
  nights: Neglect,
) {
  var auditor = Auditor(seed)
  for move in moves { auditor.play(move) }
  auditor.neglect(nights)
  auditor.check_records()
  auditor.eat()
}

test "long games keep the rules, and reach every kind of verse" {
  set_time_limit(120s)
  var headings = Set<Text>()
  for seed in 0..8 {
    var auditor = Auditor(u64(seed)), dice = random.new(seed)
    for _ in 0..6 {
      for move in habits(edit dice, Move.all, 30) { auditor.play(move) }
      auditor.check_records()
    }

    auditor.neglect([1, 2, 3, 4, 5, 10, 20, 40][seed])
    auditor.check_records()
    auditor.eat()

    for _, verse in auditor.model.verses { headings.add(verse.heading) }
  }

  expect headings.size == 23
}
