// Checks the spec's rules from the player's chair. The auditor sees only printed lines, keeps its
// own diary of each region, and calls none of the game's logic.
import random
import ./audit_model { Challenge, Model, Side, subject_of, title_of }
import ./game { Game }
import ./player { Move, habits }
import ./printed {
  Entry, PrintedVerse, answered_in, felt_in, flowed, gerunds, is_verse, outcomes_in, passages,
  past_tense, quotations, read_count, read_region_line, read_verse, regions, regions_named,
  school_names, signs,
}

const blank_book: Text = "The book is still blank. Give them something to write about."

const remarks: List<Text> = [
  "Fulfillment", "Explanation", "Difficulty", "Gloss", "Retrospect", "Wonder", "Chronicle",
]

const surprises: List<Text> = [
  "There is an outside",
  "We withdraw",
  "Nothing has ever happened",
  "on the very day",
  "what an event is like",
]

// Ways of saying that a doctrine is new to the speakers, or that they never wrote of it.
const novelties: List<Text> = ["ignoran", "So that is what", " new", "first", "never", "to write"]

// How to tell, by its words, a prayer that asks for its sign.
const requests: List<Text> = [
  "Send us", ", please", "this night our", ", remember", "in all night", "ask again", "we are owed",
  "Where is", "asking questions", "our last prayer", "plenty of it", "rather be right", "Tonight,",
  "embarrass us", "a good time", "If so, send", "on purpose", "a theory", "once more",
  "draw conclusions",
]

// The same for one that asks to be spared it.
const pleas: List<Text> = [
  "Spare us", "pass from us", "be quick", "Look away", "ceremonial", "Forgive us", "Hold back",
  "Do not send", "Must we all", "We repent", "On no account", "away tonight", "Anything but",
  "withhold", "making a point", "leaving off",
]

type Auditor {
  game: Game,
  model: Model = Model {},
  doing: Map<Text, Text> = Map(),    // each region's conduct today
  prayers: Map<Text, Text> = Map(),  // and its prayer
  outcomes: List<Text> = [],         // of all the ordeals, as the narrator told them
}

fn Auditor.new(seed: u64) -> Auditor {
  var auditor = Auditor { game: Game(seed) }
  auditor.hear(auditor.game.answer("listen").lines)
  auditor
}

fn Auditor.play(edit self, move: Move) {
  due = @model.due_today()
  summoned = @model.summoned()
  lines = @game.answer(move.line).lines
  reach = felt_in(lines)
  for region in regions {
    sign = if reach.contains(region) { move.sign } else { "Stillness" }
    @model.diaries.get_or_insert(region, []).push(Entry { conduct: @doing[region], sign })
  }

  @check_answers(lines)
  @model.hold_ordeals(summoned)
  @check_outcomes(lines, due, summoned)
  before = copy @model.believed
  @hear(lines)
  expect @model.owed.is_empty()
  if not summoned.is_empty() {
    for verse in passages(lines).filter_map(passage => read_verse(passage)) {
      expect not remarks.has(verse.heading)
    }
  }

  @check_nobody_missed_a_doctrine(before)
  @check_notices(lines)
  @check_attendance(lines)
  @hear(@game.answer("listen").lines)
}

// "ignore N" hides the days between, so the auditor watches those in a copy of the game, a night at
// a time. It then carries on with the game that skipped them.
fn Auditor.neglect(edit self, nights: Int) {
  var skipped = copy @game
  said = passages(skipped.answer("ignore {nights}").lines)
  known = @model.verses.size
  told = @outcomes.size
  for _ in 0..nights { @play(:ignore) }

  expect outcomes_in(said) == @outcomes[told..]
  written = @model.verses.values()[known..].map(verse => verse.text)
  shown = if nights == 1 { written[..] } else { written.last_items(4) }
  expect said.filter(passage => is_verse(passage)) == shown
  expect flowed(said).cut_text("They write ").1?.cut(' ').0
    == if shown.size < written.size { some("{written.size}") } else { none }
  expect flowed(said).ends_with(flowed(@game.answer("look").lines))
  @game = skipped
}

// The narrator lists just the regions that have got what this morning's words asked for.
fn Auditor.check_answers(self, lines: [Text]) {
  expect regions_named(answered_in(lines)) == regions.filter(region => @is_answered(region))
}

fn Auditor.is_answered(self, region: Text) -> Bool {
  prayer = @prayers[region]
  tonight = @model.diaries[region].last() else panic("no night has passed")

  // Those who repent don't name the sign that they dread.
  has_come = prayer.contains(tonight.sign)
    or (prayer.contains("We repent") and @model.believed.has((region, tonight)))

  if requests.any(words => prayer.contains(words)) { return has_come }
  if pleas.any(words => prayer.contains(words)) { return not has_come }
  prayer.contains("speak up") and tonight.sign != "Stillness"
}

// The narrator has a sentence for each ordeal that was due, on who felt its sign and what came of
// it.
fn Auditor.check_outcomes(
  edit self,
  lines: [Text],
  due: [Challenge],
  summoned: Map<Text, Challenge>,
) {
  told = outcomes_in(lines)
  expect told.size == due.size
  for index, challenge in due {
    about = challenge.about
    expect told[index].starts_with("{@model.today() - 1} asks whether {title_of(about)}: ")
    present = regions.filter(region => summoned.get(region) == challenge)
    (yes, no) =
      told[index].cut_text(if told[index].contains("doesn't") { "doesn't" } else { "but not" })
    expect regions_named(yes) == present.filter(region => @model.believed.has((region, about)))
    expect regions_named(no else "")
      == present.filter(region => not @model.believed.has((region, about)))
    expect told[index].ends_with("abandoned") == not @model.is_believed(about)
    expect told[index].ends_with("healed")
      == (@model.is_believed(about) and @model.dissenters(about).is_empty())
  }

  @outcomes += told
}

fn Auditor.hear(edit self, lines: [Text]) {
  said = passages(lines)
  for index, passage in said {
    if read_region_line(passage) is some(line) {
      @check_speech(line.region, passage)
      @doing[line.region] = line.conduct
      if line.prayer is some(prayer) { @prayers[line.region] = prayer }
    } else if read_verse(passage) is some(verse) {
      @check_speech(verse.region, passage)
      @check_verse(verse, read_verse(said[index + 1]))
      @model.heed(verse)
    }
  }
}

// Nobody names a sign that they haven't felt, or cites a count that differs from the diary.
fn Auditor.check_speech(self, region: Str, passage: Str) {
  diary = @model.diaries[region]
  for sign in signs {
    if passage.contains(sign) { expect diary.any(entry => entry.sign == sign) }
  }

  count = read_count(passage) else return
  expect count.last == diary.size
  span = diary[count.first - 1..count.last]
  ours = span.filter(entry => entry.conduct == count.about.conduct)
  others = span.filter(entry => entry.conduct != count.about.conduct)
  expect (count.hits, count.trials) == (ours.count(entry => entry == count.about), ours.size)
  expect count.others == (others.count(entry => entry.sign == count.about.sign), others.size)
}

// Checks a verse against all that came before it. `next` is the one printed right after it.
fn Auditor.check_verse(self, verse: PrintedVerse, next: PrintedVerse?) {
  @check_place(verse)
  @check_report(verse)
  if not @model.owed.is_empty() { return @check_owed(verse) }

  belief = (verse.region, verse.count.about)
  match verse.heading {
    "Revelation" | "Conversion" | "Revival" => @check_profession(verse)
    "Homecoming" => {
      @check_profession(verse)
      @check_school_names(verse)
    }
    "Misgiving" | "Recantation" => @check_renunciation(verse)
    "Defection" | "Surrender" => {
      @check_renunciation(verse)
      @check_school_names(verse)
    }
    "Schism" => {
      @check_renunciation(verse)
      @check_schism(verse, next)
    }
    "Anathema" => @check_anathema(verse, next)
    "Challenge" => @check_challenge(verse)
    "Fulfillment" | "Explanation" | "Difficulty" | "Gloss" => expect @model.believed.has(belief)
    "Retrospect" => expect not @model.believed.has(belief)
    else => expect verse.heading is "Wonder" | "Chronicle"
  }
}

// A verse takes the next number in its subject's chapter, and a note is on an earlier verse there.
fn Auditor.check_place(self, verse: PrintedVerse) {
  about = subject_of(verse)
  index = @model.chapter_index(about)
  earlier = @model.citations_on(about)
  expect verse.citation == "{index + 1}:{earlier.size + 1}"
  expect (verse.heading == "Revelation") == (about is not none and earlier.is_empty())
  expect (verse.on is not none) == (about is not none and not earlier.is_empty())
  if verse.on is some(on) { expect earlier.has(on) }
}

// What a verse says of the earlier verses is so.
fn Auditor.check_report(self, verse: PrintedVerse) {
  on = verse.on else return
  about = verse.count.about
  for quoted in quotations(verse.text) { expect @model.verses[on].text.contains(quoted) }
  if verse.text.contains("recant") and verse.heading != "Recantation" {
    expect @model.citations_on(about)
      .any(citation => @model.verses[citation].heading == "Recantation")
  }

  if verse.heading == "Conversion" and @model.professed.has((verse.region, about)) {
    for novelty in novelties { expect not verse.text.contains(novelty) }
  }
}

// The verses of the ordeals come before any other, and are just those that are owed.
fn Auditor.check_owed(self, verse: PrintedVerse) {
  PrintedVerse { heading, count, .. } = verse
  expect @model.owed.any(owed => owed.is_met_by(verse))
  if heading == "Return" { expect count.hits >= 2 }
  if heading == "Defeat" { expect count.hits == 0 and count.trials >= 1 }
  if heading != "Farewell" {
    expect not school_names(verse.text).is_empty()
    @check_school_names(verse)
  }
}

// A region takes up the strongest doctrine that's open to it, under the heading that fits.
fn Auditor.check_profession(self, verse: PrintedVerse) {
  PrintedVerse { heading, region, count, .. } = verse
  expect count.hits >= 2 and not @model.believed.has((region, count.about))
  open = @model.open_to(region, @model.believed)
  expect open.get(count.about) is some(strength) and strength == open.values().max()
  expect (heading == "Homecoming") == @model.denied.has((region, count.about))
  expect (heading is "Conversion" | "Homecoming") == @model.is_believed(count.about)
}

// A region gives up only what has failed it twice, under the heading that fits.
fn Auditor.check_renunciation(self, verse: PrintedVerse) {
  PrintedVerse { heading, region, count, .. } = verse
  expect @model.believed.has((region, count.about)) and count.hits == 0 and count.trials >= 2
  expect (heading is "Defection" | "Surrender") == not @model.dissenters(count.about).is_empty()
  expect (heading is "Recantation" | "Surrender") == (@model.believers(count.about) == [region])
}

// New schools take names that are free, and a believer for whom the doctrine holds answers at once.
fn Auditor.check_schism(self, verse: PrintedVerse, next: PrintedVerse?) {
  about = verse.count.about
  expect @model.schools.all((_, names) => not names.has_any(school_names(verse.text)))
  reply = next else panic("nobody answers the Schism")
  expect reply.heading == "Anathema"
  expect reply.region != verse.region and @model.believed.has((reply.region, about))
  expect @model.diaries[reply.region].last_where(entry => entry.conduct == about.conduct) == about
}

fn Auditor.check_anathema(self, verse: PrintedVerse, next: PrintedVerse?) {
  expect @model.believed.has((verse.region, verse.count.about))
  expect next is some(reply) and reply.heading == "Challenge" and reply.on == verse.citation
  @check_school_names(verse)
}

// A schism has one Challenge, by its founders.
fn Auditor.check_challenge(self, verse: PrintedVerse) {
  expect @model.dissenters(verse.count.about) == [verse.region]
  expect @model.challenges.all(challenge => challenge.about != verse.count.about)
  expect verse.text.contains(" ordeal on day {@model.challenge_in(verse).first_day}, ")
  @check_school_names(verse)
}

// Schools keep their names for as long as their schism lasts.
fn Auditor.check_school_names(self, verse: PrintedVerse) {
  expect @model.schools[verse.count.about].has_all(school_names(verse.text))
}

// The morning gives each schism's next ordeal, with its doctrine and its sides, and no other.
fn Auditor.check_notices(self, lines: [Text]) {
  notices = passages(lines).filter(passage => passage.starts_with("Ordeal "))
  expect notices.size == @model.schools.size and notices.size == @model.challenges.size
  for index, challenge in @model.challenges {
    about = challenge.about
    day = @model.next_ordeal(challenge)
    tonight = if day == @model.today() { " (tonight)" } else { "" }
    expect notices[index].starts_with("Ordeal on day {day}{tonight}: whether {title_of(about)}. ")
    (kept, some(denied)) = notices[index].cut_text(", and the ") else panic("expected two sides")
    expect regions_named(kept) == @model.believers(about)
    expect regions_named(denied) == @model.dissenters(about)
    expect school_names(notices[index]) == @model.schools[about]
  }
}

// Just those who are summoned do an ordeal's conduct for its sake, and each school there is quoted.
fn Auditor.check_attendance(self, lines: [Text]) {
  summoned = @model.summoned()
  var present = Set<(Entry, Bool)>(), quoted = Set<(Entry, Bool)>(), prayers = 0
  for line in passages(lines).filter_map(passage => read_region_line(passage)) {
    region = line.region
    if line.prayer is not none { prayers += 1 }
    expect line.text.contains(", for the ordeal of ") == summoned.has(region)
    about = summoned.get(region)?.about else continue
    expect @doing[region] == about.conduct
    school = (about, @model.believed.has((region, about)))
    present.add(school)
    if line.prayer is not none { quoted.add(school) }
  }

  expect quoted == present and prayers == max(present.size, 2)
}

fn Auditor.check_records(edit self) {
  @check_annals()
  @check_book()
  @check_believers()
}

// Each region's annals are its diary, line for line.
fn Auditor.check_annals(edit self) {
  for region, diary in @model.diaries {
    var expected: List<Text> = ["THE ANNALS OF THE {region.upper_ascii()}"]
    if diary.is_empty() { expected.push("  Nothing has happened yet.") }
    for index, entry in diary {
      expected.push("  Day {index + 1}: we {entry.conduct}. Then the {entry.sign}.")
    }

    expect @game.answer("annals {region}").lines == expected
  }
}

// A region takes up one doctrine in a night, unless none is open to it. `before` is what was
// believed after any ordeals. What others took up tonight may have come too late for it.
fn Auditor.check_nobody_missed_a_doctrine(self, before: Set<Side>) {
  for region in regions {
    taken_up = @model.believed.difference(before).count(belief => belief.0 == region)
    expect taken_up == 1
      or (taken_up == 0 and @model.open_to(region, @model.believed.intersection(before)).is_empty())
  }
}

// The book has every verse that was ever printed, word for word, and no other. Each is in its
// chapter, in the order written, above a list of just the verses that annotate it.
fn Auditor.check_book(edit self) {
  var expected = List<Text>()
  for index, chapter in @model.chapters {
    expected.push("CHAPTER {index + 1}: {chapter.title.upper_ascii()}")
    for citation in chapter.citations {
      notes = @model.notes.get(citation)
      margin = if notes is some(later) { " [Annotated in {later.join(", ")}.]" } else { "" }
      expected.push("{@model.verses[citation].text}{margin}")
    }
  }

  expect passages(@game.answer("read all").lines)
    == if @model.chapters.is_empty() { [blank_book] } else { expected }
}

// The list of chapters names as believers just those who have professed and not renounced, and as
// dissenters just those who have left for a school that still stands.
fn Auditor.check_believers(edit self) {
  listed = passages(@game.answer("book").lines)
  if @model.chapters.is_empty() {
    expect listed == [blank_book]
    return
  }

  expect listed.size == @model.chapters.size + 1
  for index, chapter in @model.chapters {
    size = chapter.citations.size.with_noun("verse")
    (title, some(standing)) =
      listed[index + 1].cut_text(" ({size})") else panic("wrong verse count")
    expect title.lower_ascii() == "{index + 1} {chapter.title.lower_ascii()}"
    about = chapter.about else continue

    (kept, denied) = standing.cut_text("Denied by")
    expect regions_named(kept) == @model.believers(about)
    expect regions_named(denied else "") == @model.dissenters(about)
    expect (standing == " Abandoned.") == not @model.is_believed(about)
    if @model.schools.get(about) is some(names) { expect school_names(standing) == names }
  }
}

// Each region has its last words, which name no sign and no conduct but its own. Only those who've
// never felt a thing are surprised that anything can happen.
fn Auditor.eat(edit self) {
  said = passages(@game.answer("eat").lines)
  spoken = said.filter(passage => passage.contains("\""))
  expect spoken.size == regions.size
  for index, region in regions {
    words = spoken[index]
    expect words.starts_with("{region} \"") and signs.all(sign => not words.contains(sign))
    for gerund in gerunds {
      if words.contains(gerund) { expect past_tense(gerund) == @doing[region] }
    }

    is_untouched = @model.diaries[region].all(entry => entry.sign == "Stillness")
    expect surprises.any(surprise => words.contains(surprise)) == is_untouched
  }

  expect flowed(said).contains(" and {@model.verses.size.with_noun("verse")} ")
}

test "any game keeps the rules" (seed: u64, moves: List<Move>) {
  var auditor = Auditor(seed)
  for move in moves { auditor.play(move) }
  auditor.check_records()
  auditor.eat()
}

type Neglect = Int where 1 <= it <= 40

test "ignoring the cheese for many nights keeps the rules" (
  seed: u64,
  moves: List<Move>,
  nights: Neglect,
) {
  var auditor = Auditor(seed)
  for move in moves { auditor.play(move) }
  auditor.neglect(nights)
  auditor.check_records()
  auditor.eat()
}

test "long games keep the rules, and reach every kind of verse" {
  set_time_limit(120s)
  var headings = Set<Text>()
  for seed in 0..8 {
    var auditor = Auditor(u64(seed)), dice = random.new(seed)
    for _ in 0..6 {
      for move in habits(edit dice, Move.all, 30) { auditor.play(move) }
      auditor.check_records()
    }

    auditor.neglect([1, 2, 3, 4, 5, 10, 20, 40][seed])
    auditor.check_records()
    auditor.eat()

    for _, verse in auditor.model.verses { headings.add(verse.heading) }
  }

  expect headings.size == 23
}
