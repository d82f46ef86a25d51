// Checks the spec's rules from the player's chair. The auditor sees only printed lines, keeps its
// own diary of each region, and calls none of the game's logic.
import random
import ./game { Game }
import ./player { Move, habits }
import ./printed {
  Entry, PrintedVerse, answered_in, felt_in, flowed, gerunds, is_verse, outcomes_in, passages,
  past_tense, quotations, read_count, read_region_line, read_verse, regions, regions_named,
  school_names, signs,
}

const blank_book: Text = "The book is still blank. Give them something to write about."

const remarks: List<Text> = [
  "Fulfillment", "Explanation", "Difficulty", "Gloss", "Retrospect", "Wonder", "Chronicle",
]

const surprises: List<Text> = [
  "There is an outside",
  "We withdraw",
  "Nothing has ever happened",
  "on the very day",
  "what an event is like",
]

// Ways of saying that a doctrine is new to the speakers, or that they never wrote of it.
const novelties: List<Text> = ["ignoran", "So that is what", " new", "first", "never", "to write"]

// How to tell, by its words, a prayer that asks for its sign.
const requests: List<Text> = [
  "Send us", ", please", "this night our", ", remember", "in all night", "ask again", "we are owed",
  "Where is", "asking questions", "our last prayer", "plenty of it", "rather be right", "Tonight,",
  "embarrass us", "a good time", "If so, send", "on purpose", "a theory", "once more",
  "draw conclusions",
]

// The same for one that asks to be spared it.
const pleas: List<Text> = [
  "Spare us", "pass from us", "be quick", "Look away", "ceremonial", "Forgive us", "Hold back",
  "Do not send", "Must we all", "We repent", "On no account", "away tonight", "Anything but",
  "withhold", "making a point", "leaving off",
]

data Chapter { about: Entry?, title: Text, citations: List<Text> = [] }

data Challenge { about: Entry, citation: Text, first_day: Int }

// A verdict or a Farewell, and the verse that it has to annotate.
data Owed { heading: Text, region: Text, about: Entry, on: Text }

fn Owed.is_met_by(self, verse: PrintedVerse) -> Bool {
  (@heading, @region, @about) == (verse.heading, verse.region, verse.count.about)
    and verse.on == @on
}

// A region, and a doctrine that it believes or denies.
type Side = (Text, Entry)

table verdict_heading(is_keeper: Bool, is_felt: Bool) -> Str {
  true  | true  => "Vindication"
  true  | false => "Defeat"
  false | true  => "Return"
  false | false => "Refutation"
}

type Auditor {
  game: Game,
  diaries: Map<Text, List<Entry>> = Map.of(regions, region => (region, List<Entry>())),
  doing: Map<Text, Text> = Map(),
  prayers: Map<Text, Text> = Map(),
  believed: Set<Side> = Set(),
  denied: Set<Side> = Set(),
  schools: Map<Entry, Set<Text>> = Map(),     // the two names, while a schism lasts
  revealed: Map<Entry, Int> = Map(),          // on which day
  challenges: List<Challenge> = [],           // of the schisms that last, in the order written
  owed: List<Owed> = [],                      // the verses that tonight's ordeals have yet to write
  returned: Set<Text> = Set(),                // tonight
  professed: Map<Side, (Int, Text)> = Map(),  // on which day, and in which verse
  outcomes: List<Text> = [],                  // as the narrator told them
  chapters: List<Chapter> = [],
  notes: Map<Text, List<Text>> = Map(),     // the verses that annotate each one
  verses: Map<Text, PrintedVerse> = Map(),  // as first printed, by citation
}

fn Auditor.new(seed: u64) -> Auditor {
  var auditor = Auditor { game: Game(seed) }
  auditor.hear(auditor.game.answer("listen").lines)
  auditor
}

fn Auditor.play(edit self, move: Move) {
  due = @due_today()
  summoned = @summoned()
  lines = @game.answer(move.line).lines
  reach = felt_in(lines)
  for region in regions {
    sign = if reach.contains(region) { move.sign } else { "Stillness" }
    @diaries.get_or_insert(region, []).push(Entry { conduct: @doing[region], sign })
  }

  @check_answers(lines)
  @hold_ordeals(summoned)
  @check_outcomes(lines, due, summoned)
  before = copy @believed
  @hear(lines)
  expect @owed.is_empty()
  if not summoned.is_empty() {
    for verse in passages(lines).filter_map(passage => read_verse(passage)) {
      expect not remarks.has(verse.heading)
    }
  }

  @check_nobody_missed_a_doctrine(before)
  @check_notices(lines)
  @check_attendance(lines)
  @hear(@game.answer("listen").lines)
}

// "ignore N" hides the days between, so the auditor watches those in a copy of the game, a night at
// a time. It then carries on with the game that skipped them.
fn Auditor.neglect(edit self, nights: Int) {
  var skipped = copy @game
  said = passages(skipped.answer("ignore {nights}").lines)
  known = @verses.size
  told = @outcomes.size
  for _ in 0..nights { @play(:ignore) }

  expect outcomes_in(said) == @outcomes[told..]
  written = @verses.values()[known..].map(verse => verse.text)
  shown = if nights == 1 { written[..] } else { written.last_items(4) }
  expect said.filter(passage => is_verse(passage)) == shown
  expect flowed(said).cut_text("They write ").1?.cut(' ').0
    == if shown.size < written.size { some("{written.size}") } else { none }
  expect flowed(said).ends_with(flowed(@game.answer("look").lines))
  @game = skipped
}

// The narrator lists just the regions that have got what this morning's words asked for.
fn Auditor.check_answers(self, lines: [Text]) {
  expect regions_named(answered_in(lines)) == regions.filter(region => @is_answered(region))
}

fn Auditor.is_answered(self, region: Text) -> Bool {
  prayer = @prayers[region]
  tonight = @diaries[region].last() else panic("no night has passed")

  // Those who repent don't name the sign that they dread.
  has_come = prayer.contains(tonight.sign)
    or (prayer.contains("We repent") and @believed.has((region, tonight)))

  if requests.any(words => prayer.contains(words)) { return has_come }
  if pleas.any(words => prayer.contains(words)) { return not has_come }
  prayer.contains("speak up") and tonight.sign != "Stillness"
}

// A plain version of the night's ordeals, from NOTES.md. It changes all the beliefs at once, and
// lists the verses that have to say so.
fn Auditor.hold_ordeals(edit self, summoned: Map<Text, Challenge>) {
  @returned = Set()
  for region, challenge in summoned {
    about = challenge.about
    is_felt = @diaries[region].last() == about
    heading = verdict_heading(@believed.has((region, about)), is_felt)
    @owed.push(Owed { heading, region, about, on: challenge.citation })
    if heading != "Return" { continue }

    @returned.add(region)
    var held = @believed.filter(belief => belief.0 == region).map(belief => belief.1)
    held.sort_by(other => @professed[(region, other)].0)
    var dropped = held.filter(other => other.conduct == about.conduct or other.sign == about.sign)
    if dropped.is_empty() and held.size == 2 { dropped.push(held[0]) }
    for other in dropped {
      on = @professed[(region, other)].1
      @owed.push(Owed { heading: "Farewell", region, about: other, on })
    }
  }

  for verse in copy @owed {
    side = (verse.region, verse.about)
    match verse.heading {
      "Vindication" | "Return" => @believe(side)
      "Defeat" | "Refutation" => @deny(side)
      else => @leave(side)
    }
  }

  @forget_abandoned_doctrines()
}

// The narrator has a sentence for each ordeal that was due, on who felt its sign and what came of
// it.
fn Auditor.check_outcomes(
  edit self,
  lines: [Text],
  due: [Challenge],
  summoned: Map<Text, Challenge>,
) {
  told = outcomes_in(lines)
  expect told.size == due.size
  for index, challenge in due {
    about = challenge.about
    expect told[index].starts_with("{@today() - 1} asks whether {title_of(about)}: ")
    present = regions.filter(region => summoned.get(region) == challenge)
    (yes, no) =
      told[index].cut_text(if told[index].contains("doesn't") { "doesn't" } else { "but not" })
    expect regions_named(yes) == present.filter(region => @believed.has((region, about)))
    expect regions_named(no else "") == present.filter(region => not @believed.has((region, about)))
    expect told[index].ends_with("abandoned") == not @is_believed(about)
    expect told[index].ends_with("healed")
      == (@is_believed(about) and @dissenters(about).is_empty())
  }

  @outcomes += told
}

fn Auditor.hear(edit self, lines: [Text]) {
  said = passages(lines)
  for index, passage in said {
    if read_region_line(passage) is some(line) {
      @check_speech(line.region, passage)
      @doing[line.region] = line.conduct
      if line.prayer is some(prayer) { @prayers[line.region] = prayer }
    } else if read_verse(passage) is some(verse) {
      @check_speech(verse.region, passage)
      @check_verse(verse, read_verse(said[index + 1]))
      @heed(verse)
    }
  }
}

// Nobody names a sign that they haven't felt, or cites a count that differs from the diary.
fn Auditor.check_speech(self, region: Str, passage: Str) {
  diary = @diaries[region]
  for sign in signs {
    if passage.contains(sign) { expect diary.any(entry => entry.sign == sign) }
  }

  count = read_count(passage) else return
  expect count.last == diary.size
  span = diary[count.first - 1..count.last]
  ours = span.filter(entry => entry.conduct == count.about.conduct)
  others = span.filter(entry => entry.conduct != count.about.conduct)
  expect (count.hits, count.trials) == (ours.count(entry => entry == count.about), ours.size)
  expect count.others == (others.count(entry => entry.sign == count.about.sign), others.size)
}

// Checks a verse against all that came before it. `next` is the one printed right after it.
fn Auditor.check_verse(self, verse: PrintedVerse, next: PrintedVerse?) {
  @check_place(verse)
  @check_report(verse)
  if not @owed.is_empty() { return @check_owed(verse) }

  belief = (verse.region, verse.count.about)
  match verse.heading {
    "Revelation" | "Conversion" | "Revival" => @check_profession(verse)
    "Homecoming" => {
      @check_profession(verse)
      @check_school_names(verse)
    }
    "Misgiving" | "Recantation" => @check_renunciation(verse)
    "Defection" | "Surrender" => {
      @check_renunciation(verse)
      @check_school_names(verse)
    }
    "Schism" => {
      @check_renunciation(verse)
      @check_schism(verse, next)
    }
    "Anathema" => @check_anathema(verse, next)
    "Challenge" => @check_challenge(verse)
    "Fulfillment" | "Explanation" | "Difficulty" | "Gloss" => expect @believed.has(belief)
    "Retrospect" => expect not @believed.has(belief)
    else => expect verse.heading is "Wonder" | "Chronicle"
  }
}

// A verse takes the next number in its subject's chapter, and a note is on an earlier verse there.
fn Auditor.check_place(self, verse: PrintedVerse) {
  about = subject_of(verse)
  index = @chapter_index(about)
  earlier = @citations_on(about)
  expect verse.citation == "{index + 1}:{earlier.size + 1}"
  expect (verse.heading == "Revelation") == (about is not none and earlier.is_empty())
  expect (verse.on is not none) == (about is not none and not earlier.is_empty())
  if verse.on is some(on) { expect earlier.has(on) }
}

// What a verse says of the earlier verses is so.
fn Auditor.check_report(self, verse: PrintedVerse) {
  on = verse.on else return
  about = verse.count.about
  for quoted in quotations(verse.text) { expect @verses[on].text.contains(quoted) }
  if verse.text.contains("recant") and verse.heading != "Recantation" {
    expect @citations_on(about).any(citation => @verses[citation].heading == "Recantation")
  }

  if verse.heading == "Conversion" and @professed.has((verse.region, about)) {
    for novelty in novelties { expect not verse.text.contains(novelty) }
  }
}

// The verses of the ordeals come before any other, and are just those that are owed.
fn Auditor.check_owed(self, verse: PrintedVerse) {
  PrintedVerse { heading, count, .. } = verse
  expect @owed.any(owed => owed.is_met_by(verse))
  if heading == "Return" { expect count.hits >= 2 }
  if heading == "Defeat" { expect count.hits == 0 and count.trials >= 1 }
  if heading != "Farewell" {
    expect not school_names(verse.text).is_empty()
    @check_school_names(verse)
  }
}

// A region takes up the strongest doctrine that's open to it, under the heading that fits.
fn Auditor.check_profession(self, verse: PrintedVerse) {
  PrintedVerse { heading, region, count, .. } = verse
  expect count.hits >= 2 and not @believed.has((region, count.about))
  open = @open_to(region, @believed)
  expect open.get(count.about) is some(strength) and strength == open.values().max()
  expect (heading == "Homecoming") == @denied.has((region, count.about))
  expect (heading is "Conversion" | "Homecoming") == @is_believed(count.about)
}

// A region gives up only what has failed it twice, under the heading that fits.
fn Auditor.check_renunciation(self, verse: PrintedVerse) {
  PrintedVerse { heading, region, count, .. } = verse
  expect @believed.has((region, count.about)) and count.hits == 0 and count.trials >= 2
  expect (heading is "Defection" | "Surrender") == not @dissenters(count.about).is_empty()
  expect (heading is "Recantation" | "Surrender") == (@believers(count.about) == [region])
}

// New schools take names that are free, and a believer for whom the doctrine holds answers at once.
fn Auditor.check_schism(self, verse: PrintedVerse, next: PrintedVerse?) {
  about = verse.count.about
  expect @schools.all((_, names) => not names.has_any(school_names(verse.text)))
  reply = next else panic("nobody answers the Schism")
  expect reply.heading == "Anathema"
  expect reply.region != verse.region and @believed.has((reply.region, about))
  expect @diaries[reply.region].last_where(entry => entry.conduct == about.conduct) == about
}

fn Auditor.check_anathema(self, verse: PrintedVerse, next: PrintedVerse?) {
  expect @believed.has((verse.region, verse.count.about))
  expect next is some(reply) and reply.heading == "Challenge" and reply.on == verse.citation
  @check_school_names(verse)
}

// A schism has one Challenge, by its founders.
fn Auditor.check_challenge(self, verse: PrintedVerse) {
  expect @dissenters(verse.count.about) == [verse.region]
  expect @challenges.all(challenge => challenge.about != verse.count.about)
  expect verse.text.contains(" ordeal on day {@challenge_in(verse).first_day}, ")
  @check_school_names(verse)
}

// Schools keep their names for as long as their schism lasts.
fn Auditor.check_school_names(self, verse: PrintedVerse) {
  expect @schools[verse.count.about].has_all(school_names(verse.text))
}

// Adds the verse to the book, and changes the beliefs and the schools as it says.
fn Auditor.heed(edit self, verse: PrintedVerse) {
  @file(verse)
  about = verse.count.about
  side = (verse.region, about)
  match verse.heading {
    "Revelation" => {
      @revealed[about] = verse.count.last
      @profess(verse)
    }
    "Conversion" | "Revival" | "Homecoming" | "Return" => @profess(verse)
    "Misgiving" | "Recantation" | "Surrender" => @leave(side)
    "Schism" => {
      @schools[about] = school_names(verse.text)
      @deny(side)
    }
    "Defection" => @deny(side)
    "Challenge" => @challenges.push(@challenge_in(verse))
    else => {}  // `hold_ordeals` has already put Defeats and Farewells into effect.
  }

  @owed.retain(owed => not owed.is_met_by(verse))
  @forget_abandoned_doctrines()

  // The verdicts that are still owed may name the schools of a schism that has just ended.
  if @owed.is_empty() { @forget_ended_schisms() }
}

fn Auditor.profess(edit self, verse: PrintedVerse) {
  side = (verse.region, verse.count.about)
  @professed[side] = (verse.count.last, verse.citation)
  @believe(side)
}

fn Auditor.believe(edit self, side: Side) {
  @leave(side)
  @believed.add(side)
}

fn Auditor.deny(edit self, side: Side) {
  @leave(side)
  @denied.add(side)
}

fn Auditor.leave(edit self, side: Side) {
  _ = @believed.swap_remove(side)
  _ = @denied.swap_remove(side)
}

// Nobody goes on denying what nobody believes.
fn Auditor.forget_abandoned_doctrines(edit self) {
  alive = @believed.map(belief => belief.1)
  @denied.retain(denial => alive.has(denial.1))
}

// A Challenge is for the first ritual day at least two days later.
fn Auditor.challenge_in(self, verse: PrintedVerse) -> Challenge {
  var first_day = @revealed[verse.count.about] + 1
  while first_day < verse.count.last + 2 { first_day += 3 }
  Challenge { about: verse.count.about, citation: verse.citation, first_day }
}

fn Auditor.file(edit self, verse: PrintedVerse) {
  about = subject_of(verse)
  index = @chapter_index(about)
  if index == @chapters.size { @chapters.push(Chapter { about, title: title_of(about) }) }
  @chapters[index].citations.push(verse.citation)
  if verse.on is some(earlier) { @notes.get_or_insert(earlier, []).push(verse.citation) }
  @verses[verse.citation] = verse
}

// A new subject's chapter comes last.
fn Auditor.chapter_index(self, about: Entry?) -> Size {
  @chapters.find_where(chapter => chapter.about == about) else @chapters.size
}

fn Auditor.citations_on(self, about: Entry?) -> List<Text> {
  @chapters.get(@chapter_index(about))?.citations else []
}

fn subject_of(verse: PrintedVerse) -> Entry? {
  if verse.heading is "Wonder" | "Chronicle" { none } else { verse.count.about }
}

fn Auditor.forget_ended_schisms(edit self) {
  denied = @denied.map(denial => denial.1)
  @schools.retain((about, _) => denied.has(about))
  @challenges.retain(challenge => denied.has(challenge.about))
}

fn Auditor.today(self) -> Int { @diaries["Crown"].size + 1 }

fn Auditor.next_ordeal(self, challenge: Challenge) -> Int {
  var day = challenge.first_day
  while day < @today() { day += 6 }
  day
}

// The morning gives each schism's next ordeal, with its doctrine and its sides, and no other.
fn Auditor.check_notices(self, lines: [Text]) {
  notices = passages(lines).filter(passage => passage.starts_with("Ordeal "))
  expect notices.size == @schools.size and notices.size == @challenges.size
  for index, challenge in @challenges {
    about = challenge.about
    day = @next_ordeal(challenge)
    tonight = if day == @today() { " (tonight)" } else { "" }
    expect notices[index].starts_with("Ordeal on day {day}{tonight}: whether {title_of(about)}. ")
    (kept, some(denied)) = notices[index].cut_text(", and the ") else panic("expected two sides")
    expect regions_named(kept) == @believers(about)
    expect regions_named(denied) == @dissenters(about)
    expect school_names(notices[index]) == @schools[about]
  }
}

fn Auditor.due_today(self) -> List<Challenge> {
  @challenges.filter(challenge => @next_ordeal(challenge) == @today())
}

// The ordeal that each region has to attend today, if any.
fn Auditor.summoned(self) -> Map<Text, Challenge> {
  var summoned = Map<Text, Challenge>()
  for challenge in @due_today() {
    for region in regions {
      side = (region, challenge.about)
      if (@believed.has(side) or @denied.has(side)) and not summoned.has(region) {
        summoned[region] = challenge
      }
    }
  }

  summoned
}

// Just those who are summoned do an ordeal's conduct for its sake, and each school there is quoted.
fn Auditor.check_attendance(self, lines: [Text]) {
  summoned = @summoned()
  var present = Set<(Entry, Bool)>(), quoted = Set<(Entry, Bool)>(), prayers = 0
  for line in passages(lines).filter_map(passage => read_region_line(passage)) {
    region = line.region
    if line.prayer is not none { prayers += 1 }
    expect line.text.contains(", for the ordeal of ") == summoned.has(region)
    about = summoned.get(region)?.about else continue
    expect @doing[region] == about.conduct
    school = (about, @believed.has((region, about)))
    present.add(school)
    if line.prayer is not none { quoted.add(school) }
  }

  expect quoted == present and prayers == max(present.size, 2)
}

fn Auditor.check_records(edit self) {
  @check_annals()
  @check_book()
  @check_believers()
}

// Each region's annals are its diary, line for line.
fn Auditor.check_annals(edit self) {
  for region, diary in @diaries {
    var expected: List<Text> = ["THE ANNALS OF THE {region.upper_ascii()}"]
    if diary.is_empty() { expected.push("  Nothing has happened yet.") }
    for index, entry in diary {
      expected.push("  Day {index + 1}: we {entry.conduct}. Then the {entry.sign}.")
    }

    expect @game.answer("annals {region}").lines == expected
  }
}

// A plain version of how a sage weighs coincidences, from NOTES.md. It gives each doctrine that the
// region may take up, with its hits beyond chance. All that it knows of the other regions is what
// they preach.
fn Auditor.open_to(self, region: Str, preached: Set<Side>) -> Map<Entry, Int> {
  var open = Map<Entry, Int>()
  held = @believed.filter(belief => belief.0 == region).map(belief => belief.1)
  if held.size >= 2 or @returned.has(region) { return open }

  recent = @diaries[region].last_items(14)
  for gerund in gerunds {
    ours = recent.filter(entry => entry.conduct == past_tense(gerund))
    others = recent.filter(entry => entry.conduct != past_tense(gerund))
    about = ours.last() else continue
    if held.any(entry => entry.conduct == about.conduct or entry.sign == about.sign) { continue }

    hits = ours.count(entry => entry == about)
    other_hits = others.count(entry => entry.sign == about.sign)
    is_preached = preached.any(belief => belief.1 == about)
    is_regular = 3 * hits >= 2 * ours.size or (is_preached and 2 * hits >= ours.size)
    is_frequent = if about.sign == "Stillness" {
      hits >= 3 and 2 * other_hits < others.size
    } else {
      hits >= 2
    }

    beyond_chance = hits * recent.size - (hits + other_hits) * ours.size
    if is_regular and is_frequent and beyond_chance > 0 { open[about] = beyond_chance }
  }

  open
}

// A region takes up one doctrine in a night, unless none is open to it. `before` is what was
// believed after any ordeals. What others took up tonight may have come too late for it.
fn Auditor.check_nobody_missed_a_doctrine(self, before: Set<Side>) {
  for region in regions {
    taken_up = @believed.difference(before).count(belief => belief.0 == region)
    expect taken_up == 1
      or (taken_up == 0 and @open_to(region, @believed.intersection(before)).is_empty())
  }
}

fn title_of(about: Entry?) -> Text {
  entry = about else return "Signs and wonders"
  gerund =
    gerunds.first_where(gerund => past_tense(gerund) == entry.conduct) else panic("no such conduct")
  "{gerund} brings the {entry.sign}"
}

// The book has every verse that was ever printed, word for word, and no other. Each is in its
// chapter, in the order written, above a list of just the verses that annotate it.
fn Auditor.check_book(edit self) {
  var expected = List<Text>()
  for index, chapter in @chapters {
    expected.push("CHAPTER {index + 1}: {chapter.title.upper_ascii()}")
    for citation in chapter.citations {
      notes = @notes.get(citation)
      margin = if notes is some(later) { " [Annotated in {later.join(", ")}.]" } else { "" }
      expected.push("{@verses[citation].text}{margin}")
    }
  }

  expect passages(@game.answer("read all").lines)
    == if @chapters.is_empty() { [blank_book] } else { expected }
}

// The list of chapters names as believers just those who have professed and not renounced, and as
// dissenters just those who have left for a school that still stands.
fn Auditor.check_believers(edit self) {
  listed = passages(@game.answer("book").lines)
  if @chapters.is_empty() {
    expect listed == [blank_book]
    return
  }

  expect listed.size == @chapters.size + 1
  for index, chapter in @chapters {
    size = chapter.citations.size.with_noun("verse")
    (title, some(standing)) =
      listed[index + 1].cut_text(" ({size})") else panic("wrong verse count")
    expect title.lower_ascii() == "{index + 1} {chapter.title.lower_ascii()}"
    about = chapter.about else continue

    (kept, denied) = standing.cut_text("Denied by")
    expect regions_named(kept) == @believers(about)
    expect regions_named(denied else "") == @dissenters(about)
    expect (standing == " Abandoned.") == not @is_believed(about)
    if @schools.get(about) is some(names) { expect school_names(standing) == names }
  }
}

// Each region has its last words, which name no sign and no conduct but its own. Only those who've
// never felt a thing are surprised that anything can happen.
fn Auditor.eat(edit self) {
  said = passages(@game.answer("eat").lines)
  spoken = said.filter(passage => passage.contains("\""))
  expect spoken.size == regions.size
  for index, region in regions {
    words = spoken[index]
    expect words.starts_with("{region} \"") and signs.all(sign => not words.contains(sign))
    for gerund in gerunds {
      if words.contains(gerund) { expect past_tense(gerund) == @doing[region] }
    }

    is_untouched = @diaries[region].all(entry => entry.sign == "Stillness")
    expect surprises.any(surprise => words.contains(surprise)) == is_untouched
  }

  expect flowed(said).contains(" and {@verses.size.with_noun("verse")} ")
}

fn Auditor.is_believed(self, about: Entry) -> Bool { not @believers(about).is_empty() }

fn Auditor.believers(self, about: Entry) -> List<Text> {
  regions.filter(region => @believed.has((region, about)))
}

fn Auditor.dissenters(self, about: Entry) -> List<Text> {
  regions.filter(region => @denied.has((region, about)))
}

test "any game keeps the rules" (seed: u64, moves: List<Move>) {
  var auditor = Auditor(seed)
  for move in moves { auditor.play(move) }
  auditor.check_records()
  auditor.eat()
}

type Neglect = Int where 1 <= it <= 40

test "ignoring the cheese for many nights keeps the rules" (
  seed: u64,
  moves: List<Move>,
  nights: Neglect,
) {
  var auditor = Auditor(seed)
  for move in moves { auditor.play(move) }
  auditor.neglect(nights)
  auditor.check_records()
  auditor.eat()
}

test "long games keep the rules, and reach every kind of verse" {
  set_time_limit(120s)
  var headings = Set<Text>()
  for seed in 0..8 {
    var auditor = Auditor(u64(seed)), dice = random.new(seed)
    for _ in 0..6 {
      for move in habits(edit dice, Move.all, 30) { auditor.play(move) }
      auditor.check_records()
    }

    auditor.neglect([1, 2, 3, 4, 5, 10, 20, 40][seed])
    auditor.check_records()
    auditor.eat()

    for _, verse in auditor.verses { headings.add(verse.heading) }
  }

  expect headings.size == 23
}
