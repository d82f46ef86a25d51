// The auditor's plain version of the rules in README.md and NOTES.md. It's fed only with what the
// game prints, calls none of the game's code, and checks nothing itself.
import ./printed { Entry, PrintedVerse, gerunds, past_tense, regions, school_names }

// A region, and a doctrine that it believes or denies.
pub type Side = (Text, Entry)

pub data Chapter { about: Entry?, title: Text, citations: List<Text> = [] }

pub data Challenge { about: Entry, citation: Text, first_day: Int }

// A verdict or a Farewell, and the verse that it has to annotate.
pub data Owed { heading: Text, region: Text, about: Entry, on: Text }

pub fn Owed.is_met_by(self, verse: PrintedVerse) -> Bool {
  (@heading, @region, @about) == (verse.heading, verse.region, verse.count.about)
    and verse.on == @on
}

pub data Model {
  diaries: Map<Text, List<Entry>> = Map.of(regions, region => (region, List<Entry>())),

  believed: Set<Side> = Set(),
  denied: Set<Side> = Set(),
  revealed: Map<Entry, Int> = Map(),          // on which day
  professed: Map<Side, (Int, Text)> = Map(),  // on which day, and in which verse

  schools: Map<Entry, Set<Text>> = Map(),  // the two names, while a schism lasts
  challenges: List<Challenge> = [],        // of the schisms that last, in the order written
  owed: List<Owed> = [],                   // the verses that tonight's ordeals have yet to write
  returned: Set<Text> = Set(),             // tonight

  chapters: List<Chapter> = [],
  notes: Map<Text, List<Text>> = Map(),     // the verses that annotate each one
  verses: Map<Text, PrintedVerse> = Map(),  // as first printed, by citation
}

pub fn Model.today(self) -> Int { @diaries["Crown"].size + 1 }

pub fn Model.believers(self, about: Entry) -> List<Text> {
  regions.filter(region => @believed.has((region, about)))
}

pub fn Model.dissenters(self, about: Entry) -> List<Text> {
  regions.filter(region => @denied.has((region, about)))
}

pub fn Model.is_believed(self, about: Entry) -> Bool { not @believers(about).is_empty() }

// Each doctrine that the region may take up, with its hits beyond chance. All that it knows of the
// other regions is what they preach.
pub fn Model.open_to(self, region: Str, preached: Set<Side>) -> Map<Entry, Int> {
  var open = Map<Entry, Int>()
  held = @believed.filter(belief => belief.0 == region).map(belief => belief.1)
  if held.size >= 2 or @returned.has(region) { return open }

  recent = @diaries[region].last_items(14)
  for gerund in gerunds {
    ours = recent.filter(entry => entry.conduct == past_tense(gerund))
    others = recent.filter(entry => entry.conduct != past_tense(gerund))
    about = ours.last() else continue
    if held.any(entry => entry.conduct == about.conduct or entry.sign == about.sign) { continue }

    hits = ours.count(entry => entry == about)
    other_hits = others.count(entry => entry.sign == about.sign)
    is_preached = preached.any(belief => belief.1 == about)
    is_regular = 3 * hits >= 2 * ours.size or (is_preached and 2 * hits >= ours.size)
    is_frequent = if about.sign == "Stillness" {
      hits >= 3 and 2 * other_hits < others.size
    } else {
      hits >= 2
    }

    beyond_chance = hits * recent.size - (hits + other_hits) * ours.size
    if is_regular and is_frequent and beyond_chance > 0 { open[about] = beyond_chance }
  }

  open
}

// A Challenge is for the first ritual day at least two days later.
pub fn Model.challenge_in(self, verse: PrintedVerse) -> Challenge {
  var first_day = @revealed[verse.count.about] + 1
  while first_day < verse.count.last + 2 { first_day += 3 }
  Challenge { about: verse.count.about, citation: verse.citation, first_day }
}

pub fn Model.next_ordeal(self, challenge: Challenge) -> Int {
  var day = challenge.first_day
  while day < @today() { day += 6 }
  day
}

pub fn Model.due_today(self) -> List<Challenge> {
  @challenges.filter(challenge => @next_ordeal(challenge) == @today())
}

// The ordeal that each region has to attend today, if any.
pub fn Model.summoned(self) -> Map<Text, Challenge> {
  var summoned = Map<Text, Challenge>()
  for challenge in @due_today() {
    for region in regions {
      side = (region, challenge.about)
      if (@believed.has(side) or @denied.has(side)) and not summoned.has(region) {
        summoned[region] = challenge
      }
    }
  }

  summoned
}

// Puts all of the night's verdicts into effect at once, and lists the verses that have to say so.
pub fn Model.hold_ordeals(edit self, summoned: Map<Text, Challenge>) {
  @returned = Set()
  for region, challenge in summoned {
    about = challenge.about
    is_felt = @diaries[region].last() == about
    heading = verdict_heading(@believed.has((region, about)), is_felt)
    @owed.push(Owed { heading, region, about, on: challenge.citation })
    if heading != "Return" { continue }

    @returned.add(region)
    var held = @believed.filter(belief => belief.0 == region).map(belief => belief.1)
    held.sort_by(other => @professed[(region, other)].0)
    var dropped = held.filter(other => other.conduct == about.conduct or other.sign == about.sign)
    if dropped.is_empty() and held.size == 2 { dropped.push(held[0]) }
    for other in dropped {
      on = @professed[(region, other)].1
      @owed.push(Owed { heading: "Farewell", region, about: other, on })
    }
  }

  for verse in copy @owed {
    side = (verse.region, verse.about)
    match verse.heading {
      "Vindication" | "Return" => @believe(side)
      "Defeat" | "Refutation" => @deny(side)
      else => @leave(side)
    }
  }

  @forget_abandoned_doctrines()
}

table verdict_heading(is_keeper: Bool, is_felt: Bool) -> Str {
  true  | true  => "Vindication"
  true  | false => "Defeat"
  false | true  => "Return"
  false | false => "Refutation"
}

// Adds the verse to the book, and changes the beliefs and the schools as it says.
pub fn Model.heed(edit self, verse: PrintedVerse) {
  @file(verse)
  about = verse.count.about
  side = (verse.region, about)
  match verse.heading {
    "Revelation" => {
      @revealed[about] = verse.count.last
      @profess(verse)
    }
    "Conversion" | "Revival" | "Homecoming" | "Return" => @profess(verse)
    "Misgiving" | "Recantation" | "Surrender" => @leave(side)
    "Schism" => {
      @schools[about] = school_names(verse.text)
      @deny(side)
    }
    "Defection" => @deny(side)
    "Challenge" => @challenges.push(@challenge_in(verse))
    else => {}  // `hold_ordeals` has already put Defeats and Farewells into effect.
  }

  @owed.retain(owed => not owed.is_met_by(verse))
  @forget_abandoned_doctrines()

  // The verdicts that are still owed may name the schools of a schism that has just ended.
  if @owed.is_empty() { @forget_ended_schisms() }
}

fn Model.profess(edit self, verse: PrintedVerse) {
  side = (verse.region, verse.count.about)
  @professed[side] = (verse.count.last, verse.citation)
  @believe(side)
}

fn Model.believe(edit self, side: Side) {
  @leave(side)
  @believed.add(side)
}

fn Model.deny(edit self, side: Side) {
  @leave(side)
  @denied.add(side)
}

fn Model.leave(edit self, side: Side) {
  _ = @believed.swap_remove(side)
  _ = @denied.swap_remove(side)
}

// Nobody goes on denying what nobody believes.
fn Model.forget_abandoned_doctrines(edit self) {
  alive = @believed.map(belief => belief.1)
  @denied.retain(denial => alive.has(denial.1))
}

fn Model.forget_ended_schisms(edit self) {
  denied = @denied.map(denial => denial.1)
  @schools.retain((about, _) => denied.has(about))
  @challenges.retain(challenge => denied.has(challenge.about))
}

fn Model.file(edit self, verse: PrintedVerse) {
  about = subject_of(verse)
  index = @chapter_index(about)
  if index == @chapters.size { @chapters.push(Chapter { about, title: title_of(about) }) }
  @chapters[index].citations.push(verse.citation)
  if verse.on is some(earlier) { @notes.get_or_insert(earlier, []).push(verse.citation) }
  @verses[verse.citation] = verse
}

// A new subject's chapter comes last.
pub fn Model.chapter_index(self, about: Entry?) -> Size {
  @chapters.find_where(chapter => chapter.about == about) else @chapters.size
}

pub fn Model.citations_on(self, about: Entry?) -> List<Text> {
  @chapters.get(@chapter_index(about))?.citations else []
}

pub fn subject_of(verse: PrintedVerse) -> Entry? {
  if verse.heading is "Wonder" | "Chronicle" { none } else { verse.count.about }
}

pub fn title_of(about: Entry?) -> Text {
  entry = about else return "Signs and wonders"
  gerund =
    gerunds.first_where(gerund => past_tense(gerund) == entry.conduct) else panic("no such conduct")
  "{gerund} brings the {entry.sign}"
}
