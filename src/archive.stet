// The permanent record: each region's annals, and the book. The spec's three rules are claims on
// this type, so they hold whatever the rest of the program tries to write.
import ./annals { Annals, Day, Doctrine, is_correct, may_cite }
import ./kitchen { Region }
import ./name { Name }
import ./verse { Citation, Draft, Verse }

pub data Chapter { subject: Doctrine?, size: Size }

pub type Archive {
  pub readonly annals: [Annals; 5],
  pub readonly verses: List<Verse> = [],  // in the order written
  pub readonly chapters: List<Chapter> = [],
  pub readonly name: Name = Name.the_hand(),  // what the worms call the player now
}
  claim every verse in @verses {
    is_honest(verse.draft, @annals[Int(verse.draft.region)].days)
  }

  // Each subject has one chapter, which holds all of its verses, numbered from 1 as they came.
  claim every i, chapter in @chapters {
    chapter.size == verses_in(@verses, i + 1)
      and every j in 0..i { @chapters[j].subject != chapter.subject }
  }

  claim every i, verse in @verses {
    1 <= verse.citation.chapter <= @chapters.size
      and @chapters[verse.citation.chapter - 1].subject == verse.draft.subject()
      and verse.citation.number == verses_in(@verses[..i], verse.citation.chapter) + 1
  }

  // So a citation can only ever mean one verse.
  claim every i, verse in @verses {
    1 <= verse.citation.chapter <= @chapters.size
      and verse.citation.number <= @chapters[verse.citation.chapter - 1].size
      and every j in 0..i { @verses[j].citation != verse.citation }
  }

  // A note is on a verse that was there before it, in its own chapter.
  claim every i, verse in @verses {
    if verse.draft.on is some(earlier) {
      earlier.chapter == verse.citation.chapter
        and has_verse(@verses[..i], earlier, verse.draft.subject())
    }
  }

  // Old scripture is never rewritten, and nor is the past that it cites.
  claim every method { @verses.starts_with(old @verses) }
  claim every method {
    every i in 0..5 { @annals[i].days.starts_with((old @annals)[i].days) }
  }

  // A new verse is written with the name that the player has then.
  claim every method {
    every i in (old @verses).size..@verses.size { @verses[i].name == old @name }
  }

spec fn verses_in(verses: [Verse], chapter: Int) -> Int {
  verses.count(verse => verse.citation.chapter == chapter)
}

pub spec fn has_verse(verses: [Verse], citation: Citation, subject: Doctrine?) -> Bool {
  any verse in verses {
    verse.citation == citation and verse.draft.subject() == subject
  }
}

// The verse that the draft annotates, if any, is in the book and on the same subject.
pub spec fn is_anchored(draft: Draft, verses: [Verse]) -> Bool {
  if draft.on is some(earlier) { has_verse(verses, earlier, draft.subject()) } else { true }
}

spec fn is_honest(draft: Draft, days: [Day]) -> Bool {
  is_correct(draft.evidence, days)
    and is_grounded(draft)
    and days[..draft.evidence.to].any(day => day.sign == draft.evidence.doctrine.sign)
}

pub spec fn is_grounded(draft: Draft) -> Bool {
  match draft.kind.role {
    :profession => draft.evidence.hits >= 2
    :renunciation => match draft.kind {
      :farewell => true
      :defeat => draft.evidence.hits == 0 and draft.evidence.trials >= 1
      else => draft.evidence.hits == 0 and draft.evidence.trials >= 2
    }
    :testimony => draft.evidence.hits >= 1
    :discussion => true
  }
}

// The verse in which the region took the doctrine up, unless it has given it up in a later one.
pub spec fn profession_in(verses: [Verse], region: Region, doctrine: Doctrine) -> Citation? {
  claim if result is some(citation) { has_verse(verses, citation, doctrine) }

  last = verses.last() else return none
  if last.draft.region == region and last.draft.evidence.doctrine == doctrine {
    if last.draft.kind.role == :profession { return last.citation }
    if last.draft.kind.role == :renunciation { return none }
  }

  profession_in(verses[..verses.size - 1], region, doctrine)
}

pub fn Archive.new() -> Archive {
  Archive { annals: [Annals(), Annals(), Annals(), Annals(), Annals()] }
}

pub fn Archive.annals_of(self, region: Region) -> read Annals { @annals[Int(region)] }

pub fn Archive.rename(edit self, take name: Name) { @name = name }

// It has that name, and is otherwise as it was.
pub spec fn Archive.is_renamed(self, was: Archive, name: Name) -> Bool {
  identical(self, Archive { ..was, name })
}

// `days` has a day for each region.
pub fn Archive.record(edit self, days: [Day]) {
  require days.size == 5
  claim every i in 0..5 { @annals[i].days == (old @annals)[i].days + [days[i]] }

  for i in 0..5 { @annals[i].record(days[i]) }
}

// Adds the draft to the end of its subject's chapter.
pub fn Archive.write(edit self, draft: Draft, sage: Str, phrasing: Size) -> Verse {
  proved require may_cite(draft.evidence, @annals[Int(draft.region)].days) and is_grounded(draft)
  proved require is_anchored(draft, @verses)
  claim @verses == old @verses + [result] and result.draft == draft

  citation = next_citation(edit @chapters, draft.subject())
  verse = Verse { citation, sage, phrasing, name: @name, draft }
  @verses.push(verse)
  verse
}

fn next_citation(edit chapters: List<Chapter>, subject: Doctrine?) -> Citation {
  index = chapters.find_where(chapter => chapter.subject == subject) else chapters.size
  if index == chapters.size { chapters.push(Chapter { subject, size: 0 }) }
  chapters[index].size += 1
  Citation { chapter: index + 1, number: chapters[index].size }
}
