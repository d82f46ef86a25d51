// The book as the player reads it.
import ./archive { Chapter }
import ./church { Church }
import ./faith { Creed }
import ./name { Name }
import ./narration { regions_listed }
import ./page { Page, capitalized }
import ./scripture
import ./verse { Citation, Verse }

const blank_book = "The book is still blank. Give them something to write about."

pub fn show_contents(edit page: Page, church: Church) {
  if church.archive.chapters.is_empty() { return page.line(blank_book) }
  page.line("THE BOOK OF THE CHEESE")
  for index, chapter in church.archive.chapters {
    lead = "{"{index + 1}".pad_start(3)}  "
    page.paragraph("{title(chapter)} ({chapter.size.with_noun("verse")})", lead)
    if chapter.subject is some(doctrine) and church.faith.creed(doctrine) is some(creed) {
      page.paragraph(standing(creed, church.archive.name), " ".repeat(lead.size + 2))
    }
  }
}

pub fn show_book(edit page: Page, church: Church) {
  if church.archive.chapters.is_empty() { return page.line(blank_book) }
  for number in 1..=church.archive.chapters.size {
    if number > 1 { page.gap() }
    show_chapter(edit page, church, number)
  }
}

pub fn show_chapter(edit page: Page, church: Church, number: Int) {
  if not (1 <= number <= church.archive.chapters.size) {
    return page.line("There is no chapter {number} yet. \"book\" lists them.")
  }

  page.line("CHAPTER {number}: {title(church.archive.chapters[number - 1]).upper_ascii()}")
  verses = church.archive.verses.filter(verse => verse.citation.chapter == number)
  margins = margin_notes(verses)
  for verse in verses {
    page.gap()
    scripture.show_verse(edit page, verse)
    if margins.get(verse.citation) is some(notes) {
      page.paragraph("[Annotated in {notes.join(", ")}.]", "      ")
    }
  }
}

// For each verse, the later verses that annotate it.
fn margin_notes(verses: [Verse]) -> Map<Citation, List<Text>> {
  var notes = Map<Citation, List<Text>>()
  for verse in verses {
    if verse.draft.on is some(earlier) { notes.get_or_insert(earlier, []).push("{verse.citation}") }
  }

  notes
}

fn title(chapter: Chapter) -> Text {
  doctrine = chapter.subject else return "Signs and wonders"
  capitalized(scripture.stated(doctrine))
}

fn standing(creed: Creed, name: Name) -> Text {
  if not creed.is_alive() { return "Abandoned." }
  believers = regions_listed(creed.believers())
  schism = creed.schism else return "Believed in {believers}."
  "Kept by the {schism.keepers(creed.doctrine)}, in {believers}. "
    + "Denied by the {schism.dissenters(creed.doctrine)}, in {regions_listed(creed.dissenters())}, "
    + "who teach that {name.put_in(schism.teaching(creed.doctrine))}."
}
