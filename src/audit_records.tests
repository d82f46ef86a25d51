// The auditor's checks on what a player can look up: the annals, the book and its list of chapters.
import ./audit_model { Model }
import ./game { Game }
import ./printed { passages, regions_named, school_names }

const blank_book: Text = "The book is still blank. Give them something to write about."

pub fn check_records(edit game: Game, model: Model) {
  check_annals(edit game, model)
  check_book(edit game, model)
  check_believers(edit game, model)
}

// Each region's annals are its diary, line for line.
fn check_annals(edit game: Game, model: Model) {
  for region, diary in model.diaries {
    var expected: List<Text> = ["THE ANNALS OF THE {region.upper_ascii()}"]
    if diary.is_empty() { expected.push("  Nothing has happened yet.") }
    for index, entry in diary {
      expected.push("  Day {index + 1}: we {entry.conduct}. Then the {entry.sign}.")
    }

    expect game.answer("annals {region}").lines == expected
  }
}

// The book has every verse that was ever printed, word for word, and no other. Each is in its
// chapter, in the order written, above a list of just the verses that annotate it.
fn check_book(edit game: Game, model: Model) {
  var expected = List<Text>()
  for index, chapter in model.chapters {
    expected.push("CHAPTER {index + 1}: {chapter.title.upper_ascii()}")
    for citation in chapter.citations {
      notes = model.notes.get(citation)
      margin = if notes is some(later) { " [Annotated in {later.join(", ")}.]" } else { "" }
      expected.push("{model.verses[citation].text}{margin}")
    }
  }

  expect passages(game.answer("read all").lines)
    == if model.chapters.is_empty() { [blank_book] } else { expected }
}

// The list of chapters names as believers just those who have professed and not renounced, and as
// dissenters just those who have left for a school that still stands.
fn check_believers(edit game: Game, model: Model) {
  listed = passages(game.answer("book").lines)
  if model.chapters.is_empty() {
    expect listed == [blank_book]
    return
  }

  expect listed.size == model.chapters.size + 1
  for index, chapter in model.chapters {
    size = chapter.citations.size.with_noun("verse")
    (title, some(standing)) =
      listed[index + 1].cut_text(" ({size})") else panic("wrong verse count")
    expect title.lower_ascii() == "{index + 1} {chapter.title.lower_ascii()}"
    about = chapter.about else continue

    (kept, denied) = standing.cut_text("Denied by")
    expect regions_named(kept) == model.believers(about)
    expect regions_named(denied else "") == model.dissenters(about)
    expect (standing == " Abandoned.") == not model.is_believed(about)
    if model.schools.get(about) is some(names) { expect school_names(standing) == names }
  }
}
