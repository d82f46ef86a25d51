// The player eats the cheese, and each region draws its last conclusion.
import ./annals { Annals, Conduct }
import ./kitchen { Region }
import ./page { Page }
import ./world { World }

pub fn tell_eating(edit page: Page, world: World) {
  page.paragraph("You are hungry, and there are crackers. It is felt everywhere.")
  page.gap()
  name = world.church.archive.name
  for region in Region.all {
    annals = world.church.archive.annals_of(region)
    words = last_words(annals, world.plan_in(region).conduct, world.fate().phrasing_in(region))
    page.paragraph("\"{name.put_in(words)}\"", "  {region.title.pad_end(5)}  ")
  }

  page.gap()
  verses = world.church.archive.verses.size.with_noun("verse")
  page.paragraph("It was a good cheese, with notes of hazelnut and {verses} of theology.")
}

fn last_words(annals: Annals, conduct: Conduct, phrasing: Size) -> Text {
  choices: List<Text> = if annals.is_untouched() {
    [
      "Oh. There is an outside.",
      "We withdraw our earlier remarks.",
      "Nothing has ever happened before, so this is unlikely.",
      "And on the very day that we were {conduct.gerund}. It makes you think.",
      "So this is what an event is like.",
    ]
  } else {
    [
      "It was the {conduct.gerund}. We knew that it would be the {conduct.gerund}.",
      "At last, at last, our {conduct.gerund} has been noticed.",
      "Could {conduct.gerund} bring the End? More trials are needed.",
      "We are being taken into the Hand itself. We must have done very well.",
      "This is the neighbors' fault, and we should like that written down.",
    ]
  }

  choices[phrasing % choices.size]
}
