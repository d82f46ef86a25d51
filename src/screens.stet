// The views of a world that the player can ask for.
import ./kitchen { Region }
import ./narration { regions_listed }
import ./ordeal { Challenge }
import ./page { Page }
import ./prayer
import ./routine { Plan }
import ./scripture
import ./world { World }

const prayers_overheard = 2

pub fn show_morning(edit page: Page, world: World) {
  show_day(edit page, world, loudest(world))
  page.line("The {world.cheese.top().title} is on top.")
  for challenge in world.church.faith.challenges {
    page.paragraph(notice(world, challenge), "Ordeal ")
  }
}

// Each school at an ordeal is overheard, however many there are.
fn loudest(world: World) -> List<Region> {
  prayers = Region.all.map(region => world.prayer_in(region))
  var by_loudness = copy Region.all[..], dice = world.fate().shared_dice(:prayer)
  dice.shuffle(edit by_loudness)
  by_loudness.sort_by(region => -prayer.loudness(prayers[Int(region)]))

  var heard = List<Region>()
  for region in by_loudness {
    said = prayers[Int(region)]
    if said is :wager(_) | :defiance(_) and heard.all(other => prayers[Int(other)] != said) {
      heard.push(region)
    }
  }

  for region in by_loudness {
    if heard.size < prayers_overheard { heard.push_unique(region) }
  }

  heard
}

fn notice(world: World, challenge: Challenge) -> Text {
  doctrine = challenge.doctrine
  creed = world.church.faith.creed_at_stake(challenge)
  schism = creed.schism else panic("a Challenge has a schism")
  day = challenge.next_day(world.today)
  "on day {day + 1}{if day == world.today { " (tonight)" } else { "" }}: "
    + "whether {scripture.stated(doctrine)}. "
    + "The {schism.keepers(doctrine)} keep it in {regions_listed(creed.believers())}, and "
    + "the {schism.dissenters(doctrine)} deny it in {regions_listed(creed.dissenters())}."
}

pub fn show_day(edit page: Page, world: World, overheard: [Region]) {
  page.line("Day {world.today + 1}")
  for region in Region.all {
    page.line("  {region.title.pad_end(5)}  {described(world.plan_in(region))}")
    if overheard.has(region) {
      words = world.utterance_in(region).spoken()
      page.paragraph(world.church.archive.name.put_in(words), "         ")
    }
  }
}

fn described(plan: Plan) -> Text {
  doing = plan.conduct.gerund
  match plan.motive {
    :whim => doing
    :ritual(doctrine) => "{doing}, to keep {scripture.ritual_name(doctrine)}"
    :abstinence(ban) => "{doing}, so as not to {ban.conduct.present}"
    :sin => "{doing}, though it is forbidden"
    :protest(doctrine) => "{doing}, in protest at {scripture.ritual_name(doctrine)}"
    :ordeal(doctrine) => "{doing}, for the ordeal of {scripture.ritual_name(doctrine)}"
  }
}

pub fn show_annals(edit page: Page, world: World, region: Region) {
  page.line("THE ANNALS OF THE {region.title.upper_ascii()}")
  if world.today == 0 { page.line("  Nothing has happened yet.") }
  for index, day in world.church.archive.annals_of(region).days {
    page.line("  Day {index + 1}: we {day.conduct.past}. Then the {day.sign.title}.")
  }
}

// Shows the verses from index `first` on, or the latest `most` of them.
pub fn show_new_verses(edit page: Page, world: World, first: Size, most: Size) {
  written = world.church.archive.verses[first..]
  if written.size > most {
    page.paragraph(
      "They write {written.size} verses meanwhile. These are the latest, and "
        + "\"book\" leads to the rest."
    )
  }

  for verse in written.last_items(most) {
    page.gap()
    scripture.show_verse(edit page, verse)
  }
}
