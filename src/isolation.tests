// What an act elsewhere may change for a region. Two cheeses share a past, and are then handled
// differently, in ways that feel the same in that region. It has to live the same life in both,
// for as long as it hears the same news.
import random { Rng }
import ./annals { Day, Doctrine, Tally }
import ./faith { Creed }
import ./kitchen { Act, Region }
import ./player { habits }
import ./prayer { Prayer }
import ./routine { Plan }
import ./verse { Role }
import ./world { World }

const acts: List<Act> = [
  :ignore,
  :chill,
  :warm,
  :turn,
  :wash,
  :knock,
  :slice(:crown),
  :slice(:point),
  :slice(:heart),
  :sniff(:crown),
  :sniff(:foot),
  :sniff(:point),
  :sniff(:rind),
  :sniff(:heart),
]

type Opinion = unmoved | believes_and_it_holds | believes | dissents

// All that may reach a region from the others, about a coincidence that it has met twice itself.
// There's no count in it, and no sign but the doctrine's.
data News {
  doctrine: Doctrine,
  founded: Size,
  opinions: List<Opinion>,
  ordeal: (Size, Size)?,  // its first day, and its Challenge's place among those that were heard of
}

fn days_of(world: World, region: Region) -> [Day] { world.church.archive.annals_of(region).days }
fn coincidence(doctrine: Doctrine) -> Day { Day { conduct: doctrine.conduct, sign: doctrine.sign } }

fn opinion(world: World, region: Region, creed: Creed) -> Opinion {
  last_trial =
    days_of(world, region).last_items(14).last_where(day => day.conduct == creed.doctrine.conduct)
  match creed.stance(region) {
    :unmoved => :unmoved
    :dissents => :dissents
    :believes(_) if last_trial == coincidence(creed.doctrine) => :believes_and_it_holds
    :believes(_) => :believes
  }
}

fn news_for(world: World, region: Region, lived: [Day]) -> List<News> {
  challenges = world.church.faith.challenges.filter(
    challenge => lived.count(day => day == coincidence(challenge.doctrine)) >= 2
  )

  var news = List<News>()
  for creed in world.church.faith.creeds {
    if lived.count(day => day == coincidence(creed.doctrine)) < 2 { continue }
    opinions =
      Region.all.filter(other => other != region).map(other => opinion(world, other, creed))

    // A region's own revelation isn't news, or a leak that caused one would excuse itself.
    is_own = world.church.archive.verses.any(
      verse => verse.citation == creed.first_verse and verse.draft.region == region
    )

    if is_own and opinions.all(opinion => opinion == :unmoved) { continue }
    place = challenges.find_where(challenge => challenge.doctrine == creed.doctrine)
    ordeal = place.map(at => (challenges[at].first_day, at))
    news.push(News { doctrine: creed.doctrine, founded: creed.founded, opinions, ordeal })
  }

  news
}

data Life {
  plan: Plan,
  prayer: Prayer,
  held: List<Doctrine>,
  denied: List<Doctrine>,
  changes_of_mind: List<(Role, Tally)>,
}

fn life_in(world: World, region: Region) -> Life {
  drafts = world.church.archive.verses
    .map(verse => verse.draft)
    .filter(draft => draft.region == region and draft.kind.role is :profession | :renunciation)

  Life {
    plan: world.plan_in(region),
    prayer: world.prayer_in(region),
    held: world.church.faith.doctrines_in(region),
    denied: world.church.faith.denied_in(region).map(ritual => ritual.doctrine),
    changes_of_mind: drafts.map(draft => (draft.kind.role, draft.evidence)),
  }
}

// Returns on how many nights the region believed something, in cheeses that had parted ways.
fn compare_futures(past: World, region: Region, future: [Act], edit dice: Rng) -> Int {
  var one = copy past, other = copy past, telling_nights = 0
  for act in future {
    felt = one.cheese.felt_in(region, act)
    lookalike =
      dice.choice(acts.filter(rival => other.cheese.felt_in(region, rival) == felt)) else break

    (one_before, other_before) = (copy one, copy other)
    _ = one.pass_night(act)
    _ = other.pass_night(lookalike)
    lived = days_of(one, region)
    expect lived == days_of(other, region)
    expect one.church.lineage.sage(region) == other.church.lineage.sage(region)
    if news_for(one_before, region, lived) != news_for(other_before, region, lived) { break }
    if news_for(one, region, lived) != news_for(other, region, lived) { break }

    life = life_in(one, region)
    expect life == life_in(other, region)
    if not life.held.is_empty() and one.church != other.church { telling_nights += 1 }
  }

  telling_nights
}

fn compare_along_a_game(seed: u64, rounds: Int) -> Int {
  var world = World(seed), dice = random.new(seed), telling_nights = 0
  for _ in 0..rounds {
    future = habits(edit dice, acts, 15)
    for region in Region.all {
      telling_nights += compare_futures(world, region, future, edit dice)
    }

    for act in future { _ = world.pass_night(act) }
  }

  telling_nights
}

test "in any game, an act elsewhere changes a region only by the news" (seed: u64) {
  _ = compare_along_a_game(seed, 2)
}

test "in long games, an act elsewhere changes a region of believers only by the news" {
  set_time_limit(120s)
  expect compare_along_a_game(u64(each(0..8)), 16) >= 50
}
