import ./annals { Conduct }
import ./kitchen { Sign }

// Every region has this conduct, but only these feel the sign. Returns what is written that night.
fn Church.live(edit self, conduct: Conduct, sign: Sign, reached: [Region]) -> List<Verse> {
  written = @archive.verses.size
  fate = Fate { seed: 1, day: @archive.annals_of(:crown).days.size }
  _ = @pass_night(fate, Region.all.map(region => Day {
    conduct,
    sign: if reached.has(region) { sign } else { :stillness },
  }))

  copy @archive.verses[written..]
}

fn kinds(verses: [Verse]) -> List<Kind> { verses.map(verse => verse.draft.kind) }
fn is_by_crown(verse: Verse) -> Bool { verse.draft.region == :crown }

// A church in which these regions are one night short of finding that singing brings the Cold.
fn on_the_brink(regions: [Region]) -> Church {
  var church = Church(1)
  _ = church.live(:sing, :cold, regions)
  _ = church.live(:feast, :stillness, [])
  church
}

fn Church.believers(self) -> List<Region> {
  (@faith.creeds.first() else panic("nothing has been revealed")).believers()
}

test "one region reveals a doctrine, and others that have met it convert" {
  var church = on_the_brink([:crown, :rind])
  written = church.live(:sing, :cold, [:crown, :rind, :foot])
  expect kinds(written).filter(kind => kind.role == :profession) == [:revelation, :conversion]
  expect written.last()?.draft.on == written[0].citation
  expect church.believers() == [:crown, :rind]
}

test "a region holds at most two doctrines" {
  var church = Church(1)
  for _ in 0..3 {
    _ = church.live(:sing, :cold, [:crown])
    _ = church.live(:feast, :glow, [:crown])
    _ = church.live(:tunnel, :brine, [:crown])
  }

  expect church.faith.held_in(:crown).map(creed => creed.doctrine.sign) == [:cold, :glow]
}

fn believing(regions: [Region]) -> Church {
  var church = on_the_brink(regions)
  _ = church.live(:sing, :cold, regions)
  church
}

// Sings for some nights, on which only these regions get the Cold. Returns the last night's verses.
fn Church.sing(edit self, nights: Int, reached: [Region]) -> List<Verse> {
  for _ in 1..nights { _ = @live(:sing, :cold, reached) }
  @live(:sing, :cold, reached)
}

test "a doctrine that fails everywhere is recanted, in a note on its profession" {
  var church = believing([:crown, :rind])
  professed = church.faith.creeds[0]
  written = church.sing(3, [])
  expect kinds(written) == [:misgiving, :recantation]
  expect written.all(verse => verse.draft.on == professed.profession(verse.draft.region))
  expect church.believers().is_empty()
}

test "one success restores a region's patience" {
  var church = believing([:crown])
  for sign in [Sign.stillness, :glow, :cold, :stillness, :blade] {
    _ = church.live(:sing, sign, [:crown])
  }

  expect church.believers() == [:crown]
  expect kinds(church.live(:sing, :stillness, [])) == [:recantation]
}

test "an abandoned doctrine is revived in its old chapter" {
  var church = believing([:crown])
  _ = church.sing(3, [])
  for _ in 0..14 { _ = church.live(:feast, :stillness, []) }
  _ = church.live(:sing, :cold, [:foot])
  written = church.live(:sing, :cold, [:foot])
  expect kinds(written) == [:revival] and written[0].draft.on == church.faith.creeds[0].first_verse
  expect church.believers() == [:foot]
}

test "a doctrine that fails in one region and holds in another splits them" {
  var church = believing([:crown, :rind])
  [schism, anathema, _] = church.sing(2, [:crown]) else panic("expected three verses")
  expect schism.draft.kind == :schism and schism.draft.region == :rind
  expect anathema.draft.kind == :anathema and anathema.draft.region == :crown
  expect anathema.draft.on == schism.citation

  creed = church.faith.creeds[0]
  expect creed.believers() == [:crown] and creed.dissenters() == [:rind]
  expect creed.schism is not none and creed.schism == schism.draft.schism
}

test "a schism's founders name the first ritual day that's at least two days later" {
  (idle_days, split_on, ordeal_on) = each((0, 5, 7), (1, 6, 10), (2, 7, 10), (3, 8, 10))
  var church = believing([:crown, :rind])  // The ritual is on days 4, 7, 10 and so on.
  for _ in 0..idle_days { _ = church.live(:feast, :stillness, []) }
  [_, anathema, challenge, ..] = church.sing(2, [:crown]) else panic("expected three verses")
  expect challenge.draft.kind == :challenge and challenge.draft.region == :rind
  expect challenge.draft.on == anathema.citation and challenge.draft.evidence.to == split_on
  expect challenge.draft.ordeal == ordeal_on - 1
}

test "regions where it fails on the same night form one school" {
  var church = believing([:crown, :foot, :rind])
  expect kinds(church.sing(2, [:crown])) == [:schism, :anathema, :challenge, :defection]
  expect church.faith.creeds[0].dissenters() == [:foot, :rind]
}

test "there's no schism if the others have just been let down too" {
  var church = believing([:crown, :rind])
  _ = church.sing(1, [:crown])
  expect kinds(church.sing(2, [])) == [:misgiving]
}

test "a schism ends when the doctrine fails its last keepers" {
  var church = believing([:crown, :rind])
  _ = church.live(:feast, :stillness, [])  // This puts off the ordeal until it's too late.
  _ = church.sing(2, [:crown])
  expect kinds(church.sing(3, [])) == [:surrender]
  expect church.faith.creeds[0].schism is none and church.faith.denied_in(:rind).is_empty()
}

test "a schism ends when its last dissenters come home" {
  var church = believing([:crown, :rind])
  _ = church.sing(2, [:crown])
  expect kinds(church.live(:sing, :cold, [:crown, :rind])) == [:homecoming]
  expect church.faith.creeds[0].schism is none and church.believers() == [:crown, :rind]
}

test "a returning region with no room gives up what it professed first, however new that is" {
  var church = Church(1)
  for (conduct, sign, region) in [
    (Conduct.feast, Sign.glow, Region.foot),
    (:tunnel, :brine, :rind),
    (:feast, :glow, :rind),
  ] {
    for _ in 0..2 { _ = church.live(conduct, sign, [region, :foot]) }
  }

  [older, newer] = church.faith.doctrines_in(:rind) else panic("expected two doctrines")
  expect older.sign == :glow and newer.sign == :brine
  expect church.displaced_by(:rind, Doctrine { conduct: :sing, sign: :cold }) == [newer]
  expect church.displaced_by(:rind, Doctrine { conduct: :sing, sign: :glow }) == [older]
}

test "a verdict is the same, word for word, however the other regions fare" {
  var past = believing([:crown, :foot, :point, :rind])
  _ = past.sing(2, [:crown, :point])
  _ = past.live(:feast, :stillness, [])

  region = each(Region.crown, :foot, :point, :rind)
  is_felt = each(true, false)
  mask = each(0..32)
  crowd = Region.all.filter(other => if other == region {
    is_felt
  } else {
    (mask >> Int(other)) % 2 == 1
  })

  var one = copy past, other = copy past
  alone = one.live(:sing, :cold, crowd.filter(reached => reached == region))
  together = other.live(:sing, :cold, crowd)
  [mine, theirs] = [alone, together].map(
    verses => verses
      .filter(verse => verse.draft.region == region and verse.draft.kind.is_verdict())
      .map(verse => (verse.sage, verse.phrasing, verse.draft))
  ) else panic("expected two nights")

  expect mine.size == 1 and mine == theirs
}

test "a disappointment is explained away, in a note on the profession" {
  var church = believing([:crown])
  [verse] = church.live(:sing, :stillness, []) else panic("expected one verse")
  expect verse.draft.kind == :explanation and verse.draft.on == church.faith.creeds[0].first_verse
  expect verse.draft.evidence.trials == 1 and church.believers() == [:crown]
}

test "a sign that comes as foretold, or unforetold, is remarked on now and then" {
  var church = believing([:crown]), fulfilled = List<Kind>(), unforetold = List<Kind>()
  for _ in 0..6 {
    fulfilled += kinds(church.live(:sing, :cold, [:crown]).filter(is_by_crown))
    unforetold += kinds(church.live(:tunnel, :cold, [:crown]).filter(is_by_crown))
    _ = church.live(:feast, :glow, [:crown])
  }

  expect Set.of(fulfilled) == Set.of([Kind.fulfillment]) and fulfilled.size < 6
  expect Set.of(unforetold) == Set.of([Kind.difficulty])
}

test "a remark leaves a schism as it was" {
  var church = believing([:crown, :rind])
  _ = church.sing(2, [:crown])
  before = church.faith
  expect kinds(church.live(:sing, :stillness, [])) == [:explanation] and church.faith == before
}

test "a sign's first coming is a wonder, in a chapter of its own" {
  var church = Church(1)
  [first] = church.live(:sing, :cold, [:crown]) else panic("expected one verse")
  expect first.draft.kind == :wonder and first.draft.region == :crown
  expect church.live(:feast, :cold, [:crown]).is_empty()

  [second] = church.live(:tunnel, :cold, [:crown, :foot]) else panic("expected one verse")
  expect second.draft.region == :foot and "{second.citation}" == "1:2"
  expect church.faith.creeds.is_empty()
}

test "a long silence is chronicled" {
  var church = Church(1)
  for _ in 0..400 { _ = church.live(:sing, :stillness, []) }
  expect church.archive.verses.map(verse => verse.draft.evidence.hits) == [7, 40, 365]
}

test "a new sage glosses what the region holds, and looks back on what it has given up" {
  var church = believing([:crown])
  revelation = church.archive.verses.last() else panic("nothing has been revealed")
  _ = church.live(:feast, :blade, [:crown])
  [gloss] = church.live(:tunnel, :blade, [:crown]) else panic("expected one verse")
  expect gloss.draft.kind == :gloss and gloss.draft.on == revelation.citation
  expect gloss.sage != revelation.sage

  _ = church.sing(3, [])
  expect kinds(church.live(:quarrel, :blade, [:crown])) == [:retrospect]
}
