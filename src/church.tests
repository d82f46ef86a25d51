import ./annals { Conduct }
import ./kitchen { Sign }
import ./verse { Verse }

// Every region has this conduct, but only these feel the sign. Returns what is written that night.
fn Church.live(edit self, conduct: Conduct, sign: Sign, reached: [Region]) -> List<Verse> {
  written = @chronicle.verses.size
  fate = Fate { seed: 1, day: @chronicle.annals_of(:crown).days.size }
  for region in Region.all {
    @record(region, Day { conduct, sign: if reached.has(region) { sign } else { :stillness } })
  }

  @deliberate(fate)
  copy @chronicle.verses[written..]
}

fn kinds(verses: [Verse]) -> List<Kind> { verses.map(verse => verse.draft.kind) }

// A church in which these regions are one night short of finding that singing brings the Cold.
fn on_the_brink(regions: [Region]) -> Church {
  var church = Church(1)
  _ = church.live(:sing, :cold, regions)
  _ = church.live(:feast, :stillness, [])
  church
}

fn Church.believers(self) -> List<Region> {
  (@faith.creeds.first() else panic("nothing has been revealed")).believers()
}

test "one region reveals a doctrine, and others that have met it convert" {
  var church = on_the_brink([:crown, :rind])
  written = church.live(:sing, :cold, [:crown, :rind, :foot])
  expect kinds(written).filter(kind => kind.is_profession) == [:revelation, :conversion]
  expect written.last()?.draft.on == written[0].citation
  expect church.believers() == [:crown, :rind]
}

test "a region holds at most two doctrines" {
  var church = Church(1)
  for _ in 0..3 {
    _ = church.live(:sing, :cold, [:crown])
    _ = church.live(:feast, :glow, [:crown])
    _ = church.live(:tunnel, :brine, [:crown])
  }

  expect church.faith.held_in(:crown).map(creed => creed.doctrine.sign) == [:cold, :glow]
}
