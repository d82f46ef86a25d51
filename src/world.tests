import ./annals { Conduct }
import ./kitchen { Sign }

fn played(seed: u64, acts: [Act]) -> World {
  var world = World(seed)
  for act in acts { _ = world.pass_night(act) }
  world
}

fn signs_in(world: World, region: Region) -> List<Sign> {
  world.church.archive.annals_of(region).days.map(day => day.sign)
}

test "a region's annals hold only what reached it" {
  world = played(1, [:chill, :chill, :slice(:point), :turn, :warm])
  expect signs_in(world, :crown) == [:cold, :cold, :stillness, :overturning, :stillness]
  expect signs_in(world, :point) == [:cold, :cold, :blade, :overturning, :glow]
  expect signs_in(world, :heart) == [:stillness, :cold, :stillness, :stillness, :stillness]
}

test "the annals hold the conduct that the player was shown" (seed: u64, acts: List<Act>) {
  var world = World(seed)
  for today, act in acts {
    shown = Region.all.map(region => world.plan_in(region).conduct)
    _ = world.pass_night(act)
    expect Region.all.map(region => world.church.archive.annals_of(region).days[today].conduct)
      == shown
  }
}

test "left alone, every region does everything" {
  world = played(u64(each(0..5)), List.filled(60, Act.ignore))
  days = world.church.archive.annals_of(each(Region.all)).days
  expect Conduct.all.all(conduct => days.any(day => day.conduct == conduct))
}

test "a region that no act reaches lives as if the cheese were ignored" (
  seed: u64,
  region: Region,
  acts: List<Act>,
) {
  var handled = World(seed), ignored = World(seed)
  for _ in 0..4 {
    for act in acts {
      if handled.cheese.is_reached(region, act) { continue }
      _ = handled.pass_night(act)
      _ = ignored.pass_night(:ignore)
      expect handled.plan_in(region) == ignored.plan_in(region)
      expect handled.prayer_in(region) == ignored.prayer_in(region)
    }
  }

  expect handled.church.archive.annals_of(region) == ignored.church.archive.annals_of(region)
}
