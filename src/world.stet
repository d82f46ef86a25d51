// The cheese and everyone in it, and the passing of one night.
import ./annals { Day, is_felt, may_cite }
import ./church { Church, Outcome }
import ./fate { Fate }
import ./kitchen { Act, Cheese, Region, promised_sign }
import ./name { Name }
import ./ordeal_rules { is_lawful_night, verdicts_are_written }
import ./prayer { Prayer, Utterance }
import ./routine { Plan, is_observant }

pub type World {
  pub readonly seed: u64,
  pub readonly today: Size = 0,
  pub readonly cheese: Cheese = Cheese(),
  pub readonly church: Church,
}
  claim every region: Region { @church.days_in(region).size == @today }
  claim @church.faith.is_in_order()
  claim every method {
    @church.archive.verses.starts_with((old @church).archive.verses)
  }

pub fn World.new(seed: u64) -> World { World { seed, church: Church(seed) } }
pub fn World.fate(self) -> Fate { Fate { seed: @seed, day: @today } }
pub fn World.rename(edit self, take name: Name) { @church.rename(name) }

pub spec fn World.is_renamed(self, was: World, name: Name) -> Bool {
  @church.is_renamed(was.church, name) and identical(self, World { ..was, church: @church })
}

pub fn World.plan_in(self, region: Region) -> Plan {
  // Worms keep only their own doctrines, and protest only at those that they've left.
  claim match result.motive {
    :ritual(doctrine) | :abstinence(doctrine) => @church.faith.believes(region, doctrine)
    :protest(doctrine) => @church.faith.stance(region, doctrine) == :dissents
    :ordeal(doctrine) => @church.faith.stance(region, doctrine) != :unmoved
    :whim | :sin => true
  }

  // An ordeal comes before any ban, protest or ritual.
  claim match @church.faith.summons(region, @today) {
    some(challenge) =>
      result.motive == :ordeal(challenge.doctrine) and result.conduct == challenge.doctrine.conduct
    none => result.motive is not :ordeal(_)
      and is_observant(
        result,
        @today,
        @church.faith.kept_in(region),
        @church.faith.denied_in(region),
      )
  }

  if @church.faith.summons(region, @today) is some(challenge) {
    return Plan { conduct: challenge.doctrine.conduct, motive: :ordeal(challenge.doctrine) }
  }

  routine.plan_day(@fate(), region, @church.faith.kept_in(region), @church.faith.denied_in(region))
}

pub fn World.prayer_in(self, region: Region) -> Prayer {
  // A prayer's counts, and its sign, come from the speaker's own annals.
  claim if result is :hunch(tally) { may_cite(tally, @church.days_in(region)) }
  claim if result.sign() is some(sign) { is_felt(sign, @church.days_in(region)) }

  held = @church.faith.doctrines_in(region)
  prayer.compose(@church.archive.annals_of(region), held, @plan_in(region))
}

pub fn World.utterance_in(self, region: Region) -> Utterance {
  @prayer_in(region).worded(@fate().phrasing_in(region))
}

// The regions whose prayers this act would answer.
pub fn World.granted_by(self, act: Act) -> List<Region> {
  Region.all.filter(region => @utterance_in(region).is_granted_by(@cheese.felt_in(region, act)))
}

fn World.day_in(self, region: Region, act: Act) -> Day {
  // An act that misses a region leaves no trace there.
  claim if not @cheese.is_reached(region, act) { result.sign == :stillness }

  Day { conduct: @plan_in(region).conduct, sign: @cheese.felt_in(region, act) }
}

spec fn World.due_day(self, region: Region, act: Act) -> Day {
  Day { conduct: @plan_in(region).conduct, sign: promised_sign(@cheese, region, act) }
}

pub fn World.pass_night(edit self, act: Act) -> List<Outcome> {
  // Each region's annals gain what it really did, and what really reached it.
  claim every region: Region {
    @church.days_in(region) == (old @church).days_in(region) + [(old self).due_day(region, act)]
  }

  claim @cheese.is_upside_down == ((old @cheese).is_upside_down != (act == :turn))
  claim @cheese.previous_act == act and @today == old @today + 1
  claim is_lawful_night((old @church).faith, @church.faith, @church.archive.annals, old @today)
  claim verdicts_are_written((old @church).faith, @church.archive, old @today)

  outcomes = @church.pass_night(@fate(), Region.all.map(region => @day_in(region, act)))
  @cheese.undergo(act)
  @today += 1
  outcomes
}

// Whatever has gone on elsewhere, a region's conduct and prayer come from the seed, the date, its
// own annals, the doctrines that it holds or denies, with their ritual days, and which of them it
// has to put to the ordeal today.
pub proof fn a_day_ignores_other_regions(one: World, other: World, region: Region) {
  require one.seed == other.seed and one.today == other.today
  require identical(
    one.church.archive.annals[Int(region)],
    other.church.archive.annals[Int(region)],
  )
  require one.church.faith.doctrines_in(region) == other.church.faith.doctrines_in(region)
  require one.church.faith.kept_in(region) == other.church.faith.kept_in(region)
  require one.church.faith.denied_in(region) == other.church.faith.denied_in(region)
  require one.church.faith.summons(region, one.today)?.doctrine
    == other.church.faith.summons(region, other.today)?.doctrine
  claim if one.plan_in(region) returns plan and other.plan_in(region) returns other_plan {
    plan == other_plan
  }

  claim if one.prayer_in(region) returns said and other.prayer_in(region) returns other_said {
    said == other_said
  }
}
