import ./kitchen { Sign }

// The plans for the 90 days from the founding of a doctrine that singing brings this sign.
fn plans_under(sign: Sign, is_denied: Bool = false) -> List<Plan> {
  ritual = Ritual { doctrine: Doctrine { conduct: :sing, sign }, founded: 4 }
  var held = List<Ritual>(), denied = List<Ritual>()
  if is_denied { denied.push(ritual) } else { held.push(ritual) }
  List.filled_by(90, day => plan_day(Fate { seed: 1, day: 4 + day }, :rind, held, denied))
}

test "believers keep the ritual on every third day, and on no other" {
  for day, plan in plans_under(each(Sign.glow, Sign.cold)) {
    expect (plan.motive is :ritual(_)) == (day % 3 == 0)
    if day % 3 == 0 { expect plan.conduct == :sing }
  }
}

test "a conduct that brings a welcome sign is never a sin" {
  expect plans_under(:glow).all(plan => plan.motive is :whim | :ritual(_))
}

test "a conduct that brings a dreaded sign is banned, and the ban is sometimes broken" {
  plans = plans_under(:cold)
  expect plans.all(plan => (plan.conduct == :sing) == (plan.motive is :sin | :ritual(_)))
  expect plans.any(plan => plan.motive == :sin)
  expect plans.any(plan => plan.motive is :abstinence(_))
}

test "dissenters do anything else on the day of the ritual" {
  for day, plan in plans_under(:cold, is_denied: true) {
    if day % 3 == 0 {
      expect plan.motive is :protest(_) and plan.conduct != :sing
    } else {
      expect plan.motive == :whim
    }
  }
}

test "dissenters don't protest at one ritual by keeping another that they deny" {
  hymn = Ritual { doctrine: Doctrine { conduct: :sing, sign: :cold }, founded: 4 }
  supper = Ritual { doctrine: Doctrine { conduct: :feast, sign: :glow }, founded: 7 }
  for day in 7..97 by 3 {
    plan = plan_day(Fate { seed: 1, day }, :rind, [], [hymn, supper])
    expect plan.motive is :protest(_) and plan.conduct is :tunnel | :quarrel
  }
}

// A region holds two doctrines at most, and may deny any number.
test "bans and protests always leave something to do" (
  fate: (u64, u16),
  held: (Ritual, Ritual),
  denied: List<Ritual>,
) {
  plan = plan_day(Fate { seed: fate.0, day: fate.1 }, :rind, [held.0, held.1], denied)
  is_banned = [held.0.doctrine, held.1.doctrine].any(
    doctrine => doctrine.conduct == plan.conduct and not doctrine.sign.is_welcome
  )

  if is_banned { expect plan.motive is :ritual(_) | :sin }
  if plan.motive is :protest(doctrine) { expect plan.conduct != doctrine.conduct }
}

test "dissenters who have left every ritual of the day protest at the first" {
  denied =
    Conduct.all.map(conduct => Ritual { doctrine: Doctrine { conduct, sign: :glow }, founded: 4 })
  plan = plan_day(Fate { seed: u64(each(0..10)), day: 4 }, :rind, [], denied)
  expect plan.motive == :protest(denied[0].doctrine) and plan.conduct != denied[0].doctrine.conduct
}

test "no whim stays away for nine days" (seed: u64, first_day: u16, region: Region) {
  whims = List.filled_by(9, day => inclination(Fate { seed, day: Int(first_day) + day }, region))
  expect Conduct.all.all(conduct => whims.has(conduct))
}
