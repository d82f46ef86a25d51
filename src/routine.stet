// How a region decides what to do with its day: by whim, unless its faith has other ideas.
import ./annals { Conduct, Doctrine }
import ./faith { Ritual }
import ./fate { Fate, pick }
import ./kitchen { Region }

pub type Motive =
  | whim
  | ritual(Doctrine)
  | abstinence(Doctrine)
  | sin
  | protest(Doctrine)
  | ordeal(Doctrine)

pub data Plan { conduct: Conduct, motive: Motive }

spec fn asks_for(rituals: [Ritual], today: Size, conduct: Conduct) -> Bool {
  any ritual in rituals {
    ritual.doctrine.conduct == conduct and (today - ritual.founded) % 3 == 0
  }
}

spec fn forbids(rituals: [Ritual], conduct: Conduct) -> Bool {
  any ritual in rituals {
    ritual.doctrine.conduct == conduct and not ritual.doctrine.sign.is_welcome
  }
}

// Believers keep a ritual that's due, and break a ban only for that or as a sin. Dissenters do what
// a denied ritual asks only to keep one of their own, or for want of anything else.
pub spec fn is_observant(plan: Plan, today: Size, held: [Ritual], denied: [Ritual]) -> Bool {
  if any conduct in Conduct.all { asks_for(held, today, conduct) } {
    return plan.motive is :ritual(_) and asks_for(held, today, plan.conduct)
  }

  is_cornered = every conduct in Conduct.all {
    asks_for(denied, today, conduct) or forbids(held, conduct)
  }

  plan.motive is not :ritual(_)
    and forbids(held, plan.conduct) == (plan.motive == :sin)
    and (is_cornered or not asks_for(denied, today, plan.conduct))
}

// `held` is what the region believes, and `denied` is what it dissents from. Every doctrine has a
// ritual, so that it keeps being put to the test. One with a dreaded sign also bans its conduct on
// the days between.
pub fn plan_day(fate: Fate, region: Region, held: [Ritual], denied: [Ritual]) -> Plan {
  claim match result.motive {
    :ritual(doctrine) | :abstinence(doctrine) => held.any(ritual => ritual.doctrine == doctrine)
    :protest(doctrine) => denied.any(ritual => ritual.doctrine == doctrine)
    :whim | :sin => true
    :ordeal(_) => false
  }

  claim is_observant(result, fate.day, held, denied)

  var dice = fate.dice(region, :piety)
  due = held.filter(ritual => ritual.is_due(fate.day))
  if dice.choice(due) is some(ritual) {
    return Plan { conduct: ritual.doctrine.conduct, motive: :ritual(ritual.doctrine) }
  }

  bans = held.map(ritual => ritual.doctrine).filter(doctrine => not doctrine.sign.is_welcome)
  allowed = Conduct.all.filter(conduct => bans.all(doctrine => doctrine.conduct != conduct))
  shunned = denied.filter(ritual => ritual.is_due(fate.day)).map(ritual => ritual.doctrine)
  prove every conduct: Conduct { allowed.has(conduct) != forbids(held, conduct) }
  prove every conduct: Conduct {
    shunned.any(doctrine => doctrine.conduct == conduct) == asks_for(denied, fate.day, conduct)
  }

  if shunned.first() is some(target) {
    others = allowed.filter(conduct => conduct != target.conduct)
    blameless = others.filter(conduct => shunned.all(doctrine => doctrine.conduct != conduct))
    prove every conduct: Conduct {
      blameless.has(conduct) == (allowed.has(conduct) and not asks_for(denied, fate.day, conduct))
    }

    conduct = pick(edit dice, if blameless.is_empty() { others } else { blameless })
    return Plan { conduct, motive: :protest(target) }
  }

  wish = inclination(fate, region)
  ban = bans.first_where(doctrine => doctrine.conduct == wish)
    else return Plan { conduct: wish, motive: :whim }

  if dice.below(3) == 0 { return Plan { conduct: wish, motive: :sin } }
  Plan { conduct: pick(edit dice, allowed), motive: :abstinence(ban) }
}

// Whims are dealt in rounds that hold every conduct and one spare, so that a player who's waiting
// for one never waits long. The regions share a deal but for one swap each, which gives them
// coincidences in common.
fn inclination(fate: Fate, region: Region) -> Conduct {
  round_size = Conduct.all.size + 1
  round = Fate { ..fate, day: fate.day / round_size }
  var shared = round.shared_dice(:mood), own = round.dice(region, :conduct)
  var deal = Conduct.all[..] + [pick(edit shared, Conduct.all)]
  shared.shuffle(edit deal)
  deal.swap(own.below(round_size), own.below(round_size))
  deal[fate.day % round_size]
}
