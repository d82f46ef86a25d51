// How a sage weighs coincidences. Everything here sees the annals of just one region.
import ./annals {
  Annals, Conduct, Day, Doctrine, Tally, count_failures, failures, holds, is_correct, may_cite,
}

// Sages count only this many days back, so that a long game doesn't set in its ways.
const living_memory = 14

// With more, a region could ban every conduct that a day leaves open to it.
const max_doctrines_held = 2

// A doctrine that pilgrims bring needs less evidence than one that nobody holds yet.
pub table Standard | min_hits: Int | min_percent: Int {
  hunch            | 1             | 50
  hearsay          | 2             | 50
  revelation       | 2             | 66
}

pub fn recent_tally(annals: Annals, doctrine: Doctrine) -> Tally {
  claim result.doctrine == doctrine and is_correct(result, annals.days)

  annals.tally(doctrine, max(annals.days.size - living_memory, 0))
}

// How many more hits there were than chance would give, times the number of days counted. It's
// positive just when the sign came more often after the conduct than after anything else.
pub fn strength(tally: Tally) -> Int {
  tally.hits * tally.other_days() - tally.other_hits * tally.trials
}

pub fn meets(tally: Tally, standard: Standard) -> Bool {
  tally.hits >= standard.min_hits
    and tally.hits * 100 >= tally.trials * standard.min_percent
    and strength(tally) > 0
    and is_remarkable(tally)
}

// Nothing happening is worth explaining only if it keeps recurring in a life that's mostly
// eventful. Otherwise doctrines of the Stillness would crowd out all the rest.
fn is_remarkable(tally: Tally) -> Bool {
  tally.doctrine.sign != :stillness
    or (tally.hits >= 3 and tally.other_hits * 2 < tally.other_days())
}

// The evidence that this conduct brings whatever followed it last time. Sages look at nothing else,
// so they never take up a doctrine that has just let them down.
pub fn latest_coincidence(annals: Annals, conduct: Conduct) -> Tally? {
  claim if result is some(tally) { may_cite(tally, annals.days) and tally.hits >= 1 }
  claim every doctrine: Doctrine {
    (result?.doctrine == doctrine) == (doctrine.conduct == conduct and holds(doctrine, annals.days))
  }

  last_time = try annals.days.last_items(living_memory).last_where(day => day.conduct == conduct)
  recent_tally(annals, Doctrine { conduct, sign: last_time.sign })
}

// The strongest coincidence that's good enough to become doctrine. `held` is what the region
// believes already, and `preached` is what anyone does.
pub fn strongest(annals: Annals, held: [Doctrine], preached: [Doctrine]) -> Tally? {
  claim if result is some(best) { may_cite(best, annals.days) and best.hits >= 2 }
  claim if result is some(best) {
    holds(best.doctrine, annals.days) and not held.has(best.doctrine)
  }

  claim every conduct in Conduct.all {
    if latest_coincidence(annals, conduct) is some(rival) and is_convincing(rival, held, preached) {
      result is some(best) and strength(best) >= strength(rival)
    }
  }

  Conduct.all
    .filter_map(conduct => latest_coincidence(annals, conduct))
    .filter(tally => is_convincing(tally, held, preached))
    .max_by(strength)
}

fn is_convincing(tally: Tally, held: [Doctrine], preached: [Doctrine]) -> Bool {
  has_room(held, tally.doctrine)
    and meets(tally, if preached.has(tally.doctrine) { :hearsay } else { :revelation })
}

// A region gives each conduct one effect, and each sign one cause.
pub fn has_room(held: [Doctrine], doctrine: Doctrine) -> Bool {
  held.size < max_doctrines_held and held.all(other => not are_rivals(other, doctrine))
}

pub fn are_rivals(one: Doctrine, other: Doctrine) -> Bool {
  one.conduct == other.conduct or one.sign == other.sign
}

// A coincidence that would be worth watching for, on a day with this conduct.
pub fn hunch(annals: Annals, held: [Doctrine], conduct: Conduct) -> Tally? {
  tally = try latest_coincidence(annals, conduct)
  if has_room(held, tally.doctrine) and meets(tally, :hunch) { tally } else { none }
}

// The trials since the doctrine last came true, all of which were disappointments.
pub fn doubts(annals: Annals, doctrine: Doctrine) -> Tally {
  claim result.doctrine == doctrine and is_correct(result, annals.days) and result.hits == 0
  claim result.trials == failures(doctrine, annals.days)

  last_hit = annals.days.find_last_where(
    day => day.conduct == doctrine.conduct and day.sign == doctrine.sign
  )

  from = if last_hit is some(index) { index + 1 } else { 0 }
  proof count_failures(doctrine, annals.days, from)
  annals.tally(doctrine, from)
}

// For a doctrine that has just come true: the trials from the time before that, however long ago.
pub fn last_two_hits(annals: Annals, doctrine: Doctrine) -> Tally {
  proved require annals.days.last() == Day { conduct: doctrine.conduct, sign: doctrine.sign }
  claim result.doctrine == doctrine and may_cite(result, annals.days) and result.hits >= 2

  from = annals.days[..annals.days.size - 1].find_last_where(
    day => day.conduct == doctrine.conduct and day.sign == doctrine.sign
  ) else panic("whoever denies a doctrine has once seen it come true")

  annals.tally(doctrine, from)
}

// A doctrine fails in a region when it has let the region down this many times running. That's
// harder to bear while it works for the neighbors.
pub fn patience(holds_elsewhere: Bool) -> Int {
  if holds_elsewhere { 2 } else { 3 }
}

// The evidence that the doctrine holds here: it came true when last tried, within living memory.
pub fn confirmation(annals: Annals, doctrine: Doctrine) -> Tally? {
  claim (result is not none) == holds(doctrine, annals.days)

  evidence = try latest_coincidence(annals, doctrine.conduct)
  if evidence.doctrine == doctrine { evidence } else { none }
}
