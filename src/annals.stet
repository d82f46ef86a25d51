// What one region has lived through. This is all that its worms have to go on.
import ./kitchen { Sign }

pub table Conduct | present: Str | past: Str   | gerund: Str {
  tunnel          | "tunnel"     | "tunneled"  | "tunneling"
  sing            | "sing"       | "sang"      | "singing"
  quarrel         | "quarrel"    | "quarreled" | "quarreling"
  feast           | "feast"      | "feasted"   | "feasting"
}

// What the worms did by day, and what they felt that night.
pub data Day { conduct: Conduct, sign: Sign }

// Days are indexed from 0 here, and shown to the player from 1.
pub type Annals {
  pub readonly days: List<Day> = [],
  pub readonly run_length: Size = 0,  // how many nights running have had the latest sign
  signs_felt: List<Sign> = [],
}
  claim every sign: Sign { @signs_felt.has(sign) == @days.any(day => day.sign == sign) }

  // The latest sign really has come on `run_length` nights running.
  claim @run_length <= @days.size and every i in @days.size - @run_length..@days.size {
    @days[i].sign == @days[@days.size - 1].sign
  }

pub fn Annals.new() -> Annals { Annals {} }

pub fn Annals.record(edit self, day: Day) {
  claim @days == old @days + [day]

  @run_length = if @days.last()?.sign == day.sign { @run_length + 1 } else { 1 }
  @days.push(day)
  @signs_felt.push_unique(day.sign)
}

pub fn Annals.is_untouched(self) -> Bool {
  claim result == @days.all(day => day.sign == :stillness)

  @signs_felt.all(sign => sign == :stillness)
}

// The belief that a conduct brings a sign.
pub data Doctrine { conduct: Conduct, sign: Sign }

// How often the doctrine's sign has followed its conduct.
pub spec fn coincidences(doctrine: Doctrine, days: [Day]) -> Int {
  days.count(day => day.conduct == doctrine.conduct and day.sign == doctrine.sign)
}

pub spec fn is_felt(sign: Sign, days: [Day]) -> Bool { days.any(day => day.sign == sign) }

// How many times the conduct has been tried since it last brought the sign.
pub spec fn failures(doctrine: Doctrine, days: [Day]) -> Int {
  claim result >= 0

  last = days.last() else return 0
  before = failures(doctrine, days[..days.size - 1])
  if last.conduct != doctrine.conduct { return before }
  if last.sign == doctrine.sign { 0 } else { before + 1 }
}

// The doctrine came true when last tried, within the last 14 days.
pub spec fn holds(doctrine: Doctrine, days: [Day]) -> Bool {
  any i in max(days.size - 14, 0)..days.size {
    days[i].conduct == doctrine.conduct
      and days[i].sign == doctrine.sign
      and every j in i + 1..days.size { days[j].conduct != doctrine.conduct }
  }
}

pub proof fn count_failures(doctrine: Doctrine, days: [Day], from: Int) {
  require 0 <= from <= days.size
  require from == 0 or days[from - 1] == Day { conduct: doctrine.conduct, sign: doctrine.sign }
  require every i in from..days.size {
    days[i].conduct != doctrine.conduct or days[i].sign != doctrine.sign
  }

  claim failures(doctrine, days) == days[from..].count(day => day.conduct == doctrine.conduct)

  if from < days.size { count_failures(doctrine, days[..days.size - 1], from) }
}

pub proof fn what_holds_has_not_failed(doctrine: Doctrine, days: [Day]) {
  claim if holds(doctrine, days) { failures(doctrine, days) == 0 }
}

// The evidence for a doctrine over the days `from..to`.
pub data Tally {
  doctrine: Doctrine,
  from: Size,
  to: Size,
  trials: Size,      // days with the conduct
  hits: Size,        // days with the conduct and the sign
  other_hits: Size,  // days with the sign but some other conduct
}

pub fn Tally.other_days(self) -> Int { @to - @from - @trials }

pub spec fn is_correct(tally: Tally, days: [Day]) -> Bool {
  tally.from <= tally.to <= days.size and has_counts(tally, days[tally.from..tally.to])
}

// The tally is correct, runs up to last night, and is about a sign that has come.
pub spec fn may_cite(tally: Tally, days: [Day]) -> Bool {
  is_correct(tally, days) and tally.to == days.size and is_felt(tally.doctrine.sign, days)
}

spec fn has_counts(tally: Tally, span: [Day]) -> Bool {
  conduct = tally.doctrine.conduct
  sign = tally.doctrine.sign
  tally.trials == span.count(day => day.conduct == conduct)
    and tally.hits == span.count(day => day.conduct == conduct and day.sign == sign)
    and tally.other_hits == span.count(day => day.conduct != conduct and day.sign == sign)
}

pub proof fn hits_are_coincidences(tally: Tally, days: [Day]) {
  require is_correct(tally, days)
  claim tally.hits <= coincidences(tally.doctrine, days)
}

// Counts from the given day up to the latest.
pub fn Annals.tally(self, doctrine: Doctrine, from: Size) -> Tally {
  require from <= @days.size
  claim result.doctrine == doctrine and result.from == from and result.to == @days.size
  claim is_correct(result, @days)

  var tally = Tally { doctrine, from, to: @days.size, trials: 0, hits: 0, other_hits: 0 }
  for day in @days[from..] {
    if day.conduct == doctrine.conduct {
      tally.trials += 1
      if day.sign == doctrine.sign { tally.hits += 1 }
    } else if day.sign == doctrine.sign {
      tally.other_hits += 1
    }
  }

  tally
}
