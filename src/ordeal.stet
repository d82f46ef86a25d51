// The nights on which a schism's two schools stake their doctrine.
import ./annals { Annals, Doctrine, Tally, coincidences, may_cite }
import ./ordeal_rules { due_verdict }
import ./sages
import ./verse { Citation, Kind, Verse }

const days_between_ordeals = 6

// What both schools know of a Challenge. Days are indexed from 0.
pub data Challenge { doctrine: Doctrine, verse: Citation, first_day: Size }

pub spec fn Challenge.is_made_in(self, verse: Verse) -> Bool {
  verse.citation == @verse
    and verse.draft.kind == :challenge
    and verse.draft.evidence.doctrine == @doctrine
    and verse.draft.ordeal == @first_day
}

pub spec fn Challenge.announces(self, day: Int) -> Bool {
  day >= @first_day and (day - @first_day) % 6 == 0
}

// The day of the next ordeal, which may be today.
pub fn Challenge.next_day(self, today: Size) -> Int {
  claim result >= today and @announces(result)
  claim every day in today..result { not @announces(day) }

  if today <= @first_day { return @first_day }
  today + (@first_day - today).floor_mod(days_between_ordeals)
}

pub fn Challenge.is_due(self, today: Size) -> Bool {
  claim result == @announces(today)

  @next_day(today) == today
}

table verdict_kind(is_keeper: Bool, is_felt: Bool) -> Kind {
  true  | true  => :vindication
  true  | false => :defeat
  false | true  => :returning
  false | false => :refutation
}

// What a region makes of tonight's ordeal. It's given only that region's annals and school.
pub fn verdict(annals: Annals, doctrine: Doctrine, is_keeper: Bool) -> (Kind, Tally) {
  proved require annals.days.size > 0
    and annals.days[annals.days.size - 1].conduct == doctrine.conduct
  proved require coincidences(doctrine, annals.days) >= 2
  claim result.0 == due_verdict(is_keeper, doctrine, annals.days)
  claim result.1.doctrine == doctrine and may_cite(result.1, annals.days)
  claim match result.0 {
    :vindication => result.1.hits >= 1
    :returning => result.1.hits >= 2
    :defeat => result.1.hits == 0 and result.1.trials >= 1
    else => true
  }

  kind = verdict_kind(is_keeper, annals.days.last()?.sign == doctrine.sign)
  evidence = match kind {
    :defeat => sages.doubts(annals, doctrine)
    :returning => sages.last_two_hits(annals, doctrine)

    // A dissenter's doubts would go back over the whole schism at every ordeal.
    else => sages.recent_tally(annals, doctrine)
  }

  (kind, evidence)
}

test "an ordeal comes on the day named, and on every sixth day after it" {
  challenge = Challenge {
    doctrine: Doctrine { conduct: :sing, sign: :cold },
    verse: Citation { chapter: 1, number: 5 },
    first_day: 8,
  }

  expect [0, 2, 7, 8, 9, 11, 14, 15].map(today => challenge.next_day(today))
    == [8, 8, 8, 8, 14, 14, 14, 20]
}
