// The nights on which a schism's two schools stake their doctrine.
import ./annals { Annals, Doctrine, Tally }
import ./sages
import ./verse { Citation, Kind }

const days_between_ordeals = 6

// What both schools know of a Challenge. Days are indexed from 0.
pub data Challenge { doctrine: Doctrine, verse: Citation, first_day: Size }

// The day of the next ordeal, which may be today.
pub fn Challenge.next_day(self, today: Size) -> Int {
  if today <= @first_day { return @first_day }
  today + (@first_day - today).floor_mod(days_between_ordeals)
}

pub fn Challenge.is_due(self, today: Size) -> Bool { @next_day(today) == today }

table verdict_kind(is_keeper: Bool, is_felt: Bool) -> Kind {
  true  | true  => :vindication
  true  | false => :defeat
  false | true  => :returning
  false | false => :refutation
}

// What a region makes of tonight's ordeal. It's given only that region's annals and school.
pub fn verdict(annals: Annals, doctrine: Doctrine, is_keeper: Bool) -> (Kind, Tally) {
  kind = verdict_kind(is_keeper, annals.days.last()?.sign == doctrine.sign)
  evidence = match kind {
    :defeat => sages.doubts(annals, doctrine)
    :returning => sages.last_two_hits(annals, doctrine)

    // A dissenter's doubts would go back over the whole schism at every ordeal.
    else => sages.recent_tally(annals, doctrine)
  }

  (kind, evidence)
}

test "an ordeal comes on the day named, and on every sixth day after it" {
  challenge = Challenge {
    doctrine: Doctrine { conduct: :sing, sign: :cold },
    verse: Citation { chapter: 1, number: 5 },
    first_day: 8,
  }

  expect [0, 2, 7, 8, 9, 11, 14, 15].map(today => challenge.next_day(today))
    == [8, 8, 8, 8, 14, 14, 14, 20]
}
