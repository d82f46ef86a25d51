// The nights on which a schism's two schools stake their doctrine.
import ./annals { Doctrine }
import ./verse { Citation }

const days_between_ordeals = 6

// What both schools know of a Challenge. Days are indexed from 0.
pub data Challenge { doctrine: Doctrine, verse: Citation, first_day: Size }

// The day of the next ordeal, which may be today.
pub fn Challenge.next_day(self, today: Size) -> Int {
  if today <= @first_day { return @first_day }
  today + (@first_day - today).floor_mod(days_between_ordeals)
}

pub fn Challenge.is_due(self, today: Size) -> Bool { @next_day(today) == today }

test "an ordeal comes on the day named, and on every sixth day after it" {
  challenge = Challenge {
    doctrine: Doctrine { conduct: :sing, sign: :cold },
    verse: Citation { chapter: 1, number: 5 },
    first_day: 8,
  }

  expect [0, 2, 7, 8, 9, 11, 14, 15].map(today => challenge.next_day(today))
    == [8, 8, 8, 8, 14, 14, 14, 20]
}
