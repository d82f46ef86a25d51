// What one region has lived through. This is all that its worms have to go on.
import ./kitchen { Sign }

pub table Conduct | present: Str | past: Str   | gerund: Str {
  tunnel          | "tunnel"     | "tunneled"  | "tunneling"
  sing            | "sing"       | "sang"      | "singing"
  quarrel         | "quarrel"    | "quarreled" | "quarreling"
  feast           | "feast"      | "feasted"   | "feasting"
}

// What the worms did by day, and what they felt that night.
pub data Day { conduct: Conduct, sign: Sign }

// Days are indexed from 0 here, and shown to the player from 1.
pub type Annals { pub readonly days: List<Day> = [], signs_felt: List<Sign> = [] }
  claim every sign: Sign { @signs_felt.has(sign) == @days.any(day => day.sign == sign) }

pub fn Annals.new() -> Annals { Annals {} }

pub fn Annals.record(edit self, day: Day) {
  claim @days == old @days + [day]

  @days.push(day)
  @signs_felt.push_unique(day.sign)
}

pub fn Annals.has_felt(self, sign: Sign) -> Bool {
  claim result == @days.any(day => day.sign == sign)

  @signs_felt.has(sign)
}
