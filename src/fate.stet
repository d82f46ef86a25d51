// Chance, as a function of the seed and the day. No generator is kept from one roll to the next,
// so neither reading the book nor an act in another region can change what a region rolls.
import random { Rng }
import ./kitchen { Region }

pub type Purpose = mood | conduct | piety | prayer | study | remark | precedence | phrasing

pub data Fate { seed: u64, day: Size }

pub fn Fate.shared_dice(self, purpose: Purpose) -> Rng { @dice_at(Region.all.size, purpose) }
pub fn Fate.dice(self, region: Region, purpose: Purpose) -> Rng { @dice_at(Int(region), purpose) }

fn Fate.dice_at(self, seat: Int, purpose: Purpose) -> Rng {
  random.stream(@seed, (@day * (Region.all.size + 1) + seat) * Purpose.all.size + Int(purpose))
}

// Chooses a wording by the date and the region alone, so it owes nothing to what others say or
// feel. Given five wordings or more, no two regions have the same one on a day.
pub fn Fate.phrasing_in(self, region: Region) -> Size { @day + Int(region) }

pub fn pick<T: Copy>(edit dice: Rng, choices: [T]) -> T {
  require not choices.is_empty()

  choices[dice.below(choices.size)]
}
