// How the tests play the game.
import random { Rng }

// A night's act as it's typed, and the sign of those that it reaches.
pub table Move | line: Str     | sign: Str {
  ignore       | "ignore"      | "Stillness"
  chill        | "chill"       | "Cold"
  warm         | "warm"        | "Glow"
  turn         | "turn"        | "Overturning"
  wash         | "wash"        | "Brine"
  knock        | "knock"       | "Thunder"
  slice        | "slice"       | "Blade"
  slice_heart  | "slice heart" | "Blade"
  sniff        | "sniff"       | "Breath"
  sniff_crown  | "sniff crown" | "Breath"
}

// The acts of a player with three favorites, who therefore makes coincidences often.
pub fn habits<T: Copy>(edit dice: Rng, acts: [T], nights: Size) -> List<T> {
  favorites = dice.sample(acts, 3)
  List.filled_by(nights, _ => favorites[dice.below(3)])
}
