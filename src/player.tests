// How the tests play the game.
import random { Rng }
import ./annals { Conduct }
import ./game { Game, world_of }
import ./kitchen { Region }
import ./printed { flowed }

// The answer, with its line breaks and indentation taken out.
pub fn say(edit game: Game, line: Str) -> Text { flowed(game.answer(line).lines) }

// A game of that cheese, after commands that are separated by commas.
pub fn played(seed: u64, commands: Str) -> Game {
  var game = Game(seed)
  for line in commands.split(',') { _ = game.answer(line) }
  game
}

// In cheese 227, these split the Foot from the Crown on day 7, over whether singing brings the
// Blade.
pub const blade_schism = "slice heart, ignore, ignore, ignore, slice heart, slice crown, ignore"

// In cheese 190, these lead to two ordeals on day 16, and the Crown and the Foot are party to both.
pub const two_schisms = "sniff rind, turn, turn, sniff rind, sniff rind, turn, turn, turn, ignore, "
  + "ignore, turn, ignore, ignore, turn, ignore"

// Gives the command whenever the region has that conduct, until an answer has the awaited words.
pub fn train(edit game: Game, region: Region, conduct: Conduct, line: Str, awaited: Str) {
  for _ in 0..60 {
    is_cue = world_of(game).plan_in(region).conduct == conduct
    if say(edit game, if is_cue { line } else { "ignore" }).contains(awaited) { return }
  }

  panic("the awaited words never came")
}

// A verse as its chapter prints it, from its heading to the end of its count.
pub fn verse_at(edit game: Game, chapter: Int, number: Int) -> Text {
  lines = game.answer("read {chapter}").lines
  lead = "{chapter}:{number} "
  first = lines.find_where(line => line.starts_with(lead)) else panic("no verse")
  "{flowed(lines[first..]).trim_prefix(lead).cut(')').0})"
}

// A night's act as it's typed, and the sign of those that it reaches.
pub table Move | line: Str     | sign: Str {
  ignore       | "ignore"      | "Stillness"
  chill        | "chill"       | "Cold"
  warm         | "warm"        | "Glow"
  turn         | "turn"        | "Overturning"
  wash         | "wash"        | "Brine"
  knock        | "knock"       | "Thunder"
  slice        | "slice"       | "Blade"
  slice_heart  | "slice heart" | "Blade"
  sniff        | "sniff"       | "Breath"
  sniff_crown  | "sniff crown" | "Breath"
}

// The acts of a player with three favorites, who therefore makes coincidences often.
pub fn habits<T: Copy>(edit dice: Rng, acts: [T], nights: Size) -> List<T> {
  favorites = dice.sample(acts, 3)
  List.filled_by(nights, _ => favorites[dice.below(3)])
}
