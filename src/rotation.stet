// Chooses each new verse's wording. Verdicts apart, the wordings of one kind take turns, so that
// none comes twice running.
import ./fate { Fate }
import ./kitchen { Region }
import ./verse { Kind }

pub type Rotation { turns: Map<Kind, Size> = Map() }

pub fn Rotation.new() -> Rotation { Rotation {} }

// The turn that the next verse of this kind will take. The first is left to chance.
pub fn Rotation.next_turn(self, fate: Fate, kind: Kind) -> Size {
  @turns.get(kind) else fate.shared_dice(:phrasing).below(1000)
}

pub fn Rotation.take_phrasing(edit self, fate: Fate, kind: Kind, region: Region) -> Size {
  // If verdicts took turns, the wording of one would depend on how the other regions had fared.
  if kind.is_verdict() { return fate.phrasing_in(region) }

  turn = @next_turn(fate, kind)
  @turns[kind] = turn + 1
  turn
}

test "verses of a kind take turns, and verdicts take none" (seed: u64) {
  kind = each(Kind.all)
  fate = Fate { seed, day: 9 }
  var rotation = Rotation()
  first = rotation.take_phrasing(fate, kind, :rind)
  second = rotation.take_phrasing(fate, kind, :rind)
  expect second == if kind.is_verdict() { first } else { first + 1 }
}
