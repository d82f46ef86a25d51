// The two sides of a schism, and what the dissenters teach in place of the doctrine.
import ./annals { Conduct, Doctrine }

pub table Orthodoxy | title: Str {
  ancient           | "Old"
  strict            | "Strict"
  literal           | "Literal"
  primitive         | "Primitive"
  unbudging         | "Unbudging"
}

pub table Heresy | title: Str {
  allegory       | "Allegorical"
  postponement   | "Patient"
  inwardness     | "Inward"
  geography      | "Provincial"
  reversal       | "Backward"
  exemption      | "Free"
  chance         | "Doubting"
}

pub data Schism { orthodoxy: Orthodoxy, heresy: Heresy }

// Each school takes the title whose turn it is, or the next that none of `running` has. Those are
// the other schisms over the same conduct. The lists' sizes have no common factor, so where no
// title is taken, 35 turns in a row give 35 different pairs.
pub fn choose_titles(turn: Size, running: [Schism]) -> Schism {
  Schism {
    orthodoxy: next_free(Orthodoxy.all, turn, running.map(schism => schism.orthodoxy)),
    heresy: next_free(Heresy.all, turn, running.map(schism => schism.heresy)),
  }
}

fn next_free<T: Equal + Copy>(titles: [T], turn: Size, taken: [T]) -> T {
  claim not taken.has(result)

  for skipped in 0..titles.size {
    title = titles[(turn + skipped) % titles.size]
    if not taken.has(title) { return title }
  }

  // Each schism has a keeper, and no region keeps two doctrines about one conduct.
  panic("a conduct has no more schisms than there are regions")
}

pub fn Schism.keepers(self, doctrine: Doctrine) -> Text {
  "{@orthodoxy.title} {practitioners(doctrine.conduct)}"
}

pub fn Schism.dissenters(self, doctrine: Doctrine) -> Text {
  "{@heresy.title} {practitioners(doctrine.conduct)}"
}

// Whether they're schisms over different doctrines, and have a school of the same name.
pub spec fn clash(one: Schism?, over: Doctrine, other: Schism?, other_over: Doctrine) -> Bool {
  (some(ours), some(theirs)) = (one, other) else return false
  over != other_over
    and over.conduct == other_over.conduct
    and (ours.orthodoxy == theirs.orthodoxy or ours.heresy == theirs.heresy)
}

table practitioners(conduct: Conduct) -> Str {
  :tunnel  => "Tunnelers"
  :sing    => "Singers"
  :quarrel => "Quarrelers"
  :feast   => "Feasters"
}

pub fn Schism.teaching(self, doctrine: Doctrine) -> Text {
  sign = doctrine.sign.named()
  acting = doctrine.conduct.gerund
  match @heresy {
    :allegory => "{sign} was always a figure of speech"
    :postponement => "{sign} is being saved up, and will come all at once at the end of the Cheese"
    :inwardness => "true {acting} is done inwardly, while appearing to do something else"
    :geography => "the law of {acting} was only ever meant for foreigners"
    :reversal => "it is {sign} that brings {acting}, but in advance"
    :exemption => "the Hand has excused us from {sign}, as we are now perfect"
    :chance => "{sign} may have nothing to do with us, though we would not say so to the young"
  }
}
