// How a night may change what's believed. These are terms for claims, and the game runs none of
// them. `annals` has each region's, with tonight already in them.
import ./annals { Annals, Doctrine, failures, holds, what_holds_has_not_failed }
import ./faith { Faith }
import ./kitchen { Region }

// The doctrine holds for one of its believers.
pub spec fn is_upheld(faith: Faith, annals: [Annals; 5], doctrine: Doctrine) -> Bool {
  any region: Region {
    faith.believes(region, doctrine) and holds(doctrine, annals[Int(region)].days)
  }
}

// The doctrine has failed the region three times running, or twice while it holds for a believer.
pub spec fn is_past_bearing(
  faith: Faith,
  annals: [Annals; 5],
  region: Region,
  doctrine: Doctrine,
) -> Bool {
  failed = failures(doctrine, annals[Int(region)].days)
  failed >= 3 or (failed == 2 and is_upheld(faith, annals, doctrine))
}

// Believers keep a doctrine until it's past bearing, and then they do give it up.
pub spec fn believers_follow_evidence(was: Faith, now: Faith, annals: [Annals; 5]) -> Bool {
  every region: Region {
    every doctrine: Doctrine {
      if was.believes(region, doctrine) {
        now.believes(region, doctrine) != is_past_bearing(was, annals, region, doctrine)
      }
    }
  }
}

// A region takes up only a doctrine that holds there.
pub spec fn converts_have_cause(was: Faith, now: Faith, annals: [Annals; 5]) -> Bool {
  every region: Region {
    every doctrine: Doctrine {
      if now.believes(region, doctrine) and not was.believes(region, doctrine) {
        holds(doctrine, annals[Int(region)].days)
      }
    }
  }
}

// A region becomes a dissenter only when a doctrine that it believed has failed it twice running.
// Where there was no schism, one begins just when that happens while the doctrine holds for another
// believer.
pub spec fn schisms_have_cause(was: Faith, now: Faith, annals: [Annals; 5]) -> Bool {
  every region: Region {
    every doctrine: Doctrine {
      is_let_down =
        was.believes(region, doctrine) and failures(doctrine, annals[Int(region)].days) >= 2

      if was.is_split(doctrine) {
        is_let_down or was.dissents(region, doctrine) or not now.dissents(region, doctrine)
      } else {
        now.dissents(region, doctrine) == (is_let_down and is_upheld(was, annals, doctrine))
      }
    }
  }
}

// What any number of reviews may do. A night has all of its reviews first.
pub spec fn is_review(was: Faith, now: Faith, annals: [Annals; 5]) -> Bool {
  every region: Region {
    every doctrine: Doctrine {
      upheld = is_upheld(was, annals, doctrine)
      may_leave = was.believes(region, doctrine) and is_past_bearing(was, annals, region, doctrine)
      now.stance(region, doctrine) == was.stance(region, doctrine)
        or match now.stance(region, doctrine) {
          :believes(_) => false
          :dissents => may_leave and (upheld or was.is_split(doctrine))
          :unmoved => (may_leave or was.dissents(region, doctrine)) and not upheld
        }
    }
  }
}

// The region has no reason left to give the doctrine up tonight.
pub spec fn is_reviewed(
  faith: Faith,
  annals: [Annals; 5],
  region: Region,
  doctrine: Doctrine,
) -> Bool {
  not (faith.believes(region, doctrine) and is_past_bearing(faith, annals, region, doctrine))
}

// What any number of professions may do.
pub spec fn is_seeking(was: Faith, now: Faith, annals: [Annals; 5]) -> Bool {
  every region: Region {
    every doctrine: Doctrine {
      now.stance(region, doctrine) == was.stance(region, doctrine)
        or (now.believes(region, doctrine) and holds(doctrine, annals[Int(region)].days))
    }
  }
}

// No review costs a doctrine a believer for whom it holds, so the order of reviews doesn't matter.
pub proof fn reviews_keep_witnesses(was: Faith, now: Faith, annals: [Annals; 5]) {
  require is_review(was, now, annals)
  claim every doctrine: Doctrine {
    is_upheld(now, annals, doctrine) == is_upheld(was, annals, doctrine)
  }

  prove every region: Region {
    every doctrine: Doctrine {
      if holds(doctrine, annals[Int(region)].days) {
        now.believes(region, doctrine) == was.believes(region, doctrine)
      }
    }
  } by {
    what_holds_has_not_failed(doctrine, annals[Int(region)].days)
  }
}

pub proof fn reviews_add_up(was: Faith, then: Faith, now: Faith, annals: [Annals; 5]) {
  require is_review(was, then, annals) and is_review(then, now, annals)
  claim is_review(was, now, annals)
  claim every region: Region {
    every doctrine: Doctrine {
      if is_reviewed(then, annals, region, doctrine) { is_reviewed(now, annals, region, doctrine) }
    }
  }

  reviews_keep_witnesses(was, then, annals)
}

pub proof fn night_keeps_the_rules(was: Faith, then: Faith, now: Faith, annals: [Annals; 5]) {
  require is_review(was, then, annals) and is_seeking(then, now, annals)
  require every region: Region {
    every doctrine: Doctrine { is_reviewed(then, annals, region, doctrine) }
  }

  claim believers_follow_evidence(was, now, annals)
  claim converts_have_cause(was, now, annals)
  claim schisms_have_cause(was, now, annals)

  prove every region: Region {
    every doctrine: Doctrine {
      if holds(doctrine, annals[Int(region)].days) {
        failures(doctrine, annals[Int(region)].days) == 0
      }
    }
  } by {
    what_holds_has_not_failed(doctrine, annals[Int(region)].days)
  }
}
