// What ordeals may do. These are terms for claims, and the game runs none of them. `annals` has
// each region's, with tonight already in them.
import ./annals { Annals, Day, Doctrine }
import ./archive { Archive }
import ./belief_rules {
  believers_follow_evidence, converts_have_cause, is_review, schisms_have_cause,
}
import ./faith { Faith }
import ./kitchen { Region }
import ./verse { Draft, Kind }

pub spec fn attends(faith: Faith, region: Region, doctrine: Doctrine, today: Size) -> Bool {
  faith.summons(region, today) is some(challenge) and challenge.doctrine == doctrine
}

pub spec fn has_just_felt(doctrine: Doctrine, days: [Day]) -> Bool {
  days.size > 0 and days[days.size - 1].sign == doctrine.sign
}

// A region's verdict goes by its own school and its own night, and by nothing else.
pub spec fn due_verdict(is_keeper: Bool, doctrine: Doctrine, days: [Day]) -> Kind {
  if has_just_felt(doctrine, days) {
    if is_keeper { :vindication } else { :returning }
  } else {
    if is_keeper { :defeat } else { :refutation }
  }
}

// A verdict is a note on its schism's Challenge, on a day that the Challenge announced.
pub spec fn is_due_verdict(draft: Draft, faith: Faith, days: [Day]) -> Bool {
  doctrine = draft.evidence.doctrine
  draft.kind == due_verdict(faith.believes(draft.region, doctrine), doctrine, days)
    and faith.challenge(doctrine) is some(challenge)
    and draft.on == challenge.verse
    and challenge.announces(days.size - 1)
}

// Each region that attended an ordeal today has its verdict in the book.
pub spec fn verdicts_are_written(was: Faith, archive: Archive, today: Size) -> Bool {
  every region: Region {
    if was.summons(region, today) is some(challenge) {
      any verse in archive.verses {
        verse.draft.region == region
          and verse.draft.evidence.doctrine == challenge.doctrine
          and verse.draft.evidence.to == today + 1
          and is_due_verdict(verse.draft, was, archive.annals[Int(region)].days)
      }
    }
  }
}

pub spec fn has_verdict(verdicts: [Draft], region: Region, doctrine: Doctrine, kind: Kind) -> Bool {
  any verdict in verdicts {
    verdict.region == region and verdict.evidence.doctrine == doctrine and verdict.kind == kind
  }
}

pub spec fn is_returning(was: Faith, annals: [Annals; 5], region: Region, today: Size) -> Bool {
  was.summons(region, today) is some(challenge)
    and was.dissents(region, challenge.doctrine)
    and has_just_felt(challenge.doctrine, annals[Int(region)].days)
}

// A night's verdicts take effect together. Whoever attends keeps the doctrine just if it felt the
// sign, and otherwise denies it for as long as anyone keeps it. Nobody else takes it up or starts
// to deny it, and only a region that returns to one doctrine sets another aside.
pub spec fn verdicts_are_heeded(was: Faith, now: Faith, annals: [Annals; 5], today: Size) -> Bool {
  every region: Region {
    every doctrine: Doctrine {
      if attends(was, region, doctrine, today) {
        is_felt = has_just_felt(doctrine, annals[Int(region)].days)
        now.believes(region, doctrine) == is_felt
          and now.dissents(region, doctrine) == (not is_felt and now.is_kept(doctrine))
      } else {
        now.dissents(region, doctrine) == (was.dissents(region, doctrine) and now.is_kept(doctrine))
          and (now.believes(region, doctrine) == was.believes(region, doctrine)
            or (was.believes(region, doctrine) and is_returning(was, annals, region, today)))
      }
    }
  }
}

// The verdicts are those that the regions attending today's ordeals owe, and no others.
pub spec fn are_owed(verdicts: [Draft], was: Faith, annals: [Annals; 5], today: Size) -> Bool {
  every verdict in verdicts {
    days = annals[Int(verdict.region)].days
    attends(was, verdict.region, verdict.evidence.doctrine, today)
      and verdict.evidence.to == today + 1
      and is_due_verdict(verdict, was, days)
  }
    and every region: Region {
      was.summons(region, today) is none or any verdict in verdicts { verdict.region == region }
    }
}

// What the Returns among these verdicts do. They come first.
pub spec fn have_returned(was: Faith, now: Faith, verdicts: [Draft]) -> Bool {
  every region: Region {
    every doctrine: Doctrine {
      is_back = has_verdict(verdicts, region, doctrine, :returning)
      now.believes(region, doctrine) == (was.believes(region, doctrine) or is_back)
        and now.dissents(region, doctrine) == (was.dissents(region, doctrine) and not is_back)
    }
  }
}

// What the Defeats among them do.
pub spec fn are_defeated(was: Faith, now: Faith, verdicts: [Draft]) -> Bool {
  every region: Region {
    every doctrine: Doctrine {
      is_out = has_verdict(verdicts, region, doctrine, :defeat)
      now.believes(region, doctrine) == (was.believes(region, doctrine) and not is_out)
        and now.dissents(region, doctrine)
          == ((was.dissents(region, doctrine) or is_out) and now.is_kept(doctrine))
    }
  }
}

// What any number of Farewells may do.
pub spec fn is_setting_aside(was: Faith, now: Faith) -> Bool {
  every region: Region {
    every doctrine: Doctrine {
      (was.believes(region, doctrine) or not now.believes(region, doctrine))
        and now.dissents(region, doctrine)
          == (was.dissents(region, doctrine) and now.is_kept(doctrine))
    }
  }
}

pub spec fn only_returners_leave(was: Faith, now: Faith, verdicts: [Draft]) -> Bool {
  every region: Region {
    every doctrine: Doctrine {
      if was.believes(region, doctrine) and not now.believes(region, doctrine) {
        any verdict in verdicts {
          verdict.region == region
            and verdict.kind == :returning
            and verdict.evidence.doctrine != doctrine
        }
      }
    }
  }
}

// A schism keeps its Challenge, and a new one has a new Challenge, for two to four days later.
pub spec fn schisms_are_challenged(was: Faith, now: Faith, today: Size) -> Bool {
  every doctrine: Doctrine {
    if now.is_split(doctrine) {
      if was.is_split(doctrine) {
        now.challenge(doctrine) == was.challenge(doctrine)
      } else {
        now.challenge(doctrine) is some(challenge) and today + 2 <= challenge.first_day <= today + 4
      }
    }
  }
}

// The ordeals come first, and leave the beliefs as `judged`. The usual changes of mind follow.
pub spec fn is_lawful_night(was: Faith, now: Faith, annals: [Annals; 5], today: Size) -> Bool {
  any judged: Faith {
    verdicts_are_heeded(was, judged, annals, today)
      and judged.challenges == was.challenges
      and believers_follow_evidence(judged, now, annals)
      and converts_have_cause(judged, now, annals)
      and schisms_have_cause(judged, now, annals)
      and schisms_are_challenged(judged, now, today)
  }
}

// Reviews end a schism only where its doctrine holds for no believer, so they can't begin it again.
pub proof fn challenges_add_up(
  was: Faith,
  then: Faith,
  now: Faith,
  annals: [Annals; 5],
  today: Size,
) {
  require is_review(was, then, annals) and is_review(then, now, annals)
  require schisms_are_challenged(was, then, today) and schisms_are_challenged(then, now, today)
  claim schisms_are_challenged(was, now, today)

  belief_rules.reviews_keep_witnesses(was, then, annals)
}

proof fn what_is_owed(
  verdicts: [Draft],
  was: Faith,
  annals: [Annals; 5],
  today: Size,
  region: Region,
  doctrine: Doctrine,
) {
  require are_owed(verdicts, was, annals, today)
  claim if attends(was, region, doctrine, today) {
    was.believes(region, doctrine) != was.dissents(region, doctrine)
  }

  claim every kind: Kind {
    has_verdict(verdicts, region, doctrine, kind)
      == (attends(was, region, doctrine, today)
        and kind == due_verdict(was.believes(region, doctrine), doctrine, annals[Int(region)].days))
  }
}

// Returns, then Defeats, then Farewells come to the same as all of them at once.
pub proof fn verdicts_add_up(
  was: Faith,
  returned: Faith,
  defeated: Faith,
  now: Faith,
  verdicts: [Draft],
  annals: [Annals; 5],
  today: Size,
) {
  require are_owed(verdicts, was, annals, today)
  require have_returned(was, returned, verdicts) and are_defeated(returned, defeated, verdicts)
  require is_setting_aside(defeated, now) and only_returners_leave(defeated, now, verdicts)
  claim verdicts_are_heeded(was, now, annals, today)

  prove every region: Region {
    every doctrine: Doctrine {
      if defeated.believes(region, doctrine) and not now.believes(region, doctrine) {
        is_returning(was, annals, region, today) and not attends(was, region, doctrine, today)
      }
    }
  }

  prove every region: Region {
    every doctrine: Doctrine {
      is_felt = has_just_felt(doctrine, annals[Int(region)].days)
      is_there = attends(was, region, doctrine, today)
      defeated.believes(region, doctrine)
          == (if is_there { is_felt } else { was.believes(region, doctrine) })
        and defeated.dissents(region, doctrine)
          == ((if is_there { not is_felt } else { was.dissents(region, doctrine) })
            and defeated.is_kept(doctrine))
    }
  } by {
    what_is_owed(verdicts, was, annals, today, region, doctrine)
  }
}

pub proof fn owed_verdicts_are_written(
  was: Faith,
  verdicts: [Draft],
  archive: Archive,
  today: Size,
) {
  require are_owed(verdicts, was, archive.annals, today)
  require every verdict in verdicts {
    any verse in archive.verses { verse.draft == verdict }
  }

  claim verdicts_are_written(was, archive, today)
}
