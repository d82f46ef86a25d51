// The night of an ordeal: its verdicts, and the room that a returning region makes.
part of church

// Every region that's summoned today has done as its ordeal asks, and the night is in its annals.
spec fn Church.is_ready_to_judge(self, today: Size) -> Bool {
  @faith.is_in_order() and every region: Region {
    days = @days_in(region)
    days.size == today + 1
      and if @faith.summons(region, today) is some(challenge) {
        days[today].conduct == challenge.doctrine.conduct
      }
  }
}

// All that `publish` asks of a verdict.
spec fn Church.may_deliver(self, verdict: Draft) -> Bool {
  may_cite(verdict.evidence, @days_in(verdict.region))
    and is_grounded(verdict)
    and is_anchored(verdict, @archive.verses)
    and @faith.admits(verdict)
    and is_due_verdict(verdict, @faith, @days_in(verdict.region))
}

spec fn is_one_each(verdicts: [Draft]) -> Bool {
  every i, verdict in verdicts {
    every j in 0..i { verdicts[j].region != verdict.region }
  }
}

// A schism whose sides change places gives up its names for a moment, and no other may take them.
spec fn are_names_reserved(verdicts: [Draft], creeds: [Creed]) -> Bool {
  every one in verdicts {
    are_names_free(creeds, one.evidence.doctrine, one.schism) and every other in verdicts {
      not clash(one.schism, one.evidence.doctrine, other.schism, other.evidence.doctrine)
    }
  }
}

spec fn names_its_schism(verdict: Draft, creeds: [Creed]) -> Bool {
  any creed in creeds {
    creed.doctrine == verdict.evidence.doctrine and creed.schism == verdict.schism
  }
}

spec fn Church.has_published(self, draft: Draft) -> Bool {
  any verse in @archive.verses { verse.draft == draft }
}

// Every verdict is drafted before any is heeded. Keepers leave only when all who return are back,
// so a doctrine is abandoned just if the night's verdicts, taken together, leave it no keeper. Each
// draft names its schism, which therefore survives if its sides change places.
fn Church.hold_ordeals(edit self, fate: Fate) -> List<Draft> {
  proved require @is_ready_to_judge(fate.day)
  claim verdicts_are_heeded(old @faith, @faith, @archive.annals, fate.day)
  claim verdicts_are_written(old @faith, @archive, fate.day)
  claim @faith.challenges == (old @faith).challenges
  claim every doctrine: Doctrine {
    if @faith.is_split(doctrine) { (old @faith).is_split(doctrine) }
  }

  verdicts = @draft_verdicts(fate.day)
  @publish_all_but_defeats(fate, verdicts)
  spec returned = @faith
  @publish_defeats(fate, verdicts)
  spec defeated = @faith
  @make_room_for_returns(fate, verdicts)
  proof ordeal_rules.verdicts_add_up(
    old @faith,
    returned,
    defeated,
    @faith,
    verdicts,
    @archive.annals,
    fate.day,
  )
  proof ordeal_rules.owed_verdicts_are_written(old @faith, verdicts, @archive, fate.day)
  verdicts
}

fn Church.draft_verdicts(self, today: Size) -> List<Draft> {
  proved require @is_ready_to_judge(today)
  claim is_one_each(result)
  claim every verdict in result { names_its_schism(verdict, @faith.creeds) }
  claim every verdict in result { @may_deliver(verdict) }
  claim are_owed(result, @faith, @archive.annals, today)

  Region.all.filter_map(region => @verdict_in(region, today))
}

fn Church.publish_all_but_defeats(edit self, fate: Fate, verdicts: [Draft]) {
  proved require are_names_reserved(verdicts, @faith.creeds)
  proved require is_one_each(verdicts) and every verdict in verdicts { @may_deliver(verdict) }
  claim @faith.challenges == (old @faith).challenges
  claim are_names_reserved(verdicts, @faith.creeds)
  claim have_returned(old @faith, @faith, verdicts)
  claim every verdict in verdicts {
    if verdict.kind == :defeat { @may_deliver(verdict) } else { @has_published(verdict) }
  }

  for at, verdict in verdicts {
    invariant are_names_reserved(verdicts, @faith.creeds)
    invariant @faith.challenges == (old @faith).challenges
    invariant have_returned(old @faith, @faith, verdicts[..at])
    invariant every i, other in verdicts {
      if i >= at or other.kind == :defeat { @may_deliver(other) } else { @has_published(other) }
    }

    if verdict.kind != :defeat { _ = @publish(fate, verdict) }
  }
}

fn Church.publish_defeats(edit self, fate: Fate, verdicts: [Draft]) {
  proved require are_names_reserved(verdicts, @faith.creeds)
  proved require is_one_each(verdicts) and every verdict in verdicts {
    if verdict.kind == :defeat { @may_deliver(verdict) } else { @has_published(verdict) }
  }

  claim @faith.challenges == (old @faith).challenges
  claim are_defeated(old @faith, @faith, verdicts)
  claim every verdict in verdicts { @has_published(verdict) }

  for at, verdict in verdicts {
    invariant are_names_reserved(verdicts, @faith.creeds)
    invariant @faith.challenges == (old @faith).challenges
    invariant are_defeated(old @faith, @faith, verdicts[..at])
    invariant every i, other in verdicts {
      if i >= at and other.kind == :defeat { @may_deliver(other) } else { @has_published(other) }
    }

    if verdict.kind == :defeat { _ = @publish(fate, verdict) }
  }
}

fn Church.make_room_for_returns(edit self, fate: Fate, verdicts: [Draft]) {
  claim @faith.challenges == (old @faith).challenges
  claim is_setting_aside(old @faith, @faith)
  claim only_returners_leave(old @faith, @faith, verdicts)

  for verdict in verdicts {
    if verdict.kind == :returning { @make_room(fate, verdict.region, verdict.doctrine()) }
  }
}

fn Church.verdict_in(self, region: Region, today: Size) -> Draft? {
  proved require @is_ready_to_judge(today)
  claim (result is none) == (@faith.summons(region, today) is none)
  claim if result is some(verdict) {
    verdict.region == region
      and @may_deliver(verdict)
      and names_its_schism(verdict, @faith.creeds)
      and attends(@faith, region, verdict.evidence.doctrine, today)
  }

  challenge = try @faith.summons(region, today)
  creed = @faith.creed_at_stake(challenge)
  is_keeper = creed.stance(region) is :believes(_)
  (kind, evidence) = ordeal.verdict(@archive.annals_of(region), creed.doctrine, is_keeper)
  Draft { kind, region, evidence, on: challenge.verse, schism: creed.schism }
}

fn Church.make_room(edit self, fate: Fate, region: Region, regained: Doctrine) {
  claim @faith.challenges == (old @faith).challenges
  claim is_setting_aside(old @faith, @faith)
  claim every other: Region {
    every doctrine: Doctrine {
      if (old @faith).believes(other, doctrine) and (other != region or doctrine == regained) {
        @faith.believes(other, doctrine)
      }
    }
  }

  displaced = @displaced_by(region, regained)
  for at, doctrine in displaced {
    invariant every other: Region {
      every held: Doctrine {
        if (old @faith).believes(other, held)
            and (other != region or not displaced[..at].has(held)) {
          @faith.believes(other, held)
        }
      }
    }

    @set_aside(fate, region, doctrine)
  }
}

fn Church.set_aside(edit self, fate: Fate, region: Region, doctrine: Doctrine) {
  proved require @faith.believes(region, doctrine)
  claim @faith.challenges == (old @faith).challenges
  claim is_setting_aside(old @faith, @faith)
  claim every other: Region {
    every held: Doctrine {
      @faith.believes(other, held)
        == ((old @faith).believes(other, held) and (other != region or held != doctrine))
    }
  }

  creed = @faith.creed(doctrine) else panic("a doctrine that's held has a creed")
  evidence = sages.recent_tally(@archive.annals_of(region), doctrine)
  on = creed.profession(region)
  _ = @publish(fate, Draft { kind: :farewell, region, evidence, on, schism: creed.schism })
}

// What a region gives up on returning to a doctrine: its rivals, or else the older of two others.
fn Church.displaced_by(self, region: Region, regained: Doctrine) -> List<Doctrine> {
  claim every i, doctrine in result {
    doctrine != regained
      and @faith.believes(region, doctrine)
      and every j in 0..i { result[j] != doctrine }
  }

  others = @faith.doctrines_in(region).filter(doctrine => doctrine != regained)
  rivals = others.filter(doctrine => sages.are_rivals(doctrine, regained))
  if not rivals.is_empty() or sages.has_room(others, regained) { return rivals }
  older = others.min_by(doctrine => @professed_at(region, doctrine))
  [older else panic("a region with no room holds a doctrine")]
}

// This goes back through the book, so it's only called for a region that has to choose.
fn Church.professed_at(self, region: Region, doctrine: Doctrine) -> Int {
  profession = @faith.creed(doctrine)?.profession(region)
  @archive.verses.find_last_where(verse => verse.citation == profession)
    else panic("a believer's profession is in the book")
}
