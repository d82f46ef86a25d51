// Each night the sages go over their annals, and decide what to write.
import ./annals {
  Day, Doctrine, coincidences, hits_are_coincidences, may_cite, what_holds_has_not_failed,
}
import ./belief_rules {
  believers_follow_evidence, converts_have_cause, is_review, is_reviewed, is_seeking, is_upheld,
  schisms_have_cause,
}
import ./chronicle { Chronicle, has_verse, is_anchored, is_grounded, profession_in }
import ./commentary
import ./faith { Creed, Faith }
import ./fate { Fate }
import ./kitchen { Region }
import ./lineage { Lineage }
import ./ordeal
import ./ordeal_rules {
  are_defeated, are_owed, attends, have_returned, is_due_verdict, is_lawful_night, is_setting_aside,
  only_returners_leave, schisms_are_challenged, verdicts_are_heeded, verdicts_are_written,
}
import ./sages
import ./schools { nth_schism }
import ./verse { Draft, Kind, Verse, is_teaching_of }

// How an ordeal came out. `before` is its creed that morning, and `after` is the same once all of
// the night's verdicts have taken effect.
pub data Outcome { day: Size, verdicts: List<Draft>, before: Creed, after: Creed }

pub type Church {
  pub readonly chronicle: Chronicle = Chronicle(),
  pub readonly faith: Faith = Faith(),
  pub readonly lineage: Lineage,
  next_phrasing: Map<Kind, Size> = Map(),  // Wordings take turns, so that none comes twice running.
  teachings: Map<Region, List<Size>> = Map(),  // the verses that later sages study, by index
}
  // Nobody believes or denies a doctrine unless its coincidence has happened to them twice.
  claim every region: Region {
    every doctrine: Doctrine {
      @faith.stance(region, doctrine) == :unmoved or coincidences(doctrine, @days_in(region)) >= 2
    }
  }

  // There's never a dissenting school without a school that keeps the doctrine.
  claim every doctrine: Doctrine {
    if @faith.is_split(doctrine) {
      any region: Region { @faith.believes(region, doctrine) }
    }
  }

  // A region believes just what it has professed in the book, and hasn't since renounced there.
  claim every region: Region {
    every doctrine: Doctrine {
      match profession_in(@chronicle.verses, region, doctrine) {
        some(citation) => @faith.stance(region, doctrine) == :believes(citation)
        none => not @faith.believes(region, doctrine)
      }
    }
  }

  claim every creed in @faith.creeds {
    has_verse(@chronicle.verses, creed.first_verse, creed.doctrine)
  }

  // Ordeals go by what a Challenge in the book has announced.
  claim every challenge in @faith.challenges {
    any verse in @chronicle.verses { challenge.is_made_in(verse) }
  }

  // A sage studies only the region's own verses, so learns of no sign from abroad.
  claim every region, indexes in @teachings {
    every index in indexes {
      index < @chronicle.verses.size and is_teaching_of(region, @chronicle.verses[index])
    }
  }

  claim every method { @chronicle.verses.starts_with((old @chronicle).verses) }

// Claims read the annals by this, and not by the code's own `annals_of`.
pub spec fn Church.days_in(self, region: Region) -> [Day] { @chronicle.annals[Int(region)].days }

pub fn Church.new(seed: u64) -> Church { Church { lineage: Lineage(seed) } }

// `days` has what each region did today and felt tonight. Returns how any ordeals came out.
pub fn Church.pass_night(edit self, fate: Fate, days: [Day]) -> List<Outcome> {
  require days.size == 5
  proved require @faith.is_in_order()
  proved require every region: Region { @days_in(region).size == fate.day }
  proved require every region: Region {
    if @faith.summons(region, fate.day) is some(challenge) {
      days[Int(region)].conduct == challenge.doctrine.conduct
    }
  }

  claim every i in 0..5 {
    @chronicle.annals[i].days == (old @chronicle).annals[i].days + [days[i]]
  }

  claim @faith.is_in_order()
  claim is_lawful_night(old @faith, @faith, @chronicle.annals, fate.day)
  claim verdicts_are_written(old @faith, @chronicle, fate.day)

  @chronicle.record(days)
  var bereaved = List<Region>()
  for region in Region.all {
    if @lineage.pass_night(region, days[Int(region)].sign, fate.day + 1) { bereaved.push(region) }
  }

  at_stake = @faith.creeds_on_trial(fate.day)
  verdicts = @hold_ordeals(fate)
  outcomes = at_stake.map(before => Outcome {
    day: fate.day,
    verdicts: verdicts.filter(verdict => verdict.doctrine() == before.doctrine),
    before,
    after: @faith.creed(before.doctrine) else panic("a creed is never forgotten"),
  })

  spec judged = @faith
  @deliberate(fate, bereaved, verdicts)
  @faith.close_challenges()
  prove schisms_are_challenged(judged, @faith, fate.day)
  outcomes
}

// Every region that's summoned today has done as its ordeal asks, and the night is in its annals.
spec fn Church.is_ready_to_judge(self, today: Size) -> Bool {
  @faith.is_in_order() and every region: Region {
    days = @days_in(region)
    days.size == today + 1
      and if @faith.summons(region, today) is some(challenge) {
        days[today].conduct == challenge.doctrine.conduct
      }
  }
}

// All that `publish` asks of a verdict.
spec fn Church.may_deliver(self, verdict: Draft) -> Bool {
  may_cite(verdict.evidence, @days_in(verdict.region))
    and is_grounded(verdict)
    and is_anchored(verdict, @chronicle.verses)
    and @faith.admits(verdict)
    and is_due_verdict(verdict, @faith, @days_in(verdict.region))
}

spec fn is_one_each(verdicts: [Draft]) -> Bool {
  every i, verdict in verdicts {
    every j in 0..i { verdicts[j].region != verdict.region }
  }
}

spec fn Church.has_published(self, draft: Draft) -> Bool {
  any verse in @chronicle.verses { verse.draft == draft }
}

// Every verdict is drafted before any is heeded. Keepers leave only when all who return are back,
// so a doctrine is abandoned just if the night's verdicts, taken together, leave it no keeper. Each
// draft names its schism, which therefore survives if its sides change places.
fn Church.hold_ordeals(edit self, fate: Fate) -> List<Draft> {
  proved require @is_ready_to_judge(fate.day)
  claim verdicts_are_heeded(old @faith, @faith, @chronicle.annals, fate.day)
  claim verdicts_are_written(old @faith, @chronicle, fate.day)
  claim @faith.challenges == (old @faith).challenges
  claim every doctrine: Doctrine {
    if @faith.is_split(doctrine) { (old @faith).is_split(doctrine) }
  }

  verdicts = @draft_verdicts(fate.day)
  @publish_all_but_defeats(fate, verdicts)
  spec returned = @faith
  @publish_defeats(fate, verdicts)
  spec defeated = @faith
  @make_room_for_returns(fate, verdicts)
  proof ordeal_rules.verdicts_add_up(
    old @faith,
    returned,
    defeated,
    @faith,
    verdicts,
    @chronicle.annals,
    fate.day,
  )
  proof ordeal_rules.owed_verdicts_are_written(old @faith, verdicts, @chronicle, fate.day)
  verdicts
}

fn Church.draft_verdicts(self, today: Size) -> List<Draft> {
  proved require @is_ready_to_judge(today)
  claim is_one_each(result)
  claim every verdict in result { @may_deliver(verdict) }
  claim are_owed(result, @faith, @chronicle.annals, today)

  Region.all.filter_map(region => @verdict_in(region, today))
}

fn Church.publish_all_but_defeats(edit self, fate: Fate, verdicts: [Draft]) {
  proved require is_one_each(verdicts) and every verdict in verdicts { @may_deliver(verdict) }
  claim @faith.challenges == (old @faith).challenges
  claim have_returned(old @faith, @faith, verdicts)
  claim every verdict in verdicts {
    if verdict.kind == :defeat { @may_deliver(verdict) } else { @has_published(verdict) }
  }

  for at, verdict in verdicts {
    invariant @faith.challenges == (old @faith).challenges
    invariant have_returned(old @faith, @faith, verdicts[..at])
    invariant every i, other in verdicts {
      if i >= at or other.kind == :defeat { @may_deliver(other) } else { @has_published(other) }
    }

    if verdict.kind != :defeat { _ = @publish(fate, verdict) }
  }
}

fn Church.publish_defeats(edit self, fate: Fate, verdicts: [Draft]) {
  proved require is_one_each(verdicts) and every verdict in verdicts {
    if verdict.kind == :defeat { @may_deliver(verdict) } else { @has_published(verdict) }
  }

  claim @faith.challenges == (old @faith).challenges
  claim are_defeated(old @faith, @faith, verdicts)
  claim every verdict in verdicts { @has_published(verdict) }

  for at, verdict in verdicts {
    invariant @faith.challenges == (old @faith).challenges
    invariant are_defeated(old @faith, @faith, verdicts[..at])
    invariant every i, other in verdicts {
      if i >= at and other.kind == :defeat { @may_deliver(other) } else { @has_published(other) }
    }

    if verdict.kind == :defeat { _ = @publish(fate, verdict) }
  }
}

fn Church.make_room_for_returns(edit self, fate: Fate, verdicts: [Draft]) {
  claim @faith.challenges == (old @faith).challenges
  claim is_setting_aside(old @faith, @faith)
  claim only_returners_leave(old @faith, @faith, verdicts)

  for verdict in verdicts {
    if verdict.kind == :returning { @make_room(fate, verdict.region, verdict.doctrine()) }
  }
}

fn Church.verdict_in(self, region: Region, today: Size) -> Draft? {
  proved require @is_ready_to_judge(today)
  claim (result is none) == (@faith.summons(region, today) is none)
  claim if result is some(verdict) {
    verdict.region == region
      and @may_deliver(verdict)
      and attends(@faith, region, verdict.evidence.doctrine, today)
  }

  challenge = try @faith.summons(region, today)
  creed = @faith.creed(challenge.doctrine) else panic("a Challenge is over a creed")
  is_keeper = creed.stance(region) is :believes(_)
  (kind, evidence) = ordeal.verdict(@chronicle.annals_of(region), creed.doctrine, is_keeper)
  Draft { kind, region, evidence, on: challenge.verse, schism: creed.schism }
}

fn Church.make_room(edit self, fate: Fate, region: Region, regained: Doctrine) {
  claim @faith.challenges == (old @faith).challenges
  claim is_setting_aside(old @faith, @faith)
  claim every other: Region {
    every doctrine: Doctrine {
      if (old @faith).believes(other, doctrine) and (other != region or doctrine == regained) {
        @faith.believes(other, doctrine)
      }
    }
  }

  displaced = @displaced_by(region, regained)
  for at, doctrine in displaced {
    invariant every other: Region {
      every held: Doctrine {
        if (old @faith).believes(other, held)
            and (other != region or not displaced[..at].has(held)) {
          @faith.believes(other, held)
        }
      }
    }

    @set_aside(fate, region, doctrine)
  }
}

fn Church.set_aside(edit self, fate: Fate, region: Region, doctrine: Doctrine) {
  proved require @faith.believes(region, doctrine)
  claim @faith.challenges == (old @faith).challenges
  claim is_setting_aside(old @faith, @faith)
  claim every other: Region {
    every held: Doctrine {
      @faith.believes(other, held)
        == ((old @faith).believes(other, held) and (other != region or held != doctrine))
    }
  }

  creed = @faith.creed(doctrine) else panic("a doctrine that's held has a creed")
  evidence = sages.recent_tally(@chronicle.annals_of(region), doctrine)
  on = creed.profession(region)
  _ = @publish(fate, Draft { kind: :farewell, region, evidence, on, schism: creed.schism })
}

// What a region gives up on returning to a doctrine: its rivals, or else the older of two others.
fn Church.displaced_by(self, region: Region, regained: Doctrine) -> List<Doctrine> {
  claim every i, doctrine in result {
    doctrine != regained
      and @faith.believes(region, doctrine)
      and every j in 0..i { result[j] != doctrine }
  }

  others = @faith.doctrines_in(region).filter(doctrine => doctrine != regained)
  rivals = others.filter(doctrine => sages.are_rivals(doctrine, regained))
  if not rivals.is_empty() or sages.has_room(others, regained) { return rivals }
  older = others.min_by(doctrine => @professed_at(region, doctrine))
  [older else panic("a region with no room holds a doctrine")]
}

// This goes back through the book, so it's only called for a region that has to choose.
fn Church.professed_at(self, region: Region, doctrine: Doctrine) -> Int {
  profession = @faith.creed(doctrine)?.profession(region)
  @chronicle.verses.find_last_where(verse => verse.citation == profession)
    else panic("a believer's profession is in the book")
}

fn Church.deliberate(edit self, fate: Fate, bereaved: [Region], verdicts: [Draft]) {
  claim schisms_are_challenged(old @faith, @faith, fate.day)
  claim believers_follow_evidence(old @faith, @faith, @chronicle.annals)
  claim converts_have_cause(old @faith, @faith, @chronicle.annals)
  claim schisms_have_cause(old @faith, @faith, @chronicle.annals)

  written_before = @chronicle.verses.size
  var speakers = copy Region.all[..], dice = fate.shared_dice(:precedence)
  dice.shuffle(edit speakers)
  prove every region: Region { speakers.has(region) }
  for at, region in speakers {
    // So far doctrines have only been given up, and each region that has spoken is done with that.
    invariant is_review(old @faith, @faith, @chronicle.annals)
    invariant every i in 0..at {
      every doctrine: Doctrine {
        is_reviewed(@faith, @chronicle.annals, speakers[i], doctrine)
      }
    }

    spec then = @faith
    @review_doctrines(fate, region)
    proof ordeal_rules.challenges_add_up(old @faith, then, @faith, @chronicle.annals, fate.day)
  }

  spec reviewed = @faith
  for region in speakers {
    has_returned = verdicts.any(verdict => verdict.region == region and verdict.kind == :returning)
    if not has_returned { @seek_doctrine(fate, region) }
  }

  if verdicts.is_empty() and @chronicle.verses.size == written_before {
    @add_remark(fate, speakers, bereaved)
  }

  proof belief_rules.night_keeps_the_rules(old @faith, reviewed, @faith, @chronicle.annals)
}

fn Church.add_remark(edit self, fate: Fate, speakers: [Region], bereaved: [Region]) {
  claim @faith.challenges == (old @faith).challenges
  claim every region: Region {
    every doctrine: Doctrine {
      @faith.stance(region, doctrine) == (old @faith).stance(region, doctrine)
    }
  }

  remarks = speakers.filter_map(region => @remark_in(fate, region, bereaved.has(region)))
  draft = remarks.max_by(draft => commentary.urgency(draft.kind)) else return

  // Routine remarks would be dull every night.
  if commentary.urgency(draft.kind) == 0 and fate.shared_dice(:remark).below(2) == 0 { return }
  _ = @publish(fate, draft)
}

fn Church.remark_in(self, fate: Fate, region: Region, is_bereaved: Bool) -> Draft? {
  claim if result is some(draft) { is_anchored(draft, @chronicle.verses) }
  claim if result is some(draft) { may_cite(draft.evidence, @days_in(draft.region)) }
  claim if result is some(draft) { draft.is_remark() }

  studied = if is_bereaved { @text_to_study(fate, region) } else { none }
  commentary.remark(region, @chronicle.annals_of(region), @faith.held_in(region), studied)
}

fn Church.text_to_study(self, fate: Fate, region: Region) -> Verse? {
  claim if result is some(verse) {
    @chronicle.verses.has(verse) and is_teaching_of(region, verse)
  }

  var dice = fate.dice(region, :study)
  @chronicle.verses[try dice.choice(try @teachings.get(region))]
}

fn Church.review_doctrines(edit self, fate: Fate, region: Region) {
  claim schisms_are_challenged(old @faith, @faith, fate.day)
  claim is_review(old @faith, @faith, @chronicle.annals)
  claim every doctrine: Doctrine { is_reviewed(@faith, @chronicle.annals, region, doctrine) }

  held = @faith.doctrines_in(region)
  for at, doctrine in held {
    invariant every i in at..held.size { @faith.believes(region, held[i]) }
    invariant every i in 0..at { is_reviewed(@faith, @chronicle.annals, region, held[i]) }

    spec then = @faith
    @review_doctrine(fate, region, doctrine)
    proof ordeal_rules.challenges_add_up(old @faith, then, @faith, @chronicle.annals, fate.day)

    // One more review leaves the earlier ones standing.
    proof belief_rules.reviews_add_up(old @faith, then, @faith, @chronicle.annals)
  }
}

fn Church.review_doctrine(edit self, fate: Fate, region: Region, doctrine: Doctrine) {
  proved require @faith.believes(region, doctrine)
  claim is_review(old @faith, @faith, @chronicle.annals)
  claim is_reviewed(@faith, @chronicle.annals, region, doctrine)
  claim schisms_are_challenged(old @faith, @faith, fate.day)
  claim every other: Doctrine {
    other == doctrine or @faith.stance(region, other) == (old @faith).stance(region, other)
  }

  creed = @faith.creed(doctrine) else panic("a doctrine that's held has a creed")
  evidence = sages.doubts(@chronicle.annals_of(region), doctrine)
  witness = creed.believers()
    .first_where(other => sages.vindication(@chronicle.annals_of(other), doctrine) is not none)

  prove (witness is not none) == is_upheld(@faith, @chronicle.annals, doctrine)
  proof what_holds_has_not_failed(doctrine, @days_in(region))
  prove (creed.believers() == [region])
    == every other: Region { other == region or not @faith.believes(other, doctrine) }
  if evidence.trials < sages.patience(witness is not none) { return }
  kind = renunciation(creed.believers() == [region], creed.schism is not none, witness is not none)
  schism = if kind == :schism { some(nth_schism(@turn(fate, :schism))) } else { creed.schism }
  verse = @publish(fate, Draft { kind, region, evidence, on: creed.profession(region), schism })
  if kind == :schism and witness is some(keeper) {
    anathema = @condemn(fate, keeper, verse)
    @challenge(fate, region, anathema, creed.first_ordeal(fate.day))
  }
}

table renunciation(is_last: Bool, is_split: Bool, holds_elsewhere: Bool) -> Kind {
  true  | true  | _     => :surrender
  true  | false | _     => :recantation
  false | true  | _     => :defection
  false | false | true  => :schism
  false | false | false => :lapse
}

fn Church.condemn(edit self, fate: Fate, region: Region, heresy: Verse) -> Verse {
  proved require @chronicle.verses.has(heresy) and heresy.draft.kind == :schism
  proved require @faith.believes(region, heresy.draft.doctrine())
  proved require @faith.is_split(heresy.draft.doctrine()) and heresy.draft.schism is not none
  claim @chronicle.verses.has(result) and result.draft.kind == :anathema
  claim result.draft.doctrine() == heresy.draft.doctrine()
    and result.draft.schism == heresy.draft.schism
  claim @faith.challenges == (old @faith).challenges
  claim every other: Region {
    every doctrine: Doctrine {
      @faith.stance(other, doctrine) == (old @faith).stance(other, doctrine)
    }
  }

  evidence = sages.vindication(@chronicle.annals_of(region), heresy.draft.doctrine())
    else panic("a schism has a witness")

  on = heresy.citation
  @publish(fate, Draft { kind: :anathema, region, evidence, on, schism: heresy.draft.schism })
}

fn Church.challenge(edit self, fate: Fate, region: Region, anathema: Verse, first_day: Size) {
  proved require @chronicle.verses.has(anathema) and anathema.draft.kind == :anathema
  proved require @faith.dissents(region, anathema.draft.doctrine())
    and anathema.draft.schism is not none
  claim every other: Region {
    every doctrine: Doctrine {
      @faith.stance(other, doctrine) == (old @faith).stance(other, doctrine)
    }
  }

  claim every doctrine: Doctrine {
    if doctrine == anathema.draft.doctrine() {
      @faith.challenge(doctrine)?.first_day == first_day
    } else {
      @faith.challenge(doctrine) == (old @faith).challenge(doctrine)
    }
  }

  _ = @publish(fate, Draft {
    kind: :challenge,
    region,
    evidence: sages.recent_tally(@chronicle.annals_of(region), anathema.draft.doctrine()),
    on: anathema.citation,
    schism: anathema.draft.schism,
    ordeal: first_day,
  })
}

fn Church.seek_doctrine(edit self, fate: Fate, region: Region) {
  claim is_seeking(old @faith, @faith, @chronicle.annals)
  claim @faith.challenges == (old @faith).challenges

  held = @faith.doctrines_in(region)
  preached = @faith.living_doctrines()
  evidence = sages.strongest(@chronicle.annals_of(region), held, preached) else return

  creed = @faith.creed(evidence.doctrine)
  kind: Kind = match creed {
    none => :revelation
    some(known) if known.stance(region) == :dissents => :homecoming
    some(known) => if known.is_alive() { :conversion } else { :revival }
  }

  _ = @publish(fate, Draft {
    kind,
    region,
    evidence,
    on: creed?.first_verse,
    schism: creed?.schism,
  })
}

fn Church.publish(edit self, fate: Fate, draft: Draft) -> Verse {
  proved require may_cite(draft.evidence, @days_in(draft.region))
  proved require is_grounded(draft) and @faith.admits(draft)
  proved require is_anchored(draft, @chronicle.verses)
  proved require if draft.kind.is_verdict() {
    is_due_verdict(draft, @faith, @days_in(draft.region))
  }

  claim draft.ordeal is not none or @faith.challenges == (old @faith).challenges
  claim every doctrine: Doctrine {
    @faith.challenge(doctrine) == (old @faith).challenge_after(result, doctrine)
  }

  claim @chronicle.verses == (old @chronicle).verses + [result] and result.draft == draft
  claim every region: Region {
    every doctrine: Doctrine {
      @faith.stance(region, doctrine) == (old @faith).stance_after(result, region, doctrine)
    }
  }

  proof hits_are_coincidences(draft.evidence, @days_in(draft.region))

  // If verdicts took turns, the wording of one would depend on how the other regions had fared.
  phrasing = if draft.kind.is_verdict() {
    fate.day + Int(draft.region)
  } else {
    @turn(fate, draft.kind)
  }

  // allow(slow-guard): checking that the region has felt the sign looks at eight signs at most.
  verse = @chronicle.write(draft, @lineage.sage(draft.region), phrasing)
  @next_phrasing[draft.kind] = phrasing + 1
  @faith.heed(verse)
  if draft.kind.role == :profession or draft.kind is :gloss | :retrospect {
    @teachings.get_or_insert(draft.region, []).push(@chronicle.verses.size - 1)
  }

  verse
}

fn Church.turn(self, fate: Fate, kind: Kind) -> Size {
  @next_phrasing.get(kind) else fate.shared_dice(:phrasing).below(1000)
}
