// Each night the sages go over their annals, and decide what to write.
part verdicts

import ./annals {
  Day, Doctrine, coincidences, hits_are_coincidences, may_cite, what_holds_has_not_failed,
}
import ./archive { Archive, has_verse, is_anchored, is_grounded, profession_in }
import ./belief_rules {
  believers_follow_evidence, converts_have_cause, is_review, is_reviewed, is_seeking, is_upheld,
  schisms_have_cause,
}
import ./commentary
import ./faith { Creed, Faith, are_names_free, takes_no_other_names }
import ./fate { Fate }
import ./kitchen { Region }
import ./lineage { Lineage }
import ./name { Name }
import ./ordeal
import ./ordeal_rules {
  are_defeated, are_owed, attends, have_returned, is_due_verdict, is_lawful_night, is_setting_aside,
  only_returners_leave, schisms_are_challenged, verdicts_are_heeded, verdicts_are_written,
}
import ./rotation { Rotation }
import ./sages
import ./schools { clash }
import ./verse { Draft, Kind, Verse, may_study }

// How an ordeal came out. `before` is its creed that morning, and `after` is the same once all of
// the night's verdicts have taken effect.
pub data Outcome { day: Size, verdicts: List<Draft>, before: Creed, after: Creed }

pub type Church {
  pub readonly archive: Archive = Archive(),
  pub readonly faith: Faith = Faith(),
  pub readonly lineage: Lineage,
  rotation: Rotation = Rotation(),
  reading_lists: Map<Region, List<Size>> = Map(),  // the verses that new sages study, by index
}
  // Nobody believes or denies a doctrine unless its coincidence has happened to them twice.
  claim every region: Region {
    every doctrine: Doctrine {
      @faith.stance(region, doctrine) == :unmoved or coincidences(doctrine, @days_in(region)) >= 2
    }
  }

  // There's never a dissenting school without a school that keeps the doctrine.
  claim every doctrine: Doctrine {
    if @faith.is_split(doctrine) {
      any region: Region { @faith.believes(region, doctrine) }
    }
  }

  // A region believes just what it has professed in the book, and hasn't since renounced there.
  claim every region: Region {
    every doctrine: Doctrine {
      match profession_in(@archive.verses, region, doctrine) {
        some(citation) => @faith.stance(region, doctrine) == :believes(citation)
        none => not @faith.believes(region, doctrine)
      }
    }
  }

  claim every creed in @faith.creeds {
    has_verse(@archive.verses, creed.first_verse, creed.doctrine)
  }

  // Ordeals go by what a Challenge in the book has announced.
  claim every challenge in @faith.challenges {
    any verse in @archive.verses { challenge.is_made_in(verse) }
  }

  // A sage studies only the region's own verses, so learns of no sign from abroad.
  claim every region, indexes in @reading_lists {
    every index in indexes {
      index < @archive.verses.size and may_study(region, @archive.verses[index])
    }
  }

  claim every method { @archive.verses.starts_with((old @archive).verses) }

// Claims read the annals by this, and not by the code's own `annals_of`.
pub spec fn Church.days_in(self, region: Region) -> [Day] { @archive.annals[Int(region)].days }

pub fn Church.new(seed: u64) -> Church { Church { lineage: Lineage(seed) } }
pub fn Church.rename(edit self, take name: Name) { @archive.rename(name) }

pub spec fn Church.is_renamed(self, was: Church, name: Name) -> Bool {
  @archive.is_renamed(was.archive, name) and identical(self, Church { ..was, archive: @archive })
}

// `days` has what each region did today and felt tonight. Returns how any ordeals came out.
pub fn Church.pass_night(edit self, fate: Fate, days: [Day]) -> List<Outcome> {
  require days.size == 5
  proved require @faith.is_in_order()
  proved require every region: Region { @days_in(region).size == fate.day }
  proved require every region: Region {
    if @faith.summons(region, fate.day) is some(challenge) {
      days[Int(region)].conduct == challenge.doctrine.conduct
    }
  }

  claim every i in 0..5 {
    @archive.annals[i].days == (old @archive).annals[i].days + [days[i]]
  }

  claim @faith.is_in_order()
  claim is_lawful_night(old @faith, @faith, @archive.annals, fate.day)
  claim verdicts_are_written(old @faith, @archive, fate.day)

  @archive.record(days)
  var bereaved = List<Region>()
  for region in Region.all {
    if @lineage.pass_night(region, days[Int(region)].sign, fate.day + 1) { bereaved.push(region) }
  }

  at_stake = @faith.creeds_on_trial(fate.day)
  verdicts = @hold_ordeals(fate)
  outcomes = at_stake.map(before => Outcome {
    day: fate.day,
    verdicts: verdicts.filter(verdict => verdict.doctrine() == before.doctrine),
    before,
    after: @faith.creed(before.doctrine) else panic("a creed is never forgotten"),
  })

  spec judged = @faith
  @deliberate(fate, bereaved, verdicts)
  @faith.close_challenges()
  prove schisms_are_challenged(judged, @faith, fate.day)
  outcomes
}

fn Church.deliberate(edit self, fate: Fate, bereaved: [Region], verdicts: [Draft]) {
  claim schisms_are_challenged(old @faith, @faith, fate.day)
  claim believers_follow_evidence(old @faith, @faith, @archive.annals)
  claim converts_have_cause(old @faith, @faith, @archive.annals)
  claim schisms_have_cause(old @faith, @faith, @archive.annals)

  written_before = @archive.verses.size
  var speakers = copy Region.all[..], dice = fate.shared_dice(:precedence)
  dice.shuffle(edit speakers)
  prove every region: Region { speakers.has(region) }
  for at, region in speakers {
    // So far doctrines have only been given up, and each region that has spoken is done with that.
    invariant is_review(old @faith, @faith, @archive.annals)
    invariant every i in 0..at {
      every doctrine: Doctrine { is_reviewed(@faith, @archive.annals, speakers[i], doctrine) }
    }

    spec then = @faith
    @review_doctrines(fate, region)
    proof ordeal_rules.challenges_add_up(old @faith, then, @faith, @archive.annals, fate.day)
  }

  spec reviewed = @faith
  for region in speakers {
    has_returned = verdicts.any(verdict => verdict.region == region and verdict.kind == :returning)
    if not has_returned { @seek_doctrine(fate, region) }
  }

  if verdicts.is_empty() and @archive.verses.size == written_before {
    @add_remark(fate, speakers, bereaved)
  }

  proof belief_rules.night_keeps_the_rules(old @faith, reviewed, @faith, @archive.annals)
}

fn Church.add_remark(edit self, fate: Fate, speakers: [Region], bereaved: [Region]) {
  claim @faith.challenges == (old @faith).challenges
  claim @faith.has_same_stances(old @faith)

  remarks = speakers.filter_map(region => @remark_in(fate, region, bereaved.has(region)))
  draft = remarks.max_by(draft => commentary.urgency(draft.kind)) else return

  // Routine remarks would be dull every night.
  if commentary.urgency(draft.kind) == 0 and fate.shared_dice(:remark).below(2) == 0 { return }
  _ = @publish(fate, draft)
}

fn Church.remark_in(self, fate: Fate, region: Region, is_bereaved: Bool) -> Draft? {
  claim if result is some(draft) { is_anchored(draft, @archive.verses) }
  claim if result is some(draft) { may_cite(draft.evidence, @days_in(draft.region)) }
  claim if result is some(draft) { draft.is_remark() }

  studied = if is_bereaved { @text_to_study(fate, region) } else { none }
  commentary.remark(region, @archive.annals_of(region), @faith.held_in(region), studied)
}

fn Church.text_to_study(self, fate: Fate, region: Region) -> Verse? {
  claim if result is some(verse) { @archive.verses.has(verse) and may_study(region, verse) }

  var dice = fate.dice(region, :study)
  @archive.verses[try dice.choice(try @reading_lists.get(region))]
}

fn Church.review_doctrines(edit self, fate: Fate, region: Region) {
  claim schisms_are_challenged(old @faith, @faith, fate.day)
  claim is_review(old @faith, @faith, @archive.annals)
  claim every doctrine: Doctrine { is_reviewed(@faith, @archive.annals, region, doctrine) }

  held = @faith.doctrines_in(region)
  for at, doctrine in held {
    invariant every i in at..held.size { @faith.believes(region, held[i]) }
    invariant every i in 0..at { is_reviewed(@faith, @archive.annals, region, held[i]) }

    spec then = @faith
    @review_doctrine(fate, region, doctrine)
    proof ordeal_rules.challenges_add_up(old @faith, then, @faith, @archive.annals, fate.day)

    // One more review leaves the earlier ones standing.
    proof belief_rules.reviews_add_up(old @faith, then, @faith, @archive.annals)
  }
}

fn Church.review_doctrine(edit self, fate: Fate, region: Region, doctrine: Doctrine) {
  proved require @faith.believes(region, doctrine)
  claim is_review(old @faith, @faith, @archive.annals)
  claim is_reviewed(@faith, @archive.annals, region, doctrine)
  claim schisms_are_challenged(old @faith, @faith, fate.day)
  claim every other: Doctrine {
    other == doctrine or @faith.stance(region, other) == (old @faith).stance(region, other)
  }

  creed = @faith.creed(doctrine) else panic("a doctrine that's held has a creed")
  evidence = sages.doubts(@archive.annals_of(region), doctrine)
  witness = creed.believers()
    .first_where(other => sages.confirmation(@archive.annals_of(other), doctrine) is not none)

  prove (witness is not none) == is_upheld(@faith, @archive.annals, doctrine)
  proof what_holds_has_not_failed(doctrine, @days_in(region))
  prove (creed.believers() == [region])
    == every other: Region { other == region or not @faith.believes(other, doctrine) }
  if evidence.trials < sages.patience(witness is not none) { return }
  kind = renunciation(creed.believers() == [region], creed.schism is not none, witness is not none)
  schism = if kind == :schism {
    // Schools' titles take turns too, in step with the wordings of the Schisms that found them.
    some(@faith.name_schools(doctrine, @rotation.next_turn(fate, :schism)))
  } else {
    creed.schism
  }

  verse = @publish(fate, Draft { kind, region, evidence, on: creed.profession(region), schism })
  if kind == :schism and witness is some(keeper) {
    anathema = @publish_anathema(fate, keeper, verse)
    @publish_challenge(fate, region, anathema, creed.first_ordeal(fate.day))
  }
}

table renunciation(is_last: Bool, is_split: Bool, holds_elsewhere: Bool) -> Kind {
  true  | true  | _     => :surrender
  true  | false | _     => :recantation
  false | true  | _     => :defection
  false | false | true  => :schism
  false | false | false => :misgiving
}

fn Church.publish_anathema(edit self, fate: Fate, region: Region, heresy: Verse) -> Verse {
  proved require @archive.verses.has(heresy) and heresy.draft.kind == :schism
  proved require @faith.believes(region, heresy.draft.doctrine())
  proved require @faith.is_split(heresy.draft.doctrine()) and heresy.draft.schism is not none
  proved require @has_own_names(heresy.draft)
  claim @has_own_names(result.draft)
  claim @archive.verses.has(result) and result.draft.kind == :anathema
  claim result.draft.doctrine() == heresy.draft.doctrine()
    and result.draft.schism == heresy.draft.schism
  claim @faith.challenges == (old @faith).challenges
  claim @faith.has_same_stances(old @faith)

  evidence = sages.confirmation(@archive.annals_of(region), heresy.draft.doctrine())
    else panic("a schism has a witness")

  on = heresy.citation
  @publish(fate, Draft { kind: :anathema, region, evidence, on, schism: heresy.draft.schism })
}

fn Church.publish_challenge(
  edit self,
  fate: Fate,
  region: Region,
  anathema: Verse,
  first_day: Size,
) {
  proved require @archive.verses.has(anathema) and anathema.draft.kind == :anathema
  proved require @faith.dissents(region, anathema.draft.doctrine())
    and anathema.draft.schism is not none
  proved require @has_own_names(anathema.draft)
  claim @faith.has_same_stances(old @faith)
  claim every doctrine: Doctrine {
    if doctrine == anathema.draft.doctrine() {
      @faith.challenge(doctrine)?.first_day == first_day
    } else {
      @faith.challenge(doctrine) == (old @faith).challenge(doctrine)
    }
  }

  _ = @publish(fate, Draft {
    kind: :challenge,
    region,
    evidence: sages.recent_tally(@archive.annals_of(region), anathema.draft.doctrine()),
    on: anathema.citation,
    schism: anathema.draft.schism,
    ordeal: first_day,
  })
}

fn Church.seek_doctrine(edit self, fate: Fate, region: Region) {
  claim is_seeking(old @faith, @faith, @archive.annals)
  claim @faith.challenges == (old @faith).challenges

  held = @faith.doctrines_in(region)
  preached = @faith.living_doctrines()
  evidence = sages.strongest(@archive.annals_of(region), held, preached) else return

  creed = @faith.creed(evidence.doctrine)
  kind: Kind = match creed {
    none => :revelation
    some(known) if known.stance(region) == :dissents => :homecoming
    some(known) => if known.is_alive() { :conversion } else { :revival }
  }

  _ = @publish(fate, Draft {
    kind,
    region,
    evidence,
    on: creed?.first_verse,
    schism: creed?.schism,
  })
}

spec fn Church.has_own_names(self, draft: Draft) -> Bool {
  are_names_free(@faith.creeds, draft.evidence.doctrine, draft.schism)
}

// Writes the draft into the book, and puts it into effect. Every verse comes through here.
fn Church.publish(edit self, fate: Fate, draft: Draft) -> Verse {
  proved require may_cite(draft.evidence, @days_in(draft.region))
  proved require is_grounded(draft) and @faith.admits(draft)
  proved require is_anchored(draft, @archive.verses) and @has_own_names(draft)
  proved require if draft.kind.is_verdict() {
    is_due_verdict(draft, @faith, @days_in(draft.region))
  }

  claim takes_no_other_names(draft, (old @faith).creeds, @faith.creeds)
  claim draft.ordeal is not none or @faith.challenges == (old @faith).challenges
  claim every doctrine: Doctrine {
    @faith.challenge(doctrine) == (old @faith).challenge_after(result, doctrine)
  }

  claim @archive.verses == (old @archive).verses + [result] and result.draft == draft
  claim every region: Region {
    every doctrine: Doctrine {
      @faith.stance(region, doctrine) == (old @faith).stance_after(result, region, doctrine)
    }
  }

  proof hits_are_coincidences(draft.evidence, @days_in(draft.region))

  phrasing = @rotation.take_phrasing(fate, draft.kind, draft.region)
  verse = @archive.write(draft, @lineage.sage(draft.region), phrasing)
  @faith.heed(verse)
  @list_for_study(@archive.verses.size - 1)
  verse
}

// New sages study their region's professions, and what the sages before them made of those.
fn Church.list_for_study(edit self, index: Size) {
  draft = @archive.verses[index].draft
  if draft.kind.role == :profession or draft.kind is :gloss | :retrospect {
    @reading_lists.get_or_insert(draft.region, []).push(index)
  }
}
