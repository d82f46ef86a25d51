// Each night the sages go over their annals, and decide what to write.
import ./annals { Day, is_correct }
import ./chronicle { Chronicle, is_grounded }
import ./commentary
import ./faith { Creed, Faith }
import ./fate { Fate }
import ./kitchen { Region }
import ./lineage { Lineage }
import ./sages
import ./schools { nth_schism }
import ./verse { Draft, Kind, Verse }

pub type Church {
  pub readonly chronicle: Chronicle = Chronicle(),
  pub readonly faith: Faith = Faith(),
  pub readonly lineage: Lineage,
  next_phrasing: Map<Kind, Size> = Map(),  // Wordings take turns, so that none comes twice running.
}

pub fn Church.new(seed: u64) -> Church { Church { lineage: Lineage(seed) } }

pub fn Church.record(edit self, region: Region, day: Day) { @chronicle.record(region, day) }

// Call this once every region's night has been recorded.
pub fn Church.deliberate(edit self, fate: Fate) {
  written_before = @chronicle.verses.size
  var speakers = copy Region.all[..], dice = fate.shared_dice(:precedence)
  dice.shuffle(edit speakers)
  for region in speakers {
    for creed in @faith.held_in(region) { @review_doctrine(fate, region, creed) }
  }

  for region in speakers { @seek_doctrine(fate, region) }
  if @chronicle.verses.size == written_before { @add_remark(fate, speakers) }
}

fn Church.add_remark(edit self, fate: Fate, speakers: [Region]) {
  remarks = speakers.filter_map(
    region => commentary.remark(region, @chronicle.annals_of(region), @faith.held_in(region))
  )

  draft = remarks.max_by(draft => commentary.urgency(draft.kind)) else return

  // Routine remarks would be dull every night.
  if commentary.urgency(draft.kind) == 0 and fate.shared_dice(:remark).below(2) == 0 { return }
  _ = @publish(fate, draft)
}

fn Church.review_doctrine(edit self, fate: Fate, region: Region, creed: Creed) {
  evidence = sages.failure(@chronicle.annals_of(region), creed.doctrine) else return
  witness = creed.believers().first_where(
    other => sages.vindication(@chronicle.annals_of(other), creed.doctrine) is not none
  )

  kind = renunciation(creed.believers() == [region], creed.schism is not none, witness is not none)
  schism = if kind == :schism { some(nth_schism(@turn(fate, :schism))) } else { creed.schism }
  verse = @publish(fate, Draft { kind, region, evidence, on: creed.profession(region), schism })
  if kind == :schism and witness is some(keeper) { @condemn(fate, keeper, verse) }
}

table renunciation(is_last: Bool, is_split: Bool, holds_elsewhere: Bool) -> Kind {
  true  | true  | _     => :surrender
  true  | false | _     => :recantation
  false | true  | _     => :defection
  false | false | true  => :schism
  false | false | false => :lapse
}

fn Church.condemn(edit self, fate: Fate, region: Region, heresy: Verse) {
  evidence = sages.vindication(@chronicle.annals_of(region), heresy.draft.doctrine())
    else panic("a schism has a witness")

  on = heresy.citation
  _ = @publish(fate, Draft { kind: :anathema, region, evidence, on, schism: heresy.draft.schism })
}

fn Church.seek_doctrine(edit self, fate: Fate, region: Region) {
  held = @faith.doctrines_in(region)
  preached = @faith.living_doctrines()
  evidence = sages.strongest(@chronicle.annals_of(region), held, preached) else return

  creed = @faith.creed(evidence.doctrine)
  kind: Kind = match creed {
    none => :revelation
    some(known) if known.stance(region) == :dissents => :homecoming
    some(known) => if known.is_alive() { :conversion } else { :revival }
  }

  _ = @publish(fate, Draft {
    kind,
    region,
    evidence,
    on: creed?.first_verse,
    schism: creed?.schism,
  })
}

fn Church.publish(edit self, fate: Fate, draft: Draft) -> Verse {
  proved require is_correct(draft.evidence, @chronicle.annals_of(draft.region).days)
  proved require is_grounded(draft)

  phrasing = @turn(fate, draft.kind)
  verse = @chronicle.write(draft, @lineage.sage(draft.region), phrasing)
  @next_phrasing[draft.kind] = phrasing + 1
  @faith.heed(verse)
  verse
}

fn Church.turn(self, fate: Fate, kind: Kind) -> Size {
  @next_phrasing.get(kind) else fate.shared_dice(:phrasing).below(1000)
}
