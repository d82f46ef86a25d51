// What a sage might remark on after a night that changed nobody's mind.
import ./annals { Annals, Day, Doctrine, is_correct }
import ./archive { is_grounded }
import ./faith { Creed }
import ./kitchen { Region }
import ./sages
import ./verse { Draft, Kind, Verse }

// A run of one sign is recorded when it reaches each of these lengths.
const chronicled_runs: List<Int> = [7, 40, 365]

// Only one remark is written in a night, and it's the most urgent.
pub table urgency(kind: Kind) -> Int {
  :wonder               => 4
  :gloss or :retrospect => 3
  :explanation          => 2
  :chronicle            => 1
  else                  => 0
}

// `held` is what the region believes. A sage who has just taken office is given an earlier verse
// from the region to study.
pub fn remark(region: Region, annals: Annals, held: [Creed], studied: Verse?) -> Draft? {
  claim if result is some(draft) {
    draft.region == region and is_correct(draft.evidence, annals.days) and is_grounded(draft)
  }

  claim if result is some(draft) { draft.is_remark() }

  last_night = try annals.days.last()
  if on_wonder(region, annals, last_night) is some(wonder) { return wonder }
  if studied is some(verse) { return on_verse(region, annals, held, verse) }
  on_doctrine(region, annals, held, last_night) else on_long_run(region, annals, last_night)
}

fn on_verse(region: Region, annals: Annals, held: [Creed], verse: Verse) -> Draft {
  doctrine = verse.draft.doctrine()
  kind: Kind = if held.any(creed => creed.doctrine == doctrine) { :gloss } else { :retrospect }
  Draft { kind, region, evidence: sages.recent_tally(annals, doctrine), on: verse.citation }
}

fn on_wonder(region: Region, annals: Annals, last_night: Day) -> Draft? {
  Day { conduct, sign } = last_night
  if sign == :stillness { return none }

  // Searching backward stops at the sign's last coming, so no day is passed twice for one sign.
  earlier = annals.days[..annals.days.size - 1]
  if earlier.find_last_where(day => day.sign == sign) is not none { return none }
  Draft { kind: :wonder, region, evidence: sages.recent_tally(annals, Doctrine { conduct, sign }) }
}

fn on_long_run(region: Region, annals: Annals, last_night: Day) -> Draft? {
  Day { conduct, sign } = last_night
  if not chronicled_runs.has(annals.run_length) { return none }
  evidence = annals.tally(Doctrine { conduct, sign }, annals.days.size - annals.run_length)
  Draft { kind: :chronicle, region, evidence }
}

fn on_doctrine(region: Region, annals: Annals, held: [Creed], last_night: Day) -> Draft? {
  tried = held.first_where(creed => creed.doctrine.conduct == last_night.conduct)
  creed = try (tried else held.first_where(creed => creed.doctrine.sign == last_night.sign))
  doctrine = creed.doctrine
  on = creed.profession(region)
  if doctrine.conduct != last_night.conduct {
    if doctrine.sign == :stillness { return none }
    return Draft { kind: :difficulty, region, evidence: sages.recent_tally(annals, doctrine), on }
  }

  evidence = sages.confirmation(annals, doctrine)
    else return Draft { kind: :explanation, region, evidence: sages.doubts(annals, doctrine), on }

  // A sign that comes every night confirms nothing.
  if sages.strength(evidence) > 0 {
    Draft { kind: :fulfillment, region, evidence, on }
  } else {
    none
  }
}
