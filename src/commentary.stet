// What a sage might remark on after a night that changed nobody's mind.
import ./annals { Annals, Day, is_correct }
import ./chronicle { is_grounded }
import ./faith { Creed }
import ./kitchen { Region }
import ./sages
import ./verse { Draft, Kind }

// Only one remark is written in a night, and it's the most urgent.
pub fn urgency(kind: Kind) -> Int {
  if kind == :excuse { 1 } else { 0 }
}

// `held` is what the region believes, and `last_night` is the latest day in its annals.
pub fn remark(region: Region, annals: Annals, held: [Creed], last_night: Day) -> Draft? {
  claim if result is some(draft) {
    draft.region == region and is_correct(draft.evidence, annals.days) and is_grounded(draft)
  }

  tried = held.first_where(creed => creed.doctrine.conduct == last_night.conduct)
  creed = try (tried else held.first_where(creed => creed.doctrine.sign == last_night.sign))
  doctrine = creed.doctrine
  on = creed.profession(region)
  if doctrine.conduct != last_night.conduct {
    if doctrine.sign == :stillness { return none }
    return Draft { kind: :difficulty, region, evidence: sages.recent_tally(annals, doctrine), on }
  }

  evidence = sages.vindication(annals, doctrine)
    else return Draft { kind: :excuse, region, evidence: sages.doubts(annals, doctrine), on }

  // A sign that comes every night confirms nothing.
  if sages.strength(evidence) > 0 {
    Draft { kind: :fulfillment, region, evidence, on }
  } else {
    none
  }
}
