// How a region decides what to do with its day.
import ./annals { Conduct }
import ./fate { Fate, pick }
import ./kitchen { Region }

// Regions often follow a mood that runs through the whole cheese, which gives them coincidences in
// common.
pub fn inclination(fate: Fate, region: Region) -> Conduct {
  var shared = fate.shared_dice(:mood), own = fate.dice(region, :conduct)
  if own.below(2) == 0 { pick(edit shared, Conduct.all) } else { pick(edit own, Conduct.all) }
}
