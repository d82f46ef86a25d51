// Each region has one sage at a time.
import ./kitchen { Region, Sign }

const lifespan = 30  // in days

// A multiple of the number of regions, so that no two regions ever share a name.
const names: List<Text> = [
  "Ulm", "Brie", "Nerith", "Gouda", "Osk", "Wend", "Taleg", "Mim", "Rennet", "Havar",
  "Pell", "Curdwin", "Yarg", "Edda", "Morbi", "Squill", "Tomme", "Ish", "Fontina", "Grue",
  "Loam", "Wheyla", "Quark", "Anneli", "Sbrinz",
]

const epithets: List<Text> = [
  "the Damp", "the Long", "the Elder", "the Pale", "the Doubled", "the Unhurried", "the Lesser",
  "the Moist", "the Coiled", "the Exact", "the Well-Fed", "the Obscure", "the Segmented",
]

pub type Lineage { seed: u64, generations: [Size; 5] = [0; 5] }

pub fn Lineage.new(seed: u64) -> Lineage { Lineage { seed } }

pub fn Lineage.sage(self, region: Region) -> Text {
  place = Int(@seed % 1000) + @generations[Int(region)] * Region.all.size + Int(region)
  "{names[place % names.size]} {epithets[place % epithets.size]}"
}

// Called after each night. A sage is lost to the Blade, or to old age when the region's turn comes
// round. Returns whether there's a new one.
pub fn Lineage.pass_night(edit self, region: Region, sign: Sign, nights_passed: Size) -> Bool {
  is_due = (nights_passed + Int(region) * lifespan / Region.all.size) % lifespan == 0
  is_succeeded = sign == :blade or is_due
  if is_succeeded { @generations[Int(region)] += 1 }
  is_succeeded
}

test "the Blade takes the sage, and so does time" {
  var lineage = Lineage(1)
  first = lineage.sage(:crown)
  expect not lineage.pass_night(:crown, :cold, 1) and lineage.sage(:crown) == first
  expect lineage.pass_night(:crown, :blade, 2) and lineage.sage(:crown) != first
  expect lineage.pass_night(:crown, :stillness, 30)
}

test "no two regions have the same sage" (seed: u64, sliced: List<Region>) {
  var lineage = Lineage(seed)
  for region in sliced { _ = lineage.pass_night(region, :blade, 1) }
  expect Set.of(Region.all.map(region => lineage.sage(region))).size == 5
}
