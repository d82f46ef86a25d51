// The sages' names.
import ./kitchen { Region }

// A multiple of the number of regions, so that no two regions ever share a name.
const names: List<Text> = [
  "Ulm", "Brie", "Nerith", "Gouda", "Osk", "Wend", "Taleg", "Mim", "Rennet", "Havar",
  "Pell", "Curdwin", "Yarg", "Edda", "Morbi", "Squill", "Tomme", "Ish", "Fontina", "Grue",
  "Loam", "Wheyla", "Quark", "Anneli", "Sbrinz",
]

const epithets: List<Text> = [
  "the Damp", "the Long", "the Elder", "the Pale", "the Doubled", "the Unhurried", "the Lesser",
  "the Moist", "the Coiled", "the Exact", "the Well-Fed", "the Obscure", "the Segmented",
]

pub type Lineage { seed: u64, generations: [Size; 5] = [0; 5] }

pub fn Lineage.new(seed: u64) -> Lineage { Lineage { seed } }

pub fn Lineage.sage(self, region: Region) -> Text {
  place = Int(@seed % 1000) + @generations[Int(region)] * Region.all.size + Int(region)
  "{names[place % names.size]} {epithets[place % epithets.size]}"
}
