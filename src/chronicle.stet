// The permanent record: each region's annals.
import ./annals { Annals, Day }
import ./kitchen { Region }

pub type Chronicle { pub readonly annals: [Annals; 5] }

pub fn Chronicle.new() -> Chronicle {
  Chronicle { annals: [Annals(), Annals(), Annals(), Annals(), Annals()] }
}

pub fn Chronicle.annals_of(self, region: Region) -> read Annals { @annals[Int(region)] }

pub fn Chronicle.record(edit self, region: Region, day: Day) {
  claim @annals_of(region).days == (old self).annals_of(region).days + [day]
  claim every other: Region {
    if other != region { @annals_of(other).days == (old self).annals_of(other).days }
  }

  @annals[Int(region)].record(day)
}
