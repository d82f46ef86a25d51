// The cheese and everyone in it, and the passing of one night.
import ./annals { Conduct, Day }
import ./chronicle { Chronicle }
import ./fate { Fate }
import ./kitchen { Act, Cheese, Region }
import ./routine

pub type World {
  pub readonly seed: u64,
  pub readonly today: Size = 0,
  pub readonly cheese: Cheese = Cheese(),
  pub readonly chronicle: Chronicle = Chronicle(),
}

pub fn World.new(seed: u64) -> World { World { seed } }
pub fn World.fate(self) -> Fate { Fate { seed: @seed, day: @today } }

pub fn World.conduct_in(self, region: Region) -> Conduct { routine.inclination(@fate(), region) }

pub fn World.pass_night(edit self, act: Act) {
  for region in Region.all {
    day = Day { conduct: @conduct_in(region), sign: @cheese.felt_in(region, act) }
    @chronicle.record(region, day)
  }

  @cheese.undergo(act)
  @today += 1
}
