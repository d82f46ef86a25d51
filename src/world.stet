// The cheese and everyone in it, and the passing of one night.
import ./annals { Day }
import ./church { Church }
import ./fate { Fate }
import ./kitchen { Act, Cheese, Region }
import ./routine { Plan }

pub type World {
  pub readonly seed: u64,
  pub readonly today: Size = 0,
  pub readonly cheese: Cheese = Cheese(),
  pub readonly church: Church,
}

pub fn World.new(seed: u64) -> World { World { seed, church: Church(seed) } }
pub fn World.fate(self) -> Fate { Fate { seed: @seed, day: @today } }

pub fn World.plan_in(self, region: Region) -> Plan {
  routine.plan_day(@fate(), region, @church.faith.held_in(region), @church.faith.denied_in(region))
}

pub fn World.pass_night(edit self, act: Act) {
  for region in Region.all {
    day = Day { conduct: @plan_in(region).conduct, sign: @cheese.felt_in(region, act) }
    @church.record(region, day)
  }

  @church.deliberate(@fate())
  @cheese.undergo(act)
  @today += 1
}
