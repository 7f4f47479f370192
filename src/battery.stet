// The batteries' capacity, derated for their age and for the rate at which they're drained.
import bytes { Bytes }
import time { Date }
import ./peukert { Curve, whole }
import ./units { Joules, Seconds, Watts }

const days_per_year = 365

pub type Hundredths = Decimal(2)
pub type Percent = Hundredths where 0 <= it <= 100

// What the operator says about the batteries.
pub data Datasheet is Bytes {
  nameplate: Joules,
  curve: Curve,
  installed: Date,
  yearly_fade: Percent,  // of the nameplate
}

pub type Battery {
  pub readonly datasheet: Datasheet,

  // What's left of the nameplate at the rated load. It's stored, and not worked out from the date
  // for each query, so that it can't rise when the clock is set back.
  pub readonly capacity: Joules,
}
  claim @capacity <= @datasheet.nameplate
  claim every method { has_not_risen(old self, self) }

pub Battery is Bytes

// The capacity is no higher than it was, at the rated load or at any other.
pub spec fn has_not_risen(before: Battery, after: Battery) -> Bool {
  after.capacity <= before.capacity
    and every load: Watts { after.share_at(load) <= before.share_at(load) }
}

pub fn Battery.new(datasheet: Datasheet) -> Battery {
  Battery { datasheet, capacity: datasheet.nameplate }
}

// ## Runtime

fn Battery.share_at(self, load: Watts) -> peukert.Share { @datasheet.curve.share_at(load) }

// Returns the energy that the batteries would deliver at a load.
pub fn Battery.derated_capacity(self, load: Watts) -> Joules {
  claim result <= @capacity <= @datasheet.nameplate

  @capacity * @share_at(load) / whole
}

// No load at all is taken as one watt, so that scripts always get a number.
pub fn Battery.runtime(self, load: Watts) -> Seconds {
  // It never takes more energy than there is.
  claim result * load <= @derated_capacity(load)

  // It's not short by a whole second.
  claim if load > 0 { (result + 1) * load > @derated_capacity(load) }

  @derated_capacity(load) / max(load, 1)
}

pub proof fn higher_load_runs_no_longer(battery: Battery, lower: Watts, higher: Watts) {
  require lower <= higher
  claim battery.runtime(higher) <= battery.runtime(lower)

  peukert.higher_load_gets_no_more(battery.datasheet.curve, lower, higher)
}

// ## Aging

pub fn Battery.age(edit self, today: Date) {
  @capacity = min(@capacity, @projected_capacity(today))
}

// The capacity falls in a straight line, until there's none left.
fn Battery.projected_capacity(self, today: Date) -> Joules {
  yearly_loss = (@datasheet.nameplate * @datasheet.yearly_fade.units).ceil_div(100 * 100)
  days = max(time.days_between(@datasheet.installed, today), 0)
  max(@datasheet.nameplate - (yearly_loss * days).ceil_div(days_per_year), 0)
}
