// The batteries' capacity, derated for their age and for the rate at which they're drained.
import bytes { Bytes }
import time { Date }
import ./peukert { Curve, Share, whole }
import ./refusal { Refusal }
import ./units { Charge, Joules, Seconds, Watts, full, max_watts }

const days_per_year = 365

pub type Hundredths = Decimal(2)
pub type Percent = Hundredths where 0 <= it <= 100

// What the operator says about the batteries.
pub data Datasheet is Bytes {
  nameplate: Joules,
  curve: Curve,
  installed: Date,
  yearly_fade: Percent,  // of the nameplate
}

pub type TestWatts = Int where 1 <= it <= max_watts
pub type TestSeconds = Int where 0 <= it <= 10_000_000

// A discharge at a constant load, from full until the batteries could no longer carry it.
pub data Test is Bytes { date: Date, watts: TestWatts, seconds: TestSeconds }

// A known capacity, and how fast it falls from there.
data Calibration is Bytes { date: Date, capacity: Joules, yearly_loss: Joules }

pub type Battery {
  pub readonly datasheet: Datasheet,

  // What's left of the nameplate at the rated load. It's stored, and not worked out from the date
  // for each query, so that it can't rise when the clock is set back.
  pub readonly capacity: Joules,
  last_test: Calibration? = none,

  // The curves of the datasheets that have been replaced since the last test. They go on limiting
  // the capacity, so that a restart with other settings can't raise it at any load.
  former_curves: List<Curve> = [],
}
  claim @capacity <= @datasheet.nameplate
  claim every method except [record_test] { has_not_risen(old self, self) }

pub Battery is Bytes

// The capacity is no higher than it was, and nor is what's delivered at any load.
pub spec fn has_not_risen(before: Battery, after: Battery) -> Bool {
  after.capacity <= before.capacity
    and (every load: Watts { after.share_at(load) <= before.share_at(load) })
    and every load: Watts {
      after.derated_capacity(load) <= before.derated_capacity(load)
    }
}

pub fn Battery.new(datasheet: Datasheet) -> Battery {
  claim result.datasheet == datasheet and result.capacity == datasheet.nameplate
  claim result.last_test is none

  Battery { datasheet, capacity: datasheet.nameplate }
}

// Whatever lowers the capacity applies at once. Whatever would raise it waits for the next test.
pub fn Battery.set_datasheet(edit self, datasheet: Datasheet) {
  claim @datasheet == datasheet and @last_test == old @last_test
  claim @capacity == min(old @capacity, datasheet.nameplate)

  if datasheet.curve != @datasheet.curve { @former_curves.push_unique(@datasheet.curve) }
  @capacity = min(@capacity, datasheet.nameplate)
  @datasheet = datasheet
}

// ## Runtime

fn Battery.share_at(self, load: Watts) -> Share {
  least_share(@datasheet.curve, @former_curves, load)
}

fn least_share(current: Curve, former: [Curve], load: Watts) -> Share {
  claim result <= current.share_at(load)
  claim every curve in former { result <= curve.share_at(load) }
  claim result == current.share_at(load) or any curve in former { result == curve.share_at(load) }

  var least = current.share_at(load)
  for curve in former { least = min(least, curve.share_at(load)) }

  least
}

// Returns the energy that the batteries would deliver at a load.
pub fn Battery.derated_capacity(self, load: Watts) -> Joules {
  claim result <= @capacity <= @datasheet.nameplate

  // It's the least that any curve gives, of the present one and those since the last test.
  claim every curve in [@datasheet.curve] + @former_curves {
    result <= @capacity * curve.share_at(load) / whole
  }

  claim any curve in [@datasheet.curve] + @former_curves {
    result == @capacity * curve.share_at(load) / whole
  }

  @capacity * @share_at(load) / whole
}

// No load at all is taken as one watt, so that scripts always get a number.
pub fn Battery.runtime(self, load: Watts, charge: Charge = full) -> Seconds {
  // It never takes more energy than there is.
  claim result * max(load, 1) * full <= @derated_capacity(load) * charge

  // It's not short by a whole second.
  claim (result + 1) * max(load, 1) * full > @derated_capacity(load) * charge

  Int(charge * @derated_capacity(load) / full) / max(load, 1)
}

pub proof fn higher_load_runs_no_longer(
  battery: Battery,
  lower: Watts,
  higher: Watts,
  charge: Charge,
) {
  require lower <= higher
  claim battery.runtime(higher, charge) <= battery.runtime(lower, charge)

  peukert.higher_load_gets_no_more(battery.datasheet.curve, lower, higher)
  prove every curve in battery.former_curves {
    curve.share_at(higher) <= curve.share_at(lower)
  } by {
    peukert.higher_load_gets_no_more(curve, lower, higher)
  }
}

pub proof fn less_charge_runs_no_longer(battery: Battery, load: Watts, less: Charge, more: Charge) {
  require less <= more
  claim battery.runtime(load, less) <= battery.runtime(load, more)
}

// ## Aging

// The capacity after a day's aging has lost at least what the datasheet says, counting from the
// last test or from new. The fade is in hundredths of a percent for each 365 days.
pub spec fn Battery.has_aged_to(self, today: Date) -> Bool {
  nameplate = @datasheet.nameplate
  days = time.days_between(@last_test?.date else @datasheet.installed, today)
  loss = (@last_test?.capacity else nameplate) - @capacity
  @capacity == 0 or loss * 10_000 * 365 >= nameplate * @datasheet.yearly_fade.units * days
}

pub fn Battery.age(edit self, today: Date) {
  claim @has_aged_to(today)
  claim identical(self, Battery { ..old self, capacity: @capacity })

  @capacity = min(@capacity, @projected_capacity(today))
}

// The capacity falls in a straight line from the last test, or from new, until there's none left.
// It never falls more slowly than the datasheet says, however good a test was.
fn Battery.projected_capacity(self, today: Date) -> Joules {
  nameplate = @datasheet.nameplate
  start = @last_test
    else Calibration { date: @datasheet.installed, capacity: nameplate, yearly_loss: 0 }
  least_yearly_loss = (nameplate * @datasheet.yearly_fade.units).ceil_div(100 * 100)
  days = max(time.days_between(start.date, today), 0)
  loss = (max(start.yearly_loss, least_yearly_loss) * days).ceil_div(days_per_year)
  max(min(start.capacity, nameplate) - loss, 0)
}

// ## Capacity tests

// These hold just after a test.
pub spec fn Battery.agrees_with(self, test: Test) -> Bool {
  @promises_no_longer_than(test)
    and @promises_nearly_as_long_as(test)
    and @is_spent_if_nothing_was_carried(test)
    and @keeps_to_the_law_at_the_rated_load(test)
}

spec fn Battery.promises_no_longer_than(self, test: Test) -> Bool {
  @runtime(test.watts) <= test.seconds
}

// At the test's own load, the runtime is at most a second short, unless the capacity is the
// nameplate or just what the law gives.
spec fn Battery.promises_nearly_as_long_as(self, test: Test) -> Bool {
  (curve, load, delivered) = (@datasheet.curve, test.watts, test.watts * test.seconds)
  is_by_law =
    curve.allows(@capacity, load, delivered) and not curve.allows(@capacity + 1, load, delivered)
  @runtime(load) >= test.seconds - 1 or @capacity == @datasheet.nameplate or is_by_law
}

spec fn Battery.is_spent_if_nothing_was_carried(self, test: Test) -> Bool {
  test.seconds > 0 or @capacity == 0
}

spec fn Battery.keeps_to_the_law_at_the_rated_load(self, test: Test) -> Bool {
  rated = @datasheet.curve.rated_watts
  @datasheet.curve.allows(@runtime(rated) * rated, test.watts, test.watts * test.seconds)
}

// Sets the capacity to what the test measured, and the yearly loss to the average since the
// batteries were new.
pub fn Battery.record_test(edit self, test: Test) {
  claim fails == (test.date < old @datasheet.installed)
  claim if fails { identical(self, old self) }

  claim @datasheet == old @datasheet
  claim if succeeds {
    @last_test is some(start) and start.date == test.date and start.capacity == @capacity
  }

  claim if succeeds { @agrees_with(test) }

  if test.date < @datasheet.installed { fail Refusal.not_installed }
  capacity = @datasheet.measured_capacity(test)

  // A young battery's shortfall is spread over a year, or one low reading would wear it out in
  // weeks.
  days = max(time.days_between(@datasheet.installed, test.date), days_per_year)
  yearly_loss = ((@datasheet.nameplate - capacity) * days_per_year).ceil_div(days)
  @last_test = Calibration { date: test.date, capacity, yearly_loss }
  @capacity = capacity
  @former_curves.clear()
}

// Returns what a test would have delivered at the rated load, up to the nameplate.
fn Datasheet.measured_capacity(self, test: Test) -> Joules {
  claim result * @curve.share_at(test.watts) / whole <= test.watts * test.seconds
  claim every seconds: Seconds {
    if seconds * @curve.rated_watts <= result {
      @curve.allows(seconds * @curve.rated_watts, test.watts, test.watts * test.seconds)
    }
  }

  // Under the rated load, the test had a gain that the curve's share leaves out.
  if test.watts < @curve.rated_watts { return @capacity_by_law(test) }

  // At any other load, the share's figure gives the test's own runtime back. But it can be a few
  // millionths too high, and now and then that would promise a second too many at the rated load.
  by_share = @capacity_by_share(test)
  promised = by_share / @curve.rated_watts * @curve.rated_watts
  if @curve.is_within_law(promised, test.watts, test.delivered()) { return by_share }
  @capacity_by_law(test)
}

fn Test.delivered(self) -> Int { @watts * @seconds }

// Returns the exact figure of Peukert's law, rounded down, up to the nameplate.
fn Datasheet.capacity_by_law(self, test: Test) -> Joules {
  @curve.capacity_from(test.watts, test.delivered(), limit: @nameplate)
}

// Returns the capacity whose share at the test's load is what it delivered, up to the nameplate.
fn Datasheet.capacity_by_share(self, test: Test) -> Joules {
  delivered = test.delivered()
  if delivered == 0 { return 0 }
  share = @curve.share_at(test.watts)
  if delivered > @nameplate or delivered * whole >= @nameplate * share { return @nameplate }
  delivered * whole / share
}
