// Peukert's law, which says that a battery delivers less of its capacity the faster it's drained.
// Above its rated load, it delivers (rated load / load) ^ (exponent - 1) of it.
import big { Integer, power }
import bytes { Bytes }
import ./units { Joules, Watts, max_watts }

pub const whole = 1_000_000

// A part of the capacity, in millionths.
pub type Share = Int where 0 <= it <= whole

pub type Thousandths = Decimal(3)
pub type Exponent = Thousandths where 1 <= it <= 2
pub type RatedWatts = Int where 1 <= it <= max_watts

pub data Curve is Bytes { rated_watts: RatedWatts, exponent: Exponent }

// Returns the share of the capacity that's delivered at a load, rounded down.
//
// This searches the law's inverse, and doesn't call `pow` on the load. The load is then only ever
// compared, so however the floats round, a higher load can't get a larger share.
pub fn Curve.share_at(self, load: Watts) -> Share { @search(load, 0, whole) }

pub proof fn higher_load_gets_no_more(curve: Curve, lower: Watts, higher: Watts) {
  require lower <= higher
  claim curve.share_at(higher) <= curve.share_at(lower)

  search_keeps_order(curve, lower, higher, 0, whole)
}

fn Curve.search(self, load: Watts, low: Share, high: Share) -> Share {
  require low <= high
  claim low <= result <= high
  claim terminates
  decreases high - low

  if low == high { return low }
  middle = (low + high + 1) / 2
  if load <= @highest_load_with(middle) {
    @search(load, middle, high)
  } else {
    @search(load, low, middle - 1)
  }
}

proof fn search_keeps_order(curve: Curve, lower: Watts, higher: Watts, low: Share, high: Share) {
  require lower <= higher, low <= high
  claim curve.search(higher, low, high) <= curve.search(lower, low, high)
  decreases high - low

  if low < high {
    middle = (low + high + 1) / 2
    search_keeps_order(curve, lower, higher, middle, high)
    search_keeps_order(curve, lower, higher, low, middle - 1)
  }
}

// Returns the highest load at which at least this share is delivered. A small share is delivered at
// every load that there can be.
fn Curve.highest_load_with(self, share: Share) -> Watts {
  excess = F64(@exponent.units - 1000) / 1000.0
  if excess == 0.0 { return max_watts }
  load = F64(@rated_watts) * (F64(whole) / F64(share)).pow(1.0 / excess)
  load.floor().to_int_clamped(0, max_watts)
}

// ## From a discharge to the capacity

// The capacity is no more than delivered * (load / rated load) ^ (exponent - 1). Both sides are
// raised to the power of 1,000 here, which leaves only whole numbers.
pub spec fn Curve.allows(self, capacity: Int, load: Int, delivered: Int) -> Bool {
  excess = @exponent.units - 1000
  capacity == 0
    or power(capacity, 1000) * power(@rated_watts, excess)
      <= power(delivered, 1000) * power(load, excess)
}

// The law's limit on a capacity, in whole numbers, since floats could round a figure either way.
type Bound { scale: Integer, most: Integer }

fn Curve.bound_from(self, load: Watts, delivered: Int) -> Bound {
  excess = @exponent.units - 1000
  Bound {
    scale: Integer.from_int(@rated_watts).pow(excess),
    most: Integer.from_int(delivered).pow(1000).mul(Integer.from_int(load).pow(excess)),
  }
}

fn Bound.admits(self, capacity: Joules) -> Bool {
  Integer.from_int(capacity).pow(1000).mul(@scale).compare(@most) <= 0
}

// Says whether batteries that delivered some joules at a load may have this capacity at the rated
// load.
pub fn Curve.is_within_law(self, capacity: Joules, load: Watts, delivered: Int) -> Bool {
  require delivered >= 0
  claim result == @allows(capacity, load, delivered)
  claim if result { @allows_up_to(capacity, load, delivered) } by {
    less_is_allowed(self, capacity, load, delivered)
  }

  @bound_from(load, delivered).admits(capacity)
}

// Returns the greatest capacity that's within the law, up to a limit.
pub fn Curve.capacity_from(self, load: Watts, delivered: Int, limit: Joules) -> Joules {
  require delivered >= 0
  claim result <= limit and @allows_up_to(result, load, delivered) by {
    less_is_allowed(self, result, load, delivered)
  }

  claim result == limit or not @allows(result + 1, load, delivered)

  // The exponent is at most 2, so the law never gives more than this.
  ceiling = i128(delivered) * (load / @rated_watts + 1)
  proof law_has_a_ceiling(self, load, delivered, load / @rated_watts + 1)

  bound = @bound_from(load, delivered)
  var low: Joules = 0, high = Joules(min(ceiling, limit))
  while low < high {
    // The law allows `low`, and nothing between `high` and the limit.
    invariant low <= high <= min(ceiling, limit) and @allows(low, load, delivered)
    invariant high == limit or not @allows(high + 1, load, delivered)

    middle = (low + high + 1) / 2
    if bound.admits(middle) { low = middle } else { high = middle - 1 }
  }

  low
}

pub spec fn Curve.allows_up_to(self, capacity: Int, load: Int, delivered: Int) -> Bool {
  every less: Joules {
    if less <= capacity { @allows(less, load, delivered) }
  }
}

proof fn less_is_allowed(curve: Curve, more: Joules, load: Int, delivered: Int) {
  require curve.allows(more, load, delivered)
  claim curve.allows_up_to(more, load, delivered)

  prove every less: Joules {
    if less <= more { curve.allows(less, load, delivered) }
  } by {
    if less <= more { power_keeps_order(less, more, 1000) }
  }
}

proof fn law_has_a_ceiling(curve: Curve, load: Watts, delivered: Int, times: Int) {
  require delivered >= 0, times >= 1, load <= times * curve.rated_watts
  claim not curve.allows(delivered * times + 1, load, delivered)

  (rated, excess) = (curve.rated_watts, curve.exponent.units - 1000)
  prove power(load, excess) <= power(times, 1000) * power(rated, excess) by {
    power_keeps_order(load, times * rated, excess)
    power_splits(times, rated, excess)
    power_grows(times, excess, 1000)
  }

  prove 0 <= power(delivered, 1000)
  prove power(delivered, 1000) * power(times, 1000) < power(delivered * times + 1, 1000) by {
    power_keeps_order(delivered * times, delivered * times + 1, 1000)
    power_splits(delivered, times, 1000)
  }
}

proof fn power_keeps_order(less: Int, more: Int, n: Size) {
  require 0 <= less <= more
  claim 0 <= power(less, n) <= power(more, n)
  claim if less < more and n > 0 { power(less, n) < power(more, n) }
  decreases n

  if n > 0 { power_keeps_order(less, more, n - 1) }
}

proof fn power_splits(a: Int, b: Int, n: Size) {
  claim power(a * b, n) == power(a, n) * power(b, n)
  decreases n

  if n > 0 { power_splits(a, b, n - 1) }
}

proof fn power_grows(base: Int, low: Size, high: Size) {
  require base >= 1, low <= high
  claim power(base, low) <= power(base, high)
  decreases high

  if low < high { power_grows(base, low, high - 1) }
}
