// Peukert's law, which says that a battery delivers less of its capacity the faster it's drained.
// Above its rated load, it delivers (rated load / load) ^ (exponent - 1) of it.
import big { Integer, power }
import bytes { Bytes }
import ./units { Joules, Watts, max_watts }

pub const whole = 1_000_000

// A part of the capacity, in millionths.
pub type Share = Int where 0 <= it <= whole

pub type Thousandths = Decimal(3)
pub type Exponent = Thousandths where 1 <= it <= 2
pub type RatedWatts = Int where 1 <= it <= max_watts

pub data Curve is Bytes { rated_watts: RatedWatts, exponent: Exponent }

// Returns the share of the capacity that's delivered at a load, rounded down.
//
// This searches the law's inverse, and doesn't call `pow` on the load. The load is then only ever
// compared, so however the floats round, a higher load can't get a larger share.
pub fn Curve.share_at(self, load: Watts) -> Share { @search(load, 0, whole) }

pub proof fn higher_load_gets_no_more(curve: Curve, lower: Watts, higher: Watts) {
  require lower <= higher
  claim curve.share_at(higher) <= curve.share_at(lower)

  search_keeps_order(curve, lower, higher, 0, whole)
}

fn Curve.search(self, load: Watts, low: Share, high: Share) -> Share {
  require low <= high
  claim low <= result <= high
  claim terminates
  decreases high - low

  if low == high { return low }
  middle = (low + high + 1) / 2
  if load <= @highest_load_with(middle) {
    @search(load, middle, high)
  } else {
    @search(load, low, middle - 1)
  }
}

proof fn search_keeps_order(curve: Curve, lower: Watts, higher: Watts, low: Share, high: Share) {
  require lower <= higher, low <= high
  claim curve.search(higher, low, high) <= curve.search(lower, low, high)
  decreases high - low

  if low < high {
    middle = (low + high + 1) / 2
    search_keeps_order(curve, lower, higher, middle, high)
    search_keeps_order(curve, lower, higher, low, middle - 1)
  }
}

// Returns the highest load at which at least this share is delivered. A small share is delivered at
// every load that there can be.
fn Curve.highest_load_with(self, share: Share) -> Watts {
  excess = F64(@exponent.units - 1000) / 1000.0
  if excess == 0.0 { return max_watts }
  load = F64(@rated_watts) * (F64(whole) / F64(share)).pow(1.0 / excess)
  load.floor().to_int_clamped(0, max_watts)
}

// ## From a discharge to the capacity

// The capacity is no more than delivered * (load / rated load) ^ (exponent - 1). Both sides are
// raised to the power of 1,000 here, which leaves only whole numbers.
pub spec fn Curve.allows(self, capacity: Int, load: Int, delivered: Int) -> Bool {
  excess = @exponent.units - 1000
  capacity == 0
    or power(capacity, 1000) * power(@rated_watts, excess)
      <= power(delivered, 1000) * power(load, excess)
}

// Returns the capacity at the rated load of batteries that delivered some joules at another load,
// rounded down, up to a limit. It's exact, since floats could round a whole figure either way.
pub fn Curve.capacity_from(self, load: Watts, delivered: Int, limit: Joules) -> Joules {
  claim result <= limit and @allows(result, load, delivered)
  claim result == limit or not @allows(result + 1, load, delivered)

  excess = @exponent.units - 1000
  scale = Integer.from_int(@rated_watts).pow(excess)
  most = Integer.from_int(delivered).pow(1000).mul(Integer.from_int(load).pow(excess))
  var low: Joules = 0, high = limit
  while low < high {
    invariant low <= high <= limit and @allows(low, load, delivered)
    invariant high == limit or not @allows(high + 1, load, delivered)

    middle = (low + high + 1) / 2
    if Integer.from_int(middle).pow(1000).mul(scale).compare(most) <= 0 {
      low = middle
    } else {
      high = middle - 1
    }
  }

  low
}

pub proof fn less_is_allowed(curve: Curve, less: Joules, more: Joules, load: Int, delivered: Int) {
  require less <= more, curve.allows(more, load, delivered)
  claim curve.allows(less, load, delivered)

  power_keeps_order(less, more, 1000)
}

proof fn power_keeps_order(less: Int, more: Int, n: Size) {
  require 0 <= less <= more
  claim 0 <= power(less, n) <= power(more, n)
  decreases n

  if n > 0 { power_keeps_order(less, more, n - 1) }
}
