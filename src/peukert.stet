// Peukert's law, which says that a battery delivers less of its capacity the faster it's drained.
// Above its rated load, it delivers (rated load / load) ^ (exponent - 1) of it.
import bytes { Bytes }
import ./units { Watts, max_watts }

pub const whole = 1_000_000

// A part of the capacity, in millionths.
pub type Share = Int where 0 <= it <= whole

pub type Thousandths = Decimal(3)
pub type Exponent = Thousandths where 1 <= it <= 2
pub type RatedWatts = Int where 1 <= it <= max_watts

pub data Curve is Bytes { rated_watts: RatedWatts, exponent: Exponent }

// Returns the share of the capacity that's delivered at a load, rounded down.
//
// This searches the law's inverse, and doesn't call `pow` on the load. The load is then only ever
// compared, so however the floats round, a higher load can't get a larger share.
pub fn Curve.share_at(self, load: Watts) -> Share { @search(load, 0, whole) }

pub proof fn higher_load_gets_no_more(curve: Curve, lower: Watts, higher: Watts) {
  require lower <= higher
  claim curve.share_at(higher) <= curve.share_at(lower)

  search_keeps_order(curve, lower, higher, 0, whole)
}

fn Curve.search(self, load: Watts, low: Share, high: Share) -> Share {
  require low <= high
  claim low <= result <= high
  claim terminates
  decreases high - low

  if low == high { return low }
  middle = (low + high + 1) / 2
  if load <= @highest_load_with(middle) {
    @search(load, middle, high)
  } else {
    @search(load, low, middle - 1)
  }
}

proof fn search_keeps_order(curve: Curve, lower: Watts, higher: Watts, low: Share, high: Share) {
  require lower <= higher, low <= high
  claim curve.search(higher, low, high) <= curve.search(lower, low, high)
  decreases high - low

  if low < high {
    middle = (low + high + 1) / 2
    search_keeps_order(curve, lower, higher, middle, high)
    search_keeps_order(curve, lower, higher, low, middle - 1)
  }
}

// Returns the highest load at which at least this share is delivered. A small share is delivered at
// every load that there can be.
fn Curve.highest_load_with(self, share: Share) -> Watts {
  excess = F64(@exponent.units - 1000) / 1000.0
  if excess == 0.0 { return max_watts }
  load = F64(@rated_watts) * (F64(whole) / F64(share)).pow(1.0 / excess)
  load.floor().to_int_clamped(0, max_watts)
}
