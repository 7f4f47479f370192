// The quantities that the server works with, and their ranges. A number is checked against its
// range where it comes in.

pub const max_collectors = 10_000
pub const max_collector_watts = 10_000_000
pub const max_watts = max_collectors * max_collector_watts

// The load on one power distribution unit.
pub type CollectorWatts = Int where 0 <= it <= max_collector_watts

// The load on the batteries.
pub type Watts = Int where 0 <= it <= max_watts

pub const joules_per_watt_hour = 3600
pub const max_watt_hours = 100_000_000
pub const max_joules = max_watt_hours * joules_per_watt_hour

// Energy, in watt-seconds.
pub type Joules = Int where 0 <= it <= max_joules

// A runtime. The longest is that of the largest battery at one watt.
pub type Seconds = Int where 0 <= it <= max_joules

// The charge is a share of full. Each draw on it is rounded up, so its unit is small enough that
// a million million draws cost even the longest runtime less than a second. It's a multiple of an
// hour's seconds, so that round figures come out exact.
pub const full: i128 = 3_600_000_000_000_000_000_000_000
pub type Charge = i128 where 0 <= it <= full
