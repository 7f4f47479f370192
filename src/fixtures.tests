// The times, batteries and helpers that several files of tests share.
import bytes
import time
import ./battery { Battery, Datasheet }
import ./clock { Stamp }
import ./model { Model }
import ./peukert { Curve }
import ./units { Joules, joules_per_watt_hour }

pub const eight_am = Moment.from_seconds(1_800_000_000)  // 2027-01-15T08:00:00Z

// The clock has never been set, so steady time agrees with it.
pub fn stamp(now: Moment) -> Stamp { Stamp { steady: now, wall: now } }

// These batteries are new at `eight_am`.
pub const ten_kwh = Datasheet {
  nameplate: 10_000 * joules_per_watt_hour,
  curve: Curve { rated_watts: 1000, exponent: 1.2 },
  installed: time.date(eight_am),
  yearly_fade: 4,
}

// It delivers its whole capacity at any load, so that draws and runtimes are easy to check.
pub fn ideal_battery(capacity: Joules) -> Battery {
  Battery.new(Datasheet {
    ..ten_kwh,
    nameplate: capacity,
    curve: Curve { rated_watts: 1000, exponent: 1 },
    yearly_fade: 0,
  })
}

pub fn saved_and_read_back(model: Model) -> Model {
  bytes.try_decode<Model>(bytes.encode(model)) else panic("it can't be read back")
}
