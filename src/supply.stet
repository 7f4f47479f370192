// Whether mains power is on, the batteries' charge, and the record of outages. Times are steady
// ones unless they're said to be by the server's clock.
import bytes { Bytes }
import ./battery { Battery }
import ./clock { Stamp }
import ./units { Charge, Joules, Watts, full }

const micros_per_second = 1_000_000
const max_outages = 1000

pub type RechargeSeconds = Int where 1 <= it <= 10_000_000
pub const default_recharge_seconds = 28_800

// Until the batteries are full and on mains, the time is saved this often.
pub const save_interval = 1s

pub type SecondsAgo = Int where 0 <= it <= 10_000_000

// A stretch on mains at one rate. It starts at the end of an outage, or when the rate is changed.
data Recharge is Bytes { since: Moment, charge: Charge, seconds: RechargeSeconds }

// The outage that's going on. Its charge is as of the supply's `updated`.
data Discharge is Bytes { began: Stamp, charge: Charge }

pub type WholePercent = Int where 0 <= it <= 100

// It `began` by the server's clock. The other figures are as of its end, or else the present.
pub data Outage is Bytes { began: Moment, length: Duration, percent: WholePercent, has_ended: Bool }

pub type Supply {
  pub readonly recharge_seconds: RechargeSeconds,

  // The time of the latest command. The load and the batteries have been as they are since then.
  pub readonly updated: Stamp = Stamp { steady: Moment.epoch(), wall: Moment.epoch() },
  discharge: Discharge? = none,

  // The stretches since the last outage, oldest first. They're all kept, since the next outage can
  // be said to have begun in any of them. Before the first outage there are none.
  recharges: List<Recharge> = [],
  ended: List<Outage> = [],  // oldest first
}

pub Supply is Bytes

pub fn Supply.new(recharge_seconds: RechargeSeconds) -> Supply { Supply { recharge_seconds } }

pub fn Supply.is_lost(self) -> Bool { @discharge is not none }

// ## The charge

// Returns what's left of a charge once it has carried a load for a while, rounded down. `capacity`
// is what full batteries deliver at that load. As for a runtime, no load is taken as one watt.
fn drained(charge: Charge, elapsed: Duration, load: Watts, capacity: Joules) -> Charge {
  require elapsed >= 0s

  microjoules = i128(elapsed.micros()) * max(load, 1)
  if microjoules >= capacity * micros_per_second { return 0 }
  draw = (microjoules * (full / micros_per_second) + capacity - 1) / capacity
  max(charge - draw, 0)
}

fn Recharge.charge_at(self, now: Moment) -> Charge {
  micros = i128(max(now - @since, 0s).micros())
  min(@charge + micros * (full / micros_per_second) / @seconds, full)
}

// A time that's before the latest command's counts as that command's.
pub fn Supply.charge_at(self, now: Moment, load: Watts, battery: Battery) -> Charge {
  time = max(now, @updated.steady)
  discharge = @discharge else return (@recharges.last()?.charge_at(time) else full)
  drained(discharge.charge, time - @updated.steady, load, battery.derated_capacity(load))
}

fn percent_of(charge: Charge) -> WholePercent { Int(charge * 100 / full) }

// What clients are told of the supply.
pub data Gauge { is_lost: Bool, percent: WholePercent }

// There's nothing to tell while the batteries are full and on mains.
pub fn Supply.gauge(self, charge: Charge) -> Gauge? {
  if charge == full and not @is_lost() { return none }
  Gauge { is_lost: @is_lost(), percent: percent_of(charge) }
}

// Returns the steady time at a start. Only the server's clock can say how long it was down.
pub fn Supply.resumes_at(self, wall: Moment) -> Moment {
  if wall >= @updated.wall { return @updated.steady + (wall - @updated.wall) }

  // The clock has been set back. Clients may have been told of a draw since the time was last
  // saved, so count the interval, and as long again for the disk.
  @updated.steady + if @is_lost() { save_interval * 2 } else { 0s }
}

// ## The record

fn Discharge.record(self, now: Moment, charge: Charge, has_ended: Bool) -> Outage {
  Outage { began: @began.wall, length: now - @began.steady, percent: percent_of(charge), has_ended }
}

// Returns the latest outages, oldest first.
pub fn Supply.outages(self, now: Moment, load: Watts, battery: Battery) -> List<Outage> {
  discharge = @discharge else return @ended
  charge = @charge_at(now, load, battery)
  @ended + [discharge.record(max(now, @updated.steady), charge, has_ended: false)]
}

// ## Changes
// `advance` comes first, and the others then take effect at its time.

// Draws for the time that has passed, so that the load or the batteries can change.
pub fn Supply.advance(edit self, now: Stamp, load: Watts, battery: Battery) {
  if @discharge is some(discharge) {
    @discharge = Discharge { ..discharge, charge: @charge_at(now.steady, load, battery) }
  }

  if now.steady >= @updated.steady { @updated = now }
}

// Starts an outage, though never before the last one ended. It does nothing in an outage.
pub fn Supply.lose(edit self, ago: SecondsAgo, load: Watts, battery: Battery) {
  if @is_lost() { return }
  now = @updated.steady
  length = if @recharges.first() is some(first) {
    min(1s * ago, max(now - first.since, 0s))
  } else {
    1s * ago
  }

  began = now - length
  charge = @recharges.last_where(each => each.since <= began)?.charge_at(began) else full
  @discharge = Discharge {
    began: Stamp { steady: began, wall: @updated.wall - length },
    charge: drained(charge, length, load, battery.derated_capacity(load)),
  }

  @recharges.clear()
  if @ended.size >= max_outages { @ended.remove(0) }
}

// Ends the outage, if there is one.
pub fn Supply.restore(edit self) {
  discharge = @discharge else return
  since = @updated.steady
  @recharges = [Recharge { since, charge: discharge.charge, seconds: @recharge_seconds }]
  @ended.push(discharge.record(since, discharge.charge, has_ended: true))
  @discharge = none
}

pub fn Supply.set_recharge_seconds(edit self, seconds: RechargeSeconds) {
  since = @updated.steady
  if seconds != @recharge_seconds and @recharges.last() is some(last) {
    @recharges.push(Recharge { since, charge: last.charge_at(since), seconds })
  }

  @recharge_seconds = seconds
}
