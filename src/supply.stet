// Whether mains power is on, the batteries' charge, and the record of outages. Times are steady
// ones unless they're said to be by the server's clock.
part supply_v1

import bytes { Bytes }
import ./battery { Battery }
import ./clock { Stamp }
import ./units { Charge, Joules, Watts, full }

const micros_per_second = 1_000_000
const max_outages = 1000

pub type RechargeSeconds = Int where 1 <= it <= 10_000_000
pub const default_recharge_seconds = 28_800

// Until the batteries are full and on mains, the time is saved this often.
pub const save_interval = 1s

pub type SecondsAgo = Int where 0 <= it <= 10_000_000

// A repeated report may make an outage out to be this much longer, and still change nothing.
const max_report_drift = 60s

// A stretch on mains at one rate. It starts at the end of an outage, at a reading of the UPS's own
// gauge, or when the rate is changed.
data Recharge is Bytes { since: Moment, charge: Charge, seconds: RechargeSeconds }

// Its charge is as of the supply's `updated`.
data OngoingOutage is Bytes { began: Stamp, charge: Charge }

pub type WholePercent = Int where 0 <= it <= 100

// A row of the record. It `began` by the server's clock, and the other figures are as of its end,
// or else the present.
pub data Outage is Bytes { began: Moment, length: Duration, percent: WholePercent, has_ended: Bool }

pub type Supply {
  pub readonly recharge_seconds: RechargeSeconds,

  // The time of the latest command. The load and the batteries have been as they are since then.
  pub readonly updated: Stamp = Stamp { steady: Moment.epoch(), wall: Moment.epoch() },
  ongoing: OngoingOutage? = none,  // There's none while mains is on.

  // The stretches since the last outage or reading, oldest first. They're all kept, since the next
  // outage can be said to have begun in any of them. Until there's been either, there are none.
  recharges: List<Recharge> = [],
  ended: List<Outage> = [],  // oldest first

  // When the last of those ended, in steady time. No outage can be said to have begun before it.
  last_ended: Moment? = none,
}
  claim every each in @recharges { each.since <= @updated.steady }

  // No stretch ended with more charge than the last one began with.
  claim every i in 1..@recharges.size {
    @recharges[i - 1].charge_at(@recharges[i].since) <= @recharges[@recharges.size - 1].charge
  }

pub Supply is Bytes {
  version = 2

  fn upgrade(take old: SupplyV1) -> Supply {
    Supply {
      recharge_seconds: old.recharge_seconds,
      updated: old.updated,
      ongoing: old.discharge.map(each => OngoingOutage { began: each.began, charge: each.charge }),
      recharges: old.recharges,
      ended: old.ended,
      last_ended: old.last_ended(),
    }
  }
}

pub fn Supply.new(recharge_seconds: RechargeSeconds) -> Supply { Supply { recharge_seconds } }

pub fn Supply.is_lost(self) -> Bool { @ongoing is not none }

// ## The charge

// Returns what's left of a charge once it has carried a load for a while, rounded down. `capacity`
// is what full batteries deliver at that load. As for a runtime, no load is taken as one watt.
fn drained(charge: Charge, elapsed: Duration, load: Watts, capacity: Joules) -> Charge {
  require elapsed >= 0s
  claim result <= charge
  claim if capacity == 0 { result == 0 }

  // The share that's drawn is the energy used over the capacity, rounded up by less than a unit.
  spec used = elapsed.micros() * max(load, 1) * full
  claim result == 0 or (charge - result) * capacity * 1_000_000 >= used
  claim capacity == 0 or (charge - result - 1) * capacity * 1_000_000 < used

  microjoules = i128(elapsed.micros()) * max(load, 1)
  if microjoules >= capacity * micros_per_second { return 0 }
  draw = (microjoules * (full / micros_per_second) + capacity - 1) / capacity
  max(charge - draw, 0)
}

fn Recharge.charge_at(self, now: Moment) -> Charge {
  // The share that's gained is the time so far over the time to recharge, rounded down.
  spec due = max(now - @since, 0s).micros() * full
  claim @charge <= result and (result - @charge) * @seconds * 1_000_000 <= due
  claim result == full or (result - @charge + 1) * @seconds * 1_000_000 > due

  micros = i128(max(now - @since, 0s).micros())
  min(@charge + micros * (full / micros_per_second) / @seconds, full)
}

// A time that's before the latest command's counts as that command's.
pub fn Supply.charge_at(self, now: Moment, load: Watts, battery: Battery) -> Charge {
  time = max(now, @updated.steady)
  outage = @ongoing else return (@recharges.last()?.charge_at(time) else full)
  drained(outage.charge, time - @updated.steady, load, battery.derated_capacity(load))
}

// While no command comes, the charge only falls in an outage, and only rises on mains.
pub proof fn charge_moves_one_way(
  supply: Supply,
  earlier: Moment,
  later: Moment,
  load: Watts,
  battery: Battery,
) {
  require earlier <= later or earlier <= supply.updated.steady

  spec first = supply.charge_at(earlier, load, battery)
  spec second = supply.charge_at(later, load, battery)
  claim if supply.is_lost() { second <= first } else { first <= second }
}

// In an outage, a charge lasts for as long as its energy would carry the load.
pub proof fn charge_lasts(
  supply: Supply,
  now: Moment,
  later: Moment,
  load: Watts,
  battery: Battery,
) {
  require supply.is_lost(), now <= later

  spec capacity = battery.derated_capacity(load)
  spec charge = supply.charge_at(now, load, battery)
  claim if ((later - now).micros() + 1) * max(load, 1) * full <= capacity * charge * 1_000_000 {
    supply.charge_at(later, load, battery) > 0
  }

  if supply.ongoing is not none {
    since = supply.updated.steady
    (first, second) = (max(now, since) - since, max(later, since) - since)
    prove (second.micros() - first.micros() + 1) * max(load, 1)
      <= ((later - now).micros() + 1) * max(load, 1)
  }
}

pub fn percent_of(charge: Charge) -> WholePercent {
  claim result * full <= charge * 100 < (result + 1) * full

  Int(charge * 100 / full)
}

// What clients are told of the supply.
pub data PowerStatus { is_lost: Bool, percent: WholePercent }

// There's nothing to tell while the batteries are full and on mains.
pub fn Supply.power_status(self, charge: Charge) -> PowerStatus? {
  claim match result {
    some(power) => power.is_lost == @is_lost() and power.percent == percent_of(charge)
    none => true
  }

  claim (result is none) == (not @is_lost() and charge == full)

  if charge == full and not @is_lost() { return none }
  PowerStatus { is_lost: @is_lost(), percent: percent_of(charge) }
}

// Returns the steady time at a start. Only the server's clock can say how long it was down.
pub fn Supply.resumes_at(self, wall: Moment) -> Moment {
  if wall >= @updated.wall { return @updated.steady + (wall - @updated.wall) }

  // The clock has been set back. Clients may have been told of a draw since the time was last
  // saved, so count the interval, and as long again for the disk.
  @updated.steady + if @is_lost() { save_interval * 2 } else { 0s }
}

// ## The record

// Returns the length that an outage is said to have, cut short at the end of the last one.
fn Supply.reported_length(self, ago: SecondsAgo, now: Moment) -> Duration {
  if @last_ended is some(end) { min(1s * ago, max(now - end, 0s)) } else { 1s * ago }
}

// Says whether there's an outage that this report makes out to be over a minute longer than it is.
pub fn Supply.would_lengthen_outage(self, ago: SecondsAgo, now: Moment) -> Bool {
  outage = @ongoing else return false
  time = max(now, @updated.steady)
  @reported_length(ago, time) > time - outage.began.steady + max_report_drift
}

fn OngoingOutage.record(self, now: Moment, charge: Charge, has_ended: Bool) -> Outage {
  Outage { began: @began.wall, length: now - @began.steady, percent: percent_of(charge), has_ended }
}

// Returns the latest outages, oldest first.
pub fn Supply.outages(self, now: Moment, load: Watts, battery: Battery) -> List<Outage> {
  outage = @ongoing else return @ended
  charge = @charge_at(now, load, battery)
  @ended + [outage.record(max(now, @updated.steady), charge, has_ended: false)]
}

// ## Changes
// `advance` comes first, and the others then take effect at its time.

// Draws for the time that has passed, so that the load or the batteries can change.
pub fn Supply.advance(edit self, now: Stamp, load: Watts, battery: Battery) {
  claim @is_lost() == (old self).is_lost() and @recharge_seconds == old @recharge_seconds
  claim @updated.steady == max(now.steady, old @updated.steady)
  claim @charge_at(@updated.steady, load, battery)
    == (old self).charge_at(now.steady, load, battery)

  if @ongoing is some(outage) {
    @ongoing = OngoingOutage { ..outage, charge: @charge_at(now.steady, load, battery) }
  }

  if now.steady >= @updated.steady { @updated = now }
}

// Takes a report that mains was lost some seconds ago, which may be a repeat.
pub fn Supply.lose(edit self, ago: SecondsAgo, load: Watts, battery: Battery) {
  claim @is_lost() and @updated == old @updated
  claim if (old self).is_lost() and not (old self).would_lengthen_outage(ago, @updated.steady) {
    identical(self, old self)
  }

  // However late the report is, it never adds to the charge.
  claim @charge_at(@updated.steady, load, battery)
    <= (old self).charge_at(@updated.steady, load, battery)

  began = @updated.earlier_by(@reported_length(ago, @updated.steady))
  capacity = battery.derated_capacity(load)
  match @ongoing {
    none => @start_outage(began, load, capacity)
    some(outage) => if @would_lengthen_outage(ago, @updated.steady) {
      @ongoing = outage.lengthened(began, load, capacity)
    }
  }
}

// Goes back to the charge that there was when the outage began, and draws for the time since.
fn Supply.start_outage(edit self, began: Stamp, load: Watts, capacity: Joules) {
  require began.steady <= @updated.steady

  // If there's been a reading since then, the gauge had already seen the draw until that reading.
  drawn_from = max(began.steady, @recharges.first()?.since else began.steady)
  charge = drained(@charge_in_the_past(drawn_from), @updated.steady - drawn_from, load, capacity)
  @ongoing = OngoingOutage { began, charge }
  @recharges.clear()
  if @ended.size >= max_outages { @ended.remove(0) }
}

// Dates the outage earlier, and draws for the time that this adds.
fn OngoingOutage.lengthened(self, began: Stamp, load: Watts, capacity: Joules) -> OngoingOutage {
  require began.steady <= @began.steady

  OngoingOutage { began, charge: drained(@charge, @began.steady - began.steady, load, capacity) }
}

// Returns what the charge was at a time since the last outage or reading.
fn Supply.charge_in_the_past(self, time: Moment) -> Charge {
  claim if @recharges.last() is some(last) and @recharges[0].since <= time <= @updated.steady {
    result <= last.charge_at(@updated.steady)
  }

  at = @recharges.find_last_where(each => each.since <= time) else return full
  stretch = @recharges[at]
  spec end = @recharges.get(at + 1)?.since else @updated.steady
  prove if time <= @updated.steady {
    time <= end and stretch.charge_at(time) <= stretch.charge_at(end)
  }

  stretch.charge_at(time)
}

// Ends the outage, if there is one.
pub fn Supply.restore(edit self) {
  claim not @is_lost() and @updated == old @updated
  claim if not (old self).is_lost() { identical(self, old self) }

  outage = @ongoing else return
  since = @updated.steady
  @recharges = [Recharge { since, charge: outage.charge, seconds: @recharge_seconds }]
  @ended.push(outage.record(since, outage.charge, has_ended: true))
  @last_ended = since
  @ongoing = none
}

// Takes what the UPS's own gauge says. In an outage the charge never rises, so a reading can then
// only lower it.
pub fn Supply.take_reading(edit self, percent: WholePercent) {
  claim @is_lost() == (old self).is_lost() and @updated == old @updated
  claim identical(@ended, old @ended)

  charge = full / 100 * percent
  if @ongoing is some(outage) {
    @ongoing = OngoingOutage { ..outage, charge: min(charge, outage.charge) }
    return
  }

  @recharges = [Recharge { since: @updated.steady, charge, seconds: @recharge_seconds }]
}

pub fn Supply.set_recharge_seconds(edit self, seconds: RechargeSeconds) {
  since = @updated.steady
  if seconds != @recharge_seconds and @recharges.last() is some(last) {
    @recharges.push(Recharge { since, charge: last.charge_at(since), seconds })
  }

  @recharge_seconds = seconds
}
