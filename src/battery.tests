import ./fixtures { ten_kwh }
import ./peukert { Exponent }
import ./units { joules_per_watt_hour, max_joules }

// The batteries are installed on day 0.
fn day(number: Int) -> Date {
  Date.from_day_number(ten_kwh.installed.day_number() + number)
}

fn Battery.watt_hours(self) -> Int { @capacity / joules_per_watt_hour }

fn runtime_when_new(load: Watts) -> Seconds { Battery.new(ten_kwh).runtime(load) }

// Above the rated load, these are the textbook's 10 h * (1000 W / load) ^ 1.2.
test runtime_when_new {
  0      => 36_000_000
  1      => 36_000_000
  500    => 72_000
  1000   => 36_000
  2000   => 15_669
  20_000 => 988
}

test "a charge scales the unrounded runtime, and only the result is rounded" {
  battery = Battery.new(ten_kwh)
  expect battery.runtime(1000, full * 755 / 1000) == 27_180
  expect battery.runtime(1000, full - 1) == 35_999
  expect battery.runtime(0, 0) == 0

  // Full batteries last 6,820.7 s, and this share of 6,820 s would be 5,148.8 s.
  expect battery.runtime(4000, full * 75_495 / 100_000) == 5149
}

fn watt_hours_at_age(days: Int) -> Int {
  var battery = Battery.new(ten_kwh)
  battery.age(day(days))
  battery.watt_hours()
}

test watt_hours_at_age {
  -100      => 10_000
  0         => 10_000
  1         => 9998
  365       => 9600
  1825      => 8000
  9125      => 0
  2_000_000 => 0
}

test "setting the clock back doesn't restore capacity" {
  var battery = Battery.new(ten_kwh)
  battery.age(day(365))
  battery.age(day(-20_000))
  expect battery.watt_hours() == 9600
  battery.age(day(730))
  expect battery.watt_hours() == 9200
}

// Returns the watt-hours just after a test, and a year later.
fn tested(days: Int, watts: TestWatts, seconds: TestSeconds) -> (Int, Int) {
  var battery = Battery.new(ten_kwh)
  battery.age(day(days))
  battery.record_test(Test { date: day(days), watts, seconds })
  measured = battery.watt_hours()
  battery.age(day(days + 365))
  (measured, battery.watt_hours())
}

test "a poor test lowers the capacity and speeds up the aging" {
  expect tested(730, 1000, 28_800) == (8000, 7000)
}

test "a good test raises the capacity, and the aging goes on" {
  expect tested(730, 1000, 35_640) == (9900, 9500)
}

test "no test shows more than the nameplate" {
  expect tested(730, 1000, 50_000) == (10_000, 9600)
  expect tested(730, max_watts, 10_000_000) == (10_000, 9600)
}

test "a fast discharge is converted to the rated load" {
  // It delivered 6,964 Wh, and at twice the rated load a battery delivers 87% of its capacity.
  expect tested(730, 2000, 12_536) == (8000, 7000)
}

// Returns the largest batteries after a test, and the joules that the law as it's usually written
// gives them at the rated load.
fn tested_and_lawful(curve: Curve, watts: TestWatts, seconds: TestSeconds) -> (Battery, F64) {
  var battery = Battery.new(Datasheet { ..ten_kwh, nameplate: max_joules, curve })
  battery.record_test(Test { date: day(0), watts, seconds })
  ratio = F64(watts) / F64(curve.rated_watts)
  (battery, F64(watts * seconds) * ratio.pow(F64(curve.exponent.units - 1000) / 1000.0))
}

// The floats may be out by this share.
const float_error = 1e-13

test "no test promises more at the rated load than the law gives from it" (
  curve: Curve,
  watts: TestWatts,
  seconds: TestSeconds,
) {
  (battery, lawful) = tested_and_lawful(curve, watts, seconds)
  expect F64(battery.runtime(curve.rated_watts) * curve.rated_watts) <= lawful * (1.0 + float_error)

  // Nor does it measure a whole joule less, short of the nameplate.
  expect battery.capacity == max_joules or F64(battery.capacity + 1) > lawful * (1.0 - float_error)
}

fn joules_measured(exponent: Exponent, watts: TestWatts, seconds: TestSeconds) -> Joules {
  tested_and_lawful(Curve { rated_watts: 3200, exponent }, watts, seconds).0.capacity
}

// Under the rated load, whole figures come out exact. Over it, the law alone gives 66,165,025.
test joules_measured {
  1, 100, 36_000   => 3_600_000
  1.2, 100, 36_000 => 1_800_000
  1.5, 32, 36_000  => 115_200
  2, 960, 36_000   => 10_368_000
  2, 1, 3199       => 0
  1.2, 3199, 1000  => 3_198_800
  1.2, 3200, 1000  => 3_200_000
  1.2, 6400, 9000  => 66_165_068
}

// Over the rated load, the curve's share is rounded down, and dividing by that rounds up.
test "rounding doesn't take a fast discharge past the law" {
  (rated_watts, exponent, watts, seconds, promised) =
    each((1000, Exponent(1.2), 2000, 9109, 20_926), (1, Exponent(2), 500_001, 1, 250_001_000_001))
  (battery, _) = tested_and_lawful(Curve { rated_watts, exponent }, watts, seconds)
  expect battery.runtime(rated_watts) == promised
}

test "a new battery's shortfall is spread over a year" {
  expect tested(0, 1000, 34_200) == (9500, 9000)
}

test "batteries that carried nothing have no capacity" { expect tested(10, 1000, 0) == (0, 0) }

test "carrying nothing isn't a pass, even at a load where the law expects nothing" {
  var battery =
    Battery.new(Datasheet { ..ten_kwh, curve: Curve { rated_watts: 1000, exponent: 2 } })

  battery.age(day(3650))
  battery.record_test(Test { date: day(3650), watts: 2_000_000_000, seconds: 0 })
  expect battery.watt_hours() == 0
}

expect tested(-1, 1000, 36_000) fails :not_installed

test "a better datasheet changes nothing until a test" {
  var battery = Battery.new(ten_kwh)
  battery.age(day(365))
  before = battery.runtime(2000)
  battery.set_datasheet(Datasheet {
    nameplate: 20_000 * joules_per_watt_hour,
    curve: Curve { rated_watts: 2000, exponent: 1.1 },
    installed: day(365),
    yearly_fade: 2,
  })

  battery.age(day(365))
  expect battery.watt_hours() == 9600 and battery.runtime(2000) == before

  battery.record_test(Test { date: day(365), watts: 2000, seconds: 36_000 })
  expect battery.watt_hours() == 20_000 and battery.runtime(2000) == 36_000
}

test "a worse datasheet applies at once, and the aging goes on from it" {
  var battery = Battery.new(ten_kwh)
  if each(true, false) {
    battery.record_test(Test { date: day(0), watts: 1000, seconds: 36_000 })
  }

  battery.set_datasheet(Datasheet {
    ..ten_kwh,
    nameplate: 5000 * joules_per_watt_hour,
    curve: Curve { rated_watts: 500, exponent: 2 },
  })

  expect battery.watt_hours() == 5000 and battery.runtime(1000) == 9000
  battery.age(day(365))
  expect battery.watt_hours() == 4800
}
