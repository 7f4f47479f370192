import ./fixtures { eight_am, ideal_battery, stamp }
import ./units { max_joules, max_watts }

// At 1,000 W, each second draws one percent.
const small = ideal_battery(100_000)

fn at(seconds: Int) -> Stamp { stamp(eight_am + 1s * seconds) }

fn percent(share: Int) -> i128 { full / 100 * share }

fn Supply.at_1000_watts(self, seconds: Int) -> Charge {
  @charge_at(at(seconds).steady, 1000, small)
}

// Mains was lost at 0, and this many seconds before that.
fn lost(ago: SecondsAgo) -> Supply {
  var supply = Supply.new(default_recharge_seconds)
  supply.advance(at(0), 1000, small)
  supply.lose(ago, 1000, small)
  supply
}

// Mains came back at 0 to a charge of 20%, which rises by one percent a second.
fn recharging() -> Supply {
  var supply = lost(80)
  supply.set_recharge_seconds(100)
  supply.restore()
  supply
}

test "an outage draws at the load of each moment, until there's nothing left" {
  var supply = lost(5)
  expect supply.at_1000_watts(10) == percent(85)
  supply.advance(at(10), 1000, small)
  expect supply.charge_at(at(20).steady, 500, small) == percent(80)
  expect supply.charge_at(at(1010).steady, 0, small) == percent(84)
  expect supply.at_1000_watts(95) == 0
  expect supply.charge_at(at(1 << 36).steady, max_watts, small) == 0
}

test "a command that's stamped earlier than the last undoes nothing" {
  var supply = lost(0)
  supply.advance(at(10), 1000, small)
  supply.advance(at(4), 1000, small)
  expect supply.at_1000_watts(4) == percent(90) and supply.at_1000_watts(11) == percent(89)
}

test "batteries with no capacity empty at once, and stay empty" {
  var supply = lost(0)
  expect supply.charge_at(at(0).steady, 1000, ideal_battery(0)) == 0
  supply.advance(at(0), 1000, ideal_battery(0))
  expect supply.at_1000_watts(0) == 0
}

test "draws round against the runtime, and frequent ones cost even the longest nothing" {
  largest = ideal_battery(max_joules)
  var supply = lost(0)
  for i in 1..=10_000 {
    supply.advance(Stamp { ..at(0), steady: at(0).steady + 1us * i }, 1, largest)
  }

  at_once = lost(0).charge_at(supply.updated.steady, 1, largest)
  bit_by_bit = supply.charge_at(supply.updated.steady, 1, largest)
  expect (full - at_once) * max_joules >= full / 100
  expect bit_by_bit <= at_once and (at_once - bit_by_bit) * max_joules < full / 100_000_000
}

test "the charge rises evenly on mains, and a new rate counts from when it's set" {
  var supply = recharging()
  expect supply.at_1000_watts(10) == percent(30) and supply.at_1000_watts(80) == full
  supply.advance(at(10), 1000, small)
  supply.set_recharge_seconds(50)
  expect supply.at_1000_watts(10) == percent(30) and supply.at_1000_watts(20) == percent(50)
  expect supply.at_1000_watts(1 << 36) == full
}

fn percent_after_late_news(ago: SecondsAgo) -> Int {
  var supply = recharging()
  supply.advance(at(10), 1000, small)
  supply.set_recharge_seconds(25)
  supply.advance(at(40), 1000, small)
  supply.lose(ago, 100, small)
  percent_of(supply.at_1000_watts(40))
}

// The charge was 20% at 0, 30% at 10, 70% at 20 and full from 27.5. Ten seconds draw one percent.
test percent_after_late_news {
  0          => 100
  10         => 99
  20         => 68
  30         => 27
  35         => 21
  40         => 16
  10_000_000 => 16
}

test "a repeated message changes nothing" {
  var outage = lost(5), mains = recharging()
  outage.lose(50, 1000, small)
  mains.restore()
  expect outage == lost(5) and mains == recharging()
}

test "a lengthened outage is dated by the clock as it is now, and drawn at the present load" {
  var supply = recharging()
  supply.advance(at(200), 1000, small)
  supply.lose(0, 1000, small)
  supply.advance(Stamp { steady: at(210).steady, wall: at(5000).wall }, 1000, small)
  supply.lose(9000, 100, small)
  expect supply.outages(at(210).steady, 100, small)[1]
    == Outage { began: at(4790).wall, length: 210s, percent: 70, has_ended: false }
}

test "steady time goes on by as long as the clock says that the server was down" {
  var supply = recharging()
  supply.advance(Stamp { steady: at(10).steady, wall: at(-500).wall }, 1000, small)
  expect supply.resumes_at(at(-470).wall) == at(40).steady
  expect supply.resumes_at(at(-900).wall) == at(10).steady
  expect lost(0).resumes_at(at(-900).wall) == at(2).steady
}

// ## Readings

fn Supply.read_at(edit self, seconds: Int, reading: WholePercent) {
  @advance(at(seconds), 1000, small)
  @take_reading(reading)
}

test "on mains, the charge becomes a reading and recharges from there" {
  var supply = recharging()
  reading = each(0, 29, 31, 95)
  supply.read_at(10, reading)
  expect supply.at_1000_watts(10) == percent(reading)
  expect supply.at_1000_watts(15) == percent(reading + 5)
}

test "in an outage, a reading lowers the charge and never raises it" {
  var supply = lost(0)
  (reading, taken) = each((5, 5), (89, 89), (90, 90), (91, 90), (100, 90))
  supply.read_at(10, reading)
  expect supply.at_1000_watts(10) == percent(taken)
  expect supply.at_1000_watts(15) == percent(taken - 5)
}

// Returns the outage's length in seconds, and the charge.
fn late_news_after_readings(ago: SecondsAgo) -> (Int, Int) {
  var supply = recharging()
  supply.read_at(5, 90)
  supply.read_at(10, 50)
  supply.advance(at(20), 1000, small)
  supply.set_recharge_seconds(50)
  supply.advance(at(30), 1000, small)
  supply.lose(ago, 1000, small)
  outage = supply.outages(at(30).steady, 1000, small)[1]
  (outage.length.seconds(), outage.percent)
}

// The charge was 50% at the latest reading, 60% ten seconds later, and 80% ten after that.
test late_news_after_readings {
  0          => (0, 80)
  10         => (10, 50)
  19         => (19, 32)
  20         => (20, 30)
  21         => (21, 30)
  27         => (27, 30)
  10_000_000 => (30, 30)
}

test "a reading doesn't limit the date of the first outage, or the draw of the second" {
  var supply = Supply.new(100)
  supply.read_at(0, 60)
  supply.advance(at(5), 1000, small)
  supply.lose(9000, 1000, small)
  supply.restore()
  supply.advance(at(15), 1000, small)
  supply.lose(9000, 1000, small)
  expect supply.outages(at(15).steady, 1000, small) == [
    Outage { began: at(-8995).wall, length: 9000s, percent: 55, has_ended: true },
    Outage { began: at(5).wall, length: 10s, percent: 45, has_ended: false },
  ]
}
