import ./units { joules_per_watt_hour }

fn day(number: Int) -> Date { Date.from_day_number(20_000 + number) }

// 10 kWh at 1 kW, installed on day 0.
fn datasheet() -> Datasheet {
  Datasheet {
    nameplate: 10_000 * joules_per_watt_hour,
    curve: Curve { rated_watts: 1000, exponent: 1.2 },
    installed: day(0),
    yearly_fade: 4,
  }
}

fn Battery.watt_hours(self) -> Int { @capacity / joules_per_watt_hour }

fn runtime_when_new(load: Watts) -> Seconds { Battery.new(datasheet()).runtime(load) }

// Above the rated load, these are the textbook's 10 h * (1000 W / load) ^ 1.2.
test runtime_when_new {
  0      => 36_000_000
  1      => 36_000_000
  500    => 72_000
  1000   => 36_000
  2000   => 15_669
  20_000 => 988
}

fn watt_hours_at_age(days: Int) -> Int {
  var battery = Battery.new(datasheet())
  battery.age(day(days))
  battery.watt_hours()
}

test watt_hours_at_age {
  -100      => 10_000
  0         => 10_000
  1         => 9998
  365       => 9600
  1825      => 8000
  9125      => 0
  2_000_000 => 0
}

test "setting the clock back doesn't restore capacity" {
  var battery = Battery.new(datasheet())
  battery.age(day(365))
  battery.age(day(-20_000))
  expect battery.watt_hours() == 9600
  battery.age(day(730))
  expect battery.watt_hours() == 9200
}
