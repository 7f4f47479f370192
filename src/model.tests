// Runs generated commands, and checks the rules on what clients would be told.
import bytes
import codec
import ./battery { Percent, TestSeconds }
import ./fixtures { eight_am, saved_and_read_back, stamp }
import ./peukert { Curve, Exponent }

// The ranges are small, so that times tie and loads often stay within the tolerance.
type Unit = east | west
type Second = Int where 0 <= it <= 5
type Hundreds = Int where 0 <= it <= 12
type Day = Int where 0 <= it <= 4000
type Scale = Int where 1 <= it <= 3

type Action =
  | sample(Unit, Second, Hundreds)
  | retire(Unit)
  | set_date(Day)
  | record_test(Scale, TestSeconds)
  | restart(Scale, Exponent, Percent)

const tolerance = 100
const hypothetical_loads: [Watts; 6] = [0, 1, 500, 501, 2000, 1_000_000]

fn settings_for(scale: Scale, exponent: Exponent, yearly_fade: Percent) -> Settings {
  datasheet = Datasheet {
    nameplate: 3_600_000 * scale,
    curve: Curve { rated_watts: 500 * scale, exponent },
    installed: Date.from_day_number(0),
    yearly_fade,
  }

  Settings { datasheet, tolerance }
}

fn Model.hypothetical_runtimes(self) -> List<Int> {
  hypothetical_loads.map(load => {
    :runtime_at(seconds, _) = @look_up(:runtime_at(load), @supply.updated) else panic("no runtime")
    Int(seconds)
  })
}

// The plain version of the collectors, which keeps every sample in the order that it came.
data Received { unit: Unit, second: Second, watts: Int }

fn plain_load(received: [Received]) -> Int {
  Unit.all.sum(unit => {
    own = received.filter(each => each.unit == unit).sorted_by(each => each.second)
    own.last()?.watts else 0
  })
}

fn is_steady(loads: [Int]) -> Bool { (loads.max() else 0) - (loads.min() else 0) <= 2 * tolerance }

test "the rules hold after any commands" (actions: List<Action>) {
  var model = Model.new(settings_for(2, 1.2, 4)), today = Date.from_day_number(0)
  var received = List<Received>(), ignored = 0, steady_loads = List<Int>(), told: Int? = none
  now = Moment.from_seconds(10)
  for action in actions {
    earlier_runtimes = model.hypothetical_runtimes()
    earlier_capacity = model.status(stamp(now)).capacity
    match action {
      :sample(unit, second, hundreds) => {
        if received.any(each => each.unit == unit and each.second > second) { ignored += 1 }
        received.push(Received { unit, second, watts: hundreds * 100 })
        sample = Sample { taken: Moment.from_seconds(second), watts: hundreds * 100 }
        _ = model.execute(:sample(unit.name, sample, now))
      }
      :retire(unit) => if received.any(each => each.unit == unit) {
        received.retain(each => each.unit != unit)
        _ = model.execute(:retire(unit.name))
      }
      :set_date(day) => {
        today = Date.from_day_number(day)
        _ = model.execute(:age(today))
      }
      :record_test(scale, seconds) => {
        _ = model.execute(:record_test(Test { date: today, watts: 500 * scale, seconds }))
      }
      :restart(scale, exponent, fade) => {
        model = saved_and_read_back(model)
        _ = model.execute(:configure(settings_for(scale, exponent, fade)))
      }
    }

    status = model.status(stamp(now))
    load = plain_load(received)
    expect status.load == load and status.ignored == ignored
    expect status.capacity <= status.nameplate

    runtimes = model.hypothetical_runtimes()
    expect runtimes.reversed().is_sorted()
    if action is not :record_test(_, _) {
      expect status.capacity <= earlier_capacity
      for i, seconds in runtimes { expect seconds <= earlier_runtimes[i] }
    }

    if received.is_empty() and steady_loads.is_empty() { continue }
    steady_loads.push(load)
    has_moved = not is_steady(steady_loads)
    if has_moved {
      steady_loads = [load]
      told = none
    }

    report = model.look_up(:runtime, stamp(now))
    expect (report is :runtime(_)) == not received.is_empty()
    :runtime(runtime) = report else continue
    expect runtime.seconds * load <= status.capacity
    if told is some(seconds) { expect runtime.seconds <= seconds }
    if has_moved {
      expect model.look_up(:runtime_at(load), stamp(now)) == :runtime_at(runtime.seconds, load)
    }

    :runtime_at(at_peak, _) =
      model.look_up(:runtime_at(steady_loads.max() else 0), stamp(now)) else panic("no runtime")
    expect (runtime.unheld is not none) == (at_peak > runtime.seconds)
    if runtime.unheld is some(longer) {
      expect longer == at_peak and longer * load <= status.capacity
    }

    told = runtime.seconds
  }
}

// ## Silence

type Minutes = Int where -7 <= it <= 7

type ClockEvent =
  | sample(Unit, lead: Minutes)  // The collector's clock is this far ahead of the server's.
  | move_clock(Minutes)
  | retire(Unit)
  | restart

// This keeps every unit that has sent anything, whatever it was answered, and the times at which
// it's fair to trust its load. At any other time, the unit has to be counted as silent.
test "a unit is silent unless its load is in the total and recent, whatever the clocks say" (
  events: List<ClockEvent>,
) {
  var model = Model.new(settings_for(2, 1.2, 4)), now = eight_am
  var senders = Set<Unit>(), trusted = Map<Unit, (Moment, Moment)>()
  for event in events {
    match event {
      :sample(unit, lead) => {
        senders.add(unit)
        taken = now + 1m * lead
        command = Command.sample(unit.name, Sample { taken, watts: 500 }, now)
        is_taken = (model.execute(command) is :done) catch _ { false }
        if is_taken { trusted[unit] = (now - 2m, min(taken, now) + 2m) }
      }
      :move_clock(minutes) => now += 1m * minutes
      :retire(unit) => if senders.swap_remove(unit) {
        trusted.swap_remove(unit)
        _ = model.execute(:retire(unit.name))
      }
      :restart => model = saved_and_read_back(model)
    }

    silent =
      senders.count(unit => not (trusted.get(unit) is some((from, to)) and from <= now <= to))
    status = model.status(stamp(now))
    expect status.silent == silent and status.collectors == senders.size
    expect status.load == 500 * trusted.size

    :collectors(rows) = model.look_up(:collectors, stamp(now)) else panic("no list")
    expect rows.map(row => row.name) == senders.map(unit => copy unit.name).sorted()
    expect rows.sum(row => row.watts) == status.load and rows.count(row => row.is_silent) == silent

    report = model.look_up(:runtime, stamp(now))
    expect (report is :refused(:no_samples)) == trusted.is_empty()
    if report is :runtime(runtime) { expect runtime.silent == silent }
  }
}

// ## Outages

type Pause = Int where 0 <= it <= 40
type Ago = Int where 0 <= it <= 120
type Tens = Int where 0 <= it <= 12

type Happening =
  | wait(Pause)
  | sample(Hundreds)
  | retire
  | lost(Ago)
  | back
  | reading(WholePercent)
  | record_test(Tens)
  | set_clock(Minutes)
  | restart(recharge: Scale, down: Pause)

// The plain version of the supply, which goes a second at a time and keeps the charge at each.
type PlainSupply {
  charges: List<F64> = [1.0],
  recharge_seconds: Int = 60,
  outages: List<PlainOutage> = [],
  reading: PlainReading? = none,  // the latest since an outage ended
}

data PlainReading { second: Int, charge: F64 }

data PlainOutage { began: Int, ended: Int? = none }

fn PlainSupply.second(self) -> Int { @charges.size - 1 }

fn PlainSupply.charge(self) -> F64 { @charges[@second()] }

fn PlainSupply.is_lost(self) -> Bool { @outages.last() is some(last) and last.ended is none }

fn less_draw(charge: F64, seconds: Int, full_runtime: F64) -> F64 {
  if full_runtime == 0.0 { 0.0 } else { max(charge - F64(seconds) / full_runtime, 0.0) }
}

fn PlainSupply.wait(edit self, seconds: Int, full_runtime: F64) {
  for _ in 0..seconds {
    recharged = min(@charge() + 1.0 / F64(@recharge_seconds), 1.0)
    @charges.push(if @is_lost() { less_draw(@charge(), 1, full_runtime) } else { recharged })
  }
}

fn PlainSupply.lose(edit self, ago: Int, full_runtime: F64) {
  now = @second()
  began = max(now - ago, @outages.filter_map(outage => outage.ended).last() else -1000)
  if @is_lost() {
    edit outage = @outages[@outages.size - 1]
    extra = outage.began - began
    if extra <= 60 { return }
    outage.began = began
    @charges[now] = less_draw(@charge(), extra, full_runtime)
    return
  }

  @charges[now] = less_draw(@charges[max(began, 0)], now - began, full_runtime)
  if @reading is some(latest) and latest.second >= began {
    @charges[now] = less_draw(latest.charge, now - latest.second, full_runtime)
  }

  @outages.push(PlainOutage { began })
}

fn PlainSupply.read(edit self, percent: Int) {
  charge = F64(percent) / 100.0
  if @is_lost() and charge > @charge() { return }
  @charges[@second()] = charge
  @reading = PlainReading { second: @second(), charge }
}

fn Model.full_runtime(self, load: Watts) -> F64 {
  F64(@battery.derated_capacity(load)) / F64(max(load, 1))
}

fn Model.refusal_of(self, event: Event) -> Refusal? {
  @precheck(event) catch refusal { return refusal }
  none
}

// The floats may be a little out either way.
fn is_rounded_down(told: Int, exact: F64) -> Bool { exact - 1.000001 < F64(told) <= exact + 1e-6 }

// At the rated 1,000 W, these batteries last two minutes.
fn small_batteries(recharge_seconds: RechargeSeconds) -> Settings {
  datasheet = Datasheet { ..settings_for(2, 1.2, 4).datasheet, nameplate: 120_000 }
  Settings { datasheet, tolerance, recharge_seconds }
}

test "the charge, the runtime and the record agree with a plain version" (
  happenings: List<Happening>,
) {
  compare_with_plain(happenings)
  compare_with_plain([Happening.sample(5)] + happenings)
}

type Shortfall = Int where 58 <= it <= 63

// Runs are seldom long enough to repeat the news by chance. This repeats it near the minute by
// which the length may be short, and then by any amount.
test "repeated news of an outage agrees with the plain version" (
  earlier: List<Happening>,
  pause: Pause,
  shortfall: Shortfall,
  later: List<Happening>,
  ago: Ago,
) {
  outage: List<Happening> = [:sample(5), :back, :wait(40), :wait(pause), :lost(0), :wait(5)]
  compare_with_plain(earlier + outage + [:lost(5 + shortfall)] + later + [:lost(ago)])
}

fn compare_with_plain(happenings: [Happening]) {
  var model = Model.new(small_batteries(60)), plain = PlainSupply {}
  var now = stamp(eight_am), load: Watts = 0, has_sample = false
  var steady_loads = List<Int>(), shortest = F64.infinity(), ends = List<F64>()
  for happening in happenings {
    (was_lost, earlier_charge) = (plain.is_lost(), model.charge_at(now))
    pause = match happening {
      :wait(seconds) | :restart(_, seconds) => Int(seconds)
      else => 0
    }

    plain.wait(pause, model.full_runtime(load))
    now = Stamp { steady: now.steady + 1s * pause, wall: now.wall + 1s * pause }
    var command: Command? = none
    match happening {
      :wait(_) => {}
      :sample(hundreds) => {
        load = hundreds * 100
        has_sample = true
        command = :sample("east", Sample { taken: Moment.epoch(), watts: load }, now.wall)
      }
      :retire => if has_sample {
        load = 0
        has_sample = false
        command = :retire("east")
      }
      :lost(ago) => {
        // Without a sample, nobody knows what the outage has drawn.
        if has_sample { plain.lose(ago, model.full_runtime(load)) }
        if model.refusal_of(Event { command: :lose_mains(ago), at: now }) is none {
          command = :lose_mains(ago)
        }
      }
      :back => {
        if plain.is_lost() {
          plain.outages[plain.outages.size - 1].ended = plain.second()
          plain.reading = none
          ends.push(plain.charge())
        }

        command = :restore_mains
      }
      :reading(percent) => {
        plain.read(percent)
        command = :take_reading(percent)
      }
      :record_test(tens) => {
        command = :record_test(Test { date: time.date(now.wall), watts: 1000, seconds: tens * 10 })
      }
      :set_clock(minutes) => {
        now.wall += 1m * minutes
        command = :save_time
      }
      :restart(scale, _) => {
        model = saved_and_read_back(model)
        now.steady = model.supply.resumes_at(now.wall)
        plain.recharge_seconds = 30 * scale
        command = :configure(small_batteries(30 * scale))
      }
    }

    if command is some(sent) and model.handle(Event { command: sent, at: now }) is :charge(told) {
      expect is_rounded_down(told, plain.charge() * 100.0)
    }

    if plain.is_lost() and model.full_runtime(load) == 0.0 { plain.charges[plain.second()] = 0.0 }
    if was_lost { expect model.charge_at(now) <= earlier_charge }

    power = model.status(now).power
    expect (power?.is_lost else false) == plain.is_lost()
    expect is_rounded_down(power?.percent else 100, plain.charge() * 100.0)
    for watts in hypothetical_loads {
      :runtime_at(seconds, _) = model.look_up(:runtime_at(watts), now) else panic("no runtime")
      expect is_rounded_down(seconds, plain.charge() * model.full_runtime(watts))
    }

    :outages(rows) = model.look_up(:outages, now) else panic("no list")
    expect rows.size == plain.outages.size
    for i, outage in plain.outages {
      expect rows[i].length == 1s * ((outage.ended else plain.second()) - outage.began)
      expect rows[i].has_ended == (outage.ended is not none)
      expect is_rounded_down(rows[i].percent, (ends.get(i) else plain.charge()) * 100.0)
    }

    if not has_sample and steady_loads.is_empty() { continue }
    steady_loads.push(load)
    if not is_steady(steady_loads) {
      steady_loads = [load]
      shortest = F64.infinity()
    }

    at_peak = plain.charge() * model.full_runtime(steady_loads.max() else 0)
    shortest = min(shortest, at_peak)
    :runtime(runtime) = model.look_up(:runtime, now) else continue
    expect is_rounded_down(runtime.seconds, shortest) and runtime.power == power
    expect is_rounded_down(runtime.unheld else runtime.seconds, at_peak)
  }
}

// ## Saved data

fn read_model(base64: Str) -> Model {
  saved = codec.from_base64(base64) else panic("it isn't base64")
  bytes.try_decode<Model>(saved) else panic("it can't be read")
}

// A model with two collectors, as it was saved before their arrival times were kept.
const first_layout = "hWEROl6uy0vd5PGDNgPuvzbhZERlYXN0ggRPw4UeAPkEJRdlBhn0AUR3ZXN0ggRPw4UeAICY"
  + "KBdlBhmQARmEAwAYZIGODmIeAICYKBdlBoTQJQ0smq/m5xn0ARmEAwIZeAWD0CUNLOt9GYQD"
  + "GYQDGUAfhJQlo4SRpYWo4IR5ELtIyYcsnxmQAQAaAN1tglzit+YZ6AMZsAQaAN1tYA=="

test "a model in the first layout is read, and its samples arrived when they were taken" {
  now = eight_am
  model = read_model(first_layout)
  expect model.collectors.latest == Map.of_pairs([
    ("east", Latest { taken: now - 1m, watts: 500, arrived: now - 1m }),
    ("west", Latest { taken: now, watts: 400, arrived: now }),
  ])
  expect model.look_up(:runtime, stamp(now + 90s)) == :runtime(Runtime {
    seconds: 8000,
    load: 900,
    fitted_load: 900,
    silent: 1,
    unheld: none,
    power: none,
  })
}

// A model with one collector, as it was saved before there could be any with no sample. A poor test
// was followed by a good one.
const second_layout = "hWEROl6uy0vd5PGDNgPuvzbhYkRlYXN0hAAABE/DhSD9Ah4ABywsF2UGGfQBHgCAmCgXZQYZ"
  + "9AEAGGSBjg5iHgCAmCgXZQaE0CUNLJqv5ucZ9AEZ9AEBGfQBg9AlDSzrfRn0ARn0ARhkhJQlo4SRpYWogysIii2R"
  + "pQAa4DIpGiCqRIR5ELtIyYcsnxmQAQAaAN1tglzit+YZ6AMZsAQaIKpEYA=="

test "a model in the second layout is read, and all of its collectors have a sample" {
  now = eight_am
  model = read_model(second_layout)
  expect model.collectors.latest
    == Map.of_pairs([("east", Latest { taken: now + 1m, watts: 500, arrived: now })])
  expect model.collectors.unsampled.is_empty()
  expect model.look_up(:runtime, stamp(now)) == :runtime(Runtime {
    seconds: 100,
    load: 500,
    fitted_load: 500,
    silent: 0,
    unheld: 9000,
    power: none,
  })
}

// A model as it was saved before there were readings. A minute's outage at 1,000 W left its small
// batteries at 50%, and the time to recharge went from 60 to 120 seconds when they were at 60%.
const third_layout = "hmEROl6uy0vduu/k8YQ2A4Wg7r824WJEZWFzdIQAAARPw4Ug/QIeAPkEJRdlBhnoAx4A+QQl"
  + "F2UGYBnoAwAYZIGODmIeAJfz8hZlBoTQJQ0smq/m5xnoAxnoAwEZ6AOD0CUNLOt9GegDGegDGDyFtjUAVDRycYgL"
  + "pYLYXDOKHoAN9CgXZQYegA30KBdlBhh44KIDqxxcq7vjHgCAmCgXZQYYPGIaKn0BHwAAAFVF1w0yHoAN9CgXZQYY"
  + "eGIaZckBHwAAAGaGNarVoQTZZ+dqo4/FtQEeAPkEJRdlBhgyGwCHkwOElCWjhJGlhajghHkQu0jJhyyfGZABABrA"
  + "1AGCXOK35hnoAxmwBBrA1AFg"

test "a model in the third layout is read, and knows when its last outage ended" {
  ended = eight_am
  now = stamp(ended + 12s)
  var model = read_model(third_layout)
  expect model.status(now).power == PowerStatus { is_lost: false, percent: 65 }

  _ = model.handle(Event { command: :lose_mains(9000), at: now })
  expect model.look_up(:outages, now) == :outages([
    Outage { began: ended - 1m, length: 1m, percent: 50, has_ended: true },
    Outage { began: ended, length: 12s, percent: 40, has_ended: false },
  ])
}

// A model as it was saved before an outage could be lengthened. Its second outage has just begun,
// five minutes after the first one ended, and the load is 100 W.
const fourth_layout = "hmEROl6uy0vduu/k8YQ2A4Wg7r824WJEZWFzdIQAAARPw4Ug/QIeAICYKBdlBhhkHgCAmCgX"
  + "ZQZgGGQAGGSBjg5iHgCAmCgXZQaE0CUNLJqv5ucYZBhkARhkg9AlDSzrfRhkGGQZdASGtjUwQwBUNHJxiAulgthc"
  + "M4oeACN6OhdlBh4AI3o6F2UGwMKYGDyC52q744LYXDOKHgAjejoXZQYeACN6OhdlBmIaVPoCHwAAAKqKrhtkYKEE"
  + "2WfnaqOPxbUBHgD5BCUXZQYYXxsAh5MDhJQlo4SRpYWo4IR5ELtIyYcsnxmQAQAawNQBglzit+YZ6AMZsAQawNQB"
  + "YA=="

test "a model in the fourth layout is read, and its outage is lengthened only to the last one" {
  ended = eight_am
  now = stamp(ended + 300s)
  var model = read_model(fourth_layout)
  for _ in 0..2 {
    _ = model.handle(Event { command: :lose_mains(9000), at: now })
  }

  expect model.look_up(:outages, now) == :outages([
    Outage { began: ended - 1m, length: 1m, percent: 95, has_ended: true },
    Outage { began: ended, length: 300s, percent: 75, has_ended: false },
  ])
}

// Three models in the fifth layout, each carrying 100 W. Each had a reading of 90% at 08:04:50. The
// last two had an outage that ended at 08:00, and the third lost mains again at 08:05, with its
// clock set to 09:00.
const fifth_layout_after_a_reading =
  "hmEROl6uy0vduu/k8YQ2A4Wg7r824WJEZWFzdIQAAARPw4Ug/QIeAICYKBdlBhhkHgCAmCgXZQZgGGQAGGSBjg5iHgCA"
    + "mCgXZQaE0CUNLJqv5ucYZBhkARhkg9AlDSzrfRhkGGQZOASGtjUwQwBUNHJxiAulgthcM4oegIzhORdlBh6AjOE5F2UG"
    + "wcV54Bg84KEDqxxcq7vjHoCM4TkXZQYYPGIaGK4CHwAAAJlJUH/AYISUJaOEkaWFqOCEeRC7SMmHLJ8ZkAEAGsDUAYJc"
    + "4rfmGegDGbAEGsDUAWA="

const fifth_layout_after_an_outage =
  "hmEROl6uy0vduu/k8YQ2A4Wg7r824WJEZWFzdIQAAARPw4Ug/QIeAICYKBdlBhhkHgCAmCgXZQZgGGQAGGSBjg5iHgCA"
    + "mCgXZQaE0CUNLJqv5ucYZBhkARhkg9AlDSzrfRhkGGQZOASGtjUwQwBUNHJxiAulgthcM4oegIzhORdlBh6AjOE5F2UG"
    + "wcV5HgCAmCgXZQYYPOChA6scXKu74x6AjOE5F2UGGDxiGhiuAh8AAACZSVB/wKEE2WfnaqOPxbUBHgD5BCUXZQYYXxsA"
    + "h5MDhJQlo4SRpYWo4IR5ELtIyYcsnxmQAQAawNQBglzit+YZ6AMZsAQawNQBYA=="

const fifth_layout_in_an_outage =
  "hmEROl6uy0vduu/k8YQ2A4Wg7r824WJEZWFzdIQAAARPw4Ug/QIeAICYKBdlBhhkHgCAmCgXZQZgGGQAGGSBjg5iHgCA"
    + "mCgXZQaE0CUNLJqv5ucYZBhkARhkg9AlDSzrfRhkGGQZOASGtjUwQwBUNHJxiAulgthcM4oeACN6OhdlBh4AJCz/F2UG"
    + "wcV5HgCAmCgXZQYYPIPnaunCu+OC2Fwzih4AI3o6F2UGHgAkLP8XZQYeAICYKBdlBmIaVPoCHwAAAKqKrhtkYKEE2Wfn"
    + "aqOPxbUBHgD5BCUXZQYYXxsAh5MDhJQlo4SRpYWo4IR5ELtIyYcsnxmQAQAawNQBglzit+YZ6AMZsAQawNQBYA=="

test "a model in the fifth layout is read, and knows whether and when its last outage ended" {
  (saved, length, percent) = each(
    (fifth_layout_after_a_reading, 9000s, 89),
    (fifth_layout_after_an_outage, 300s, 89),
    (fifth_layout_in_an_outage, 300s, 75),
  )
  now = Stamp { steady: eight_am + 5m, wall: eight_am + 1h }
  var model = read_model(saved)
  _ = model.handle(Event { command: :lose_mains(9000), at: now })
  :outages(rows) = model.look_up(:outages, now) else panic("no list")
  expect rows.last() == Outage { began: now.wall - length, length, percent, has_ended: false }
}

test "a command that was logged without a time is read" {
  command = each(Command.retire("east"), Command.age(Date.from_day_number(9)))
  expect bytes.try_decode<Event>(bytes.encode(command))?.command == command
}
