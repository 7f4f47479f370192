// A bench passes request lines straight to the model. It answers with no delay, which a scene
// can't, so the figures in these tests are exact.
import ./fixtures { eight_am, saved_and_read_back, stamp, ten_kwh }
import ./model { Event, Model, Settings }
import ./protocol { format_answer, format_error, format_report, parse }
import ./supply { RechargeSeconds }

type Bench { model: Model, now: Moment = eight_am }

// It has new batteries of 10 kWh at 1 kW.
fn Bench.new(recharge_seconds: RechargeSeconds = 28_800) -> Bench {
  Bench { model: Model.new(Settings { datasheet: ten_kwh, tolerance: 100, recharge_seconds }) }
}

fn Bench.ask(edit self, line: Str) -> Text {
  at = stamp(@now)
  reply = match parse(line, @now) {
    :command(command) | :staff_command(command) => @execute(Event { command, at })
    :query(query) => format_report(@model.look_up(query, at))
    :sign_in(_) | :bad_argument | :unknown => panic("{line} isn't for the model")
  }

  reply.trim_end()
}

fn Bench.execute(edit self, event: Event) -> Text {
  {
    @model.precheck(event)
    format_answer(@model.handle(event))
  } catch refusal {
    if refusal is :unchanged { "OK" } else { format_error(refusal.name) }
  }
}

fn Bench.tell(edit self, line: Str) { expect @ask(line) == "OK" }

fn Bench.sample(edit self, watts: Int) { @tell("SAMPLE a {@now} {watts}") }

// ## Samples

test "the first example in README.md" {
  var bench = Bench.new()
  bench.sample(2000)
  expect bench.ask("RUNTIME") == "OK seconds=15669 load=2000 fitted_load=2000 silent=0"
  expect bench.ask("RUNTIME 4000") == "OK seconds=6820 load=4000"
}

test "a slow fall raises the runtime at the watt that's over twice the tolerance below the peak" {
  var bench = Bench.new()
  for watts in [1000, 801, 800] { bench.sample(watts) }

  expect bench.ask("RUNTIME") == "OK seconds=36000 load=800 fitted_load=1000 silent=0"
  expect bench.ask("RUNTIME 900") == "OK seconds=40000 load=900"
  bench.sample(799)
  expect bench.ask("RUNTIME") == "OK seconds=45056 load=799 fitted_load=799 silent=0"
}

test "a sample that's sent twice counts twice, and a retired collector starts afresh" {
  var bench = Bench.new()
  for _ in 0..2 { bench.sample(1000) }

  bench.tell("SAMPLE b {eight_am} 500")
  bench.tell("RETIRE a")
  bench.tell("SAMPLE a {eight_am - 1h} 200")
  expect bench.ask("STATUS")
    == "OK load=700 collectors=2 silent=1 ignored=0 capacity_wh=10000 nameplate_wh=10000"
  expect bench.ask("HISTORY {eight_am - 24h} {eight_am + 24h}")
    == "OK rows=1\n2027-01-15T08:00:00.000Z low=700 mean=1050 peak=1500 samples=4"
}

// ## Capacity tests

test "a test over the rated load gets the share's figure, unless that promises too much" {
  var bench = Bench.new()
  expect bench.ask("TEST 2000 9000") == "OK capacity_wh=5743"
  expect bench.ask("RUNTIME 2000") == "OK seconds=8999 load=2000"
  expect bench.ask("RUNTIME 1") == "OK seconds=20676583 load=1"

  expect bench.ask("TEST 2000 9109") == "OK capacity_wh=5813"
  expect bench.ask("RUNTIME 1000") == "OK seconds=20926 load=1000"
  expect bench.ask("RUNTIME 1") == "OK seconds=20926986 load=1"
}

test "a test under the rated load is converted to that load" {
  var bench = Bench.new()
  expect bench.ask("TEST 250 114000") == "OK capacity_wh=5999"
  expect bench.ask("RUNTIME 1000") == "OK seconds=21598 load=1000"
  expect bench.ask("RUNTIME 250") == "OK seconds=86395 load=250"
  expect bench.ask("TEST 500 72000") == "OK capacity_wh=8705"
  expect bench.ask("TEST 500 90000") == "OK capacity_wh=10000"
  expect bench.ask("TEST 1000 21600") == "OK capacity_wh=6000"
  expect bench.ask("TEST 2000 9000") == "OK capacity_wh=5743"
}

test "a test in an outage changes the capacity, and leaves the charge" {
  var bench = Bench.new()
  bench.sample(1000)
  expect bench.ask("TEST 1000 18000") == "OK capacity_wh=5000"
  bench.tell("MAINS lost 8910")
  held = "OK seconds=9090 load=1000 fitted_load=1000 silent=0"
  expect bench.ask("RUNTIME") == "{held} mains=lost charge=50"
  expect bench.ask("TEST 1000 36000") == "OK capacity_wh=10000"
  expect bench.ask("RUNTIME") == "{held} unheld=18180 mains=lost charge=50"
  bench.now += 4s
  expect bench.ask("RUNTIME") == "{held} unheld=18176 mains=lost charge=50"
}

// ## Outages

test "an outage counts down, and the recharge shows as unheld until a new outage undoes it" {
  var bench = Bench.new(recharge_seconds: 20)
  bench.sample(1000)
  bench.tell("MAINS back")
  expect bench.ask("RUNTIME") == "OK seconds=36000 load=1000 fitted_load=1000 silent=0"
  expect bench.ask("OUTAGES") == "OK rows=0"

  bench.tell("MAINS lost 8820")
  at_1000 = "load=1000 fitted_load=1000 silent=0"
  expect bench.ask("RUNTIME") == "OK seconds=27180 {at_1000} mains=lost charge=75"
  expect bench.ask("RUNTIME 4000") == "OK seconds=5149 load=4000"
  expect bench.ask("STATUS").ends_with(" capacity_wh=10000 nameplate_wh=10000 mains=lost charge=75")
  expect bench.ask("OUTAGES")
    == "OK rows=1\n2027-01-15T05:33:00.000Z seconds=8820 charge=75 ended=0"
  bench.now += 3s
  bench.tell("MAINS lost 8883")
  expect bench.ask("RUNTIME") == "OK seconds=27177 {at_1000} mains=lost charge=75"

  bench.sample(500)
  at_500 = "load=500 fitted_load=500 silent=0"
  expect bench.ask("RUNTIME") == "OK seconds=54354 {at_500} mains=lost charge=75"
  bench.model = saved_and_read_back(bench.model)
  bench.now += 3s
  expect bench.ask("RUNTIME") == "OK seconds=54351 {at_500} mains=lost charge=75"

  bench.tell("MAINS back")
  bench.now += 1s
  expect bench.ask("RUNTIME") == "OK seconds=54351 {at_500} unheld=57951 mains=back charge=80"
  bench.now += 5s
  expect bench.ask("RUNTIME") == "OK seconds=54351 {at_500} unheld=72000"
  bench.sample(1000)
  expect bench.ask("RUNTIME") == "OK seconds=36000 {at_1000}"

  bench.tell("MAINS lost 5000")
  expect bench.ask("RUNTIME") == "OK seconds=27169 {at_1000} mains=lost charge=75"
  expect bench.ask("OUTAGES") == """
    OK rows=2
    2027-01-15T05:33:00.000Z seconds=8826 charge=75 ended=1
    2027-01-15T08:00:06.000Z seconds=6 charge=75 ended=0
    """
}

test "a repeat that's over a minute longer lengthens the outage, though not past the last one" {
  var bench = Bench.new()
  bench.sample(1000)
  at_1000 = "load=1000 fitted_load=1000 silent=0"
  bench.tell("MAINS lost")
  bench.tell("MAINS lost 50")
  expect bench.ask("RUNTIME") == "OK seconds=36000 {at_1000} mains=lost charge=100"
  for ago in [17_820, 17_850, 17_880, 5] {
    bench.tell("MAINS lost {ago}")
    expect bench.ask("RUNTIME") == "OK seconds=18180 {at_1000} mains=lost charge=50"
    expect bench.ask("OUTAGES")
      == "OK rows=1\n2027-01-15T03:03:00.000Z seconds=17820 charge=50 ended=0"
  }

  // The extra seconds are drawn even from a reading.
  expect bench.ask("CHARGE 40") == "OK charge=40"
  bench.tell("MAINS lost {17_820 + 3420}")
  expect bench.ask("RUNTIME") == "OK seconds=10980 {at_1000} mains=lost charge=30"

  for line in ["MAINS back", "MAINS lost", "MAINS lost 9000"] { bench.tell(line) }

  expect bench.ask("OUTAGES") == """
    OK rows=2
    2027-01-15T02:06:00.000Z seconds=21240 charge=30 ended=1
    2027-01-15T08:00:00.000Z seconds=0 charge=30 ended=0
    """
}

test "once every collector is retired, an outage can be repeated or ended but not lengthened" {
  var bench = Bench.new()
  bench.sample(1000)
  for line in ["MAINS lost 9000", "RETIRE a", "MAINS lost 9060"] { bench.tell(line) }

  expect bench.ask("MAINS lost 9061") == "ERR no_samples"
  bench.tell("MAINS back")
  expect bench.ask("OUTAGES").ends_with("Z seconds=9000 charge=75 ended=1")
}

test "once every collector is retired, an outage draws one watt" {
  var bench = Bench.new()
  bench.sample(1000)
  for line in ["MAINS lost 17820", "RETIRE a"] { bench.tell(line) }

  bench.now += 3s
  expect bench.ask("RUNTIME") == "ERR no_samples"
  expect bench.ask("RUNTIME 1000") == "OK seconds=18179 load=1000"
  expect bench.ask("STATUS")
    == "OK load=0 collectors=0 silent=0 ignored=0 capacity_wh=10000 nameplate_wh=10000"
      + " mains=lost charge=50"
  expect bench.ask("OUTAGES").ends_with("Z seconds=17823 charge=50 ended=0")
}

test "the seconds that a repeat adds are drawn at the present load" {
  var bench = Bench.new()
  bench.sample(1000)
  bench.tell("MAINS lost 8820")
  bench.sample(2000)
  bench.tell("MAINS lost 12000")
  expect bench.ask("RUNTIME")
    == "OK seconds=8650 load=2000 fitted_load=2000 silent=0 mains=lost charge=55"
  expect bench.ask("RUNTIME 1000") == "OK seconds=19874 load=1000"
  expect bench.ask("OUTAGES")
    == "OK rows=1\n2027-01-15T04:40:00.000Z seconds=12000 charge=55 ended=0"
}

test "the latest 1,000 outages are listed, counting one that's going on" {
  var bench = Bench.new()
  bench.sample(0)
  for _ in 0..=1000 {
    bench.tell("MAINS back")
    bench.tell("MAINS lost")
    bench.now += 1.999999s
  }

  is_over = each(true, false)
  if is_over { bench.tell("MAINS back") }
  reply = bench.ask("OUTAGES")
  lines = reply.lines()
  expect lines[0] == "OK rows=1000" and lines.size == 1001
  expect lines[1] == "2027-01-15T08:00:01.999Z seconds=1 charge=99 ended=1"
  expect lines[1000] == "2027-01-15T08:33:19.999Z seconds=1 charge=99 ended={Int(is_over)}"
  expect reply.count("ended=0") == Int(not is_over)
}

test "the outage in README.md" {
  var bench = Bench.new()
  bench.sample(1000)
  bench.tell("MAINS lost 60")
  expect bench.ask("RUNTIME").starts_with("OK seconds=35940 ")
  bench.now += 149m
  bench.sample(1000)
  held = "OK seconds=27000 load=1000 fitted_load=1000 silent=0"
  expect bench.ask("RUNTIME") == "{held} mains=lost charge=75"
  expect bench.ask("RUNTIME 500") == "OK seconds=54000 load=500"
  bench.tell("MAINS back")
  for ending in ["unheld=31500 mains=back charge=87", "unheld=36000"] {
    bench.now += 1h
    bench.sample(1000)
    expect bench.ask("RUNTIME") == "{held} {ending}"
  }

  expect bench.ask("OUTAGES").ends_with("Z seconds=9000 charge=75 ended=1")
}

// ## Readings

test "readings correct the charge before, during and after an outage" {
  var bench = Bench.new(recharge_seconds: 10_000_000)
  bench.sample(1000)
  at_1000 = "load=1000 fitted_load=1000 silent=0"
  expect bench.ask("CHARGE 60") == "OK charge=60"
  expect bench.ask("RUNTIME") == "OK seconds=21600 {at_1000} mains=back charge=60"
  expect bench.ask("RUNTIME 4000") == "OK seconds=4092 load=4000"
  expect bench.ask("STATUS").ends_with(" capacity_wh=10000 nameplate_wh=10000 mains=back charge=60")
  expect bench.ask("OUTAGES") == "OK rows=0"

  bench.model = saved_and_read_back(bench.model)
  bench.now += 5s
  bench.tell("MAINS lost 9000")
  expect bench.ask("RUNTIME") == "OK seconds=21595 {at_1000} mains=lost charge=59"
  dated = "OK rows=1\n2027-01-15T05:30:05.000Z"
  expect bench.ask("OUTAGES") == "{dated} seconds=9000 charge=59 ended=0"

  expect bench.ask("CHARGE 25") == "OK charge=25"
  bench.now += 3s
  expect bench.ask("RUNTIME") == "OK seconds=8997 {at_1000} mains=lost charge=24"
  bench.tell("MAINS back")
  expect bench.ask("OUTAGES") == "{dated} seconds=9003 charge=24 ended=1"

  expect bench.ask("CHARGE 100") == "OK charge=100"
  expect bench.ask("RUNTIME 1000") == "OK seconds=36000 load=1000"
  expect bench.ask("RUNTIME") == "OK seconds=8997 {at_1000} unheld=36000"
  expect bench.ask("STATUS").ends_with(" nameplate_wh=10000")
  expect bench.ask("OUTAGES") == "{dated} seconds=9003 charge=24 ended=1"
}

test "a reading needs no sample, and an outage can begin in the recharge after it" {
  var bench = Bench.new(recharge_seconds: 20)
  expect bench.ask("CHARGE 0") == "OK charge=0"
  expect bench.ask("RUNTIME") == "ERR no_samples"
  bench.now += 5s
  expect bench.ask("RUNTIME 1000") == "OK seconds=9000 load=1000"
  expect bench.ask("STATUS").ends_with(" mains=back charge=25")

  expect bench.ask("MAINS lost 3") == "ERR no_samples"
  expect bench.ask("STATUS").ends_with(" mains=back charge=25")

  // It was at 10%, and one watt has been drawn for three seconds.
  bench.sample(0)
  bench.tell("MAINS lost 3")
  expect bench.ask("RUNTIME 1000") == "OK seconds=3599 load=1000"
}

test "a higher reading in an outage is answered with the charge that the server keeps" {
  var bench = Bench.new()
  bench.sample(1000)
  bench.tell("MAINS lost 8820")
  expect bench.ask("CHARGE {each(76, 100)}") == "OK charge=75"
  expect bench.ask("RUNTIME")
    == "OK seconds=27180 load=1000 fitted_load=1000 silent=0 mains=lost charge=75"
}

test "a charge that's too low is raised by ending the outage, and repeats don't undo that" {
  var bench = Bench.new()
  bench.sample(1000)
  bench.tell("MAINS lost 7200")
  expect bench.ask("CHARGE 8") == "OK charge=8"
  bench.tell("MAINS back")
  expect bench.ask("CHARGE 80") == "OK charge=80"
  bench.tell("MAINS lost")
  bench.now += 100s
  bench.tell("MAINS lost 7300")
  expect bench.ask("RUNTIME").ends_with(" unheld=28700 mains=lost charge=79")
  expect bench.ask("OUTAGES").starts_with("OK rows=2\n")
}

test "an outage is drawn only from the latest reading, and later readings only lower the charge" {
  var bench = Bench.new()
  bench.sample(1000)
  at_1000 = "load=1000 fitted_load=1000 silent=0"
  expect bench.ask("CHARGE 60") == "OK charge=60"
  expect bench.ask("RUNTIME") == "OK seconds=21600 {at_1000} mains=back charge=60"
  bench.now += 1m
  bench.tell("MAINS lost 9000")
  expect bench.ask("RUNTIME") == "OK seconds=21540 {at_1000} mains=lost charge=59"
  expect bench.ask("CHARGE 80") == "OK charge=59" and bench.ask("CHARGE 25") == "OK charge=25"
}
