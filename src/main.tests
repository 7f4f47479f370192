// These tests run the real main on a simulated network, disk and clock.
import tasks
import server/scenarios {
  kill, move_clock, set_disk_fault, wait, checkpoint, power_loss, send_sigterm, start, write_bytes,
}

// 10 kWh at 1 kW, which is a year old when a scene begins, and so has 9.6 kWh left.
const flags =
  "--listen 127.0.0.1:8090 --nameplate-wh 10000 --rated-watts 1000 --installed 2026-03-01"

const token = "0123456789abcdef0123"
const staff_setting = "STAFF_TOKENS=ann:0123456789abcdef0123"

fn run_scene(all_flags: Str, scene: fn()) {
  scenarios.run(main, settings: all_flags.words().list() + [staff_setting], scene)
}

fn with_server(scene: fn()) { run_scene(flags, scene) }

fn with_new_batteries(more_flags: Str, scene: fn()) {
  run_scene("{flags.replace("2026-03-01", "2027-03-01")} {more_flags}", scene)
}

// Mains has just been lost, with ten hours left.
fn in_outage(scene: fn()) {
  with_new_batteries("", () => {
    expect sample("a", 1000) == "OK" and as_staff("MAINS lost") == "OK"
    scene()
  })
}

type Ending = stop | kill | power_failure

fn end_by(ending: Ending) {
  match ending {
    :stop => send_sigterm()
    :kill => kill()
    :power_failure => power_loss()
  }
}

fn restart_after(ending: Ending) {
  end_by(ending)
  start([])
}

fn restart_with(changed_flags: Str) { start(changed_flags.words().map(word => copy word)) }

// Sends a line on the named connection, which stays open, and returns the reply.
fn ask(connection: Str, line: Str) -> Text {
  write_bytes(connection, "{line}\n", 1s).bytes().utf8_lossy().trim_end()
}

fn now() -> Moment { Moment.from_ms(checkpoint().at) }

fn sample(name: Str, watts: Int, age: Duration = 0s) -> Text {
  ask(name, "SAMPLE {name} {now() - age} {watts}")
}

fn as_staff(line: Str) -> Text {
  expect ask("ann", "STAFF {token}") == "OK"
  ask("ann", line)
}

// Returns the number that a reply gives for a name.
fn field(reply: Str, name: Str) -> Int {
  value = reply.words().filter_map(word => word.strip_prefix("{name}=")).first()
  value?.to_int() else panic("no {name} in {reply}")
}

fn status(name: Str) -> Int { field(ask("dashboard", "STATUS"), name) }

fn seconds(connection: Str = "script") -> Int { field(ask(connection, "RUNTIME"), "seconds") }

test "a collector's last time outlasts a power failure" with scenarios {
  with_server(() => {
    expect sample("a", 500) == "OK"
    restart_after(:power_failure)
    expect ask("again", "SAMPLE a {now() - 1h} 900") == "OK ignored"
    expect sample("b", 900, age: 1h) == "OK"
    expect sample("b", 900, age: -1h) == "ERR future"
  })
}

test "a bad argument keeps the connection, and any other bad line closes it" with scenarios {
  with_server(() => {
    expect sample("a", -5) == "ERR bad_argument" and ask("a", "COLLECTORS b") == "ERR bad_argument"
    expect sample("a", 5) == "OK"

    unknown = write_bytes("a", "HELLO\nSAMPLE a {now()} 5\n", 1s)
    expect unknown.bytes() == "ERR unknown_request\n" and unknown.is_closed()
    long = write_bytes("b", "SAMPLE {"x".repeat(300)}\n", 1s)
    expect long.bytes() == "ERR too_long\n" and long.is_closed()
  })
}

test "a line that's too long is refused, even in a burst of samples" with scenarios {
  with_server(() => {
    padded = "SAMPLE a {now()}{" ".repeat(300)}900"
    burst = write_bytes("a", "SAMPLE a {now()} 5\n{padded}\n", 1s)
    expect burst.bytes() == "OK\nERR too_long\n" and burst.is_closed()
    expect status("load") == 5
  })
}

test "a shutdown doesn't wait for an idle client" with scenarios {
  with_server(() => {
    expect sample("a", 500) == "OK"
    since = checkpoint()
    send_sigterm()
    expect since.exit_codes() == [0]
    expect checkpoint().at - since.at < 1000
  })
}

test "STATUS gives every figure, even for worn-out batteries after a power failure" with scenarios {
  with_server(() => {
    expect ask("dashboard", "STATUS")
      == "OK load=0 collectors=0 silent=0 ignored=0 capacity_wh=9600 nameplate_wh=10000"

    expect sample("a", 500, age: 3m) == "OK" and sample("b", 70) == "OK"
    for _ in 0..3 { expect sample("b", 9000, age: 1h) == "OK ignored" }

    expect sample("b", 9000, age: -1h) == "ERR future"
    expect as_staff("TEST 1000 3601") == "OK capacity_wh=1000"
    restart_after(:power_failure)
    expect ask("script", "STATUS")
      == "OK load=570 collectors=2 silent=1 ignored=3 capacity_wh=1000 nameplate_wh=10000"
  })
}

test "a silent collector is reported, and its load still counts" with scenarios {
  with_server(() => {
    expect sample("a", 500) == "OK"
    wait(3m)
    expect sample("b", 70) == "OK"
    expect status("load") == 570 and status("collectors") == 2 and status("silent") == 1
  })
}

test "a collector whose clock was fast is silent two minutes after its last sample came"
    with scenarios {
  with_server(() => {
    expect sample("a", 1000, age: -5m) == "OK" and status("silent") == 0
    if each(true, false) { restart_after(each(Ending.all)) }
    wait(2m)
    expect ask("b", "SAMPLE a {now()} 5000") == "OK ignored"
    expect ask("script", "RUNTIME") == "OK seconds=34560 load=1000 fitted_load=1000 silent=1"
  })
}

test "a load that can't be updated since the clock was set back counts as silent" with scenarios {
  with_server(() => {
    expect sample("a", 1000) == "OK"
    move_clock(-1h)
    wait(5m)
    expect sample("a", 5000) == "OK ignored"
    expect ask("script", "RUNTIME") == "OK seconds=34560 load=1000 fitted_load=1000 silent=1"
  })
}

test "a collector whose samples are all from the future counts as silent" with scenarios {
  with_server(() => {
    expect sample("a", 1000) == "OK"
    expect sample("b", 4000, age: -1h) == "ERR future"
    if each(true, false) { restart_after(each(Ending.all)) }
    expect ask("script", "RUNTIME") == "OK seconds=34560 load=1000 fitted_load=1000 silent=1"
  })
}

test "a collector with no sample gives no runtime or history, and can be retired" with scenarios {
  with_server(() => {
    expect ask("script", "COLLECTORS") == "OK rows=0"
    expect sample("c", 500, age: -1h) == "ERR future"
    expect ask("script", "COLLECTORS") == "OK rows=1\nc watts=0 taken=never silent=1"
    expect ask("script", "RUNTIME") == "ERR no_samples"
    expect status("load") == 0 and status("collectors") == 1 and status("silent") == 1
    expect ask("script", "HISTORY {now() - 24h} {now() + 24h}") == "OK rows=0"

    expect as_staff("RETIRE c") == "OK"
    expect status("collectors") == 0 and status("silent") == 0
    expect ask("script", "COLLECTORS") == "OK rows=0"
  })
}

test "anyone can list the collectors, in byte order and with their times in UTC" with scenarios {
  with_server(() => {
    for name in ["a.1", "_", "a", "Z", "9", "10", "a-1"] {
      expect ask("a", "SAMPLE {name} 2027-03-01T10:00:00.25+01:00 {name.size}") == "OK"
    }

    expect ask("a", "SAMPLE a 2027-03-01T08:00:00Z 900") == "OK ignored"
    expect ask("a", "SAMPLE b 2027-03-01T08:00:00Z 900") == "OK"
    expect sample("a0", 900, age: -1h) == "ERR future"
    expect ask("dashboard", "COLLECTORS") == """
      OK rows=9
      10 watts=2 taken=2027-03-01T09:00:00.250Z silent=0
      9 watts=1 taken=2027-03-01T09:00:00.250Z silent=0
      Z watts=1 taken=2027-03-01T09:00:00.250Z silent=0
      _ watts=1 taken=2027-03-01T09:00:00.250Z silent=0
      a watts=1 taken=2027-03-01T09:00:00.250Z silent=0
      a-1 watts=3 taken=2027-03-01T09:00:00.250Z silent=0
      a.1 watts=3 taken=2027-03-01T09:00:00.250Z silent=0
      a0 watts=0 taken=never silent=1
      b watts=900 taken=2027-03-01T08:00:00.000Z silent=1
      """
  })
}

test "requests that are sent together are answered in order" with scenarios {
  with_server(() => {
    lines: List<Text> = [
      "SAMPLE a {now()} 100\r",
      "SAMPLE a {now() - 1s} 200\r",
      "SAMPLE a {now() + 1h} 300",
      "SAMPLE a",
      "SAMPLE b {now()} 20",
      "STATUS",
      "SAMPLE b {now()} 30",
    ]
    replies = ask("a", lines.join("\n")).lines().map(line => copy line)
    expect replies[..5].join(",") == "OK,OK ignored,ERR future,ERR bad_argument,OK"
    expect field(replies[5], "load") == 120 and field(replies[5], "ignored") == 1
    expect replies[6..].join(",") == "OK"
  })
}

test "of one collector's samples that race, the newest wins" with scenarios {
  with_server(() => {
    first = now()
    replies = simulate(
      only: [],
      () => tasks.map_index(3, i => ask("link-{i}", "SAMPLE a {first + 1s * i} {100 + i}")),
    )
    expect replies[2] == "OK" and status("load") == 102
    expect status("ignored") == replies.count(reply => reply == "OK ignored")
  })
}

test "a full disk refuses samples, and queries go on" with scenarios {
  with_server(() => {
    expect sample("a", 500) == "OK"
    set_disk_fault(:full)
    expect write_bytes("a", "SAMPLE a {now()} 900\n", 10s).bytes() == "ERR unavailable\n"
    expect status("load") == 500
    set_disk_fault(:ok)
    wait(10s)
    expect sample("a", 700) == "OK" and status("load") == 700
  })
}

test "a slow disk delays a sample's OK, and doesn't leave a script waiting" with scenarios {
  with_server(() => {
    set_disk_fault(:slow(20s))
    expect sample("a", 900) == ""
    expect write_bytes("script", "STATUS\n", 6s).bytes() == "ERR unavailable\n"
    set_disk_fault(:ok)
    expect write_bytes("a", "", 1m).bytes() == "OK\n"
    expect status("load") == 900
  })
}

test "a list's five seconds and its figures are from when it gets its turn" with scenarios {
  with_server(() => {
    set_disk_fault(:slow(8s))
    expect sample("a", 900, age: 116s) == ""
    for name in ["one", "two", "three"] { _ = write_bytes(name, "COLLECTORS\n", 10ms) }

    for name in ["one", "two"] {
      expect write_bytes(name, "", 6s).bytes() == "ERR unavailable\n"
    }

    expect write_bytes("three", "", 6s).bytes().ends_with(" silent=1\n")
    set_disk_fault(:ok)
  })
}

test "a reply doesn't wait for the requests that were sent after it" with scenarios {
  with_server(() => {
    expect sample("a", 1000) == "OK"
    set_disk_fault(:slow(20s))
    expect ask("a", "RUNTIME\nSAMPLE a {now()} 5000")
      == "OK seconds=34560 load=1000 fitted_load=1000 silent=0"

    queries = write_bytes("script", "RUNTIME\nRUNTIME 4000\nSTATUS\n", 6s)
    expect queries.bytes() == "ERR unavailable\n"
    set_disk_fault(:ok)
    expect write_bytes("a", "", 1m).bytes() == "OK\n"
  })
}

test "a hypothetical load's runtime is derated for age and for rate" with scenarios {
  with_server(() => {
    expect status("capacity_wh") == 9600 and status("nameplate_wh") == 10_000
    expect ask("a", "RUNTIME 1000") == "OK seconds=34560 load=1000"
    expect ask("a", "RUNTIME 2000") == "OK seconds=15043 load=2000"
  })
}

test "batteries age with no traffic, and stay aged when the clock is set back" with scenarios {
  with_server(() => {
    move_clock(24h * 365)
    wait(11m)
    expect status("capacity_wh") == 9200

    move_clock(-24h * 730)
    restart_after(:power_failure)
    expect field(ask("a", "STATUS"), "capacity_wh") == 9200
  })
}

test "the runtime isn't guessed before the first sample" with scenarios {
  with_server(() => {
    expect ask("script", "RUNTIME") == "ERR no_samples"
    expect sample("a", 1000) == "OK"
    expect ask("script", "RUNTIME") == "OK seconds=34560 load=1000 fitted_load=1000 silent=0"
  })
}

test "a steady load's runtime doesn't rise after a restart, or as its collector goes silent"
    with scenarios {
  with_server(() => {
    expect sample("a", 1000) == "OK" and sample("a", 900) == "OK"
    restart_after(each(Ending.all))
    expect ask("b", "SAMPLE a {now()} 850") == "OK"
    wait(3m)
    expect ask("script", "RUNTIME") == "OK seconds=34560 load=850 fitted_load=1000 silent=1"
  })
}

test "only staff record a test, and the log says who" with scenarios {
  with_server(() => {
    since = checkpoint()
    expect as_staff("TEST 1000 28800") == "OK capacity_wh=8000"
    expect since.log_lines().any(line => line.contains("ann") and line.contains("TEST 1000 28800"))
    expect since.places_reached(token).is_empty()

    expect ask("a", "TEST 1000 36000") == "ERR denied"
    expect ask("a", "SAMPLE a {now()} 5\nTEST 1000 36000") == "OK\nERR denied"
    guess = write_bytes("a", "STAFF guess\nTEST 1000 36000\n", 1s)
    expect guess.bytes() == "ERR denied\n" and guess.is_closed()
    expect status("capacity_wh") == 8000
  })
}

test "with no tokens, nobody is staff" with scenarios {
  scenarios.run(main, settings: flags.words().list(), () => {
    expect ask("a", "STAFF {token}") == "ERR denied"
  })
}

test "a poor test shortens the runtime at once, and a good one waits for the load to move"
    with scenarios {
  with_server(() => {
    expect sample("a", 1000) == "OK"
    expect as_staff("TEST 1000 28800") == "OK capacity_wh=8000"
    expect seconds() == 28_800

    expect as_staff("TEST 1000 36000") == "OK capacity_wh=10000"
    expect sample("a", 900) == "OK"
    expect seconds() == 28_800
    expect field(ask("script", "RUNTIME 1000"), "seconds") == 36_000

    expect sample("a", 500) == "OK"
    expect seconds() == 72_000
  })
}

test "a good test shows as unheld, until the batteries no longer do better than what's held"
    with scenarios {
  with_server(() => {
    expect sample("a", 1000) == "OK"
    expect as_staff("TEST 1000 0") == "OK capacity_wh=0"
    expect as_staff("TEST 1000 36000") == "OK capacity_wh=10000"
    restart_after(each(Ending.all))
    expect ask("script", "RUNTIME")
      == "OK seconds=0 load=1000 fitted_load=1000 silent=0 unheld=36000"

    expect ask("bob", "STAFF {token}") == "OK" and ask("bob", "TEST 1000 1") == "OK capacity_wh=0"
    expect ask("script", "RUNTIME") == "OK seconds=0 load=1000 fitted_load=1000 silent=0 unheld=1"
    expect ask("bob", "TEST 1000 0") == "OK capacity_wh=0"
    expect ask("script", "RUNTIME") == "OK seconds=0 load=1000 fitted_load=1000 silent=0"
  })
}

test "new batteries count once they've been tested" with scenarios {
  with_server(() => {
    since = checkpoint()
    restart_with(flags)
    expect not since.was_logged("the settings have changed")

    restart_with(flags.replace("10000", "20000").replace("2026-03-01", "2027-03-01"))
    expect since.was_logged("the settings have changed")
    expect status("capacity_wh") == 9600 and status("nameplate_wh") == 20_000
    expect as_staff("TEST 1000 72000") == "OK capacity_wh=20000"
  })
}

test "a restart with a gentler curve doesn't lengthen a runtime until a test" with scenarios {
  with_server(() => {
    (gentler, at_rated_load) = each(
      ("{flags} --peukert 1", "TEST 1000 34560"),
      (flags.replace("watts 1000", "watts 2000"), "TEST 2000 17280"),
    )
    restart_with(gentler)
    expect ask("a", "RUNTIME 2000") == "OK seconds=15043 load=2000"

    expect as_staff(at_rated_load) == "OK capacity_wh=9600"
    expect ask("a", "RUNTIME 2000") == "OK seconds=17280 load=2000"
  })
}

test "a smaller nameplate and a new tolerance apply at the restart" with scenarios {
  with_server(() => {
    expect sample("a", 1000) == "OK"
    restart_with("{flags.replace("10000", "5000")} --tolerance 0")
    expect seconds() == 17_280
    expect ask("b", "SAMPLE a {now()} 960") == "OK"
    expect seconds() == 18_000
  })
}

test "a restart on a full disk still answers queries" with scenarios {
  with_server(() => {
    expect sample("a", 1000) == "OK"
    end_by(:power_failure)
    set_disk_fault(:full)
    start([])
    expect seconds() == 34_560
    set_disk_fault(:ok)
  })
}

test "staff retire a collector, and its load stops counting" with scenarios {
  with_server(() => {
    expect sample("a", 1000) == "OK" and sample("b", 1000) == "OK"
    expect ask("a", "RETIRE b") == "ERR denied"
    expect as_staff("RETIRE b") == "OK"
    expect as_staff("RETIRE b") == "ERR unknown_collector"
    expect ask("script", "RUNTIME") == "OK seconds=34560 load=1000 fitted_load=1000 silent=0"

    expect as_staff("RETIRE a") == "OK"
    expect ask("script", "RUNTIME") == "ERR no_samples"
  })
}

test "months of history outlast a restart, and hold no ignored sample" with scenarios {
  with_server(() => {
    expect sample("a", 1000) == "OK" and sample("b", 500) == "OK"
    expect sample("a", 9000, age: 1h) == "OK ignored"
    move_clock(24h * 184)
    expect sample("a", 2000) == "OK"
    restart_after(each(Ending.all))

    expect ask("dashboard", "HISTORY 2027-01-01T00:00:00Z 2028-01-01T00:00:00Z") == """
      OK rows=2
      2027-03-01T09:00:00.000Z low=1000 mean=1250 peak=1500 samples=2
      2027-09-01T09:00:00.000Z low=2500 mean=2500 peak=2500 samples=1
      """
  })
}

test "a test that's put right shows as unheld, which follows the step's peak until the next step"
    with scenarios {
  with_new_batteries("", () => {
    expect sample("a", 1000) == "OK"
    expect as_staff("TEST 1000 3400") == "OK capacity_wh=944"
    expect ask("ann", "RUNTIME") == "OK seconds=3400 load=1000 fitted_load=1000 silent=0"
    expect ask("ann", "TEST 1000 34000") == "OK capacity_wh=9444"
    expect ask("ann", "RUNTIME")
      == "OK seconds=3400 load=1000 fitted_load=1000 silent=0 unheld=34000"

    expect sample("a", 1100) == "OK" and sample("a", 950) == "OK"
    expect ask("ann", "RUNTIME")
      == "OK seconds=3400 load=950 fitted_load=1100 silent=0 unheld=30325"
    expect ask("ann", "RUNTIME 1100") == "OK seconds=30325 load=1100"
    expect sample("a", 800) == "OK"
    expect ask("ann", "RUNTIME") == "OK seconds=42500 load=800 fitted_load=800 silent=0"
  })
}

// The batteries have been tested, a's load has come to 800 W, and b's only sample was from the
// future. The scene gets the time of a's samples.
fn with_a_fast_collector(scene: fn(Moment)) {
  with_new_batteries("", () => {
    t = now().round_down(1s)
    expect as_staff("TEST 1000 34000") == "OK capacity_wh=9444"
    for watts in [1000, 1100, 950, 800] { expect ask("a", "SAMPLE a {t} {watts}") == "OK" }

    expect ask("b", "SAMPLE b {t + 1h} 4000") == "ERR future"
    if each(true, false) { restart_after(:kill) }
    scene(t)
  })
}

test "every reply shows a collector whose clock is fast as silent, with no load" with scenarios {
  with_a_fast_collector(t => {
    expect ask("bob", "RUNTIME") == "OK seconds=42500 load=800 fitted_load=800 silent=1"
    expect ask("bob", "STATUS")
      == "OK load=800 collectors=2 silent=1 ignored=0 capacity_wh=9444 nameplate_wh=10000"
    expect ask("bob", "COLLECTORS")
      == "OK rows=2\na watts=800 taken={t} silent=0\nb watts=0 taken=never silent=1"
    expect ask("bob", "HISTORY {t - 1h} {t + 2h}")
      == "OK rows=1\n2027-03-01T09:00:00.000Z low=800 mean=962 peak=1100 samples=4"
  })
}

test "once its clock is mended a collector counts, and a later refusal leaves it as it is"
    with scenarios {
  with_a_fast_collector(t => {
    expect ask("bob", "SAMPLE b {t} 4000") == "OK"
    expect ask("bob", "RUNTIME") == "OK seconds=5175 load=4800 fitted_load=4800 silent=0"
    expect ask("bob", "SAMPLE b {t + 1h} 9000") == "ERR future"
    expect ask("bob", "COLLECTORS")
      == "OK rows=2\na watts=800 taken={t} silent=0\nb watts=4000 taken={t} silent=0"
  })
}

test "a first sample is taken however old it is, and its collector is silent until it's retired"
    with scenarios {
  with_server(() => {
    t = now()
    expect ask("b", "SAMPLE b {t} 4000") == "OK"
    expect ask("B", "SAMPLE B {t + 1h} 7") == "ERR future"
    expect ask("B", "SAMPLE B {t - 10m} 0") == "OK"
    expect ask("dashboard", "COLLECTORS")
      == "OK rows=2\nB watts=0 taken={t - 10m} silent=1\nb watts=4000 taken={t} silent=0"

    expect as_staff("RETIRE B") == "OK"
    expect status("collectors") == 1 and status("silent") == 0
  })
}

test "whatever fails, a collector that was told its clock is fast is listed" with scenarios {
  with_server(() => {
    t = now()
    (fast, corrected, other) = simulate(
      () => tasks.all(
        () => ask("one", "SAMPLE a {t + 1h} 900"),
        () => ask("two", "SAMPLE a {t} 500"),
        () => ask("three", "SAMPLE b {t + 1h} 70"),
      )
    )

    restart_after(:power_failure)
    list = ask("script", "COLLECTORS")
    if fast == "ERR future" { expect list.count("\na watts=") == 1 }
    if corrected == "OK" { expect list.contains("\na watts=500 taken={t} ") }
    if other == "ERR future" { expect list.ends_with("\nb watts=0 taken=never silent=1") }
    expect field(list, "rows") == status("collectors")
  })
}

test "whatever fails, what was confirmed is kept and a steady runtime doesn't rise" with scenarios {
  with_server(() => {
    expect sample("a", 1000) == "OK"
    expect ask("ann", "STAFF {token}") == "OK"
    (higher, discharge, during) = simulate(
      () => tasks.all(
        () => sample("a", 1050),
        () => ask("ann", "TEST 1000 28800"),
        () => ask("script", "RUNTIME"),
      )
    )

    expect ask("b", "SAMPLE a {now()} 950") == "OK"
    restart_after(:power_failure)
    after = ask("c", "RUNTIME")
    expect field(after, "load") == 950
    if higher == "OK" { expect field(after, "fitted_load") == 1050 }
    if discharge.starts_with("OK") { expect status("capacity_wh") == 8000 }
    if during.starts_with("OK") { expect field(after, "seconds") <= field(during, "seconds") }
  })
}

// ## Outages
// A reply takes a tenth of a second in a scene, and each figure has fallen by that much too.

test "only staff tell of the mains, and full batteries on mains add nothing to a reply"
    with scenarios {
  with_new_batteries("", () => {
    expect sample("a", 1000) == "OK"
    expect ask("a", "MAINS lost") == "ERR denied" and ask("a", "MAINS back") == "ERR denied"
    expect as_staff("MAINS back") == "OK"
    expect ask("ann", "RUNTIME") == "OK seconds=36000 load=1000 fitted_load=1000 silent=0"
  })
}

test "an outage that's reported before any sample is refused, and counts when it's repeated"
    with scenarios {
  with_new_batteries("", () => {
    if each(true, false) { expect sample("b", 1000, age: -1h) == "ERR future" }
    expect as_staff("MAINS lost 17820") == "ERR no_samples"
    expect ask("ann", "MAINS lost") == "ERR no_samples"
    expect ask("ann", "OUTAGES") == "OK rows=0"
    expect ask("ann", "MAINS back") == "OK" and ask("ann", "OUTAGES") == "OK rows=0"

    expect sample("a", 1000) == "OK" and ask("ann", "MAINS lost 17820") == "OK"
    expect seconds() == 18_179 and status("charge") == 50
  })
}

test "a load that was too much for the batteries leaves nothing, until they recharge"
    with scenarios {
  with_new_batteries("", () => {
    expect sample("a", 4000) == "OK" and as_staff("MAINS lost 7000") == "OK"
    expect ask("script", "RUNTIME")
      == "OK seconds=0 load=4000 fitted_load=4000 silent=0 mains=lost charge=0"
    expect ask("script", "RUNTIME 0") == "OK seconds=0 load=0"

    expect ask("ann", "MAINS back") == "OK"
    wait(1.9s)
    expect ask("script", "RUNTIME 100") == "OK seconds=25 load=100"
    expect ask("script", "STATUS").ends_with(" nameplate_wh=10000 mains=back charge=0")
  })
}

test "a new recharge time counts from the start that brings it" with scenarios {
  with_new_batteries("--recharge-seconds 1000", () => {
    expect sample("a", 1000) == "OK" and as_staff("MAINS lost 36000") == "OK"
    expect ask("ann", "MAINS back") == "OK"
    end_by(:kill)
    wait(100s)
    restart_with("{flags} --recharge-seconds 100")
    wait(10s)
    expect status("charge") == 20

    // 55 seconds before, it was at 5.5%, and 0.2% would have been drawn since.
    expect ask("bob", "STAFF {token}\nMAINS lost 55") == "OK\nOK" and status("charge") == 5
  })
}

test "the countdown goes on while the server is down" with scenarios {
  in_outage(() => {
    wait(10s)
    end_by(each(Ending.all))
    wait(100s)
    start([])
    expect ask("script", "RUNTIME")
      == "OK seconds=35889 load=1000 fitted_load=1000 silent=0 mains=lost charge=99"
  })
}

test "setting the clock neither undoes a draw nor stops the countdown" with scenarios {
  in_outage(() => {
    wait(10s)
    expect seconds() == 35_989
    move_clock(each(-1h, 1h))
    expect seconds() == 35_989
    wait(10s)
    expect seconds() == 35_979

    end_by(:kill)
    wait(10s)
    start([])
    expect seconds("again") == 35_969
  })
}

test "a restart under a clock that's been set back undoes no draw" with scenarios {
  in_outage(() => {
    wait(60s + 100ms * each(0..10))
    told = field(ask("script", "RUNTIME 1"), "seconds")
    end_by(each(Ending.all))
    move_clock(-1h)
    start([])
    expect told - 3000 <= field(ask("again", "RUNTIME 1"), "seconds") <= told
    before = seconds("again")
    wait(9.9s)
    expect seconds("again") == before - 10
  })
}

test "the monitor makes up for the hours that the clock stood still, and that outlasts a kill"
    with scenarios {
  in_outage(() => {
    wait(10s)
    end_by(:power_failure)
    wait(5h)
    move_clock(-5h)
    start([])
    expect ask("monitor", "STAFF {token}\nMAINS lost 18013") == "OK\nOK"
    expect seconds() == 17_986

    end_by(:kill)
    wait(100s)
    start([])
    expect seconds("again") == 17_886
  })
}

test "a clock that's set ahead recharges nothing, even through a kill" with scenarios {
  with_new_batteries("", () => {
    expect sample("a", 1000) == "OK" and as_staff("MAINS lost 18000") == "OK"
    expect ask("ann", "MAINS back") == "OK"
    move_clock(24h)
    wait(5s)
    restart_after(:kill)
    expect status("charge") == 50
  })
}

test "the countdown goes on while the disk is full or slow, and scripts are told" with scenarios {
  in_outage(() => {
    set_disk_fault(each(:full, :slow(20s)))
    for passed in 1..=30 {
      wait(900ms)
      expect seconds() == 35_999 - passed
    }

    set_disk_fault(:ok)
  })
}

test "on a full disk the monitor can repeat itself, but not lengthen or end the outage"
    with scenarios {
  in_outage(() => {
    set_disk_fault(:full)
    expect write_bytes("ann", "MAINS back\n", 10s).bytes() == "ERR unavailable\n"
    expect ask("ann", "MAINS lost 50") == "OK"
    expect write_bytes("ann", "MAINS lost 500\n", 10s).bytes() == "ERR unavailable\n"
    before = seconds()
    end_by(:kill)
    wait(100s)
    start([])
    expect before - 101 <= seconds("again") <= before - 100
    set_disk_fault(:ok)
  })
}

test "a query still waits for any other change to be saved, even that of a refusal" with scenarios {
  in_outage(() => {
    set_disk_fault(:slow(20s))
    line = each(
      "MAINS back",
      "CHARGE 5",
      "TEST 1000 5",
      "SAMPLE b {now() + 1h} 5",
      "SAMPLE a {now() - 1h} 5",
    )
    expect ask("ann", line) == ""
    expect write_bytes("script", "STATUS\n", 6s).bytes() == "ERR unavailable\n"
    set_disk_fault(:ok)
    wait(1m)
  })
}

test "anyone can list the outages, which outlast a kill and are dated by the server's clock"
    with scenarios {
  in_outage(() => {
    wait(1m)
    move_clock(-1h)
    expect ask("ann", "MAINS back") == "OK"
    wait(1m)
    expect ask("ann", "MAINS lost 20") == "OK"
    end_by(each(Ending.all))
    wait(10m)
    start([])
    reply = ask("dashboard", "OUTAGES")
    ["OK rows=2", first, second] = reply.lines() else panic("{reply}")
    expect first.starts_with("2027-03-01T09:00:00.")
      and first.ends_with("Z seconds=60 charge=99 ended=1")
    expect second.starts_with("2027-03-01T08:01:40.")
    expect second.ends_with("Z seconds=620 charge=98 ended=0")
  })
}

test "whatever fails as the monitor, a collector and a script race, nothing told is taken back"
    with scenarios {
  with_new_batteries("", () => {
    expect sample("a", 1000) == "OK" and as_staff("MAINS lost 9000") == "OK"
    expect ask("bob", "STAFF {token}") == "OK"
    (back, _, _, during) = simulate(
      () => tasks.all(
        () => ask("ann", "MAINS back"),
        () => ask("bob", "MAINS lost 100"),
        () => sample("a", 900),
        () => ask("script", "RUNTIME"),
      )
    )

    restart_after(:power_failure)
    after = ask("again", "RUNTIME")
    expect field(after, "seconds") < 27_000
    if during.starts_with("OK") { expect field(after, "seconds") <= field(during, "seconds") }
    list = ask("again", "OUTAGES")
    if back == "OK" { expect list.count("ended=1") == 1 }
    expect list.ends_with("ended=0") == after.contains("mains=lost")
  })
}

// ## Readings

test "only staff give a reading, the log says who, and one that's refused changes nothing"
    with scenarios {
  with_new_batteries("", () => {
    expect sample("a", 1000) == "OK" and ask("ann", "STAFF {token}") == "OK"
    for line in ["CHARGE", "CHARGE 101", "CHARGE -1", "CHARGE 60.5", "CHARGE 60 5"] {
      expect ask("ann", line) == "ERR bad_argument"
    }

    expect ask("a", "CHARGE 60") == "ERR denied"
    expect ask("a", "SAMPLE a {now()} 1000\nCHARGE 60") == "OK\nERR denied"
    expect ask("script", "RUNTIME") == "OK seconds=36000 load=1000 fitted_load=1000 silent=0"

    since = checkpoint()
    expect ask("ann", "CHARGE 60") == "OK charge=60"
    expect since.log_lines().any(line => line.contains("ann") and line.contains("CHARGE 60"))
  })
}

test "a reading and its time outlast a restart, and the clock being set" with scenarios {
  with_new_batteries("--recharge-seconds 10000000", () => {
    expect sample("a", 1000) == "OK" and as_staff("CHARGE 60") == "OK charge=60"
    restart_after(each(Ending.all))
    expect ask("script", "RUNTIME")
      == "OK seconds=21600 load=1000 fitted_load=1000 silent=0 mains=back charge=60"
    move_clock(each(0s, -24h, 24h))
    wait(4s)
    expect ask("bob", "STAFF {token}\nMAINS lost 9000") == "OK\nOK"
    expect seconds() == 21_595
  })
}

test "a reading that agrees with full batteries still counts against late news" with scenarios {
  with_new_batteries("", () => {
    expect sample("a", 1000) == "OK" and as_staff("CHARGE 100") == "OK charge=100"
    wait(10s)
    expect ask("ann", "MAINS lost 9000") == "OK" and seconds() == 35_989
  })
}

test "a reading or an outage that a full disk refuses counts for nothing" with scenarios {
  with_new_batteries("", () => {
    expect sample("a", 1000) == "OK" and ask("ann", "STAFF {token}") == "OK"
    set_disk_fault(:full)
    line = each("CHARGE 60", "CHARGE 100", "MAINS lost")
    expect write_bytes("ann", "{line}\n", 10s).bytes() == "ERR unavailable\n"
    expect ask("script", "RUNTIME") == "OK seconds=36000 load=1000 fitted_load=1000 silent=0"

    set_disk_fault(:ok)
    wait(10s)
    expect ask("ann", "MAINS lost 9000") == "OK" and seconds() == 26_999
  })
}

test "whatever fails as two readings, late news and a script race, a confirmed reading is kept"
    with scenarios {
  with_new_batteries("--recharge-seconds 10000000", () => {
    expect sample("a", 1000) == "OK"
    for name in ["ann", "bob", "monitor"] { expect ask(name, "STAFF {token}") == "OK" }

    (lower, higher, lost, during) = simulate(
      () => tasks.all(
        () => ask("ann", "CHARGE 40"),
        () => ask("bob", "CHARGE 60"),
        () => ask("monitor", "MAINS lost 9000"),
        () => ask("script", "STATUS"),
      )
    )

    restart_after(:power_failure)
    after = ask("again", "STATUS")
    expect field(after, "capacity_wh") == 10_000
    if lost == "OK" { expect after.contains("mains=lost") }
    if higher.starts_with("OK") { expect field(after, "charge") <= field(higher, "charge") }
    if lower.starts_with("OK") {
      expect field(after, "charge") <= 60 and seconds("again") <= 14_400
    }

    if during.contains("mains=lost") { expect field(after, "charge") <= field(during, "charge") }
  })
}
