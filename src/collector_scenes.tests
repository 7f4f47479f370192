// Scenes of samples, and of what STATUS, COLLECTORS and HISTORY say about them.
import tasks
import server/scenarios { move_clock, wait }
import ./main {
  Ending, as_staff, ask, field, now, restart_after, sample, status, with_new_batteries, with_server,
}

test "a collector's last time outlasts a power failure" with scenarios {
  with_server(() => {
    expect sample("a", 500) == "OK"
    restart_after(:power_failure)
    expect ask("again", "SAMPLE a {now() - 1h} 900") == "OK ignored"
    expect sample("b", 900, age: 1h) == "OK"
    expect sample("b", 900, age: -1h) == "ERR future"
  })
}

test "of one collector's samples that race, the newest wins" with scenarios {
  with_server(() => {
    first = now()
    replies = simulate(
      only: [],
      () => tasks.map_index(3, i => ask("link-{i}", "SAMPLE a {first + 1s * i} {100 + i}")),
    )
    expect replies[2] == "OK" and status("load") == 102
    expect status("ignored") == replies.count(reply => reply == "OK ignored")
  })
}

test "STATUS gives every figure, even for worn-out batteries after a power failure" with scenarios {
  with_server(() => {
    expect ask("dashboard", "STATUS")
      == "OK load=0 collectors=0 silent=0 ignored=0 capacity_wh=9600 nameplate_wh=10000"

    expect sample("a", 500, age: 3m) == "OK" and sample("b", 70) == "OK"
    for _ in 0..3 { expect sample("b", 9000, age: 1h) == "OK ignored" }

    expect sample("b", 9000, age: -1h) == "ERR future"
    expect as_staff("TEST 1000 3601") == "OK capacity_wh=1000"
    restart_after(:power_failure)
    expect ask("script", "STATUS")
      == "OK load=570 collectors=2 silent=1 ignored=3 capacity_wh=1000 nameplate_wh=10000"
  })
}

test "anyone can list the collectors, in byte order and with their times in UTC" with scenarios {
  with_server(() => {
    for name in ["a.1", "_", "a", "Z", "9", "10", "a-1"] {
      expect ask("a", "SAMPLE {name} 2027-03-01T10:00:00.25+01:00 {name.size}") == "OK"
    }

    expect ask("a", "SAMPLE a 2027-03-01T08:00:00Z 900") == "OK ignored"
    expect ask("a", "SAMPLE b 2027-03-01T08:00:00Z 900") == "OK"
    expect sample("a0", 900, age: -1h) == "ERR future"
    expect ask("dashboard", "COLLECTORS") == """
      OK rows=9
      10 watts=2 taken=2027-03-01T09:00:00.250Z silent=0
      9 watts=1 taken=2027-03-01T09:00:00.250Z silent=0
      Z watts=1 taken=2027-03-01T09:00:00.250Z silent=0
      _ watts=1 taken=2027-03-01T09:00:00.250Z silent=0
      a watts=1 taken=2027-03-01T09:00:00.250Z silent=0
      a-1 watts=3 taken=2027-03-01T09:00:00.250Z silent=0
      a.1 watts=3 taken=2027-03-01T09:00:00.250Z silent=0
      a0 watts=0 taken=never silent=1
      b watts=900 taken=2027-03-01T08:00:00.000Z silent=1
      """
  })
}

test "staff retire a collector, and its load stops counting" with scenarios {
  with_server(() => {
    expect sample("a", 1000) == "OK" and sample("b", 1000) == "OK"
    expect ask("a", "RETIRE b") == "ERR denied"
    expect as_staff("RETIRE b") == "OK"
    expect as_staff("RETIRE b") == "ERR unknown_collector"
    expect ask("script", "RUNTIME") == "OK seconds=34560 load=1000 fitted_load=1000 silent=0"

    expect as_staff("RETIRE a") == "OK"
    expect ask("script", "RUNTIME") == "ERR no_samples"
  })
}

test "months of history outlast a restart, and hold no ignored sample" with scenarios {
  with_server(() => {
    expect sample("a", 1000) == "OK" and sample("b", 500) == "OK"
    expect sample("a", 9000, age: 1h) == "OK ignored"
    move_clock(24h * 184)
    expect sample("a", 2000) == "OK"
    restart_after(each(Ending.all))

    expect ask("dashboard", "HISTORY 2027-01-01T00:00:00Z 2028-01-01T00:00:00Z") == """
      OK rows=2
      2027-03-01T09:00:00.000Z low=1000 mean=1250 peak=1500 samples=2
      2027-09-01T09:00:00.000Z low=2500 mean=2500 peak=2500 samples=1
      """
  })
}

// ## Silence

test "a silent collector is reported, and its load still counts" with scenarios {
  with_server(() => {
    expect sample("a", 500) == "OK"
    wait(3m)
    expect sample("b", 70) == "OK"
    expect status("load") == 570 and status("collectors") == 2 and status("silent") == 1
  })
}

test "a collector whose clock was fast is silent two minutes after its last sample came"
    with scenarios {
  with_server(() => {
    expect sample("a", 1000, age: -5m) == "OK" and status("silent") == 0
    if each(true, false) { restart_after(each(Ending.all)) }
    wait(2m)
    expect ask("b", "SAMPLE a {now()} 5000") == "OK ignored"
    expect ask("script", "RUNTIME") == "OK seconds=34560 load=1000 fitted_load=1000 silent=1"
  })
}

test "a load that can't be updated since the clock was set back counts as silent" with scenarios {
  with_server(() => {
    expect sample("a", 1000) == "OK"
    move_clock(-1h)
    wait(5m)
    expect sample("a", 5000) == "OK ignored"
    expect ask("script", "RUNTIME") == "OK seconds=34560 load=1000 fitted_load=1000 silent=1"
  })
}

test "a collector whose samples are all from the future counts as silent" with scenarios {
  with_server(() => {
    expect sample("a", 1000) == "OK"
    expect sample("b", 4000, age: -1h) == "ERR future"
    if each(true, false) { restart_after(each(Ending.all)) }
    expect ask("script", "RUNTIME") == "OK seconds=34560 load=1000 fitted_load=1000 silent=1"
  })
}

test "a collector with no sample gives no runtime or history, and can be retired" with scenarios {
  with_server(() => {
    expect ask("script", "COLLECTORS") == "OK rows=0"
    expect sample("c", 500, age: -1h) == "ERR future"
    expect ask("script", "COLLECTORS") == "OK rows=1\nc watts=0 taken=never silent=1"
    expect ask("script", "RUNTIME") == "ERR no_samples"
    expect status("load") == 0 and status("collectors") == 1 and status("silent") == 1
    expect ask("script", "HISTORY {now() - 24h} {now() + 24h}") == "OK rows=0"

    expect as_staff("RETIRE c") == "OK"
    expect status("collectors") == 0 and status("silent") == 0
    expect ask("script", "COLLECTORS") == "OK rows=0"
  })
}

test "a first sample is taken however old it is, and its collector is silent until it's retired"
    with scenarios {
  with_server(() => {
    t = now()
    expect ask("b", "SAMPLE b {t} 4000") == "OK"
    expect ask("B", "SAMPLE B {t + 1h} 7") == "ERR future"
    expect ask("B", "SAMPLE B {t - 10m} 0") == "OK"
    expect ask("dashboard", "COLLECTORS")
      == "OK rows=2\nB watts=0 taken={t - 10m} silent=1\nb watts=4000 taken={t} silent=0"

    expect as_staff("RETIRE B") == "OK"
    expect status("collectors") == 1 and status("silent") == 0
  })
}

// The batteries have been tested, a's load has come to 800 W, and b's only sample was from the
// future. The scene gets the time of a's samples.
fn with_a_fast_collector(scene: fn(Moment)) {
  with_new_batteries("", () => {
    t = now().round_down(1s)
    expect as_staff("TEST 1000 34000") == "OK capacity_wh=9444"
    for watts in [1000, 1100, 950, 800] { expect ask("a", "SAMPLE a {t} {watts}") == "OK" }

    expect ask("b", "SAMPLE b {t + 1h} 4000") == "ERR future"
    if each(true, false) { restart_after(:kill) }
    scene(t)
  })
}

test "every reply shows a collector whose clock is fast as silent, with no load" with scenarios {
  with_a_fast_collector(t => {
    expect ask("bob", "RUNTIME") == "OK seconds=42500 load=800 fitted_load=800 silent=1"
    expect ask("bob", "STATUS")
      == "OK load=800 collectors=2 silent=1 ignored=0 capacity_wh=9444 nameplate_wh=10000"
    expect ask("bob", "COLLECTORS")
      == "OK rows=2\na watts=800 taken={t} silent=0\nb watts=0 taken=never silent=1"
    expect ask("bob", "HISTORY {t - 1h} {t + 2h}")
      == "OK rows=1\n2027-03-01T09:00:00.000Z low=800 mean=962 peak=1100 samples=4"
  })
}

test "once its clock is mended a collector counts, and a later refusal leaves it as it is"
    with scenarios {
  with_a_fast_collector(t => {
    expect ask("bob", "SAMPLE b {t} 4000") == "OK"
    expect ask("bob", "RUNTIME") == "OK seconds=5175 load=4800 fitted_load=4800 silent=0"
    expect ask("bob", "SAMPLE b {t + 1h} 9000") == "ERR future"
    expect ask("bob", "COLLECTORS")
      == "OK rows=2\na watts=800 taken={t} silent=0\nb watts=4000 taken={t} silent=0"
  })
}

test "whatever fails, a collector that was told its clock is fast is listed" with scenarios {
  with_server(() => {
    t = now()
    (fast, corrected, other) = simulate(
      () => tasks.all(
        () => ask("one", "SAMPLE a {t + 1h} 900"),
        () => ask("two", "SAMPLE a {t} 500"),
        () => ask("three", "SAMPLE b {t + 1h} 70"),
      )
    )

    restart_after(:power_failure)
    list = ask("script", "COLLECTORS")
    if fast == "ERR future" { expect list.count("\na watts=") == 1 }
    if corrected == "OK" { expect list.contains("\na watts=500 taken={t} ") }
    if other == "ERR future" { expect list.ends_with("\nb watts=0 taken=never silent=1") }
    expect field(list, "rows") == status("collectors")
  })
}
