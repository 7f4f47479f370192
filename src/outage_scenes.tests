// Scenes of outages. A reply takes a tenth of a second in a scene, and each figure has fallen by
// that much too.
import tasks
import server/scenarios { move_clock, set_disk_fault, start, wait, write_bytes }
import ./main {
  Ending, as_staff, ask, end_by, field, flags, now, restart_after, restart_with, sample, seconds,
  status, token, with_new_batteries,
}

// Mains has just been lost, with ten hours left.
fn in_outage(scene: fn()) {
  with_new_batteries("", () => {
    expect sample("a", 1000) == "OK" and as_staff("MAINS lost") == "OK"
    scene()
  })
}

test "only staff tell of the mains, and full batteries on mains add nothing to a reply"
    with scenarios {
  with_new_batteries("", () => {
    expect sample("a", 1000) == "OK"
    expect ask("a", "MAINS lost") == "ERR denied" and ask("a", "MAINS back") == "ERR denied"
    expect as_staff("MAINS back") == "OK"
    expect ask("ann", "RUNTIME") == "OK seconds=36000 load=1000 fitted_load=1000 silent=0"
  })
}

test "an outage that's reported before any sample is refused, and counts when it's repeated"
    with scenarios {
  with_new_batteries("", () => {
    if each(true, false) { expect sample("b", 1000, age: -1h) == "ERR future" }
    expect as_staff("MAINS lost 17820") == "ERR no_samples"
    expect ask("ann", "MAINS lost") == "ERR no_samples"
    expect ask("ann", "OUTAGES") == "OK rows=0"
    expect ask("ann", "MAINS back") == "OK" and ask("ann", "OUTAGES") == "OK rows=0"

    expect sample("a", 1000) == "OK" and ask("ann", "MAINS lost 17820") == "OK"
    expect seconds() == 18_179 and status("charge") == 50
  })
}

test "a load that was too much for the batteries leaves nothing, until they recharge"
    with scenarios {
  with_new_batteries("", () => {
    expect sample("a", 4000) == "OK" and as_staff("MAINS lost 7000") == "OK"
    expect ask("script", "RUNTIME")
      == "OK seconds=0 load=4000 fitted_load=4000 silent=0 mains=lost charge=0"
    expect ask("script", "RUNTIME 0") == "OK seconds=0 load=0"

    expect ask("ann", "MAINS back") == "OK"
    wait(1.9s)
    expect ask("script", "RUNTIME 100") == "OK seconds=25 load=100"
    expect ask("script", "STATUS").ends_with(" nameplate_wh=10000 mains=back charge=0")
  })
}

test "a new recharge time counts from the start that brings it" with scenarios {
  with_new_batteries("--recharge-seconds 1000", () => {
    expect sample("a", 1000) == "OK" and as_staff("MAINS lost 36000") == "OK"
    expect ask("ann", "MAINS back") == "OK"
    end_by(:kill)
    wait(100s)
    restart_with("{flags} --recharge-seconds 100")
    wait(10s)
    expect status("charge") == 20

    // 55 seconds before, it was at 5.5%, and 0.2% would have been drawn since.
    expect ask("bob", "STAFF {token}\nMAINS lost 55") == "OK\nOK" and status("charge") == 5
  })
}

test "the countdown goes on while the server is down" with scenarios {
  in_outage(() => {
    wait(10s)
    end_by(each(Ending.all))
    wait(100s)
    start([])
    expect ask("script", "RUNTIME")
      == "OK seconds=35889 load=1000 fitted_load=1000 silent=0 mains=lost charge=99"
  })
}

test "setting the clock neither undoes a draw nor stops the countdown" with scenarios {
  in_outage(() => {
    wait(10s)
    expect seconds() == 35_989
    move_clock(each(-1h, 1h))
    expect seconds() == 35_989
    wait(10s)
    expect seconds() == 35_979

    end_by(:kill)
    wait(10s)
    start([])
    expect seconds("again") == 35_969
  })
}

test "a restart under a clock that's been set back undoes no draw" with scenarios {
  in_outage(() => {
    wait(60s + 100ms * each(0..10))
    told = field(ask("script", "RUNTIME 1"), "seconds")
    end_by(each(Ending.all))
    move_clock(-1h)
    start([])
    expect told - 3000 <= field(ask("again", "RUNTIME 1"), "seconds") <= told
    before = seconds("again")
    wait(9.9s)
    expect seconds("again") == before - 10
  })
}

test "the monitor makes up for the hours that the clock stood still, and that outlasts a kill"
    with scenarios {
  in_outage(() => {
    wait(10s)
    end_by(:power_failure)
    wait(5h)
    move_clock(-5h)
    start([])
    expect ask("monitor", "STAFF {token}\nMAINS lost 18013") == "OK\nOK"
    expect seconds() == 17_986

    end_by(:kill)
    wait(100s)
    start([])
    expect seconds("again") == 17_886
  })
}

test "a clock that's set ahead recharges nothing, even through a kill" with scenarios {
  with_new_batteries("", () => {
    expect sample("a", 1000) == "OK" and as_staff("MAINS lost 18000") == "OK"
    expect ask("ann", "MAINS back") == "OK"
    move_clock(24h)
    wait(5s)
    restart_after(:kill)
    expect status("charge") == 50
  })
}

test "the countdown goes on while the disk is full or slow, and scripts are told" with scenarios {
  in_outage(() => {
    set_disk_fault(each(:full, :slow(20s)))
    for passed in 1..=30 {
      wait(900ms)
      expect seconds() == 35_999 - passed
    }

    set_disk_fault(:ok)
  })
}

test "on a full disk the monitor can repeat itself, but not lengthen or end the outage"
    with scenarios {
  in_outage(() => {
    set_disk_fault(:full)
    expect write_bytes("ann", "MAINS back\n", 10s).bytes() == "ERR unavailable\n"
    expect ask("ann", "MAINS lost 50") == "OK"
    expect write_bytes("ann", "MAINS lost 500\n", 10s).bytes() == "ERR unavailable\n"
    before = seconds()
    end_by(:kill)
    wait(100s)
    start([])
    expect before - 101 <= seconds("again") <= before - 100
    set_disk_fault(:ok)
  })
}

test "a query still waits for any other change to be saved, even that of a refusal" with scenarios {
  in_outage(() => {
    set_disk_fault(:slow(20s))
    line = each(
      "MAINS back",
      "CHARGE 5",
      "TEST 1000 5",
      "SAMPLE b {now() + 1h} 5",
      "SAMPLE a {now() - 1h} 5",
    )
    expect ask("ann", line) == ""
    expect write_bytes("script", "STATUS\n", 6s).bytes() == "ERR unavailable\n"
    set_disk_fault(:ok)
    wait(1m)
  })
}

test "anyone can list the outages, which outlast a kill and are dated by the server's clock"
    with scenarios {
  in_outage(() => {
    wait(1m)
    move_clock(-1h)
    expect ask("ann", "MAINS back") == "OK"
    wait(1m)
    expect ask("ann", "MAINS lost 20") == "OK"
    end_by(each(Ending.all))
    wait(10m)
    start([])
    reply = ask("dashboard", "OUTAGES")
    ["OK rows=2", first, second] = reply.lines() else panic("{reply}")
    expect first.starts_with("2027-03-01T09:00:00.")
      and first.ends_with("Z seconds=60 charge=99 ended=1")
    expect second.starts_with("2027-03-01T08:01:40.")
    expect second.ends_with("Z seconds=620 charge=98 ended=0")
  })
}

test "whatever fails as the monitor, a collector and a script race, nothing told is taken back"
    with scenarios {
  with_new_batteries("", () => {
    expect sample("a", 1000) == "OK" and as_staff("MAINS lost 9000") == "OK"
    expect ask("bob", "STAFF {token}") == "OK"
    (back, _, _, during) = simulate(
      () => tasks.all(
        () => ask("ann", "MAINS back"),
        () => ask("bob", "MAINS lost 100"),
        () => sample("a", 900),
        () => ask("script", "RUNTIME"),
      )
    )

    restart_after(:power_failure)
    after = ask("again", "RUNTIME")
    expect field(after, "seconds") < 27_000
    if during.starts_with("OK") { expect field(after, "seconds") <= field(during, "seconds") }
    list = ask("again", "OUTAGES")
    if back == "OK" { expect list.count("ended=1") == 1 }
    expect list.ends_with("ended=0") == after.contains("mains=lost")
  })
}
