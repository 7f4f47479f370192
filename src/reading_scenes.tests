// Scenes of readings of the UPS's own gauge.
import tasks
import server/scenarios { checkpoint, move_clock, set_disk_fault, wait, write_bytes }
import ./main {
  Ending, as_staff, ask, field, now, restart_after, sample, seconds, token, with_new_batteries,
}

test "only staff give a reading, the log says who, and one that's refused changes nothing"
    with scenarios {
  with_new_batteries("", () => {
    expect sample("a", 1000) == "OK" and ask("ann", "STAFF {token}") == "OK"
    for line in ["CHARGE", "CHARGE 101", "CHARGE -1", "CHARGE 60.5", "CHARGE 60 5"] {
      expect ask("ann", line) == "ERR bad_argument"
    }

    expect ask("a", "CHARGE 60") == "ERR denied"
    expect ask("a", "SAMPLE a {now()} 1000\nCHARGE 60") == "OK\nERR denied"
    expect ask("script", "RUNTIME") == "OK seconds=36000 load=1000 fitted_load=1000 silent=0"

    since = checkpoint()
    expect ask("ann", "CHARGE 60") == "OK charge=60"
    expect since.log_lines().any(line => line.contains("ann") and line.contains("CHARGE 60"))
  })
}

test "a reading and its time outlast a restart, and the clock being set" with scenarios {
  with_new_batteries("--recharge-seconds 10000000", () => {
    expect sample("a", 1000) == "OK" and as_staff("CHARGE 60") == "OK charge=60"
    restart_after(each(Ending.all))
    expect ask("script", "RUNTIME")
      == "OK seconds=21600 load=1000 fitted_load=1000 silent=0 mains=back charge=60"
    move_clock(each(0s, -24h, 24h))
    wait(4s)
    expect ask("bob", "STAFF {token}\nMAINS lost 9000") == "OK\nOK"
    expect seconds() == 21_595
  })
}

test "a reading that agrees with full batteries still counts against late news" with scenarios {
  with_new_batteries("", () => {
    expect sample("a", 1000) == "OK" and as_staff("CHARGE 100") == "OK charge=100"
    wait(10s)
    expect ask("ann", "MAINS lost 9000") == "OK" and seconds() == 35_989
  })
}

test "a reading or an outage that a full disk refuses counts for nothing" with scenarios {
  with_new_batteries("", () => {
    expect sample("a", 1000) == "OK" and ask("ann", "STAFF {token}") == "OK"
    set_disk_fault(:full)
    line = each("CHARGE 60", "CHARGE 100", "MAINS lost")
    expect write_bytes("ann", "{line}\n", 10s).bytes() == "ERR unavailable\n"
    expect ask("script", "RUNTIME") == "OK seconds=36000 load=1000 fitted_load=1000 silent=0"

    set_disk_fault(:ok)
    wait(10s)
    expect ask("ann", "MAINS lost 9000") == "OK" and seconds() == 26_999
  })
}

test "whatever fails as two readings, late news and a script race, a confirmed reading is kept"
    with scenarios {
  with_new_batteries("--recharge-seconds 10000000", () => {
    expect sample("a", 1000) == "OK"
    for name in ["ann", "bob", "monitor"] { expect ask(name, "STAFF {token}") == "OK" }

    (lower, higher, lost, during) = simulate(
      () => tasks.all(
        () => ask("ann", "CHARGE 40"),
        () => ask("bob", "CHARGE 60"),
        () => ask("monitor", "MAINS lost 9000"),
        () => ask("script", "STATUS"),
      )
    )

    restart_after(:power_failure)
    after = ask("again", "STATUS")
    expect field(after, "capacity_wh") == 10_000
    if lost == "OK" { expect after.contains("mains=lost") }
    if higher.starts_with("OK") { expect field(after, "charge") <= field(higher, "charge") }
    if lower.starts_with("OK") {
      expect field(after, "charge") <= 60 and seconds("again") <= 14_400
    }

    if during.contains("mains=lost") { expect field(after, "charge") <= field(during, "charge") }
  })
}
