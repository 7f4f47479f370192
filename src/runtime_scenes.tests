// Scenes of the runtime on mains, as the batteries age, are tested and get new settings.
import tasks
import server/scenarios { checkpoint, move_clock, wait, write_bytes }
import ./main {
  Ending, as_staff, ask, field, flags, now, restart_after, restart_with, run_scene, sample, seconds,
  status, token, with_new_batteries, with_server,
}

test "the runtime isn't guessed before the first sample" with scenarios {
  with_server(() => {
    expect ask("script", "RUNTIME") == "ERR no_samples"
    expect sample("a", 1000) == "OK"
    expect ask("script", "RUNTIME") == "OK seconds=34560 load=1000 fitted_load=1000 silent=0"
  })
}

test "a hypothetical load's runtime is derated for age and for rate" with scenarios {
  with_server(() => {
    expect status("capacity_wh") == 9600 and status("nameplate_wh") == 10_000
    expect ask("a", "RUNTIME 1000") == "OK seconds=34560 load=1000"
    expect ask("a", "RUNTIME 2000") == "OK seconds=15043 load=2000"
  })
}

test "a steady load's runtime doesn't rise after a restart, or as its collector goes silent"
    with scenarios {
  with_server(() => {
    expect sample("a", 1000) == "OK" and sample("a", 900) == "OK"
    restart_after(each(Ending.all))
    expect ask("b", "SAMPLE a {now()} 850") == "OK"
    wait(3m)
    expect ask("script", "RUNTIME") == "OK seconds=34560 load=850 fitted_load=1000 silent=1"
  })
}

test "batteries age with no traffic, and stay aged when the clock is set back" with scenarios {
  with_server(() => {
    move_clock(24h * 365)
    wait(11m)
    expect status("capacity_wh") == 9200

    move_clock(-24h * 730)
    restart_after(:power_failure)
    expect field(ask("a", "STATUS"), "capacity_wh") == 9200
  })
}

test "whatever fails, what was confirmed is kept and a steady runtime doesn't rise" with scenarios {
  with_server(() => {
    expect sample("a", 1000) == "OK"
    expect ask("ann", "STAFF {token}") == "OK"
    (higher, tested, during) = simulate(
      () => tasks.all(
        () => sample("a", 1050),
        () => ask("ann", "TEST 1000 28800"),
        () => ask("script", "RUNTIME"),
      )
    )

    expect ask("b", "SAMPLE a {now()} 950") == "OK"
    restart_after(:power_failure)
    after = ask("c", "RUNTIME")
    expect field(after, "load") == 950
    if higher == "OK" { expect field(after, "fitted_load") == 1050 }
    if tested.starts_with("OK") { expect status("capacity_wh") == 8000 }
    if during.starts_with("OK") { expect field(after, "seconds") <= field(during, "seconds") }
  })
}

// ## Capacity tests

test "only staff record a test, and the log says who" with scenarios {
  with_server(() => {
    since = checkpoint()
    expect as_staff("TEST 1000 28800") == "OK capacity_wh=8000"
    expect since.log_lines().any(line => line.contains("ann") and line.contains("TEST 1000 28800"))
    expect since.places_reached(token).is_empty()

    expect ask("a", "TEST 1000 36000") == "ERR denied"
    expect ask("a", "SAMPLE a {now()} 5\nTEST 1000 36000") == "OK\nERR denied"
    guess = write_bytes("a", "STAFF guess\nTEST 1000 36000\n", 1s)
    expect guess.bytes() == "ERR denied\n" and guess.is_closed()
    expect status("capacity_wh") == 8000
  })
}

test "a test before the batteries are installed is refused, and keeps the connection"
    with scenarios {
  run_scene(flags.replace("2026-03-01", "2099-01-01"), () => {
    expect ask("ann", "STAFF {token}") == "OK"
    replies = write_bytes("ann", "TEST 1000 18000\nRUNTIME 1000\n", 1s)
    expect replies.bytes() == "ERR not_installed\nOK seconds=36000 load=1000\n"
  })
}

test "a poor test shortens the runtime at once, and a good one waits for the load to move"
    with scenarios {
  with_server(() => {
    expect sample("a", 1000) == "OK"
    expect as_staff("TEST 1000 28800") == "OK capacity_wh=8000"
    expect seconds() == 28_800

    expect as_staff("TEST 1000 36000") == "OK capacity_wh=10000"
    expect sample("a", 900) == "OK"
    expect seconds() == 28_800
    expect field(ask("script", "RUNTIME 1000"), "seconds") == 36_000

    expect sample("a", 500) == "OK"
    expect seconds() == 72_000
  })
}

test "a good test shows as unheld, until the batteries no longer do better than what's held"
    with scenarios {
  with_server(() => {
    expect sample("a", 1000) == "OK"
    expect as_staff("TEST 1000 0") == "OK capacity_wh=0"
    expect as_staff("TEST 1000 36000") == "OK capacity_wh=10000"
    restart_after(each(Ending.all))
    expect ask("script", "RUNTIME")
      == "OK seconds=0 load=1000 fitted_load=1000 silent=0 unheld=36000"

    expect ask("bob", "STAFF {token}") == "OK" and ask("bob", "TEST 1000 1") == "OK capacity_wh=0"
    expect ask("script", "RUNTIME") == "OK seconds=0 load=1000 fitted_load=1000 silent=0 unheld=1"
    expect ask("bob", "TEST 1000 0") == "OK capacity_wh=0"
    expect ask("script", "RUNTIME") == "OK seconds=0 load=1000 fitted_load=1000 silent=0"
  })
}

test "a test that's put right shows as unheld, which follows the step's peak until the next step"
    with scenarios {
  with_new_batteries("", () => {
    expect sample("a", 1000) == "OK"
    expect as_staff("TEST 1000 3400") == "OK capacity_wh=944"
    expect ask("ann", "RUNTIME") == "OK seconds=3400 load=1000 fitted_load=1000 silent=0"
    expect ask("ann", "TEST 1000 34000") == "OK capacity_wh=9444"
    expect ask("ann", "RUNTIME")
      == "OK seconds=3400 load=1000 fitted_load=1000 silent=0 unheld=34000"

    expect sample("a", 1100) == "OK" and sample("a", 950) == "OK"
    expect ask("ann", "RUNTIME")
      == "OK seconds=3400 load=950 fitted_load=1100 silent=0 unheld=30325"
    expect ask("ann", "RUNTIME 1100") == "OK seconds=30325 load=1100"
    expect sample("a", 800) == "OK"
    expect ask("ann", "RUNTIME") == "OK seconds=42500 load=800 fitted_load=800 silent=0"
  })
}

// ## New settings

test "new batteries count once they've been tested" with scenarios {
  with_server(() => {
    since = checkpoint()
    restart_with(flags)
    expect not since.was_logged("the settings have changed")

    restart_with(flags.replace("10000", "20000").replace("2026-03-01", "2027-03-01"))
    expect since.was_logged("the settings have changed")
    expect status("capacity_wh") == 9600 and status("nameplate_wh") == 20_000
    expect as_staff("TEST 1000 72000") == "OK capacity_wh=20000"
  })
}

test "a restart with a gentler curve doesn't lengthen a runtime until a test" with scenarios {
  with_server(() => {
    (gentler, at_rated_load) = each(
      ("{flags} --peukert 1", "TEST 1000 34560"),
      (flags.replace("watts 1000", "watts 2000"), "TEST 2000 17280"),
    )
    restart_with(gentler)
    expect ask("a", "RUNTIME 2000") == "OK seconds=15043 load=2000"

    expect as_staff(at_rated_load) == "OK capacity_wh=9600"
    expect ask("a", "RUNTIME 2000") == "OK seconds=17280 load=2000"
  })
}

test "a smaller nameplate and a new tolerance apply at the restart" with scenarios {
  with_server(() => {
    expect sample("a", 1000) == "OK"
    restart_with("{flags.replace("10000", "5000")} --tolerance 0")
    expect seconds() == 17_280
    expect ask("b", "SAMPLE a {now()} 960") == "OK"
    expect seconds() == 18_000
  })
}
