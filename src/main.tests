// Scenes run the real main on a simulated network, disk and clock. This file has their helpers, and
// the scenes of connections and the disk. The rest are in *_scenes.tests, by subject.
import server/scenarios {
  checkpoint, kill, power_loss, send_sigterm, set_disk_fault, start, wait, write_bytes,
}

// 10 kWh at 1 kW, which is a year old when a scene begins, and so has 9.6 kWh left.
pub const flags =
  "--listen 127.0.0.1:8090 --nameplate-wh 10000 --rated-watts 1000 --installed 2026-03-01"

pub const token = "0123456789abcdef0123"
const staff_setting = "STAFF_TOKENS=ann:0123456789abcdef0123"

pub fn run_scene(all_flags: Str, scene: fn()) {
  scenarios.run(main, settings: all_flags.words().list() + [staff_setting], scene)
}

pub fn with_server(scene: fn()) { run_scene(flags, scene) }

pub fn with_new_batteries(more_flags: Str, scene: fn()) {
  run_scene("{flags.replace("2026-03-01", "2027-03-01")} {more_flags}", scene)
}

pub type Ending = stop | kill | power_failure

pub fn end_by(ending: Ending) {
  match ending {
    :stop => send_sigterm()
    :kill => kill()
    :power_failure => power_loss()
  }
}

pub fn restart_after(ending: Ending) {
  end_by(ending)
  start([])
}

pub fn restart_with(changed_flags: Str) { start(changed_flags.words().map(word => copy word)) }

// Sends a line on the named connection, which stays open, and returns the reply.
pub fn ask(connection: Str, line: Str) -> Text {
  write_bytes(connection, "{line}\n", 1s).bytes().utf8_lossy().trim_end()
}

pub fn now() -> Moment { Moment.from_ms(checkpoint().at) }

pub fn sample(name: Str, watts: Int, age: Duration = 0s) -> Text {
  ask(name, "SAMPLE {name} {now() - age} {watts}")
}

pub fn as_staff(line: Str) -> Text {
  expect ask("ann", "STAFF {token}") == "OK"
  ask("ann", line)
}

// Returns the number that a reply gives for a name.
pub fn field(reply: Str, name: Str) -> Int {
  value = reply.words().filter_map(word => word.strip_prefix("{name}=")).first()
  value?.to_int() else panic("no {name} in {reply}")
}

pub fn status(name: Str) -> Int { field(ask("dashboard", "STATUS"), name) }

pub fn seconds(connection: Str = "script") -> Int { field(ask(connection, "RUNTIME"), "seconds") }

// ## Connections

test "a bad argument keeps the connection, and any other bad line closes it" with scenarios {
  with_server(() => {
    expect sample("a", -5) == "ERR bad_argument" and ask("a", "COLLECTORS b") == "ERR bad_argument"
    expect sample("a", 5) == "OK"

    unknown = write_bytes("a", "HELLO\nSAMPLE a {now()} 5\n", 1s)
    expect unknown.bytes() == "ERR unknown_request\n" and unknown.is_closed()
    long = write_bytes("b", "SAMPLE {"x".repeat(300)}\n", 1s)
    expect long.bytes() == "ERR too_long\n" and long.is_closed()
  })
}

test "a line may have extra spaces and leading zeros, up to 256 bytes, but its verb is in capitals"
    with scenarios {
  with_new_batteries("", () => {
    expect ask("a", "  RUNTIME   0500  ") == "OK seconds=72000 load=500"
    expect ask("a", "RUNTIME 500".pad_end(256)) == "OK seconds=72000 load=500"
    long = write_bytes("a", "{"RUNTIME 500".pad_end(257)}\n", 1s)
    expect long.bytes() == "ERR too_long\n" and long.is_closed()
    expect ask("b", "runtime") == "ERR unknown_request"
  })
}

test "a line that's too long is refused, even in a burst of samples" with scenarios {
  with_server(() => {
    padded = "SAMPLE a {now()}{" ".repeat(300)}900"
    burst = write_bytes("a", "SAMPLE a {now()} 5\n{padded}\n", 1s)
    expect burst.bytes() == "OK\nERR too_long\n" and burst.is_closed()
    expect status("load") == 5
  })
}

test "requests that are sent together are answered in order" with scenarios {
  with_server(() => {
    lines: List<Text> = [
      "SAMPLE a {now()} 100\r",
      "SAMPLE a {now() - 1s} 200\r",
      "SAMPLE a {now() + 1h} 300",
      "SAMPLE a",
      "SAMPLE b {now()} 20",
      "STATUS",
      "SAMPLE b {now()} 30",
    ]
    replies = ask("a", lines.join("\n")).lines().map(line => copy line)
    expect replies[..5].join(",") == "OK,OK ignored,ERR future,ERR bad_argument,OK"
    expect field(replies[5], "load") == 120 and field(replies[5], "ignored") == 1
    expect replies[6..].join(",") == "OK"
  })
}

test "with no tokens, nobody is staff" with scenarios {
  scenarios.run(main, settings: flags.words().list(), () => {
    expect ask("a", "STAFF {token}") == "ERR denied"
  })
}

test "a shutdown doesn't wait for an idle client" with scenarios {
  with_server(() => {
    expect sample("a", 500) == "OK"
    since = checkpoint()
    send_sigterm()
    expect since.exit_codes() == [0]
    expect checkpoint().at - since.at < 1000
  })
}

// ## A full or slow disk

test "a full disk refuses samples, and queries go on" with scenarios {
  with_server(() => {
    expect sample("a", 500) == "OK"
    set_disk_fault(:full)
    expect write_bytes("a", "SAMPLE a {now()} 900\n", 10s).bytes() == "ERR unavailable\n"
    expect status("load") == 500
    set_disk_fault(:ok)
    wait(10s)
    expect sample("a", 700) == "OK" and status("load") == 700
  })
}

test "a restart on a full disk still answers queries" with scenarios {
  with_server(() => {
    expect sample("a", 1000) == "OK"
    end_by(:power_failure)
    set_disk_fault(:full)
    start([])
    expect seconds() == 34_560
    set_disk_fault(:ok)
  })
}

test "a slow disk delays a sample's OK, and doesn't leave a script waiting" with scenarios {
  with_server(() => {
    set_disk_fault(:slow(20s))
    expect sample("a", 900) == ""
    expect write_bytes("script", "STATUS\n", 6s).bytes() == "ERR unavailable\n"
    set_disk_fault(:ok)
    expect write_bytes("a", "", 1m).bytes() == "OK\n"
    expect status("load") == 900
  })
}

test "a list's five seconds and its figures are from when it gets its turn" with scenarios {
  with_server(() => {
    set_disk_fault(:slow(8s))
    expect sample("a", 900, age: 116s) == ""
    for name in ["one", "two", "three"] { _ = write_bytes(name, "COLLECTORS\n", 10ms) }

    for name in ["one", "two"] {
      expect write_bytes(name, "", 6s).bytes() == "ERR unavailable\n"
    }

    expect write_bytes("three", "", 6s).bytes().ends_with(" silent=1\n")
    set_disk_fault(:ok)
  })
}

test "a reply doesn't wait for the requests that were sent after it" with scenarios {
  with_server(() => {
    expect sample("a", 1000) == "OK"
    set_disk_fault(:slow(20s))
    expect ask("a", "RUNTIME\nSAMPLE a {now()} 5000")
      == "OK seconds=34560 load=1000 fitted_load=1000 silent=0"

    queries = write_bytes("script", "RUNTIME\nRUNTIME 4000\nSTATUS\n", 6s)
    expect queries.bytes() == "ERR unavailable\n"
    set_disk_fault(:ok)
    expect write_bytes("a", "", 1m).bytes() == "OK\n"
  })
}
