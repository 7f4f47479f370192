// These tests run the real main on a simulated network, disk and clock.
import server/scenarios { checkpoint, power_loss, send_sigterm, start, write_bytes }

fn with_server(scene: fn()) {
  scenarios.run(main, settings: ["--listen", "127.0.0.1:8090"], scene)
}

// Sends a line on the named connection, which stays open, and returns the reply.
fn ask(connection: Str, line: Str) -> Text {
  write_bytes(connection, "{line}\n", 1s).bytes().utf8_lossy().trim_end()
}

fn now() -> Moment { Moment.from_ms(checkpoint().at) }

fn sample(name: Str, watts: Int, age: Duration = 0s) -> Text {
  ask(name, "SAMPLE {name} {now() - age} {watts}")
}

test "a collector's last time outlasts a power failure" with scenarios {
  with_server(() => {
    expect sample("a", 500) == "OK"
    power_loss()
    start([])
    expect ask("again", "SAMPLE a {now() - 1h} 900") == "OK ignored"
    expect sample("b", 900, age: 1h) == "OK"
    expect sample("b", 900, age: -1h) == "ERR future"
  })
}

test "a bad argument keeps the connection, and any other bad line closes it" with scenarios {
  with_server(() => {
    expect sample("a", -5) == "ERR bad_argument"
    expect sample("a", 5) == "OK"

    unknown = write_bytes("a", "HELLO\nSAMPLE a {now()} 5\n", 1s)
    expect unknown.bytes() == "ERR unknown_request\n" and unknown.is_closed()
    long = write_bytes("b", "SAMPLE {"x".repeat(300)}\n", 1s)
    expect long.bytes() == "ERR too_long\n" and long.is_closed()
  })
}

test "a shutdown doesn't wait for an idle client" with scenarios {
  with_server(() => {
    expect sample("a", 500) == "OK"
    since = checkpoint()
    send_sigterm()
    expect since.exit_codes() == [0]
    expect checkpoint().at - since.at < 1000
  })
}
