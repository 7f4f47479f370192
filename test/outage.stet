// Runs the built server through an outage by the real clock, with a flood of samples and a kill. It
// then fills the record of outages, and reads it back through a kill and a clean restart.
import exec
import net
import settings
import tasks
import time
import ./built_server { connect, sign_in }

fn start(port: net.Port) -> exec.Child {
  built_server.start_with(port, "--nameplate-wh 10000 --rated-watts 1000")
}

// The outage began between these times, with ten hours left.
fn check_countdown(port: net.Port, earliest: MonotonicTime, latest: MonotonicTime) {
  var client = connect(port)
  least_passed = Clock.monotonic() - latest
  client.socket.add("RUNTIME\n")
  reply = client.reply()
  most_passed = Clock.monotonic() - earliest
  (figure, rest) = reply.trim_prefix("OK seconds=").cut(' ')
  is_right = figure.to_int() is some(seconds)
    and (10h - most_passed).seconds() <= seconds <= (10h - least_passed).seconds()
    and rest == "load=1000 fitted_load=1000 silent=0 mains=lost charge=99"
  if not is_right { panic("after {least_passed}, RUNTIME got {reply}") }
}

// The first outage, which began some seconds before the others, has been dropped.
fn check_record(port: net.Port, first_ended: Moment) {
  var client = connect(port)
  client.socket.add("OUTAGES\n")
  client.check_reply("OK rows=1000")
  for i in 1..=1000 {
    row = client.reply()
    began = time.parse(row.cut(' ').0) else panic("{row} has no time")
    if began < first_ended - 1s or not row.ends_with(" charge=99 ended={Int(i < 1000)}") {
      panic("row {i} is {row}")
    }
  }
}

fn main() {
  port = settings.port("PORT") else panic("PORT isn't set")
  var server = start(port)
  var client = sign_in(port)
  client.check("SAMPLE a {Clock.now()} 1000", "OK")
  earliest = Clock.monotonic()
  client.check("MAINS lost", "OK")
  latest = Clock.monotonic()

  for _ in 0..100 {
    client.socket.add("SAMPLE a {Clock.now()} 1000\n".repeat(500))
    for _ in 0..500 { client.check_reply("OK") }

    _ = tasks.sleep(50ms)
  }

  check_countdown(port, earliest, latest)
  _ = exec.stop(server, :kill, 10s)
  _ = tasks.sleep(2s)
  server = start(port)
  check_countdown(port, earliest, latest)

  client = sign_in(port)
  first_ended = Clock.now()
  for _ in 0..1000 {
    client.check("MAINS back", "OK")
    client.check("MAINS lost", "OK")
  }

  check_record(port, first_ended)
  _ = exec.stop(server, :kill, 10s)
  server = start(port)
  check_record(port, first_ended)

  if exec.stop(server, :term, 30s) is not :exited(0) { panic("it didn't stop cleanly") }
  server = start(port)
  check_record(port, first_ended)
  if exec.stop(server, :term, 30s) is not :exited(0) { panic("it didn't stop cleanly") }
}
