// Runs the built server through an outage by the real clock, with a flood of samples and a kill. It
// then fills the record of outages, and reads it back through a kill and a clean restart.
import tasks
import time
import ./built_server { connect, sign_in, ten_kwh }

// The outage began between these times, with ten hours left.
fn check_countdown(earliest: MonotonicTime, latest: MonotonicTime) {
  var client = connect()
  least_passed = Clock.monotonic() - latest
  client.socket.add("RUNTIME\n")
  reply = client.reply()
  most_passed = Clock.monotonic() - earliest
  (figure, rest) = reply.trim_prefix("OK seconds=").cut(' ')
  is_right = figure.to_int() is some(seconds)
    and (10h - most_passed).seconds() <= seconds <= (10h - least_passed).seconds()
    and rest == "load=1000 fitted_load=1000 silent=0 mains=lost charge=99"
  if not is_right { panic("after {least_passed}, RUNTIME got {reply}") }
}

// The first outage, which began some seconds before the others, has been dropped.
fn check_record(first_ended: Moment) {
  var client = connect()
  client.socket.add("OUTAGES\n")
  client.check_reply("OK rows=1000")
  for i in 1..=1000 {
    row = client.reply()
    began = time.parse(row.cut(' ').0) else panic("{row} has no time")
    if began < first_ended - 1s or not row.ends_with(" charge=99 ended={Int(i < 1000)}") {
      panic("row {i} is {row}")
    }
  }
}

fn main() {
  var server = built_server.start(ten_kwh)
  var client = sign_in()
  client.check("SAMPLE a {Clock.now()} 1000", "OK")
  earliest = Clock.monotonic()
  client.check("MAINS lost", "OK")
  latest = Clock.monotonic()

  for _ in 0..100 {
    client.socket.add("SAMPLE a {Clock.now()} 1000\n".repeat(500))
    for _ in 0..500 { client.check_reply("OK") }

    _ = tasks.sleep(50ms)
  }

  check_countdown(earliest, latest)
  server.kill_and_restart(down: 2s)
  check_countdown(earliest, latest)

  client = sign_in()
  first_ended = Clock.now()
  for _ in 0..1000 {
    client.check("MAINS back", "OK")
    client.check("MAINS lost", "OK")
  }

  server.check_through_restarts(() => check_record(first_ended))
  server.stop()
}
