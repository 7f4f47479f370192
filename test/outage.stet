// Runs the built server through an outage by the real clock, with a flood of samples and a kill. It
// then fills the record of outages, and reads it back through a kill and a clean restart.
import tasks
import time
import ./built_server { connect, sign_in, ten_kwh }
import ./countdown

const runtime_ending = "load=1000 fitted_load=1000 silent=0 mains=lost charge=99"

// The first outage, which began some seconds before the others, has been dropped.
fn check_record(first_ended: Moment) {
  var client = connect()
  client.check("OUTAGES", "OK rows=1000")
  for i in 1..=1000 {
    row = client.reply()
    began = time.parse(row.cut(' ').0) else panic("{row} has no time")
    if began < first_ended - 1s or not row.ends_with(" charge=99 ended={Int(i < 1000)}") {
      panic("row {i} is {row}")
    }
  }
}

fn main() {
  var server = built_server.start(ten_kwh)
  var client = sign_in()
  client.check("SAMPLE a {Clock.now()} 1000", "OK")
  ten_hours = countdown.start(edit client, "MAINS lost", "OK")

  for _ in 0..100 {
    client.socket.add("SAMPLE a {Clock.now()} 1000\n".repeat(500))
    for _ in 0..500 { client.check_reply("OK") }

    _ = tasks.sleep(50ms)
  }

  ten_hours.check("RUNTIME", runtime_ending)
  server.kill_and_restart(down: 2s)
  ten_hours.check("RUNTIME", runtime_ending)

  client = sign_in()
  first_ended = Clock.now()
  for _ in 0..1000 {
    client.check("MAINS back", "OK")
    client.check("MAINS lost", "OK")
  }

  server.check_through_restarts(() => check_record(first_ended))
  server.stop()
}
