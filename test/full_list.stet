// Lists the collectors of the built server when there are as many as there can be, with the longest
// rows, for several dashboards at once and through a kill and a clean restart. One has no sample.
import ./built_server { Client, connect, largest_batteries, long_name }

const dashboards = 20

fn send_samples(edit client: Client, names: [Text], now: Moment) {
  for batch in names.chunks(200) {
    client.socket.add(batch.map(each => "SAMPLE {each} {now} 10000000\n").join(""))
    for _ in batch { client.check_reply("OK") }
  }
}

// The dashboards all ask, and only then begin to read.
fn check_list(rows: [Text]) {
  var clients = List.filled_by(dashboards, _ => connect())
  for client in clients { client.socket.add("COLLECTORS\nCOLLECTORS\n") }

  // That holds up no shutdown script.
  var script = connect()
  script.check_start("RUNTIME", "OK seconds=3 ")

  for edit client in clients {
    for _ in 0..2 {
      client.check_reply("OK rows=10000")
      for row in rows { client.check_reply(row) }
    }
  }
}

fn main() {
  var server = built_server.start(largest_batteries)
  var client = connect()
  now = Clock.now().round_down(1s)

  // They're sent out of order.
  send_samples(edit client, List.filled_by(9999, i => long_name(i * 5003 % 9999)), now)
  client.check("SAMPLE y {now + 1h} 5", "ERR future")
  client.check("SAMPLE z {now + 1h} 5", "ERR future")
  client.check("SAMPLE z {now} 5", "ERR too_many_collectors")
  var rows = List.filled_by(9999, i => "{long_name(i)} watts=10000000 taken={now} silent=0")
  rows.push("y watts=0 taken=never silent=1")
  server.check_through_restarts(() => check_list(rows))

  client = connect()
  client.check_start("STATUS", "OK load=99990000000 collectors=10000 silent=1 ")
  client.check("SAMPLE y {now} 5", "OK")
  client.check_start("STATUS", "OK load=99990000005 collectors=10000 silent=0 ")
  server.stop()
}
