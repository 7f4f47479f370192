// Runs the built server with a full 400 days of history and every collector, through a kill and a
// clean restart, and reads every row back each time.
import ./built_server { connect, largest_batteries, long_name }
import ./saved_history { other_watts, quarters, save_400_days }

const page_size = 1000
const dashboards = 10
const end_of_time = "9999-12-31T23:59:59Z"

data Row { start: Moment, figures: Text }

fn saved_row(first: Moment, i: Int) -> Row {
  low = other_watts + i
  Row { start: first + 15m * i, figures: "low={low} mean={low + 10} peak={low + 21} samples=2" }
}

// Several dashboards each ask for all the pages at once, and only then begin to read.
fn check_history(rows: [Row]) {
  requests = rows.chunks(page_size).map(page => "HISTORY {page[0].start} {end_of_time}\n")
  var clients = List.filled_by(dashboards, _ => connect())
  for client in clients { client.socket.add(requests.join("")) }

  // That holds up no shutdown script, and there's nothing from before the first row.
  var script = connect()
  script.check_start("RUNTIME", "OK seconds=3 ")
  script.check("HISTORY 0000-01-01T00:00:00Z {rows[0].start}", "OK rows=0")

  for edit client in clients {
    for at in 0..rows.size by page_size {
      page = rows[at..].first_items(page_size)
      next = rows.get(at + page_size).map(row => " next={row.start}") else ""
      client.check_reply("OK rows={page.size}{next}")
      for row in page { client.check_reply("{row.start} {row.figures}") }
    }
  }
}

// Sends a sample, and returns the row that it should have made.
fn send_sample() -> Row {
  var client = connect()
  sent = Clock.now()
  client.check("SAMPLE {long_name(0)} {sent} 7", "OK")

  // The next quarter of an hour may have begun before the sample arrived.
  quarter = sent.round_down(15m)
  is_in_quarter = client.ask("HISTORY {quarter} {quarter + 15m}") == "OK rows=1"
  start = if is_in_quarter { quarter } else { Clock.now().round_down(15m) }
  load = other_watts + 7
  Row { start, figures: "low={load} mean={load} peak={load} samples=1" }
}

fn main() {
  first = Clock.now().round_down(15m) - 15m * quarters
  save_400_days(first)
  var rows = List.filled_by(quarters, i => saved_row(first, i))
  var server = built_server.start(largest_batteries)
  check_history(rows)

  // The new row takes the place of the oldest.
  rows.push(send_sample())
  rows.remove(0)
  server.check_through_restarts(() => check_history(rows))
  var client = connect()
  client.check_start("STATUS", "OK load={other_watts + 7} collectors=10000 ")
  server.stop()
}
