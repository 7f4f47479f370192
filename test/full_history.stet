// Runs the built server with a full 400 days of history and every collector, through a kill and a
// clean restart, and reads every row back each time.
//
// The server files samples by its own clock. So this script makes the 400 days by running the model
// itself, and saves them where the server will find them.
import time { Date }
import server/state_machine
import /src/battery { Datasheet }
import /src/collectors { Name, Sample }
import /src/model { Model, Oracle, Settings }
import /src/peukert { Curve }
import /src/units { max_joules, max_watts }
import ./built_server { connect, largest_batteries }

const quarters = 400 * 96
const page_size = 1000
const dashboards = 10
const end_of_time = "9999-12-31T23:59:59Z"

// All the collectors but one stay at their highest load, so that the rows are as long as can be.
const other_collectors = 9999
const other_watts = other_collectors * 10_000_000

// A name of the greatest length.
fn name(number: Int) -> Name { number.zero_pad(64) }

fn add_sample(edit model: Model, collector: Int, now: Moment, watts: Int) {
  _ = model.execute(:sample(name(collector), Sample { taken: now, watts }, now)) catch refusal {
    panic("a sample was refused as {refusal.name}")
  }
}

// The other collectors report a day before `first`, and so their row has been dropped by the end.
fn model_after_400_days(first: Moment) -> Model {
  datasheet = Datasheet {
    nameplate: max_joules,
    curve: Curve { rated_watts: max_watts, exponent: 1.2 },
    installed: Date { year: 2020, month: 1, day: 1 },
    yearly_fade: 0,
  }

  var model = Model.new(Settings { datasheet, tolerance: 100 })
  for collector in 1..=other_collectors {
    add_sample(edit model, collector, first - 24h, 10_000_000)
  }

  for i in 0..quarters {
    add_sample(edit model, 0, first + 15m * i, i)
    add_sample(edit model, 0, first + 15m * i + 14m, i + 21)
  }

  model
}

pub fn save_400_days(first: Moment) {
  with Oracle = state_machine.new() {
    state_machine.run(
      Oracle,
      "data",
      () => model_after_400_days(first),
      execute: Model.handle,
      look_up: Model.find,
      serve: () => {},
    )
  }
}

data Row { start: Moment, figures: Text }

fn saved_row(first: Moment, i: Int) -> Row {
  low = other_watts + i
  Row { start: first + 15m * i, figures: "low={low} mean={low + 10} peak={low + 21} samples=2" }
}

// Several dashboards each ask for all the pages at once, and only then begin to read.
fn check_history(rows: [Row]) {
  requests = rows.chunks(page_size).map(page => "HISTORY {page[0].start} {end_of_time}\n")
  var clients = List.filled_by(dashboards, _ => connect())
  for client in clients { client.socket.add(requests.join("")) }

  // That holds up no shutdown script, and there's nothing from before the first row.
  var script = connect()
  script.check("RUNTIME", "OK seconds=3 ")
  script.check("HISTORY 0000-01-01T00:00:00Z {rows[0].start}", "OK rows=0")

  for edit client in clients {
    for at in 0..rows.size by page_size {
      page = rows[at..].first_items(page_size)
      next = rows.get(at + page_size).map(row => " next={row.start}") else ""
      client.check_reply("OK rows={page.size}{next}")
      for row in page { client.check_reply("{row.start} {row.figures}") }
    }
  }
}

// Sends a sample, and returns the row that it should have made.
fn send_sample() -> Row {
  var client = connect()
  sent = Clock.now()
  client.check("SAMPLE {name(0)} {sent} 7", "OK")

  // The next quarter of an hour may have begun before the sample arrived.
  quarter = sent.round_down(15m)
  client.socket.add("HISTORY {quarter} {quarter + 15m}\n")
  start = if client.reply() == "OK rows=1" { quarter } else { Clock.now().round_down(15m) }
  load = other_watts + 7
  Row { start, figures: "low={load} mean={load} peak={load} samples=1" }
}

fn main() {
  first = Clock.now().round_down(15m) - 15m * quarters
  save_400_days(first)
  var rows = List.filled_by(quarters, i => saved_row(first, i))
  var server = built_server.start(largest_batteries)
  check_history(rows)

  // The new row takes the place of the oldest.
  rows.push(send_sample())
  rows.remove(0)
  server.check_through_restarts(() => check_history(rows))
  var client = connect()
  client.check("STATUS", "OK load={other_watts + 7} collectors=10000 ")
  server.stop()
}
