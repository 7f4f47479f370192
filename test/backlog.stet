// In an outage, every collector sends a minute's backlog, and then 2,000 dashboards ask for the
// list. All of them are served, and scripts and staff are answered promptly throughout.
import ./built_server { connect }
import ./flood

fn main() {
  server = flood.start_in_outage()
  flood.send_backlogs(60, end: Clock.now())
  var client = connect()
  status = client.ask("STATUS")
  if not (status.starts_with("OK load=1000000 collectors=10000 ")
      and status.contains(" ignored=0 ")) {
    panic("STATUS got {status}")
  }

  flood.run(
    2000,
    _ => "COLLECTORS\n",
    replies: 1,
    dashboard => flood.check_rows(edit dashboard, 10_000),
  )
  server.stop()
}
