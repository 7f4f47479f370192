// Every collector connects at once, as they do after a restart. A shutdown script that comes just
// behind them still has to be answered promptly. A scene can't show this, since work takes no time
// there.
import ./built_server { connect, largest_batteries }

const collectors = 10_000
const max_wait = 3s

fn main() {
  server = built_server.start(largest_batteries)
  now = Clock.now()
  var clients = List.filled_by(collectors, i => {
    client = connect()
    client.socket.add("SAMPLE pdu-{i} {now} 100\n")
    client
  })

  started = Clock.monotonic()
  var script = connect()
  script.check_start("RUNTIME", "OK seconds=")
  waited = Clock.monotonic() - started
  if waited > max_wait { panic("the script waited {waited}") }

  for edit client in clients { client.check_reply("OK") }

  script.check_start("STATUS", "OK load=1000000 collectors=10000 ")
  server.stop()
}
