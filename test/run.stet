// Runs the built server at its largest size: every collector at its highest load, in bursts over
// many real sockets. It then kills the server, and checks that nothing confirmed was lost.
import exec
import net
import settings
import ./built_server { Client, connect }

const connections = 200
const collectors_per_connection = 50
const rounds = 10

fn stream_samples(port: net.Port, now: Moment) {
  var clients = List.filled_by(connections, _ => connect(port))
  for round in 0..rounds {
    for i, client in clients {
      lines = List.filled_by(
        collectors_per_connection,
        j => "SAMPLE pdu-{i}-{j} {now + 1ms * round} 10000000\n",
      )
      client.socket.add(lines.join(""))
    }

    for edit client in clients {
      for _ in 0..collectors_per_connection {
        if client.reply() != "OK" { panic("a sample wasn't accepted") }
      }
    }
  }
}

fn check_answers(edit client: Client) {
  client.check("RUNTIME", "OK seconds=3 load=100000000000 fitted_load=100000000000 ")
  client.check("RUNTIME 0", "OK seconds=360000000000 load=0")
  client.check("RUNTIME 100000000000", "OK seconds=3 ")
  client.check("STATUS", "OK load=100000000000 collectors=10000 ")
}

fn main() {
  port = settings.port("PORT") else panic("PORT isn't set")
  now = Clock.now()
  first_server = built_server.start(port)
  stream_samples(port, now)
  var client = connect(port)
  client.check("SAMPLE one-more {now} 1", "ERR too_many_collectors")
  check_answers(edit client)
  _ = exec.stop(first_server, :kill, 10s)

  second_server = built_server.start(port)
  client = connect(port)
  check_answers(edit client)
  client.check("SAMPLE pdu-0-0 {now} 1", "OK ignored")
  client.check("HISTORY 0000-01-01T00:00:00Z 9999-12-31T23:59:59Z", "OK rows=")
  if exec.stop(second_server, :term, 10s) is not :exited(0) { panic("it didn't stop cleanly") }
}
