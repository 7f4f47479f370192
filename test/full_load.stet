// Runs the built server at its largest size: every collector at its highest load, in bursts over
// many real sockets. It then kills the server, and checks that nothing confirmed was lost.
import ./built_server { Client, connect, largest_batteries }

const connections = 200
const collectors_per_connection = 50
const rounds = 10

fn stream_samples(now: Moment) {
  var clients = List.filled_by(connections, _ => connect())
  for round in 0..rounds {
    for i, client in clients {
      lines = List.filled_by(
        collectors_per_connection,
        j => "SAMPLE pdu-{i}-{j} {now + 1ms * round} 10000000\n",
      )
      client.socket.add(lines.join(""))
    }

    for edit client in clients {
      for _ in 0..collectors_per_connection { client.check_reply("OK") }
    }
  }
}

fn check_answers(edit client: Client) {
  client.check_start("RUNTIME", "OK seconds=3 load=100000000000 fitted_load=100000000000 ")
  client.check("RUNTIME 0", "OK seconds=360000000000 load=0")
  client.check("RUNTIME 100000000000", "OK seconds=3 load=100000000000")
  client.check_start("STATUS", "OK load=100000000000 collectors=10000 ")
}

fn main() {
  now = Clock.now()
  var server = built_server.start(largest_batteries)
  stream_samples(now)
  var client = connect()
  client.check("SAMPLE one-more {now} 1", "ERR too_many_collectors")
  check_answers(edit client)

  server.kill_and_restart()
  client = connect()
  check_answers(edit client)
  client.check("SAMPLE pdu-0-0 {now} 1", "OK ignored")
  client.check_start("HISTORY 0000-01-01T00:00:00Z 9999-12-31T23:59:59Z", "OK rows=")
  server.stop(grace: 10s)
}
