// Starts the built server with mistyped figures where it can't listen, which has to change no later
// answer. A scene can't show this, since it won't run main on a port that's taken.
import exec
import io
import net
import ./built_server { connect, ten_kwh }

const wrong_figures: List<Text> = [
  "--nameplate-wh 1000 --rated-watts 1000 --installed 2020-01-01 --yearly-fade 0",
  "--nameplate-wh 10000 --rated-watts 100 --installed 2020-01-01 --yearly-fade 0",
  "--nameplate-wh 10000 --rated-watts 1000 --installed 2007-01-01",
]

// Returns the name and the contents of each file in the data folder.
fn saved_files() -> List<(Text, List<u8>)> {
  if not io.exists("data") { return [] }
  io.list_names("data").map(name => (name, io.read("data/{name}")))
}

fn fail_to_start(address: Str, figures: Str) {
  before = saved_files()
  outcome = exec.run(built_server.command("--listen {address} {figures}"), timeout: 30s)
  if outcome.code() != 1 or not outcome.error.contains("couldn't listen") {
    panic("on {address}, it exited with {outcome.code()}: {outcome.error.utf8_lossy()}")
  }

  if saved_files() != before { panic("on {address}, it changed the data") }
}

// The port is taken, or the host is another machine's, or it's a name. Port 0 stands for any.
fn fail_to_start_in_every_way() {
  port = built_server.port()
  _taken = net.listen("127.0.0.1", port)
  addresses: List<Text> = [
    "127.0.0.1:{port}",
    "192.0.2.1:{port}",
    "192.0.2.1:0",
    "ups.invalid:{port}",
    "ups.invalid:0",
  ]
  for address in addresses {
    for figures in wrong_figures { fail_to_start(address, figures) }
  }
}

fn main() {
  fail_to_start_in_every_way()
  var server = built_server.start(ten_kwh)
  var client = connect()
  client.check(
    "STATUS",
    "OK load=0 collectors=0 silent=0 ignored=0 capacity_wh=10000 nameplate_wh=10000",
  )
  client.check("SAMPLE a {Clock.now()} 1000", "OK")
  server.stop()

  fail_to_start_in_every_way()
  server = built_server.start(ten_kwh)
  client = connect()
  client.check(
    "STATUS",
    "OK load=1000 collectors=1 silent=0 ignored=0 capacity_wh=10000 nameplate_wh=10000",
  )
  client.check("RUNTIME", "OK seconds=36000 load=1000 fitted_load=1000 silent=0")
  server.stop()
}
