// Gives the built server every reading that there is, and kills it. The longest outage that can be
// reported is then drawn only from the last of them, by the real clock.
import ./built_server { sign_in, ten_kwh }
import ./countdown

fn main() {
  var server = built_server.start(ten_kwh)
  var client = sign_in()
  client.check("SAMPLE a {Clock.now()} 1000", "OK")
  for percent in 0..100 { client.check("CHARGE {percent}", "OK charge={percent}") }

  ten_hours = countdown.start(edit client, "CHARGE 100", "OK charge=100")
  server.kill_and_restart(down: 2s)
  client = sign_in()
  client.check("MAINS lost 10000000", "OK")
  ten_hours.check("RUNTIME 1000", "load=1000")

  client.check("CHARGE 100", "OK charge=99")
  client.check("CHARGE 25", "OK charge=25")
  server.kill_and_restart()
  client = sign_in()
  client.check("CHARGE 100", "OK charge=24")
  server.stop()
}
