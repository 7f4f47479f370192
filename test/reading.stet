// Gives the built server every reading that there is, and kills it. The longest outage that can be
// reported is then drawn only from the last of them, by the real clock.
import ./built_server { Client, sign_in, ten_kwh }

// The reading was taken between these times, and left ten hours.
fn check_drawn_since(edit client: Client, earliest: MonotonicTime, latest: MonotonicTime) {
  least_passed = Clock.monotonic() - latest
  client.socket.add("RUNTIME 1000\n")
  reply = client.reply()
  most_passed = Clock.monotonic() - earliest
  is_right = reply.trim_prefix("OK seconds=").trim_suffix(" load=1000").to_int() is some(seconds)
    and (10h - most_passed).seconds() <= seconds <= (10h - least_passed).seconds()
  if not is_right { panic("after {least_passed}, RUNTIME 1000 got {reply}") }
}

fn give_reading(edit client: Client, percent: Int, expected: Int) {
  client.socket.add("CHARGE {percent}\n")
  client.check_reply("OK charge={expected}")
}

fn main() {
  var server = built_server.start(ten_kwh)
  var client = sign_in()
  client.check("SAMPLE a {Clock.now()} 1000", "OK")
  for percent in 0..100 { give_reading(edit client, percent, expected: percent) }

  earliest = Clock.monotonic()
  give_reading(edit client, 100, expected: 100)
  latest = Clock.monotonic()

  server.kill_and_restart(down: 2s)
  client = sign_in()
  client.check("MAINS lost 10000000", "OK")
  check_drawn_since(edit client, earliest, latest)

  give_reading(edit client, 100, expected: 99)
  give_reading(edit client, 25, expected: 25)
  server.kill_and_restart()
  client = sign_in()
  give_reading(edit client, 100, expected: 24)
  server.stop()
}
