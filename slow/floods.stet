// Floods the built server with each kind of request that needs no token, in an outage and with the
// longest lists. Each has to get its usual reply, while scripts and staff are answered promptly.
//
// It takes about seven minutes. AGENTS.md says how to run it.
import /test/built_server { Client, long_name, sign_in }
import /test/flood
import /test/saved_history

// This many `clients` each send the line that many `times`.
data Flood { line: Text, reply_start: Text, clients: Size = 10_000, times: Size = 3 }

fn floods(now: Moment) -> List<Flood> {
  [
    Flood { line: "SAMPLE {long_name(0)} {now - 1h} 5", reply_start: "OK ignored", times: 100 },
    Flood { line: "SAMPLE {long_name(0)} {now + 1h} 5", reply_start: "ERR future", times: 100 },
    Flood { line: "SAMPLE one-more {now} 5", reply_start: "ERR too_many_collectors", times: 100 },
    Flood { line: "SAMPLE a {now} 1.5", reply_start: "ERR bad_argument", times: 100 },
    Flood { line: "CHARGE 5", reply_start: "ERR denied", times: 100 },
    Flood { line: "RUNTIME", reply_start: "OK seconds=" },
    Flood { line: "RUNTIME 2000000", reply_start: "OK seconds=" },
    Flood { line: "STATUS", reply_start: "OK load=" },
    Flood { line: "OUTAGES", reply_start: "OK rows=1000" },
    Flood { line: "HISTORY 2000-01-01T00:00:00Z {now}", reply_start: "OK rows=1000 next=" },
    Flood { line: "COLLECTORS", reply_start: "OK rows=10000", clients: 2000, times: 2 },
  ]
}

// Checks how the reply starts, and reads any rows.
fn check_reply_start(edit client: Client, start: Str) {
  reply = client.reply()
  if not reply.starts_with(start) { panic("expected {start}, but got {reply}") }
  rows = reply.strip_prefix("OK rows=")?.cut(' ').0.to_int() else 0
  for _ in 0..rows { _ = client.reply() }
}

fn fill_record_of_outages() {
  var staff = sign_in()
  for _ in 0..1000 {
    staff.check("MAINS back", "OK")
    staff.check("MAINS lost", "OK")
  }
}

fn main() {
  saved_history.save_400_days(first: Clock.now().round_down(15m) - 24h * 401)
  server = flood.start_in_outage()
  fill_record_of_outages()

  Console.print("a quarter of an hour's samples")
  flood.send_backlogs(900, end: Clock.now())
  for each in floods(Clock.now()) {
    Console.print(each.line)
    flood.run(
      each.clients,
      _ => "{each.line}\n".repeat(each.times),
      replies: each.times,
      client => check_reply_start(edit client, each.reply_start),
    )
  }

  server.stop()
}
