// Floods the built server from many connections, while shutdown scripts and staff time their
// replies. A scene can't show this, since work takes no time there.
import error
import tasks
import ./built_server { Client, Server, connect, long_name, sign_in }

// Each has its own connection, and is sent again a second after its reply.
const timed_requests: List<Text> = List.filled(10, "RUNTIME") + ["STATUS", "CHARGE 100"]
const max_wait = 2s

// Starts the server in an outage, with batteries for 10,000 collectors of 100 W.
pub fn start_in_outage() -> Server {
  server = built_server.start("--nameplate-wh 10000000 --rated-watts 1000000")
  var staff = sign_in()
  staff.check("SAMPLE {long_name(0)} {Clock.now() - 1h} 100", "OK")
  staff.check("MAINS lost", "OK")
  server
}

// Every collector sends a sample of 100 W for each of the seconds before `end`, and gets OK for it.
pub fn send_backlogs(seconds: Size, end: Moment) {
  times = List.filled_by(seconds, i => "{end - 1s * (seconds - i)}")
  run(
    10_000,
    i => times.map(taken => "SAMPLE {long_name(i)} {taken} 100\n").join(""),
    replies: seconds,
    client => client.check_reply("OK"),
  )
}

pub fn check_rows(edit client: Client, rows: Size) {
  client.check_reply("OK rows={rows}")
  for _ in 0..rows { _ = client.reply() }
}

// Each client sends its requests without waiting. They then read a reply each, round after round,
// since the server cuts off one that reads nothing for a minute.
pub fn run(
  size: Size,
  requests: fn(Int) -> Text,
  replies: Size,
  check_reply: fn(edit Client) fails error.Error,
) {
  var clients = List.filled_by(size, _ => connect())
  tasks.cancel_when(
    () => {
      for i, client in clients { client.socket.add(requests(i)) }

      for _ in 0..replies {
        for edit client in clients { check_reply(edit client) }
      }
    },
    () => keep_asking(),
  )
}

fn keep_asking() {
  tasks.each_index(timed_requests.size, i => {
    var client = sign_in()
    var pause = 1s * i / timed_requests.size
    while tasks.sleep(pause) is :woke {
      check_promptly(edit client, timed_requests[i])
      pause = 1s
    }
  }) catch e {
    if not tasks.is_canceled() { panic("{e}") }
  }
}

// It waits for its reply even if the flood ends meanwhile.
fn check_promptly(edit client: Client, request: Str) {
  tasks.uncanceled(max_wait, () => client.check_start(request, "OK ")) catch e {
    panic("{request} wasn't answered within {max_wait}: {e}")
  }
}
