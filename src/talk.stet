// Handles one connection: it reads each request, passes it to the model, and sends the reply.
import net
import tasks
import server/auth_throttle
import server/config
import server/listener
import server/state_machine
import ./clock { Stamp, SteadyClock }
import ./model { Event, Oracle, Query }
import ./protocol { format_error }

const max_line_size = 256
const max_batch_size = 256

// A shutdown script is better off with an error than with waiting for a slow disk. A command that
// the model has already received does wait, so that its sender learns whether it was saved.
const max_model_wait = 5s

// The longest list of collectors is 1.2 MB of text. This also has room for its rows, and for the
// copies that are made as it's built and sent.
const max_list_memory = 6 << 20

pub const options: listener.Options = listener.Options {
  idle_timeout: 10m,
  read_timeout: 30s,
  shutdown_timeout: 8s,
  files_per_connection: 0,
  limits: tasks.Limits { cpu: :per_slice(10s), memory: (2 << 20) + max_list_memory },

  // The line for new callers moves slowly when every collector reconnects at once, and a shutdown
  // script would be at the back of it. The model already takes the work one call at a time.
  queues_new_callers: false,
}

type Call = state_machine.Call<Event, Query>

pub fn handle_connection(
  edit connection: listener.Connection,
  staff_tokens: config.Tokens,
  steady_clock: SteadyClock,
) {
  var staff_member: Text? = none
  loop {
    connection.mark_idle()
    line = connection.read_line(max_line_size)

    // Nothing waits between this and the call, so the model gets its calls in order of time.
    now = steady_clock.now()
    match protocol.parse(line, now) {
      :command(command) => {
        calls =
          [Call.execute(Event { command, at: now })] + take_waiting_commands(edit connection, now)
        connection.send(call_model(calls))
      }
      :staff_command(command) => {
        connection.send(execute_for(staff_member, Event { command, at: now }, line))
      }
      :sign_in(token) => {
        :valid(name) = auth_throttle.verify_token_text(connection.socket, token, staff_tokens)
          else return connection.send(format_error("denied"))
        staff_member = name
        connection.send("OK\n")
      }
      :query(query) => {
        if query is :collectors(_) { connection.reserve_memory(max_list_memory) }
        connection.send(call_model([:look_up(query)]))
      }
      :bad_argument => connection.send(format_error("bad_argument"))
      :unknown => return connection.send(format_error("unknown_request"))
    }

    // `send` holds a reply back if another request has arrived, and that one may wait for the disk.
    connection.flush()
  }
}

// Staff's commands can lengthen the runtime, so each is logged with who sent it.
fn execute_for(staff_member: Text?, event: Event, line: [u8]) -> Text {
  name = staff_member else return format_error("denied")
  reply = call_model([:execute(event)])
  Log.line("{name} sent {line.utf8_lossy()} and got {reply.trim_end()}")
  reply
}

// Consumes the commands that have already arrived, up to the first line that's anything else. They
// then share one wait for the disk, so that a collector with a backlog soon catches up.
fn take_waiting_commands(edit connection: listener.Connection, now: Stamp) -> List<Call> {
  var calls = List<Call>()
  while calls.size < max_batch_size {
    size = connection.buffered().find('\n') else break
    if size > max_line_size { break }
    :command(command) = protocol.parse(connection.buffered()[..size], now) else break
    calls.push(:execute(Event { command, at: now }))
    connection.skip(size + 1)
  }

  calls
}

// Returns the replies to the calls, in order.
fn call_model(take calls: List<Call>) -> Text {
  replies = tasks.limit_waits(max_model_wait, () => state_machine.call_all(Oracle, calls))
  lines = replies.map(reply => match reply {
    :answered(answer) => protocol.format_answer(answer)
    :looked_up(report) => protocol.format_report(report)
    :refused(:unchanged) => protocol.format_answer(:done)
    :refused(refusal) => format_error(refusal.name)
    :failed(_) => format_error("unavailable")
  })

  lines.join("")
}

// The listener calls this whenever a connection ends, unless handle_connection returned normally.
pub fn send_goodbye(socket: net.Conn, reason: listener.EndReason) {
  match reason {
    :full => _ = Net.write(socket, format_error("busy"))
    :too_long => _ = Net.write(socket, format_error("too_long"))
    :draining | :idle | :stopped(_) | :closed | :aborted => {}
  }
}
