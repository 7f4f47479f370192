// Handles one connection: it reads each request, passes it to the model, and sends the reply.
import net
import tasks
import server/auth_throttle
import server/config
import server/listener
import server/state_machine
import ./clock { SteadyClock }
import ./model { Command, Event, Lookup, Oracle, Query }
import ./protocol { format_error }
import ./turns { Lane }

const max_line_size = 256
const max_batch_size = 256

// A shutdown script is better off with an error than with waiting for a slow disk. A command that
// the model has already received does wait, so that its sender learns whether it was saved.
const max_model_wait = 5s

// The longest list of collectors is 1.2 MB of text. This also has room for its rows, and for the
// copies that are made as it's built and sent.
const max_list_memory = 6 << 20

pub const options: listener.Options = listener.Options {
  idle_timeout: 10m,
  read_timeout: 30s,
  shutdown_timeout: 8s,
  files_per_connection: 0,
  limits: tasks.Limits { cpu: :per_slice(10s), memory: (2 << 20) + max_list_memory },

  // The line for new callers moves slowly when every collector reconnects at once, and a shutdown
  // script would be at the back of it. Their requests take turns anyway (src/turns.stet).
  queues_new_callers: false,
}

type Call = state_machine.Call<Event, Lookup>

pub fn handle_connection(
  edit connection: listener.Connection,
  staff_tokens: config.Tokens,
  steady_clock: SteadyClock,
) {
  var staff_member: Text? = none
  loop {
    connection.mark_idle()
    line = connection.read_line(max_line_size)

    arrived = Clock.now()
    reply = match protocol.parse(line, arrived) {
      :command(command) => execute_batch(edit connection, command, arrived, steady_clock)
      :staff_command(command) => execute_for(staff_member, command, line, steady_clock)
      :sign_in(token) => {
        :valid(name) = auth_throttle.verify_token_text(connection.socket, token, staff_tokens)
          else return connection.send(format_error("denied"))
        staff_member = name
        "OK\n"
      }
      :query(query) => look_up(edit connection, query, steady_clock)
      :bad_argument => refuse("bad_argument")
      :unknown => return connection.send(format_error("unknown_request"))
    }

    // `send` holds a reply back if another request has arrived, and that one may wait for the disk.
    connection.send(reply)
    connection.flush()
  }
}

// Staff's commands can lengthen the runtime, so each is logged with who sent it.
fn execute_for(
  staff_member: Text?,
  command: Command,
  line: [u8],
  steady_clock: SteadyClock,
) -> Text {
  name = staff_member else return refuse("denied")
  reply = in_turn(:staff, 1, () => execute([command], steady_clock))
  Log.line("{name} sent {line.utf8_lossy()} and got {reply.trim_end()}")
  reply
}

// The commands that have already arrived behind the first share its turn and its wait for the disk,
// so that a collector with a backlog soon catches up. They aren't parsed until then, since 10,000
// backlogs would take seconds.
fn execute_batch(
  edit connection: listener.Connection,
  first: Command,
  arrived: Moment,
  steady_clock: SteadyClock,
) -> Text {
  waiting_lines = min(connection.buffered().count(byte => byte == '\n'), max_batch_size)
  in_turn(:samples, 1 + waiting_lines, () => {
    execute([first] + take_waiting_commands(edit connection, arrived), steady_clock)
  })
}

// Consumes the commands that have already arrived, up to the first line that's anything else.
fn take_waiting_commands(edit connection: listener.Connection, arrived: Moment) -> List<Command> {
  var commands = List<Command>()
  while commands.size < max_batch_size {
    size = connection.buffered().find('\n') else break
    if size > max_line_size { break }
    :command(command) = protocol.parse(connection.buffered()[..size], arrived) else break
    commands.push(command)
    connection.skip(size + 1)
  }

  commands
}

// A query is answered for the time at which it gets its turn.
fn look_up(edit connection: listener.Connection, query: Query, steady_clock: SteadyClock) -> Text {
  lane: Lane = match query {
    :collectors | :history(_, _) | :outages => :lists
    :runtime | :runtime_at(_) | :status => :figures
  }

  in_turn(lane, 1, () => {
    if query is :collectors { connection.reserve_memory(max_list_memory) }
    call_model([:look_up(:query(query, steady_clock.now()))])
  })
}

// This needs no wait, so it makes one, or a backlog of such lines wouldn't give way to other
// clients.
fn refuse(word: Str) -> Text {
  in_turn(:errors, 1, () => {
    _ = tasks.sleep(0s)
    format_error(word)
  })
}

// The reply is sent after the turn, so a client that's slow to read holds up nobody else.
fn in_turn<E>(lane: Lane, calls: Size, make_reply: fn() -> Text fails E) -> Text fails E {
  turns.take_turn(lane, calls, make_reply) else format_error("unavailable")
}

fn execute(commands: [Command], steady_clock: SteadyClock) -> Text {
  at = steady_clock.now()
  call_model(commands.map(command => Call.execute(Event { command, at })))
}

// Returns the replies to the calls, in order. Don't wait between reading their time and this, since
// the model has to get its calls in order of time.
fn call_model(take calls: List<Call>) -> Text {
  replies = tasks.limit_waits(max_model_wait, () => state_machine.call_all(Oracle, calls))
  lines = replies.map(reply => match reply {
    :answered(answer) => protocol.format_answer(answer)
    :looked_up(:report(report)) => protocol.format_report(report)
    :looked_up(:steady_time(_)) => panic("each lookup has its own kind of finding")
    :refused(:unchanged) => protocol.format_answer(:done)
    :refused(refusal) => format_error(refusal.name)
    :failed(_) => format_error("unavailable")
  })

  lines.join("")
}

// The listener calls this whenever a connection ends, unless handle_connection returned normally.
pub fn send_goodbye(socket: net.Conn, reason: listener.EndReason) {
  match reason {
    :full => _ = Net.write(socket, format_error("busy"))
    :too_long => _ = Net.write(socket, format_error("too_long"))
    :draining | :idle | :stopped(_) | :closed | :aborted => {}
  }
}
