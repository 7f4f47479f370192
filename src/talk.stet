// Handles one connection: it reads each request, passes it to the model, and sends the reply.
import error
import net
import tasks
import server/listener
import server/state_machine
import ./model { Command, Oracle }
import ./protocol { format_error }
import ./refusal { Refusal }

const max_line_size = 256

// A shutdown script is better off with an error than with waiting for a stalled disk.
const max_model_wait = 5s

pub const options: listener.Options = listener.Options {
  idle_timeout: 10m,
  read_timeout: 30s,
  shutdown_timeout: 8s,
  files_per_connection: 0,
  limits: tasks.Limits { cpu: :per_slice(10s), memory: 2 << 20 },
}

pub fn handle_connection(edit connection: listener.Connection) {
  loop {
    connection.mark_idle()
    line = connection.read_line(max_line_size)
    match protocol.parse(line, Clock.now()) {
      :command(command) => connection.send(execute(command))
      :bad_argument => connection.send(format_error("bad_argument"))
      :unknown => return connection.send(format_error("unknown_request"))
    }
  }
}

fn execute(command: Command) -> Text {
  answer = tasks.limit_waits(max_model_wait, () => state_machine.execute(Oracle, command)) catch e {
    return match e {
      Refusal(refusal) => format_error(refusal.name)
      error.Error(_) => format_error("unavailable")
    }
  }

  protocol.format_answer(answer)
}

// The listener calls this whenever a connection ends, unless handle_connection returned normally.
pub fn send_goodbye(socket: net.Conn, reason: listener.EndReason) {
  match reason {
    :full => _ = Net.write(socket, format_error("busy"))
    :too_long => _ = Net.write(socket, format_error("too_long"))
    :draining | :idle | :stopped(_) | :closed | :aborted => {}
  }
}
