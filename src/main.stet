// Starts the model from its saved data, and serves collectors and clients on one port.
import cli
import error
import net
import system
import server/listener
import server/state_machine
import ./model { Model, Oracle }
import ./talk

// Says how long the backup batteries would carry the load.
data Options is cli.Cli {
  listen: net.Address,  // where collectors and clients connect
  data: cli.File?,      // the folder for saved data (data by default)
}

fn serve(address: net.Address) {
  has_listened = listener.serve(
    address.host,
    address.port,
    talk.options,
    port => Console.line("listening on {address.line_with_port(port)}"),
    connection => talk.handle_connection(edit connection),
    talk.send_goodbye,
  )
  if not has_listened { fail error.other("couldn't listen") }
}

fn main() {
  system.private_file_modes()
  options = cli.read<Options>("oracle")
  folder: Path = options.data?.path() else "data"
  with Oracle = state_machine.new() {
    state_machine.run(
      Oracle,
      folder,
      Model.new,
      execute: Model.execute,
      look_up: Model.look_up,
      serve: () => serve(options.listen),
    )
  }
}
