// Scripted collectors stream samples while dashboards poll, all at once over simulated sockets.
import fake_net
import system { FakeDisk }
import test_peers { Client, Step, send, with_peers }
import ./fixtures { ten_kwh }
import ./model { Model, Settings }

with fake_net, Fs, Disk, FileInfo, FileControl = FakeDisk.new()

const server_port = 7000

fn run_server() {
  steady_clock = SteadyClock { origin: Clock.now(), started: Clock.monotonic() }
  with Oracle = state_machine.new() {
    state_machine.run(
      Oracle,
      "data",
      () => Model.new(Settings { datasheet: ten_kwh, tolerance: 100 }),
      execute: Model.handle,
      look_up: Model.find,
      serve: () => {
        expect listener.serve(
          "127.0.0.1",
          server_port,
          options,
          _ => {},
          connection => handle_connection(edit connection, config.empty_tokens(), steady_clock),
          send_goodbye,
        )
      },
    )
  }
}

fn dial(after_ms: Int) -> Step { Step { after_ms, action: :dial(server_port) } }

// It sends a load each second, and each line arrives in two pieces.
fn collector(name: Str, loads: [Int]) -> Client {
  var steps: List<Step> = [dial(100)]
  for i, load in loads {
    steps.push(send(990, "SAMPLE {name} {Clock.now() + 1s * i}"))
    steps.push(send(10, " {load}\n"))
  }

  Client { name, steps }
}

// It asks once a second, starting after the collectors' first samples.
fn dashboard(name: Str, offset_ms: Int, queries: Size) -> Client {
  Client { name, steps: [dial(offset_ms)] + List.filled(queries, send(1000, "RUNTIME\n")) }
}

// Returns the runtimes that the dashboards were told, in order of time.
fn runtimes_told(clients: [Client]) -> List<Int> {
  var runtimes = List<Int>()
  outcome = with_peers(
    20s,
    [],
    clients,
    (_, received) => {
      while test_peers.read_line(edit received) is some(line) {
        if line == "OK" { continue }
        (seconds, _) = (line.strip_prefix("OK seconds=") else panic("{line.utf8_lossy()}")).cut(' ')
        runtimes.push(seconds.to_int() else panic("not a number"))
      }

      []
    },
    () => run_server() catch e { panic("{e}") },
  )
  expect outcome.unfinished_steps.is_empty()
  runtimes
}

test "no dashboard sees the runtime rise while two collectors' loads wander" {
  runtimes = runtimes_told([
    collector("east", [500, 460, 540, 450, 550, 500]),
    collector("west", [500, 470, 510, 450, 550, 450]),
    dashboard("lobby", 300, 6),
    dashboard("office", 700, 6),
  ])
  expect runtimes.size == 12 and runtimes.reversed().is_sorted()
  expect runtimes.first() == 36_000 and runtimes.last() == 32_109
}

test "the runtime follows a load that changes" {
  runtimes = runtimes_told([
    collector("east", [1000, 2000, 1900, 500, 450, 1000]),
    dashboard("lobby", 300, 6),
  ])
  expect runtimes == [36_000, 15_669, 15_669, 72_000, 72_000, 36_000]
}

test "a client that stops partway through a line holds nobody up" {
  stuck = Client { name: "stuck", steps: [dial(100), send(0, "SAMPLE stuck 20")] }
  runtimes = runtimes_told([stuck, collector("east", [1000, 2000]), dashboard("lobby", 300, 2)])
  expect runtimes == [36_000, 15_669]
}
