// Starts the built server and talks to it, for the scripts in this folder.
import exec
import net
import settings
import streams
import tasks

const staff_token: Literal = "0123456789abcdef0123"

pub const largest_batteries = "--nameplate-wh 100000000 --rated-watts 100000000000"
pub const ten_kwh = "--nameplate-wh 10000 --rated-watts 1000"

pub fn port() -> net.Port { settings.port("PORT") else panic("PORT isn't set") }

// Returns a name of the greatest length. Up to 9,999, a higher number's name sorts later.
pub fn long_name(number: Int) -> Text { number.zero_pad(4).pad_start(64, 'x') }

// ## Clients

pub type Client { pub socket: net.Conn, lines: streams.LineReader }

pub fn connect() -> Client {
  Client { socket: net.connect("127.0.0.1", port()), lines: streams.LineReader.new(256) }
}

pub fn sign_in() -> Client {
  var client = connect()
  client.check("STAFF {staff_token}", "OK")
  client
}

pub fn Client.reply(edit self) -> Text {
  if not @socket.next_line(edit @lines) { panic("the server closed the connection") }
  @lines.line().utf8_lossy()
}

pub fn Client.ask(edit self, request: Str) -> Text {
  @socket.add("{request}\n")
  @reply()
}

// A check wants the whole reply, unless its name ends in `start`.
pub fn Client.check(edit self, request: Str, expected: Str) {
  reply = @ask(request)
  if reply != expected { panic("{request} got {reply}") }
}

pub fn Client.check_start(edit self, request: Str, expected_start: Str) {
  reply = @ask(request)
  if not reply.starts_with(expected_start) { panic("{request} got {reply}") }
}

pub fn Client.check_reply(edit self, expected: Str) {
  reply = @reply()
  if reply != expected { panic("expected {expected}, but got {reply}") }
}

// ## The server

pub type Server { process: exec.Child, figures: Text }

// Its batteries have these figures and don't age, and it keeps its data in the folder data.
pub fn start(figures: Str) -> Server { Server { process: launch(figures), figures } }

pub fn Server.stop(self, grace: Duration = 30s) {
  if exec.stop(@process, :term, grace) is not :exited(0) { panic("it didn't stop cleanly") }
}

pub fn Server.kill_and_restart(edit self, down: Duration = 0s) {
  _ = exec.stop(@process, :kill, 10s)
  _ = tasks.sleep(down)
  @process = launch(@figures)
}

// Checks the server as it is. It's checked again after a kill, when it has run its log again, and
// after a clean stop, when it has read a snapshot that it wrote itself.
pub fn Server.check_through_restarts<E>(edit self, check: fn() fails E) {
  check()
  @kill_and_restart()
  check()
  @stop()
  @process = launch(@figures)
  check()
}

pub fn command(arguments: Str) -> exec.Command {
  program = Env.get("PROGRAM") else panic("PROGRAM isn't set")
  exec.any_program(program, arguments.words().map(word => copy word))
}

fn launch(figures: Str) -> exec.Child {
  arguments = "--listen 127.0.0.1:{port()} {figures} --installed 2020-01-01 --yearly-fade 0"
  staff = exec.EnvVar { name: "STAFF_TOKENS", value: "ann:{staff_token}" }
  :started(process) = exec.start(command(arguments), exec.Start {
    output: :pipe,
    error: :inherit,
    settings: [staff],
  }) else panic("the server didn't start")

  if Exec.stream(process, :output)?.next() is none { panic("the server didn't start") }
  process
}
