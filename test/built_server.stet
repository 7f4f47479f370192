// Starts the built server and talks to it, for the scripts in this folder.
import exec
import net
import streams

pub const staff_token = "0123456789abcdef0123"

pub type Client { pub socket: net.Conn, lines: streams.LineReader }

pub fn connect(port: net.Port) -> Client {
  Client { socket: net.connect("127.0.0.1", port), lines: streams.LineReader.new(256) }
}

pub fn sign_in(port: net.Port) -> Client {
  var client = connect(port)
  client.check("STAFF {staff_token}", "OK")
  client
}

pub fn Client.reply(edit self) -> Text {
  if not @socket.next_line(edit @lines) { panic("the server closed the connection") }
  @lines.line().utf8_lossy()
}

pub fn Client.check_reply(edit self, expected: Str) {
  reply = @reply()
  if reply != expected { panic("expected {expected}, but got {reply}") }
}

pub fn Client.check(edit self, request: Str, expected_start: Str) {
  @socket.add("{request}\n")
  reply = @reply()
  if not reply.starts_with(expected_start) { panic("{request} got {reply}") }
}

// It has the largest batteries, which don't age, and keeps its data in the folder data.
pub fn start(port: net.Port) -> exec.Child {
  start_with(port, "--nameplate-wh 100000000 --rated-watts 100000000000")
}

pub fn command(arguments: Str) -> exec.Command {
  program = Env.get("PROGRAM") else panic("PROGRAM isn't set")
  exec.any_program(program, arguments.words().map(word => copy word))
}

pub fn start_with(port: net.Port, figures: Str) -> exec.Child {
  battery = "{figures} --installed 2020-01-01"
  arguments = "--listen 127.0.0.1:{port} {battery} --yearly-fade 0"
  staff = exec.EnvVar { name: "STAFF_TOKENS", value: "ann:0123456789abcdef0123" }
  :started(server) = exec.start(command(arguments), exec.Start {
    output: :pipe,
    error: :inherit,
    settings: [staff],
  }) else panic("the server didn't start")

  if Exec.stream(server, :output)?.next() is none { panic("the server didn't start") }
  server
}
