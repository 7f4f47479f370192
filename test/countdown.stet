// Checks by the real clock that the built server counts down from ten hours.
import ./built_server { Client, connect }

// There were ten hours left at some time between these.
pub type Countdown { earliest: MonotonicTime, latest: MonotonicTime }

// Sends the request from which the ten hours count.
pub fn start(edit client: Client, request: Str, expected: Str) -> Countdown {
  earliest = Clock.monotonic()
  client.check(request, expected)
  Countdown { earliest, latest: Clock.monotonic() }
}

// The reply has to give the seconds that are left, and then this ending.
pub fn Countdown.check(self, request: Str, ending: Str) {
  var client = connect()
  least_passed = Clock.monotonic() - @latest
  reply = client.ask(request)
  most_passed = Clock.monotonic() - @earliest
  (figure, rest) = reply.trim_prefix("OK seconds=").cut(' ')
  is_right = figure.to_int() is some(seconds)
    and (10h - most_passed).seconds() <= seconds <= (10h - least_passed).seconds()
    and rest == ending
  if not is_right { panic("after {least_passed}, {request} got {reply}") }
}
