// Limits how much of each kind of work can be with the model at once. The model takes its calls in
// order, so without a limit a shutdown script would be behind every collector's backlog.
import tasks
import server/slots

// Each lane has its own line, so a flood in one delays the others only by the calls that it has
// room for, which are a few hundredths of a second's work. They can share one wait for the disk.
pub table Lane | room: Size {
  samples      | 1024
  lists        | 2
  figures      | 512
  staff        | 16
  errors       | 64
}

// While the core is never idle, new requests are read at only about 8,000 a second, and a script's
// may be behind 10,000 others. So lanes that are backed up all rest at the start of each period.
const backed_up_wait = 50ms
const rest_period = 200ms
const rest_length = 60ms

// Waits for as long as it takes until the lane has room for this many calls, and holds that room
// while `work` runs. Returns none if the task is canceled first, as at a shutdown.
pub fn take_turn<R, E>(lane: Lane, calls: Size, work: fn() -> R fails E) -> R? fails E {
  asked = Clock.monotonic()
  slots.run_when_free_by_size(lane.name, calls, lane.room, forever, () => {
    if Clock.monotonic() - asked > backed_up_wait { sit_out_any_rest() }
    work()
  })
}

// Every task has to agree on when a period starts, and a monotonic time can't be rounded down to
// one, so this goes by the clock that can be set. That only shifts the periods, since a rest comes
// from one reading and is never over `rest_length`. A wait takes two readings, so it's monotonic.
fn sit_out_any_rest() {
  now = Clock.now()
  left = now.round_down(rest_period) + rest_length - now
  if left > 0s { _ = tasks.sleep(left) }
}
