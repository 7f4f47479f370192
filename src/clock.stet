// The time by which the charge is followed. The server's clock can be set back, which mustn't undo
// a draw or stop the countdown, so the charge goes by a steady time that only runs forward.
import bytes { Bytes }

// One instant, in steady time and by the server's clock. The two agree until the clock is set.
pub data Stamp is Bytes { steady: Moment, wall: Moment }

pub fn Stamp.earlier_by(self, length: Duration) -> Stamp {
  Stamp { steady: @steady - length, wall: @wall - length }
}

// It was `origin` when the monotonic clock read `started`.
pub data SteadyClock { origin: Moment, started: MonotonicTime }

pub fn SteadyClock.now(self) -> Stamp {
  Stamp { steady: @origin + (Clock.monotonic() - @started), wall: Clock.now() }
}
