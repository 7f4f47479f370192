// The time by which the charge is followed. The server's clock can be set back, which mustn't undo
// a draw or stop the countdown, so the charge goes by a steady time that only runs forward.
import bytes { Bytes }

// One instant, in steady time and by the server's clock. The two agree until the clock is set.
pub data Stamp is Bytes { steady: Moment, wall: Moment }
