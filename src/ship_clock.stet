// The ship's clock, which can run faster than real time so that a long transfer needn't be sat out.

pub type Speed = Int where 1 <= it <= 3_600

pub data ShipClock { started: MonotonicTime, speed: Speed }

// The ship's whole seconds since the server started.
pub fn ShipClock.now(self) -> Size { ((Clock.monotonic() - @started) * @speed).seconds() }
