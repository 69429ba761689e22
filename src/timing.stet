// Reads the clock. A claim about when something is dated names this and not `Clock.monotonic`,
// which the HTTP client also calls for its own timeouts.
pub fn now() -> MonotonicTime { Clock.monotonic() }
