// Keeps one call's time.

pub type Deadline { started: MonotonicTime, allowed: Duration }

pub fn Deadline.new(started: MonotonicTime, allowed: Duration) -> Deadline {
  Deadline { started, allowed }
}

pub fn Deadline.elapsed(self) -> Duration { Clock.monotonic() - @started }

pub fn Deadline.left(self) -> Duration { @allowed - @elapsed() }

// Spaces out a call's progress reports. Its times count from the start of the call.
pub type ReportTimer { pub readonly interval: Duration, last_report: Duration = 0s }

pub fn ReportTimer.new(interval: Duration) -> ReportTimer { ReportTimer { interval } }

// Returns true at most once in each interval.
pub fn ReportTimer.take_turn(edit self, now: Duration) -> Bool {
  if now - @last_report < @interval { return false }
  @last_report = now
  true
}
