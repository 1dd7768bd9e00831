// Keeps one call's work to its deadline, and says when to report progress.
import cores
import tasks

pub data Pace {
  slice_work: Int = 2_000_000,  // about 10 ms
  report_every: Duration = 250ms,
  uses_helpers: Bool = true,  // whether work runs on a helper thread, so that other calls go on
}

pub type Timer {
  pub readonly pace: Pace,
  started: MonotonicTime,
  allowed: Duration,
  last_report: Duration = 0s,
}

pub type Interruption = overloaded | canceled

pub fn Timer.new(started: MonotonicTime, allowed: Duration, pace: Pace = Pace {}) -> Timer {
  Timer { pace, started, allowed }
}

pub fn Timer.elapsed(self) -> Duration { Clock.monotonic() - @started }

pub fn Timer.left(self) -> Duration { @allowed - @elapsed() }

// Returns true at most once in each `report_every`.
pub fn Timer.take_report_turn(edit self) -> Bool {
  now = @elapsed()
  if now - @last_report < @pace.report_every { return false }
  @last_report = now
  true
}

// Runs `work`. Returns none if the deadline comes first, and for no other reason.
pub fn Timer.compute<R: Copy + Owned>(self, work: pure fn() -> R) -> R? fails Interruption {
  left = @left()
  if left <= 0s { return none }
  if not @pace.uses_helpers { return work() }
  done = tasks.limit_waits(left, () => cores.compute(work))
  if done is not none or @left() <= 0s { return done }
  fail if tasks.is_canceled() { Interruption.canceled } else { Interruption.overloaded }
}
