// Keeps one call's work to its deadline, and says when to report progress.
import tasks
import ./lane

pub data Pace {
  slice_work: Int = 2_000_000,  // about 10 ms
  report_every: Duration = 250ms,
}

pub type Timer {
  pub readonly pace: Pace,
  started: MonotonicTime,
  allowed: Duration,
  player_count: Size,
  turns_taken: Size = 0,  // on the helper threads
  is_in_inquiry: Bool = false,
  last_report: Duration = 0s,
}

pub type Interruption = overloaded | canceled

pub fn Timer.new(
  started: MonotonicTime,
  allowed: Duration,
  player_count: Size,
  pace: Pace = Pace {},
) -> Timer {
  Timer { pace, started, allowed, player_count }
}

pub fn Timer.elapsed(self) -> Duration { Clock.monotonic() - @started }

pub fn Timer.left(self) -> Duration { @allowed - @elapsed() }

// Returns true at most once in each `report_every`.
pub fn Timer.take_report_turn(edit self) -> Bool {
  now = @elapsed()
  if now - @last_report < @pace.report_every { return false }
  @last_report = now
  true
}

pub fn Timer.begin_inquiry(edit self) { @is_in_inquiry = true }

// Runs `work`. Returns none if the deadline comes first, and for no other reason.
pub fn Timer.compute<R: Copy + Owned>(edit self, work: pure fn() -> R) -> R? fails Interruption {
  left = @left()
  if left <= 0s { return none }
  chosen = if @is_in_inquiry {
    lane.for_inquiry(@player_count, @turns_taken)
  } else {
    lane.for_search(@player_count, @turns_taken)
  }

  if chosen is not :in_place { @turns_taken += 1 }
  done = tasks.limit_waits(left, () => chosen.compute(work))
  if done is not none or @left() <= 0s { return done }
  fail if tasks.is_canceled() { Interruption.canceled } else { Interruption.overloaded }
}
