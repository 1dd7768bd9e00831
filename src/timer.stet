// Keeps one call's work to its deadline and its share of memory, and says when to report progress.
import tasks
import ./lane
import ./memory { Reservation }
import ./protocol { Progress }

pub data Pace {
  slice_work: Int = 2_000_000,  // about 10 ms
  report_every: Duration = 250ms,
}

pub unique type Timer {
  pub readonly pace: Pace,
  started: MonotonicTime,
  allowed: Duration,
  player_count: Size,
  turns_taken: Size = 0,  // on the helper threads
  is_in_inquiry: Bool = false,
  last_report: Duration = 0s,
  pub reservation: Reservation? = none,
}

pub type Interruption = overloaded | canceled

pub fn Timer.new(
  started: MonotonicTime,
  allowed: Duration,
  player_count: Size,
  pace: Pace = Pace {},
) -> Timer {
  Timer { pace, started, allowed, player_count }
}

pub fn Timer.elapsed(self) -> Duration { Clock.monotonic() - @started }

pub fn Timer.left(self) -> Duration { @allowed - @elapsed() }

// Returns true at most once in each `report_every`.
pub fn Timer.take_report_turn(edit self) -> Bool {
  now = @elapsed()
  if now - @last_report < @pace.report_every { return false }
  @last_report = now
  true
}

pub fn Timer.begin_inquiry(edit self) { @is_in_inquiry = true }

// Reports `progress` until the call has its share of memory. Returns false if the deadline comes
// first.
pub fn Timer.wait_for_memory<E>(
  edit self,
  progress: Progress,
  report: fn(Progress) fails E,
) -> Bool {
  while @reservation is some(reservation)
      and not reservation.wait_for_room(min(@left(), @pace.report_every)) {
    if @left() <= 0s { return false }
    if tasks.is_canceled() { fail Interruption.canceled }
    if @take_report_turn() { report(Progress { ..progress, elapsed_ms: @elapsed().ms() }) }
  }

  true
}

// Whether another call needs this one's memory more, after the turns that it has had.
pub fn Timer.is_in_the_way(self) -> Bool {
  some(reservation) = @reservation else return false
  reservation.count_turns(@turns_taken)
  reservation.is_in_the_way()
}

// Lends the memory to other calls, and waits as `wait_for_memory` does to have it back.
pub fn Timer.give_way<E>(edit self, progress: Progress, report: fn(Progress) fails E) -> Bool {
  if @reservation is some(reservation) {
    reservation.give_way() catch _ { fail Interruption.overloaded }
  }

  @wait_for_memory(progress, report)
}

// Runs `work`. Returns none if the deadline comes first, and for no other reason.
pub fn Timer.compute<R: Copy + Owned>(edit self, work: pure fn() -> R) -> R? fails Interruption {
  left = @left()
  if left <= 0s { return none }
  chosen = if @is_in_inquiry {
    lane.for_inquiry(@player_count, @turns_taken)
  } else {
    lane.for_search(@player_count, @turns_taken)
  }

  if chosen is not :in_place { @turns_taken += 1 }
  done = tasks.limit_waits(left, () => chosen.compute(work))
  if done is not none or @left() <= 0s { return done }
  fail if tasks.is_canceled() { Interruption.canceled } else { Interruption.overloaded }
}
