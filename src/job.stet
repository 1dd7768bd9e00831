// What a search needs of the server: a turn on a core for each slice, and its memory in between.
// timer.stet keeps its time, lane.stet picks its lane, and memory.stet says when it must give way.
import tasks
import ./lane { Turns }
import ./memory { Reservation }
import ./protocol { Progress }
import ./timer { Deadline, ReportTimer }

pub data Pace {
  slice_work: Int = 2_000_000,  // about 10 ms
  report_every: Duration = 250ms,
}

// Dropping it gives back its memory.
pub unique type Job {
  pub readonly deadline: Deadline,
  pub readonly slice_work: Int,
  reports: ReportTimer,
  turns: Turns,
  reservation: Reservation,
}

pub type Interruption = overloaded | canceled

pub fn Job.new(
  deadline: Deadline,
  player_count: Size,
  take reservation: Reservation,
  pace: Pace = Pace {},
) -> Job {
  Job {
    deadline,
    slice_work: pace.slice_work,
    reports: ReportTimer(pace.report_every),
    turns: Turns(player_count),
    reservation,
  }
}

// Runs `work`. Returns none if the deadline comes first, and for no other reason.
pub fn Job.compute<R: Copy + Owned>(edit self, work: pure fn() -> R) -> R? fails Interruption {
  left = @deadline.left()
  if left <= 0s { return none }
  chosen = @turns.take_next()
  done = tasks.limit_waits(left, () => chosen.compute(work))
  if done is not none or @deadline.left() <= 0s { return done }
  fail if tasks.is_canceled() { Interruption.canceled } else { Interruption.overloaded }
}

pub fn Job.begin_inquiry(edit self) { @turns.begin_inquiry() }

// It fills in the time.
pub fn Job.report_if_due<E>(edit self, progress: Progress, report: fn(Progress) fails E) {
  now = @deadline.elapsed()
  if @reports.take_turn(now) { report(Progress { ..progress, elapsed_ms: now.ms() }) }
}

// Reports `progress` until the job has its memory. Returns false if the deadline comes first.
pub fn Job.wait_for_memory<E>(edit self, progress: Progress, report: fn(Progress) fails E) -> Bool {
  while not @reservation.wait_for_room(min(@deadline.left(), @reports.interval)) {
    if @deadline.left() <= 0s { return false }
    if tasks.is_canceled() { fail Interruption.canceled }
    @report_if_due(progress, report)
  }

  true
}

// Tells the ledger how long the search has gone on, which may put it in another call's way.
pub fn Job.record_turns(self) { @reservation.record_turns(@turns.taken) }

// Whether another call needs this one's memory more.
pub fn Job.is_in_the_way(self) -> Bool { @reservation.is_in_the_way() }

// Lends the memory to other calls, and waits as `wait_for_memory` does to have it back.
pub fn Job.give_way<E>(edit self, progress: Progress, report: fn(Progress) fails E) -> Bool {
  @reservation.give_way() catch _ { fail Interruption.overloaded }
  @wait_for_memory(progress, report)
}
