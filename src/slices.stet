// Runs a search or an inquiry a slice at a time. Between slices, it reports progress and gives way.
import ./attempt { Attempt }
import ./inquiry { Inquiry }
import ./job { Interruption, Job }
import ./protocol { Progress, Stage }
import ./round { Problem }

trait Sliced {
  spec solves(self) -> Problem

  // Returns false if the deadline comes first.
  advance(edit self, edit job: Job) -> Bool fails Interruption
    claim if succeeds { identical(@solves(), (old self).solves()) }

  // The next slice builds it again.
  free_graph(edit self)
    claim identical(@solves(), (old self).solves())

  is_done(self) -> Bool
  progress(self) -> Progress
}

// Goes on until the work is done, or the deadline comes.
pub fn run<T: Sliced, E>(edit work: T, edit job: Job, report: fn(Progress) fails E) {
  claim if succeeds { identical(work.solves(), (old work).solves()) }

  while work.advance(edit job) and not work.is_done() {
    progress = work.progress()
    job.report_if_due(progress, report)
    job.record_turns()
    if job.is_in_the_way() {
      work.free_graph()
      if not job.give_way(progress, report) { return }
    }
  }
}

pub Attempt is Sliced {
  spec fn solves(self) -> Problem { @problem() }

  // Building the graph again takes a turn of its own.
  fn advance(edit self, edit job: Job) -> Bool {
    if self is :paused(paused) {
      self = :running(job.compute(() => paused.resumed()) else return false)
    }

    :running(latest) = self else panic("it has just been resumed")
    slice_work = job.slice_work
    self = :running(job.compute(() => latest.advanced(slice_work)) else return false)
    true
  }

  fn free_graph(edit self) { @put_aside() }

  fn is_done(self) -> Bool { self is :running(latest) and latest.search.is_finished() }

  fn progress(self) -> Progress {
    Progress {
      stage: search_stage(self),
      placed: @placed(),
      players: @problem().section.players.size,
    }
  }
}

pub Inquiry is Sliced {
  spec fn solves(self) -> Problem { @problem }

  fn advance(edit self, edit job: Job) -> Bool {
    slice_work = job.slice_work
    self = job.compute(() => @advanced(slice_work)) else return false
    true
  }

  fn free_graph(edit self) { @put_aside() }

  fn is_done(self) -> Bool { @is_finished() }

  fn progress(self) -> Progress {
    Progress {
      stage: inquiry_stage(self),
      placed: @placed(),
      players: @problem.section.players.size,
    }
  }
}

pub fn first_stage(problem: Problem) -> Stage {
  if problem.forced is none { :any_pairing } else { :any_forced_pairing }
}

pub fn search_stage(search: Attempt) -> Stage {
  if not search.has_round() { return first_stage(search.problem()) }
  if search.problem().forced is none { :best_pairing } else { :best_forced_pairing }
}

// Conditions aren't to blame until there's known to be a round without them.
pub fn inquiry_stage(latest: Inquiry) -> Stage {
  if latest.verdict is :nothing_yet { first_stage(latest.problem) } else { :conflict }
}
