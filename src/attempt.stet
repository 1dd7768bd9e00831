// A search that can free its graph for another call, and later go on from where it was.
import ./round { PausedRound, Problem, Round }

pub type Attempt = running(Round) | paused(PausedRound)

pub fn Attempt.problem(self) -> read Problem {
  match self {
    :running(latest) => latest.problem
    :paused(paused) => paused.problem
  }
}

pub fn Attempt.has_round(self) -> Bool {
  match self {
    :running(latest) => latest.search.finding is :possible(_) | :cheapest(_)
    :paused(paused) => paused.best_so_far is not none
  }
}

pub fn Attempt.placed(self) -> Size {
  match self {
    :running(latest) => latest.placed()
    :paused(paused) => paused.placed
  }
}

pub fn Attempt.put_aside(edit self) {
  claim identical(@problem(), (old self).problem())

  if self is :running(latest) { self = :paused(latest.paused()) }
}

// It builds the graph again if it has to.
pub fn Attempt.into_round(take self) -> Round {
  claim identical(result.problem, (old self).problem())

  match take self {
    :running(latest) => latest
    :paused(paused) => paused.resumed()
  }
}
