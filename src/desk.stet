// Answers a call, from what its searches find before the deadline.
import ./attempt { Attempt }
import ./condition { Condition }
import ./conflict { Conflict }
import ./explanation
import ./inquiry { Inquiry, is_conflict }
import ./job { Job }
import ./pairing { Pairing }
import ./protocol { OutOfTime, Progress, Reply, Stage }
import ./request { Request }
import ./round { Problem, Round, is_answer, is_best, is_impossible }
import ./section { Names, Player }
import ./shortage { Shortage }
import ./slices

// Rules 1 to 6 and 8 to 10 of NOTES.md. `forced` is the pair that was asked about.
spec fn is_honest(
  reply: Reply,
  players: [Player],
  conditions: [Condition],
  forced: Names?,
) -> Bool {
  match reply {
    :paired(found) => forced is none and is_best(players, conditions, none, found)
    :impossible(_) => is_impossible(players, [], none)
    :conflict(blame) => not is_impossible(players, [], none)
      and is_conflict(players, conditions, none, blame.conditions)
    :out_of_time(late) => if late.best_so_far is some(found) {
      is_answer(players, conditions, forced, found)
    } else {
      true
    }
    :explained(told) =>
      forced is some(names) and explanation.is_true(told, players, conditions, names)
    :progress(_) | :error(_) => false
  }
}

pub fn answer<E>(asked: Request, edit job: Job, report: fn(Progress) fails E) -> Reply {
  claim if succeeds {
    is_honest(result, asked.section.players, asked.conditions, request.pair_in(asked.question))
  }

  problem = Problem { section: asked.section, conditions: asked.conditions }
  match asked.question {
    :best_round => pair_round(problem, edit job, report)
    :what_if(names) => what_if(problem, names, edit job, report)
    :forbidden(names, reason) => :explained(explanation.because(reason, names))
  }
}

fn pair_round<E>(problem: Problem, edit job: Job, report: fn(Progress) fails E) -> Reply {
  proved require problem.forced is none
  claim if succeeds {
    is_honest(result, problem.section.players, problem.conditions, none)
  }

  started = start(problem, edit job) else return out_of_time(:any_pairing)
  match solve(started, edit job, report) {
    :paired(_, best) => :paired(best)
    :no_round(cause) => reply_to_no_round(problem, cause)
    :late(late) => :out_of_time(late)
  }
}

fn what_if<E>(
  problem: Problem,
  names: Names,
  edit job: Job,
  report: fn(Progress) fails E,
) -> Reply {
  proved require problem.forced is none, explanation.ban_on(problem.section.players, names) is none
  claim if succeeds {
    is_honest(result, problem.section.players, problem.conditions, names)
  }

  started = start(problem, edit job) else return out_of_time(:any_pairing)
  (usual, best) = match take solve(started, edit job, report) {
    :paired(solved, found) => (solved, found)
    :no_round(cause) => return reply_to_no_round(problem, cause)
    :late(late) => return out_of_time(late.stage)  // What it has so far may lack the pair.
  }

  narrowed = start_forcing(usual, names, edit job) else return out_of_time(:any_forced_pairing)
  _ = take usual  // An inquiry may need its memory.
  players = problem.section.players
  match solve(narrowed, edit job, report) {
    :paired(_, found) => :explained(explanation.comparing(players, names, best, found))
    :no_round(:conditions(blamed)) =>
      :explained(explanation.blaming(players, problem.conditions, names, best, blamed))
    :no_round(:shortage(why)) => :explained(explanation.stranding(players, names, best, why))
    :late(late) => :out_of_time(late)
  }
}

fn reply_to_no_round(problem: Problem, cause: Cause) -> Reply {
  match cause {
    :conditions(blamed) => :conflict(Conflict(problem.conditions, blamed))
    :shortage(why) => :impossible(why)
  }
}

fn out_of_time(stage: Stage) -> Reply { :out_of_time(OutOfTime { stage, best_so_far: none }) }

// This and the next each take one turn of work, and return none if the deadline comes first.
fn start(problem: Problem, edit job: Job) -> Round? {
  claim if succeeds and result is some(next) { identical(next.problem, problem) }

  job.compute(() => Round(problem))
}

fn start_forcing(usual: Round, pair: Names, edit job: Job) -> Round? {
  claim if succeeds and result is some(next) {
    identical(next.problem, Problem { ..usual.problem, forced: pair })
  }

  job.compute(() => usual.forcing(pair))
}

// A paired one keeps its search, so that a pair can be forced on it.
type Solution = paired(Round, Pairing) | no_round(Cause) | late(OutOfTime)

type Cause = conditions(List<Size>) | shortage(Shortage)

spec fn is_solution(solution: Solution, problem: Problem) -> Bool {
  match solution {
    :paired(solved, found) => identical(solved.problem, problem) and problem.has_best(found)
    :no_round(:conditions(blamed)) => inquiry.is_true(:conflict(blamed), problem)
    :no_round(:shortage(why)) => inquiry.is_true(:impossible(why), problem)
    :late(late) => if late.best_so_far is some(found) { problem.has_answer(found) } else { true }
  }
}

fn solve<E>(take started: Round, edit job: Job, report: fn(Progress) fails E) -> Solution {
  claim if succeeds { is_solution(result, old started.problem) }

  var search: Attempt = :running(started)
  slices.run(edit search, edit job, report)
  stage = slices.search_stage(search)
  match take search {
    :paused(paused) => :late(OutOfTime { stage, best_so_far: paused.best_so_far })
    :running(latest) => match latest.outcome() {
      :searching(best_so_far) => :late(OutOfTime { stage, best_so_far })
      :paired(best) => :paired(latest, best)
      :impossible(why) => inquire(take latest, why, edit job, report)
    }
  }
}

// Finds what's to blame for a search that had no round.
fn inquire<E>(
  take failed: Round,
  why: Shortage,
  edit job: Job,
  report: fn(Progress) fails E,
) -> Solution {
  proved require failed.problem.has_no_round()
  claim if succeeds { is_solution(result, old failed.problem) }

  if failed.problem.conditions.is_empty() { return :no_round(:shortage(why)) }
  var latest = Inquiry(failed.problem)
  _ = take failed  // The trials need its memory.

  job.begin_inquiry()
  slices.run(edit latest, edit job, report)
  match latest.verdict {
    :conflict(blamed) => :no_round(:conditions(blamed))
    :impossible(shortage) => :no_round(:shortage(shortage))
    :nothing_yet | :has_legal_round =>
      :late(OutOfTime { stage: slices.inquiry_stage(latest), best_so_far: none })
  }
}
