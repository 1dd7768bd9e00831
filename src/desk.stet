// Answers a call by running its search a slice at a time, until it ends or the deadline comes.
import ./condition { Condition }
import ./conflict { Conflict }
import ./explanation
import ./inquiry { Inquiry, Verdict, is_conflict }
import ./job { Job }
import ./pairing { Pairing }
import ./protocol { OutOfTime, Progress, Reply, Stage }
import ./request { Request }
import ./round { Problem, Round, is_answer, is_best, is_impossible }
import ./section { Names, Player }
import ./shortage { Shortage }

// Rules 1 to 6 and 8 to 10 of NOTES.md. `forced` is the pair that was asked about.
spec fn is_honest(
  reply: Reply,
  players: [Player],
  conditions: [Condition],
  forced: Names?,
) -> Bool {
  match reply {
    :paired(found) => forced is none and is_best(players, conditions, none, found)
    :impossible(_) => is_impossible(players, [], none)
    :conflict(blame) => not is_impossible(players, [], none)
      and is_conflict(players, conditions, none, blame.conditions)
    :out_of_time(late) => if late.best_so_far is some(found) {
      is_answer(players, conditions, forced, found)
    } else {
      true
    }
    :explained(told) =>
      forced is some(names) and explanation.is_true(told, players, conditions, names)
    :progress(_) | :error(_) => false
  }
}

pub fn answer<E>(asked: Request, edit job: Job, report: fn(Progress) fails E) -> Reply {
  claim if succeeds {
    is_honest(result, asked.section.players, asked.conditions, request.pair_in(asked.question))
  }

  problem = Problem { section: asked.section, conditions: asked.conditions }
  match asked.question {
    :best_round => pair_round(problem, edit job, report)
    :what_if(names) => what_if(problem, names, edit job, report)
    :forbidden(names, reason) => :explained(explanation.because(reason, names))
  }
}

fn pair_round<E>(problem: Problem, edit job: Job, report: fn(Progress) fails E) -> Reply {
  proved require problem.forced is none
  claim if succeeds {
    is_honest(result, problem.section.players, problem.conditions, none)
  }

  started = start(problem, edit job) else return out_of_time(:any_pairing)
  latest = match run(started, edit job, report) {
    :in_hand(reached) => reached
    :put_aside(late) => return :out_of_time(late)
  }

  match latest.outcome() {
    :searching(best_so_far) => out_of_time(stage_of(latest), best_so_far)
    :paired(best) => :paired(best)
    :impossible(why) =>
      reply_to_no_round(problem.conditions, inquire(latest, why, edit job, report))
  }
}

fn reply_to_no_round(conditions: [Condition], verdict: Verdict) -> Reply {
  match verdict {
    :nothing_yet | :has_legal_round => out_of_time(stage_after(verdict, none))
    :conflict(blamed) => :conflict(Conflict(conditions, blamed))
    :impossible(why) => :impossible(why)
  }
}

fn what_if<E>(
  problem: Problem,
  names: Names,
  edit job: Job,
  report: fn(Progress) fails E,
) -> Reply {
  proved require problem.forced is none, explanation.ban_on(problem.section.players, names) is none
  claim if succeeds {
    is_honest(result, problem.section.players, problem.conditions, names)
  }

  started = start(problem, edit job) else return out_of_time(:any_pairing)
  usual = match run(started, edit job, report) {
    :in_hand(reached) => reached
    :put_aside(late) => return out_of_time(late.stage)
  }

  best = match usual.outcome() {
    :searching(_) => return out_of_time(stage_of(usual))  // What it has so far may lack the pair.
    :paired(found) => found
    :impossible(why) =>
      return reply_to_no_round(problem.conditions, inquire(usual, why, edit job, report))
  }

  narrowed = start_forcing(usual, names, edit job) else return out_of_time(:any_forced_pairing)
  _ = take usual  // An inquiry may need its memory.
  forced = match run(narrowed, edit job, report) {
    :in_hand(reached) => reached
    :put_aside(late) => return :out_of_time(late)
  }

  match forced.outcome() {
    :searching(best_so_far) => out_of_time(stage_of(forced), best_so_far)
    :paired(found) => :explained(explanation.comparing(problem.section.players, names, best, found))
    :impossible(why) => {
      verdict = inquire(forced, why, edit job, report)
      reply_to_no_forced_round(problem, names, best, verdict)
    }
  }
}

fn reply_to_no_forced_round(
  problem: Problem,
  names: Names,
  best: Pairing,
  verdict: Verdict,
) -> Reply {
  proved require problem.forced is none, explanation.ban_on(problem.section.players, names) is none
  proved require problem.has_best(best),
    inquiry.is_true(verdict, Problem { ..problem, forced: names })
  claim is_honest(result, problem.section.players, problem.conditions, names)

  players = problem.section.players
  match verdict {
    :nothing_yet | :has_legal_round => out_of_time(stage_after(verdict, names))
    :conflict(blamed) =>
      :explained(explanation.blaming(players, problem.conditions, names, best, blamed))
    :impossible(why) => :explained(explanation.stranding(players, names, best, why))
  }
}

// Finds what's to blame for a search that had no round, or as much as it can by the deadline.
fn inquire<E>(
  take failed: Round,
  why: Shortage,
  edit job: Job,
  report: fn(Progress) fails E,
) -> Verdict {
  proved require failed.problem.has_no_round()
  claim if succeeds { inquiry.is_true(result, old failed.problem) }

  if failed.problem.conditions.is_empty() { return :impossible(why) }
  var latest = Inquiry(failed.problem)
  _ = take failed  // The trials need its memory.

  job.begin_inquiry()
  loop {
    latest = advance_inquiry(latest, edit job) else return latest.verdict
    if latest.is_finished() { return latest.verdict }
    progress = Progress {
      stage: stage_after(latest.verdict, latest.problem.forced),
      placed: latest.placed(),
      players: latest.problem.section.players.size,
    }

    job.report_if_due(progress, report)
    job.record_turns()
    if job.is_in_the_way() {
      latest.put_aside()
      if not job.give_way(progress, report) { return latest.verdict }
    }
  }
}

// A search whose deadline comes while it's giving way has no graph, and only knows what to reply.
type Run = in_hand(Round) | put_aside(OutOfTime)

spec fn goes_on_from(reached: Run, earlier: Round) -> Bool {
  match reached {
    :in_hand(latest) => identical(latest.problem, earlier.problem)
    :put_aside(late) => if late.best_so_far is some(found) {
      earlier.problem.has_answer(found)
    } else {
      true
    }
  }
}

fn run<E>(take started: Round, edit job: Job, report: fn(Progress) fails E) -> Run {
  claim if succeeds { goes_on_from(result, old started) }

  var latest = started
  loop {
    latest = advance(latest, edit job) else return :in_hand(latest)
    if latest.search.is_finished() { return :in_hand(latest) }
    job.report_if_due(progress_of(latest), report)
    job.record_turns()
    if job.is_in_the_way() {
      latest = match give_way(latest, edit job, report) {
        :in_hand(resumed) => resumed
        :put_aside(late) => return :put_aside(late)
      }
    }
  }
}

fn give_way<E>(take latest: Round, edit job: Job, report: fn(Progress) fails E) -> Run {
  claim if succeeds { goes_on_from(result, old latest) }

  :searching(best_so_far) = latest.outcome() else panic("a finished search doesn't give way")
  progress = progress_of(latest)
  late: Run = :put_aside(OutOfTime { stage: progress.stage, best_so_far })
  mark = latest.bookmark()
  problem = copy latest.problem
  _ = take latest

  if not job.give_way(progress, report) { return late }
  :in_hand(job.compute(() => Round.resumed(problem, mark)) else return late)
}

// This and the next three each take one turn of work, and return none if the deadline comes first.
fn start(problem: Problem, edit job: Job) -> Round? {
  claim if succeeds and result is some(next) { identical(next.problem, problem) }

  job.compute(() => Round(problem))
}

fn start_forcing(usual: Round, pair: Names, edit job: Job) -> Round? {
  claim if succeeds and result is some(next) {
    identical(next.problem, Problem { ..usual.problem, forced: pair })
  }

  job.compute(() => usual.forcing(pair))
}

fn advance(latest: Round, edit job: Job) -> Round? {
  claim if succeeds and result is some(next) { identical(next.problem, latest.problem) }

  slice_work = job.slice_work
  job.compute(() => latest.advanced(slice_work))
}

fn advance_inquiry(latest: Inquiry, edit job: Job) -> Inquiry? {
  claim if succeeds and result is some(next) { identical(next.problem, latest.problem) }

  slice_work = job.slice_work
  job.compute(() => latest.advanced(slice_work))
}

fn progress_of(latest: Round) -> Progress {
  players = latest.problem.section.players.size
  Progress { stage: stage_of(latest), placed: latest.search.paired_among(players), players }
}

fn stage_of(latest: Round) -> Stage {
  match (latest.problem.forced, latest.search.finding is :nothing_yet) {
    (none, true) => :any_pairing
    (none, false) => :best_pairing
    (some(_), true) => :any_forced_pairing
    (some(_), false) => :best_forced_pairing
  }
}

// Conditions aren't to blame until there's known to be a round without them.
fn stage_after(verdict: Verdict, forced: Names?) -> Stage {
  if verdict is not :nothing_yet { return :conflict }
  if forced is none { :any_pairing } else { :any_forced_pairing }
}

fn out_of_time(stage: Stage, best_so_far: Pairing? = none) -> Reply {
  :out_of_time(OutOfTime { stage, best_so_far })
}
