// Answers a call by running its search a slice at a time, until it ends or the deadline comes.
import ./condition { Condition }
import ./conflict { Conflict }
import ./explanation
import ./inquiry { Inquiry, Verdict, is_conflict }
import ./job { Job }
import ./pairing { Pairing }
import ./protocol { OutOfTime, Progress, Reply, Stage }
import ./request { Request }
import ./round { Round, is_answer, is_best, is_impossible }
import ./section { Names, Player, Section }
import ./shortage { Shortage }

// Rules 1 to 6 and 8 to 10 of NOTES.md. `forced` is the pair that was asked about.
spec fn is_honest(
  reply: Reply,
  players: [Player],
  conditions: [Condition],
  forced: Names?,
) -> Bool {
  match reply {
    :paired(found) => forced is none and is_best(players, conditions, none, found)
    :impossible(_) => is_impossible(players, [], none)
    :conflict(blame) => not is_impossible(players, [], none)
      and is_conflict(players, conditions, none, blame.conditions)
    :out_of_time(late) => if late.best_so_far is some(found) {
      is_answer(players, conditions, forced, found)
    } else {
      true
    }
    :explained(told) =>
      forced is some(names) and explanation.is_true(told, players, conditions, names)
    :progress(_) | :error(_) => false
  }
}

pub fn answer<E>(asked: Request, edit job: Job, report: fn(Progress) fails E) -> Reply {
  claim if succeeds {
    is_honest(result, asked.section.players, asked.conditions, request.pair_in(asked.question))
  }

  match asked.question {
    :best_round => pair_round(asked.section, asked.conditions, edit job, report)
    :what_if(names) => what_if(asked.section, asked.conditions, names, edit job, report)
    :forbidden(names, reason) => :explained(explanation.because(reason, names))
  }
}

fn pair_round<E>(
  ranked: Frozen<Section>,
  conditions: [Condition],
  edit job: Job,
  report: fn(Progress) fails E,
) -> Reply {
  claim if succeeds { is_honest(result, ranked.players, conditions, none) }

  started = start(ranked, conditions, edit job) else return out_of_time(:any_pairing)
  latest = match run(started, edit job, report) {
    :in_hand(reached) => reached
    :put_aside(late) => return :out_of_time(late)
  }

  match latest.outcome() {
    :searching(best_so_far) => out_of_time(stage_of(latest), best_so_far)
    :paired(best) => :paired(best)
    :impossible(why) => reply_to_no_round(conditions, inquire(latest, why, edit job, report))
  }
}

fn reply_to_no_round(conditions: [Condition], verdict: Verdict) -> Reply {
  match verdict {
    :nothing_yet | :has_legal_round => out_of_time(stage_after(verdict, none))
    :conflict(blamed) => :conflict(Conflict(conditions, blamed))
    :impossible(why) => :impossible(why)
  }
}

fn what_if<E>(
  ranked: Frozen<Section>,
  conditions: [Condition],
  names: Names,
  edit job: Job,
  report: fn(Progress) fails E,
) -> Reply {
  proved require explanation.ban_on(ranked.players, names) is none
  claim if succeeds { is_honest(result, ranked.players, conditions, names) }

  started = start(ranked, conditions, edit job) else return out_of_time(:any_pairing)
  usual = match run(started, edit job, report) {
    :in_hand(reached) => reached
    :put_aside(late) => return out_of_time(late.stage)
  }

  best = match usual.outcome() {
    :searching(_) => return out_of_time(stage_of(usual))  // What it has so far may lack the pair.
    :paired(found) => found
    :impossible(why) => return reply_to_no_round(conditions, inquire(usual, why, edit job, report))
  }

  narrowed = start_forcing(usual, names, edit job) else return out_of_time(:any_forced_pairing)
  _ = take usual  // An inquiry may need its memory.
  forced = match run(narrowed, edit job, report) {
    :in_hand(reached) => reached
    :put_aside(late) => return :out_of_time(late)
  }

  match forced.outcome() {
    :searching(best_so_far) => out_of_time(stage_of(forced), best_so_far)
    :paired(found) => :explained(explanation.comparing(ranked.players, names, best, found))
    :impossible(why) => {
      verdict = inquire(forced, why, edit job, report)
      reply_to_no_forced_round(ranked.players, conditions, names, best, verdict)
    }
  }
}

fn reply_to_no_forced_round(
  players: [Player],
  conditions: [Condition],
  names: Names,
  best: Pairing,
  verdict: Verdict,
) -> Reply {
  proved require players.all_distinct(player => player.id),
    explanation.ban_on(players, names) is none
  proved require is_best(players, conditions, none, best)
  proved require inquiry.is_true(verdict, players, conditions, names)
  claim is_honest(result, players, conditions, names)

  match verdict {
    :nothing_yet | :has_legal_round => out_of_time(stage_after(verdict, names))
    :conflict(blamed) => :explained(explanation.blaming(players, conditions, names, best, blamed))
    :impossible(why) => :explained(explanation.stranding(players, names, best, why))
  }
}

// Finds what's to blame for a search that had no round, or as much as it can by the deadline.
fn inquire<E>(
  take failed: Round,
  why: Shortage,
  edit job: Job,
  report: fn(Progress) fails E,
) -> Verdict {
  proved require is_impossible(failed.section.players, failed.conditions, failed.forced)
  claim if succeeds {
    inquiry.is_true(result, old failed.section.players, old failed.conditions, old failed.forced)
  }

  if failed.conditions.is_empty() { return :impossible(why) }
  var latest = Inquiry(failed.section, failed.conditions, failed.forced)
  _ = take failed  // The trials need its memory.

  job.begin_inquiry()
  loop {
    latest = advance_inquiry(latest, edit job) else return latest.verdict
    if latest.is_finished() { return latest.verdict }
    progress = Progress {
      stage: stage_after(latest.verdict, latest.forced),
      placed: latest.placed(),
      players: latest.section.players.size,
    }

    job.report_if_due(progress, report)
    job.record_turns()
    if job.is_in_the_way() {
      latest.put_aside()
      if not job.give_way(progress, report) { return latest.verdict }
    }
  }
}

// A search whose deadline comes while it's giving way has no graph, and only knows what to reply.
type Run = in_hand(Round) | put_aside(OutOfTime)

spec fn goes_on_from(reached: Run, earlier: Round) -> Bool {
  match reached {
    :in_hand(latest) => identical(latest.section, earlier.section)
      and latest.conditions == earlier.conditions
      and latest.forced == earlier.forced
    :put_aside(late) =>
      is_honest(:out_of_time(late), earlier.section.players, earlier.conditions, earlier.forced)
  }
}

fn run<E>(take started: Round, edit job: Job, report: fn(Progress) fails E) -> Run {
  claim if succeeds { goes_on_from(result, old started) }

  var latest = started
  loop {
    latest = advance(latest, edit job) else return :in_hand(latest)
    if latest.search.is_finished() { return :in_hand(latest) }
    job.report_if_due(progress_of(latest), report)
    job.record_turns()
    if job.is_in_the_way() {
      latest = match give_way(latest, edit job, report) {
        :in_hand(resumed) => resumed
        :put_aside(late) => return :put_aside(late)
      }
    }
  }
}

fn give_way<E>(take latest: Round, edit job: Job, report: fn(Progress) fails E) -> Run {
  claim if succeeds { goes_on_from(result, old latest) }

  :searching(best_so_far) = latest.outcome() else panic("a finished search doesn't give way")
  progress = progress_of(latest)
  late: Run = :put_aside(OutOfTime { stage: progress.stage, best_so_far })
  mark = latest.bookmark()
  (ranked, conditions, forced) = (copy latest.section, copy latest.conditions, copy latest.forced)
  _ = take latest

  if not job.give_way(progress, report) { return late }
  :in_hand(job.compute(() => Round.resumed(ranked, conditions, forced, mark)) else return late)
}

// This and the next three each take one turn of work, and return none if the deadline comes first.
fn start(ranked: Frozen<Section>, conditions: [Condition], edit job: Job) -> Round? {
  claim if succeeds and result is some(next) {
    identical(next.section, ranked) and next.conditions == conditions and next.forced is none
  }

  job.compute(() => Round(ranked, conditions))
}

fn start_forcing(usual: Round, pair: Names, edit job: Job) -> Round? {
  claim if succeeds and result is some(next) {
    identical(next.section, usual.section)
      and next.conditions == usual.conditions
      and next.forced == pair
  }

  job.compute(() => usual.forcing(pair))
}

fn advance(latest: Round, edit job: Job) -> Round? {
  claim if succeeds and result is some(next) {
    identical(next.section, latest.section)
      and next.conditions == latest.conditions
      and next.forced == latest.forced
  }

  slice_work = job.slice_work
  job.compute(() => latest.advanced(slice_work))
}

fn advance_inquiry(latest: Inquiry, edit job: Job) -> Inquiry? {
  claim if succeeds and result is some(next) {
    identical(next.section, latest.section)
      and next.conditions == latest.conditions
      and next.forced == latest.forced
  }

  slice_work = job.slice_work
  job.compute(() => latest.advanced(slice_work))
}

fn progress_of(latest: Round) -> Progress {
  players = latest.section.players.size
  Progress { stage: stage_of(latest), placed: latest.search.paired_among(players), players }
}

fn stage_of(latest: Round) -> Stage {
  match (latest.forced, latest.search.finding is :nothing_yet) {
    (none, true) => :any_pairing
    (none, false) => :best_pairing
    (some(_), true) => :any_forced_pairing
    (some(_), false) => :best_forced_pairing
  }
}

// Conditions aren't to blame until there's known to be a round without them.
fn stage_after(verdict: Verdict, forced: Names?) -> Stage {
  if verdict is not :nothing_yet { return :conflict }
  if forced is none { :any_pairing } else { :any_forced_pairing }
}

fn out_of_time(stage: Stage, best_so_far: Pairing? = none) -> Reply {
  :out_of_time(OutOfTime { stage, best_so_far })
}
