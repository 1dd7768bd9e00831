// Answers a call by running its search a slice at a time, until it ends or the deadline comes.
import ./explanation { Names }
import ./pairing { Pairing }
import ./protocol { OutOfTime, Progress, Reply, Stage }
import ./request { Request }
import ./round { Pair, Round }
import ./section { Section }
import ./timer { Timer }

pub fn answer<E>(asked: Request, edit clock: Timer, report: fn(Progress) fails E) -> Reply {
  match asked.question {
    :best_round => pair_round(asked.section, edit clock, report)
    :what_if(names, pair) => what_if(asked.section, names, pair, edit clock, report)
    :forbidden(names, reason) => :explained(explanation.because(reason, names))
  }
}

fn pair_round<E>(
  ranked: Frozen<Section>,
  edit clock: Timer,
  report: fn(Progress) fails E,
) -> Reply {
  started = clock.compute(() => Round(ranked)) else return out_of_time(:any_pairing)
  latest = run(started, edit clock, report)
  match latest.outcome() {
    :searching(best_so_far) => out_of_time(stage_of(latest), best_so_far)
    :paired(best) => :paired(best)
    :impossible(why) => :impossible(why)
  }
}

fn what_if<E>(
  ranked: Frozen<Section>,
  names: Names,
  pair: Pair,
  edit clock: Timer,
  report: fn(Progress) fails E,
) -> Reply {
  started = clock.compute(() => Round(ranked)) else return out_of_time(:any_pairing)
  usual = run(started, edit clock, report)
  best = match usual.outcome() {
    :searching(_) => return out_of_time(stage_of(usual))  // What it has so far may lack the pair.
    :paired(found) => found
    :impossible(why) => return :impossible(why)
  }

  narrowed = clock.compute(() => usual.forcing(pair)) else return out_of_time(:any_forced_pairing)
  forced = run(narrowed, edit clock, report)
  match forced.outcome() {
    :searching(best_so_far) => out_of_time(stage_of(forced), best_so_far)
    :paired(found) => :explained(explanation.comparing(ranked.players, names, best, found))
    :impossible(why) => :explained(explanation.stranding(ranked.players, names, best, why))
  }
}

fn run<E>(take started: Round, edit clock: Timer, report: fn(Progress) fails E) -> Round {
  var latest = started
  slice_work = clock.pace.slice_work
  loop {
    latest = clock.compute(() => latest.advanced(slice_work)) else return latest
    if latest.search.is_finished() { return latest }
    if clock.take_report_turn() { report(progress_of(latest, clock.elapsed())) }
  }
}

fn progress_of(latest: Round, elapsed: Duration) -> Progress {
  players = latest.section.players.size
  Progress {
    stage: stage_of(latest),
    placed: latest.search.paired_among(players),
    players,
    elapsed_ms: elapsed.ms(),
  }
}

fn stage_of(latest: Round) -> Stage {
  match (latest.forced, latest.search.finding is :nothing_yet) {
    (none, true) => :any_pairing
    (none, false) => :best_pairing
    (some(_), true) => :any_forced_pairing
    (some(_), false) => :best_forced_pairing
  }
}

fn out_of_time(stage: Stage, best_so_far: Pairing? = none) -> Reply {
  :out_of_time(OutOfTime { stage, best_so_far })
}
