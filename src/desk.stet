// Answers a call by running its search a slice at a time, until it ends or the deadline comes.
import ./explanation
import ./pairing { Pairing }
import ./protocol { OutOfTime, Progress, Reply, Stage }
import ./request { Request }
import ./round { Round, is_answer, is_best, is_impossible }
import ./section { Names, Player, Section }
import ./timer { Timer }

// Rules 1 to 6 and 8 of NOTES.md. `forced` is the pair that was asked about.
spec fn is_honest(reply: Reply, players: [Player], forced: Names?) -> Bool {
  match reply {
    :paired(found) => forced is none and is_best(players, [], none, found)
    :impossible(_) => is_impossible(players, [], none)
    :out_of_time(late) => if late.best_so_far is some(found) {
      is_answer(players, [], forced, found)
    } else {
      true
    }
    :explained(told) => forced is some(names) and explanation.is_true(told, players, names)
    :progress(_) | :error(_) => false
  }
}

pub fn answer<E>(asked: Request, edit clock: Timer, report: fn(Progress) fails E) -> Reply {
  claim if succeeds {
    is_honest(result, asked.section.players, request.pair_in(asked.question))
  }

  match asked.question {
    :best_round => pair_round(asked.section, edit clock, report)
    :what_if(names) => what_if(asked.section, names, edit clock, report)
    :forbidden(names, reason) => :explained(explanation.because(reason, names))
  }
}

fn pair_round<E>(
  ranked: Frozen<Section>,
  edit clock: Timer,
  report: fn(Progress) fails E,
) -> Reply {
  claim if succeeds { is_honest(result, ranked.players, none) }

  started = start(ranked, edit clock) else return out_of_time(:any_pairing)
  reply_to_pair(run(started, edit clock, report))
}

fn reply_to_pair(latest: Round) -> Reply {
  require latest.forced is none
  claim is_honest(result, latest.section.players, none)

  match latest.outcome() {
    :searching(best_so_far) => out_of_time(stage_of(latest), best_so_far)
    :paired(best) => :paired(best)
    :impossible(why) => :impossible(why)
  }
}

fn what_if<E>(
  ranked: Frozen<Section>,
  names: Names,
  edit clock: Timer,
  report: fn(Progress) fails E,
) -> Reply {
  proved require explanation.ban_on(ranked.players, names) is none
  claim if succeeds { is_honest(result, ranked.players, names) }

  started = start(ranked, edit clock) else return out_of_time(:any_pairing)
  usual = run(started, edit clock, report)
  best = match usual.outcome() {
    :searching(_) => return out_of_time(stage_of(usual))  // What it has so far may lack the pair.
    :paired(found) => found
    :impossible(why) => return :impossible(why)
  }

  narrowed = start_forcing(usual, names, edit clock) else return out_of_time(:any_forced_pairing)
  reply_to_what_if(names, best, run(narrowed, edit clock, report))
}

fn reply_to_what_if(names: Names, best: Pairing, forced: Round) -> Reply {
  proved require forced.forced == names, explanation.ban_on(forced.section.players, names) is none
  proved require is_best(forced.section.players, [], none, best)
  claim is_honest(result, forced.section.players, forced.forced)

  players = forced.section.players
  match forced.outcome() {
    :searching(best_so_far) => out_of_time(stage_of(forced), best_so_far)
    :paired(found) => :explained(explanation.comparing(players, names, best, found))
    :impossible(why) => :explained(explanation.stranding(players, names, best, why))
  }
}

fn run<E>(take started: Round, edit clock: Timer, report: fn(Progress) fails E) -> Round {
  claim if succeeds {
    identical(result.section, old started.section) and result.forced == old started.forced
  }

  var latest = started
  loop {
    latest = advance(latest, edit clock) else return latest
    if latest.search.is_finished() { return latest }
    if clock.take_report_turn() { report(progress_of(latest, clock.elapsed())) }
  }
}

// This and the next two each take one turn of work, and return none if the deadline comes first.
fn start(ranked: Frozen<Section>, edit clock: Timer) -> Round? {
  claim if succeeds and result is some(next) {
    identical(next.section, ranked) and next.forced is none
  }

  clock.compute(() => Round(ranked, []))
}

fn start_forcing(usual: Round, pair: Names, edit clock: Timer) -> Round? {
  claim if succeeds and result is some(next) {
    identical(next.section, usual.section) and next.forced == pair
  }

  clock.compute(() => usual.forcing(pair))
}

fn advance(latest: Round, edit clock: Timer) -> Round? {
  claim if succeeds and result is some(next) {
    identical(next.section, latest.section) and next.forced == latest.forced
  }

  slice_work = clock.pace.slice_work
  clock.compute(() => latest.advanced(slice_work))
}

fn progress_of(latest: Round, elapsed: Duration) -> Progress {
  players = latest.section.players.size
  Progress {
    stage: stage_of(latest),
    placed: latest.search.paired_among(players),
    players,
    elapsed_ms: elapsed.ms(),
  }
}

fn stage_of(latest: Round) -> Stage {
  match (latest.forced, latest.search.finding is :nothing_yet) {
    (none, true) => :any_pairing
    (none, false) => :best_pairing
    (some(_), true) => :any_forced_pairing
    (some(_), false) => :best_forced_pairing
  }
}

fn out_of_time(stage: Stage, best_so_far: Pairing? = none) -> Reply {
  :out_of_time(OutOfTime { stage, best_so_far })
}
