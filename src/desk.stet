// Answers a call by running its search a slice at a time, until it ends or the deadline comes.
import ./protocol { OutOfTime, Progress, Reply, Stage }
import ./request { Request }
import ./round { Round }
import ./timer { Timer }

pub fn answer<E>(asked: Request, edit clock: Timer, report: fn(Progress) fails E) -> Reply {
  started = clock.compute(() => Round(asked.section))
    else return :out_of_time(OutOfTime { stage: :any_pairing, best_so_far: none })
  reply_for(run(started, edit clock, report))
}

fn run<E>(take started: Round, edit clock: Timer, report: fn(Progress) fails E) -> Round {
  var latest = started
  slice_work = clock.pace.slice_work
  loop {
    latest = clock.compute(() => latest.advanced(slice_work)) else return latest
    if latest.search.is_finished() { return latest }
    if clock.take_report_turn() { report(progress_of(latest, clock.elapsed())) }
  }
}

fn progress_of(latest: Round, elapsed: Duration) -> Progress {
  players = latest.section.players.size
  Progress {
    stage: stage_of(latest),
    placed: latest.search.paired_among(players),
    players,
    elapsed_ms: elapsed.ms(),
  }
}

fn stage_of(latest: Round) -> Stage {
  if latest.search.finding is :nothing_yet { :any_pairing } else { :best_pairing }
}

fn reply_for(latest: Round) -> Reply {
  match latest.outcome() {
    :searching(best_so_far) => :out_of_time(OutOfTime { stage: stage_of(latest), best_so_far })
    :paired(best) => :paired(best)
    :impossible(why) => :impossible(why)
  }
}
