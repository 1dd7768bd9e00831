// Works out which conditions are to blame when no round keeps them all, a slice at a time.
//
// At first they are all suspects. Each trial looks for a round without some of the suspects, which
// are then on trial. If there's still none, those are let off. If there's a round and a single
// suspect was on trial, that one is needed. The number on trial grows and shrinks, so that a few
// culprits take only a few trials.
import ./attempt { Attempt }
import ./condition { Condition }
import ./pairing { Pairing }
import ./round { Problem, Round, is_candidate, is_impossible }
import ./seating { Seat }
import ./section { Names, Player }
import ./shortage { Shortage }

part proofs/inquiry

pub type Verdict =
  | nothing_yet
  | has_legal_round       // so it's the conditions that are at fault
  | conflict(List<Size>)  // their positions
  | impossible(Shortage)  // even with no conditions

pub spec fn is_true(verdict: Verdict, problem: Problem) -> Bool {
  (players, conditions, forced) =
    (problem.section.players, problem.conditions.value, problem.forced)
  match verdict {
    :nothing_yet => true
    :has_legal_round => not is_impossible(players, [], forced)
    :conflict(blamed) =>
      not is_impossible(players, [], forced) and is_conflict(players, conditions, forced, blamed)
    :impossible(_) => is_impossible(players, [], forced)
  }
}

// Rule 10 of NOTES.md.
pub spec fn is_conflict(
  players: [Player],
  conditions: [Condition],
  forced: Names?,
  blamed: [Size],
) -> Bool {
  blamed.size > 0
    and are_positions(blamed, conditions)
    and not can_keep(players, conditions, forced, blamed, none)
    and every spared in blamed { can_keep(players, conditions, forced, blamed, spared) }
}

spec fn are_positions(positions: [Size], conditions: [Condition]) -> Bool {
  (every at in positions { at < conditions.size }) and every later in 0..positions.size {
    every earlier in 0..later { positions[earlier] < positions[later] }
  }
}

// Whether some legal round keeps the conditions at these positions, apart from the one that's
// spared.
spec fn can_keep(
  players: [Player],
  conditions: [Condition],
  forced: Names?,
  positions: [Size],
  spared: Size?,
) -> Bool {
  any found: Pairing {
    is_candidate(players, [], forced, found)
      and keeps_those(players, conditions, found, positions, spared)
  }
}

spec fn keeps_those(
  players: [Player],
  conditions: [Condition],
  found: Pairing,
  positions: [Size],
  spared: Size?,
) -> Bool {
  every at in positions {
    spared == at or (at < conditions.size and condition.keeps(players, found, conditions[at]))
  }
}

// The first `needed` of the positions can't be let off, and the next `on_trial` are being tried.
data Suspects { positions: List<Size>, needed: Size, on_trial: Size }

fn Suspects.others(self) -> List<Size> {
  claim result == off_trial(self)

  @positions[..@needed] + @positions[@needed + @on_trial..]
}

fn Suspects.after_no_round(self) -> Suspects {
  positions = @others()
  Suspects { positions, needed: @needed, on_trial: min(2 * @on_trial, positions.size - @needed) }
}

fn Suspects.after_a_round(take self) -> Suspects {
  if @on_trial > 1 { return Suspects { ..self, on_trial: @on_trial / 2 } }
  Suspects { ..self, needed: @needed + 1, on_trial: min(1, @positions.size - @needed - 1) }
}

pub type Inquiry {
  pub readonly problem: Problem,
  pub readonly verdict: Verdict,
  suspects: Suspects,
  // It's dropped once it's settled, since there may not be memory for two graphs.
  trial: Attempt?,
  mates: List<Seat?>,  // those of the latest trial
}
  claim is_true(@verdict, @problem)
  claim are_fairly_suspected(@suspects, @problem)
  claim if @verdict is :nothing_yet { @suspects.on_trial == @suspects.positions.size }
  claim if @verdict is :nothing_yet | :has_legal_round { @suspects.on_trial > 0 }
  claim if @trial is some(started) {
    is_trial_of(started.problem(), @problem, off_trial(@suspects))
  }

// The first trial has no conditions, so a shortage is the one that a call without them gets.
pub fn Inquiry.new(problem: Problem) -> Inquiry {
  require problem.conditions.size > 0
  proved require problem.has_no_round()
  claim identical(result.problem, problem) and result.verdict is :nothing_yet

  positions = List<Size>.filled_by(problem.conditions.size, at => at)
  Inquiry {
    problem,
    verdict: :nothing_yet,
    suspects: Suspects { positions, needed: 0, on_trial: positions.size },
    trial: none,
    mates: List<Seat?>.filled(problem.section.players.size, none),
  }
}

pub fn Inquiry.is_finished(self) -> Bool { @verdict is :conflict(_) | :impossible(_) }

// How many players have a place in the latest trial.
pub fn Inquiry.placed(self) -> Size {
  @mates[..@problem.section.players.size].count(mate => mate is not none)
}

// Frees the trial's graph, which the next slice builds again.
pub fn Inquiry.put_aside(edit self) {
  claim identical(@problem, old @problem)

  if edit @trial is some(started) { started.put_aside() }
}

// It works on a copy, so that a slice which is cut off leaves the inquiry as it was.
pub fn Inquiry.advanced(self, work_limit: Int) -> Inquiry {
  claim identical(result.problem, @problem)

  var next = self, work = 0
  while work < work_limit and not next.is_finished() {
    next.step(work_limit, edit work)

    // This is counted ahead, so that a large graph is only built at the start of a slice.
    work += work_to_start(@problem.section.players, @problem.conditions)
  }

  next
}

fn Inquiry.step(edit self, work_limit: Int, edit work: Int) {
  proved require not @is_finished()
  claim identical(@problem, old @problem)

  var trial = if @trial.take() is some(started) {
    started.into_round()
  } else {
    kept = @suspects.others().map(at => @problem.conditions[at])
    Round.trial(Problem { ..@problem, conditions: Frozen.of(kept) }, @mates)
  }

  trial.look_for_any(work_limit, edit work)
  @mates = trial.search.mates_so_far()
  proof trial_decides(@problem, off_trial(@suspects), trial.problem)
  match trial.outcome() {
    :searching(none) => @trial = :running(trial)
    :searching(some(_)) | :paired(_) => @narrow_to(@suspects.after_a_round())
    :impossible(why) if trial.problem.conditions.is_empty() => @verdict = :impossible(why)
    :impossible(_) => {
      next = @suspects.after_no_round()
      proof no_round_acquits(@problem, @suspects, next)
      @narrow_to(next)
    }
  }
}

fn Inquiry.narrow_to(edit self, take suspects: Suspects) {
  proved require @trial is none, not is_impossible(@problem.section.players, [], @problem.forced)
  proved require are_fairly_suspected(suspects, @problem)
  claim identical(@problem, old @problem)

  @verdict = if suspects.on_trial == 0 { :conflict(suspects.positions) } else { :has_legal_round }
  @suspects = suspects
}

// Building a graph takes about four times as long for each seat or name as a search for each edge.
fn work_to_start(players: [Player], conditions: [Condition]) -> Int {
  names = players.sum(player => player.games.size) + conditions.sum(each => each.ids().size)
  4 * (players.size * (players.size + conditions.size) + names)
}
