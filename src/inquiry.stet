// Works out which conditions are to blame when no round keeps them all, a slice at a time.
//
// At first they are all suspects. Each trial looks for a round without a batch of the suspects. If
// there's still none, those are let off. If there's a round and the batch was a single suspect,
// that one is needed. Batches grow and shrink so that a few culprits take only a few trials.
import ./condition { Condition }
import ./round { Round, is_impossible }
import ./section { Names, Player, Section }
import ./shortage { Shortage }

pub type Verdict =
  | nothing_yet
  | has_legal_round       // so it's the conditions that are at fault
  | conflict(List<Size>)  // their positions
  | impossible(Shortage)  // even with no conditions

pub spec fn is_true(
  verdict: Verdict,
  players: [Player],
  conditions: [Condition],
  forced: Names?,
) -> Bool {
  match verdict {
    :nothing_yet => true
    :has_legal_round => not is_impossible(players, [], forced)
    :conflict(blamed) =>
      not is_impossible(players, [], forced) and is_conflict(players, conditions, forced, blamed)
    :impossible(_) => is_impossible(players, [], forced)
  }
}

// Rule 10 of NOTES.md.
pub spec fn is_conflict(
  players: [Player],
  conditions: [Condition],
  forced: Names?,
  blamed: [Size],
) -> Bool {
  blamed.size > 0
    and are_positions(blamed, conditions)
    and is_impossible(players, picked(conditions, blamed), forced)
    and every spared in blamed { is_needed(players, conditions, forced, blamed, spared) }
}

spec fn are_positions(positions: [Size], conditions: [Condition]) -> Bool {
  (every at in positions { at < conditions.size }) and every later in 0..positions.size {
    every earlier in 0..later { positions[earlier] < positions[later] }
  }
}

spec fn picked(conditions: [Condition], positions: [Size]) -> [Condition] {
  positions.filter_map(at => conditions.get(at))
}

spec fn is_needed(
  players: [Player],
  conditions: [Condition],
  forced: Names?,
  blamed: [Size],
  spared: Size,
) -> Bool {
  not is_impossible(players, picked(conditions, blamed.filter(at => at != spared)), forced)
}

// The first `needed` of the positions can't be let off, and the next `batch` are on trial.
data Suspects { positions: List<Size>, needed: Size, batch: Size }

fn Suspects.others(self) -> List<Size> { @positions[..@needed] + @positions[@needed + @batch..] }

fn Suspects.after_no_round(self) -> Suspects {
  positions = @others()
  Suspects { positions, needed: @needed, batch: min(2 * @batch, positions.size - @needed) }
}

fn Suspects.after_a_round(take self) -> Suspects {
  if @batch > 1 { return Suspects { ..self, batch: @batch / 2 } }
  Suspects { ..self, needed: @needed + 1, batch: min(1, @positions.size - @needed - 1) }
}

pub type Inquiry {
  pub readonly conditions: List<Condition>,
  pub readonly trial: Round,
  pub readonly verdict: Verdict,
  suspects: Suspects,
}

// The first trial has no conditions, so a shortage is the one that a call without them gets.
pub fn Inquiry.new(section: Frozen<Section>, conditions: [Condition], forced: Names?) -> Inquiry {
  require conditions.size > 0
  proved require is_impossible(section.players, conditions, forced)

  positions = List<Size>.filled_by(conditions.size, at => at)
  Inquiry {
    conditions: copy conditions,
    trial: Round.trial(section, [], forced),
    verdict: :nothing_yet,
    suspects: Suspects { positions, needed: 0, batch: positions.size },
  }
}

pub fn Inquiry.is_finished(self) -> Bool { @verdict is :conflict(_) | :impossible(_) }

// It works on a copy, so that a slice which is cut off leaves the inquiry as it was.
pub fn Inquiry.advanced(self, work_limit: Int) -> Inquiry {
  var next = self, work = 0
  while work < work_limit and not next.is_finished() {
    next.trial.look_for_any(work_limit, edit work)
    next = next.after_trial(edit work)
  }

  next
}

fn Inquiry.after_trial(take self, edit work: Int) -> Inquiry {
  suspects = match @trial.outcome() {
    :searching(none) => return self
    :searching(some(_)) | :paired(_) => @suspects.after_a_round()
    :impossible(why) if @trial.conditions.is_empty() => return Inquiry {
      ..self,
      verdict: :impossible(why),
    }
    :impossible(_) => @suspects.after_no_round()
  }

  if suspects.batch == 0 {
    return Inquiry { ..self, verdict: :conflict(suspects.positions) }
  }

  kept = suspects.others().map(at => @conditions[at])
  work += work_to_start(@trial.section.players, kept)
  trial = Round.trial(@trial.section, kept, @trial.forced)
  Inquiry { ..self, trial, verdict: :has_legal_round, suspects }
}

// Building a graph takes about four times as long for each seat or name as a search for each edge.
fn work_to_start(players: [Player], conditions: [Condition]) -> Int {
  names = players.sum(player => player.games.size) + conditions.sum(each => each.ids().size)
  4 * (players.size * (players.size + conditions.size) + names)
}
