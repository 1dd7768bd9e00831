// Whatever a trial shows, the suspects still can't all be kept, and the needed ones stay needed.
part of inquiry

spec fn off_trial(suspects: Suspects) -> [Size] {
  Suspects { positions, needed, on_trial } = suspects
  if needed + on_trial > positions.size { return [] }
  positions[..needed] + positions[needed + on_trial..]
}

spec fn are_picked(kept: [Condition], conditions: [Condition], positions: [Size]) -> Bool {
  kept.size == positions.size
    and every index, at in positions { at < conditions.size and kept[index] == conditions[at] }
}

// Whether `trial` is the same problem, with only the conditions at these positions.
spec fn is_trial_of(trial: Problem, problem: Problem, positions: [Size]) -> Bool {
  identical(trial, Problem { ..problem, conditions: trial.conditions })
    and are_picked(trial.conditions, problem.conditions, positions)
}

spec fn are_fairly_suspected(suspects: Suspects, problem: Problem) -> Bool {
  (players, conditions, forced) =
    (problem.section.players, problem.conditions.value, problem.forced)
  positions = suspects.positions
  positions.size > 0
    and suspects.needed + suspects.on_trial <= positions.size
    and (suspects.on_trial > 0 or suspects.needed == positions.size)
    and are_positions(positions, conditions)
    and not can_keep(players, conditions, forced, positions, none)
    and every index in 0..suspects.needed {
      can_keep(players, conditions, forced, positions, positions[index])
    }
}

proof fn trial_decides(problem: Problem, positions: [Size], trial: Problem) {
  require is_trial_of(trial, problem, positions)
  claim can_keep(problem.section.players, problem.conditions, problem.forced, positions, none)
    == not trial.has_no_round()
}

proof fn no_round_acquits(problem: Problem, before: Suspects, after: Suspects) {
  require are_fairly_suspected(before, problem)
  require not can_keep(
    problem.section.players,
    problem.conditions,
    problem.forced,
    off_trial(before),
    none,
  )
  require after.positions == off_trial(before),
    after.positions.size > 0,
    after.needed == before.needed
  require after.needed + after.on_trial <= after.positions.size
  require after.on_trial > 0 or after.needed == after.positions.size
  claim are_fairly_suspected(after, problem)
}
