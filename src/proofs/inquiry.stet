// Whatever a trial shows, the suspects still can't all be kept, and the needed ones stay needed.
part of inquiry

spec fn off_trial(suspects: Suspects) -> [Size] {
  Suspects { positions, needed, batch } = suspects
  if needed + batch > positions.size { return [] }
  positions[..needed] + positions[needed + batch..]
}

spec fn are_picked(kept: [Condition], conditions: [Condition], positions: [Size]) -> Bool {
  kept.size == positions.size
    and every index, at in positions { at < conditions.size and kept[index] == conditions[at] }
}

spec fn are_fairly_suspected(
  suspects: Suspects,
  players: [Player],
  conditions: [Condition],
  forced: Names?,
) -> Bool {
  positions = suspects.positions
  positions.size > 0
    and suspects.needed + suspects.batch <= positions.size
    and (suspects.batch > 0 or suspects.needed == positions.size)
    and are_positions(positions, conditions)
    and not can_keep(players, conditions, forced, positions, none)
    and every index in 0..suspects.needed {
      can_keep(players, conditions, forced, positions, positions[index])
    }
}

proof fn trial_decides(
  players: [Player],
  conditions: [Condition],
  forced: Names?,
  positions: [Size],
  kept: [Condition],
) {
  require are_picked(kept, conditions, positions)
  claim can_keep(players, conditions, forced, positions, none)
    == not is_impossible(players, kept, forced)

  prove every found: Pairing {
    keeps_those(players, conditions, found, positions, none)
      == condition.keeps_all(players, kept, found)
  }

  prove every found: Pairing {
    is_candidate(players, kept, forced, found)
      == (is_candidate(players, [], forced, found)
        and keeps_those(players, conditions, found, positions, none))
  }
}

proof fn fewer_can_be_kept(
  players: [Player],
  conditions: [Condition],
  forced: Names?,
  more: [Size],
  spared: Size?,
  fewer: [Size],
  also_spared: Size?,
) {
  require can_keep(players, conditions, forced, more, spared)
  require every at in fewer { also_spared == at or (more.has(at) and spared != at) }
  claim can_keep(players, conditions, forced, fewer, also_spared)

  prove every found: Pairing {
    if keeps_those(players, conditions, found, more, spared) {
      keeps_those(players, conditions, found, fewer, also_spared)
    }
  }
}

proof fn round_convicts(
  players: [Player],
  conditions: [Condition],
  forced: Names?,
  before: Suspects,
  after: Suspects,
) {
  require are_fairly_suspected(before, players, conditions, forced), before.batch > 0
  require can_keep(players, conditions, forced, off_trial(before), none)
  require after.positions == before.positions,
    after.needed == before.needed + Int(before.batch == 1)
  require after.needed + after.batch <= after.positions.size
  require after.batch > 0 or after.needed == after.positions.size
  claim are_fairly_suspected(after, players, conditions, forced)
  claim not is_impossible(players, [], forced)

  if before.batch == 1 {
    positions = before.positions
    fewer_can_be_kept(
      players,
      conditions,
      forced,
      off_trial(before),
      none,
      positions,
      positions[before.needed],
    )
  }
}

proof fn no_round_acquits(
  players: [Player],
  conditions: [Condition],
  forced: Names?,
  before: Suspects,
  after: Suspects,
) {
  require are_fairly_suspected(before, players, conditions, forced)
  require not can_keep(players, conditions, forced, off_trial(before), none)
  require after.positions == off_trial(before),
    after.positions.size > 0,
    after.needed == before.needed
  require after.needed + after.batch <= after.positions.size
  require after.batch > 0 or after.needed == after.positions.size
  claim are_fairly_suspected(after, players, conditions, forced)

  prove are_positions(after.positions, conditions)
  prove every index in 0..after.needed {
    can_keep(players, conditions, forced, after.positions, after.positions[index])
  } by {
    spared = before.positions[index]
    fewer_can_be_kept(
      players, conditions, forced, before.positions, spared, after.positions, spared,
    )
  }
}
