import random
import ./helpers { board, color_limit, newcomers, player, problem_for, sit_out, withdrawn }
import ./model
import ./pairing { Board }
import ./section { Player }

fn outcome_for(roster: List<Player>, conditions: [Condition] = []) -> Outcome {
  Round(problem_for(roster, conditions)).advanced(Int.max_value()).outcome()
}

test "it finds a round as good as the best of all the legal ones, or there are none" {
  var rng = random.new(3), impossible = 0
  for _ in 0..1500 {
    roster = model.random_roster(edit rng)
    legal = model.legal_rounds(roster)
    outcome = outcome_for(roster)
    if outcome is :paired(found) {
      expect model.is_among(legal, found)
      expect legal.map(round => model.badness(roster, round)).min() == model.badness(roster, found)
    } else {
      expect outcome is :impossible(_) and legal.is_empty()
      impossible += 1
    }
  }

  expect impossible > 100
}

test "an empty section has no boards, and a lone player sits out" {
  expect outcome_for([]) == :paired(Pairing { boards: [], sit_out: none })
  expect outcome_for([player("ann", 0)]) == :paired(Pairing { boards: [], sit_out: "ann" })
}

test "the lowest score sits out, even if that widens a gap" {
  expect outcome_for([
    player("ann", 9),
    player("bob", 0, "w:cy"),
    player("cy", 9, "b:bob"),
    player("di", 0.5),
    player("ed", 9),
  ]) is :paired(Pairing { sit_out: some("bob"), .. })
}

test "a shortage names the players who can't all be paired" {
  (roster, message) = each(
    (
      [player("ann", 1, "w:bob"), player("bob", 0)][..],
      "The odd-sized group (ann) has nobody left to play outside it.",
    ),
    (
      [player("ann", 1, has_sat_out: true)][..],
      "The odd-sized group (ann) has nobody left to play outside it. Nobody in a group may sit out again.",
    ),
    (
      [player("ann", 1, "w:bob"), player("bob", 1, "w:cy"), player("cy", 1, "w:ann")][..],
      "The 2 odd-sized groups (ann), (bob) each need an opponent from outside, and only have 1 to share: the sit-out.",
    ),
  )
  expect outcome_for(copy roster) is :impossible(why) and why.message == message
}

test "a forced pair gets the best round that has it, and of those the one that changes least" {
  var rng = random.new(5), possible = 0
  for _ in 0..1500 {
    roster = model.random_roster(edit rng)
    usual = Round(problem_for(roster)).advanced(Int.max_value())
    :paired(before) = usual.outcome() else continue
    ids = usual.problem.section.players.map(entry => entry.id)
    if ids.is_empty() { continue }

    pair = [ids[rng.below(ids.size)], ids[rng.below(ids.size)]]
    legal = model.legal_rounds(roster).filter(round => model.has_pair(round, pair[0], pair[1]))
    outcome = usual.forcing(pair).advanced(Int.max_value()).outcome()
    if outcome is :paired(found) {
      expect model.is_among(legal, found)
      expect legal.map(round => (model.badness(roster, round), model.novelty(before, round))).min()
        == (model.badness(roster, found), model.novelty(before, found))
      possible += 1
    } else {
      expect outcome is :impossible(_) and legal.is_empty()
    }
  }

  expect possible > 200
}

// With equal scores and few games, many forced rounds are equally good.
test "of many tied rounds, the forced one changes the fewest boards, and then keeps the sit-out" {
  var rng = random.new(8)
  for _ in 0..60 {
    size = 6 + rng.below(2)
    roster = List.filled_by(size, at => {
      games = if rng.below(4) == 0 { "w:p{(at + 1 + rng.below(size - 1)) % size}" } else { "" }
      player("p{at}", 0, games)
    })

    usual = Round(problem_for(roster)).advanced(Int.max_value())
    :paired(before) = usual.outcome() else continue
    ranked = model.legal_rounds(roster)
      .sorted_by(round => (model.badness(roster, round), model.novelty(before, round)))
    for at, one in roster {
      for other in roster[at + 1..] {
        least = ranked.first_where(round => model.has_pair(round, one.id, other.id)) else continue
        expect usual.forcing([one.id, other.id]).advanced(Int.max_value()).outcome()
            is :paired(found)
          and model.novelty(before, found) == model.novelty(before, least)
      }
    }
  }
}

test "under conditions, it finds the best of the rounds that keep them, or there are none" {
  var rng = random.new(9), changed = 0, impossible = 0
  for _ in 0..2500 {
    roster = model.random_roster(edit rng)
    conditions = model.random_conditions(edit rng, roster, most: 3)
    kept = model.keeping(roster, conditions, model.legal_rounds(roster))
    outcome = outcome_for(roster, conditions)
    if outcome is :paired(found) {
      expect model.is_among(kept, found)
      expect kept.map(round => model.badness(roster, round)).min() == model.badness(roster, found)
      if outcome != outcome_for(roster) { changed += 1 }
    } else {
      expect outcome is :impossible(_) and kept.is_empty()
      impossible += 1
    }
  }

  expect changed > 200 and impossible > 200
}

test "a condition that a round already keeps leaves its colors alone" {
  roster = [
    player("ann", 1, "w:x w:y"),
    player("bob", 0, "w:x w:y"),
    withdrawn("x"),
    withdrawn("y"),
  ]
  expect outcome_for(roster, [color_limit("ann x")]) == outcome_for(roster)
  expect outcome_for(roster, [color_limit("bob")])
    == :paired(Pairing { boards: [Board { white: "ann", black: "bob" }], sit_out: none })
}

test "sitting out breaks no color limit" {
  roster = [player("ann", 0, "w:x w:y"), withdrawn("x"), withdrawn("y")]
  expect outcome_for(roster, [color_limit()]) == :paired(Pairing { boards: [], sit_out: "ann" })
}

test "no round has a place for an inactive player, even if nobody is active" {
  active = newcomers(each(0..4))
  placing = each(board("x", "y"), sit_out("x"))
  expect outcome_for(active + [withdrawn("x"), withdrawn("y")], [placing]) is :impossible(_)
}

// Builds the graph again after every step.
fn resumed_throughout(take started: Round) -> Round {
  var latest = started
  while not latest.search.is_finished() {
    resumed = latest.paused().resumed()
    expect resumed.outcome() == latest.outcome()
    latest = resumed.advanced(1)
  }

  latest
}

test "a round that's resumed from bookmarks has the same outcome, with or without a pair" {
  var rng = random.new(16), forced_count = 0
  for _ in 0..600 {
    roster = model.random_roster(edit rng)
    started = Round(problem_for(roster, model.random_conditions(edit rng, roster, 1)))
    usual = started.advanced(Int.max_value())
    expect resumed_throughout(started).outcome() == usual.outcome()

    players = usual.problem.section.players
    if usual.best() is none or players.size < 2 { continue }
    forced = usual.forcing([players[0].id, players[players.size - 1].id])
    expect resumed_throughout(forced).outcome() == forced.advanced(Int.max_value()).outcome()
    forced_count += 1
  }

  expect forced_count > 100
}
