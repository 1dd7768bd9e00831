import random
import ./helpers { apart, board, color_limit, newcomers, player, problem_for, sit_out }
import ./model

fn verdict_on(
  roster: [Player],
  conditions: [Condition],
  forced: Names? = none,
  work_limit: Int = Int.max_value(),
  is_put_aside: Bool = false,  // after every slice
) -> Verdict {
  var latest = Inquiry(problem_for(roster, conditions, forced))
  while not latest.is_finished() {
    latest = latest.advanced(work_limit)
    if is_put_aside { latest.put_aside() }
  }

  latest.verdict
}

test "the blame is as trying every round gives it, with or without a pair, however it's sliced" {
  var rng = random.new(10), sizes = List<Size>()
  for trial in 0..1500 {
    roster = model.random_roster(edit rng)
    conditions = model.random_conditions(edit rng, roster, most: 9)
    if conditions.is_empty() { continue }

    var legal = model.legal_rounds(roster), forced: Names? = none
    if trial % 3 == 0 and roster[0].is_active and roster[1].is_active {
      forced = ["p0", "p1"]
      legal.retain(round => model.has_pair(round, "p0", "p1"))
    }

    if not model.keeping(roster, conditions, legal).is_empty() { continue }
    verdict = verdict_on(roster, conditions, forced)
    expect verdict_on(roster, conditions, forced, work_limit: 1) == verdict
    expect verdict_on(roster, conditions, forced, work_limit: 1, is_put_aside: true) == verdict
    if verdict is :conflict(blamed) {
      expect model.is_fair_blame(roster, conditions, legal, blamed)
      sizes.push(blamed.size)
    } else {
      expect verdict is :impossible(_) and legal.is_empty()
      sizes.push(0)
    }
  }

  expect [0, 1, 2].all(size => sizes.count(seen => seen == size) > 30) and sizes.has(3)
}

test "of repeated conditions, only one is blamed" {
  conditions = [sit_out("p0"), color_limit(), sit_out("p0"), board("p0", "p1"), board("p0", "p1")]
  expect verdict_on(newcomers(3), conditions) == :conflict([2, 4])
}

test "two sit-outs, or two ways round for a board, conflict with each other" {
  expect verdict_on(newcomers(3), [sit_out("p0"), sit_out("p1")]) == :conflict([0, 1])
  expect verdict_on(newcomers(2), [board("p0", "p1"), board("p1", "p0")]) == :conflict([0, 1])
}

test "all of 200 conditions can be to blame, or a few that are far apart" {
  step = each(1, 5, 40)
  conditions = List.filled_by(200, at => {
    if at % step == 0 { apart("p0 p{1 + at / step}") } else { color_limit() }
  })

  // p0 is kept apart from everyone, and can't sit out.
  var roster = newcomers(200 / step + 1)
  roster[0].has_sat_out = true
  expect verdict_on(roster, conditions) == :conflict(List.filled_by(200 / step, at => at * step))
}
