import random
import sim
import tasks
import ./helpers { apart, color_limit, hold, new_job, newcomers, player, withdrawn }
import ./job { Pace }
import ./memory { Ledger, Memory }
import ./model
import ./section { Player }

with Memory = Ledger(Size.largest())

// Work takes no time in a test. So these use the smallest slices, and take a second over each
// report. They run on the helper threads, as the largest section does.
fn slow_job(allowed: Duration) -> Job {
  sim.set_max_delay(0ms)
  new_job(allowed, section.max_players, Pace { slice_work: 1, report_every: 0s })
}

fn ask_slowly(
  roster: [Player],
  allowed: Duration,
  pair: Names? = none,
  conditions: [Condition] = [],
) -> (List<Progress>, Reply) {
  var job = slow_job(allowed), reports = List<Progress>()
  asked = Request("A", copy roster, conditions, pair, allowed.ms())
  reply = answer(asked, edit job, progress => {
    reports.push(progress)
    _ = tasks.sleep(1s)
  })

  (reports, reply)
}

test "an awkward section reports progress until its deadline, and then offers what it has" {
  (reports, reply) = ask_slowly(newcomers(8), 2.5s)
  expect reports.map(report => (report.placed, report.elapsed_ms)) == [(2, 0), (4, 1000), (6, 2000)]
  expect reply is :out_of_time(OutOfTime { stage: :best_pairing, best_so_far: some(found) })
    and model.is_among(model.legal_rounds(newcomers(8)), found)
}

test "wherever the deadline falls, the reply is the full answer or says that time ran out" {
  var rng = random.new(4)
  for trial in 0..400 {
    roster = model.random_roster(edit rng)
    (_, reply) = ask_slowly(roster, 500ms * (trial % 8))
    if reply is :out_of_time(late) {
      if late.best_so_far is some(found) {
        expect model.is_among(model.legal_rounds(roster), found)
      }
    } else {
      expect reply == ask_slowly(roster, 1h).1
    }
  }
}

test "a call that's canceled isn't said to have run out of time" {
  expect tasks.limit_waits(1.5s, () => ask_slowly(newcomers(8), 1h)) fails :canceled
}

fn reason_for(roster: [Player], pair: Names) -> explanation.Reason? {
  if ask_slowly(roster, 1h, pair).1 is :explained(told) { told.reason } else { none }
}

test "a pair that the rules forbid is explained, even with no time to search" {
  roster = [player("ann", 1, "w:bob"), player("bob", 0), withdrawn("cy")]
  expect reason_for(roster, ["ann", "cy"]) == :inactive
  expect ask_slowly(roster, 0s, ["bob", "ann"]).1 is :explained(told) and told.reason == :rematch
}

test "a pair has to be two players from the list" {
  roster = [player("ann", 1), withdrawn("cy")]
  expect reason_for(roster, ["ann", "ann"]) fails request.BadSection {
    mistake: :own_opponent("ann"),
    ..,
  }

  expect reason_for(roster, ["cy", "zed"]) fails request.BadSection {
    mistake: :not_listed("zed"),
    ..,
  }
}

test "the reason for not pairing two players is the one that trying every round gives" {
  var rng = random.new(6), seen = Set<explanation.Reason>()
  for _ in 0..1500 {
    roster = model.random_roster(edit rng)
    if roster.size < 2 { continue }
    :paired(best) = ask_slowly(roster, 1h).1 else continue
    expected = model.reason_against(roster, best, roster[0], roster[1])
    expect reason_for(roster, ["p0", "p1"]) == expected
    seen.add(expected)
  }

  expect seen == Set.of(explanation.Reason.all.filter(reason => reason is not :against_conditions))
}

test "a what-if that runs out of time only offers a round that has the pair" {
  // p4 to p7 have all met, and so have b and d. So both searches start with players stranded.
  roster = newcomers(4) + [
    player("p4", 0, "w:p5 w:p6 w:p7"),
    player("p5", 0, "w:p6 w:p7"),
    player("p6", 0, "w:p7"),
    player("p7", 0),
    player("a", 9),
    player("b", 9, "w:d"),
    player("c", 5),
    player("d", 5),
  ]
  var stages = Set<Stage>()
  for seconds in 0..25 {
    :out_of_time(late) = ask_slowly(roster, 1s * seconds, ["a", "c"]).1 else continue
    stages.add(late.stage)
    expect (late.best_so_far is not none) == (late.stage is :best_forced_pairing)
    if late.best_so_far is some(found) { expect model.has_pair(found, "a", "c") }
  }

  expect stages.size == 4
}

fn ask(roster: [Player], pair: Names? = none, conditions: [Condition] = []) -> Reply {
  var job = new_job(1h, roster.size)
  answer(Request("A", copy roster, conditions, pair, 3_600_000), edit job, _ => {})
}

test "a shortage can be checked by hand, with or without a forced pair" {
  var rng = random.new(7), impossible = 0, stranded = 0
  for _ in 0..1500 {
    roster = model.random_roster(edit rng)
    if roster.size < 2 { continue }
    reply = ask(roster, ["p0", "p1"])
    if ask(roster) is :impossible(why) {
      expect model.is_convincing(why, roster, [])
      expect reply == :impossible(why)
        or (reply is :explained(told) and told.reason is :inactive | :rematch)
      impossible += 1
    } else if reply is :explained(told) and told.shortage is some(why) {
      expect model.is_convincing(why, roster, ["p0", "p1"])
      stranded += 1
    }
  }

  expect impossible > 100 and stranded > 50
}

fn play(edit roster: List<Player>, next: Pairing, edit rng: random.Rng) {
  for board in next.boards {
    white_units = 5 * rng.below(3)
    for edit entry in roster {
      if entry.id == board.white {
        entry.games.push(section.Game { opponent: board.black, color: :white })
        entry.score = section.Score.units(entry.score.units + white_units)
      } else if entry.id == board.black {
        entry.games.push(section.Game { opponent: board.white, color: :black })
        entry.score = section.Score.units(entry.score.units + 10 - white_units)
      }
    }
  }

  for edit entry in roster {
    if next.sit_out == entry.id { entry.has_sat_out = true }
  }
}

// These are too large for the model. An answer is proved right, but not that there is one, and
// the late rounds, with few opponents left, are the hardest for the search.
test "whole tournaments are paired until no round is left" {
  size = each(9, 10, 15, 24, 41)
  var rng = random.new(size), roster = newcomers(size), rounds = 0
  while ask(roster) is :paired(next) {
    pair: Names = ["p0", "p{1 + rng.below(size - 1)}"]
    expect ask(roster, pair) is :explained(_)

    // Only the search's tie-break keeps this from rearranging the other boards.
    kept = next.boards[rng.below(next.boards.size)]
    expect ask(roster, [kept.black, kept.white]) is :explained(same)
      and same.reason is :already_paired
      and same.forced?.pairing == next

    play(edit roster, next, edit rng)
    rounds += 1
  }

  expect size / 2 <= rounds <= size
  expect ask(roster) is :impossible(why) and model.is_convincing(why, roster, [])
}

test "a what-if moves the sit-out if that changes fewer boards" {
  var roster = newcomers(7)
  roster[2] = player("p2", 0, "w:p1")

  // The best round is p1-p6, p5-p2 and p3-p4. Since p1 and p2 have met, one of them has to take
  // p0's sit-out, or else the third board is broken up too.
  expect ask(roster, ["p6", "p5"]) is :explained(told)
    and told.changes?.size == 5
    and told.forced is some(forced)
    and model.has_pair(forced.pairing, "p3", "p4")
}

test "under conditions, both calls get the answers that trying every round gives" {
  var rng = random.new(11), seen = Set<explanation.Reason>(), conflicts = 0
  for _ in 0..1500 {
    roster = model.random_roster(edit rng)
    conditions = model.random_conditions(edit rng, roster, most: 4)
    if conditions.is_empty() { continue }

    legal = model.legal_rounds(roster)
    (paired, reply) = (ask(roster, none, conditions), ask(roster, ["p0", "p1"], conditions))
    if paired is :paired(best) {
      :explained(told) = reply else panic("a what-if wasn't explained")
      expect told.reason == model.reason_against(roster, best, roster[0], roster[1], conditions)
      expect told.reason is :inactive | :rematch or told.best?.pairing == best
      expect_true_evidence(told, roster, conditions, legal, best)
      seen.add(told.reason)
      continue
    }

    expect reply == paired or (reply is :explained(told) and told.reason is :inactive | :rematch)
    if paired is :conflict(blame) {
      expect model.is_fair_blame(roster, conditions, legal, blame.conditions)
      conflicts += 1
    } else {
      expect legal.is_empty() and paired == ask(roster)
    }
  }

  expect seen.size == explanation.Reason.all.size and conflicts > 100
}

// `told` is about p0 and p1.
fn expect_true_evidence(
  told: explanation.Explanation,
  roster: [Player],
  conditions: [Condition],
  legal: [Pairing],
  best: Pairing,
) {
  with_pair = legal.filter(round => model.has_pair(round, "p0", "p1"))
  if told.shortage is some(why) { expect model.is_convincing(why, roster, ["p0", "p1"]) }
  if told.conditions is some(blamed) {
    expect model.is_fair_blame(roster, conditions, with_pair, blamed)
  }

  forced = told.forced else return
  kept = model.keeping(roster, conditions, with_pair)
  badness = model.badness(roster, forced.pairing)
  expect model.is_among(kept, forced.pairing) and forced.measures.color_clashes == badness.2
  expect kept.map(round => (model.badness(roster, round), model.novelty(best, round))).min()
    == (badness, model.novelty(best, forced.pairing))
}

test "under conditions, wherever the deadline falls, the reply is the full answer or out of time" {
  var rng = random.new(12), stages = Set<Stage>()
  for trial in 0..600 {
    roster = model.random_roster(edit rng)
    conditions = model.random_conditions(edit rng, roster, most: 4)
    if conditions.is_empty() { continue }

    pair: Names? = if rng.below(2) == 0 { none } else { ["p0", "p1"] }
    (_, reply) = ask_slowly(roster, 1s * (trial % 7), pair, conditions)
    if reply is :out_of_time(late) {
      stages.add(late.stage)
      found = late.best_so_far else continue
      expect model.is_among(model.keeping(roster, conditions, model.legal_rounds(roster)), found)
    } else {
      expect reply == ask(roster, pair, conditions)
    }
  }

  expect stages.size == Stage.all.size
}

test "working out the blame reports progress, and gives no conditions if time runs out" {
  // The conditions leave p0 with nobody to play, or else p2 if p0 plays p1.
  lonely = each(0, 2)
  pair: Names? = if lonely == 0 { none } else { ["p0", "p1"] }
  conditions = List.filled_by(7 - lonely, at => apart("p{lonely} p{lonely + 1 + at}"))
  (reports, reply) = ask_slowly(newcomers(8), 1h, pair, conditions)
  expect reply is :conflict(_) | :explained(explanation.Explanation { conditions: some(_), .. })

  first = reports.find_where(report => report.stage is :conflict) else panic("it wasn't reported")
  expect reports.size - first >= conditions.size
  for report in reports[first..] {
    expect report.stage is :conflict and report.placed <= report.players
    expect ask_slowly(newcomers(8), 1ms * (report.elapsed_ms + 500), pair, conditions).1
      == :out_of_time(OutOfTime { stage: :conflict, best_so_far: none })
  }
}

test "an easy section with conditions waits for no lane, and its conflict only for the light one" {
  sim.set_max_delay(0ms)
  (conditions, waited) =
    each((List.filled(1, apart("p0 p1")), 0s), (List.filled(1, apart("p0 p1 p2")), 9s))
  _ = tasks.all(
    () => hold(:light, 10s),
    () => hold(:medium, 1m),
    () => hold(:heavy, 1m),
    () => {
      _ = tasks.sleep(1s)
      started = Clock.monotonic()
      expect ask(newcomers(4), none, conditions) is :paired(_) | :conflict(_)
      expect Clock.monotonic() - started == waited
    },
  )
}

test "under a color limit, nobody in a tournament has a color three times running or goes three ahead" {
  var rng = random.new(each(0..20)), roster = newcomers(40)
  for _ in 0..9 {
    :paired(next) = ask(roster, none, [color_limit()]) else panic("a round wasn't paired")
    play(edit roster, next, edit rng)
    for entry in roster {
      leads = entry.games.map(game => if game.color is :white { 1 } else { -1 })
      expect leads.sum().abs() < 3 and leads.last_items(3).sum().abs() < 3
    }
  }
}
