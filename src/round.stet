// The search for one section's next round.
import ./condition { Condition, keeps_all }
import ./limits { Limit }
import ./matching/graph { is_perfect, twice_total }
import ./matching/search { Bookmark, Search }
import ./measures { is_no_worse }
import ./pairing {
  Pairing, has_board, has_right_colors, keeps_rules, is_seated_as, mates_in, has_legal_mates,
}
import ./seating { Seat, is_legal, tie_scale, twice_cost }
import ./section { Names, Player, Section, has_both, seat_of }
import ./shortage { Shortage }

// What a search is to solve. It stays the same through every slice, and after giving way.
pub data Problem {
  section: Frozen<Section>,
  conditions: Frozen<List<Condition>>,
  forced: Names? = none,
}

pub type Round {
  pub readonly problem: Problem,
  usual: List<Seat>,  // If a pair is forced, ties go to the round that changes these mates least.
  seat_limits: Frozen<List<Limit>>,
  pub readonly search: Search,
}
  claim limits.are_limits_for(@seat_limits.value, @problem.section.players, @problem.conditions)
  claim every mates: List<Seat> {
    is_perfect(@search.graph.value, mates)
      == is_allowed(@problem.section.players, @problem.conditions, @problem.forced, mates)
  }

  // The graph has the section's costs, apart from what breaks a tie between forced rounds.
  claim every mates: List<Seat> {
    if is_perfect(@search.graph.value, mates) {
      is_scaled(
        twice_total(@search.graph.value, mates),
        twice_cost(@problem.section.players, mates),
        @problem.forced,
      )
    }
  }

spec fn is_scaled(total: Int, cost: Int, forced: Names?) -> Bool {
  if forced is none { total == cost } else { 0 <= total - tie_scale * cost < 2 * tie_scale }
}

spec fn is_allowed(
  players: [Player],
  conditions: [Condition],
  forced: Names?,
  mates: [Seat],
) -> Bool {
  is_legal(players, mates)
    and limits.respects(players, conditions, mates)
    and if forced is some(pair) {
      has_both(players, pair) and mates[seat_of(players, pair[0])] == seat_of(players, pair[1])
    } else {
      true
    }
}

// Whether an arbiter could use this round, whatever its colors.
pub spec fn is_candidate(
  players: [Player],
  conditions: [Condition],
  forced: Names?,
  round: Pairing,
) -> Bool {
  keeps_rules(players, round)
    and keeps_all(players, conditions, round)
    and if forced is some(pair) { has_board(round, pair[0], pair[1]) } else { true }
}

pub spec fn is_impossible(players: [Player], conditions: [Condition], forced: Names?) -> Bool {
  every round: Pairing { not is_candidate(players, conditions, forced, round) }
}

pub spec fn is_answer(
  players: [Player],
  conditions: [Condition],
  forced: Names?,
  found: Pairing,
) -> Bool {
  is_candidate(players, conditions, forced, found) and has_right_colors(players, conditions, found)
}

pub spec fn is_best(
  players: [Player],
  conditions: [Condition],
  forced: Names?,
  found: Pairing,
) -> Bool {
  is_answer(players, conditions, forced, found) and every other: Pairing {
    if is_candidate(players, conditions, forced, other) { is_no_worse(players, found, other) }
  }
}

pub spec fn Problem.has_candidate(self, round: Pairing) -> Bool {
  is_candidate(@section.players, @conditions, @forced, round)
}

pub spec fn Problem.has_no_round(self) -> Bool {
  is_impossible(@section.players, @conditions, @forced)
}

pub spec fn Problem.has_answer(self, found: Pairing) -> Bool {
  is_answer(@section.players, @conditions, @forced, found)
}

pub spec fn Problem.has_best(self, found: Pairing) -> Bool {
  is_best(@section.players, @conditions, @forced, found)
}

pub type Outcome = searching(best_so_far: Pairing?) | paired(Pairing) | impossible(Shortage)

pub fn Round.new(problem: Problem) -> Round {
  require problem.forced is none
  claim identical(result.problem, problem)

  players = problem.section.players
  seat_limits = Frozen.of(limits.for_seats(players, problem.conditions))
  search = Search(limits.graph_for(players, problem.conditions, seat_limits.value))
  Round { problem, usual: [], seat_limits, search }
}

// The seats' mates in the best round, once the search has found it.
pub fn Round.best(self) -> [Seat]? {
  if @search.finding is :cheapest(mates) { mates } else { none }
}

// Starts a search for the best round that has `pair`, and otherwise changes this one the least.
pub fn Round.forcing(self, pair: Names) -> Round {
  require @problem.forced is none
  claim identical(result.problem, Problem { ..@problem, forced: pair })

  @narrowed_to(pair, @best() else panic("a pair is only forced on a round that has been paired"))
}

// Starts a search that's only meant to settle whether there's any such round. It begins with the
// mates that an `earlier` trial found.
pub fn Round.trial(problem: Problem, earlier: [Seat?]) -> Round {
  claim identical(result.problem, problem)

  var started = Round.with_usual(problem, none)
  started.search.start_from(earlier)
  started
}

// How many players have a place in the round that's being built.
pub fn Round.placed(self) -> Size { @search.paired_among(@problem.section.players.size) }

// An unfinished search without its graph. It still knows what to reply if its deadline comes.
pub type PausedRound {
  pub readonly problem: Problem,
  pub readonly best_so_far: Pairing?,
  pub readonly placed: Size,
  usual: List<Seat>,
  bookmark: Bookmark,
}
  claim if @best_so_far is some(found) { @problem.has_answer(found) }

pub fn Round.paused(self) -> PausedRound {
  claim identical(result.problem, @problem)

  :searching(best_so_far) = @outcome() else panic("a finished search isn't paused")
  PausedRound {
    problem: @problem,
    best_so_far,
    placed: @placed(),
    usual: @usual,
    bookmark: @search.bookmark(),
  }
}

// Builds the graph again, and goes on from where it was.
pub fn PausedRound.resumed(self) -> Round {
  claim identical(result.problem, @problem)

  var started = Round.with_usual(@problem, @usual)
  started.search.go_to(@bookmark)
  started
}

// Starts a search for any problem. With no `usual` mates, no tie between forced rounds is broken.
fn Round.with_usual(problem: Problem, usual: [Seat]?) -> Round {
  claim identical(result.problem, problem)

  unforced = Round(Problem { ..problem, forced: none })
  pair = problem.forced else return unforced
  themselves = List<Seat>.filled_by(unforced.search.graph.value.size(), seat => seat)
  unforced.narrowed_to(pair, usual else themselves)
}

fn Round.narrowed_to(self, pair: Names, usual: [Seat]) -> Round {
  require @problem.forced is none
  claim identical(result.problem, Problem { ..@problem, forced: pair })

  (one, other) = (@seat_for(pair[0]), @seat_for(pair[1]))
  narrowed = seating.forcing(@search.graph.value, one, other, usual, @problem.section.players.size)
  Round {
    problem: Problem { ..@problem, forced: pair },
    usual: copy usual,
    seat_limits: @seat_limits,
    search: Search(narrowed),
  }
}

fn Round.seat_for(self, id: Str) -> Seat {
  @problem.section.players.find_where(player => player.id == id)
    else panic("only active players are forced")
}

// It works on a copy, so that a slice which is cut off leaves the round as it was.
pub fn Round.advanced(self, work_limit: Int) -> Round {
  claim identical(result.problem, @problem)

  var next = @search
  next.advance(work_limit)
  Round { ..self, search: next }
}

pub fn Round.look_for_any(edit self, work_limit: Int, edit work: Int) {
  claim identical(@problem, old @problem)

  @search.look_for_any(work_limit, edit work)
}

pub fn Round.outcome(self) -> Outcome {
  claim if result is :paired(found) { @problem.has_best(found) }
  claim if result is :searching(some(found)) { @problem.has_answer(found) }

  claim if result is :impossible(_) { @problem.has_no_round() }

  players = @problem.section.players
  match @search.finding {
    :nothing_yet => :searching(none)
    :possible(mates) => :searching(@pairing_of(mates))
    :cheapest(mates) => {
      found = @pairing_of(mates)
      prove every other: Pairing {
        if @problem.has_candidate(other) { is_no_worse(players, found, other) }
      } by {
        cheapest_is_no_worse(self, mates, found, other)
      }

      :paired(found)
    }
    :impossible(why) => {
      prove every other: Pairing {
        if @problem.has_candidate(other) { false }
      } by {
        candidate_is_matching(self, other)
      }

      :impossible(Shortage(players, why))
    }
  }
}

fn Round.pairing_of(self, mates: List<Seat>) -> Pairing {
  proved require is_perfect(@search.graph.value, mates)
  claim @problem.has_answer(result)
  claim is_seated_as(@problem.section.players, result, mates)

  found = Pairing(@problem.section.players, mates, @seat_limits.value)
  proof limits.limits_keep_conditions(
    @problem.section.players, @problem.conditions, @seat_limits.value, mates, found,
  )
  found
}

proof fn candidate_is_matching(round: Round, other: Pairing) {
  require round.problem.has_candidate(other)
  claim is_perfect(round.search.graph.value, mates_in(round.problem.section.players, other))

  players = round.problem.section.players
  has_legal_mates(players, other)
  limits.kept_conditions_are_respected(
    players,
    round.problem.conditions,
    mates_in(players, other),
    other,
  )
}

proof fn cheapest_is_no_worse(round: Round, mates: List<Seat>, found: Pairing, other: Pairing) {
  require round.search.finding == :cheapest(mates),
    is_seated_as(round.problem.section.players, found, mates)
  require is_answer(round.problem.section.players, round.problem.conditions, none, found),
    round.problem.has_candidate(other)
  claim is_no_worse(round.problem.section.players, found, other)

  players = round.problem.section.players
  rival = mates_in(players, other)
  has_legal_mates(players, other)
  candidate_is_matching(round, other)

  // A tie-break can hide a difference of one, but both sides are even.
  prove twice_cost(players, mates) <= twice_cost(players, rival) + 1
  measures.cost_by_seats(players, found, mates)
  measures.cost_by_seats(players, other, rival)  // The rival is counted the same way.
  measures.cheaper_is_no_worse(players, round.problem.conditions, found, other)
}
