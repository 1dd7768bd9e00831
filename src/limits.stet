// Turns the arbiter's conditions into a limit for each seat. Whether two seats may be paired then
// depends on just their two limits, so conditions only take edges out of a section's graph.
import bitset { BitSet }
import ./colors { Record, need_for }
import ./condition { Condition, covers, keeps, keeps_all, named_in }
import ./matching/graph { Graph, cost_of, is_perfect, mate_of, no_edge, twice_total }
import ./pairing { Board, Pairing, black_seat, is_seated_as, keeps_rules, white_seat }
import ./seating { Seat, is_legal, twice_cost }
import ./section { Color, Player, PlayerId, seat_of }

part proofs/limits

// The sets have positions in the list of conditions.
pub type Limit {
  groups: BitSet = BitSet.new(),  // those that keep it apart from the other seats that they name
  ties: BitSet = BitSet.new(),    // those that pair it with the one other seat that they name
  may_have_white: Bool = true,
  may_have_black: Bool = true,
}

pub fn allow_colors(white: Limit, black: Limit) -> Bool {
  white.may_have_white and black.may_have_black
}

fn allow_pair(one: Limit, other: Limit) -> Bool {
  (allow_colors(one, other) or allow_colors(other, one))
    and not one.groups.has_any(other.groups)
    and one.ties.has_all(other.ties)
    and other.ties.has_all(one.ties)
}

// The last is for the sit-out's seat, even if the section has none.
pub fn for_seats(players: [Player], conditions: [Condition]) -> List<Limit> {
  proved require players.all_distinct(player => player.id)
  claim are_limits_for(result, players, conditions)

  seats = seating.seats_by_id(players)
  named = conditions.map(each => seats_of(each, players, seats))
  List.filled_by(players.size + 1, seat => if seat < players.size {
    for_player(players[seat], conditions, named.map(set => set.has(seat)))
  } else {
    for_sit_out(conditions)
  })
}

// An inactive player has no seat.
fn seats_of(each: Condition, players: [Player], seats: Map<PlayerId, Seat>) -> BitSet {
  proved require every id, seat in seats { seat < players.size and players[seat].id == id }
  proved require every seat, player in players { seats.get(player.id) == seat }
  claim every seat, player in players { result.has(seat) == named_in(each).has(player.id) }

  ids = each.ids()
  var found = BitSet.new()
  for done, id in ids.value {
    invariant every seat, player in players { found.has(seat) == ids.value[..done].has(player.id) }

    if seats.get(id) is some(seat) { found.add(seat) }
  }

  found
}

fn for_player(player: Player, conditions: [Condition], is_named: [Bool]) -> Limit {
  proved require is_named.size == conditions.size
  proved require every at, each in conditions { is_named[at] == named_in(each).has(player.id) }
  claim has_sets_for(result, player.id, conditions)
  claim result.may_have_white == every each in conditions { not denies(each, player, :white) }
  claim result.may_have_black == every each in conditions { not denies(each, player, :black) }

  need = Record(player.games).need
  var limit = Limit {}
  for at, each in conditions {
    invariant limit.may_have_white
      == every done in 0..at { not denies(conditions[done], player, :white) }
    invariant limit.may_have_black
      == every done in 0..at { not denies(conditions[done], player, :black) }

    match each {
      :apart(_) => if is_named[at] { limit.groups.add(at) }
      :color_limit(scope) => if is_named[at] or scope.players is none {
        if need == colors.urgent { limit.may_have_black = false }
        if need == -colors.urgent { limit.may_have_white = false }
      }
      :board(fixed) => {
        if is_named[at] { limit.ties.add(at) }
        if player.id == fixed.white { limit.may_have_black = false }
        if player.id == fixed.black { limit.may_have_white = false }
      }
      :sit_out(_) => if is_named[at] { limit.ties.add(at) }
    }
  }

  limit
}

fn for_sit_out(conditions: [Condition]) -> Limit {
  claim has_sets_for(result, none, conditions) and result.may_have_white and result.may_have_black

  var limit = Limit {}
  for at, each in conditions {
    if each is :sit_out(_) { limit.ties.add(at) }
  }

  limit
}

// The section's graph, less the edges that would break a condition.
pub fn graph_for(players: [Player], conditions: [Condition], limits: [Limit]) -> Graph {
  proved require players.all_distinct(player => player.id),
    are_limits_for(limits, players, conditions)
  claim every mates: List<Seat> {
    is_perfect(result, mates) == (is_legal(players, mates) and respects(players, conditions, mates))
  }

  claim every mates: List<Seat> {
    if is_perfect(result, mates) { twice_total(result, mates) == twice_cost(players, mates) }
  }

  if conditions.is_empty() { return seating.graph_for(players) }

  // No seat's limit can say this. The extra vertex keeps an empty section from being paired off.
  if places_inactive_player(players, conditions) {
    return Graph { costs: List.filled(players.size + 1, List.filled(players.size + 1, no_edge)) }
  }

  prove every a, one in limits {
    every b, other in limits {
      allow_pair(one, other) == may_pair(players, conditions, a, b)
    }
  }

  narrowed(seating.graph_for(players), limits)
}

fn narrowed(take whole: Graph, limits: [Limit]) -> Graph {
  claim every mates: List<Seat> {
    is_perfect(result, mates)
      == (is_perfect(old whole, mates)
        and every seat in 0..mates.size { is_allowed(limits, seat, mates[seat]) })
  }

  claim every mates: List<Seat> {
    if is_perfect(result, mates) { twice_total(result, mates) == twice_total(old whole, mates) }
  }

  for a, edit row in whole.costs { narrow_row(edit row, a, limits) }

  prove every a in 0..whole.costs.size {
    every b in 0..whole.costs.size {
      cost_of(whole, a, b)
        == if is_allowed(limits, a, b) { cost_of(old whole, a, b) } else { no_edge }
    }
  }

  whole
}

fn narrow_row(edit row: List<Int>, a: Seat, limits: [Limit]) {
  claim row.size == (old row).size
  claim every b, cost in row {
    cost == if is_allowed(limits, a, b) { (old row)[b] } else { no_edge }
  }

  for b, edit cost in row {
    if not allow_pair(limits[a], limits[b]) { cost = no_edge }
  }
}

fn places_inactive_player(players: [Player], conditions: [Condition]) -> Bool {
  proved require players.all_distinct(player => player.id)
  claim result == any each in conditions { not has_seats(players, each) }

  seats = seating.seats_by_id(players)
  conditions.any(each => match each {
    :board(fixed) => not (seats.has(fixed.white) and seats.has(fixed.black))
    :sit_out(chosen) => not seats.has(chosen.player)
    :apart(_) | :color_limit(_) => false
  })
}
