// Turns the arbiter's conditions into a limit for each seat. Whether two seats may be paired then
// depends on just their two limits, so conditions only take edges out of a section's graph.
import bitset { BitSet }
import ./colors { Record }
import ./condition { Condition }
import ./matching/graph { Graph, no_edge }
import ./seating { Seat }
import ./section { Player, PlayerId }

// The sets have positions in the list of conditions.
pub type Limit {
  groups: BitSet = BitSet.new(),  // those that keep it apart from the other seats that they name
  ties: BitSet = BitSet.new(),    // those that pair it with the one other seat that they name
  may_have_white: Bool = true,
  may_have_black: Bool = true,
}

pub fn allow_colors(white: Limit, black: Limit) -> Bool {
  white.may_have_white and black.may_have_black
}

fn allow_pair(one: Limit, other: Limit) -> Bool {
  (allow_colors(one, other) or allow_colors(other, one))
    and not one.groups.has_any(other.groups)
    and one.ties.has_all(other.ties)
    and other.ties.has_all(one.ties)
}

// The last is for the sit-out's seat, even if the section has none.
pub fn for_seats(players: [Player], conditions: [Condition]) -> List<Limit> {
  proved require players.all_distinct(player => player.id)

  seats = seating.seats_by_id(players)
  named = conditions.map(each => seats_of(each.ids().value, seats))
  List.filled_by(players.size + 1, seat => if seat < players.size {
    for_player(players[seat], conditions, named.map(set => set.has(seat)))
  } else {
    for_sit_out(conditions)
  })
}

// An inactive player has no seat.
fn seats_of(ids: [PlayerId], seats: Map<PlayerId, Seat>) -> BitSet {
  var found = BitSet.new()
  for id in ids {
    if seats.get(id) is some(seat) { found.add(seat) }
  }

  found
}

fn for_player(player: Player, conditions: [Condition], is_named: [Bool]) -> Limit {
  need = Record(player.games).need
  var limit = Limit {}
  for at, each in conditions {
    match each {
      :apart(_) => if is_named[at] { limit.groups.add(at) }
      :color_limit(scope) => if is_named[at] or scope.players is none {
        if need == colors.urgent { limit.may_have_black = false }
        if need == -colors.urgent { limit.may_have_white = false }
      }
      :board(fixed) => {
        if is_named[at] { limit.ties.add(at) }
        if player.id == fixed.white { limit.may_have_black = false }
        if player.id == fixed.black { limit.may_have_white = false }
      }
      :sit_out(_) => if is_named[at] { limit.ties.add(at) }
    }
  }

  limit
}

fn for_sit_out(conditions: [Condition]) -> Limit {
  var limit = Limit {}
  for at, each in conditions {
    if each is :sit_out(_) { limit.ties.add(at) }
  }

  limit
}

// The section's graph, less the edges that would break a condition.
pub fn graph_for(players: [Player], conditions: [Condition], limits: [Limit]) -> Graph {
  proved require players.all_distinct(player => player.id)

  if conditions.is_empty() { return seating.graph_for(players) }

  // No seat's limit can say this. The extra vertex keeps an empty section from being paired off.
  if places_inactive_player(players, conditions) {
    return Graph { costs: List.filled(players.size + 1, List.filled(players.size + 1, no_edge)) }
  }

  var whole = seating.graph_for(players)
  for a, edit row in whole.costs {
    for b, edit cost in row {
      if not allow_pair(limits[a], limits[b]) { cost = no_edge }
    }
  }

  whole
}

fn places_inactive_player(players: [Player], conditions: [Condition]) -> Bool {
  proved require players.all_distinct(player => player.id)

  seats = seating.seats_by_id(players)
  conditions.any(each => match each {
    :board(fixed) => not (seats.has(fixed.white) and seats.has(fixed.black))
    :sit_out(chosen) => not seats.has(chosen.player)
    :apart(_) | :color_limit(_) => false
  })
}
