// Turns a section into a graph. Each active player has a seat, numbered by rank. If there's an odd
// number of them, one more seat stands for the sit-out, and whoever is paired with it sits out.
import ./colors
import ./matching/graph {
  Graph, Vertex, cost_of, is_perfect, mate_of, no_edge, pairs_off, twice_total,
}
import ./section { Game, Player, PlayerId, have_met, lists, max_players, max_score, seat_of }

pub type Seat = Vertex

// It's none for the sit-out's seat.
pub fn id_at(players: [Player], seat: Seat) -> PlayerId? { players.get(seat)?.id }

pub spec fn games_at(players: [Player], seat: Int) -> [Game] {
  if 0 <= seat < players.size { players[seat].games } else { [] }
}

pub spec fn half_points_at(players: [Player], seat: Int) -> Int {
  claim 0 <= result <= 2 * max_score

  if 0 <= seat < players.size { players[seat].score.units / 5 } else { 0 }
}

pub spec fn gap_between(players: [Player], a: Int, b: Int) -> Int {
  claim 0 <= result <= widest_gap

  gap = half_points_at(players, a) - half_points_at(players, b)
  gap * gap
}

// The need for a color that goes unmet, whichever of the two has White.
pub spec fn clash_between(players: [Player], a: Int, b: Int) -> Int {
  claim 0 <= result <= colors.urgent

  (one, other) = (games_at(players, a), games_at(players, b))
  min(colors.unmet_need(one, other), colors.unmet_need(other, one))
}

pub spec fn seat_count(players: [Player]) -> Int { players.size + players.size % 2 }

pub spec fn may_meet(players: [Player], a: Int, b: Int) -> Bool {
  match (players.get(a), players.get(b)) {
    (some(one), some(other)) => a != b and not have_met(one, other)
    (some(one), none) | (none, some(one)) => not one.has_sat_out
    (none, none) => false
  }
}

// The rules of a round, where `mates[seat]` is the seat across the board.
pub spec fn is_legal(players: [Player], mates: [Seat]) -> Bool {
  mates.size == seat_count(players)
    and pairs_off(mates)
    and every seat in 0..mates.size { may_meet(players, seat, mates[seat]) }
}

pub const max_boards = max_players / 2
pub const widest_gap = (2 * max_score).pow(2)

// A clash of colors has weight 1. Each other weight is more than a whole round can cost in the
// things that matter less. The dearest round costs about 10^15.
pub const gap_weight = max_boards * colors.urgent + 1
pub const sit_out_weight = gap_weight * (max_boards * widest_gap + 1)

spec fn pair_cost(players: [Player], a: Int, b: Int) -> Int {
  if max(a, b) == players.size { return sit_out_weight * half_points_at(players, min(a, b)) }
  gap_weight * gap_between(players, a, b) + clash_between(players, a, b)
}

pub spec fn seat_cost(players: [Player], mates: [Seat], seat: Int) -> Int {
  pair_cost(players, seat, mate_of(mates, seat))
}

// Each pair is counted from both ends.
pub spec fn twice_cost(players: [Player], mates: [Seat]) -> Int {
  range_list(0, mates.size).sum(seat => seat_cost(players, mates, seat))
}

pub fn graph_for(players: [Player]) -> Graph {
  proved require players.all_distinct(player => player.id)
  claim every mates: List<Seat> { is_perfect(result, mates) == is_legal(players, mates) }
  claim every mates: List<Seat> {
    if is_perfect(result, mates) { twice_total(result, mates) == twice_cost(players, mates) }
  }

  listed = listed_opponents(players)
  records = players.map(player => colors.Record(player.games))
  size = players.size + players.size % 2
  costs = List.filled_by(size, a => List.filled_by(size, b => {
    if a == b {
      no_edge
    } else if max(a, b) == players.size {
      sit_out_cost(players[min(a, b)])
    } else if listed[a][b] or listed[b][a] {
      no_edge
    } else {
      gap_weight * squared_gap(players[a], players[b]) + colors.clash(records[a], records[b])
    }
  }))

  Graph { costs }
}

// It leaves room below a cost for a count of the players who were moved.
pub const tie_scale = max_players + 1

// The same graph, except that seats a and b can only be paired with each other. Ties go to the
// matching that moves the fewest players from their places in `usual`. A new board moves two and a
// new sit-out one, so that also changes the fewest boards.
//
// This raises the dearest round to 1.16 * 10^18. No price or discount in the search is more than
// twice its round's cost, so no sum is more than six times that, which an Int can hold.
pub fn forcing(graph: Graph, a: Seat, b: Seat, usual: [Seat], player_count: Size) -> Graph {
  require a < graph.size(), b < graph.size()
  claim every mates: List<Seat> {
    is_perfect(result, mates) == (is_perfect(graph, mates) and mates[a] == b)
  }

  claim every mates: List<Seat> {
    if is_perfect(result, mates) {
      0 <= twice_total(result, mates) - tie_scale * twice_total(graph, mates) <= 2 * mates.size
    }
  }

  size = graph.size()
  costs = List.filled_by(size, u => List.filled_by(size, v => {
    splits_pair = (u == a or u == b) != (v == a or v == b)
    if splits_pair or not graph.has_edge(u, v) {
      no_edge
    } else {
      moved = if usual[u] == v { 0 } else { Int(u < player_count) + Int(v < player_count) }
      tie_scale * graph.costs[u][v] + moved
    }
  }))

  Graph { costs }
}

fn sit_out_cost(player: Player) -> Int {
  if player.has_sat_out { no_edge } else { sit_out_weight * player.half_points() }
}

// It's squared so that one wide gap is worse than several narrow ones.
pub fn squared_gap(a: Player, b: Player) -> Int {
  claim result >= 0

  gap = a.half_points() - b.half_points()
  gap * gap
}

// `result[a][b]` says whether the player in seat a lists the one in seat b as an opponent.
fn listed_opponents(players: [Player]) -> List<List<Bool>> {
  proved require players.all_distinct(player => player.id)
  claim result.size == players.size
  claim every a, row in result {
    row.size == players.size and every b, other in players { row[b] == lists(players[a], other.id) }
  }

  seats = seats_by_id(players)
  players.map(player => {
    var row = List.filled(players.size, false)
    for done, game in player.games {
      invariant every b, other in players {
        row[b] == any past in player.games[..done] { past.opponent == other.id }
      }

      // An opponent who is no longer active has no seat.
      if seats.get(game.opponent) is some(seat) { row[seat] = true }
    }

    row
  })
}

pub fn seats_by_id(players: [Player]) -> Map<PlayerId, Seat> {
  proved require players.all_distinct(player => player.id)
  claim every id, seat in result { seat < players.size and seat == seat_of(players, id) }
  claim every seat, player in players { result.get(player.id) == seat }

  var seats = Map<PlayerId, Seat>()
  for seat, player in players { seats[player.id] = seat }

  seats
}
