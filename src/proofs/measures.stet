// The costs in seating.stet rank rounds as the three measures do.
part of measures

// A round's cost leaves out who has White, and counts each board the better way round.
pub spec fn round_cost(players: [Player], round: Pairing) -> Int {
  seating.sit_out_weight * sit_out_points(players, round)
    + seating.gap_weight * total_gaps(players, round.boards)
    + round.boards.sum(board => clash_on(players, board))
}

spec fn clash_on(players: [Player], board: Board) -> Int {
  seating.clash_between(players, white_seat(players, board), black_seat(players, board))
}

pub proof fn cost_by_seats(players: [Player], round: Pairing, mates: [Seat]) {
  require players.all_distinct(player => player.id), keeps_rules(players, round)
  require seating.is_legal(players, mates), pairing.is_seated_as(players, round, mates)
  claim seating.twice_cost(players, mates) == 2 * round_cost(players, round)

  pairing.count_of_boards(players, round)
  pairing.sum_over_places(players, round, seat => seat_cost(players, mates, seat))
  prove every board in round.boards {
    seat_cost(players, mates, white_seat(players, board)) == board_cost(players, board)
      and seat_cost(players, mates, black_seat(players, board)) == board_cost(players, board)
  }

  add_up_boards(
    players,
    round.boards,
    board => seat_cost(players, mates, white_seat(players, board)),
  )
  add_up_boards(
    players,
    round.boards,
    board => seat_cost(players, mates, black_seat(players, board)),
  )
}

spec fn board_cost(players: [Player], board: Board) -> Int {
  seating.gap_weight * gap_on(players, board) + clash_on(players, board)
}

proof fn add_up_boards(players: [Player], boards: [Board], cost: fn(Board) -> Int) {
  require every board in boards { cost(board) == board_cost(players, board) }
  claim boards.sum(cost)
    == seating.gap_weight * total_gaps(players, boards)
      + boards.sum(board => clash_on(players, board))
}

pub proof fn cheaper_is_no_worse(
  players: [Player],
  conditions: [Condition],
  a: Pairing,
  b: Pairing,
) {
  require players.size <= section.max_players, players.all_distinct(player => player.id)
  require keeps_rules(players, a), keeps_rules(players, b)
  require keeps_all(players, conditions, a), keeps_all(players, conditions, b)
  require pairing.has_right_colors(players, conditions, a)
  require round_cost(players, a) <= round_cost(players, b)
  claim is_no_worse(players, a, b)

  totals_are_limited(players, a)
  totals_are_limited(players, b)

  // Only a fixed board of a's can be the worse way round, and then b has it too.
  prove every board in a.boards {
    a.boards.count_of(board) == 1 and (excess_on(players, board) == 0 or b.boards.has(board))
  } by {
    pairing.board_is_alone(players, a, board)
  }

  sum_of_subset(a.boards, b.boards, board => excess_on(players, board))
  add_up_excess(players, a.boards)
}

// The need that swapping a board's colors would meet.
spec fn excess_on(players: [Player], board: Board) -> Int {
  claim result >= 0

  unmet_on(players, board) - clash_on(players, board)
}

proof fn add_up_excess(players: [Player], boards: [Board]) {
  claim total_unmet(players, boards)
    == boards.sum(board => clash_on(players, board))
      + boards.sum(board => excess_on(players, board))
}

proof fn sum_of_subset(few: [Board], many: [Board], f: fn(Board) -> Int) {
  require every board in many { f(board) >= 0 }
  require every board in few {
    few.count_of(board) == 1 and (f(board) == 0 or many.has(board))
  }

  decreases few.size
  claim few.sum(f) <= many.sum(f)

  if few.last() is some(last) {
    rest = few[..few.size - 1]
    if many.find_where(board => board == last) is some(at) {
      sum_of_subset(rest, many.without(at), f)
    } else {
      sum_of_subset(rest, many, f)
    }
  }
}

proof fn totals_are_limited(players: [Player], round: Pairing) {
  require players.size <= section.max_players, players.all_distinct(player => player.id)
  require keeps_rules(players, round)
  claim 0 <= total_gaps(players, round.boards) <= seating.max_boards * seating.widest_gap
  claim 0
    <= round.boards.sum(board => clash_on(players, board))
    <= seating.max_boards * colors.urgent

  pairing.count_of_boards(players, round)
}
