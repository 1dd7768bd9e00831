// The costs in seating.stet rank rounds as the three measures do.
part of measures

// A round's cost leaves out who has White, and counts each board the better way round.
pub spec fn round_cost(players: [Player], round: Pairing) -> Int {
  seating.sit_out_weight * sit_out_points(players, round)
    + seating.gap_weight * total_gaps(players, round.boards)
    + round.boards.sum(board => clash_on(players, board))
}

spec fn clash_on(players: [Player], board: Board) -> Int {
  seating.clash_between(players, white_seat(players, board), black_seat(players, board))
}

pub proof fn cost_by_seats(players: [Player], round: Pairing, mates: [Seat]) {
  require players.all_distinct(player => player.id), keeps_rules(players, round)
  require seating.is_legal(players, mates), pairing.is_seated_as(players, round, mates)
  claim seating.twice_cost(players, mates) == 2 * round_cost(players, round)

  pairing.count_of_boards(players, round)
  pairing.sum_over_places(players, round, seat => seat_cost(players, mates, seat))
  prove every board in round.boards {
    seat_cost(players, mates, white_seat(players, board)) == board_cost(players, board)
      and seat_cost(players, mates, black_seat(players, board)) == board_cost(players, board)
  }

  add_up_boards(
    players,
    round.boards,
    board => seat_cost(players, mates, white_seat(players, board)),
  )
  add_up_boards(
    players,
    round.boards,
    board => seat_cost(players, mates, black_seat(players, board)),
  )
}

spec fn board_cost(players: [Player], board: Board) -> Int {
  seating.gap_weight * gap_on(players, board) + clash_on(players, board)
}

proof fn add_up_boards(players: [Player], boards: [Board], cost: fn(Board) -> Int) {
  require every board in boards { cost(board) == board_cost(players, board) }
  claim boards.sum(cost)
    == seating.gap_weight * total_gaps(players, boards)
      + boards.sum(board => clash_on(players, board))
}

pub proof fn cheaper_is_no_worse(players: [Player], a: Pairing, b: Pairing) {
  require players.size <= section.max_players, players.all_distinct(player => player.id)
  require keeps_rules(players, a), keeps_rules(players, b), pairing.has_right_colors(players, [], a)
  require round_cost(players, a) <= round_cost(players, b)
  claim is_no_worse(players, a, b)

  totals_are_limited(players, a)
  totals_are_limited(players, b)
  sum_le(a.boards, board => unmet_on(players, board), board => clash_on(players, board))

  // b may have its colors the wrong way round, which only makes it worse.
  sum_le(b.boards, board => clash_on(players, board), board => unmet_on(players, board))
}

proof fn totals_are_limited(players: [Player], round: Pairing) {
  require players.size <= section.max_players, players.all_distinct(player => player.id)
  require keeps_rules(players, round)
  claim 0 <= total_gaps(players, round.boards) <= seating.max_boards * seating.widest_gap
  claim 0
    <= round.boards.sum(board => clash_on(players, board))
    <= seating.max_boards * colors.urgent

  pairing.count_of_boards(players, round)
}
