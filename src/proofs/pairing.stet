// Every pairing that keeps the rules is some legal list of mates. So what the search has shown of
// all such lists holds of any round that an arbiter could write out.
part of pairing

// Adding something up board by board is the same as adding it up seat by seat.
pub proof fn sum_over_places(players: [Player], pairing: Pairing, f: fn(Int) -> Int) {
  require players.all_distinct(player => player.id), keeps_rules(players, pairing)
  claim range_list(0, players.size).sum(f)
    == pairing.boards.sum(board => f(white_seat(players, board)))
      + pairing.boards.sum(board => f(black_seat(players, board)))
      + (if pairing.sit_out is none { 0 } else { f(sit_out_seat(players, pairing)) })

  boards = pairing.boards
  whites = boards.map(board => white_seat(players, board))
  blacks = boards.map(board => black_seat(players, board))
  rest: [Int] = if pairing.sit_out is none { [] } else { [sit_out_seat(players, pairing)] }
  prove every seat in 0..players.size { (whites + blacks + rest).count_of(seat) == 1 } by {
    id = players[seat].id
    count_of_mapped(boards, board => white_seat(players, board), seat, board => board.white == id)
    count_of_mapped(boards, board => black_seat(players, board), seat, board => board.black == id)
  }

  sum_over_each_once(whites + blacks + rest, players.size, f)
}

proof fn count_of_mapped(
  boards: [Board],
  f: fn(Board) -> Int,
  value: Int,
  test: fn(Board) -> Bool,
) {
  require every board in boards { test(board) == (f(board) == value) }
  claim boards.map(f).count_of(value) == boards.count(test)
}

proof fn sum_over_each_once(seats: [Int], size: Int, f: fn(Int) -> Int) {
  require every seat in seats { 0 <= seat < size }
  require every seat in 0..size { seats.count_of(seat) == 1 }
  claim seats.sum(f) == range_list(0, size).sum(f)

  prove every seat in 0..size { range_list(0, size).count_of(seat) == 1 }
  prove is_permutation(seats, range_list(0, size))
}

pub proof fn count_of_boards(players: [Player], pairing: Pairing) {
  require players.all_distinct(player => player.id), keeps_rules(players, pairing)
  claim players.size == 2 * pairing.boards.size + Int(pairing.sit_out is not none)

  sum_over_places(players, pairing, _ => 1)
}

spec fn mate_in(players: [Player], pairing: Pairing, seat: Int) -> Seat {
  require players.size <= max_players
  claim result <= players.size

  player = players.get(seat) else return sit_out_seat(players, pairing)
  if pairing.boards.first_where(board => board.white == player.id) is some(own) {
    return black_seat(players, own)
  }

  if pairing.boards.first_where(board => board.black == player.id) is some(own) {
    return white_seat(players, own)
  }

  players.size
}

pub spec fn mates_in(players: [Player], pairing: Pairing) -> List<Seat> {
  require players.size <= max_players

  range_list(0, seat_count(players)).map(seat => mate_in(players, pairing, seat))
}

pub proof fn has_legal_mates(players: [Player], pairing: Pairing) {
  require players.size <= max_players
  require players.all_distinct(player => player.id), keeps_rules(players, pairing)
  claim is_legal(players, mates_in(players, pairing))
  claim is_seated_as(players, pairing, mates_in(players, pairing))

  prove every seat in 0..seat_count(players) {
    are_mates(players, pairing, seat, mate_in(players, pairing, seat))
  } by {
    seat_has_mate(players, pairing, seat)
  }
}

spec fn are_mates(players: [Player], pairing: Pairing, a: Int, b: Int) -> Bool {
  require players.size <= max_players

  mate_in(players, pairing, a) == b
    and mate_in(players, pairing, b) == a
    and may_meet(players, a, b)
}

proof fn seat_has_mate(players: [Player], pairing: Pairing, seat: Int) {
  require players.size <= max_players, 0 <= seat < seat_count(players)
  require players.all_distinct(player => player.id), keeps_rules(players, pairing)
  claim are_mates(players, pairing, seat, mate_in(players, pairing, seat))
  claim mate_in(players, pairing, seat) < seat_count(players)

  count_of_boards(players, pairing)
  if pairing.boards.first_where(
    board => white_seat(players, board) == seat or black_seat(players, board) == seat
  ) is some(own) {
    board_has_mates(players, pairing, own)
  }
}

proof fn board_has_mates(players: [Player], pairing: Pairing, own: Board) {
  require players.size <= max_players, pairing.boards.has(own)
  require players.all_distinct(player => player.id), keeps_rules(players, pairing)
  claim are_mates(players, pairing, white_seat(players, own), black_seat(players, own))

  match_is_unique(pairing.boards, own, board => board.white == own.white)
  match_is_unique(pairing.boards, own, board => board.black == own.black)
}

proof fn match_is_unique(boards: [Board], own: Board, test: fn(Board) -> Bool) {
  require boards.has(own), test(own), boards.count(test) <= 1
  claim every board in boards {
    if test(board) { board == own }
  }
}

pub spec fn has_players(players: [Player], board: Board) -> Bool {
  white_seat(players, board) < players.size
    and black_seat(players, board) < players.size
    and board.white != board.black
}

pub proof fn has_a_place(players: [Player], pairing: Pairing, seat: Int) {
  require keeps_rules(players, pairing), 0 <= seat < players.size
  claim pairing.sit_out == players[seat].id or any board in pairing.boards {
    board.white == players[seat].id or board.black == players[seat].id
  }
}

// A board's players have no other place.
pub proof fn board_is_alone(players: [Player], pairing: Pairing, own: Board) {
  require keeps_rules(players, pairing), pairing.boards.has(own)
  claim pairing.sit_out != own.white and pairing.sit_out != own.black
  claim pairing.boards.count_of(own) == 1
  claim every board in pairing.boards { board.white != own.black and board.black != own.white }
  claim every board in pairing.boards {
    if board.white == own.white or board.black == own.black { board == own }
  }

  // Each of its players has one place, so no other board has the same White or the same Black.
  match_is_unique(pairing.boards, own, board => board.white == own.white)
  match_is_unique(pairing.boards, own, board => board.black == own.black)
}
