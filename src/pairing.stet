// A round as the arbiter sees it: who plays whom with which color, and who sits out.
import ./colors { Record }
import ./condition { Condition, forbids_swap }
import ./limits { Limit, allow_colors }
import ./matching/graph { mate_of }
import ./seating { Seat, games_at, is_legal, may_meet, seat_count }
import ./section { Names, Player, PlayerId, have_met, max_players, seat_of }

part proofs/pairing

pub data Board { white: PlayerId, black: PlayerId }

// The boards are in the order of their higher-ranked players.
pub data Pairing { boards: List<Board>, sit_out: PlayerId? }

spec fn places(pairing: Pairing, id: PlayerId) -> Int {
  pairing.boards.count(board => board.white == id)
    + pairing.boards.count(board => board.black == id)
    + Int(pairing.sit_out == id)
}

spec fn is_first_meeting(players: [Player], board: Board) -> Bool {
  any white in players {
    any black in players {
      white.id == board.white and black.id == board.black and not have_met(white, black)
    }
  }
}

spec fn is_first_sit_out(players: [Player], sit_out: PlayerId?) -> Bool {
  id = sit_out else return true
  players.size % 2 == 1 and any player in players { player.id == id and not player.has_sat_out }
}

// Rules 1 to 3 of NOTES.md.
pub spec fn keeps_rules(players: [Player], pairing: Pairing) -> Bool {
  (every player in players { places(pairing, player.id) == 1 })
    and (every board in pairing.boards { is_first_meeting(players, board) })
    and is_first_sit_out(players, pairing.sit_out)
}

pub spec fn white_seat(players: [Player], board: Board) -> Int { seat_of(players, board.white) }

pub spec fn black_seat(players: [Player], board: Board) -> Int { seat_of(players, board.black) }

// The seat of the player who sits out, or `players.size` if nobody does.
pub spec fn sit_out_seat(players: [Player], pairing: Pairing) -> Int {
  if pairing.sit_out is some(id) { seat_of(players, id) } else { players.size }
}

pub spec fn is_right_way_round(players: [Player], board: Board) -> Bool {
  (white, black) = (white_seat(players, board), black_seat(players, board))
  colors.are_right(games_at(players, white), games_at(players, black), white < black)
}

pub spec fn has_right_colors(players: [Player], conditions: [Condition], pairing: Pairing) -> Bool {
  every board in pairing.boards {
    is_right_way_round(players, board)
      or any each in conditions { forbids_swap(players, each, board) }
  }
}

pub spec fn has_board(pairing: Pairing, one: PlayerId, other: PlayerId) -> Bool {
  pairing.boards.has(Board { white: one, black: other })
    or pairing.boards.has(Board { white: other, black: one })
}

pub fn Pairing.pairs(self, names: Names) -> Bool {
  claim result == has_board(self, names[0], names[1])

  @boards.has(Board { white: names[0], black: names[1] })
    or @boards.has(Board { white: names[1], black: names[0] })
}

// Whether each board and the sit-out are a pair of these mates.
pub spec fn is_seated_as(players: [Player], pairing: Pairing, mates: [Seat]) -> Bool {
  (every board in pairing.boards {
    mate_of(mates, white_seat(players, board)) == black_seat(players, board)
  }) and (pairing.sit_out is none or mate_of(mates, players.size) == sit_out_seat(players, pairing))
}

pub fn Pairing.new(players: [Player], mates: [Seat], seat_limits: [Limit]) -> Pairing {
  proved require players.all_distinct(player => player.id), is_legal(players, mates)
  claim keeps_rules(players, result)
  claim is_seated_as(players, result, mates)
  claim limits.is_colored_by(seat_limits, players, result)
  claim every seat in 0..players.size {
    if mates[seat] < players.size { has_board(result, players[seat].id, players[mates[seat]].id) }
  }

  var pairing = Pairing { boards: [], sit_out: none }
  for seat, player in players {
    invariant every at, each in players {
      places(pairing, each.id) == Int(min(at, mates[at]) < seat)
    }

    invariant every at in 0..players.size {
      if min(at, mates[at]) < seat and mates[at] < players.size {
        has_board(pairing, players[at].id, players[mates[at]].id)
      }
    }

    mate = mates[seat]
    if mate == players.size {
      pairing.sit_out = player.id
    } else if seat < mate {
      pairing.boards.push(board_for(player, players[mate], seat_limits[seat], seat_limits[mate]))
    }
  }

  pairing
}

spec fn is_allowed_or_forced(
  white: Player,
  black: Player,
  is_white_higher: Bool,
  white_limit: Limit,
  black_limit: Limit,
) -> Bool {
  (colors.are_right(white.games, black.games, is_white_higher)
      and allow_colors(white_limit, black_limit))
    or not allow_colors(black_limit, white_limit)
}

fn board_for(higher: Player, lower: Player, higher_limit: Limit, lower_limit: Limit) -> Board {
  claim (result == Board { white: higher.id, black: lower.id }
      and is_allowed_or_forced(higher, lower, true, higher_limit, lower_limit))
    or (result == Board { white: lower.id, black: higher.id }
      and is_allowed_or_forced(lower, higher, false, lower_limit, higher_limit))

  is_higher_white = if colors.higher_gets_white(Record(higher.games), Record(lower.games)) {
    allow_colors(higher_limit, lower_limit)
  } else {
    not allow_colors(lower_limit, higher_limit)
  }

  if is_higher_white {
    Board { white: higher.id, black: lower.id }
  } else {
    Board { white: lower.id, black: higher.id }
  }
}
