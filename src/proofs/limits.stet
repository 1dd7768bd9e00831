// The seats' limits allow just those rounds that keep the conditions.
part of limits

spec fn is_grouped(id: PlayerId?, each: Condition) -> Bool {
  id is some(own) and each is :apart(group) and group.players.has(own)
}

// A none stands for the sit-out's seat.
spec fn is_tied(id: PlayerId?, each: Condition) -> Bool {
  match each {
    :board(fixed) => id == fixed.white or id == fixed.black
    :sit_out(chosen) => id is none or id == chosen.player
    :apart(_) | :color_limit(_) => false
  }
}

spec fn denies(each: Condition, player: Player, color: Color) -> Bool {
  match each {
    :color_limit(scope) => covers(scope, player.id)
      and need_for(player.games, if color is :white { :black } else { :white }) == 9
    :board(fixed) => player.id == if color is :white { fixed.black } else { fixed.white }
    :apart(_) | :sit_out(_) => false
  }
}

spec fn may_have(players: [Player], conditions: [Condition], seat: Int, color: Color) -> Bool {
  player = players.get(seat) else return true
  every each in conditions { not denies(each, player, color) }
}

spec fn id_in(players: [Player], seat: Int) -> PlayerId? { players.get(seat)?.id }

spec fn has_sets_for(limit: Limit, id: PlayerId?, conditions: [Condition]) -> Bool {
  (every at: Int {
    limit.groups.has(at) == (0 <= at < conditions.size and is_grouped(id, conditions[at]))
  })
    and every at: Int {
      limit.ties.has(at) == (0 <= at < conditions.size and is_tied(id, conditions[at]))
    }
}

spec fn is_limit_for(limit: Limit, players: [Player], conditions: [Condition], seat: Int) -> Bool {
  has_sets_for(limit, id_in(players, seat), conditions)
    and limit.may_have_white == may_have(players, conditions, seat, :white)
    and limit.may_have_black == may_have(players, conditions, seat, :black)
}

pub spec fn are_limits_for(limits: [Limit], players: [Player], conditions: [Condition]) -> Bool {
  limits.size == players.size + 1
    and every seat, limit in limits { is_limit_for(limit, players, conditions, seat) }
}

pub spec fn may_color(players: [Player], conditions: [Condition], white: Int, black: Int) -> Bool {
  may_have(players, conditions, white, :white) and may_have(players, conditions, black, :black)
}

spec fn separates(each: Condition, one: PlayerId?, other: PlayerId?) -> Bool {
  (is_grouped(one, each) and is_grouped(other, each)) or is_tied(one, each) != is_tied(other, each)
}

spec fn may_pair(players: [Player], conditions: [Condition], a: Int, b: Int) -> Bool {
  (may_color(players, conditions, a, b) or may_color(players, conditions, b, a))
    and every each in conditions { not separates(each, id_in(players, a), id_in(players, b)) }
}

spec fn has_seats(players: [Player], each: Condition) -> Bool {
  match each {
    :board(fixed) =>
      seat_of(players, fixed.white) < players.size and seat_of(players, fixed.black) < players.size
    :sit_out(chosen) => seat_of(players, chosen.player) < players.size
    :apart(_) | :color_limit(_) => true
  }
}

// Whether these mates keep the conditions, given the right colors.
pub spec fn respects(players: [Player], conditions: [Condition], mates: [Seat]) -> Bool {
  (every each in conditions { has_seats(players, each) })
    and every seat in 0..mates.size { may_pair(players, conditions, seat, mates[seat]) }
}

spec fn is_allowed(limits: [Limit], a: Int, b: Int) -> Bool {
  0 <= a < limits.size and 0 <= b < limits.size and allow_pair(limits[a], limits[b])
}

// Whether the boards have the colors that Pairing.new gives them.
pub spec fn is_colored_by(limits: [Limit], players: [Player], round: Pairing) -> Bool {
  every board in round.boards { is_turned_by(limits, players, board) }
}

pub spec fn is_turned_by(limits: [Limit], players: [Player], board: Board) -> Bool {
  white = limits.get(white_seat(players, board)) else return false
  black = limits.get(black_seat(players, board)) else return false
  (pairing.is_right_way_round(players, board) and allow_colors(white, black))
    or not allow_colors(black, white)
}

pub proof fn limits_keep_conditions(
  players: [Player],
  conditions: [Condition],
  limits: [Limit],
  mates: [Seat],
  round: Pairing,
) {
  require players.all_distinct(player => player.id), are_limits_for(limits, players, conditions)
  require is_legal(players, mates), respects(players, conditions, mates)
  require keeps_rules(players, round), is_seated_as(players, round, mates)
  require is_colored_by(limits, players, round)
  claim keeps_all(players, conditions, round)
  claim pairing.has_right_colors(players, conditions, round)

  prove every board in round.boards {
    is_permitted(players, conditions, board)
      and (pairing.is_right_way_round(players, board)
        or not may_color(
          players,
          conditions,
          black_seat(players, board),
          white_seat(players, board),
        ))
  }

  prove every each in conditions { keeps(players, round, each) } by {
    keeps_one(players, conditions, mates, round, each)
  }

  prove every board in round.boards {
    pairing.is_right_way_round(players, board)
      or any each in conditions { condition.forbids_swap(players, each, board) }
  } by {
    if not pairing.is_right_way_round(players, board) {
      swap_is_forbidden(players, conditions, round, board)
    }
  }
}

spec fn is_permitted(players: [Player], conditions: [Condition], board: Board) -> Bool {
  may_color(players, conditions, white_seat(players, board), black_seat(players, board))
    and every each in conditions { not separates(each, board.white, board.black) }
}

proof fn keeps_one(
  players: [Player],
  conditions: [Condition],
  mates: [Seat],
  round: Pairing,
  wanted: Condition,
) {
  require players.all_distinct(player => player.id), conditions.has(wanted)
  require is_legal(players, mates), respects(players, conditions, mates)
  require keeps_rules(players, round), is_seated_as(players, round, mates)
  require every board in round.boards { is_permitted(players, conditions, board) }
  claim keeps(players, round, wanted)

  prove every board in round.boards { not separates(wanted, board.white, board.black) }

  match wanted {
    :board(fixed) => {
      seat = seat_of(players, fixed.white)
      pairing.has_a_place(players, round, seat)
      prove not separates(wanted, id_in(players, seat), id_in(players, mates[seat]))
    }
    :sit_out(chosen) => {
      pairing.has_a_place(players, round, seat_of(players, chosen.player))
    }
    :apart(_) | :color_limit(_) => {}
  }
}

proof fn swap_is_forbidden(players: [Player], conditions: [Condition], round: Pairing, own: Board) {
  require players.all_distinct(player => player.id), round.boards.has(own)
  require keeps_rules(players, round), keeps_all(players, conditions, round)
  require not may_color(players, conditions, black_seat(players, own), white_seat(players, own))
  claim any each in conditions { condition.forbids_swap(players, each, own) }
}

pub proof fn kept_conditions_are_respected(
  players: [Player],
  conditions: [Condition],
  mates: [Seat],
  round: Pairing,
) {
  require players.all_distinct(player => player.id), is_legal(players, mates)
  require keeps_rules(players, round), is_seated_as(players, round, mates)
  require keeps_all(players, conditions, round)
  claim respects(players, conditions, mates)

  prove every seat in 0..mates.size { may_pair(players, conditions, seat, mates[seat]) } by {
    seat_may_pair(players, conditions, mates, round, seat)
  }
}

proof fn seat_may_pair(
  players: [Player],
  conditions: [Condition],
  mates: [Seat],
  round: Pairing,
  seat: Int,
) {
  require players.all_distinct(player => player.id),
    is_legal(players, mates),
    0 <= seat < mates.size
  require keeps_rules(players, round), is_seated_as(players, round, mates)
  require keeps_all(players, conditions, round)
  claim may_pair(players, conditions, seat, mates[seat])

  pairing.count_of_boards(players, round)
  if seat < players.size { pairing.has_a_place(players, round, seat) }
  if round.boards.first_where(
    board => white_seat(players, board) == seat or black_seat(players, board) == seat
  ) is some(own) {
    board_may_pair(players, conditions, round, own)
    prove mate_of(mates, white_seat(players, own)) == black_seat(players, own)
  } else {
    sit_out_may_pair(players, conditions, round)
  }
}

proof fn board_may_pair(players: [Player], conditions: [Condition], round: Pairing, own: Board) {
  require players.all_distinct(player => player.id), round.boards.has(own)
  require keeps_rules(players, round), keeps_all(players, conditions, round)
  claim pairing.has_players(players, own)
  claim may_pair(players, conditions, white_seat(players, own), black_seat(players, own))
  claim may_pair(players, conditions, black_seat(players, own), white_seat(players, own))

  pairing.board_is_alone(players, round, own)
  (white, black) = (players[white_seat(players, own)], players[black_seat(players, own)])
  prove every each in conditions {
    not denies(each, white, :white)
      and not denies(each, black, :black)
      and not separates(each, own.white, own.black)
      and not separates(each, own.black, own.white)
  }
}

proof fn sit_out_may_pair(players: [Player], conditions: [Condition], round: Pairing) {
  require players.all_distinct(player => player.id), round.sit_out is not none
  require keeps_rules(players, round), keeps_all(players, conditions, round)
  claim may_pair(players, conditions, pairing.sit_out_seat(players, round), players.size)
  claim may_pair(players, conditions, players.size, pairing.sit_out_seat(players, round))

  seat = pairing.sit_out_seat(players, round)

  // Nobody needs both colors.
  prove need_for(players[seat].games, :white) < 9 or need_for(players[seat].games, :black) < 9
}
