// What a round is judged by. The spec functions follow "The best round" in README.md, and count
// scores in half points.
import ./colors { Record, unmet_need }
import ./condition { Condition, keeps_all }
import ./pairing { Board, Pairing, black_seat, keeps_rules, white_seat, sit_out_seat }
import ./seating { Seat, games_at, gap_between, half_points_at, seat_cost }
import ./section { Player, PlayerId, Score }

part proofs/measures

pub spec fn sit_out_points(players: [Player], round: Pairing) -> Int {
  half_points_at(players, sit_out_seat(players, round))
}

pub spec fn total_gaps(players: [Player], boards: [Board]) -> Int {
  boards.sum(board => gap_on(players, board))
}

pub spec fn gap_on(players: [Player], board: Board) -> Int {
  gap_between(players, white_seat(players, board), black_seat(players, board))
}

pub spec fn total_unmet(players: [Player], boards: [Board]) -> Int {
  boards.sum(board => unmet_on(players, board))
}

pub spec fn unmet_on(players: [Player], board: Board) -> Int {
  unmet_need(
    games_at(players, white_seat(players, board)),
    games_at(players, black_seat(players, board)),
  )
}

// Whether `a` has less of the first measure in which they differ, or they don't differ.
pub spec fn is_no_worse(players: [Player], a: Pairing, b: Pairing) -> Bool {
  sit_out = sit_out_points(players, a) - sit_out_points(players, b)
  gaps = total_gaps(players, a.boards) - total_gaps(players, b.boards)
  if sit_out != 0 { return sit_out < 0 }
  if gaps != 0 { return gaps < 0 }
  total_unmet(players, a.boards) <= total_unmet(players, b.boards)
}

pub type SquaredPoints = Decimal(2)

// These are in order of importance. Less is better.
pub data Measures { sit_out_score: Score?, squared_gaps: SquaredPoints, color_clashes: Int }

pub data Measured { pairing: Pairing, measures: Measures }

pub spec fn is_accurate(players: [Player], shown: Measured) -> Bool {
  (round, measures) = (shown.pairing, shown.measures)
  measures.sit_out_score == players.get(sit_out_seat(players, round))?.score
    and measures.squared_gaps.units == 25 * total_gaps(players, round.boards)
    and measures.color_clashes == total_unmet(players, round.boards)
}

pub fn Measured.new(players: [Player], round: Pairing) -> Measured {
  proved require players.all_distinct(player => player.id)
  claim identical(result.pairing, round) and is_accurate(players, result)

  seats = seating.seats_by_id(players)
  var quarters = 0, color_clashes = 0
  for done, board in round.boards {
    invariant quarters == total_gaps(players, round.boards[..done])
    invariant color_clashes == total_unmet(players, round.boards[..done])

    white = players[seat_in(seats, board.white)]
    black = players[seat_in(seats, board.black)]
    quarters += seating.squared_gap(white, black)
    color_clashes += colors.unmet(Record(white.games), Record(black.games))
  }

  sit_out_score = round.sit_out.map(id => players[seat_in(seats, id)].score)
  squared_gaps = SquaredPoints.units(25 * quarters)
  Measured { pairing: round, measures: Measures { sit_out_score, squared_gaps, color_clashes } }
}

fn seat_in(seats: Map<PlayerId, Seat>, id: PlayerId) -> Seat {
  seats.get(id) else panic("a pairing only has the section's players")
}
