// Why two players aren't paired, and what pairing them would do to everyone else.
import ./colors { Record }
import ./pairing { Pairing }
import ./seating
import ./section { Color, Player, PlayerId, Score }
import ./shortage { Shortage }

pub table Reason   | wording: Str {
  already_paired   | "are paired in the best round"
  inactive         | "can't be paired, since they aren't both active"
  rematch          | "can't be paired, since they have already met"
  strands_others   | "can't be paired, since the others would have no legal pairing"
  higher_sit_out   | "could be paired, but a player with a higher score would sit out"
  wider_score_gaps | "could be paired, but the round's score gaps would be wider"
  worse_colors     | "could be paired, but the round's colors would be less balanced"
  equally_good     | "could be paired at no cost, and only a tie kept them apart"
}

pub type SquaredPoints = Decimal(2)

// What a round is judged by, in order of importance. Less is better.
pub data Measures { sit_out_score: Score?, squared_gaps: SquaredPoints, color_clashes: Int }

pub data Measured { pairing: Pairing, measures: Measures }

pub data Change { player: PlayerId, before: Place, after: Place }

// A player who sits out has neither.
pub data Place { opponent: PlayerId? = none, color: Color? = none }

pub data Explanation {
  reason: Reason,
  message: Text,
  best: Measured? = none,
  forced: Measured? = none,
  changes: List<Change>? = none,
  shortage: Shortage? = none,
}

pub fn because(reason: Reason, names: section.Names) -> Explanation {
  Explanation { reason, message: "{names[0]} and {names[1]} {reason.wording}." }
}

pub fn stranding(
  players: [Player],
  names: section.Names,
  best: Pairing,
  why: Shortage,
) -> Explanation {
  Explanation { ..because(:strands_others, names), best: measure(players, best), shortage: why }
}

pub fn comparing(
  players: [Player],
  names: section.Names,
  best: Pairing,
  forced: Pairing,
) -> Explanation {
  (before, after) = (measure(players, best), measure(players, forced))
  changes = players
    .map(player => Change {
      player: player.id,
      before: place_in(best, player.id),
      after: place_in(forced, player.id),
    })
    .filter(change => change.before != change.after)
  reason: Reason = if changes.is_empty() {
    :already_paired
  } else {
    first_loss(before.measures, after.measures)
  }

  Explanation { ..because(reason, names), best: before, forced: after, changes }
}

// The best round can't be bettered, so the first measure that differs is one that got worse.
fn first_loss(best: Measures, forced: Measures) -> Reason {
  if forced.sit_out_score != best.sit_out_score { return :higher_sit_out }
  if forced.squared_gaps != best.squared_gaps { return :wider_score_gaps }
  if forced.color_clashes != best.color_clashes { return :worse_colors }
  :equally_good
}

fn measure(players: [Player], measured: Pairing) -> Measured {
  var quarters = 0, color_clashes = 0
  for board in measured.boards {
    white = named(players, board.white)
    black = named(players, board.black)
    quarters += seating.squared_gap(white, black)
    color_clashes += colors.clash(Record(white.games), Record(black.games))
  }

  sit_out_score = measured.sit_out.map(id => named(players, id).score)
  squared_gaps = SquaredPoints.units(25 * quarters)
  Measured { pairing: measured, measures: Measures { sit_out_score, squared_gaps, color_clashes } }
}

fn named(players: [Player], id: Str) -> read Player {
  players.first_where(player => player.id == id)
    else panic("a pairing only has the section's players")
}

fn place_in(round: Pairing, id: Str) -> Place {
  for board in round.boards {
    if board.white == id { return Place { opponent: board.black, color: :white } }
    if board.black == id { return Place { opponent: board.white, color: :black } }
  }

  Place {}
}
