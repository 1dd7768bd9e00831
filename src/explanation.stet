// Why two players aren't paired, and what pairing them would do to everyone else.
import ./condition { Condition }
import ./conflict
import ./inquiry { is_conflict }
import ./measures { Measured, Measures, sit_out_points, total_gaps, total_unmet }
import ./pairing { Board, Pairing, has_board, keeps_rules }
import ./round { is_best, is_impossible }
import ./section { Color, Names, Player, PlayerId, have_met, seat_of }
import ./shortage { Shortage }

pub table Reason     | wording: Str {
  already_paired     | "are paired in the best round"
  inactive           | "can't be paired, since they aren't both active"
  rematch            | "can't be paired, since they have already met"
  strands_others     | "can't be paired, since the others would have no legal pairing"
  against_conditions | "can't be paired under the conditions"
  higher_sit_out     | "could be paired, but a player with a higher score would sit out"
  wider_score_gaps   | "could be paired, but the round's score gaps would be wider"
  worse_colors       | "could be paired, but the round's colors would be less balanced"
  equally_good       | "could be paired at no cost, and only a tie kept them apart"
}

pub data Change { player: PlayerId, before: Place, after: Place }

// A player who sits out has neither.
pub data Place { opponent: PlayerId? = none, color: Color? = none }

pub data Explanation {
  reason: Reason,
  message: Text,
  best: Measured? = none,
  forced: Measured? = none,
  changes: List<Change>? = none,
  shortage: Shortage? = none,
  conditions: List<Size>? = none,
}

// The reason that the rules forbid a pair outright, if they do.
pub spec fn ban_on(players: [Player], names: Names) -> Reason? {
  one = players.get(seat_of(players, names[0])) else return :inactive
  other = players.get(seat_of(players, names[1])) else return :inactive
  if have_met(one, other) { :rematch } else { none }
}

// The arbiter passes the reason on to the players, so it has to be true, and so does its evidence.
pub spec fn is_true(
  told: Explanation,
  players: [Player],
  conditions: [Condition],
  names: Names,
) -> Bool {
  if told.conditions is none and told.message != message_for(told.reason, names) { return false }
  if ban_on(players, names) is some(ban) {
    return told == Explanation { reason: ban, message: told.message }
  }

  best = told.best else return false
  if not is_shown_best(players, conditions, none, best) { return false }
  match (told.forced, told.changes, told.shortage, told.conditions) {
    (none, none, some(_), none) =>
      told.reason is :strands_others and is_impossible(players, [], names)
    (none, none, none, some(blamed)) => told.reason is :against_conditions
      and not is_impossible(players, [], names)
      and is_conflict(players, conditions, names, blamed)
    (some(forced), some(changes), none, none) => is_shown_best(players, conditions, names, forced)
      and are_the_changes(changes, players, best.pairing, forced.pairing)
      and tells_apart(told.reason, players, names, best.pairing, forced.pairing)
    else => false
  }
}

spec fn is_shown_best(
  players: [Player],
  conditions: [Condition],
  forced: Names?,
  shown: Measured,
) -> Bool {
  is_best(players, conditions, forced, shown.pairing) and measures.is_accurate(players, shown)
}

spec fn tells_apart(
  reason: Reason,
  players: [Player],
  names: Names,
  best: Pairing,
  forced: Pairing,
) -> Bool {
  sit_out = sit_out_points(players, forced) - sit_out_points(players, best)
  gaps = total_gaps(players, forced.boards) - total_gaps(players, best.boards)
  unmet = total_unmet(players, forced.boards) - total_unmet(players, best.boards)
  is_paired = has_board(best, names[0], names[1])
  match reason {
    :already_paired => is_paired
    :higher_sit_out => sit_out > 0
    :wider_score_gaps => sit_out == 0 and gaps > 0
    :worse_colors => sit_out == 0 and gaps == 0 and unmet > 0
    :equally_good => sit_out == 0 and gaps == 0 and unmet == 0 and not is_paired
    :inactive | :rematch | :strands_others | :against_conditions => false
  }
}

spec fn are_the_changes(
  changes: [Change],
  players: [Player],
  best: Pairing,
  forced: Pairing,
) -> Bool {
  (every change in changes {
    change.before != change.after
      and has_place(best, change.player, change.before)
      and has_place(forced, change.player, change.after)
  })
    and every player in players {
      (any change in changes { change.player == player.id }) or any kept: Place {
        has_place(best, player.id, kept) and has_place(forced, player.id, kept)
      }
    }
}

spec fn has_place(round: Pairing, id: PlayerId, place: Place) -> Bool {
  match (place.opponent, place.color) {
    (some(black), some(:white)) => round.boards.has(Board { white: id, black })
    (some(white), some(:black)) => round.boards.has(Board { white, black: id })
    (none, none) => round.sit_out == id
    else => false
  }
}

pub fn because(reason: Reason, names: Names) -> Explanation {
  Explanation { reason, message: message_for(reason, names) }
}

fn message_for(reason: Reason, names: Names) -> Text {
  "{names[0]} and {names[1]} {reason.wording}."
}

pub fn stranding(players: [Player], names: Names, best: Pairing, why: Shortage) -> Explanation {
  proved require players.all_distinct(player => player.id), ban_on(players, names) is none
  proved require keeps_rules(players, best), is_impossible(players, [], names)
  claim every conditions: List<Condition> {
    if is_best(players, conditions, none, best) { is_true(result, players, conditions, names) }
  }

  Explanation { ..because(:strands_others, names), best: Measured(players, best), shortage: why }
}

pub fn blaming(
  players: [Player],
  conditions: [Condition],
  names: Names,
  best: Pairing,
  blamed: [Size],
) -> Explanation {
  proved require players.all_distinct(player => player.id), ban_on(players, names) is none
  proved require is_best(players, conditions, none, best), not is_impossible(players, [], names)
  proved require is_conflict(players, conditions, names, blamed)
  claim is_true(result, players, conditions, names)

  Explanation {
    reason: :against_conditions,
    message: message_for(:against_conditions, names)
      + " No legal round with that pair keeps {conflict.described(conditions, blamed)}.",
    best: Measured(players, best),
    conditions: copy blamed,
  }
}

pub fn comparing(players: [Player], names: Names, best: Pairing, forced: Pairing) -> Explanation {
  proved require players.all_distinct(player => player.id), ban_on(players, names) is none
  proved require keeps_rules(players, best), keeps_rules(players, forced)
  claim every conditions: List<Condition> {
    if is_best(players, conditions, none, best) and is_best(players, conditions, names, forced) {
      is_true(result, players, conditions, names)
    }
  }

  (before, after) = (Measured(players, best), Measured(players, forced))
  proof pairing.count_of_boards(players, best)
  proof pairing.count_of_boards(players, forced)
  reason: Reason = if best.pairs(names) {
    :already_paired
  } else {
    first_loss(before.measures, after.measures)
  }

  changes = changes_between(players, best, forced)
  Explanation { ..because(reason, names), best: before, forced: after, changes }
}

fn changes_between(players: [Player], best: Pairing, forced: Pairing) -> List<Change> {
  proved require keeps_rules(players, best), keeps_rules(players, forced)
  claim are_the_changes(result, players, best, forced)

  (before, after) = (places_in(best), places_in(forced))
  prove every player in players {
    has_place(best, player.id, before.get(player.id) else Place {})
  }

  prove every player in players {
    has_place(forced, player.id, after.get(player.id) else Place {})
  }

  players
    .map(player => Change {
      player: player.id,
      before: before.get(player.id) else Place {},
      after: after.get(player.id) else Place {},
    })
    .filter(change => change.before != change.after)
}

// The best round can't be bettered, so the first measure that differs is one that got worse.
fn first_loss(best: Measures, forced: Measures) -> Reason {
  if forced.sit_out_score != best.sit_out_score { return :higher_sit_out }
  if forced.squared_gaps != best.squared_gaps { return :wider_score_gaps }
  if forced.color_clashes != best.color_clashes { return :worse_colors }
  :equally_good
}

// Replies are built on the core that serves every connection, so this mustn't take quadratic time.
fn places_in(round: Pairing) -> Map<PlayerId, Place> {
  claim every id, place in result { has_place(round, id, place) }
  claim every board in round.boards { result.has(board.white) and result.has(board.black) }

  var places = Map<PlayerId, Place>()
  for board in round.boards {
    places[board.white] = Place { opponent: board.black, color: :white }
    places[board.black] = Place { opponent: board.white, color: :black }
  }

  places
}
