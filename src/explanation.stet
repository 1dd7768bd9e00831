// Why two players aren't paired, and what pairing them would do to everyone else.
import ./measures { Measured, Measures }
import ./pairing { Pairing, has_right_colors }
import ./section { Color, Names, Player, PlayerId, Score }
import ./shortage { Shortage }

pub table Reason   | wording: Str {
  already_paired   | "are paired in the best round"
  inactive         | "can't be paired, since they aren't both active"
  rematch          | "can't be paired, since they have already met"
  strands_others   | "can't be paired, since the others would have no legal pairing"
  higher_sit_out   | "could be paired, but a player with a higher score would sit out"
  wider_score_gaps | "could be paired, but the round's score gaps would be wider"
  worse_colors     | "could be paired, but the round's colors would be less balanced"
  equally_good     | "could be paired at no cost, and only a tie kept them apart"
}

pub data Change { player: PlayerId, before: Place, after: Place }

// A player who sits out has neither.
pub data Place { opponent: PlayerId? = none, color: Color? = none }

pub data Explanation {
  reason: Reason,
  message: Text,
  best: Measured? = none,
  forced: Measured? = none,
  changes: List<Change>? = none,
  shortage: Shortage? = none,
}

pub fn because(reason: Reason, names: Names) -> Explanation {
  Explanation { reason, message: "{names[0]} and {names[1]} {reason.wording}." }
}

pub fn stranding(players: [Player], names: Names, best: Pairing, why: Shortage) -> Explanation {
  proved require players.all_distinct(player => player.id), has_right_colors(players, best)

  Explanation { ..because(:strands_others, names), best: Measured(players, best), shortage: why }
}

pub fn comparing(players: [Player], names: Names, best: Pairing, forced: Pairing) -> Explanation {
  proved require players.all_distinct(player => player.id)
  proved require has_right_colors(players, best), has_right_colors(players, forced)

  (before, after) = (Measured(players, best), Measured(players, forced))
  (usual_places, new_places) = (places_in(best), places_in(forced))
  changes = players
    .map(player => Change {
      player: player.id,
      before: usual_places.get(player.id) else Place {},
      after: new_places.get(player.id) else Place {},
    })
    .filter(change => change.before != change.after)
  reason: Reason = if changes.is_empty() {
    :already_paired
  } else {
    first_loss(before.measures, after.measures)
  }

  Explanation { ..because(reason, names), best: before, forced: after, changes }
}

// The best round can't be bettered, so the first measure that differs is one that got worse.
fn first_loss(best: Measures, forced: Measures) -> Reason {
  if forced.sit_out_score != best.sit_out_score { return :higher_sit_out }
  if forced.squared_gaps != best.squared_gaps { return :wider_score_gaps }
  if forced.color_clashes != best.color_clashes { return :worse_colors }
  :equally_good
}

// Replies are built on the core that serves every connection, so this mustn't take quadratic time.
fn places_in(round: Pairing) -> Map<PlayerId, Place> {
  var places = Map<PlayerId, Place>()
  for board in round.boards {
    places[board.white] = Place { opponent: board.black, color: :white }
    places[board.black] = Place { opponent: board.white, color: :black }
  }

  places
}
