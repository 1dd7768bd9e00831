// What an arbiter can ask of a round, beyond the rules.
import json { Json }
import ./colors { need_for, surplus }
import ./pairing { Board, Pairing, black_seat, white_seat }
import ./seating { games_at }
import ./section { Color, Game, Mistake, Player, PlayerId, Section, is_listed, knows }

const max_conditions = 200

pub type Conditions = List<Condition> where it.size <= max_conditions, "can be at most 200"

pub type Condition = apart(Apart) | color_limit(ColorLimit) | board(Board) | sit_out(SitOut)
pub Condition is Json { tag = :member("kind") }

// The lists are Frozen, because a search is copied for each slice of work.
pub data Apart { players: Frozen<List<PlayerId>> }
  where players.size >= 2, "must name at least two players"

// With no list, it covers everyone.
pub data ColorLimit { players: Frozen<List<PlayerId>>? = none }
  where (players?.size else 1) >= 1, "must name at least one player"

pub ColorLimit is Json { null_is_none = false }

pub data SitOut { player: PlayerId }

// What each kind means. This follows README.md.
pub spec fn keeps(players: [Player], round: Pairing, condition: Condition) -> Bool {
  match condition {
    :apart(group) => every board in round.boards {
      not (group.players.has(board.white) and group.players.has(board.black))
    }
    :color_limit(scope) => every board in round.boards { is_within(players, scope, board) }
    :board(fixed) => round.boards.has(fixed)
    :sit_out(chosen) => round.sit_out == chosen.player
  }
}

pub spec fn keeps_all(players: [Player], conditions: [Condition], round: Pairing) -> Bool {
  every each in conditions { keeps(players, round, each) }
}

pub spec fn covers(scope: ColorLimit, id: PlayerId) -> Bool {
  if scope.players is some(listed) { listed.has(id) } else { true }
}

pub spec fn is_within(players: [Player], scope: ColorLimit, board: Board) -> Bool {
  white_need = need_for(games_at(players, white_seat(players, board)), :black)
  black_need = need_for(games_at(players, black_seat(players, board)), :white)
  not (covers(scope, board.white) and white_need == 9)
    and not (covers(scope, board.black) and black_need == 9)
}

// The harm that a color limit is for. Someone who is two games behind in a color may get it a third
// time running, since the other color would put them three behind.
spec fn is_harmless(games: [Game], next: Color) -> Bool {
  is_third_running = games.size >= 2
    and every game in games[games.size - 2..] { game.color == next }
  surplus(games, next) + 1 < 3 and (not is_third_running or surplus(games, next) <= -2)
}

pub proof fn color_limit_avoids_harm(players: [Player], round: Pairing, scope: ColorLimit) {
  require keeps(players, round, :color_limit(scope))
  claim every board in round.boards {
    (not covers(scope, board.white)
        or is_harmless(games_at(players, white_seat(players, board)), :white))
      and (not covers(scope, board.black)
        or is_harmless(games_at(players, black_seat(players, board)), :black))
  }
}

// Whether swapping a board's colors would break the condition.
pub spec fn forbids_swap(players: [Player], condition: Condition, board: Board) -> Bool {
  match condition {
    :board(fixed) => fixed == board
    :color_limit(scope) =>
      not is_within(players, scope, Board { white: board.black, black: board.white })
    :apart(_) | :sit_out(_) => false
  }
}

pub spec fn named_in(condition: Condition) -> [PlayerId] {
  match condition {
    :apart(group) => group.players.value
    :color_limit(scope) => if scope.players is some(listed) { listed.value } else { [] }
    :board(fixed) => [fixed.white, fixed.black]
    :sit_out(chosen) => [chosen.player]
  }
}

pub fn Condition.ids(self) -> Frozen<List<PlayerId>> {
  claim result.value == named_in(self)

  few: List<PlayerId> = match self {
    :apart(group) => return group.players
    :color_limit(scope) => if scope.players is some(listed) { return listed } else { [] }
    :board(fixed) => [fixed.white, fixed.black]
    :sit_out(chosen) => [chosen.player]
  }

  Frozen.of(few)
}

pub spec fn are_sound(conditions: [Condition], roster: [Player]) -> Bool {
  every each in conditions {
    named_in(each).all_distinct(id => id) and every id in named_in(each) { is_listed(roster, id) }
  }
}

pub fn check(conditions: [Condition], ranked: Section) fails Mistake {
  claim succeeds == every each in conditions {
    named_in(each).all_distinct(id => id) and every id in named_in(each) { knows(ranked, id) }
  }

  if conditions.is_empty() { return }

  known = ranked.ids()
  for each in conditions {
    var named = Set<PlayerId>()
    for id in each.ids().value {
      if not known.has(id) { fail Mistake.not_listed(id) }
      if not named.add(id) { fail Mistake.named_twice(id) }
    }
  }
}
