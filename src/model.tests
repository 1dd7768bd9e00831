// A slow model of README.md's rules, which tries every round. It calls none of the program's code.
import random
import ./condition { Condition }
import ./explanation { Reason }
import ./helpers
import ./pairing { Board, Pairing }
import ./section { Color, Game, Player, PlayerId, Score }
import ./shortage { Shortage }

pub fn legal_rounds(roster: [Player]) -> List<Pairing> {
  rounds_of(roster.filter(player => player.is_active))
}

fn rounds_of(left: [Player]) -> List<Pairing> {
  first = left.first() else return [Pairing { boards: [], sit_out: none }]
  var rounds = List<Pairing>()
  if left.size % 2 == 1 and not first.has_sat_out {
    for rest in rounds_of(left[1..]) { rounds.push(Pairing { ..rest, sit_out: first.id }) }
  }

  for other in left[1..] {
    if has_played(first, other) or has_played(other, first) { continue }
    for rest in rounds_of(left[1..].filter(player => player.id != other.id)) {
      for board in [
        Board { white: first.id, black: other.id },
        Board { white: other.id, black: first.id },
      ] {
        rounds.push(Pairing { ..rest, boards: rest.boards + [board] })
      }
    }
  }

  rounds
}

fn has_played(a: Player, b: Player) -> Bool { a.games.any(game => game.opponent == b.id) }

pub fn keeping(roster: [Player], conditions: [Condition], rounds: [Pairing]) -> List<Pairing> {
  rounds.filter(round => conditions.all(each => keeps(roster, round, each)))
}

// Whether none of the rounds keeps the blamed conditions, but one would if any were taken away.
pub fn is_fair_blame(
  roster: [Player],
  conditions: [Condition],
  rounds: [Pairing],
  blamed: [Size],
) -> Bool {
  broken = rounds.map(round => blamed.filter(at => not keeps(roster, round, conditions[at])))
  not blamed.is_empty()
    and blamed == Set.of(blamed).keys().sorted()
    and not broken.has([])
    and blamed.all(at => broken.has([at]))
}

fn keeps(roster: [Player], round: Pairing, wanted: Condition) -> Bool {
  match wanted {
    :apart(group) => not group.players.any(a => group.players.any(b => has_pair(round, a, b)))
    :color_limit(scope) => round.boards.all(board => {
      [(board.white, Color.black), (board.black, Color.white)].all(((id, missed)) => {
        is_exempt = scope.players is some(listed) and not listed.has(id)
        is_exempt or need_for(named(roster, id), missed) < 9
      })
    })
    :board(fixed) => round.boards.has(fixed)
    :sit_out(chosen) => round.sit_out == chosen.player
  }
}

pub fn is_among(rounds: [Pairing], found: Pairing) -> Bool {
  rounds.any(
    round => round.sit_out == found.sit_out
      and round.boards.size == found.boards.size
      and round.boards.all(board => found.boards.has(board))
  )
}

pub fn has_pair(round: Pairing, a: Str, b: Str) -> Bool {
  round.boards.any(
    board => (board.white == a and board.black == b) or (board.white == b and board.black == a)
  )
}

// How many of a round's boards aren't in `usual`, and then whether someone else sits out.
pub fn novelty(usual: Pairing, round: Pairing) -> (Int, Bool) {
  boards = round.boards.count(board => not has_pair(usual, board.white, board.black))
  (boards, round.sit_out != usual.sit_out)
}

// The sitter's score, the squared gaps and the unmet needs for colors. Less is better.
pub fn badness(roster: [Player], round: Pairing) -> (Int, Int, Int) {
  var gaps = 0, unmet = 0
  for board in round.boards {
    white = named(roster, board.white)
    black = named(roster, board.black)
    gaps += (white.score.units - black.score.units).pow(2)
    unmet += need_for(white, :black) + need_for(black, :white)
  }

  (if round.sit_out is some(id) { named(roster, id).score.units } else { 0 }, gaps, unmet)
}

pub fn reason_against(
  roster: [Player],
  best: Pairing,
  a: Player,
  b: Player,
  conditions: [Condition] = [],
) -> Reason {
  if not (a.is_active and b.is_active) { return :inactive }
  if has_played(a, b) or has_played(b, a) { return :rematch }
  if has_pair(best, a.id, b.id) { return :already_paired }

  with_pair = legal_rounds(roster).filter(round => has_pair(round, a.id, b.id))
  if with_pair.is_empty() { return :strands_others }
  kept = keeping(roster, conditions, with_pair)
  forced = kept.map(round => badness(roster, round)).min() else return :against_conditions
  usual = badness(roster, best)
  if forced.0 > usual.0 { return :higher_sit_out }
  if forced.1 > usual.1 { return :wider_score_gaps }
  if forced.2 > usual.2 { :worse_colors } else { :equally_good }
}

// Checks a shortage as an arbiter would by hand. A none stands for the sit-out.
pub fn is_convincing(why: Shortage, roster: [Player], forced: [PlayerId]) -> Bool {
  var everyone: List<PlayerId?> = []
  for player in roster {
    if player.is_active { everyone.push(player.id) }
  }

  if everyone.size % 2 == 1 { everyone.push(none) }
  mentioned = why.groups.flatten() + why.outsiders
  mentioned.all(id => everyone.has(id) and mentioned.count(other => other == id) == 1)
    and why.outsiders.size < why.groups.size
    and why.groups.all(group => {
      beyond = everyone.filter(id => not group.has(id) and not why.outsiders.has(id))
      group.size % 2 == 1 and not group.any(a => beyond.any(b => may_play(roster, forced, a, b)))
    })
}

fn may_play(roster: [Player], forced: [PlayerId], a: PlayerId?, b: PlayerId?) -> Bool {
  if forced.any(id => a == id) != forced.any(id => b == id) { return false }
  match (a, b) {
    (some(one), some(other)) => not has_played(named(roster, one), named(roster, other))
      and not has_played(named(roster, other), named(roster, one))
    (some(one), none) | (none, some(one)) => not named(roster, one).has_sat_out
    (none, none) => false
  }
}

fn named(roster: [Player], id: Str) -> read Player {
  roster.first_where(player => player.id == id) else panic("no such player")
}

fn need_for(player: Player, color: Color) -> Int {
  owed = player.games.sum(game => if game.color == color { -1 } else { 1 })
  recently_owed = player.games.last_items(2).sum(game => if game.color == color { -1 } else { 1 })
  if owed >= 2 { return 9 }
  if owed <= -2 or recently_owed == -2 { return 0 }
  if recently_owed == 2 { return 9 }
  if owed == 1 { return 3 }
  Int(owed == 0 and player.games.last() is some(game) and game.color != color)
}

// Up to eight players with uneven pasts. Some games are only listed by White.
pub fn random_roster(edit rng: random.Rng) -> List<Player> {
  var roster = List<Player>()
  (size, score_count, density) = (rng.below(9), [2, 6, 401][rng.below(3)], rng.below(7))
  for at in 0..size {
    score = Score.units(5 * rng.below(score_count))
    roster.push(Player {
      id: "p{at}",
      score,
      has_sat_out: rng.below(3) == 0,
      is_active: rng.below(8) > 0,
    })

    for other in 0..at {
      if rng.below(10) > density { continue }
      (white, black) = if rng.below(2) == 0 { (at, other) } else { (other, at) }
      roster[white].games.push(Game { opponent: "p{black}", color: :white })
      if rng.below(8) > 0 {
        roster[black].games.push(Game { opponent: "p{white}", color: :black })
      }
    }
  }

  roster
}

// They may overlap, repeat, break a rule or name inactive players.
pub fn random_conditions(edit rng: random.Rng, roster: [Player], most: Size) -> List<Condition> {
  if roster.size < 2 { return [] }

  var conditions = List<Condition>(), ids = roster.map(player => player.id)
  for _ in 0..=rng.below(most) {
    rng.shuffle(edit ids)
    conditions.push(match rng.below(10) {
      0..=4 => helpers.apart(ids.first_items(2 + rng.below(2)).join(" "))
      5..=7 => helpers.color_limit(ids.first_items(rng.below(4)).join(" "))
      8 => helpers.board(ids[0], ids[1])
      else => helpers.sit_out(ids[0])
    })
  }

  conditions
}
