// Who plays White. The strengths of need follow the usual Swiss preferences.
import ./section { Color, Game }

const mild = 1
const strong = 3
pub const urgent = 9

pub type Record {
  lead: Int,               // how many more games the player has had with White than with Black
  pub readonly need: Int,  // how much they need White next, or Black if it's negative
}
  claim -urgent <= @need <= urgent
  claim if @lead >= 2 { @need == -urgent }
  claim if @lead <= -2 { @need == urgent }

pub fn Record.new(games: [Game]) -> Record {
  claim result.lead == surplus(games, :white)
  claim max(result.need, 0) == need_for(games, :white)
  claim max(-result.need, 0) == need_for(games, :black)

  lead = games.count(game => game.color is :white) - games.count(game => game.color is :black)
  last = games.last()?.color else return Record { lead, need: 0 }
  is_streak = games.get(games.size - 2)?.color == last
  need = if lead.abs() >= 2 {
    -lead.sign() * urgent
  } else if is_streak {
    away_from(last) * urgent
  } else if lead != 0 {
    -lead.sign() * strong
  } else {
    away_from(last) * mild
  }

  Record { lead, need }
}

table away_from(color: Color) -> Int {
  :white => -1
  :black => 1
}

// Whether the higher-ranked of two players gets White.
pub fn higher_gets_white(higher: Record, lower: Record) -> Bool {
  if higher.need != lower.need { return higher.need > lower.need }
  if higher.lead != lower.lead { return higher.lead < lower.lead }
  higher.need >= 0
}

// The need that goes unmet if these two play each other.
pub fn clash(a: Record, b: Record) -> Int {
  claim 0 <= result <= urgent

  if a.need.sign() == b.need.sign() { min(a.need.abs(), b.need.abs()) } else { 0 }
}

// The need that goes unmet with these colors, which a condition may have chosen.
pub fn unmet(white: Record, black: Record) -> Int { max(-white.need, 0) + max(black.need, 0) }

pub spec fn surplus(games: [Game], color: Color) -> Int {
  games.count(game => game.color == color) - games.count(game => game.color != color)
}

// This follows README.md, and has its own numbers so that it can catch a slip in those above.
pub spec fn need_for(games: [Game], color: Color) -> Int {
  claim 0 <= result <= 9

  behind = -surplus(games, color)
  last = games.last()?.color else return 0
  if behind >= 2 { return 9 }
  if behind <= -2 { return 0 }
  if games.get(games.size - 2)?.color == last {
    return if last == color { 0 } else { 9 }
  }

  if behind == 1 { 3 } else { Int(behind == 0 and last != color) }
}

pub spec fn unmet_need(white: [Game], black: [Game]) -> Int {
  need_for(white, :black) + need_for(black, :white)
}

// The rule of NOTES.md, and then the two harms that it has to avoid.
pub spec fn are_right(white: [Game], black: [Game], is_white_higher: Bool) -> Bool {
  follows_rule(white, black, is_white_higher)
    and unmet_need(white, black) <= unmet_need(black, white)
    and is_fair(white, black)
}

spec fn follows_rule(white: [Game], black: [Game], is_white_higher: Bool) -> Bool {
  own = need_for(white, :white) - need_for(white, :black)
  other = need_for(black, :white) - need_for(black, :black)
  if own != other { return own > other }
  if surplus(white, :white) != surplus(black, :white) {
    return surplus(white, :white) < surplus(black, :white)
  }

  is_white_higher == (need_for(white, :black) == 0)
}

// Someone who is two games ahead in a color only gets it again if their opponent is as far ahead.
spec fn is_fair(white: [Game], black: [Game]) -> Bool {
  surplus(white, :white) <= max(1, surplus(black, :white))
    and surplus(black, :black) <= max(1, surplus(white, :black))
}
