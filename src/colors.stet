// Who plays White. The strengths of need follow the usual Swiss preferences.
import ./section { Color, Game }

const mild = 1
const strong = 3
pub const urgent = 9

pub type Record {
  lead: Int,  // how many more games the player has had with White than with Black
  need: Int,  // how much they need White next, or Black if it's negative
}
  claim -urgent <= @need <= urgent
  claim if @lead >= 2 { @need == -urgent }
  claim if @lead <= -2 { @need == urgent }

pub fn Record.new(games: [Game]) -> Record {
  lead = games.count(game => game.color is :white) - games.count(game => game.color is :black)
  last = games.last()?.color else return Record { lead, need: 0 }
  is_streak = games.get(games.size - 2)?.color == last
  need = if lead.abs() >= 2 {
    -lead.sign() * urgent
  } else if is_streak {
    away_from(last) * urgent
  } else if lead != 0 {
    -lead.sign() * strong
  } else {
    away_from(last) * mild
  }

  Record { lead, need }
}

table away_from(color: Color) -> Int {
  :white => -1
  :black => 1
}

// Whether the higher-ranked of two players gets White.
pub fn higher_gets_white(higher: Record, lower: Record) -> Bool {
  if higher.need != lower.need { return higher.need > lower.need }
  if higher.lead != lower.lead { return higher.lead < lower.lead }
  higher.need >= 0
}

// The need that goes unmet if these two play each other.
pub fn clash(a: Record, b: Record) -> Int {
  claim 0 <= result <= urgent

  if a.need.sign() == b.need.sign() { min(a.need.abs(), b.need.abs()) } else { 0 }
}

spec fn surplus(games: [Game], color: Color) -> Int {
  games.count(game => game.color == color) - games.count(game => game.color != color)
}

// Someone who is two games ahead in a color only gets it again if their opponent is as far ahead.
pub proof fn nobody_is_needlessly_unbalanced(higher: [Game], lower: [Game]) {
  claim if higher_gets_white(Record(higher), Record(lower)) {
    is_fair(higher, lower)
  } else {
    is_fair(lower, higher)
  }
}

spec fn is_fair(white: [Game], black: [Game]) -> Bool {
  surplus(white, :white) <= max(1, surplus(black, :white))
    and surplus(black, :black) <= max(1, surplus(white, :black))
}
