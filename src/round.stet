// The search for one section's next round.
import ./matching/graph { is_perfect }
import ./matching/search { Search }
import ./pairing { Pairing, keeps_rules }
import ./seating { Seat, is_legal }
import ./section { Section }
import ./shortage { Shortage }

pub type Round { pub readonly section: Frozen<Section>, pub readonly search: Search }
  claim every mates: List<Seat> {
    is_perfect(@search.graph.value, mates) == is_legal(@section.players, mates)
  }

pub type Outcome = searching(best_so_far: Pairing?) | paired(Pairing) | impossible(Shortage)

pub fn Round.new(section: Frozen<Section>) -> Round {
  Round { section, search: Search(seating.graph_for(section.players)) }
}

// It works on a copy, so that a slice which is cut off leaves the round as it was.
pub fn Round.advanced(self, work_limit: Int) -> Round {
  var next = @search
  next.advance(work_limit)
  Round { ..self, search: next }
}

pub fn Round.outcome(self) -> Outcome {
  claim if result is :paired(found) | :searching(some(found)) {
    keeps_rules(@section.players, found)
  }

  claim if result is :impossible(_) {
    every mates: List<Seat> { not is_legal(@section.players, mates) }
  }

  players = @section.players
  match @search.finding {
    :nothing_yet => :searching(none)
    :possible(mates) => :searching(Pairing(players, mates))
    :cheapest(mates) => :paired(Pairing(players, mates))
    :impossible(why) => :impossible(Shortage(players, why))
  }
}
