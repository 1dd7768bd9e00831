// Evidence that a graph can't be paired off for less than some amount. It's a solution to the dual
// of Edmonds' linear program, counted in halves of a unit of cost.
//
// Each vertex has a price, and some odd sets of vertices give a discount on the edges inside them.
// If no edge costs less than the discounted prices of its ends, then every matching costs at least
// the sum of the prices, less the most that it could get in discounts.
import ./graph {
  Graph, Vertex, cost_of, count_by_index, is_perfect, mate_of, no_edge, odd_set_has_exit, pairs_off,
  sum_is_less, sum_over_mates, twice_total,
}

// `is_member` has an entry for each vertex.
pub data OddSet { is_member: List<Bool>, discount: Int }

pub data Bound {
  prices: List<Int>,
  sets: List<OddSet>,
  // All the vertices. Any order is sound, but the check is only fast if each set's members are
  // next to each other.
  order: List<Vertex>,
}

spec fn is_in(set: OddSet, v: Int) -> Bool { 0 <= v < set.is_member.size and set.is_member[v] }

spec fn size_of(set: OddSet) -> Int { set.is_member.count(is_member => is_member) }

spec fn is_valid(set: OddSet, size: Int) -> Bool {
  set.is_member.size == size and set.discount >= 0 and size_of(set) % 2 == 1
}

spec fn discount_from(set: OddSet, u: Int, v: Int) -> Int {
  if is_in(set, u) and is_in(set, v) { set.discount } else { 0 }
}

spec fn discount(sets: [OddSet], u: Int, v: Int) -> Int {
  sets.sum(set => discount_from(set, u, v))
}

// One member of an odd set is always paired outside it, and gets no discount.
spec fn most_discount(set: OddSet) -> Int { set.discount * (size_of(set) - 1) }

spec fn price_of(prices: [Int], v: Int) -> Int { prices.get(v) else 0 }

spec fn is_covered(bound: Bound, graph: Graph, u: Int, v: Int) -> Bool {
  cost = cost_of(graph, u, v)
  prices = price_of(bound.prices, u) + price_of(bound.prices, v)
  cost == no_edge or prices <= 2 * (cost + discount(bound.sets, u, v))
}

spec fn is_row_covered(bound: Bound, graph: Graph, u: Int) -> Bool {
  every v in 0..graph.costs.size { is_covered(bound, graph, u, v) }
}

pub spec fn applies(bound: Bound, graph: Graph) -> Bool {
  size = graph.costs.size
  bound.prices.size == size
    and (every set in bound.sets { is_valid(set, size) })
    and every u in 0..size { is_row_covered(bound, graph, u) }
}

pub spec fn amount(bound: Bound) -> Int {
  bound.prices.sum() - bound.sets.sum(set => most_discount(set))
}

// Whether this is a true bound for the graph, and `mates` costs exactly that much.
pub fn Bound.is_met_by(self, graph: Graph, mates: [Vertex]) -> Bool {
  claim if result {
    applies(self, graph) and twice_total(graph, mates) == amount(self)
  }

  size = graph.size()
  @prices.size == size
    and @sets.all(set => set.is_member.size == size and set.discount >= 0 and set.size() % 2 == 1)
    and @covers_every_edge(graph)
    and @leaves_no_margin(graph, mates)
}

fn OddSet.size(self) -> Size { @is_member.count(is_member => is_member) }

fn Bound.covers_every_edge(self, graph: Graph) -> Bool {
  claim if result {
    every u in 0..graph.costs.size { is_row_covered(self, graph, u) }
  }

  size = graph.size()
  for u in 0..size {
    if not @order.has(u) { return false }
  }

  // These are the discounts on the edges from `previous`, which starts outside every set.
  var discounts = List.filled(size, 0), previous = -1
  for done, u in @order {
    invariant every v in 0..size { discounts[v] == discount(@sets, previous, v) }
    invariant every earlier in @order[..done] { is_row_covered(self, graph, earlier) }

    move_discounts(edit discounts, @sets, previous, u)
    previous = u
    for v in 0..size {
      invariant every earlier in 0..v { is_covered(self, graph, u, earlier) }

      limit = 2 * (graph.costs[u][v] + discounts[v])
      if graph.has_edge(u, v) and @prices[u] + @prices[v] > limit { return false }
    }
  }

  true
}

// Turns the discounts on the edges of one vertex into those of another.
fn move_discounts(edit discounts: List<Int>, sets: [OddSet], from: Int, to: Int) {
  claim discounts.size == (old discounts).size
  claim every v in 0..discounts.size {
    discounts[v] == (old discounts)[v] - discount(sets, from, v) + discount(sets, to, v)
  }

  for done, set in sets {
    invariant every v in 0..discounts.size {
      discounts[v]
        == (old discounts)[v] - discount(sets[..done], from, v) + discount(sets[..done], to, v)
    }

    was_in = set.is_member.get(from) is some(true)
    if was_in == (set.is_member.get(to) is some(true)) { continue }
    add_to_members(edit discounts, set, if was_in { -set.discount } else { set.discount })
  }
}

fn add_to_members(edit discounts: List<Int>, set: OddSet, change: Int) {
  claim discounts.size == (old discounts).size
  claim every v in 0..discounts.size {
    discounts[v] == (old discounts)[v] + (if is_in(set, v) { change } else { 0 })
  }

  for v in 0..discounts.size {
    if set.is_member[v] { discounts[v] += change }
  }
}

fn Bound.leaves_no_margin(self, graph: Graph, mates: [Vertex]) -> Bool {
  claim result == (twice_total(graph, mates) == amount(self))

  var cost = i128(0), discounts = i128(0)
  for v, mate in mates {
    invariant cost == range_list(0, v).sum(u => cost_of(graph, u, mate_of(mates, u)))

    cost += graph.costs[v][mate]
  }

  for done, set in @sets {
    invariant discounts == @sets[..done].sum(each => most_discount(each))

    discounts += i128(set.discount) * (set.size() - 1)
  }

  cost + discounts == @prices.sum(price => i128(price))
}

pub proof fn nothing_beats_bound(bound: Bound, graph: Graph, mates: [Vertex]) {
  require applies(bound, graph), is_perfect(graph, mates)
  claim twice_total(graph, mates) >= amount(bound)

  // Each edge of the matching costs at least its discounted prices, so add those up.
  prove every v in 0..mates.size { is_covered(bound, graph, v, mate_of(mates, v)) }

  add_up_edges(
    mates.size,
    v => price_of(bound.prices, v),
    v => price_of(bound.prices, mate_of(mates, v)),
    v => cost_of(graph, v, mate_of(mates, v)),
    v => discount(bound.sets, v, mate_of(mates, v)),
  )
  sum_over_mates(mates, v => price_of(bound.prices, v))
  discounts_are_limited(bound.sets, mates)
}

proof fn add_up_edges(
  size: Int,
  near: fn(Int) -> Int,
  far: fn(Int) -> Int,
  cost: fn(Int) -> Int,
  off: fn(Int) -> Int,
) {
  require every v in 0..size { near(v) + far(v) <= 2 * (cost(v) + off(v)) }
  claim range_list(0, size).sum(near) + range_list(0, size).sum(far)
    <= 2 * (range_list(0, size).sum(cost) + range_list(0, size).sum(off))
}

spec fn discount_taken(set: OddSet, mates: [Vertex]) -> Int {
  range_list(0, mates.size).sum(v => discount_from(set, v, mate_of(mates, v)))
}

proof fn discounts_are_limited(sets: [OddSet], mates: [Vertex]) {
  require pairs_off(mates), every set in sets { is_valid(set, mates.size) }
  claim range_list(0, mates.size).sum(v => discount(sets, v, mate_of(mates, v)))
    <= sets.sum(set => most_discount(set))

  sum_by_rows_or_columns(
    range_list(0, mates.size),
    sets,
    (v, set) => discount_from(set, v, mate_of(mates, v)),
    v => discount(sets, v, mate_of(mates, v)),
    set => discount_taken(set, mates),
  )
  prove every set in sets { discount_taken(set, mates) <= most_discount(set) } by {
    discount_is_limited(set, mates)
  }
}

proof fn discount_is_limited(set: OddSet, mates: [Vertex]) {
  require pairs_off(mates), is_valid(set, mates.size)
  claim discount_taken(set, mates) <= most_discount(set)

  count_by_index(set.is_member, is_member => is_member, v => is_in(set, v))
  odd_set_has_exit(mates, v => is_in(set, v))
  sum_is_less(
    mates.size,
    v => Int(is_in(set, v) and is_in(set, mate_of(mates, v))),
    v => Int(is_in(set, v)),
  )
  sum_scaled(
    range_list(0, mates.size),
    set.discount,
    v => Int(is_in(set, v) and is_in(set, mate_of(mates, v))),
    v => discount_from(set, v, mate_of(mates, v)),
  )
}
