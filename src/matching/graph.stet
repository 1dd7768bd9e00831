// A graph with a cost on each edge, and what it means to pair off all of its vertices.

pub type Vertex = Size

// `costs[u][v]` is what it costs to pair u with v, or `no_edge`. It's the same both ways.
pub data Graph { costs: List<List<Int>> }

pub const no_edge = -1

pub fn Graph.size(self) -> Size { @costs.size }

pub fn Graph.has_edge(self, u: Vertex, v: Vertex) -> Bool { @costs[u][v] != no_edge }

pub spec fn cost_of(graph: Graph, u: Int, v: Int) -> Int {
  if 0 <= u < graph.costs.size and 0 <= v < graph.costs[u].size {
    graph.costs[u][v]
  } else {
    no_edge
  }
}

// `mates[v]` is the vertex that v is paired with. Each has one, who names it in return.
pub spec fn pairs_off(mates: [Vertex]) -> Bool {
  every v in 0..mates.size {
    mates[v] < mates.size and mates[v] != v and mates[mates[v]] == v
  }
}

pub spec fn is_perfect(graph: Graph, mates: [Vertex]) -> Bool {
  mates.size == graph.costs.size
    and pairs_off(mates)
    and every v in 0..mates.size { cost_of(graph, v, mates[v]) != no_edge }
}

// Each pair is counted from both ends.
pub spec fn twice_total(graph: Graph, mates: [Vertex]) -> Int {
  range_list(0, mates.size).sum(v => cost_of(graph, v, mate_of(mates, v)))
}

pub fn Graph.accepts(self, mates: [Vertex]) -> Bool {
  claim result == is_perfect(self, mates)

  if mates.size != @size() { return false }
  for v, mate in mates {
    if mate >= mates.size or mate == v or mates[mate] != v { return false }
    if not @has_edge(v, mate) { return false }
  }

  true
}

// A closure that's passed to a lemma needs a value for every Int, so it can't index `mates`.
pub spec fn mate_of(mates: [Vertex], v: Int) -> Int {
  if 0 <= v < mates.size { mates[v] } else { v }
}

// Adding something up over everyone's mates is the same as adding it up over everyone.
pub proof fn sum_over_mates(mates: [Vertex], f: fn(Int) -> Int) {
  require pairs_off(mates)
  claim range_list(0, mates.size).sum(v => f(mate_of(mates, v))) == range_list(0, mates.size).sum(f)

  all = range_list(0, mates.size)
  prove every u in all {
    f(mate_of(mates, u)) == all.sum(v => if v == mate_of(mates, u) { f(v) } else { 0 })
  } by {
    sum_of_one_term(mates.size, mate_of(mates, u), v => if v == mate_of(mates, u) {
      f(v)
    } else {
      0
    })
  }

  prove every v in all {
    f(v) == all.sum(u => if v == mate_of(mates, u) { f(v) } else { 0 })
  } by {
    sum_of_one_term(mates.size, mate_of(mates, v), u => if v == mate_of(mates, u) {
      f(v)
    } else {
      0
    })
  }

  sum_by_rows_or_columns(
    all,
    all,
    (u, v) => if v == mate_of(mates, u) { f(v) } else { 0 },
    u => f(mate_of(mates, u)),
    f,
  )
}

proof fn sum_of_one_term(size: Int, at: Int, f: fn(Int) -> Int) {
  require 0 <= at < size, every v in 0..size { v == at or f(v) == 0 }
  claim range_list(0, size).sum(f) == f(at)

  sum_differs_at(range_list(0, size), at, f, _ => 0)
}

// An odd number of vertices can't all be paired with each other.
pub proof fn odd_set_has_exit(mates: [Vertex], is_inside: fn(Int) -> Bool) {
  require pairs_off(mates), range_list(0, mates.size).sum(v => Int(is_inside(v))) % 2 == 1
  claim any v in 0..mates.size { is_inside(v) and not is_inside(mate_of(mates, v)) }

  if every v in 0..mates.size { not is_inside(v) or is_inside(mate_of(mates, v)) } {
    // As many members would be the lower of their pair as the higher.
    all = range_list(0, mates.size)
    sum_over_mates(mates, v => Int(is_inside(v) and v < mate_of(mates, v)))
    sum_of_parts(
      all,
      v => Int(is_inside(v)),
      v => Int(is_inside(v) and v < mate_of(mates, v)),
      v => Int(
        is_inside(mate_of(mates, v)) and mate_of(mates, v) < mate_of(mates, mate_of(mates, v))
      ),
    )
  }
}

pub proof fn sum_of_parts(xs: [Int], whole: fn(Int) -> Int, f: fn(Int) -> Int, g: fn(Int) -> Int) {
  require every x in xs { whole(x) == f(x) + g(x) }
  claim xs.sum(whole) == xs.sum(f) + xs.sum(g)
}

pub proof fn count_by_index<T: Exact>(xs: [T], test: fn(T) -> Bool, test_at: fn(Int) -> Bool) {
  require every at in 0..xs.size { test(xs[at]) == test_at(at) }
  claim xs.count(test) == range_list(0, xs.size).sum(at => Int(test_at(at)))
}

pub proof fn sum_is_less(size: Int, f: fn(Int) -> Int, g: fn(Int) -> Int) {
  require every v in 0..size { f(v) <= g(v) }
  decreases size
  claim range_list(0, size).sum(f) <= range_list(0, size).sum(g)
  claim if any v in 0..size { f(v) < g(v) } {
    range_list(0, size).sum(f) < range_list(0, size).sum(g)
  }

  if size > 0 { sum_is_less(size - 1, f, g) }
}
