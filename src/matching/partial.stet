// A matching that's being built by Edmonds' blossom algorithm, with the prices that will show that
// it's the cheapest (see bound.stet). No edge has negative slack, and an edge that's in the
// matching or in a ring has none.
import ./blossom { Blossom, Edge }
import ./bound { Bound, OddSet }
import ./graph { Graph, Vertex }

internal type Partial {
  pub readonly graph: Frozen<Graph>,
  // 2 turns costs into halves, which keeps every price whole. 0 ignores them.
  cost_scale: Int,
  pub readonly mates: List<Vertex?>,
  prices: List<Int>,
  pub readonly leaders: List<Vertex>,  // for each vertex, that of the outermost blossom around it
  blossoms: List<Blossom?>,            // the outermost ones, each at its leader's index
}

// Starts a search for the cheapest matching.
internal fn Partial.empty(graph: Frozen<Graph>) -> Partial {
  size = graph.value.size()
  Partial {
    graph,
    cost_scale: 2,
    mates: List<Vertex?>.filled(size, none),
    prices: List.filled(size, 0),
    leaders: List<Vertex>.filled_by(size, v => v),
    blossoms: List<Blossom?>.filled_by(size, v => Blossom.single(v)),
  }
}

// Starts a quicker search for any matching. It keeps the `earlier` pairs that are edges of this
// graph, and gives each other vertex its cheapest free neighbor.
internal fn Partial.greedy(graph: Frozen<Graph>, earlier: [Vertex?] = []) -> Partial {
  var mates = List<Vertex?>.filled(graph.value.size(), none)
  for u, mate in earlier {
    if mate is some(v) and graph.value.has_edge(u, v) { mates[u] = v }
  }

  for u, costs in graph.costs {
    if mates[u] is not none { continue }
    var cheapest: Vertex? = none
    for v in u + 1..costs.size {
      if mates[v] is not none or not graph.value.has_edge(u, v) { continue }
      if cheapest is some(known) and costs[known] <= costs[v] { continue }
      cheapest = v
    }

    mate = cheapest else continue
    mates[u] = mate
    mates[mate] = u
  }

  Partial { ..Partial.empty(graph), cost_scale: 0, mates }
}

internal fn Partial.first_unpaired(self) -> Vertex? { @mates.find_where(mate => mate is none) }

internal fn Partial.blossom_of(self, vertex: Vertex) -> read Blossom {
  @blossoms[@leaders[vertex]] else panic("every leader has a blossom")
}

// How far an edge's cost is above the prices of its ends, which are in different blossoms.
internal inline fn Partial.slack(self, u: Vertex, v: Vertex) -> Int? {
  if not @graph.value.has_edge(u, v) { return none }
  @cost_scale * @graph.costs[u][v] - @prices[u] - @prices[v]
}

// All the members of a blossom have to be repriced alike. Its discount follows its leader, so that
// the edges inside it keep their slack.
internal fn Partial.reprice(edit self, vertex: Vertex, change: Int) {
  @prices[vertex] += change
  if edit @blossoms[vertex] is some(led) and led.is_ring() { led.discount += change }
}

// Pairs the ends of an edge between two blossoms, and rearranges both to suit.
internal fn Partial.pair(edit self, edge: Edge) {
  for end in [edge, edge.reversed()] {
    edit around = @blossoms[@leaders[end.from]] else panic("every leader has a blossom")
    around.move_base(edit @mates, end.from)
    @mates[end.from] = end.to
  }
}

// Makes one blossom of those that a ring of edges goes through. It begins at the one with the base.
internal fn Partial.shrink(edit self, take links: List<Edge>) {
  var petals = List<Blossom>()
  for link in links { petals.push(@remove_blossom(link.from)) }
  @add_blossom(Blossom.ring(petals, links))
}

// Replaces a blossom with its petals.
internal fn Partial.expand(edit self, vertex: Vertex) {
  Blossom { petals, .. } = @remove_blossom(vertex)
  for petal in take petals { @add_blossom(petal) }
}

fn Partial.remove_blossom(edit self, vertex: Vertex) -> Blossom {
  @blossoms[@leaders[vertex]].take() else panic("every leader has a blossom")
}

fn Partial.add_blossom(edit self, take added: Blossom) {
  leader = added.leader()
  for member in added.members.value { @leaders[member] = leader }
  @blossoms[leader] = added
}

// A matching without its graph. It leaves out the blossoms' members too, since those of nested
// rings can take a quarter as much memory as the graph.
internal type Outline {
  cost_scale: Int,
  mates: List<Vertex?>,
  prices: List<Int>,
  rings: List<Ring>,  // Each comes after those inside it.
}

data Ring { links: List<Edge>, base: Vertex, discount: Int }

internal fn Partial.outline(self) -> Outline {
  var rings = List<Ring>()
  for slot in @blossoms {
    if slot is some(outermost) { add_rings(edit rings, outermost) }
  }

  Outline { cost_scale: @cost_scale, mates: @mates, prices: @prices, rings }
}

fn add_rings(edit rings: List<Ring>, around: Blossom) {
  if not around.is_ring() { return }
  for petal in around.petals { add_rings(edit rings, petal) }
  rings.push(Ring { links: around.links, base: around.base, discount: around.discount })
}

internal fn Partial.from_outline(graph: Frozen<Graph>, outline: Outline) -> Partial {
  Outline { cost_scale, mates, prices, rings } = outline
  var matching = Partial { ..Partial.empty(graph), cost_scale, mates, prices }
  for ring in rings {
    matching.shrink(ring.links)
    edit made = matching.blossoms[matching.leaders[ring.base]] else panic("it was just made")
    made.base = ring.base
    made.discount = ring.discount
  }

  matching
}

internal fn Partial.bound(self) -> Bound {
  var evidence = Bound { prices: @prices, sets: [], order: [] }
  for slot in @blossoms {
    outermost = slot else continue
    evidence.order.extend(outermost.members.value)
    add_odd_sets(edit evidence, outermost)
  }

  evidence
}

fn add_odd_sets(edit evidence: Bound, around: Blossom) {
  if around.discount != 0 {
    var is_member = List.filled(evidence.prices.size, false)
    for member in around.members.value { is_member[member] = true }
    evidence.sets.push(OddSet { is_member, discount: around.discount })
  }

  for petal in around.petals { add_odd_sets(edit evidence, petal) }
}
