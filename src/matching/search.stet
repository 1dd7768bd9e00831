// A search for the cheapest way to pair off a graph, which runs a slice at a time. The blossom
// algorithm only proposes: nothing becomes a finding until a proved check has accepted it.
import ./bound { nothing_beats_bound }
import ./graph { Graph, Vertex, is_perfect, twice_total }
import ./obstacle { Obstacle, blocks, obstacle_rules_out }
import ./partial { Outline, Partial }
import ./tree

pub type Finding =
  | nothing_yet
  | possible(List<Vertex>)
  | cheapest(List<Vertex>)
  | impossible(Obstacle)

pub spec fn is_true_of(finding: Finding, graph: Graph) -> Bool {
  match finding {
    :nothing_yet => true
    :possible(mates) => is_perfect(graph, mates)
    :cheapest(mates) => is_perfect(graph, mates) and every other: List<Vertex> {
      if is_perfect(graph, other) { twice_total(graph, mates) <= twice_total(graph, other) }
    }
    :impossible(why) => blocks(why, graph)
      and every other: List<Vertex> { not is_perfect(graph, other) }
  }
}

pub type Search {
  pub readonly graph: Frozen<Graph>,
  pub readonly finding: Finding,
  matching: Partial,
}
  claim is_true_of(@finding, @graph.value)

// It ignores costs at first, which soon settles whether there's any matching, and gives the caller
// something to fall back on.
pub fn Search.new(take graph: Graph) -> Search {
  claim result.graph.value == old graph

  shared = Frozen.of(graph)
  Search { graph: shared, finding: :nothing_yet, matching: Partial.greedy(shared) }
}

// Starts again from the pairs that were found in a similar graph, which leaves few to search for.
pub fn Search.start_from(edit self, earlier: [Vertex?]) {
  require @finding is :nothing_yet
  claim @graph.value == old @graph.value

  @matching = Partial.greedy(@graph, earlier)
}

// Where an unfinished search has got to, which takes very little memory beside its graph.
pub type Bookmark { possible: List<Vertex>?, matching: Outline }

pub fn Search.bookmark(self) -> Bookmark {
  require not @is_finished()

  possible: List<Vertex>? = if @finding is :possible(mates) { mates } else { none }
  Bookmark { possible, matching: @matching.outline() }
}

// Goes on exactly as an earlier search of the same graph would have.
pub fn Search.go_to(edit self, mark: Bookmark) {
  require @finding is :nothing_yet
  claim @graph.value == old @graph.value

  @matching = Partial.from_outline(@graph, mark.matching)
  if mark.possible is some(mates) {
    if not @graph.value.accepts(mates) { panic("the bookmark is for another graph") }
    @finding = :possible(mates)
  }
}

// Each vertex's mate in the fullest matching that it has.
pub fn Search.mates_so_far(self) -> List<Vertex?> {
  match @finding {
    :possible(found) | :cheapest(found) => found.map(mate => some(mate))
    :nothing_yet | :impossible(_) => @matching.mates
  }
}

pub fn Search.is_finished(self) -> Bool { @finding is :cheapest(_) | :impossible(_) }

// How many of the first `count` vertices have a mate in the matching that's being built.
pub fn Search.paired_among(self, count: Size) -> Size {
  @matching.mates[..count].count(mate => mate is not none)
}

// Goes on until it's finished, or has looked at about `work_limit` edges.
pub fn Search.advance(edit self, work_limit: Int) {
  claim @graph.value == old @graph.value

  var work = 0
  while work < work_limit and not @is_finished() { @step(edit work) }
}

// The same, but it stops once it knows whether there's any matching, and adds to the caller's
// `work`.
pub fn Search.look_for_any(edit self, work_limit: Int, edit work: Int) {
  claim @graph.value == old @graph.value

  while work < work_limit and @finding is :nothing_yet { @step(edit work) }
}

fn Search.step(edit self, edit work: Int) {
  claim @graph.value == old @graph.value

  if @matching.first_unpaired() is some(root) {
    why = tree.grow(edit @matching, root, edit work) else return
    @finding = checked_obstacle(@graph.value, why)
  } else if @finding is :nothing_yet {
    @finding = :possible(checked_mates(@graph.value, @matching))
    @matching = Partial.empty(@graph)
  } else {
    @finding = checked_cheapest(@graph.value, @matching)
  }
}

fn checked_mates(graph: Graph, matching: Partial) -> List<Vertex> {
  claim is_perfect(graph, result)

  mates = matching.mates.filter_map(mate => mate)
  if not graph.accepts(mates) { panic("the search proposed a matching that isn't perfect") }
  mates
}

fn checked_cheapest(graph: Graph, matching: Partial) -> Finding {
  claim is_true_of(result, graph)

  mates = checked_mates(graph, matching)
  evidence = matching.bound()
  if not evidence.is_met_by(graph, mates) { panic("the search's prices don't bound its matching") }
  prove every other: List<Vertex> {
    if is_perfect(graph, other) { twice_total(graph, mates) <= twice_total(graph, other) }
  } by {
    nothing_beats_bound(evidence, graph, other)
  }

  :cheapest(mates)
}

fn checked_obstacle(graph: Graph, why: Obstacle) -> Finding {
  claim is_true_of(result, graph)

  if not why.holds_for(graph) { panic("the search proposed an obstacle that doesn't hold") }
  prove every other: List<Vertex> { not is_perfect(graph, other) } by {
    obstacle_rules_out(why, graph, other)
  }

  :impossible(why)
}
