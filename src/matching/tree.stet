// One stage of the blossom algorithm. It grows a tree from an unpaired vertex, along edges with no
// slack that are alternately outside and inside the matching, until it reaches another unpaired
// vertex. Whenever it's stuck, it raises the prices of the tree's outer blossoms, which are an even
// number of edges from the root, and lowers those of the inner ones. A stage takes O(n²) steps.
import ./blossom { Edge }
import ./graph { Vertex }
import ./obstacle { Obstacle, Role }
import ./partial { Partial }

type Label = unreached | outer | inner

// The edge with the least slack among those that were offered for some vertex.
data Approach { from: Vertex, slack: Int }

const out_of_reach = Int.max_value()
const no_approach = Approach { from: 0, slack: out_of_reach }

fn Approach.offer(edit self, from: Vertex, slack: Int) {
  if slack < @slack { self = Approach { from, slack } }
}

type Tree {
  labels: List<Label>,
  // For each vertex that isn't outer, its best edge from one that is. Each outer blossom keeps, at
  // its own end, just its best edge from those that were outer before it.
  approaches: List<Approach>,
  entries: List<Edge?>,         // by an inner blossom's leader: the edge from its parent
  closest: List<List<Vertex>>,  // by an outer ring's leader: its closest member to each vertex
}

type Event = reach(Edge) | close_ring(Edge) | open_ring(Vertex)

// Pairs `root` and one more vertex, or returns why the graph can't be paired off. Adds roughly the
// number of edges that it looked at to `work`.
internal fn grow(edit matching: Partial, root: Vertex, edit work: Int) -> Obstacle? {
  size = matching.mates.size
  var tree = Tree {
    labels: List<Label>.filled(size, :unreached),
    approaches: List.filled(size, no_approach),
    entries: List<Edge?>.filled(size, none),
    closest: List.filled(size, List<Vertex>()),
  }

  tree.add_outer(matching, root, edit work)

  loop {
    work += size
    (event, change) = tree.next_event(matching) else return tree.obstacle(matching)
    if change > 0 { tree.reprice(edit matching, change) }
    match event {
      :reach(edge) => {
        mate = matching.mates[matching.blossom_of(edge.to).base] else {
          tree.augment(edit matching, edge)
          return none
        }

        tree.add_inner(matching, edge)
        tree.add_outer(matching, mate, edit work)
      }
      :close_ring(edge) => tree.close_ring(edit matching, edge, edit work)
      :open_ring(leader) => tree.open_ring(edit matching, leader, edit work)
    }
  }
}

// The event that needs the least change of prices, and that change.
fn Tree.next_event(self, matching: Partial) -> (Event, Int)? {
  var next: Vertex = 0, least = out_of_reach
  for v, label in @labels {
    slack = @approaches[v].slack
    change = match label {
      :unreached => slack
      // Both ends rise. The slack is even, since all of a tree's prices have the same parity.
      :outer if slack != out_of_reach => slack / 2
      :inner if matching.leaders[v] == v and matching.blossom_of(v).is_ring() =>
        matching.blossom_of(v).discount
      :outer | :inner => continue
    }

    // Ties are common, and one that ends the stage saves growing a large tree.
    if change < least or (change == least and label is :unreached and matching.mates[v] is none) {
      next = v
      least = change
    }
  }

  if least == out_of_reach { return none }
  edge = Edge { from: @approaches[next].from, to: next }
  event: Event = match @labels[next] {
    :unreached => :reach(edge)
    :outer => :close_ring(edge)
    :inner => :open_ring(next)
  }

  (event, least)
}

fn Tree.reprice(edit self, edit matching: Partial, change: Int) {
  for v, label in @labels {
    (rise, slack_lost) = match label {
      :unreached => (0, change)
      :outer => (change, 2 * change)
      :inner => (-change, 0)
    }

    if rise != 0 { matching.reprice(v, rise) }
    if @approaches[v].slack != out_of_reach { @approaches[v].slack -= slack_lost }
  }
}

fn Tree.label_blossom(edit self, matching: Partial, vertex: Vertex, label: Label) {
  for member in matching.blossom_of(vertex).members.value { @labels[member] = label }
}

fn Tree.add_inner(edit self, matching: Partial, entry: Edge) {
  @label_blossom(matching, entry.to, :inner)
  @entries[matching.leaders[entry.to]] = entry
}

fn Tree.add_outer(edit self, matching: Partial, vertex: Vertex, edit work: Int) {
  added = matching.blossom_of(vertex)
  leader = added.leader()
  @label_blossom(matching, vertex, :outer)
  for member in added.members.value { @approaches[member] = no_approach }

  // A petal that was an outer ring has been surveyed already. Reusing that keeps a stage quadratic.
  var survey = List.filled(@labels.size, Approach { from: leader, slack: out_of_reach })
  if not added.is_ring() {
    survey_from(edit survey, matching, added.members.value, edit work)
  }

  for petal in added.petals {
    known = replace(edit @closest[petal.leader()], [])
    if known.is_empty() {
      survey_from(edit survey, matching, petal.members.value, edit work)
    }

    for v, member in known {
      if matching.leaders[v] != leader {
        survey[v].offer(member, matching.slack(member, v) else continue)
      }
    }
  }

  for v, best in survey {
    if @labels[v] is not :outer {
      @approaches[v].offer(best.from, best.slack)
    } else if matching.leaders[v] != leader {
      @approaches[best.from].offer(v, best.slack)
    }
  }

  if added.is_ring() { @closest[leader] = survey.map(best => best.from) }
}

fn survey_from(edit survey: [Approach], matching: Partial, members: [Vertex], edit work: Int) {
  work += members.size * survey.size
  for member in members {
    for v, edit best in survey { best.offer(member, matching.slack(member, v) else continue) }
  }
}

// The edges from a vertex's blossom to the root's.
fn Tree.path_to_root(self, matching: Partial, vertex: Vertex) -> List<Edge> {
  var path = List<Edge>(), at = vertex
  loop {
    step = if @labels[at] is :inner {
      (@entries[matching.leaders[at]] else panic("an inner blossom has an entry")).reversed()
    } else {
      base = matching.blossom_of(at).base
      Edge { from: base, to: matching.mates[base] else return path }
    }

    path.push(step)
    at = step.to
  }
}

// Flips the path that `last` completes between the root and another unpaired vertex.
fn Tree.augment(self, edit matching: Partial, last: Edge) {
  path = @path_to_root(matching, last.from)
  matching.pair(last)
  for at in 1..path.size by 2 { matching.pair(path[at]) }
}

// An edge between two outer blossoms makes an odd ring with the paths to their common ancestor.
fn Tree.close_ring(edit self, edit matching: Partial, edge: Edge, edit work: Int) {
  var down = @path_to_root(matching, edge.from), up = @path_to_root(matching, edge.to)
  while down.last() is some(shared) and up.last() == shared {
    _ = down.pop()
    _ = up.pop()
  }

  matching.shrink(down.reversed().map(step => step.reversed()) + [edge] + up)
  @add_outer(matching, edge.from, edit work)
}

// An inner ring's discount has run out. The tree keeps a path through its petals, and drops the
// rest.
fn Tree.open_ring(edit self, edit matching: Partial, leader: Vertex, edit work: Int) {
  entry = @entries[leader] else panic("an inner blossom has an entry")
  path = matching.blossom_of(leader).even_path_to_base(entry.to)
  @label_blossom(matching, leader, :unreached)
  matching.expand(leader)
  @add_inner(matching, entry)
  for at in 1..path.size by 2 {
    @add_outer(matching, path[at].from, edit work)
    @add_inner(matching, path[at])
  }
}

// When no event is left, the outer blossoms only have edges to the inner vertices, and there's one
// fewer of those.
fn Tree.obstacle(self, matching: Partial) -> Obstacle {
  var numbers = Map<Vertex, Size>(), roles = List<Role>()
  for v, label in @labels {
    roles.push(match label {
      :outer => :group(numbers.get_or_insert(matching.leaders[v], numbers.size))
      :inner => :outsider
      :unreached => :bystander
    })
  }

  Obstacle { roles, group_count: numbers.size }
}
