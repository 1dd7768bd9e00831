// A blossom is one vertex, or an odd ring of smaller blossoms, which are its petals. All of its
// members but one, the base, are paired with each other, and any member can be made the base.
import ./graph { Vertex }

internal data Edge { from: Vertex, to: Vertex }

internal fn Edge.reversed(self) -> Edge { Edge { from: @to, to: @from } }

internal data Blossom {
  members: Frozen<List<Vertex>>,  // Frozen, because a search is copied for each slice of work.
  base: Vertex,
  petals: List<Blossom> = [],
  links: List<Edge> = [],  // Each goes from the petal with the same index to the next in the ring.
  discount: Int = 0,
}

internal fn Blossom.single(vertex: Vertex) -> Blossom {
  Blossom { members: Frozen.of(List.filled(1, vertex)), base: vertex }
}

// The first petal has the base.
internal fn Blossom.ring(take petals: List<Blossom>, take links: List<Edge>) -> Blossom {
  require petals.size % 2 == 1, links.size == petals.size

  members = Frozen.of(petals.flat_map(petal => petal.members.value))
  Blossom { members, base: petals[0].base, petals, links }
}

internal fn Blossom.is_ring(self) -> Bool { not @petals.is_empty() }

// A blossom that isn't inside another is known by its first member.
internal fn Blossom.leader(self) -> Vertex { @members.value[0] }

internal fn Blossom.petal_with(self, vertex: Vertex) -> Size {
  @petals.find_where(petal => petal.members.value.has(vertex))
    else panic("the vertex is a member of this ring")
}

// Pairs off all the members except `base`. The caller has to give that one a mate.
internal fn Blossom.move_base(edit self, edit mates: List<Vertex?>, base: Vertex) {
  if @base == base { return }
  @base = base
  first = @petal_with(base)

  // allow(may-not-terminate): each call is on a petal, which has at least two members fewer.
  @petals[first].move_base(edit mates, base)
  count = @petals.size
  for offset in 1..count by 2 {
    at = (first + offset) % count
    link = @links[at]
    @petals[at].move_base(edit mates, link.from)
    @petals[(at + 1) % count].move_base(edit mates, link.to)
    mates[link.from] = link.to
    mates[link.to] = link.from
  }
}

// The links from the petal that has `vertex` to the one with the base, going whichever way round
// takes an even number of them.
internal fn Blossom.even_path_to_base(self, vertex: Vertex) -> List<Edge> {
  count = @petals.size
  start = @petal_with(vertex)
  ahead = (@petal_with(@base) - start).floor_mod(count)
  if ahead % 2 == 0 {
    List.filled_by(ahead, step => @links[(start + step) % count])
  } else {
    List.filled_by(count - ahead, step => @links[(start - 1 - step).floor_mod(count)].reversed())
  }
}
