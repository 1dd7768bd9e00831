import ./graphs { graph_of }

fn edge(from: Vertex, to: Vertex) -> Edge { Edge { from, to } }

// Vertices 0 to 4 are a ring whose base is 0, and 5 is by itself.
fn ring_of_five() -> Partial {
  var partial = Partial.empty(Frozen.of(graph_of(6, [])))
  partial.pair(edge(1, 2))
  partial.pair(edge(3, 4))
  partial.shrink([edge(0, 1), edge(1, 2), edge(2, 3), edge(3, 4), edge(4, 0)])
  partial
}

test "pairing a ring's member outside it pairs off the others" {
  var partial = ring_of_five()
  partial.pair(edge(5, 3))
  expect partial.mates.filter_map(mate => mate) == [4, 2, 1, 5, 0, 3]
  expect partial.leaders == [0, 0, 0, 0, 0, 5]

  partial.expand(0)
  expect partial.leaders == [0, 1, 2, 3, 4, 5]
}

test "the even way round a ring may be the long one" {
  partial = ring_of_five()
  ring = partial.blossom_of(0)
  expect ring.even_path_to_base(0).is_empty()
  expect ring.even_path_to_base(2) == [edge(2, 1), edge(1, 0)]
  expect ring.even_path_to_base(1) == [edge(1, 2), edge(2, 3), edge(3, 4), edge(4, 0)]
}

test "a greedy start takes cheap edges, and can leave vertices out" {
  partial = Partial.greedy(Frozen.of(graph_of(4, [(0, 1, 5), (0, 2, 1), (2, 3, 5)])))
  expect partial.mates[0] == 2 and partial.first_unpaired() == 1
}
