import ./helpers { player }

test "a game that either player lists rules out a rematch" {
  graph = graph_for([
    player("ann", 1, "w:bob w:gone"),
    player("bob", 0),
    player("cy", 0),
    player("di", 0),
  ])
  expect graph.size() == 4
  expect not graph.has_edge(0, 1) and not graph.has_edge(1, 0) and graph.has_edge(0, 2)
}

test "an odd section has a seat for the sit-out, which nobody gets twice" {
  graph = graph_for([player("ann", 1, has_sat_out: true), player("bob", 0), player("cy", 0)])
  expect graph.size() == 4
  expect not graph.has_edge(0, 3) and graph.has_edge(1, 3)
}

test "the least step in one goal outweighs the worst round in the next" {
  costs =
    graph_for([player("ann", 200, "w:x w:y"), player("bob", 0.5), player("cy", 0, "w:x w:y")]).costs
  (worst_board, narrowest_gap) = (costs[0][2], costs[1][2])
  expect narrowest_gap > 1000 * 9
  expect costs[1][3] - costs[2][3] > 1000 * worst_board
}
