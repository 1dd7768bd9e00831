// Graphs for tests.
import ./graph { Graph, no_edge }

// Each edge is two vertices and a cost.
pub fn graph_of(size: Size, edges: [(Int, Int, Int)]) -> Graph {
  var costs = List.filled(size, List.filled(size, no_edge))
  for (u, v, cost) in edges {
    costs[u][v] = cost
    costs[v][u] = cost
  }

  Graph { costs }
}
