import ./graphs { graph_of }

// Two triangles whose edges are free, joined by an edge that costs 5 and one that costs 9.
fn triangles() -> Graph {
  graph_of(6, [
    (0, 1, 0),
    (1, 2, 0),
    (0, 2, 0),
    (3, 4, 0),
    (4, 5, 0),
    (3, 5, 0),
    (2, 3, 5),
    (0, 5, 9),
  ])
}

const cheap: List<Vertex> = [1, 0, 3, 2, 5, 4]
const dear: List<Vertex> = [5, 2, 1, 4, 3, 0]

// Says that leaving the first triangle costs at least `cost`.
fn leaving_costs(cost: Int) -> Bound {
  Bound {
    prices: List.filled_by(6, v => if v < 3 { 2 * cost } else { 0 }),
    sets: [OddSet { is_member: List.filled_by(6, v => v < 3), discount: 2 * cost }],
    order: [3, 0, 4, 1, 2, 5],
  }
}

test "only the cheapest matching meets a bound" {
  expect leaving_costs(5).is_met_by(triangles(), cheap)
  expect not leaving_costs(5).is_met_by(triangles(), dear)
  expect not leaving_costs(9).is_met_by(triangles(), dear)
}

test "a bound can't hide an edge by leaving its ends out of the order" {
  expect not Bound { ..leaving_costs(9), order: [0, 1, 4, 5] }.is_met_by(triangles(), dear)
}

test "a matching has to pair everyone, both ways, along edges" {
  expect triangles().accepts(cheap) and triangles().accepts(dear)
  expect not triangles().accepts([1, 0, 3, 2])
  expect not triangles().accepts([1, 2, 0, 4, 5, 3])
  expect not triangles().accepts([3, 4, 5, 0, 1, 2])
}
