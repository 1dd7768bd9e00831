import random
import ./graphs { graph_of }

fn finding_for(graph: Graph, work_limit: Int = Int.max_value()) -> Finding {
  var search = Search(graph)
  while not search.is_finished() { search.advance(work_limit) }
  search.finding
}

// Tries every way to pair off the vertices in `left`.
fn least_total(costs: [List<Int>], left: [Int]) -> Int? {
  first = left.first() else return 0
  left[1..]
    .filter(mate => costs[first][mate] >= 0)
    .filter_map(
      mate => costs[first][mate] + try least_total(costs, left[1..].filter(v => v != mate))
    )
    .min()
}

fn random_graph(edit rng: random.Rng, size: Size, degree: Int) -> Graph {
  cost_limit = [2, 10, 1_000_000][rng.below(3)]
  var edges = List<(Int, Int, Int)>()
  for u in 0..size {
    for v in 0..u {
      if rng.below(size) < degree { edges.push((u, v, rng.below(cost_limit))) }
    }
  }

  graph_of(size, edges)
}

test "it agrees with trying every matching" {
  var rng = random.new(1)
  for trial in 0..3000 {
    size = trial % 11
    graph = random_graph(edit rng, size, 1 + trial % 7)
    expected = least_total(graph.costs, List.filled_by(size, v => v))
    match finding_for(graph) {
      :cheapest(mates) =>
        expect expected == List.filled_by(size, v => graph.costs[v][mates[v]]).sum() / 2
      else => expect expected is none
    }
  }
}

// These are large enough for rings to nest and to open again. A wrong step would fail a check.
test "larger graphs pass the checks, however the work is sliced" {
  var rng = random.new(2), impossible = 0
  for trial in 0..400 {
    graph = random_graph(edit rng, 20 + 2 * (trial % 31), 3 + trial % 8)
    finding = finding_for(graph)
    expect finding_for(graph, work_limit: 1) == finding
    if finding is :impossible(_) { impossible += 1 }
  }

  expect 50 < impossible < 350
}

test "it knows of some matching before it knows the cheapest" {
  var search = Search(graph_of(4, [(0, 1, 1), (2, 3, 9), (0, 2, 2), (1, 3, 2)]))
  expect search.finding == :nothing_yet
  search.advance(1)
  expect search.finding == :possible([1, 0, 3, 2]) and search.paired_among(4) == 2
  search.advance(1000)
  expect search.finding == :cheapest([2, 3, 0, 1])
}

test "starting from another graph's pairs doesn't change whether there's a matching" {
  var rng = random.new(3), earlier = List<Vertex?>()
  for trial in 0..400 {
    graph = random_graph(edit rng, 12, 2 + trial % 8)
    var search = Search(graph), work = 0
    search.start_from(earlier)
    search.look_for_any(Int.max_value(), edit work)
    expect search.finding is :possible(_) | :impossible(_)
    expect (search.finding is :impossible(_)) == (finding_for(graph) is :impossible(_))
    earlier = search.mates_so_far()
  }
}

test "starting from pairs that still fit takes no searching" {
  graph = graph_of(4, [(0, 1, 0), (0, 2, 1), (1, 3, 1)])
  var first = Search(graph), second = Search(graph), first_work = 0, second_work = 0
  first.look_for_any(1000, edit first_work)
  second.start_from(first.mates_so_far())
  second.look_for_any(1000, edit second_work)
  expect second.finding == first.finding and first_work > 0 and second_work == 0
}

test "a search that goes to a bookmark is just as it was, after any number of steps" {
  var rng = random.new(4)
  for trial in 0..100 {
    graph = random_graph(edit rng, 20 + 2 * (trial % 31), 3 + trial % 8)
    var search = Search(graph)
    while not search.is_finished() {
      var resumed = Search(graph)
      resumed.go_to(search.bookmark())
      expect resumed == search
      search.advance(1)
    }
  }
}
