import ./graphs { graph_of }

const star = [(0, 1, 0), (0, 2, 0), (0, 3, 0)]

const three_leaves = Obstacle {
  roles: [:outsider, :group(0), :group(1), :group(2)],
  group_count: 3,
}

test "three vertices that all need the same mate are an obstacle" {
  expect three_leaves.holds_for(graph_of(4, star))
  expect three_leaves.members(:outsider) == [0] and three_leaves.members(:group(2)) == [3]
}

test "a group with another way out is no obstacle" {
  expect not three_leaves.holds_for(graph_of(4, [(0, 1, 0), (2, 3, 0)]))
}

test "groups have to be odd, and outnumber the outsiders" {
  flawed = each(
    Obstacle { roles: [:outsider, :group(0), :group(1), :group(1)], group_count: 2 },
    Obstacle { roles: [:outsider, :group(0), :bystander, :bystander], group_count: 1 },
    Obstacle { roles: [:outsider, :group(0), :bystander, :bystander], group_count: 2 },
    Obstacle { roles: [:outsider, :group(0), :group(1)], group_count: 2 },
  )
  expect not flawed.holds_for(graph_of(4, star))
}
