// Evidence that a graph can't be paired off, which a person can check by hand.
//
// It names some groups, each with an odd number of vertices, so each needs a mate from outside. If
// all their edges to the outside lead to fewer outsiders than there are groups, some group goes
// without. By Tutte's theorem, every graph that can't be paired off has such groups.
import ./graph {
  Graph, Vertex, cost_of, count_by_index, is_perfect, mate_of, no_edge, odd_set_has_exit,
  sum_is_less, sum_over_mates,
}

pub type Role = group(Size) | outsider | bystander

// `roles` has an entry for each vertex, and the groups are numbered from 0.
pub data Obstacle { roles: List<Role>, group_count: Size }

pub fn Obstacle.members(self, role: Role) -> List<Vertex> {
  var members = List<Vertex>()
  for v, each in @roles {
    if each == role { members.push(v) }
  }

  members
}

pub spec fn blocks(obstacle: Obstacle, graph: Graph) -> Bool {
  roles = obstacle.roles
  roles.size == graph.costs.size
    and roles.count(role => role is :outsider) < obstacle.group_count
    and (every number in 0..obstacle.group_count { is_odd_group(roles, number) })
    and every u in 0..roles.size {
      every v in 0..roles.size { not escapes(roles, graph, u, v) }
    }
}

spec fn role_of(roles: [Role], v: Int) -> Role { roles.get(v) else :bystander }

spec fn is_group(role: Role, number: Int) -> Bool { role is :group(own) and own == number }

spec fn is_odd_group(roles: [Role], number: Int) -> Bool {
  roles.count(role => is_group(role, number)) % 2 == 1
}

spec fn escapes(roles: [Role], graph: Graph, u: Int, v: Int) -> Bool {
  role_of(roles, u) is :group(_)
    and cost_of(graph, u, v) != no_edge
    and role_of(roles, v) != role_of(roles, u)
    and role_of(roles, v) is not :outsider
}

pub fn Obstacle.holds_for(self, graph: Graph) -> Bool {
  claim if result { blocks(self, graph) }

  if @roles.size != graph.size() { return false }
  for number in 0..@group_count {
    invariant every done in 0..number { is_odd_group(@roles, done) }

    if @roles.count(role => role == :group(number)) % 2 == 0 { return false }
  }

  for u, own in @roles {
    invariant every done in 0..u {
      every v in 0..@roles.size { not escapes(@roles, graph, done, v) }
    }

    if own is not :group(_) { continue }
    for v, role in @roles {
      if graph.has_edge(u, v) and role != own and role is not :outsider { return false }
    }
  }

  @roles.count(role => role is :outsider) < @group_count
}

pub proof fn obstacle_rules_out(obstacle: Obstacle, graph: Graph, mates: [Vertex]) {
  require blocks(obstacle, graph)
  claim not is_perfect(graph, mates)

  if is_perfect(graph, mates) {
    each_group_takes_an_outsider(obstacle, graph, mates, obstacle.group_count)
    sum_le(
      range_list(0, mates.size),
      v => taken_by(obstacle.roles, mates, obstacle.group_count, v),
      v => Int(role_of(obstacle.roles, mate_of(mates, v)) is :outsider),
    )
    sum_over_mates(mates, v => Int(role_of(obstacle.roles, v) is :outsider))
  }
}

// 1 if v is in one of the first `count` groups and is paired with an outsider, and otherwise 0.
spec fn taken_by(roles: [Role], mates: [Vertex], count: Int, v: Int) -> Int {
  is_counted = role_of(roles, v) is :group(number) and number < count
  Int(is_counted and role_of(roles, mate_of(mates, v)) is :outsider)
}

proof fn each_group_takes_an_outsider(
  obstacle: Obstacle,
  graph: Graph,
  mates: [Vertex],
  count: Int,
) {
  require blocks(obstacle, graph), is_perfect(graph, mates), 0 <= count <= obstacle.group_count
  decreases count
  claim range_list(0, mates.size).sum(v => taken_by(obstacle.roles, mates, count, v)) >= count

  if count > 0 {
    roles = obstacle.roles
    each_group_takes_an_outsider(obstacle, graph, mates, count - 1)
    prove is_odd_group(roles, count - 1)
    odd_set_has_exit(mates, v => is_group(role_of(roles, v), count - 1))

    // The member who is paired outside the group can only have an outsider.
    prove every v in 0..mates.size { not escapes(roles, graph, v, mates[v]) }
    sum_is_less(
      mates.size,
      v => taken_by(roles, mates, count - 1, v),
      v => taken_by(roles, mates, count, v),
    )
  }
}
