import ./helpers { apart, color_limit, player, withdrawn }

test "a small section only needs a share of memory if it has conditions, and they count" {
  absent = List.filled_by(1000, at => withdrawn("x{at}"))
  roster = [player("ann", 1), player("bob", 0)] + absent
  expect Request("A", roster, [], none, 1000).memory_needed() is none
  expect Request("A", roster, [color_limit()], none, 1000).memory_needed() is some(short)
    and short.section < 1000

  everyone = apart(absent.map(entry => entry.id).join(" "))
  expect Request("A", roster, List.filled(200, everyone), none, 1000).memory_needed() is some(long)
    and long.section > 200 * 1000 * 24
}
