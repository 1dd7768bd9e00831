import ./helpers { apart, color_limit, player, withdrawn }

test "a small section only needs memory to search in if it has conditions, and they count" {
  absent = List.filled_by(1000, at => withdrawn("x{at}"))
  roster = [player("ann", 1), player("bob", 0)] + absent
  expect Request("A", roster, [], none, 1000).memory_needed().search == 0
  short = Request("A", roster, [color_limit()], none, 1000).memory_needed()
  expect short.search > 0 and 1000 * 24 < short.section < 1000 * 50

  everyone = apart(absent.map(entry => entry.id).join(" "))
  long = Request("A", roster, List.filled(200, everyone), none, 1000).memory_needed()
  expect long.section > 200 * 1000 * 24
}
