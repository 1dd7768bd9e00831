import ./helpers { newcomers, player, withdrawn }

test "active players are ranked by score, and ties keep the arbiter's order" {
  section = Section([player("cy", 0.5), withdrawn("di"), player("bob", 1), player("ann", 0.5)])
  expect section.players.map(entry => entry.id) == ["bob", "cy", "ann"]
}

test "a roster with a mistake is refused" {
  expect Section([player("ann", 1), withdrawn("ann")]) fails :listed_twice("ann")
  expect Section([player("ann", 1, "w:ann")]) fails :own_opponent("ann")
  expect Section([player("ann", 1, "w:Bob"), player("bob", 0)]) fails :not_listed("Bob")
}

test "a section may list 2,000 players and no more" {
  expect Section(newcomers(2000)).players.size == 2000
  expect Section(newcomers(2001)) fails :too_many_players
}
