import ./helpers { player }

test "seats become boards in order of rank, with colors and a sit-out" {
  players = [
    player("ann", 2, "w:x"),
    player("bob", 1, "b:x"),
    player("cy", 1),
    player("di", 0),
    player("ed", 0),
  ]
  expect Pairing(players, [4, 2, 1, 5, 0, 3], limits.for_seats(players, [])) == Pairing {
    boards: [Board { white: "ed", black: "ann" }, Board { white: "bob", black: "cy" }],
    sit_out: "di",
  }
}
