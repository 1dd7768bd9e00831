import ./helpers { apart, board, color_limit, sit_out }

test "a conflict's message describes just the conditions that are blamed, with their names" {
  conditions = [
    apart("ann bob cy"),
    color_limit(),
    color_limit("bob"),
    board("ann", "dee"),
    sit_out("cy"),
  ]
  expect Conflict(conditions, [4]).message == "No legal round keeps this condition: cy sits out."
  expect described(conditions, [0, 1])
    == "these conditions together: ann, bob and cy are kept apart; every color need of 9 is met"
  expect described(conditions, [2, 3])
    == "these conditions together: every color need of 9 is met for bob; ann has White against dee"
}
