import ./helpers { player }
import ./limits

test "a comparison measures both rounds, and lists just the players whose places differ" {
  players = [
    player("ann", 3),
    player("bob", 3),
    player("cy", 2, "w:x"),
    player("di", 1.5),
    player("ed", 0.5, "w:x w:y"),
  ]
  no_limits = limits.for_seats(players, [])
  best = Pairing(players, [1, 0, 3, 2, 5, 4], no_limits)
  forced = Pairing(players, [1, 0, 4, 5, 2, 3], no_limits)
  told = comparing(players, ["cy", "ed"], best, forced)

  expect told.message
    == "cy and ed could be paired, but a player with a higher score would sit out."
  expect told.best?.measures
    == Measures { sit_out_score: 0.5, squared_gaps: 0.25, color_clashes: 0 }
  expect told.forced?.measures
    == Measures { sit_out_score: 1.5, squared_gaps: 2.25, color_clashes: 3 }

  changes = told.changes else panic("a comparison has changes")
  expect changes.map(change => change.player) == ["cy", "di", "ed"]
  expect changes[1].before == Place { opponent: "cy", color: :white }
    and changes[1].after == Place {}
}

test "each reason's message says what it means" {
  (reason, words) = each(
    (Reason.already_paired, "are paired in the best round"),
    (Reason.inactive, "can't be paired, since they aren't both active"),
    (Reason.rematch, "can't be paired, since they have already met"),
    (Reason.strands_others, "can't be paired, since the others would have no legal pairing"),
    (Reason.against_conditions, "can't be paired under the conditions"),
    (Reason.higher_sit_out, "could be paired, but a player with a higher score would sit out"),
    (Reason.wider_score_gaps, "could be paired, but the round's score gaps would be wider"),
    (Reason.worse_colors, "could be paired, but the round's colors would be less balanced"),
    (Reason.equally_good, "could be paired at no cost, and only a tie kept them apart"),
  )
  expect because(reason, ["ann", "bob"]).message == "ann and bob {words}."
}
