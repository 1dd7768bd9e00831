fn record(colors: Str) -> Record {
  Record(colors.bytes.map(letter => Game {
    opponent: "x",
    color: if letter == 'W' { :white } else { :black },
  }))
}

test "the player who needs White more gets it, whatever their rank" {
  (white, black) = each(
    ("B", "W"),
    ("WB", "BW"),
    ("", "W"),
    ("BWB", "WB"),
    ("WWBB", "B"),
    ("BBB", "BB"),
    ("W", "WWWWBB"),
  )
  expect higher_gets_white(record(white), record(black))
  expect not higher_gets_white(record(black), record(white))
}

test "between equal needs, the higher-ranked player's is met" {
  expect higher_gets_white(record("B"), record("B"))
  expect not higher_gets_white(record("W"), record("W"))
  expect higher_gets_white(record(""), record(""))
}

test "a clash costs the weaker of two needs for the same color" {
  expect clash(record("WW"), record("BB")) == 0
  expect clash(record("WW"), record("")) == 0
  expect clash(record("WW"), record("BW")) == 1
  expect clash(record("B"), record("BB")) == 3
  expect clash(record("WW"), record("BBWW")) == 9
}
