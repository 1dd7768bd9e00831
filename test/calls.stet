// Writes the calls that the trials send. Many trials depend on a line's length, so a player only
// has the fields that are given.
part of run

const largest_odd_section = 1999

// `fields` are those beside the section's name and its players.
fn call_text(fields: Str, players: [Text]) -> Text {
  `{"section":"A",` + fields + `,"players":[` + players.join(",") + "]}"
}

fn batch_text(calls: [Text]) -> Text { `{"call":"batch","calls":[` + calls.join(",") + "]}" }

fn under(conditions: [Text], fields: Str = `"call":"pair"`) -> Text {
  fields + `,"conditions":[` + conditions.join(",") + `]`
}

fn apart(ids: [Text]) -> Text { `{"kind":"apart","players":` + json.encode(ids) + `}` }

fn player(id: Str, half_points: Int, games: [Text]? = none, has_sat_out: Bool? = none) -> Text {
  var text = "\{\"id\":\"{id}\",\"score\":{F64(half_points) / 2}"
  if has_sat_out is some(flag) { text.add(",\"sat_out\":{flag}") }
  if games is some(played) { text.add(",\"games\":[{played.join(",")}]") }
  text + "}"
}

fn game(opponent: Str, is_white: Bool) -> Text {
  color = if is_white { "white" } else { "black" }
  "\{\"opponent\":\"{opponent}\",\"color\":\"{color}\"}"
}

// The next sections have ids that are bare numbers, to fit as many games in a line as they can.

fn veteran(id: Int, half_points: Int, opponents: [Int], has_sat_out: Bool = false) -> Text {
  games = opponents.map(other => game("{other}", is_white: (id * 7 + other * other) % 5 < 2))
  player("{id}", half_points, games, has_sat_out)
}

// Scores rise from 0 to 200, and everyone has met the `reach` players below them. Only the leader
// may sit out, which makes the costs as large as they can be.
fn ladder(size: Size, reach: Size) -> List<Text> {
  List.filled_by(size, id => {
    opponents = List.filled_by(min(id, reach), back => id - 1 - back)
    veteran(id, id * 400 / (size - 1), opponents, has_sat_out: id < size - 1)
  })
}

// What a section might be like after nine rounds.
fn ordinary(size: Size) -> List<Text> {
  List.filled_by(
    size,
    id => veteran(id, id % 19, List.filled_by(9, ahead => (id + 1 + ahead) % size)),
  )
}

// The lowest `members` have all met each other. For 950, that takes nearly 16 MiB to say.
fn clique(size: Size, members: Size = 950) -> List<Text> {
  List.filled_by(
    size,
    id => veteran(id, id / 5, List.filled_by(if id < members { id } else { 0 }, other => other)),
  )
}

// Between them, these keep player 0 of a ladder apart from everyone, and each is needed for that.
fn isolating(size: Size) -> List<Text> {
  count = min(200, size - 1)
  List.filled_by(count, at => {
    group = List.filled_by(size, id => id).filter(id => id == 0 or (id - 1) % count == at)
    apart(group.map(id => "{id}"))
  })
}

// The rest are whole calls, whose players are p0, p1 and so on. An easy one has five seconds.

const easy_pair = `"call":"pair","deadline_ms":5000`
const easy_what_if = `"call":"what_if","pair":["p0","p5"],"deadline_ms":5000`

fn first_ids(count: Size) -> List<Text> { List.filled_by(count, at => "p{at}") }

fn level_call(size: Size, fields: Str = easy_pair) -> Text {
  call_text(fields, first_ids(size).map(id => player(id, 0)))
}

// Scores rise by half a point for every five players, and nearly half of them are kept apart.
fn awkward_call(size: Size, deadline: Duration = 10m) -> Text {
  call_text(
    under([apart(first_ids(size / 2 - 1))], `"call":"pair","deadline_ms":` + "{deadline.ms()}"),
    List.filled_by(size, at => player("p{at}", at / 5)),
  )
}

fn wordy_call(size: Size = 128, condition_count: Size = 200) -> Text {
  limit = `{"kind":"color_limit","players":` + json.encode(first_ids(size)) + `}`
  level_call(size, under(List.filled(condition_count, limit), easy_pair))
}

// In round r, each even player met the one 2r + 1 places on, and had White if r is even.
fn played_call(size: Size) -> Text {
  call_text(easy_pair, List.filled_by(size, at => {
    games = List.filled_by(9, round => {
      opponent = (if at % 2 == 0 { at + 2 * round + 1 } else { at - 2 * round - 1 }).floor_mod(size)
      game("p{opponent}", is_white: at % 2 == round % 2)
    })

    player("p{at}", 9, games)
  }))
}
