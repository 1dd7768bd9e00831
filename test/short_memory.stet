// Easy calls beside whatever else may want the memory. Each has a fresh server, and five seconds.
part of run

fn section_text(fields: Str, players: [Text]) -> Text {
  call_text(fields, List.filled_by(players.size, at => "\{\"id\":\"p{at}\",{players[at]}}"))
}

fn first_ids(count: Size) -> Text { json.encode(List.filled_by(count, at => "p{at}")) }

const easy_pair = `"call":"pair","deadline_ms":5000`
const easy_what_if = `"call":"what_if","pair":["p0","p5"],"deadline_ms":5000`

fn level_section(size: Size, fields: Str = easy_pair) -> Text {
  section_text(fields, List.filled(size, `"score":0`))
}

// Scores rise by half a point for every five players, and nearly half of them are kept apart.
fn awkward_section(size: Size, deadline: Duration = 10m) -> Text {
  kept_apart = `{"kind":"apart","players":` + first_ids(size / 2 - 1) + `}`
  section_text(
    call_under([kept_apart], `"call":"pair","deadline_ms":` + "{deadline.ms()}"),
    List.filled_by(size, at => `"score":` + "{F64(at / 5) / 2}"),
  )
}

fn send_line(port: net.Port, line: Str) -> Arbiter {
  arbiter = connect(port)
  arbiter.socket.add((line + "\n").bytes)
  arbiter
}

// Returns the next reply that isn't progress.
fn Arbiter.final_line(edit self) -> Text {
  while @next_reply().at("status").text() == "progress" {}
  @lines.line().utf8_lossy()
}

// Skips the replies to a batch's other calls, and returns this one's as it would be alone.
fn Arbiter.final_line_at(edit self, index: Size) -> Text {
  field = `"index":` + "{index},"
  loop {
    line = @final_line()
    if line.contains(field) { return line.replace(field, "") }
    if not line.contains(`"index":`) { panic("a batch was turned away") }
  }
}

// Call this while the server is idle.
fn reply_alone(port: net.Port, line: Str, status: Str) -> Text {
  var arbiter = send_line(port, line)
  _ = arbiter.expect_answer(status)
  arbiter.lines.line().utf8_lossy()
}

fn expect_same(reply: Str, alone: Str) {
  if reply != alone { panic("a call didn't get the reply that it gets alone") }
}

fn expect_boards(reply: Str, count: Size) {
  if json.parse(reply).at("boards").items().count() != count { panic("a player has no board") }
}

fn with_server<E>(port: net.Port, memory: Setting, work: fn() fails E) {
  server = start_server(port, memory)
  work()
  stop(server)
}

fn try_behind_many_awkward_sections(port: net.Port, memory: Setting) {
  (awkward, easy) = (awkward_section(1024), level_section(600))
  with_server(port, memory, () => {
    alone = reply_alone(port, easy, "paired")
    expect_boards(alone, 300)
    var batch = call_batch(port, List.filled(99, awkward) + [easy])
    expect_same(batch.final_line_at(99), alone)
  })

  with_server(port, memory, () => {
    alone = reply_alone(port, easy, "paired")
    var others = List<Arbiter>()
    for _ in 0..48 { others.push(send_line(port, awkward)) }
    _ = tasks.sleep(500ms)
    expect_same(reply_alone(port, easy, "paired"), alone)
    for edit other in others { _ = other.expect_answer("progress") }
  })
}

fn try_behind_one_awkward_section(port: net.Port) {
  (awkward, easy) = (awkward_section(1999), level_section(800, easy_what_if))
  with_server(port, "128M", () => {
    alone = reply_alone(port, easy, "explained")
    if json.parse(alone).at("reason").text() != "equally_good" { panic("the wrong reason") }

    var other = send_line(port, awkward)
    _ = tasks.sleep(500ms)
    expect_same(reply_alone(port, easy, "explained"), alone)
    _ = other.expect_answer("progress")
    _ = take other

    var batch = call_batch(port, [awkward, easy])
    expect_same(batch.final_line_at(1), alone)
  })
}

fn try_an_awkward_section_to_its_end(port: net.Port) {
  (awkward, easy) = (awkward_section(1024), level_section(800, easy_what_if))
  with_server(port, "128M", () => {
    alone = reply_alone(port, awkward, "paired")
    expect_boards(alone, 512)
    var other = send_line(port, awkward)
    _ = tasks.sleep(500ms)
    _ = reply_alone(port, easy, "explained")
    expect_same(other.final_line(), alone)
  })
}

fn try_short_memory(port: net.Port) {
  try_behind_many_awkward_sections(port, memory: "2G")
  try_behind_many_awkward_sections(port, memory: "128M")
  _ = tasks.all(
    () => try_behind_one_awkward_section(port),
    () => try_an_awkward_section_to_its_end(port + 1),
  )
}
