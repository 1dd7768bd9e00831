// Easy calls beside whatever else may want the memory. Each has a fresh server, and five seconds.
part of run

fn section_text(fields: Str, players: [Text]) -> Text {
  call_text(fields, List.filled_by(players.size, at => "\{\"id\":\"p{at}\",{players[at]}}"))
}

fn first_ids(count: Size) -> Text { json.encode(List.filled_by(count, at => "p{at}")) }

const easy_pair = `"call":"pair","deadline_ms":5000`
const easy_what_if = `"call":"what_if","pair":["p0","p5"],"deadline_ms":5000`

fn level_section(size: Size, fields: Str = easy_pair) -> Text {
  section_text(fields, List.filled(size, `"score":0`))
}

// Scores rise by half a point for every five players, and nearly half of them are kept apart.
fn awkward_section(size: Size, deadline: Duration = 10m) -> Text {
  kept_apart = `{"kind":"apart","players":` + first_ids(size / 2 - 1) + `}`
  section_text(
    call_under([kept_apart], `"call":"pair","deadline_ms":` + "{deadline.ms()}"),
    List.filled_by(size, at => `"score":` + "{F64(at / 5) / 2}"),
  )
}

fn wordy_section(size: Size = 128, condition_count: Size = 200) -> Text {
  limit = `{"kind":"color_limit","players":` + first_ids(size) + `}`
  level_section(size, call_under(List.filled(condition_count, limit), easy_pair))
}

// In round r, each even player met the one 2r + 1 places on, and had White if r is even.
fn played_section(size: Size) -> Text {
  section_text(easy_pair, List.filled_by(size, at => {
    games = List.filled_by(9, round => {
      opponent = (if at % 2 == 0 { at + 2 * round + 1 } else { at - 2 * round - 1 }).floor_mod(size)
      color = if at % 2 == round % 2 { "white" } else { "black" }
      "\{\"opponent\":\"p{opponent}\",\"color\":\"{color}\"}"
    })

    `"score":4.5,"games":[` + games.join(",") + "]"
  }))
}

fn send_line(port: net.Port, line: Str) -> Arbiter {
  arbiter = connect(port)
  arbiter.socket.add((line + "\n").bytes)
  arbiter
}

// Returns the next reply that isn't progress.
fn Arbiter.final_line(edit self) -> Text {
  while @next_reply().at("status").text() == "progress" {}
  @lines.line().utf8_lossy()
}

// Skips the replies to a batch's other calls, and returns this one's as it would be alone.
fn Arbiter.final_line_at(edit self, index: Size) -> Text {
  field = `"index":` + "{index},"
  loop {
    line = @final_line()
    if line.contains(field) { return line.replace(field, "") }
    if not line.contains(`"index":`) { panic("a batch was turned away") }
  }
}

// Call this while the server is idle.
fn reply_alone(port: net.Port, line: Str, status: Str) -> Text {
  var arbiter = send_line(port, line)
  _ = arbiter.expect_answer(status)
  arbiter.lines.line().utf8_lossy()
}

fn expect_same(reply: Str, alone: Str) {
  if reply != alone { panic("a call didn't get the reply that it gets alone") }
}

fn expect_boards(reply: Str, count: Size) {
  if json.parse(reply).at("boards").items().count() != count { panic("a player has no board") }
}

fn with_server<E>(port: net.Port, memory: Setting, work: fn() fails E) {
  server = start_server(port, memory)
  work()
  stop(server)
}

fn try_behind_many_awkward_sections(port: net.Port, memory: Setting) {
  (awkward, easy) = (awkward_section(1024), level_section(600))
  with_server(port, memory, () => {
    alone = reply_alone(port, easy, "paired")
    expect_boards(alone, 300)
    var batch = call_batch(port, List.filled(99, awkward) + [easy])
    expect_same(batch.final_line_at(99), alone)
  })

  with_server(port, memory, () => {
    alone = reply_alone(port, easy, "paired")
    var others = List<Arbiter>()
    for _ in 0..48 { others.push(send_line(port, awkward)) }
    _ = tasks.sleep(500ms)
    expect_same(reply_alone(port, easy, "paired"), alone)
    for edit other in others { _ = other.expect_answer("progress") }
  })
}

fn try_behind_one_awkward_section(port: net.Port) {
  (awkward, easy) = (awkward_section(1999), level_section(800, easy_what_if))
  with_server(port, "128M", () => {
    alone = reply_alone(port, easy, "explained")
    if json.parse(alone).at("reason").text() != "equally_good" { panic("the wrong reason") }

    var other = send_line(port, awkward)
    _ = tasks.sleep(500ms)
    expect_same(reply_alone(port, easy, "explained"), alone)
    _ = other.expect_answer("progress")
    _ = take other

    var batch = call_batch(port, [awkward, easy])
    expect_same(batch.final_line_at(1), alone)
  })
}

fn try_an_awkward_section_to_its_end(port: net.Port) {
  (awkward, easy) = (awkward_section(1024), level_section(800, easy_what_if))
  with_server(port, "128M", () => {
    alone = reply_alone(port, awkward, "paired")
    expect_boards(alone, 512)
    var other = send_line(port, awkward)
    _ = tasks.sleep(500ms)
    _ = reply_alone(port, easy, "explained")
    expect_same(other.final_line(), alone)
  })
}

const stall_at = 300_000

fn stall(port: net.Port, line: Str) -> Arbiter {
  arbiter = connect(port)
  arbiter.socket.add(line.bytes[..stall_at])
  arbiter
}

fn Arbiter.send_the_rest(self, line: Str) { @socket.add((line + "\n").bytes[stall_at..]) }

// There's room for them all, so nobody is turned away.
fn try_behind_stalled_senders(port: net.Port, memory: Setting, count: Size) {
  easy = played_section(1000)
  with_server(port, memory, () => {
    alone = reply_alone(port, easy, "paired")
    expect_boards(alone, 500)
    var stalled = List<Arbiter>()
    for _ in 0..count { stalled.push(stall(port, easy)) }
    _ = tasks.sleep(500ms)
    expect_same(reply_alone(port, easy, "paired"), alone)

    _ = tasks.sleep(1s)
    for edit arbiter in stalled {
      arbiter.send_the_rest(easy)
      expect_same(arbiter.final_line(), alone)
    }
  })
}

fn try_a_pause_on_an_idle_server(port: net.Port) {
  easy = played_section(1000)
  with_server(port, "128M", () => {
    var arbiter = stall(port, easy)
    _ = tasks.sleep(3s)
    arbiter.send_the_rest(easy)
    expect_boards(arbiter.final_line(), 500)
  })
}

// Each of the batch's `count` calls has to get this reply.
fn Arbiter.expect_each(edit self, count: Size, alone: Str) {
  var answered = Set<Int>()
  for _ in 0..count {
    line = @final_line()
    index = json.parse(line).at("index").int()
    expect_same(line.replace(`"index":` + "{index},", ""), alone)
    if not answered.add(index) { panic("a call was answered twice") }
  }

  _ = @expect_answer("done")
}

fn try_a_long_batch_beside_an_awkward_section(port: net.Port) {
  easy = played_section(200)
  with_server(port, "128M", () => {
    alone = reply_alone(port, easy, "paired")
    expect_boards(alone, 100)
    started = Clock.monotonic()
    var other = send_line(port, awkward_section(1999, deadline: 6s))
    _ = tasks.sleep(500ms)
    var batch = call_batch(port, List.filled(100, easy))
    batch.expect_each(100, alone)

    _ = other.expect_answer("progress")
    status = json.parse(other.final_line()).at("status").text()
    if status != "paired" and status != "out_of_time" { panic("an answer has the wrong status") }
    if Clock.monotonic() - started > 8s { panic("a deadline was missed") }
  })
}

fn try_a_long_line_beside_an_awkward_batch(port: net.Port) {
  easy = played_section(1000)
  with_server(port, "128M", () => {
    alone = reply_alone(port, easy, "paired")
    var batch = call_batch(port, List.filled(48, awkward_section(1999)))
    _ = tasks.sleep(2s)
    expect_same(reply_alone(port, easy, "paired"), alone)

    // The batch isn't turned away.
    while batch.expect_answer("progress").at("elapsed_ms").int() < 4000 {}
  })
}

fn expect_advice(refusal: json.Doc) {
  message = refusal.at("message").text()
  if refusal.at("code").text() != "too_long" { panic("the wrong error") }
  if not (message.contains("less at once") and message.contains("memory limit")) {
    panic("a refusal doesn't say what to do")
  }
}

fn try_a_batch_that_cannot_be_held(port: net.Port) {
  wordy = wordy_section()
  with_server(port, "128M", () => {
    alone = reply_alone(port, wordy, "paired")
    var batch = call_batch(port, List.filled(100, wordy))
    expect_advice(batch.next_reply())
    if batch.socket.next_line(edit batch.lines) { panic("a line came after the refusal") }

    batch = call_batch(port, List.filled(70, wordy))
    batch.expect_each(70, alone)
  })
}

// Trying to decode it mustn't get anyone else stopped.
fn try_that_batch_beside_other_calls(port: net.Port) {
  calls = List.filled(100, wordy_section())
  with_server(port, "128M", () => {
    var others = List<Arbiter>()
    for _ in 0..12 {
      others.push(send_line(port, awkward_section(1999, deadline: 3s)))
    }

    for _ in 0..6 {
      var batch = call_batch(port, calls)
      _ = batch.expect_answer("error")
    }

    for edit other in others { _ = other.expect_answer("out_of_time") }
  })
}

// Its memory is mostly in its conditions, its games, or its players and searches.
fn random_batch(edit rng: random.Rng) -> List<Text> {
  section = match rng.below(3) {
    0 => wordy_section(2 + rng.below(1000), 1 + rng.below(200))
    1 => played_section(20 + 2 * rng.below(500))
    else => level_section(rng.below(1500))
  }

  most = min(100, ((16 << 20) - 100) / (section.size + 1))
  List.filled(most - rng.below(most) / 2, section)
}

// Whatever the line, it's answered to the end or is told how to do better.
fn try_any_batch_on_an_idle_server(port: net.Port, memory: Setting, seed: Int) {
  var rng = random.new(seed)
  with_server(port, memory, () => {
    for _ in 0..8 {
      var batch = call_batch(port, random_batch(edit rng))
      while batch.next_reply().at("index").opt_int() is not none {}
      last = json.parse(batch.lines.line())
      if last.at("status").text() != "done" { expect_advice(last) }
    }
  })
}

fn try_short_memory(port: net.Port) {
  try_behind_many_awkward_sections(port, memory: "2G")
  try_behind_many_awkward_sections(port, memory: "128M")
  _ = tasks.all(
    () => try_behind_one_awkward_section(port),
    () => try_an_awkward_section_to_its_end(port + 1),
    () => try_behind_stalled_senders(port + 2, memory: "128M", count: 1),
    () => try_behind_stalled_senders(port + 3, memory: "2G", count: 16),
    () => try_a_pause_on_an_idle_server(port + 4),
    () => try_a_long_batch_beside_an_awkward_section(port + 5),
    () => try_a_long_line_beside_an_awkward_batch(port + 6),
    () => try_a_batch_that_cannot_be_held(port + 7),
    () => try_that_batch_beside_other_calls(port + 8),
  )
}
