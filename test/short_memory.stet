// Easy calls beside whatever else may want the memory. Each has a fresh server, and five seconds.
part of run

fn try_behind_many_awkward_sections(port: net.Port, memory: Setting) {
  (awkward, easy) = (awkward_call(1024), level_call(600))
  with_server(port, memory, () => {
    alone = ask(port, easy, "paired")
    expect_boards(alone, 300)
    var batch = send(port, batch_text(List.filled(99, awkward) + [easy]))
    expect_same(batch.answer_line_at(99), alone)
  })

  with_server(port, memory, () => {
    alone = ask(port, easy, "paired")
    var others = List<Arbiter>()
    for _ in 0..48 { others.push(send(port, awkward)) }
    _ = tasks.sleep(500ms)
    expect_same(ask(port, easy, "paired"), alone)
    for edit other in others { _ = other.expect_progress() }
  })
}

fn try_behind_one_awkward_section(port: net.Port) {
  (awkward, easy) = (awkward_call(1999), level_call(800, easy_what_if))
  with_server(port, "128M", () => {
    alone = ask(port, easy, "explained")
    if json.parse(alone).at("reason").text() != "equally_good" { panic("the wrong reason") }

    var other = send(port, awkward)
    _ = tasks.sleep(500ms)
    expect_same(ask(port, easy, "explained"), alone)
    _ = other.expect_progress()
    _ = take other

    var batch = send(port, batch_text([awkward, easy]))
    expect_same(batch.answer_line_at(1), alone)
  })
}

fn try_an_awkward_section_to_its_end(port: net.Port) {
  (awkward, easy) = (awkward_call(1024), level_call(800, easy_what_if))
  with_server(port, "128M", () => {
    alone = ask(port, awkward, "paired")
    expect_boards(alone, 512)
    var other = send(port, awkward)
    _ = tasks.sleep(500ms)
    _ = ask(port, easy, "explained")
    expect_same(other.answer_line("paired"), alone)
  })
}

const stall_at = 300_000

fn stall(port: net.Port, line: Str) -> Arbiter {
  arbiter = connect(port)
  arbiter.socket.add(line.bytes[..stall_at])
  arbiter
}

fn Arbiter.send_the_rest(self, line: Str) { @socket.add((line + "\n").bytes[stall_at..]) }

// There's room for them all, so nobody is turned away.
fn try_behind_stalled_senders(port: net.Port, memory: Setting, count: Size) {
  easy = played_call(1000)
  with_server(port, memory, () => {
    alone = ask(port, easy, "paired")
    expect_boards(alone, 500)
    var stalled = List<Arbiter>()
    for _ in 0..count { stalled.push(stall(port, easy)) }
    _ = tasks.sleep(500ms)
    expect_same(ask(port, easy, "paired"), alone)

    _ = tasks.sleep(1s)
    for edit arbiter in stalled {
      arbiter.send_the_rest(easy)
      expect_same(arbiter.answer_line("paired"), alone)
    }
  })
}

fn try_a_pause_on_an_idle_server(port: net.Port) {
  easy = played_call(1000)
  with_server(port, "128M", () => {
    var arbiter = stall(port, easy)
    _ = tasks.sleep(3s)
    arbiter.send_the_rest(easy)
    expect_boards(arbiter.answer_line("paired"), 500)
  })
}

fn try_a_long_batch_beside_an_awkward_section(port: net.Port) {
  easy = played_call(200)
  with_server(port, "128M", () => {
    alone = ask(port, easy, "paired")
    expect_boards(alone, 100)
    started = Clock.monotonic()
    var other = send(port, awkward_call(1999, deadline: 6s))
    _ = tasks.sleep(500ms)
    var batch = send(port, batch_text(List.filled(100, easy)))
    batch.expect_each(100, alone)

    _ = other.expect_progress()
    status = other.final_reply().at("status").text()
    if status != "paired" and status != "out_of_time" { panic("an answer has the wrong status") }
    if Clock.monotonic() - started > 8s { panic("a deadline was missed") }
  })
}

fn try_a_long_line_beside_an_awkward_batch(port: net.Port) {
  easy = played_call(1000)
  with_server(port, "128M", () => {
    alone = ask(port, easy, "paired")
    var batch = send(port, batch_text(List.filled(48, awkward_call(1999))))
    _ = tasks.sleep(2s)
    expect_same(ask(port, easy, "paired"), alone)

    // The batch isn't turned away.
    while batch.expect_progress().at("elapsed_ms").int() < 4000 {}
  })
}

fn expect_advice(refusal: json.Doc) {
  message = refusal.at("message").text()
  if refusal.at("code").text() != "too_long" { panic("the wrong error") }
  if not (message.contains("less at once") and message.contains("memory limit")) {
    panic("a refusal doesn't say what to do")
  }
}

fn try_a_batch_that_cannot_be_held(port: net.Port) {
  wordy = wordy_call()
  with_server(port, "128M", () => {
    alone = ask(port, wordy, "paired")
    var batch = send(port, batch_text(List.filled(100, wordy)))
    expect_advice(batch.next_reply())
    batch.expect_closed()

    batch = send(port, batch_text(List.filled(70, wordy)))
    batch.expect_each(70, alone)
  })
}

// Trying to decode it mustn't get anyone else stopped.
fn try_that_batch_beside_other_calls(port: net.Port) {
  calls = List.filled(100, wordy_call())
  with_server(port, "128M", () => {
    var others = List<Arbiter>()
    for _ in 0..12 { others.push(send(port, awkward_call(1999, deadline: 3s))) }

    for _ in 0..6 {
      var batch = send(port, batch_text(calls))
      _ = batch.expect_answer("error")
    }

    for edit other in others { _ = other.expect_answer("out_of_time") }
  })
}

// Its memory is mostly in its conditions, its games, or its players and searches.
fn random_batch(edit rng: random.Rng) -> List<Text> {
  section = match rng.below(3) {
    0 => wordy_call(2 + rng.below(1000), 1 + rng.below(200))
    1 => played_call(20 + 2 * rng.below(500))
    else => level_call(rng.below(1500))
  }

  most = min(100, ((16 << 20) - 100) / (section.size + 1))
  List.filled(most - rng.below(most) / 2, section)
}

// Whatever the line, it's answered to the end or is told how to do better.
fn try_any_batch_on_an_idle_server(port: net.Port, memory: Setting, seed: Int) {
  var rng = random.new(seed)
  with_server(port, memory, () => {
    for _ in 0..8 {
      var batch = send(port, batch_text(random_batch(edit rng)))
      while batch.next_reply().at("index").opt_int() is not none {}
      last = json.parse(batch.latest_line())
      if last.at("status").text() != "done" { expect_advice(last) }
    }
  })
}

fn try_short_memory(port: net.Port) {
  try_behind_many_awkward_sections(port, memory: "2G")
  try_behind_many_awkward_sections(port, memory: "128M")
  _ = tasks.all(
    () => try_behind_one_awkward_section(port),
    () => try_an_awkward_section_to_its_end(port + 1),
    () => try_behind_stalled_senders(port + 2, memory: "128M", count: 1),
    () => try_behind_stalled_senders(port + 3, memory: "2G", count: 16),
    () => try_a_pause_on_an_idle_server(port + 4),
    () => try_a_long_batch_beside_an_awkward_section(port + 5),
    () => try_a_long_line_beside_an_awkward_batch(port + 6),
    () => try_a_batch_that_cannot_be_held(port + 7),
    () => try_that_batch_beside_other_calls(port + 8),
  )
}
