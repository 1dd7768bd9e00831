// Calls that have to share too little memory. Each trial has a fresh server.
part of run

// A day goes as it does with ample memory, though the awkward searches need six times the limit.
fn try_a_busy_day_within(port: net.Port, memory: Setting, awkward_count: Size) {
  with_server(port, memory, () => try_a_busy_day(port, awkward_count))
}

// There's memory for one of these searches at a time, so the others have to wait for it.
fn try_taking_turns_at_memory(port: net.Port) {
  with_server(port, "128M", () => {
    players = ordinary(largest_odd_section)
    var waiting = List<Arbiter>()
    for _ in 0..5 {
      waiting.push(send(port, call_text(`"call":"pair","deadline_ms":600000`, players)))
    }

    _ = ask(port, call_text(`"call":"pair"`, ordinary(129)), "paired")
    for edit arbiter in waiting {
      boards = arbiter.expect_answer("paired").at("boards").items().count()
      if boards != largest_odd_section / 2 { panic("a player has no board") }
    }
  })
}

// The others hold the memory for far longer than the hurried call can wait.
fn try_a_deadline_while_waiting_for_memory(port: net.Port) {
  with_server(port, "128M", () => {
    awkward = ladder(largest_odd_section, 5)
    var ahead = List<Arbiter>()
    for _ in 0..5 {
      ahead.push(send(port, call_text(`"call":"pair","deadline_ms":600000`, awkward)))
    }

    for edit arbiter in ahead { _ = arbiter.expect_progress() }

    started = Clock.monotonic()
    var hurried = send(port, call_text(`"call":"pair","deadline_ms":1000`, awkward))
    if hurried.expect_answer("out_of_time").at("stage").text() != "any_pairing" {
      panic("a search started without its memory")
    }

    if not (1s <= Clock.monotonic() - started <= 6s) { panic("a wait didn't end at its deadline") }
  })
}

// Each of these lines is short enough to be read at once, but only about 155 sections can wait.
fn try_a_flood(port: net.Port) {
  with_server(port, "128M", () => {
    awkward = ladder(largest_odd_section, 5)
    var ahead = List<Arbiter>()
    for _ in 0..3 {
      ahead.push(send(port, call_text(`"call":"pair","deadline_ms":600000`, awkward)))
    }

    for edit arbiter in ahead { _ = arbiter.expect_progress() }

    players = ladder(largest_odd_section, 0)
    var flood = List<Arbiter>()
    for _ in 0..170 {
      flood.push(send(port, call_text(`"call":"pair","deadline_ms":600000`, players)))
    }

    var turned_away = 0
    for edit arbiter in flood {
      reply = arbiter.next_reply()
      if reply.at("status").text() == "progress" { continue }
      if reply.at("code").text() != "busy" { panic("the wrong error") }
      arbiter.expect_closed()
      turned_away += 1
    }

    if not (10 <= turned_away <= 20) { panic("the wrong number of calls was turned away") }
  })
}

// These are enough to crowd the queue, so some have to wait to be read.
fn try_deadlines_while_waiting_to_be_read(port: net.Port) {
  with_server(port, "256M", () => {
    awkward = ladder(largest_odd_section, 5)
    started = Clock.monotonic()
    tasks.each_index(48, _ => {
      _ = ask(
        port,
        call_text(`"call":"what_if","pair":["0","1997"],"deadline_ms":3000`, awkward),
        "out_of_time",
      )
    })

    if Clock.monotonic() - started >= 6s { panic("a wait to be read didn't count") }
  })
}

// Each arbiter gets their own answer, though reading all of the calls at once would take more
// memory than the server has. The lines are of every size from 170 KB to 16 MB, apart and mixed.
fn try_long_calls_at_once(port: net.Port, memory: Setting) {
  with_server(port, memory, () => {
    sections = [100, 150, 230, 330, 480, 680, 950].map(members => clique(members + 20, members))
    for players in sections { call_at_once(port, [players], arbiter_count: 12) }
    call_at_once(port, sections, arbiter_count: 49)
  })
}

fn call_at_once(port: net.Port, cliques: [List<Text>], arbiter_count: Size) {
  tasks.each_index(arbiter_count, number => {
    var arbiter =
      send(port, call_text(`"call":"pair","deadline_ms":600000`, cliques[number % cliques.size]))
    shortage = arbiter.expect_answer("impossible")
    if shortage.at("outsiders").items().count() != 20 { panic("the wrong shortage") }
  })
}

// There's never memory for the largest search, so waiting or trying again wouldn't help.
fn try_too_little_memory(port: net.Port) {
  with_server(port, "64M", () => {
    var arbiter =
      send(port, call_text(`"call":"pair","deadline_ms":1000`, ordinary(largest_odd_section)))
    _ = arbiter.expect_error("too_large")

    arbiter.send(call_text(`"call":"pair","deadline_ms":5000`, ordinary(129)))
    _ = arbiter.expect_answer("paired")
  })
}

// The line is nearly 16 MiB, and has twice the sections that could wait on connections of their
// own.
fn try_the_largest_batch(port: net.Port) {
  with_server(port, "128M", () => {
    awkward = ladder(largest_odd_section, 1)
    calls = List.filled(94, call_text(`"call":"pair","deadline_ms":3000`, awkward))
      + List.filled(5, call_text(`"call":"pair","deadline_ms":600000`, ordinary(129)))
      + List.filled(1, call_text(`"call":"what_if","pair":["0","1997"]`, awkward))
    var arbiter = send(port, batch_text(calls)), answered = Set<Int>()
    while answered.size < 100 {
      reply = arbiter.next_reply()
      index = reply.at("index").int()
      if answered.has(index) { panic("a call had a reply after its last") }
      outcome = reply.at("code").opt_text() else reply.at("status").text()
      if outcome == "progress" { continue }
      is_right = match index {
        0..=93 => outcome == "out_of_time" or outcome == "paired"  // The first few may finish.
        94..=98 => outcome == "paired"
        else => index == 99 and outcome == "too_large"
      }

      if not is_right { panic("an answer has the wrong status") }
      answered.add(index)
    }

    if arbiter.next_reply().at("calls").int() != 100 { panic("a batch didn't end with done") }

    // The limit is for the whole line.
    arbiter = send(port, batch_text(List.filled(100, calls[0])))
    _ = arbiter.expect_error("too_long")
  })
}

fn try_behind_many_awkward_sections(port: net.Port, memory: Setting) {
  (awkward, easy) = (awkward_call(1024), level_call(600))
  with_server(port, memory, () => {
    alone = ask(port, easy, "paired")
    expect_boards(alone, 300)
    var batch = send(port, batch_text(List.filled(99, awkward) + [easy]))
    expect_same(batch.answer_line_at(99), alone)
  })

  with_server(port, memory, () => {
    alone = ask(port, easy, "paired")
    var others = List<Arbiter>()
    for _ in 0..48 { others.push(send(port, awkward)) }
    _ = tasks.sleep(500ms)
    expect_same(ask(port, easy, "paired"), alone)
    for edit other in others { _ = other.expect_progress() }
  })
}

fn try_behind_one_awkward_section(port: net.Port) {
  (awkward, easy) = (awkward_call(1999), level_call(800, easy_what_if))
  with_server(port, "128M", () => {
    alone = ask(port, easy, "explained")
    if json.parse(alone).at("reason").text() != "equally_good" { panic("the wrong reason") }

    var other = send(port, awkward)
    _ = tasks.sleep(500ms)
    expect_same(ask(port, easy, "explained"), alone)
    _ = other.expect_progress()
    _ = take other

    var batch = send(port, batch_text([awkward, easy]))
    expect_same(batch.answer_line_at(1), alone)
  })
}

fn try_an_awkward_section_to_its_end(port: net.Port) {
  (awkward, easy) = (awkward_call(1024), level_call(800, easy_what_if))
  with_server(port, "128M", () => {
    alone = ask(port, awkward, "paired")
    expect_boards(alone, 512)
    var other = send(port, awkward)
    _ = tasks.sleep(500ms)
    _ = ask(port, easy, "explained")
    expect_same(other.answer_line("paired"), alone)
  })
}

const stall_at = 300_000

fn stall(port: net.Port, line: Str) -> Arbiter {
  arbiter = connect(port)
  arbiter.socket.add(line.bytes[..stall_at])
  arbiter
}

fn Arbiter.send_the_rest(self, line: Str) { @socket.add((line + "\n").bytes[stall_at..]) }

// There's room for them all, so nobody is turned away.
fn try_behind_stalled_senders(port: net.Port, memory: Setting, count: Size) {
  easy = played_call(1000)
  with_server(port, memory, () => {
    alone = ask(port, easy, "paired")
    expect_boards(alone, 500)
    var stalled = List<Arbiter>()
    for _ in 0..count { stalled.push(stall(port, easy)) }
    _ = tasks.sleep(500ms)
    expect_same(ask(port, easy, "paired"), alone)

    _ = tasks.sleep(1s)
    for edit arbiter in stalled {
      arbiter.send_the_rest(easy)
      expect_same(arbiter.answer_line("paired"), alone)
    }
  })
}

fn try_a_pause_on_an_idle_server(port: net.Port) {
  easy = played_call(1000)
  with_server(port, "128M", () => {
    var arbiter = stall(port, easy)
    _ = tasks.sleep(3s)
    arbiter.send_the_rest(easy)
    expect_boards(arbiter.answer_line("paired"), 500)
  })
}

fn try_a_long_batch_beside_an_awkward_section(port: net.Port) {
  easy = played_call(200)
  with_server(port, "128M", () => {
    alone = ask(port, easy, "paired")
    expect_boards(alone, 100)
    started = Clock.monotonic()
    var other = send(port, awkward_call(1999, deadline: 6s))
    _ = tasks.sleep(500ms)
    var batch = send(port, batch_text(List.filled(100, easy)))
    batch.expect_each(100, alone)

    _ = other.expect_progress()
    status = other.final_reply().at("status").text()
    if status != "paired" and status != "out_of_time" { panic("an answer has the wrong status") }
    if Clock.monotonic() - started > 8s { panic("a deadline was missed") }
  })
}

fn try_a_long_line_beside_an_awkward_batch(port: net.Port) {
  easy = played_call(1000)
  with_server(port, "128M", () => {
    alone = ask(port, easy, "paired")
    var batch = send(port, batch_text(List.filled(48, awkward_call(1999))))
    _ = tasks.sleep(2s)
    expect_same(ask(port, easy, "paired"), alone)

    // The batch isn't turned away.
    while batch.expect_progress().at("elapsed_ms").int() < 4000 {}
  })
}

fn expect_advice(refusal: json.Doc) {
  message = refusal.at("message").text()
  if refusal.at("code").text() != "too_long" { panic("the wrong error") }
  if not (message.contains("less at once") and message.contains("memory limit")) {
    panic("a refusal doesn't say what to do")
  }
}

fn try_a_batch_that_cannot_be_held(port: net.Port) {
  wordy = wordy_call()
  with_server(port, "128M", () => {
    alone = ask(port, wordy, "paired")
    var batch = send(port, batch_text(List.filled(100, wordy)))
    expect_advice(batch.next_reply())
    batch.expect_closed()

    batch = send(port, batch_text(List.filled(70, wordy)))
    batch.expect_each(70, alone)
  })
}

// Trying to decode it mustn't get anyone else stopped.
fn try_that_batch_beside_other_calls(port: net.Port) {
  calls = List.filled(100, wordy_call())
  with_server(port, "128M", () => {
    var others = List<Arbiter>()
    for _ in 0..12 { others.push(send(port, awkward_call(1999, deadline: 3s))) }

    for _ in 0..6 {
      var batch = send(port, batch_text(calls))
      _ = batch.expect_answer("error")
    }

    for edit other in others { _ = other.expect_answer("out_of_time") }
  })
}

// Its memory is mostly in its conditions, its games, or its players and searches.
fn random_batch(edit rng: random.Rng) -> List<Text> {
  section = match rng.below(3) {
    0 => wordy_call(2 + rng.below(1000), 1 + rng.below(200))
    1 => played_call(20 + 2 * rng.below(500))
    else => level_call(rng.below(1500))
  }

  most = min(100, ((16 << 20) - 100) / (section.size + 1))
  List.filled(most - rng.below(most) / 2, section)
}

// Whatever the line, it's answered to the end or is told how to do better.
fn try_any_batch_on_an_idle_server(port: net.Port, memory: Setting, seed: Int) {
  var rng = random.new(seed)
  with_server(port, memory, () => {
    for _ in 0..8 {
      var batch = send(port, batch_text(random_batch(edit rng)))
      while batch.next_reply().at("index").opt_int() is not none {}
      last = json.parse(batch.latest_line())
      if last.at("status").text() != "done" { expect_advice(last) }
    }
  })
}

// Easy calls have five seconds, beside whatever else may want the memory.
fn try_easy_calls_going_first(port: net.Port) {
  try_behind_many_awkward_sections(port, memory: "2G")
  try_behind_many_awkward_sections(port, memory: "128M")
  _ = tasks.all(
    () => try_behind_one_awkward_section(port),
    () => try_an_awkward_section_to_its_end(port + 1),
    () => try_behind_stalled_senders(port + 2, memory: "128M", count: 1),
    () => try_behind_stalled_senders(port + 3, memory: "2G", count: 16),
    () => try_a_pause_on_an_idle_server(port + 4),
    () => try_a_long_batch_beside_an_awkward_section(port + 5),
    () => try_a_long_line_beside_an_awkward_batch(port + 6),
    () => try_a_batch_that_cannot_be_held(port + 7),
    () => try_that_batch_beside_other_calls(port + 8),
  )
}

fn try_with_short_memory(port: net.Port) {
  try_a_busy_day_within(port + 1, memory: "128M", awkward_count: 12)
  try_a_busy_day_within(port + 1, memory: "256M", awkward_count: 24)
  try_a_busy_day_within(port + 1, memory: "512M", awkward_count: 48)
  try_a_deadline_while_waiting_for_memory(port + 1)
  try_too_little_memory(port + 1)
  try_deadlines_while_waiting_to_be_read(port + 1)
  try_easy_calls_going_first(port)

  // These aren't timed, so they can share the cores.
  _ = tasks.all(
    () => try_a_flood(port),
    () => try_taking_turns_at_memory(port + 1),
    () => try_long_calls_at_once(port + 2, memory: "128M"),
    () => try_long_calls_at_once(port + 3, memory: "256M"),
    () => try_the_largest_batch(port + 4),
    () => try_any_batch_on_an_idle_server(port + 5, memory: "32M", seed: 32),
    () => try_any_batch_on_an_idle_server(port + 6, memory: "64M", seed: 64),
    () => try_any_batch_on_an_idle_server(port + 7, memory: "128M", seed: 128),
  )
}
