// Tries the built server on what a simulation can't show: searches that take real time, the
// largest sections, and a lack of memory. The program's path is in PROGRAM, and a free port is in
// PORT.
import exec
import json
import net
import random
import settings
import streams
import tasks

part server, calls, short_memory

fn try_largest_calls(port: net.Port) {
  var arbiter = send(
    port,
    call_text(
      `"call":"what_if","pair":["0","1997"],"deadline_ms":600000`,
      ladder(largest_odd_section, 20),
    ),
  )
  forced = arbiter.expect_answer("explained")
  var seated = Set<Int>()
  for board in forced.at("forced").at("pairing").at("boards").items() {
    white = board.at("white").text().to_int() else panic("an unknown player")
    black = board.at("black").text().to_int() else panic("an unknown player")
    if (white - black).abs() <= 20 { panic("a rematch") }
    if not (seated.add(white) and seated.add(black)) { panic("a player has two boards") }
  }

  if seated.size != largest_odd_section - 1 { panic("a player has no board") }

  arbiter = send(port, call_text(`"call":"pair","deadline_ms":600000`, clique(1800)))
  shortage = arbiter.expect_answer("impossible")
  if shortage.at("outsiders").items().count() != 850 { panic("the wrong shortage") }

  arbiter = send(port, call_text(`"call":"pair"`, [" ".repeat(16 << 20)]))
  _ = arbiter.expect_error("too_long")
}

fn try_largest_conditions(port: net.Port) {
  // Each list has everyone but the ends of the ladder, so any one of them is a conflict.
  nearly_all = List.filled(200, apart(List.filled_by(largest_odd_section - 2, at => "{at + 1}")))
  var arbiter = send(port, call_text(under(nearly_all), ordinary(largest_odd_section)))
  if arbiter.expect_answer("conflict").at("conditions").items().count() != 1 {
    panic("the wrong conflict")
  }

  arbiter.send(call_text(under(isolating(401)), ladder(401, 0)))
  if arbiter.expect_answer("conflict").at("conditions").items().count() != 200 {
    panic("the wrong conflict")
  }

  started = Clock.monotonic()
  hurried = under(isolating(largest_odd_section), `"call":"pair","deadline_ms":2000`)
  arbiter.send(call_text(hurried, ladder(largest_odd_section, 0)))
  while arbiter.expect_progress().at("stage").text() != "conflict" {}
  if arbiter.expect_answer("out_of_time").at("stage").text() != "conflict" {
    panic("the wrong stage")
  }

  if Clock.monotonic() - started > 5s { panic("a deadline was missed") }
}

// Each of these conflicts takes some 50 ms to work out, though its section is small.
fn try_many_small_conflicts(port: net.Port) {
  (fields, players) = (under(isolating(127)), ladder(127, 0))
  started = Clock.monotonic()
  var waiting = List<Arbiter>()
  for _ in 0..96 { waiting.push(send(port, call_text(fields, players))) }

  _ = ask(port, call_text(under([apart(["0", "5"])]), ladder(10, 2)), "paired")
  easy_time = Clock.monotonic() - started
  for edit arbiter in waiting { _ = arbiter.expect_answer("conflict") }

  whole_time = Clock.monotonic() - started
  Log.line("an easy section took {easy_time}, behind conflicts that took {whole_time}")
  if easy_time > whole_time / 2 { panic("an easy section waited for conflicts") }
}

// These are all paired on the core that reads calls, which mustn't be kept for the whole batch.
fn try_a_batch_of_small_sections(port: net.Port) {
  calls = List.filled(100, call_text(`"call":"what_if","pair":["0","60"]`, ladder(127, 0)))
  var arbiter = send(port, batch_text(calls))
  _ = arbiter.expect_answer("explained")

  started = Clock.monotonic()
  _ = ask(port, call_text(`"call":"pair"`, ladder(10, 2)), "paired")
  easy_time = Clock.monotonic() - started
  for _ in 1..100 { _ = arbiter.expect_answer("explained") }
  _ = arbiter.expect_answer("done")

  whole_time = Clock.monotonic() - started
  Log.line("an easy section took {easy_time}, beside a batch that took {whole_time}")
  if easy_time > whole_time / 2 { panic("an easy section waited for a batch") }
}

// These have a size for each lane but the heaviest, and are sent one after another.
fn time_ordinary_sections(port: net.Port) -> Duration {
  sections = [128, 129, 300, 520].map(size => ordinary(size))
  started = Clock.monotonic()
  for _ in 0..5 {
    for players in sections { _ = ask(port, call_text(`"call":"pair"`, players), "paired") }
  }

  Clock.monotonic() - started
}

// The awkward calls hang up when this returns.
fn try_a_busy_day(port: net.Port, awkward_count: Size) {
  alone = time_ordinary_sections(port)

  awkward = ladder(largest_odd_section, 5)
  var waiting = List<Arbiter>()
  sent = Clock.monotonic()
  for number in 0..awkward_count {
    arbiter = send(port, call_text(`"call":"pair","deadline_ms":600000`, awkward))
    if number % 2 == 1 { net.Net.shutdown(arbiter.socket) }  // It has no more calls, but listens.
    waiting.push(arbiter)
  }

  for edit arbiter in waiting { _ = arbiter.expect_progress() }
  if Clock.monotonic() - sent > 20s { panic("an awkward section reported no progress") }

  // Sharing the cores makes them up to twice as slow, and queueing behind the others far slower.
  beside = time_ordinary_sections(port)
  Log.line("ordinary sections took {alone} alone, and {beside} beside awkward ones")
  if beside > alone * 8 { panic("ordinary sections waited for awkward ones") }

  started = Clock.monotonic()
  var easy = List<Arbiter>()
  for size in 10..58 {
    easy.push(send(port, call_text(`"call":"pair"`, ladder(size, 2))))
  }

  for edit arbiter in easy { _ = arbiter.expect_answer("paired") }
  if Clock.monotonic() - started > 2s { panic("easy sections waited for awkward ones") }

  _ = ask(port, call_text(`"call":"pair","deadline_ms":300`, awkward), "out_of_time")
  if Clock.monotonic() - started > 6s { panic("a deadline was missed") }
}

// A day goes as it does with ample memory, though the awkward searches need six times the limit.
fn try_a_busy_day_within(port: net.Port, memory: Setting, awkward_count: Size) {
  with_server(port, memory, () => try_a_busy_day(port, awkward_count))
}

// There's memory for one of these searches at a time, so the others have to wait for it.
fn try_taking_turns_at_memory(port: net.Port) {
  with_server(port, "128M", () => {
    players = ordinary(largest_odd_section)
    var waiting = List<Arbiter>()
    for _ in 0..5 {
      waiting.push(send(port, call_text(`"call":"pair","deadline_ms":600000`, players)))
    }

    _ = ask(port, call_text(`"call":"pair"`, ordinary(129)), "paired")
    for edit arbiter in waiting {
      boards = arbiter.expect_answer("paired").at("boards").items().count()
      if boards != largest_odd_section / 2 { panic("a player has no board") }
    }
  })
}

// The others hold the memory for far longer than the hurried call can wait.
fn try_a_deadline_while_waiting_for_memory(port: net.Port) {
  with_server(port, "128M", () => {
    awkward = ladder(largest_odd_section, 5)
    var ahead = List<Arbiter>()
    for _ in 0..5 {
      ahead.push(send(port, call_text(`"call":"pair","deadline_ms":600000`, awkward)))
    }

    for edit arbiter in ahead { _ = arbiter.expect_progress() }

    started = Clock.monotonic()
    var hurried = send(port, call_text(`"call":"pair","deadline_ms":1000`, awkward))
    if hurried.expect_answer("out_of_time").at("stage").text() != "any_pairing" {
      panic("a search started without its memory")
    }

    if not (1s <= Clock.monotonic() - started <= 6s) { panic("a wait didn't end at its deadline") }
  })
}

// Each of these lines is short enough to be read at once, but only about 155 sections can wait.
fn try_a_flood(port: net.Port) {
  with_server(port, "128M", () => {
    awkward = ladder(largest_odd_section, 5)
    var ahead = List<Arbiter>()
    for _ in 0..3 {
      ahead.push(send(port, call_text(`"call":"pair","deadline_ms":600000`, awkward)))
    }

    for edit arbiter in ahead { _ = arbiter.expect_progress() }

    players = ladder(largest_odd_section, 0)
    var flood = List<Arbiter>()
    for _ in 0..170 {
      flood.push(send(port, call_text(`"call":"pair","deadline_ms":600000`, players)))
    }

    var turned_away = 0
    for edit arbiter in flood {
      reply = arbiter.next_reply()
      if reply.at("status").text() == "progress" { continue }
      if reply.at("code").text() != "busy" { panic("the wrong error") }
      arbiter.expect_closed()
      turned_away += 1
    }

    if not (10 <= turned_away <= 20) { panic("the wrong number of calls was turned away") }
  })
}

// These are enough to crowd the queue, so some have to wait to be read.
fn try_deadlines_while_waiting_to_be_read(port: net.Port) {
  with_server(port, "256M", () => {
    awkward = ladder(largest_odd_section, 5)
    started = Clock.monotonic()
    tasks.each_index(48, _ => {
      _ = ask(
        port,
        call_text(`"call":"what_if","pair":["0","1997"],"deadline_ms":3000`, awkward),
        "out_of_time",
      )
    })

    if Clock.monotonic() - started >= 6s { panic("a wait to be read didn't count") }
  })
}

// Each arbiter gets their own answer, though reading all of the calls at once would take more
// memory than the server has. The lines are of every size from 170 KB to 16 MB, apart and mixed.
fn try_long_calls_at_once(port: net.Port, memory: Setting) {
  with_server(port, memory, () => {
    sections = [100, 150, 230, 330, 480, 680, 950].map(members => clique(members + 20, members))
    for players in sections { call_at_once(port, [players], arbiter_count: 12) }
    call_at_once(port, sections, arbiter_count: 49)
  })
}

fn call_at_once(port: net.Port, cliques: [List<Text>], arbiter_count: Size) {
  tasks.each_index(arbiter_count, number => {
    var arbiter =
      send(port, call_text(`"call":"pair","deadline_ms":600000`, cliques[number % cliques.size]))
    shortage = arbiter.expect_answer("impossible")
    if shortage.at("outsiders").items().count() != 20 { panic("the wrong shortage") }
  })
}

// There's never memory for the largest search, so waiting or trying again wouldn't help.
fn try_too_little_memory(port: net.Port) {
  with_server(port, "64M", () => {
    var arbiter =
      send(port, call_text(`"call":"pair","deadline_ms":1000`, ordinary(largest_odd_section)))
    _ = arbiter.expect_error("too_large")

    arbiter.send(call_text(`"call":"pair","deadline_ms":5000`, ordinary(129)))
    _ = arbiter.expect_answer("paired")
  })
}

// The line is nearly 16 MiB, and has twice the sections that could wait on connections of their
// own.
fn try_the_largest_batch(port: net.Port) {
  with_server(port, "128M", () => {
    awkward = ladder(largest_odd_section, 1)
    calls = List.filled(94, call_text(`"call":"pair","deadline_ms":3000`, awkward))
      + List.filled(5, call_text(`"call":"pair","deadline_ms":600000`, ordinary(129)))
      + List.filled(1, call_text(`"call":"what_if","pair":["0","1997"]`, awkward))
    var arbiter = send(port, batch_text(calls)), answered = Set<Int>()
    while answered.size < 100 {
      reply = arbiter.next_reply()
      index = reply.at("index").int()
      if answered.has(index) { panic("a call had a reply after its last") }
      outcome = reply.at("code").opt_text() else reply.at("status").text()
      if outcome == "progress" { continue }
      is_right = match index {
        0..=93 => outcome == "out_of_time" or outcome == "paired"  // The first few may finish.
        94..=98 => outcome == "paired"
        else => index == 99 and outcome == "too_large"
      }

      if not is_right { panic("an answer has the wrong status") }
      answered.add(index)
    }

    if arbiter.next_reply().at("calls").int() != 100 { panic("a batch didn't end with done") }

    // The limit is for the whole line.
    arbiter = send(port, batch_text(List.filled(100, calls[0])))
    _ = arbiter.expect_error("too_long")
  })
}

// It uses the slowest call that we know of, which takes far longer than a shutdown allows.
fn try_a_shutdown(port: net.Port) {
  slowest = call_text(`"call":"what_if","pair":["0","1997"]`, clique(largest_odd_section))
  easy = call_text(`"call":"pair"`, ordinary(129))
  var (cut_off, _idle) = with_server(port, "8G", () => {
    var idle = send(port, easy)
    _ = idle.expect_answer("paired")
    var alone = send(port, slowest)
    _ = alone.expect_progress()
    var batch = send(port, batch_text([slowest, easy]))
    if batch.expect_answer("paired").at("index").int() != 1 { panic("the wrong index") }
    ([alone, batch], idle)
  })

  for edit arbiter in cut_off {
    goodbye = arbiter.expect_error("shutting_down")
    if goodbye.at("index").opt_int() is not none { panic("a goodbye has an index") }
    arbiter.expect_closed()
  }
}

fn try_with_ample_memory(port: net.Port) {
  with_server(port, "8G", () => {
    try_a_busy_day(port, awkward_count: 48)
    try_largest_calls(port)
    try_largest_conditions(port)
    try_many_small_conflicts(port)
    try_a_batch_of_small_sections(port)
  })

  try_a_shutdown(port)
}

fn main() {
  port = settings.port("PORT") else panic("PORT isn't set")
  try_with_ample_memory(port)
  try_a_busy_day_within(port + 1, memory: "128M", awkward_count: 12)
  try_a_busy_day_within(port + 1, memory: "256M", awkward_count: 24)
  try_a_busy_day_within(port + 1, memory: "512M", awkward_count: 48)
  try_a_deadline_while_waiting_for_memory(port + 1)
  try_too_little_memory(port + 1)
  try_deadlines_while_waiting_to_be_read(port + 1)
  try_short_memory(port)

  // These aren't timed, so they can share the cores.
  _ = tasks.all(
    () => try_a_flood(port),
    () => try_taking_turns_at_memory(port + 1),
    () => try_long_calls_at_once(port + 2, memory: "128M"),
    () => try_long_calls_at_once(port + 3, memory: "256M"),
    () => try_the_largest_batch(port + 4),
    () => try_any_batch_on_an_idle_server(port + 5, memory: "32M", seed: 32),
    () => try_any_batch_on_an_idle_server(port + 6, memory: "64M", seed: 64),
    () => try_any_batch_on_an_idle_server(port + 7, memory: "128M", seed: 128),
  )
}
