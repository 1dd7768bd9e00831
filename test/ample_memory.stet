// The largest calls, busy days and a shutdown, on a server that has all the memory it needs.
part of run

fn try_largest_calls(port: net.Port) {
  var arbiter = send(
    port,
    call_text(
      `"call":"what_if","pair":["0","1997"],"deadline_ms":600000`,
      ladder(largest_odd_section, 20),
    ),
  )
  forced = arbiter.expect_answer("explained")
  var seated = Set<Int>()
  for board in forced.at("forced").at("pairing").at("boards").items() {
    white = board.at("white").text().to_int() else panic("an unknown player")
    black = board.at("black").text().to_int() else panic("an unknown player")
    if (white - black).abs() <= 20 { panic("a rematch") }
    if not (seated.add(white) and seated.add(black)) { panic("a player has two boards") }
  }

  if seated.size != largest_odd_section - 1 { panic("a player has no board") }

  arbiter = send(port, call_text(`"call":"pair","deadline_ms":600000`, clique(1800)))
  shortage = arbiter.expect_answer("impossible")
  if shortage.at("outsiders").items().count() != 850 { panic("the wrong shortage") }

  arbiter = send(port, call_text(`"call":"pair"`, [" ".repeat(16 << 20)]))
  _ = arbiter.expect_error("too_long")
}

fn try_largest_conditions(port: net.Port) {
  // Each list has everyone but the ends of the ladder, so any one of them is a conflict.
  nearly_all = List.filled(200, apart(List.filled_by(largest_odd_section - 2, at => "{at + 1}")))
  var arbiter = send(port, call_text(under(nearly_all), ordinary(largest_odd_section)))
  if arbiter.expect_answer("conflict").at("conditions").items().count() != 1 {
    panic("the wrong conflict")
  }

  arbiter.send(call_text(under(isolating(401)), ladder(401, 0)))
  if arbiter.expect_answer("conflict").at("conditions").items().count() != 200 {
    panic("the wrong conflict")
  }

  started = Clock.monotonic()
  hurried = under(isolating(largest_odd_section), `"call":"pair","deadline_ms":2000`)
  arbiter.send(call_text(hurried, ladder(largest_odd_section, 0)))
  while arbiter.expect_progress().at("stage").text() != "conflict" {}
  if arbiter.expect_answer("out_of_time").at("stage").text() != "conflict" {
    panic("the wrong stage")
  }

  if Clock.monotonic() - started > 5s { panic("a deadline was missed") }
}

// Each of these conflicts takes some 50 ms to work out, though its section is small.
fn try_many_small_conflicts(port: net.Port) {
  (fields, players) = (under(isolating(127)), ladder(127, 0))
  started = Clock.monotonic()
  var waiting = List<Arbiter>()
  for _ in 0..96 { waiting.push(send(port, call_text(fields, players))) }

  _ = ask(port, call_text(under([apart(["0", "5"])]), ladder(10, 2)), "paired")
  easy_time = Clock.monotonic() - started
  for edit arbiter in waiting { _ = arbiter.expect_answer("conflict") }

  whole_time = Clock.monotonic() - started
  Log.line("an easy section took {easy_time}, behind conflicts that took {whole_time}")
  if easy_time > whole_time / 2 { panic("an easy section waited for conflicts") }
}

// These are all paired on the core that reads calls, which mustn't be kept for the whole batch.
fn try_a_batch_of_small_sections(port: net.Port) {
  calls = List.filled(100, call_text(`"call":"what_if","pair":["0","60"]`, ladder(127, 0)))
  var arbiter = send(port, batch_text(calls))
  _ = arbiter.expect_answer("explained")

  started = Clock.monotonic()
  _ = ask(port, call_text(`"call":"pair"`, ladder(10, 2)), "paired")
  easy_time = Clock.monotonic() - started
  for _ in 1..100 { _ = arbiter.expect_answer("explained") }
  _ = arbiter.expect_answer("done")

  whole_time = Clock.monotonic() - started
  Log.line("an easy section took {easy_time}, beside a batch that took {whole_time}")
  if easy_time > whole_time / 2 { panic("an easy section waited for a batch") }
}

// These have a size for each lane but the heaviest, and are sent one after another.
fn time_ordinary_sections(port: net.Port) -> Duration {
  sections = [128, 129, 300, 520].map(size => ordinary(size))
  started = Clock.monotonic()
  for _ in 0..5 {
    for players in sections { _ = ask(port, call_text(`"call":"pair"`, players), "paired") }
  }

  Clock.monotonic() - started
}

// The awkward calls hang up when this returns.
fn try_a_busy_day(port: net.Port, awkward_count: Size) {
  alone = time_ordinary_sections(port)

  awkward = ladder(largest_odd_section, 5)
  var waiting = List<Arbiter>()
  sent = Clock.monotonic()
  for number in 0..awkward_count {
    arbiter = send(port, call_text(`"call":"pair","deadline_ms":600000`, awkward))
    if number % 2 == 1 { net.Net.shutdown(arbiter.socket) }  // It has no more calls, but listens.
    waiting.push(arbiter)
  }

  for edit arbiter in waiting { _ = arbiter.expect_progress() }
  if Clock.monotonic() - sent > 20s { panic("an awkward section reported no progress") }

  // Sharing the cores makes them up to twice as slow, and queueing behind the others far slower.
  beside = time_ordinary_sections(port)
  Log.line("ordinary sections took {alone} alone, and {beside} beside awkward ones")
  if beside > alone * 8 { panic("ordinary sections waited for awkward ones") }

  started = Clock.monotonic()
  var easy = List<Arbiter>()
  for size in 10..58 {
    easy.push(send(port, call_text(`"call":"pair"`, ladder(size, 2))))
  }

  for edit arbiter in easy { _ = arbiter.expect_answer("paired") }
  if Clock.monotonic() - started > 2s { panic("easy sections waited for awkward ones") }

  _ = ask(port, call_text(`"call":"pair","deadline_ms":300`, awkward), "out_of_time")
  if Clock.monotonic() - started > 6s { panic("a deadline was missed") }
}

// It uses the slowest call that we know of, which takes far longer than a shutdown allows.
fn try_a_shutdown(port: net.Port) {
  slowest = call_text(`"call":"what_if","pair":["0","1997"]`, clique(largest_odd_section))
  easy = call_text(`"call":"pair"`, ordinary(129))
  var (cut_off, _idle) = with_server(port, "8G", () => {
    var idle = send(port, easy)
    _ = idle.expect_answer("paired")
    var alone = send(port, slowest)
    _ = alone.expect_progress()
    var batch = send(port, batch_text([slowest, easy]))
    if batch.expect_answer("paired").at("index").int() != 1 { panic("the wrong index") }
    ([alone, batch], idle)
  })

  for edit arbiter in cut_off {
    goodbye = arbiter.expect_error("shutting_down")
    if goodbye.at("index").opt_int() is not none { panic("a goodbye has an index") }
    arbiter.expect_closed()
  }
}

fn try_with_ample_memory(port: net.Port) {
  with_server(port, "8G", () => {
    try_a_busy_day(port, awkward_count: 48)
    try_largest_calls(port)
    try_largest_conditions(port)
    try_many_small_conflicts(port)
    try_a_batch_of_small_sections(port)
  })

  try_a_shutdown(port)
}
