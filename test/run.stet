// Tries the built server on what a simulation can't show: searches that take real time, the
// largest sections, and a lack of memory. The program's path is in PROGRAM, and a free port is in
// PORT.
import exec
import json
import net
import random
import settings
import streams
import tasks

part short_memory

const largest_odd_section = 1999

unique type Arbiter { socket: net.Conn, lines: streams.LineReader }

fn connect(port: net.Port) -> Arbiter {
  socket = net.connect("127.0.0.1", port)
  Arbiter { socket, lines: streams.LineReader.new_fail_fast(16 << 20) }
}

fn call_text(fields: Str, players: [Text]) -> Text {
  `{"section":"A",` + fields + `,"players":[` + players.join(",") + "]}"
}

fn call(port: net.Port, fields: Str, players: [Text]) -> Arbiter {
  arbiter = connect(port)
  arbiter.send(fields, players)
  arbiter
}

fn Arbiter.send(self, fields: Str, players: [Text]) {
  @socket.add((call_text(fields, players) + "\n").bytes)
}

fn call_batch(port: net.Port, calls: [Text]) -> Arbiter {
  arbiter = connect(port)
  arbiter.socket.add((`{"call":"batch","calls":[` + calls.join(",") + "]}\n").bytes)
  arbiter
}

fn Arbiter.next_reply(edit self) -> json.Doc {
  if not @socket.next_line(edit @lines) { panic("the server hung up") }
  json.parse(@lines.line())
}

// Skips the progress reports.
fn Arbiter.expect_answer(edit self, status: Str) -> json.Doc {
  loop {
    reply = @next_reply()
    got = reply.at("status").text()
    if got == status { return reply }
    if got != "progress" { panic("an answer has the wrong status") }
  }
}

fn player(id: Int, half_points: Int, opponents: [Int], has_sat_out: Bool = false) -> Text {
  games = opponents.map(other => {
    color = if (id * 7 + other * other) % 5 < 2 { "white" } else { "black" }
    "\{\"opponent\":\"{other}\",\"color\":\"{color}\"}"
  })

  "\{\"id\":\"{id}\",\"score\":{F64(half_points) / 2},\"sat_out\":{has_sat_out},"
    + "\"games\":[{games.join(",")}]}"
}

// Scores rise from 0 to 200, and everyone has met the `reach` players below them. Only the leader
// may sit out, which makes the costs as large as they can be.
fn ladder(size: Size, reach: Size) -> List<Text> {
  List.filled_by(size, id => {
    opponents = List.filled_by(min(id, reach), back => id - 1 - back)
    player(id, id * 400 / (size - 1), opponents, has_sat_out: id < size - 1)
  })
}

// What a section might be like after nine rounds.
fn ordinary(size: Size) -> List<Text> {
  List.filled_by(
    size,
    id => player(id, id % 19, List.filled_by(9, ahead => (id + 1 + ahead) % size)),
  )
}

// The lowest `members` have all met each other. For 950, that takes nearly 16 MiB to say.
fn clique(size: Size, members: Size = 950) -> List<Text> {
  List.filled_by(
    size,
    id => player(id, id / 5, List.filled_by(if id < members { id } else { 0 }, other => other)),
  )
}

fn try_largest_calls(port: net.Port) {
  var arbiter = call(
    port,
    `"call":"what_if","pair":["0","1997"],"deadline_ms":600000`,
    ladder(largest_odd_section, 20),
  )
  forced = arbiter.expect_answer("explained")
  var seated = Set<Int>()
  for board in forced.at("forced").at("pairing").at("boards").items() {
    white = board.at("white").text().to_int() else panic("an unknown player")
    black = board.at("black").text().to_int() else panic("an unknown player")
    if (white - black).abs() <= 20 { panic("a rematch") }
    if not (seated.add(white) and seated.add(black)) { panic("a player has two boards") }
  }

  if seated.size != largest_odd_section - 1 { panic("a player has no board") }

  arbiter = call(port, `"call":"pair","deadline_ms":600000`, clique(1800))
  shortage = arbiter.expect_answer("impossible")
  if shortage.at("outsiders").items().count() != 850 { panic("the wrong shortage") }

  arbiter = call(port, `"call":"pair"`, [" ".repeat(16 << 20)])
  if arbiter.expect_answer("error").at("code").text() != "too_long" { panic("the wrong error") }
}

fn apart(ids: [Int]) -> Text {
  `{"kind":"apart","players":` + json.encode(ids.map(id => "{id}")) + `}`
}

fn call_under(conditions: [Text], fields: Str = `"call":"pair"`) -> Text {
  fields + `,"conditions":[` + conditions.join(",") + `]`
}

// Between them, these keep player 0 of a ladder apart from everyone, and each is needed for that.
fn isolating(size: Size) -> List<Text> {
  count = min(200, size - 1)
  List.filled_by(
    count,
    at => apart(List.filled_by(size, id => id).filter(id => id == 0 or (id - 1) % count == at)),
  )
}

fn try_largest_conditions(port: net.Port) {
  // Each list has everyone but the ends of the ladder, so any one of them is a conflict.
  nearly_all = List.filled(200, apart(List.filled_by(largest_odd_section - 2, at => at + 1)))
  var arbiter = call(port, call_under(nearly_all), ordinary(largest_odd_section))
  if arbiter.expect_answer("conflict").at("conditions").items().count() != 1 {
    panic("the wrong conflict")
  }

  arbiter.send(call_under(isolating(401)), ladder(401, 0))
  if arbiter.expect_answer("conflict").at("conditions").items().count() != 200 {
    panic("the wrong conflict")
  }

  started = Clock.monotonic()
  hurried = call_under(isolating(largest_odd_section), `"call":"pair","deadline_ms":2000`)
  arbiter.send(hurried, ladder(largest_odd_section, 0))
  while arbiter.expect_answer("progress").at("stage").text() != "conflict" {}
  if arbiter.expect_answer("out_of_time").at("stage").text() != "conflict" {
    panic("the wrong stage")
  }

  if Clock.monotonic() - started > 5s { panic("a deadline was missed") }
}

// Each of these conflicts takes some 50 ms to work out, though its section is small.
fn try_many_small_conflicts(port: net.Port) {
  (fields, players) = (call_under(isolating(127)), ladder(127, 0))
  started = Clock.monotonic()
  var waiting = List<Arbiter>()
  for _ in 0..96 { waiting.push(call(port, fields, players)) }

  var easy = call(port, call_under([apart([0, 5])]), ladder(10, 2))
  _ = easy.expect_answer("paired")
  easy_time = Clock.monotonic() - started
  for edit arbiter in waiting { _ = arbiter.expect_answer("conflict") }

  whole_time = Clock.monotonic() - started
  Log.line("an easy section took {easy_time}, behind conflicts that took {whole_time}")
  if easy_time > whole_time / 2 { panic("an easy section waited for conflicts") }
}

// These are all paired on the core that reads calls, which mustn't be kept for the whole batch.
fn try_a_batch_of_small_sections(port: net.Port) {
  calls = List.filled(100, call_text(`"call":"what_if","pair":["0","60"]`, ladder(127, 0)))
  var arbiter = call_batch(port, calls)
  _ = arbiter.expect_answer("explained")

  started = Clock.monotonic()
  var easy = call(port, `"call":"pair"`, ladder(10, 2))
  _ = easy.expect_answer("paired")
  easy_time = Clock.monotonic() - started
  for _ in 1..100 { _ = arbiter.expect_answer("explained") }
  _ = arbiter.expect_answer("done")

  whole_time = Clock.monotonic() - started
  Log.line("an easy section took {easy_time}, beside a batch that took {whole_time}")
  if easy_time > whole_time / 2 { panic("an easy section waited for a batch") }
}

// These have a size for each lane but the heaviest, and are sent one after another.
fn time_ordinary_sections(port: net.Port) -> Duration {
  sections = [128, 129, 300, 520].map(size => ordinary(size))
  started = Clock.monotonic()
  for _ in 0..5 {
    for players in sections {
      var arbiter = call(port, `"call":"pair"`, players)
      _ = arbiter.expect_answer("paired")
    }
  }

  Clock.monotonic() - started
}

// The awkward calls hang up when this returns.
fn try_a_busy_day(port: net.Port, awkward_count: Size) {
  alone = time_ordinary_sections(port)

  awkward = ladder(largest_odd_section, 5)
  var waiting = List<Arbiter>()
  sent = Clock.monotonic()
  for number in 0..awkward_count {
    arbiter = call(port, `"call":"pair","deadline_ms":600000`, awkward)
    if number % 2 == 1 { net.Net.shutdown(arbiter.socket) }  // It has no more calls, but listens.
    waiting.push(arbiter)
  }

  for edit arbiter in waiting { _ = arbiter.expect_answer("progress") }
  if Clock.monotonic() - sent > 20s { panic("an awkward section reported no progress") }

  // Sharing the cores makes them up to twice as slow, and queueing behind the others far slower.
  beside = time_ordinary_sections(port)
  Log.line("ordinary sections took {alone} alone, and {beside} beside awkward ones")
  if beside > alone * 8 { panic("ordinary sections waited for awkward ones") }

  started = Clock.monotonic()
  var easy = List<Arbiter>()
  for size in 10..58 { easy.push(call(port, `"call":"pair"`, ladder(size, 2))) }
  for edit arbiter in easy { _ = arbiter.expect_answer("paired") }
  if Clock.monotonic() - started > 2s { panic("easy sections waited for awkward ones") }

  var hurried = call(port, `"call":"pair","deadline_ms":300`, awkward)
  _ = hurried.expect_answer("out_of_time")
  if Clock.monotonic() - started > 6s { panic("a deadline was missed") }
}

// A day goes as it does with ample memory, though the awkward searches need six times the limit.
fn try_a_busy_day_within(port: net.Port, memory: Setting, awkward_count: Size) {
  server = start_server(port, memory)
  try_a_busy_day(port, awkward_count)
  stop(server)
}

// There's memory for one of these searches at a time, so the others have to wait for it.
fn try_taking_turns_at_memory(port: net.Port) {
  server = start_server(port, memory: "128M")
  players = ordinary(largest_odd_section)
  var waiting = List<Arbiter>()
  for _ in 0..5 {
    waiting.push(call(port, `"call":"pair","deadline_ms":600000`, players))
  }

  var easy = call(port, `"call":"pair"`, ordinary(129))
  _ = easy.expect_answer("paired")
  for edit arbiter in waiting {
    boards = arbiter.expect_answer("paired").at("boards").items().count()
    if boards != largest_odd_section / 2 { panic("a player has no board") }
  }

  stop(server)
}

// The others hold the memory for far longer than the hurried call can wait.
fn try_a_deadline_while_waiting_for_memory(port: net.Port) {
  server = start_server(port, memory: "128M")
  awkward = ladder(largest_odd_section, 5)
  var ahead = List<Arbiter>()
  for _ in 0..5 {
    ahead.push(call(port, `"call":"pair","deadline_ms":600000`, awkward))
  }

  for edit arbiter in ahead { _ = arbiter.expect_answer("progress") }

  started = Clock.monotonic()
  var hurried = call(port, `"call":"pair","deadline_ms":1000`, awkward)
  if hurried.expect_answer("out_of_time").at("stage").text() != "any_pairing" {
    panic("a search started without its memory")
  }

  if not (1s <= Clock.monotonic() - started <= 6s) { panic("a wait didn't end at its deadline") }
  ahead.clear()
  stop(server)
}

// Each of these lines is short enough to be read at once, but only about 155 sections can wait.
fn try_a_flood(port: net.Port) {
  server = start_server(port, memory: "128M")
  awkward = ladder(largest_odd_section, 5)
  var ahead = List<Arbiter>()
  for _ in 0..3 {
    ahead.push(call(port, `"call":"pair","deadline_ms":600000`, awkward))
  }

  for edit arbiter in ahead { _ = arbiter.expect_answer("progress") }

  players = ladder(largest_odd_section, 0)
  var flood = List<Arbiter>()
  for _ in 0..170 {
    flood.push(call(port, `"call":"pair","deadline_ms":600000`, players))
  }

  var turned_away = 0
  for edit arbiter in flood {
    reply = arbiter.next_reply()
    if reply.at("status").text() == "progress" { continue }
    if reply.at("code").text() != "busy" { panic("the wrong error") }
    if arbiter.socket.next_line(edit arbiter.lines) { panic("a busy server stayed on the line") }
    turned_away += 1
  }

  if not (10 <= turned_away <= 20) { panic("the wrong number of calls was turned away") }
  flood.clear()
  ahead.clear()
  stop(server)
}

// These are enough to crowd the queue, so some have to wait to be read.
fn try_deadlines_while_waiting_to_be_read(port: net.Port) {
  server = start_server(port, memory: "256M")
  awkward = ladder(largest_odd_section, 5)
  started = Clock.monotonic()
  tasks.each_index(48, _ => {
    var arbiter = call(port, `"call":"what_if","pair":["0","1997"],"deadline_ms":3000`, awkward)
    _ = arbiter.expect_answer("out_of_time")
  })

  if Clock.monotonic() - started >= 6s { panic("a wait to be read didn't count") }
  stop(server)
}

// Each arbiter gets their own answer, though reading all of the calls at once would take more
// memory than the server has. The lines are of every size from 170 KB to 16 MB, apart and mixed.
fn try_long_calls_at_once(port: net.Port, memory: Setting) {
  server = start_server(port, memory)
  sections = [100, 150, 230, 330, 480, 680, 950].map(members => clique(members + 20, members))
  for players in sections { call_at_once(port, [players], arbiter_count: 12) }
  call_at_once(port, sections, arbiter_count: 49)
  stop(server)
}

fn call_at_once(port: net.Port, cliques: [List<Text>], arbiter_count: Size) {
  tasks.each_index(arbiter_count, number => {
    var arbiter = call(port, `"call":"pair","deadline_ms":600000`, cliques[number % cliques.size])
    shortage = arbiter.expect_answer("impossible")
    if shortage.at("outsiders").items().count() != 20 { panic("the wrong shortage") }
  })
}

// There's never memory for the largest search, so waiting or trying again wouldn't help.
fn try_too_little_memory(port: net.Port) {
  server = start_server(port, memory: "64M")
  var arbiter = call(port, `"call":"pair","deadline_ms":1000`, ordinary(largest_odd_section))
  if arbiter.expect_answer("error").at("code").text() != "too_large" { panic("the wrong error") }

  arbiter.send(`"call":"pair","deadline_ms":5000`, ordinary(129))
  _ = arbiter.expect_answer("paired")
  stop(server)
}

// The line is nearly 16 MiB, and has twice the sections that could wait on connections of their
// own.
fn try_the_largest_batch(port: net.Port) {
  server = start_server(port, memory: "128M")
  awkward = ladder(largest_odd_section, 1)
  calls = List.filled(94, call_text(`"call":"pair","deadline_ms":3000`, awkward))
    + List.filled(5, call_text(`"call":"pair","deadline_ms":600000`, ordinary(129)))
    + List.filled(1, call_text(`"call":"what_if","pair":["0","1997"]`, awkward))
  var arbiter = call_batch(port, calls), answered = Set<Int>()
  while answered.size < 100 {
    reply = arbiter.next_reply()
    index = reply.at("index").int()
    if answered.has(index) { panic("a call had a reply after its last") }
    outcome = reply.at("code").opt_text() else reply.at("status").text()
    if outcome == "progress" { continue }
    is_right = match index {
      0..=93 => outcome == "out_of_time" or outcome == "paired"  // The first few may finish.
      94..=98 => outcome == "paired"
      else => index == 99 and outcome == "too_large"
    }

    if not is_right { panic("an answer has the wrong status") }
    answered.add(index)
  }

  if arbiter.next_reply().at("calls").int() != 100 { panic("a batch didn't end with done") }

  // The limit is for the whole line.
  arbiter = call_batch(port, List.filled(100, calls[0]))
  if arbiter.expect_answer("error").at("code").text() != "too_long" { panic("the wrong error") }
  stop(server)
}

fn start_server(port: net.Port, memory: Setting) -> exec.Child {
  program = Env.get("PROGRAM") else panic("PROGRAM isn't set")
  command = exec.any_program(program, ["--listen", "127.0.0.1:{port}"])
  options = exec.Start {
    output: :pipe,
    error: :inherit,
    settings: [exec.EnvVar { name: "STET_MEMORY", value: memory }],
  }

  :started(server) = exec.start(command, options) else panic("the server didn't start")
  if Exec.stream(server, :output)?.next() is none { panic("the server didn't start") }
  server
}

fn stop(take server: exec.Child) {
  if exec.stop(server, :term, 10s) is not :exited(0) { panic("the server didn't stop cleanly") }
}

fn try_with_ample_memory(port: net.Port) {
  server = start_server(port, memory: "8G")
  try_a_busy_day(port, awkward_count: 48)
  try_largest_calls(port)
  try_largest_conditions(port)
  try_many_small_conflicts(port)
  try_a_batch_of_small_sections(port)

  // This is the slowest call that we know of, and takes far longer than a shutdown allows.
  (fields, slowest) = (`"call":"what_if","pair":["0","1997"]`, clique(largest_odd_section))
  var cut_off = call(port, fields, slowest)
  _ = cut_off.expect_answer("progress")
  var batch =
    call_batch(port, [call_text(fields, slowest), call_text(`"call":"pair"`, ordinary(129))])
  if batch.expect_answer("paired").at("index").int() != 1 { panic("the wrong index") }

  stop(server)
  cut_off.expect_shutdown()
  batch.expect_shutdown()
}

fn Arbiter.expect_shutdown(edit self) {
  goodbye = @expect_answer("error")
  if goodbye.at("code").text() != "shutting_down" { panic("the wrong error") }
  if goodbye.at("index").opt_int() is not none { panic("a goodbye has an index") }
  if @socket.next_line(edit @lines) { panic("a line came after the goodbye") }
}

fn main() {
  port = settings.port("PORT") else panic("PORT isn't set")
  try_with_ample_memory(port)
  try_a_busy_day_within(port + 1, memory: "128M", awkward_count: 12)
  try_a_busy_day_within(port + 1, memory: "256M", awkward_count: 24)
  try_a_busy_day_within(port + 1, memory: "512M", awkward_count: 48)
  try_a_deadline_while_waiting_for_memory(port + 1)
  try_too_little_memory(port + 1)
  try_deadlines_while_waiting_to_be_read(port + 1)
  try_short_memory(port)

  // These aren't timed, so they can share the cores.
  _ = tasks.all(
    () => try_a_flood(port),
    () => try_taking_turns_at_memory(port + 1),
    () => try_long_calls_at_once(port + 2, memory: "128M"),
    () => try_long_calls_at_once(port + 3, memory: "256M"),
    () => try_the_largest_batch(port + 4),
    () => try_any_batch_on_an_idle_server(port + 5, memory: "32M", seed: 32),
    () => try_any_batch_on_an_idle_server(port + 6, memory: "64M", seed: 64),
    () => try_any_batch_on_an_idle_server(port + 7, memory: "128M", seed: 128),
  )
}
