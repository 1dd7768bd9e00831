// Runs the built server, and talks to it as an arbiter would.
part of run

fn server_command(arguments: [Text]) -> exec.Command {
  exec.any_program(Env.get("PROGRAM") else panic("PROGRAM isn't set"), arguments)
}

// The server has to stop cleanly once `work` is done.
fn with_server<R: Owned, E>(port: net.Port, memory: Setting, work: fn() -> R fails E) -> R {
  command = server_command(["--listen", "127.0.0.1:{port}"])
  options = exec.Start {
    output: :pipe,
    error: :inherit,
    settings: [exec.EnvVar { name: "STET_MEMORY", value: memory }],
  }

  :started(server) = exec.start(command, options) else panic("the server didn't start")
  if Exec.stream(server, :output)?.next() is none { panic("the server didn't start") }
  outcome = work()
  if exec.stop(server, :term, 10s) is not :exited(0) { panic("the server didn't stop cleanly") }
  outcome
}

// Dropping one hangs up.
unique type Arbiter { socket: net.Conn, lines: streams.LineReader }

fn connect(port: net.Port) -> Arbiter {
  socket = net.connect("127.0.0.1", port)
  Arbiter { socket, lines: streams.LineReader.new_fail_fast(16 << 20) }
}

fn Arbiter.send(self, line: Str) { @socket.add((line + "\n").bytes) }

// Sends a line on a new connection.
fn send(port: net.Port, line: Str) -> Arbiter {
  arbiter = connect(port)
  arbiter.send(line)
  arbiter
}

fn Arbiter.next_reply(edit self) -> json.Doc {
  if not @socket.next_line(edit @lines) { panic("the server hung up") }
  json.parse(@lines.line())
}

// Skips the progress reports.
fn Arbiter.final_reply(edit self) -> json.Doc {
  loop {
    reply = @next_reply()
    if reply.at("status").text() != "progress" { return reply }
  }
}

// The reply that was read last, just as it was sent.
fn Arbiter.latest_line(self) -> Text { @lines.line().utf8_lossy() }

fn with_status(take reply: json.Doc, status: Str) -> json.Doc {
  if reply.at("status").text() != status { panic("a reply has the wrong status") }
  reply
}

fn Arbiter.expect_progress(edit self) -> json.Doc { with_status(@next_reply(), "progress") }

fn Arbiter.expect_answer(edit self, status: Str) -> json.Doc { with_status(@final_reply(), status) }

fn Arbiter.expect_error(edit self, code: Str) -> json.Doc {
  reply = @expect_answer("error")
  if reply.at("code").text() != code { panic("the wrong error") }
  reply
}

fn Arbiter.expect_closed(edit self) {
  if @socket.next_line(edit @lines) { panic("a line came after the last one") }
}

// Returns the line that answers the call.
fn Arbiter.answer_line(edit self, status: Str) -> Text {
  _ = @expect_answer(status)
  @latest_line()
}

// The same, for a call on a new connection.
fn ask(port: net.Port, call: Str, status: Str) -> Text {
  var arbiter = send(port, call)
  arbiter.answer_line(status)
}

fn expect_same(reply: Str, alone: Str) {
  if reply != alone { panic("a call didn't get the reply that it gets alone") }
}

fn expect_boards(reply: Str, count: Size) {
  if json.parse(reply).at("boards").items().count() != count { panic("a player has no board") }
}

// Returns the index of a batch's next final reply, and its line as it would be alone.
fn Arbiter.next_in_batch(edit self) -> (Int, Text) {
  index = @final_reply().at("index").opt_int() else panic("a batch was turned away")
  (index, @latest_line().replace(`"index":` + "{index},", ""))
}

// Skips the replies to the batch's other calls.
fn Arbiter.answer_line_at(edit self, wanted: Size) -> Text {
  loop {
    (index, line) = @next_in_batch()
    if index == wanted { return line }
  }
}

// Each of the batch's `count` calls has to get this reply.
fn Arbiter.expect_each(edit self, count: Size, alone: Str) {
  var answered = Set<Int>()
  for _ in 0..count {
    (index, line) = @next_in_batch()
    expect_same(line, alone)
    if not answered.add(index) { panic("a call was answered twice") }
  }

  _ = @expect_answer("done")
}
