// How the server starts, and how it treats a sender who closes their side.
part of run

fn try_a_last_line_with_no_newline(port: net.Port) {
  call = call_text(`"call":"pair"`, [player("ann", 0), player("bob", 0)])
  var arbiter = send(port, call)
  arbiter.socket.add(call.bytes)
  net.Net.shutdown(arbiter.socket)

  _ = arbiter.next_reply()
  expect_same(
    arbiter.latest_line(),
    `{"status":"paired","section":"A","boards":[{"white":"ann","black":"bob"}]}`,
  )
  arbiter.expect_closed()
}

fn expect_exit_code(arguments: [Text], code: Int) {
  ended = exec.run(server_command(arguments), timeout: 10s) catch failure { failure.result }
  if ended.code() != code { panic("the server exited with the wrong code") }
}

fn try_the_process(port: net.Port) {
  expect_exit_code([], 2)
  with_server(port, "8G", () => {
    expect_exit_code(["--listen", "127.0.0.1:{port}"], 1)
    try_a_last_line_with_no_newline(port)
  })
}
