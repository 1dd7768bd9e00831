// These tests run the real main on a simulated network and clock.
import server/scenarios { checkpoint, send_sigterm, write_bytes }

fn with_server(scenario: fn()) {
  scenarios.run(main, settings: ["--listen", "127.0.0.1:8090"], scenario)
}

// Lets a test spread one line of the protocol over several.
fn one_line(text: Str) -> Text { text.lines().map(line => line.trim()).join("") + "\n" }

// Sends a call on the named connection, which stays open, and returns what arrives within a second.
fn send(connection: Str, call: Str) -> Text {
  write_bytes(connection, one_line(call), 1s).bytes().utf8_lossy()
}

test "a mistake in a section is named, and the connection stays open" with scenarios {
  with_server(() => {
    call = `
      {"call":"pair","section":"A","players":[{"id":"ann","score":0},{"id":"ann","score":1}]}
      `
    expect send("a", call) == one_line(`
      {"status":"error","section":"A","code":"bad_section","message":"ann is listed twice"}
      `)
    expect send("a", `{"call":"pair","section":"B","players":[]}`)
      == one_line(`{"status":"ranked","section":"B","players":[]}`)
  })
}

test "a line that isn't a call is refused, and closes the connection" with scenarios {
  (entry, complaint) = each(
    (`{"id":"ann","score":0.3}`, "in half points"),
    (`{"id":"ann","score":200.5}`, "0 to 200"),
    (`{"id":"ann","score":-1}`, "0 to 200"),
    (`{"id":"ann","score":1,"satout":true}`, "satout"),
    (`{"id":"","score":1}`, "players[0].id"),
    (`{"id":"ann"`, "JSON"),
  )
  with_server(() => {
    reply = write_bytes("a", `{"call":"pair","section":"A","players":[` + entry + "]}\n", 1s)
    expect reply.bytes().starts_with(`{"status":"error","code":"bad_call"`)
    expect reply.bytes().utf8_lossy().contains(complaint)
    expect reply.is_closed()
  })
}

test "a shutdown doesn't wait for an idle client" with scenarios {
  with_server(() => {
    _ = send("a", `{"call":"pair","section":"A","players":[]}`)
    since = checkpoint()
    send_sigterm()
    expect since.exit_codes() == [0]
    elapsed_ms = checkpoint().at - since.at
    expect elapsed_ms < 1000
  })
}
