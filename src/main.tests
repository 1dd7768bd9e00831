// These tests run the real main on a simulated network and clock.
import tasks
import server/scenarios { checkpoint, send_sigterm, write_bytes }

fn with_server(scenario: fn()) {
  scenarios.run(main, settings: ["--listen", "127.0.0.1:8090"], scenario)
}

// Lets a test spread one line of the protocol over several.
fn one_line(text: Str) -> Text { text.lines().map(line => line.trim()).join("") + "\n" }

// Sends a call on the named connection, which stays open, and returns what arrives within a second.
fn send(connection: Str, call: Str) -> Text {
  write_bytes(connection, one_line(call), 1s).bytes().utf8_lossy()
}

const five_players = `
  "players":[
  {"id":"ann","score":1,"games":[{"opponent":"bob","color":"white"}]},
  {"id":"bob","score":0,"games":[{"opponent":"ann","color":"black"}]},
  {"id":"cy","score":0.5,"games":[{"opponent":"di","color":"white"}]},
  {"id":"di","score":0.5,"games":[{"opponent":"cy","color":"black"}]},
  {"id":"ed","score":1,"sat_out":true},
  {"id":"flo","score":0,"active":false}]
  `

fn call_with(fields: Str) -> Text { `{` + fields + "," + five_players + `}` }

const best_of_five =
  `"boards":[{"white":"di","black":"ann"},{"white":"ed","black":"cy"}],"sit_out":"bob"`

test "a section is paired" with scenarios {
  with_server(() => {
    expect send("a", call_with(`"call":"pair","section":"A"`))
      == one_line(`{"status":"paired","section":"A",` + best_of_five + `}`)
  })
}

test "a what-if shows what forcing a pair does to everyone else" with scenarios {
  with_server(() => {
    expect send("a", call_with(`"call":"what_if","section":"A","pair":["ann","ed"]`)) == one_line(`
      {"status":"explained","section":"A","reason":"higher_sit_out",
      "message":"ann and ed could be paired, but a player with a higher score would sit out.",
      "best":{
        "pairing":{
          "boards":[{"white":"di","black":"ann"},{"white":"ed","black":"cy"}],"sit_out":"bob"},
        "measures":{"sit_out_score":0.0,"squared_gaps":0.50,"color_clashes":0}},
      "forced":{
        "pairing":{
          "boards":[{"white":"ed","black":"ann"},{"white":"bob","black":"cy"}],"sit_out":"di"},
        "measures":{"sit_out_score":0.5,"squared_gaps":0.25,"color_clashes":0}},
      "changes":[
        {"player":"ann",
          "before":{"opponent":"di","color":"black"},"after":{"opponent":"ed","color":"black"}},
        {"player":"ed",
          "before":{"opponent":"cy","color":"white"},"after":{"opponent":"ann","color":"white"}},
        {"player":"cy",
          "before":{"opponent":"ed","color":"black"},"after":{"opponent":"bob","color":"black"}},
        {"player":"di","before":{"opponent":"ann","color":"white"},"after":{}},
        {"player":"bob","before":{},"after":{"opponent":"cy","color":"white"}}]}
      `)
  })
}

test "a pair that's forbidden or mistaken is answered without a search" with scenarios {
  (pair, reply) = each(
    (
      `["bob","ann"]`,
      `"explained","section":"A","reason":"rematch","message":"bob and ann can't be paired, since they have already met."`,
    ),
    (
      `["ann","flo"]`,
      `"explained","section":"A","reason":"inactive","message":"ann and flo can't be paired, since they aren't both active."`,
    ),
    (
      `["ann","Ann"]`,
      `"error","section":"A","code":"bad_section","message":"Ann isn't in the list of players"`,
    ),
    (
      `["ann","ann"]`,
      `"error","section":"A","code":"bad_section","message":"ann can't be their own opponent"`,
    ),
  )
  with_server(() => {
    expect send("a", call_with(`"call":"what_if","section":"A","deadline_ms":0,"pair":` + pair))
      == one_line(`{"status":` + reply + `}`)
  })
}

test "having no pairing and running out of time get different replies" with scenarios {
  rematch = `"players":[{"id":"ann","score":1,"games":[{"opponent":"bob","color":"white"}]},{"id":"bob","score":0}]}`
  with_server(() => {
    expect send("a", `{"call":"pair","section":"A",` + rematch) == one_line(`
      {"status":"impossible","section":"A",
      "message":"The odd-sized group (ann) has nobody left to play outside it.",
      "groups":[["ann"]],"outsiders":[]}
      `)
    expect send("a", `{"call":"pair","section":"A","deadline_ms":0,` + rematch)
      == one_line(`{"status":"out_of_time","section":"A","stage":"any_pairing"}`)
  })
}

test "arbiters who call at once each get their own section's answer" with scenarios {
  with_server(() => {
    replies = simulate(only: [], () => tasks.map_index(3, i => {
      send(
        "arbiter-{i}",
        `{"call":"pair","section":"S#","players":[{"id":"p#","score":0}]}`.replace("#", "{i}"),
      )
    }))

    for i, reply in replies {
      expect reply == one_line(
        `{"status":"paired","section":"S#","boards":[],"sit_out":"p#"}`.replace("#", "{i}")
      )
    }
  })
}

test "a mistake in a section is named, and the connection stays open" with scenarios {
  with_server(() => {
    call = `
      {"call":"pair","section":"A","players":[{"id":"ann","score":0},{"id":"ann","score":1}]}
      `
    expect send("a", call) == one_line(`
      {"status":"error","section":"A","code":"bad_section","message":"ann is listed twice"}
      `)
    expect send("a", `{"call":"pair","section":"B","players":[]}`)
      == one_line(`{"status":"paired","section":"B","boards":[]}`)
  })
}

test "a line that isn't a call is refused, and closes the connection" with scenarios {
  (entry, complaint) = each(
    (`{"id":"ann","score":0.3}`, "in half points"),
    (`{"id":"ann","score":200.5}`, "0 to 200"),
    (`{"id":"ann","score":-1}`, "0 to 200"),
    (`{"id":"ann","score":1,"satout":true}`, "satout"),
    (`{"id":"","score":1}`, "players[0].id"),
    (`{"id":"ann"`, "JSON"),
  )
  with_server(() => {
    reply = write_bytes("a", `{"call":"pair","section":"A","players":[` + entry + "]}\n", 1s)
    expect reply.bytes().starts_with(`{"status":"error","code":"bad_call"`)
    expect reply.bytes().utf8_lossy().contains(complaint)
    expect reply.is_closed()
  })
}

test "a shutdown doesn't wait for an idle client" with scenarios {
  with_server(() => {
    _ = send("a", `{"call":"pair","section":"A","players":[]}`)
    since = checkpoint()
    send_sigterm()
    expect since.exit_codes() == [0]
    elapsed_ms = checkpoint().at - since.at
    expect elapsed_ms < 1000
  })
}
