// These tests run the real main on a simulated network and clock.
import json
import tasks
import server/scenarios { checkpoint, send_sigterm, write_bytes }

fn with_server(scenario: fn()) {
  scenarios.run(main, settings: ["--listen", "127.0.0.1:8090"], scenario)
}

// Lets a test spread one line of the protocol over several.
fn one_line(text: Str) -> Text { text.lines().map(line => line.trim()).join("") + "\n" }

// Sends a call on the named connection, which stays open, and returns what arrives within a second.
fn send(connection: Str, call: Str) -> Text {
  write_bytes(connection, one_line(call), 1s).bytes().utf8_lossy()
}

const five_players = `
  "players":[
  {"id":"ann","score":1,"games":[{"opponent":"bob","color":"white"}]},
  {"id":"bob","score":0,"games":[{"opponent":"ann","color":"black"}]},
  {"id":"cy","score":0.5,"games":[{"opponent":"di","color":"white"}]},
  {"id":"di","score":0.5,"games":[{"opponent":"cy","color":"black"}]},
  {"id":"ed","score":1,"sat_out":true},
  {"id":"flo","score":0,"active":false}]
  `

fn call_with(fields: Str) -> Text { `{` + fields + "," + five_players + `}` }

const best_of_five =
  `"boards":[{"white":"di","black":"ann"},{"white":"ed","black":"cy"}],"sit_out":"bob"`

test "a section is paired" with scenarios {
  with_server(() => {
    expect send("a", call_with(`"call":"pair","section":"A"`))
      == one_line(`{"status":"paired","section":"A",` + best_of_five + `}`)
  })
}

test "a what-if shows what forcing a pair does to everyone else" with scenarios {
  with_server(() => {
    expect send("a", call_with(`"call":"what_if","section":"A","pair":["ann","ed"]`)) == one_line(`
      {"status":"explained","section":"A","reason":"higher_sit_out",
      "message":"ann and ed could be paired, but a player with a higher score would sit out.",
      "best":{
        "pairing":{
          "boards":[{"white":"di","black":"ann"},{"white":"ed","black":"cy"}],"sit_out":"bob"},
        "measures":{"sit_out_score":0.0,"squared_gaps":0.50,"color_clashes":0}},
      "forced":{
        "pairing":{
          "boards":[{"white":"ed","black":"ann"},{"white":"bob","black":"cy"}],"sit_out":"di"},
        "measures":{"sit_out_score":0.5,"squared_gaps":0.25,"color_clashes":0}},
      "changes":[
        {"player":"ann",
          "before":{"opponent":"di","color":"black"},"after":{"opponent":"ed","color":"black"}},
        {"player":"ed",
          "before":{"opponent":"cy","color":"white"},"after":{"opponent":"ann","color":"white"}},
        {"player":"cy",
          "before":{"opponent":"ed","color":"black"},"after":{"opponent":"bob","color":"black"}},
        {"player":"di","before":{"opponent":"ann","color":"white"},"after":{}},
        {"player":"bob","before":{},"after":{"opponent":"cy","color":"white"}}]}
      `)
  })
}

test "a pair that's forbidden or mistaken is answered without a search" with scenarios {
  (pair, reply) = each(
    (
      `["bob","ann"]`,
      `"explained","section":"A","reason":"rematch","message":"bob and ann can't be paired, since they have already met."`,
    ),
    (
      `["ann","flo"]`,
      `"explained","section":"A","reason":"inactive","message":"ann and flo can't be paired, since they aren't both active."`,
    ),
    (
      `["ann","Ann"]`,
      `"error","section":"A","code":"bad_section","message":"Ann isn't in the list of players"`,
    ),
    (
      `["ann","ann"]`,
      `"error","section":"A","code":"bad_section","message":"ann can't be their own opponent"`,
    ),
  )
  with_server(() => {
    expect send("a", call_with(`"call":"what_if","section":"A","deadline_ms":0,"pair":` + pair))
      == one_line(`{"status":` + reply + `}`)
  })
}

test "having no pairing and running out of time get different replies" with scenarios {
  rematch = `"players":[{"id":"ann","score":1,"games":[{"opponent":"bob","color":"white"}]},{"id":"bob","score":0}]}`
  with_server(() => {
    expect send("a", `{"call":"pair","section":"A",` + rematch) == one_line(`
      {"status":"impossible","section":"A",
      "message":"The odd-sized group (ann) has nobody left to play outside it.",
      "groups":[["ann"]],"outsiders":[]}
      `)
    expect send("a", `{"call":"pair","section":"A","deadline_ms":0,` + rematch)
      == one_line(`{"status":"out_of_time","section":"A","stage":"any_pairing"}`)
  })
}

test "arbiters who call at once each get their own section's answer" with scenarios {
  with_server(() => {
    replies = simulate(only: [], () => tasks.map_index(3, i => {
      send(
        "arbiter-{i}",
        `{"call":"pair","section":"S#","players":[{"id":"p#","score":0}]}`.replace("#", "{i}"),
      )
    }))

    for i, reply in replies {
      expect reply == one_line(
        `{"status":"paired","section":"S#","boards":[],"sit_out":"p#"}`.replace("#", "{i}")
      )
    }
  })
}

test "a mistake in a section is named, and the connection stays open" with scenarios {
  with_server(() => {
    call = `
      {"call":"pair","section":"A","players":[{"id":"ann","score":0},{"id":"ann","score":1}]}
      `
    expect send("a", call) == one_line(`
      {"status":"error","section":"A","code":"bad_section","message":"ann is listed twice"}
      `)
    expect send("a", `{"call":"pair","section":"B","players":[]}`)
      == one_line(`{"status":"paired","section":"B","boards":[]}`)
  })
}

test "a line that isn't a call is refused, and closes the connection" with scenarios {
  (entry, complaint) = each(
    (`{"id":"ann","score":0.3}`, "in half points"),
    (`{"id":"ann","score":200.5}`, "0 to 200"),
    (`{"id":"ann","score":-1}`, "0 to 200"),
    (`{"id":"ann","score":1,"satout":true}`, "satout"),
    (`{"id":"","score":1}`, "players[0].id"),
    (`{"id":"ann"`, "JSON"),
  )
  with_server(() => {
    reply = write_bytes("a", `{"call":"pair","section":"A","players":[` + entry + "]}\n", 1s)
    expect reply.bytes().starts_with(`{"status":"error","code":"bad_call"`)
    expect reply.bytes().utf8_lossy().contains(complaint)
    expect reply.is_closed()
  })
}

test "a shutdown doesn't wait for an idle client" with scenarios {
  with_server(() => {
    _ = send("a", `{"call":"pair","section":"A","players":[]}`)
    since = checkpoint()
    send_sigterm()
    expect since.exit_codes() == [0]
    elapsed_ms = checkpoint().at - since.at
    expect elapsed_ms < 1000
  })
}

// The leaders, ann and bob, have each had White twice. The arguments add fields to ann and cy, and
// a player.
fn leaders_due_black(ann: Str = "", cy: Str = "", extra: Str = "") -> Text {
  two_whites = `"games":[{"opponent":"x","color":"white"},{"opponent":"y","color":"white"}]`
  `"section":"S","players":[`
    + `{"id":"ann","score":2,`
    + two_whites
    + ann
    + `},`
    + `{"id":"bob","score":1.5,`
    + two_whites
    + `},`
    + `{"id":"cy","score":1`
    + cy
    + `},{"id":"dee","score":0.5},`
    + `{"id":"x","score":0,"active":false},{"id":"y","score":0,"active":false}`
    + extra
    + `]`
}

const eve = `,{"id":"eve","score":0}`
const color_limit: Text = `{"kind":"color_limit"}`

fn apart(ids: Str) -> Text {
  `{"kind":"apart","players":` + json.encode(ids.words().list()) + `}`
}

fn board(white: Str, black: Str) -> Text {
  `{"kind":"board","white":"` + white + `","black":"` + black + `"}`
}

fn sit_out(id: Str) -> Text { `{"kind":"sit_out","player":"` + id + `"}` }

// It's a what-if if there's a `pair`.
fn ask(conditions: [Text], pair: Str = "", section: Text = leaders_due_black()) -> Text {
  call = if pair == "" { `"pair"` } else { `"what_if","pair":` + json.encode(pair.words().list()) }
  send("a", `{"call":` + call + `,` + section + `,"conditions":[` + conditions.join(",") + `]}`)
}

// Gives the JSON at a path such as "best measures".
fn part(reply: Str, path: Str) -> Text {
  parsed = json.parse(reply)
  var node = parsed.root()
  for name in path.words() { node = node.at(name) }
  node.json()
}

// Writes out the boards at a path as "bob-ann cy-dee".
fn boards(reply: Str, path: Str = "boards") -> Text {
  json.parse(part(reply, path))
    .root()
    .items()
    .list()
    .map(item => "{item.at("white").text()}-{item.at("black").text()}")
    .join(" ")
}

fn is_conflict(reply: Str, positions: Str) -> Bool {
  part(reply, "status") == `"conflict"` and part(reply, "conditions") == positions
}

test "a color limit changes the boards, or just their colors" with scenarios {
  with_server(() => {
    expect boards(ask([])) == "bob-ann cy-dee"
    expect boards(ask([color_limit])) == "cy-ann dee-bob"
    expect boards(ask([`{"kind":"color_limit","players":["bob"]}`])) == "ann-bob cy-dee"
  })
}

test "players are kept apart" with scenarios {
  with_server(() => {
    expect boards(ask([apart("ann bob x"), apart("ann cy")])) == "dee-ann cy-bob"
  })
}

test "a fixed board has its own colors, and counts in the measures" with scenarios {
  fixed = board("ann", "dee")
  with_server(() => {
    expect boards(ask([fixed])) == "ann-dee cy-bob"
    told = ask([fixed], "ann dee")
    expect part(told, "reason") == `"already_paired"`
    expect part(told, "best measures") == `{"squared_gaps":2.50,"color_clashes":9}`
    expect part(told, "forced") == part(told, "best")
    expect is_conflict(ask([fixed, color_limit]), "[0,1]")
    expect is_conflict(ask([fixed, color_limit], "ann dee"), "[0,1]")
  })
}

test "a conflict names only the conditions that are to blame" with scenarios {
  with_server(() => {
    expect ask([apart("ann cy"), apart("bob x"), color_limit, apart("ann dee")]) == one_line(`
      {"status":"conflict","section":"S",
      "message":"No legal round keeps these conditions together: ann and cy are kept apart; every color need of 9 is met; ann and dee are kept apart.",
      "conditions":[0,2,3]}
      `)
  })
}

test "a what-if keeps the conditions, or says which stand in its way" with scenarios {
  with_server(() => {
    told = ask([color_limit], "ann dee")
    expect part(told, "reason") == `"wider_score_gaps"`
    expect boards(told, "forced pairing boards") == "dee-ann cy-bob"
    expect part(told, "forced measures squared_gaps") == "2.50"
    expect part(told, "best measures squared_gaps") == "2.00"

    expect ask([apart("cy dee")], "ann bob") == one_line(`
      {"status":"explained","section":"S","reason":"against_conditions",
      "message":"ann and bob can't be paired under the conditions. No legal round with that pair keeps this condition: cy and dee are kept apart.",
      "best":{
        "pairing":{"boards":[{"white":"cy","black":"ann"},{"white":"dee","black":"bob"}]},
        "measures":{"squared_gaps":2.00,"color_clashes":0}},
      "conditions":[0]}
      `)
  })
}

test "the arbiter chooses who sits out, but can't override a rule" with scenarios {
  with_server(() => {
    reply = ask([sit_out("ann")], section: leaders_due_black(extra: eve))
    expect boards(reply) == "cy-bob dee-eve" and part(reply, "sit_out") == `"ann"`

    has_sat_out = leaders_due_black(ann: `,"sat_out":true`, extra: eve)
    expect is_conflict(ask([sit_out("ann")], section: has_sat_out), "[0]")
    expect is_conflict(ask([sit_out("ann")]), "[0]")
    expect is_conflict(ask([board("cy", "x")]), "[0]")
  })
}

test "conditions aren't blamed for what the rules cause" with scenarios {
  (ann, bob, dee) = (
    `{"opponent":"ann","color":"white"}`,
    `{"opponent":"bob","color":"white"}`,
    `{"opponent":"dee","color":"white"}`,
  )
  with_server(() => {
    met_dee = leaders_due_black(cy: `,"games":[` + dee + `]`)
    expect is_conflict(ask([board("cy", "dee")], section: met_dee), "[0]")
    expect part(ask([color_limit], "ann bob", met_dee), "reason") == `"strands_others"`
    expect part(ask([board("cy", "dee")], "cy dee", met_dee), "reason") == `"rematch"`
    expect part(ask([board("cy", "x")], "cy x"), "reason") == `"inactive"`

    met_all = leaders_due_black(cy: `,"games":[` + [ann, bob, dee].join(",") + `]`)
    reply = ask([color_limit], section: met_all)
    expect part(reply, "status") == `"impossible"` and reply == ask([], section: met_all)
  })
}

test "a mistaken name in a condition is refused, and the connection stays open" with scenarios {
  with_server(() => {
    expect part(ask([apart("ann zed")]), "code") == `"bad_section"`
    expect part(ask([apart("ann zed")], "ann x"), "code") == `"bad_section"`
    expect ask([board("ann", "ann")]) == one_line(`
      {"status":"error","section":"S","code":"bad_section",
      "message":"ann is named twice in one condition"}
      `)
    expect boards(ask(List.filled(200, color_limit))) == "cy-ann dee-bob"
  })
}

test "too short a list of players, or too many conditions, is a bad call" with scenarios {
  conditions = each(List.filled(1, apart("ann")), List.filled(201, color_limit))
  with_server(() => { expect part(ask(conditions), "code") == `"bad_call"` })
}

// In `games`, "w:bob b:cy" means White against bob, and then Black against cy.
fn player(id: Str, score: Str = "0", games: Str = "") -> Text {
  played = games.words().map(word => {
    color = if word.starts_with("w:") { "white" } else { "black" }
    `{"opponent":"` + word[2..] + `","color":"` + color + `"}`
  })

  `{"id":"` + id + `","score":` + score + `,"games":[` + played.join(",") + `]}`
}

fn section_of(players: [Text], name: Str = "A") -> Text {
  `"section":"` + name + `","players":[` + players.join(",") + `]`
}

fn pair_call(section: Str, fields: Str = "") -> Text { `{"call":"pair",` + section + fields + `}` }

fn after_two_draws() -> Text {
  section_of([
    player("ann", "0.5", "w:bob"),
    player("bob", "0.5", "b:ann"),
    player("cy", "0.5", "w:dee"),
    player("dee", "0.5", "b:cy"),
  ])
}

test "after one round, everyone gets a new opponent and the other color" with scenarios {
  with_server(() => {
    expect send("a", pair_call(after_two_draws())) == one_line(`
      {"status":"paired","section":"A",
      "boards":[{"white":"dee","black":"ann"},{"white":"bob","black":"cy"}]}
      `)
  })
}

test "a pair that only spoils the colors is worse_colors" with scenarios {
  with_server(() => {
    told = ask([], "ann cy", after_two_draws())
    expect part(told, "reason") == `"worse_colors"`
    expect boards(told, "forced pairing boards") == "cy-ann bob-dee"
    expect part(told, "best measures") == `{"squared_gaps":0.00,"color_clashes":0}`
    expect part(told, "forced measures") == `{"squared_gaps":0.00,"color_clashes":6}`

    changes = json.parse(part(told, "changes"))
    expect changes.root().items().list().map(change => change.at("player").text()).join(" ")
      == "ann bob cy dee"
  })
}

test "a shortage writes the sit-out as null" with scenarios {
  all_met = section_of([
    player("ann", "1", "w:bob"),
    player("bob", "1", "w:cy"),
    player("cy", "1", "w:ann"),
  ])
  with_server(() => {
    reply = ask([], section: all_met)
    expect part(reply, "status") == `"impossible"`
    expect part(reply, "groups") == `[["ann"],["bob"]]` and part(reply, "outsiders") == "[null]"
  })
}

test "a pair that strands others comes with a shortage, and no forced round" with scenarios {
  section = section_of([player("ann"), player("bob"), player("cy", games: "w:dee"), player("dee")])
  with_server(() => {
    told = ask([], "ann bob", section)
    expect part(told, "reason") == `"strands_others"`
    expect told.contains(`"best":{"pairing":`) and not told.contains(`"forced"`)
    expect part(told, "shortage groups") == `[["cy"]]` and part(told, "shortage outsiders") == "[]"
  })
}

fn ann_and_bob(name: Str = "A") -> Text { section_of([player("ann"), player("bob")], name) }

// Returns the reply, once it has seen that it's a lone `bad_call` and that the connection closes.
fn refusal_of(connection: Str, line: [u8]) -> Text {
  reply = write_bytes(connection, concat([line, "\n"]), 1s)
  [only] = reply.bytes().utf8_lossy().lines().map(text => Text(text)) else panic("not one line")
  expect only.starts_with(`{"status":"error","code":"bad_call"`) and reply.is_closed()
  only
}

test "an id, a name and a deadline may reach their limits, but not pass them" with scenarios {
  (id, name) = ("é".repeat(50), "n".repeat(200))
  with_server(() => {
    expect part(send("a", pair_call(section_of([player(id)]))), "sit_out") == `"` + id + `"`
    _ = refusal_of("id", pair_call(section_of([player(id + "x")])))

    expect part(send("a", pair_call(ann_and_bob(name))), "status") == `"paired"`
    _ = refusal_of("name", pair_call(ann_and_bob(name + "n")))

    expect part(send("a", pair_call(ann_and_bob(), `,"deadline_ms":3600000`)), "status")
      == `"paired"`
    _ = refusal_of("late", pair_call(ann_and_bob(), `,"deadline_ms":3600001`))
    _ = refusal_of("early", pair_call(ann_and_bob(), `,"deadline_ms":-1`))
  })
}

test "an empty line, bad Unicode, and a repeated, missing or stray field are bad calls"
    with scenarios {
  line = each(
    List<u8>(),
    pair_call(section_of([player("#")])).bytes.replace("#", [0xFF]),
    pair_call(section_of([player("ann", `0,"score":0`)])).into_bytes(),
    (`{"call":"what_if",` + ann_and_bob() + `}`).into_bytes(),
    pair_call(ann_and_bob(), `,"pair":["ann","bob"]`).into_bytes(),
  )
  with_server(() => { _ = refusal_of("a", line) })
}

// ann and bob lead, and cy trails. `fields` says what's asked about them.
fn trio_call(fields: Str = `"call":"pair"`) -> Text {
  `{`
    + fields
    + `,"section":"A","players":[{"id":"ann","score":1},{"id":"bob","score":1},{"id":"cy","score":0}]}`
}

const impossible_call: Text = `{"call":"pair","section":"B","players":[{"id":"dee","score":1,"games":[{"opponent":"eve","color":"white"}]},{"id":"eve","score":0}]}`
const trio_round = `"section":"A","boards":[{"white":"ann","black":"bob"}],"sit_out":"cy"}`

fn batch_of(calls: [Text]) -> Text { `{"call":"batch","calls":[` + calls.join(",") + `]}` }

fn done(count: Size) -> Text { `{"status":"done","calls":` + "{count}}" }

// Returns the replies by their index, once it has seen that each call has one and `done` is last.
fn ask_batch(calls: [Text], connection: Str = "a") -> List<Text> {
  lines = send(connection, batch_of(calls)).lines().map(line => Text(line))
  expect lines.size == calls.size + 1 and lines[calls.size] == done(calls.size)
  replies =
    lines[..calls.size].sorted_by(line => part(line, "index").to_int() else panic("no index"))
  for index, reply in replies { expect part(reply, "index") == "{index}" }
  replies
}

test "a batch's replies have an index and end with done, and a lone call's don't" with scenarios {
  with_server(() => {
    expect send("a", batch_of([trio_call()]))
      == `{"status":"paired","index":0,` + trio_round + "\n" + done(1) + "\n"
    expect send("a", trio_call()) == `{"status":"paired",` + trio_round + "\n"
  })
}

test "a batch mixes sections and kinds of call" with scenarios {
  with_server(() => {
    replies =
      ask_batch([trio_call(), impossible_call, trio_call(`"call":"what_if","pair":["ann","cy"]`)])
    expect replies[0] == `{"status":"paired","index":0,` + trio_round
    expect part(replies[1], "status") == `"impossible"` and part(replies[1], "section") == `"B"`
    expect part(replies[2], "status") == `"explained"`
    expect part(replies[2], "reason") == `"higher_sit_out"`
  })
}

test "each call in a batch has its own conditions" with scenarios {
  under = `"call":"pair","conditions":[` + apart("ann bob")
  with_server(() => {
    replies =
      ask_batch([trio_call(under + "]"), trio_call(under + "," + sit_out("cy") + "]"), trio_call()])
    expect boards(replies[0]) == "ann-cy" and part(replies[0], "sit_out") == `"bob"`
    expect is_conflict(replies[1], "[0,1]")
    expect boards(replies[2]) == "ann-bob" and part(replies[2], "sit_out") == `"cy"`
  })
}

const mistaken_call: Text =
  `{"call":"pair","section":"C","players":[{"id":"fay","score":0},{"id":"fay","score":0}]}`

test "a mistake or a deadline in a batch only ends its own call" with scenarios {
  with_server(() => {
    expect ask_batch([mistaken_call, trio_call(`"call":"pair","deadline_ms":0`), trio_call()]) == [
      `{"status":"error","index":0,"section":"C","code":"bad_section","message":"fay is listed twice"}`,
      `{"status":"out_of_time","index":1,"section":"A","stage":"any_pairing"}`,
      `{"status":"paired","index":2,` + trio_round,
    ]
    expect ask_batch([trio_call()]) == [`{"status":"paired","index":0,` + trio_round]
  })
}

test "a batch may have 100 calls" with scenarios {
  with_server(() => {
    for index, reply in ask_batch(List.filled(100, trio_call())) {
      expect reply == `{"status":"paired","index":` + "{index}," + trio_round
    }
  })
}

test "a batch with a bad call or a bad list is refused whole, and closes the connection"
    with scenarios {
  (line, complaint) = each(
    (batch_of([]), "1 to 100"),
    (batch_of(List.filled(101, trio_call())), "1 to 100"),
    (batch_of([trio_call(), batch_of([trio_call()])]), "calls[1]"),
    (
      batch_of([trio_call(), trio_call().replace(`"ann","score":1`, `"ann","score":0.25`)]),
      "calls[1].players[0].score",
    ),
    (batch_of([mistaken_call, trio_call(`"call":"pair","index":1`)]), "calls[1]"),
    (batch_of([trio_call()]).replace(`"calls"`, `"deadline_ms":5,"calls"`), "isn't allowed"),
    (Text(`{"call":"batch","calls":null}`), "calls"),
    (Text(`{"call":"batch"}`), "calls"),
  )
  with_server(() => { expect refusal_of("a", line).contains(complaint) })
}

test "a line that's sent behind a batch is answered after its done" with scenarios {
  with_server(() => {
    lines = batch_of([trio_call(), trio_call()]) + "\n" + trio_call() + "\n"
    expect write_bytes("a", lines, 1s)
      .bytes()
      .utf8_lossy()
      .ends_with(done(2) + "\n" + `{"status":"paired",` + trio_round + "\n")
  })
}

test "arbiters who send batches at once each get their own answers" with scenarios {
  with_server(() => {
    replies = simulate(only: [], () => tasks.map_index(3, i => {
      ask_batch(List.filled(i + 2, trio_call().replace(`"A"`, "\"S{i}\"")), "arbiter-{i}")
    }))

    for i, own in replies {
      expect own.all(reply => part(reply, "section") == "\"S{i}\"")
    }
  })
}
