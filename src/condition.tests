import ./helpers { apart, board, color_limit, player, sit_out, withdrawn }

fn read(text: Str) -> Conditions { json.decode_strict<Conditions>(text) }

test "each kind of condition is read" {
  text = `
    [{"kind":"apart","players":["ann","bob","cy"]},
    {"kind":"color_limit"},
    {"kind":"color_limit","players":["bob"]},
    {"kind":"board","white":"ann","black":"bob"},
    {"kind":"sit_out","player":"cy"}]
    `
  expect read(text)
    == [apart("ann bob cy"), color_limit(), color_limit("bob"), board("ann", "bob"), sit_out("cy")]
}

test "an unknown kind or field, or too short a list, can't be read" {
  text = each(
    `{"kind":"together","players":["ann","bob"]}`,
    `{"players":["ann","bob"]}`,
    `{"kind":"apart"}`,
    `{"kind":"apart","players":["ann"]}`,
    `{"kind":"color_limit","players":[]}`,
    `{"kind":"color_limit","players":null}`,
    `{"kind":"color_limit","player":"ann"}`,
    `{"kind":"board","white":"ann"}`,
    `{"kind":"board","white":"ann","black":"bob","number":1}`,
    `{"kind":"sit_out","player":""}`,
  )
  expect read("[{text}]") fails json.Error { .. }
}

test "there may be 200 conditions and no more" {
  limit = `{"kind":"color_limit"}`
  expect read("[{List.filled(200, limit).join(",")}]").size == 200
  expect read("[{List.filled(201, limit).join(",")}]") fails json.Error { .. }
}

test "a condition may name any listed player, but only once" {
  ranked = Section([player("ann", 1), player("bob", 0), withdrawn("x")])
  expect check(
    [apart("ann bob x"), apart("bob ann"), board("x", "ann"), sit_out("x")],
    ranked,
  ) succeeds

  unknown = each(apart("ann zed"), color_limit("zed"), board("ann", "zed"), sit_out("zed"))
  expect check([color_limit(), unknown], ranked) fails :not_listed("zed")

  repeated = each(apart("x ann x"), color_limit("x x"), board("x", "x"))
  expect check([repeated], ranked) fails :named_twice("x")
}
