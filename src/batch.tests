import json
import random
import sim
import ./helpers { hold, new_caller, newcomers, player }
import ./lane { Lane }
import ./memory { Ledger, Memory }
import ./entry { Need }
import ./model
import ./protocol { BatchCall, Call, Incoming, PairCall, WhatIfCall }

const limit = 64 << 20

with Memory = Ledger(limit)

type HungUp {}

fn checked(take calls: List<Call>) -> List<Checked> {
  line = json.encode(Incoming.batch(BatchCall { calls }))
  :batch(found) = request.decode(line) else panic("it isn't a batch")
  found
}

fn pair_call(player_count: Size, deadline: Duration = 30s) -> Call {
  :pair(PairCall { section: "A", players: newcomers(player_count), deadline_ms: deadline.ms() })
}

// One in five has a mistake, and the names repeat.
fn random_call(edit rng: random.Rng) -> Call {
  var players = model.random_roster(edit rng)
  conditions = model.random_conditions(edit rng, players, 3)
  section = "S{rng.below(3)}"
  if rng.below(5) == 0 { players.push(player("lost", 0, "w:nobody")) }
  if players.size < 2 or rng.below(2) == 0 {
    return :pair(PairCall { section, players, conditions })
  }

  :what_if(WhatIfCall { section, players, pair: [players[0].id, players[1].id], conditions })
}

fn lines_of(calls: [Checked]) -> List<Text> {
  var lines = List<Text>()
  serve(copy calls, Clock.monotonic(), line => lines.push(line))
  lines
}

// Such as "2 paired", "0 too_large" or "done".
fn gist(line: Str) -> Text {
  reply = json.parse(line)
  word = reply.at("code").opt_text() else reply.at("status").text()
  if reply.at("index").opt_int() is some(index) { "{index} {word}" } else { word }
}

// Takes all the memory that searches of `lane` may have.
fn fill(lane: Lane) -> memory.Reservation {
  Memory.join(Need { lane, section: 0, search: limit / 2 }, new_caller())
}

fn expect_answers_as_alone(calls: [Checked], lines: [Text]) {
  expect lines.last() == protocol.done_line(calls.size)
  answers = lines.filter(line => not gist(line).ends_with("progress"))
  expect answers.size == calls.size + 1

  for index, call in calls {
    alone = serving.final_line(call, none, Clock.monotonic(), _ => {})
    field = `"index":` + "{index},"
    own = lines.filter(line => line.contains(field))
    expect own.last()?.replace(field, "") == alone
  }
}

test "each call gets one answer, the one that it would get alone, and done comes last" {
  var rng = random.new(14)
  for _ in 0..40 {
    calls = checked(List.filled_by(1 + rng.below(100), _ => random_call(edit rng)))
    expect_answers_as_alone(calls, lines_of(calls))
  }
}

test "batches that run at once keep to their own answers, however their tasks are ordered" {
  var rng = random.new(15)
  batches = List.filled_by(3, _ => checked(List.filled_by(5, _ => random_call(edit rng))))
  replies = simulate(() => tasks.map(batches, calls => lines_of(calls)))
  for at, calls in batches { expect_answers_as_alone(calls, replies[at]) }
}

test "calls that have to wait report progress until their own deadlines, and hold up no other" {
  sim.set_max_delay(0ms)
  taken = fill(:heavy)
  calls = checked([pair_call(1025, 600ms), pair_call(1025, 300ms), pair_call(129), pair_call(2)])
  started = Clock.monotonic()
  var seen = List<(Int, Text)>()
  serve(calls, started, line => seen.push(((Clock.monotonic() - started).ms(), gist(line))))
  expect seen.sorted() == [
    (0, "2 paired"),
    (0, "3 paired"),
    (250, "0 progress"),
    (250, "1 progress"),
    (300, "1 out_of_time"),
    (500, "0 progress"),
    (600, "0 out_of_time"),
    (600, "done"),
  ]
  expect taken.wait_for_room(0s)
}

test "a section that's too large is only that call's reply" {
  gists = lines_of(checked([pair_call(2000), pair_call(2)])).map(line => gist(line))
  expect gists.sorted() == ["0 too_large", "1 paired", "done"]
}

test "a slow reader doesn't use up a call's time, and misses no answer" {
  sim.set_max_delay(0ms)
  calls = checked([pair_call(2), pair_call(129, 10s), pair_call(129, 10s)])
  var gists = List<Text>(), taken = some(fill(:light))
  serve(calls, Clock.monotonic(), line => {
    _ = tasks.sleep(5s)
    _ = taken.take()
    _ = tasks.sleep(20s)
    gists.push(gist(line))
  })

  expect gists.filter(each => not each.ends_with("progress")).sorted()
    == ["0 paired", "1 paired", "2 paired", "done"]
  expect gists.size < 12
}

test "hanging up ends every search, and gives back its memory" {
  sim.set_max_delay(0ms)
  calls = checked([pair_call(1025, 1h), pair_call(1025, 1h)])
  _ = tasks.all(
    () => {
      _ = tasks.sleep(1s)
      started = Clock.monotonic()
      expect serve(calls, started, _ => { fail HungUp {} }) fails HungUp {}
      expect Clock.monotonic() - started == 250ms
      expect fill(:heavy).wait_for_room(0s)
    },
    () => hold(:heavy, 1m),
  )
}

test "a batch that's canceled or turned away has no done" {
  sim.set_max_delay(0ms)
  (others_waiting, why) = each((0, Interruption.canceled), (limit / 4, Interruption.overloaded))
  taken = fill(:heavy)
  ahead = Memory.join(Need { lane: :heavy, section: others_waiting, search: 1 }, new_caller())
  calls = checked([pair_call(2), pair_call(1025)])
  var gists = List<Text>()
  expect tasks.limit_waits(100ms, () => {
    serve(calls, Clock.monotonic(), line => gists.push(gist(line)))
  }) fails Interruption(got) and got == why

  expect gists == ["0 paired"]
  expect taken.wait_for_room(0s) and not ahead.wait_for_room(0s)
}
