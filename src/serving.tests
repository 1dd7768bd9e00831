import random
import sim
import ./helpers { apart, color_limit, newcomers }
import ./model
import ./memory { Ledger }
import ./section { Names }

// The sections are small, so that the tests are quick. Each takes a fifth to a half of this.
with Memory = Ledger(4 << 20)

fn random_request(edit rng: random.Rng) -> Request {
  pair: Names? = if rng.below(2) == 0 { ["p0", "p5"] } else { none }
  size = 220 + rng.below(if pair is none { 100 } else { 20 })
  Request("A", newcomers(size), List.filled(rng.below(2), color_limit()), pair, 3_600_000)
}

fn ask(asked: Request) -> Reply {
  answer_with_memory(asked, Clock.monotonic(), Pace {}, _ => {})
}

// Work takes no time in a test. So this makes a search awkward by giving it the smallest slices,
// and a pause after each. It then takes over ten seconds.
fn ask_slowly(asked: Request, report: fn(Progress)) -> Reply {
  pace = Pace { slice_work: 1, report_every: 10ms }
  arrived = Clock.monotonic()
  _ = tasks.sleep(10ms)
  answer_with_memory(asked, arrived, pace, progress => {
    report(progress)
    _ = tasks.sleep(100ms)
  })
}

test "an easy call is answered at once beside any awkward ones, and all get their own answers" {
  sim.set_max_delay(0ms)
  var rng = random.new(each(0..12))
  awkward = List.filled_by(1 + rng.below(5), _ => random_request(edit rng))
  (easy, delay) = (random_request(edit rng), 100ms * (1 + rng.below(200)))
  (replies, (reply, waited)) = tasks.all(
    () => tasks.map(awkward, asked => ask_slowly(asked, _ => {})),
    () => {
      _ = tasks.sleep(delay)
      started = Clock.monotonic()
      (ask(easy), Clock.monotonic() - started)
    },
  )

  expect waited <= 1s
  expect reply == ask(easy)
  expect replies == awkward.map(asked => ask(asked))
}

// It holds all the memory that a search could have, from when that's free until `time` is up.
fn crowd_out(time: Duration) {
  reservation = Memory.join_line(helpers.new_caller())
  reservation.ask(:decoding, 3 << 20)
  _ = tasks.sleep(time)
  expect reservation.wait_for_room(0s)
}

test "a call that gives way still reports, keeps its deadline, and offers the round that it had" {
  sim.set_max_delay(0ms)
  (pair, crowded_after, stage) = each<(Names?, Duration, protocol.Stage)>(
    (none, 1s, :best_pairing),
    (["p0", "p5"], 1s, :best_pairing),
    (["p0", "p5"], 8s, :best_forced_pairing),
  )
  asked = Request("A", newcomers(130), [], pair, 30_000)
  var reports = List<Progress>()
  started = Clock.monotonic()
  ((reply, took), _) = tasks.all(
    () => (ask_slowly(asked, progress => reports.push(progress)), Clock.monotonic() - started),
    () => {
      _ = tasks.sleep(crowded_after)
      crowd_out(1m)
    },
  )

  expect 30s <= took <= 30.1s
  :out_of_time(late) = reply else panic("it finished without any memory")
  expect late.stage == stage
  expect (late.best_so_far is none) == (pair is not none and stage is :best_pairing)
  if late.best_so_far is some(found) {
    expect found.boards.size == 65 and (pair is none or model.has_pair(found, "p0", "p5"))
  }

  paused = reports.filter(report => report.elapsed_ms > crowded_after.ms() + 200)
  expect paused.size > 150 and paused[0].placed > 0
  expect paused.all(report => report.stage == stage and report.placed == paused[0].placed)
}

test "a search for a conflict gives way too, and then blames the same conditions" {
  sim.set_max_delay(0ms)
  asked =
    Request("A", newcomers(20), List.filled_by(19, at => apart("p0 p{at + 1}")), none, 3_600_000)
  (reply, _) = tasks.all(
    () => ask_slowly(asked, _ => {}),
    () => {
      _ = tasks.sleep(1s)
      crowd_out(200ms)
    },
  )

  expect reply is :conflict(_) and reply == ask(asked)
}
