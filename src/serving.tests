import random
import sim
import ./helpers { color_limit, player }
import ./memory { Ledger }
import ./section { Names }
import ./timer { Pace }

// The sections are small, so that the tests are quick. Each takes a fifth to a half of this.
with Memory = Ledger(4 << 20)

fn random_request(edit rng: random.Rng) -> Request {
  pair: Names? = if rng.below(2) == 0 { ["p0", "p5"] } else { none }
  size = 220 + rng.below(if pair is none { 100 } else { 20 })
  players = List.filled_by(size, at => player("p{at}", 0))
  Request("A", players, List.filled(rng.below(2), color_limit()), pair, 3_600_000)
}

fn ask(asked: Request) -> Reply {
  var clock = Timer(Clock.monotonic(), asked.deadline, asked.section.players.size)
  answer_with_memory(asked, edit clock, _ => {})
}

// Work takes no time in a test. So this makes a search awkward by giving it the smallest slices,
// and a pause after each. It then takes over ten seconds.
fn ask_slowly(asked: Request, report: fn(Progress)) -> Reply {
  pace = Pace { slice_work: 1, report_every: 10ms }
  var clock = Timer(Clock.monotonic(), asked.deadline, asked.section.players.size, pace)
  _ = tasks.sleep(10ms)
  answer_with_memory(asked, edit clock, progress => {
    report(progress)
    _ = tasks.sleep(100ms)
  })
}

test "an easy call is answered at once beside any awkward ones, and all get their own answers" {
  sim.set_max_delay(0ms)
  var rng = random.new(each(0..12))
  awkward = List.filled_by(1 + rng.below(5), _ => random_request(edit rng))
  (easy, delay) = (random_request(edit rng), 100ms * (1 + rng.below(200)))
  (replies, (reply, waited)) = tasks.all(
    () => tasks.map(awkward, asked => ask_slowly(asked, _ => {})),
    () => {
      _ = tasks.sleep(delay)
      started = Clock.monotonic()
      (ask(easy), Clock.monotonic() - started)
    },
  )

  expect waited <= 1s
  expect reply == ask(easy)
  expect replies == awkward.map(asked => ask(asked))
}
