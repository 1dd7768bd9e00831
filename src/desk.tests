import random
import sim
import tasks
import ./helpers { player }
import ./model
import ./section { Player, Section }
import ./timer { Pace }

// Work takes no time in a test. So these use the smallest slices, and take a second over each
// report.
fn slow_timer(allowed: Duration) -> Timer {
  sim.set_max_delay(0ms)
  Timer(Clock.monotonic(), allowed, Pace { slice_work: 1, report_every: 0s })
}

fn pair_slowly(roster: [Player], allowed: Duration) -> (List<Progress>, Reply) {
  var clock = slow_timer(allowed), reports = List<Progress>()
  asked = Request { name: "A", section: Frozen.of(Section(copy roster)), deadline: allowed }
  reply = answer(asked, edit clock, progress => {
    reports.push(progress)
    _ = tasks.sleep(1s)
  })

  (reports, reply)
}

fn newcomers(count: Size) -> List<Player> { List.filled_by(count, i => player("p{i}", 0)) }

test "an awkward section reports progress until its deadline, and then offers what it has" {
  (reports, reply) = pair_slowly(newcomers(8), 2.5s)
  expect reports.map(report => (report.placed, report.elapsed_ms)) == [(2, 0), (4, 1000), (6, 2000)]
  expect reply is :out_of_time(OutOfTime { stage: :best_pairing, best_so_far: some(found) })
    and model.is_among(model.legal_rounds(newcomers(8)), found)
}

test "wherever the deadline falls, the reply is the full answer or says that time ran out" {
  var rng = random.new(4)
  for trial in 0..400 {
    roster = model.random_roster(edit rng)
    (_, reply) = pair_slowly(roster, 500ms * (trial % 8))
    if reply is :out_of_time(late) {
      if late.best_so_far is some(found) {
        expect model.is_among(model.legal_rounds(roster), found)
      }
    } else {
      expect reply == pair_slowly(roster, 1h).1
    }
  }
}

test "a call that's canceled isn't said to have run out of time" {
  expect tasks.limit_waits(1.5s, () => pair_slowly(newcomers(8), 1h)) fails :canceled
}
