import sim
import tasks
import ./helpers { new_caller }

const limit = 1600
const budget = 1100

type Bytes = u16 where 1 <= it <= 900
type Step = join(Lane, Bytes) | search(u8, u8) | leave(u8)

fn need(lane: Lane, search: Size, section: Size = 0) -> Need { Need { lane, section, search } }

// Joins as a call on a connection of its own does.
fn join_alone(asked: Need) -> Place { Memory.join(asked, new_caller()) }

unique type Call { place: Place, asked: Need, turns_taken: Size = 0 }

fn Call.is_running(self) -> Bool { @place.wait_for_room(0s) }

fn Call.is_awkward(self) -> Bool { @asked.lane is :heavy or @turns_taken >= 128 }

test "searches never overfill memory, and only wait when they have to" (steps: List<Step>) {
  with Memory = Ledger(limit) {
    var calls = List<Call>()
    for step in steps {
      match step {
        :join(lane, bytes) => {
          asked = need(lane, Size(bytes))
          place = join_alone(asked) catch why {
            expect why == :too_large and bytes > 800
            continue
          }

          expect bytes <= 800
          calls.push(Call { place, asked })
        }
        :search(which, turns) => if calls.size > 0 {
          edit call = calls[Size(which) % calls.size]
          if call.is_running() { call.turns_taken += Size(turns) }
        }
        :leave(which) => if calls.size > 0 { _ = calls.remove(Size(which) % calls.size) }
      }

      expect_within_budget(calls)
      while calls.first_where(call => call.place.is_in_the_way(call.turns_taken)) is some(call) {
        call.place.give_way()
        expect_within_budget(calls)
      }

      expect_fair(calls)
    }
  }
}

fn running_bytes(calls: [Call], counts: fn(Call) -> Bool) -> Int {
  calls.sum(call => if call.is_running() and counts(call) { call.asked.search } else { 0 })
}

fn expect_within_budget(calls: [Call]) { expect running_bytes(calls, _ => true) <= budget }

// `calls` are oldest first.
fn expect_fair(calls: [Call]) {
  expect calls.is_empty() or running_bytes(calls, _ => true) > 0

  // If a call that may be easy is waiting, there's one that wouldn't fit with no awkward ones.
  left = budget - running_bytes(calls, call => not call.is_awkward())
  waiting = calls.filter_map(call => {
    if call.is_running() or call.is_awkward() { none } else { some(call.asked.search) }
  })

  expect waiting.is_empty() or waiting.any(bytes => bytes > left)

  // Large sections start in the order that they came.
  for index, call in calls {
    if call.asked.lane is not :heavy or call.is_running() { continue }
    expect not calls[index..].any(later => later.asked.lane is :heavy and later.is_running())
  }
}

test "calls that come at once take turns, and an easy one goes past them" {
  sim.set_max_delay(0ms)
  with Memory = Ledger(limit) {
    started = Clock.monotonic()
    needs = [need(:heavy, 700), need(:heavy, 300), need(:heavy, 100), need(:light, 100)]
    waits = tasks.map_index(needs.size, index => {
      _ = tasks.sleep(1s * index)
      place = join_alone(needs[index])
      expect place.wait_for_room(1m)
      waited = Clock.monotonic() - started
      _ = tasks.sleep(10s)
      waited
    })

    expect waits == [0s, 10s, 10s, 3s]
  }
}

test "a search only gives way to one that has had far fewer turns, and then goes first again" {
  (turns, is_asked) = each((3, false), (4, true), (128, true))
  with Memory = Ledger(limit) {
    first = join_alone(need(:medium, 700))
    expect not first.is_in_the_way(turns)
    (large, second) = (join_alone(need(:heavy, 700)), join_alone(need(:medium, 700)))
    expect first.is_in_the_way(turns) == is_asked and not second.wait_for_room(0s)
    if not is_asked { return }

    first.give_way()
    expect second.wait_for_room(0s) and not first.wait_for_room(0s)
    _ = take second
    expect first.wait_for_room(0s) and not large.wait_for_room(0s)
  }
}

test "a full queue turns away a call that would have to wait, and no other" {
  with Memory = Ledger(limit) {
    running = join_alone(need(:heavy, 400))
    var waiting = List<Place>()
    for _ in 0..4 { waiting.push(join_alone(need(:heavy, 300, section: 100))) }

    expect join_alone(need(:heavy, 1)) fails Refusal.full
    expect join_alone(need(:light, 100)).wait_for_room(0s)
    _ = waiting.pop()
    expect join_alone(need(:heavy, 1)) succeeds
    expect running.wait_for_room(0s)
  }
}

test "a full queue only turns away a smaller section once it's awkward, and if it came later" {
  with Memory = Ledger(limit) {
    early = join_alone(need(:medium, 400))
    expect not early.is_in_the_way(128)
    var waiting = List<Place>()
    for _ in 0..4 { waiting.push(join_alone(need(:heavy, 300, section: 100))) }

    late = join_alone(need(:medium, 600))
    expect early.is_in_the_way(128) and not late.wait_for_room(0s)
    expect early.give_way() succeeds

    easy = join_alone(need(:medium, 600))
    expect late.is_in_the_way(128)
    expect late.give_way() fails Refusal.full
    expect easy.wait_for_room(0s)
  }
}

test "a batch that fills the queue turns away other callers, but not its own calls" {
  with Memory = Ledger(limit) {
    batch = new_caller()
    var places = List<Place>()
    for _ in 0..100 {
      places.push(Memory.join(need(:heavy, 300, section: 100), batch))
    }

    expect places.count(place => place.wait_for_room(0s)) == 1
    expect join_alone(need(:heavy, 1)) fails Refusal.full
  }
}

test "long lines are read a few at a time" {
  sim.set_max_delay(0ms)
  with Memory = Ledger(limit) {
    started = Clock.monotonic()
    begun = tasks.map_index(
      5,
      _ => with_room_to_read(12, () => {
        waited = Clock.monotonic() - started
        _ = tasks.sleep(1s)
        waited
      }) else 1h,
    )

    expect begun.sorted() == [0s, 0s, 1s, 1s, 2s]
  }
}

test "a long line is left unread while the queue is crowded, for up to a minute" {
  sim.set_max_delay(0ms)
  crowded_for = each(59s, 61s)
  with Memory = Ledger(limit) {
    running = join_alone(need(:heavy, 400))
    started = Clock.monotonic()
    (_, read_after) = tasks.all(
      () => {
        waiting = join_alone(need(:heavy, 1, section: 201))
        expect not waiting.wait_for_room(crowded_for)
      },
      () => {
        _ = tasks.sleep(1ms)
        with_room_to_read(12, () => Clock.monotonic() - started)
      },
    )

    expect read_after == if crowded_for < 1m { some(crowded_for) } else { none }
    expect running.wait_for_room(0s)
  }
}

// Out of 128 MB, these are a line of 15 MB and the search for one of 15 MB or 8 MB. Each of them
// once ran the built server out of memory.
test "a long line isn't decoded beside a search that leaves no room, nor the other way round" {
  sim.set_max_delay(0ms)
  line_after = each(0s, 2s)
  beside = each(need(:medium, 180, section: 275), need(:medium, 94, section: 140))
  with Memory = Ledger(limit) {
    started = Clock.monotonic()
    begun = tasks.all(
      () => {
        _ = tasks.sleep(line_after)
        with_room_to_decode(187, () => work_for(10s, started)) else 1h
      },
      () => {
        _ = tasks.sleep(1s)
        place = join_alone(beside)
        expect place.wait_for_room(1m)
        work_for(10s, started)
      },
    )

    expect begun == if line_after == 0s { (0s, 10s) } else { (11s, 1s) }
  }
}

// Returns how long after `started` the work began.
fn work_for(time: Duration, started: MonotonicTime) -> Duration {
  begun = Clock.monotonic() - started
  _ = tasks.sleep(time)
  begun
}

test "a line waits up to a minute to be decoded, and holds nobody up meanwhile" {
  sim.set_max_delay(0ms)
  with Memory = Ledger(limit) {
    running = join_alone(need(:heavy, 800))
    started = Clock.monotonic()
    _ = tasks.all(
      () => { expect with_room_to_decode(61, () => true) is none },
      () => {
        _ = tasks.sleep(1s)
        expect with_room_to_decode(60, () => Clock.monotonic() - started) == 1s
        expect join_alone(need(:light, 100)).wait_for_room(0s)
      },
    )

    expect Clock.monotonic() - started == 1m
    expect running.wait_for_room(0s)
  }
}

test "a line goes ahead of waiting searches, and one that would never fit is decoded alone" {
  with Memory = Ledger(limit) {
    running = join_alone(need(:heavy, 400))
    waiting = join_alone(need(:heavy, 400))
    line = Memory.join_line(limit, new_caller())
    expect not line.wait_for_room(0s)
    _ = take running
    expect line.wait_for_room(0s) and not waiting.wait_for_room(0s)
    _ = take line
    expect waiting.wait_for_room(0s)
  }
}

type MixedStep = search(Lane, Bytes) | line(Bytes) | leave(u8)

test "lines and searches together never overfill memory, or all wait" (steps: List<MixedStep>) {
  with Memory = Ledger(limit) {
    var places = List<(Place, Size)>()
    for step in steps {
      match step {
        :search(lane, bytes) => {
          place = join_alone(need(lane, Size(bytes))) catch :too_large { continue }
          places.push((place, Size(bytes)))
        }
        :line(bytes) => places.push((Memory.join_line(Size(bytes), new_caller()), Size(bytes)))
        :leave(which) => if places.size > 0 { _ = places.remove(Size(which) % places.size) }
      }

      held = places.sum(((place, bytes)) => if place.wait_for_room(0s) { bytes } else { 0 })
      expect held <= budget
      expect places.is_empty() or held > 0
    }
  }
}
