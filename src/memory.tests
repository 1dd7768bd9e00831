import sim
import tasks
import ./helpers { new_caller }
import ./lane { Lane }

const limit = 1600
const budget = 1200

type Bytes = u16 where 1 <= it <= 900
type Step = join(Lane, Bytes) | search(u8, u8) | leave(u8)

fn need(lane: Lane, search: Size, section: Size = 0) -> Need { Need { lane, section, search } }

// Joins as a call on a connection of its own does.
fn join_alone(asked: Need) -> Reservation { Memory.join(asked, new_caller()) }

fn Reservation.is_in_the_way_after(self, turns_taken: Size) -> Bool {
  @record_turns(turns_taken)
  @is_in_the_way()
}

unique type Call { reservation: Reservation, asked: Need, turns_taken: Size = 0 }

fn Call.is_running(self) -> Bool { @reservation.wait_for_room(0s) }

fn Call.is_in_background(self) -> Bool { @asked.lane is :heavy or @turns_taken >= 128 }

test "searches never overfill memory, and only wait when they have to" (steps: List<Step>) {
  with Memory = Ledger(limit) {
    var calls = List<Call>()
    for step in steps {
      match step {
        :join(lane, bytes) => {
          asked = need(lane, Size(bytes))
          reservation = join_alone(asked) catch why {
            expect why == :too_large and bytes > 800
            continue
          }

          expect bytes <= 800
          calls.push(Call { reservation, asked })
        }
        :search(which, turns) => if calls.size > 0 {
          edit call = calls[Size(which) % calls.size]
          if call.is_running() { call.turns_taken += Size(turns) }
        }
        :leave(which) => if calls.size > 0 { _ = calls.remove(Size(which) % calls.size) }
      }

      expect_within_budget(calls)
      while calls.first_where(call => call.reservation.is_in_the_way_after(call.turns_taken))
          is some(call) {
        call.reservation.give_way()
        expect_within_budget(calls)
      }

      expect_fair(calls)
    }
  }
}

fn running_bytes(calls: [Call], counts: fn(Call) -> Bool) -> Int {
  calls.sum(call => if call.is_running() and counts(call) { call.asked.search } else { 0 })
}

fn expect_within_budget(calls: [Call]) { expect running_bytes(calls, _ => true) <= budget }

// `calls` are oldest first.
fn expect_fair(calls: [Call]) {
  expect calls.is_empty() or running_bytes(calls, _ => true) > 0

  // If a call that may be easy is waiting, there's one that would wait with none in the background.
  left = limit / 8 * 3 - running_bytes(calls, call => not call.is_in_background())
  waiting = calls.filter_map(call => {
    if call.is_running() or call.is_in_background() { none } else { some(call.asked.search) }
  })

  expect waiting.is_empty() or waiting.any(bytes => bytes > left)

  // Large sections start in the order that they came.
  for index, call in calls {
    if call.asked.lane is not :heavy or call.is_running() { continue }
    expect not calls[index..].any(later => later.asked.lane is :heavy and later.is_running())
  }
}

test "calls that come at once take turns, and an easy one goes past them" {
  sim.set_max_delay(0ms)
  with Memory = Ledger(limit) {
    started = Clock.monotonic()
    needs = [need(:heavy, 700), need(:heavy, 300), need(:heavy, 100), need(:light, 100)]
    waits = tasks.map_index(needs.size, index => {
      _ = tasks.sleep(1s * index)
      reservation = join_alone(needs[index])
      expect reservation.wait_for_room(1m)
      waited = Clock.monotonic() - started
      _ = tasks.sleep(10s)
      waited
    })

    expect waits == [0s, 10s, 10s, 3s]
  }
}

test "a search only gives way to one that has had far fewer turns, and then goes first again" {
  (turns, is_asked) = each((3, false), (15, false), (16, true), (128, true))
  with Memory = Ledger(limit) {
    first = join_alone(need(:medium, 700))
    expect not first.is_in_the_way_after(turns)
    (large, second) = (join_alone(need(:heavy, 700)), join_alone(need(:medium, 700)))
    expect first.is_in_the_way_after(turns) == is_asked and not second.wait_for_room(0s)
    if not is_asked { return }

    first.give_way()
    expect second.wait_for_room(0s) and not first.wait_for_room(0s)
    _ = take second
    expect first.wait_for_room(0s) and not large.wait_for_room(0s)
  }
}

test "a full queue turns away a call that would have to wait, and no other" {
  with Memory = Ledger(limit) {
    running = join_alone(need(:heavy, 400))
    var waiting = List<Reservation>()
    for _ in 0..4 { waiting.push(join_alone(need(:heavy, 300, section: 100))) }

    expect join_alone(need(:heavy, 1, section: 1)) fails NoRoom.full
    expect join_alone(need(:light, 100)).wait_for_room(0s)
    _ = waiting.pop()
    expect join_alone(need(:heavy, 1, section: 1)) succeeds
    expect running.wait_for_room(0s)
  }
}

test "a full queue only turns away a smaller section once it's awkward, and if it came later" {
  with Memory = Ledger(limit) {
    early = join_alone(need(:medium, 400))
    expect not early.is_in_the_way_after(128)
    var waiting = List<Reservation>()
    for _ in 0..4 { waiting.push(join_alone(need(:heavy, 300, section: 100))) }

    late = join_alone(need(:medium, 600, section: 1))
    expect early.is_in_the_way_after(128) and not late.wait_for_room(0s)
    expect early.give_way() succeeds

    easy = join_alone(need(:medium, 600))
    expect late.is_in_the_way_after(128)
    expect late.give_way() fails NoRoom.full
    expect easy.wait_for_room(0s)
  }
}

test "a batch that fills the queue turns away other callers, but not its own calls" {
  with Memory = Ledger(limit) {
    batch = new_caller()
    var reservations = List<Reservation>()
    for _ in 0..100 {
      reservations.push(Memory.join(need(:heavy, 300, section: 100), batch))
    }

    expect reservations.count(reservation => reservation.wait_for_room(0s)) == 1
    expect join_alone(need(:heavy, 1)) fails NoRoom.full
  }
}

test "brief searches take turns once another has turned out to be slow" {
  with Memory = Ledger(limit) {
    slow = join_alone(need(:medium, 100))
    (brief, untried) = (join_alone(need(:medium, 500)), join_alone(need(:medium, 500)))
    expect not brief.is_in_the_way_after(4)
    _ = slow.is_in_the_way_after(16)
    expect brief.is_in_the_way()
    brief.give_way()
    expect untried.wait_for_room(0s)
  }
}

// The tests of lines use the real sizes, out of 128 MB.
const mb = 1 << 20

fn line_of(held: Size, work: Work = :reading) -> Reservation {
  reservation = Memory.join_line(new_caller())
  reservation.settle(work, held)
  reservation
}

fn Reservation.gets(self, work: Work, wanted: Size) -> Bool {
  @ask(work, wanted)
  @wait_for_room(0s)
}

test "one long line is read at a time, with shorter ones beside it, unless its sender stalls" {
  with Memory = Ledger(128 * mb) {
    (first, second, third, short) = (line_of(mb), line_of(mb), line_of(mb), line_of(mb / 4))
    expect first.gets(:reading, mb)
    expect not second.gets(:reading, mb) and not third.gets(:reading, mb)
    expect short.gets(:reading, mb / 4)

    first.settle(:stalled, 2 * mb)
    expect third.wait_for_room(0s) and not second.wait_for_room(0s) and not first.is_in_the_way()
    third.settle(:serving, mb)
    expect second.wait_for_room(0s)
  }
}

test "stalled senders are only turned away for a call that needs the room, the largest first" {
  with Memory = Ledger(128 * mb) {
    (small, large) = (line_of(mb, :stalled), line_of(16 * mb, :stalled))
    modest = line_of(8 * mb)
    expect modest.gets(:decoding, 30 * mb) and not small.is_in_the_way()
    expect not large.is_in_the_way()
    _ = take modest

    needy = line_of(16 * mb)
    expect not needy.gets(:decoding, 65 * mb) and large.is_in_the_way()
    _ = take large
    expect needy.wait_for_room(0s) and not small.is_in_the_way()
  }
}

test "a long line only waits for a crowd of large sections while they're quickly answered" {
  with Memory = Ledger(128 * mb) {
    var crowd = List<Reservation>()
    for _ in 0..20 { crowd.push(join_alone(need(:heavy, 61 * mb, section: mb))) }
    line = line_of(mb / 4)
    expect not line.gets(:reading, mb / 4)
    expect not crowd[0].is_in_the_way_after(63) and not line.wait_for_room(0s)
    expect not crowd[0].is_in_the_way_after(64) and line.wait_for_room(0s)
  }
}

// These are a line of 15 MB and the search for one of 15 MB or 8 MB. Each of them once ran the
// built server out of memory.
test "a long line isn't decoded beside a search that leaves no room, nor the other way round" {
  beside = each(need(:medium, 14 * mb, section: 22 * mb), need(:medium, 8 * mb, section: 11 * mb))
  with Memory = Ledger(128 * mb) {
    search = join_alone(beside)
    line = line_of(16 * mb)
    if not line.gets(:decoding, 56 * mb) {
      expect search.is_in_the_way()
      search.give_way()
    }

    expect line.wait_for_room(0s) and not search.wait_for_room(0s)
    _ = take line
    expect search.wait_for_room(0s)
  }
}

test "a line that waits for other sections holds nobody up meanwhile" {
  with Memory = Ledger(128 * mb) {
    running = join_alone(need(:heavy, 30 * mb, section: 10 * mb))
    (dense, plain) = (line_of(16 * mb), line_of(mb))
    expect not dense.gets(:decoding, 80 * mb) and not running.is_in_the_way()
    expect plain.gets(:decoding, 4 * mb) and join_alone(need(:light, mb)).wait_for_room(0s)
  }
}

test "a line goes ahead of searches, and one that would never fit is decoded alone" {
  with Memory = Ledger(128 * mb) {
    (running, waiting) = (join_alone(need(:heavy, 32 * mb)), join_alone(need(:heavy, 32 * mb)))
    line = line_of(16 * mb)
    expect not line.gets(:decoding, 128 * mb) and running.is_in_the_way()
    _ = take running
    expect line.wait_for_room(0s) and not waiting.wait_for_room(0s)
    _ = take line
    expect waiting.wait_for_room(0s)
  }
}

type MixedStep = search(Lane, Bytes) | line(Bytes) | leave(u8)

test "lines and searches together never overfill memory, or all wait" (steps: List<MixedStep>) {
  scale = 128 * mb / limit
  with Memory = Ledger(limit * scale) {
    var reservations = List<(Reservation, Size)>()
    for step in steps {
      match step {
        :search(lane, bytes) => {
          reservation = join_alone(need(lane, Size(bytes) * scale)) catch :too_large { continue }
          reservations.push((reservation, Size(bytes)))
        }
        :line(bytes) => {
          reservation = line_of(0)
          reservation.ask(:decoding, Size(bytes) * scale)
          reservations.push((reservation, Size(bytes)))
        }
        :leave(which) => if reservations.size > 0 {
          _ = reservations.remove(Size(which) % reservations.size)
        }
      }

      held = reservations.sum(((one, bytes)) => if one.wait_for_room(0s) { bytes } else { 0 })
      expect held <= budget
      expect reservations.is_empty() or held > 0
    }
  }
}

test "a line that's almost sure to run out of memory is only tried while there are no calls" {
  with Memory = Ledger(128 * mb) {
    expect not Memory.would_endanger_calls(110 * mb)
    search = join_alone(need(:heavy, mb))
    expect Memory.would_endanger_calls(110 * mb) and not Memory.would_endanger_calls(100 * mb)
    expect not Memory.is_idle()
    _ = take search
    expect Memory.is_idle()
  }
}

test "a line that has to wait for awkward sections lets another be read" {
  with Memory = Ledger(128 * mb) {
    awkward = join_alone(need(:heavy, 30 * mb, section: 10 * mb))
    (dense, plain) = (line_of(8 * mb), line_of(mb))
    expect dense.gets(:reading, 8 * mb) and not plain.gets(:reading, mb)
    dense.settle(:reading, 16 * mb)
    expect not dense.gets(:decoding, 80 * mb) and plain.wait_for_room(0s)
    expect not awkward.is_in_the_way()
  }
}
