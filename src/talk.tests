// These serve connections on a simulated network, with a memory limit in the ledger.
import random
import sim
import server/scenarios { write_bytes }
import ./helpers { new_caller }
import ./memory { Ledger, Memory }
import ./entry { Need }

const limit = 32 << 20

// `background` stands for the searches of other connections.
fn with_server(background: concurrent fn(), scenario: fn()) {
  sim.set_max_delay(0ms)
  scenarios.run(() => {
    has_listened = listener.serve(
      "127.0.0.1",
      8090,
      options,
      _ => {},
      connection => handle_connection(edit connection),
      send_goodbye,
      background,
    )
    if has_listened { 0 } else { 1 }
  }, scenario)
}

with Memory = Ledger(limit)

// A search that never ends, and gives way whenever it's asked.
fn search_for_ever(need: Need, caller: tasks.UnitId) {
  reservation = Memory.join(need, caller) catch _ { panic("an awkward call was turned away") }
  while tasks.sleep(50ms) is :woke {
    reservation.record_turns(1000)
    if reservation.is_in_the_way() {
      reservation.give_way() catch _ { panic("an awkward call was turned away") }
    }
  }
}

fn search_awkward_batch(count: Size) {
  caller = new_caller()
  need = Need { lane: :heavy, section: limit / 500, search: limit / 100 * 47 }
  tasks.each_index(count, _ => search_for_ever(need, caller))
}

// An easy call, with spaces to make it this long.
fn line_of(size: Size) -> List<u8> {
  call = `{"call":"pair","section":"A","deadline_ms":5000,"players":[]}`
  concat([call, " ".repeat(size - call.size - 1), "\n"])
}

const paired = `{"status":"paired","section":"A","boards":[]}`

// It's as likely to be near any power of two, up to an eighth of the limit.
fn random_size(edit rng: random.Rng) -> Size {
  most = (limit / 8) >> rng.below(8)
  most / 2 + rng.below(most / 2)
}

test "an easy line of any length is answered at once, beside any stalled senders and awkward calls"
    with scenarios {
  var rng = random.new(each(0..16))
  awkward_count = [0, 1, 48, 100][rng.below(4)]
  with_server(
    () => search_awkward_batch(awkward_count),
    () => {
      for sender in 0..[0, 1, 4, 12][rng.below(4)] {
        _ = write_bytes("stalled-{sender}", line_of(limit / 8)[..random_size(edit rng)], 10ms)
      }

      started = Clock.monotonic()
      reply = write_bytes("easy", line_of(random_size(edit rng)), 5s)
      expect reply.bytes().utf8_lossy().trim() == paired
      expect Clock.monotonic() - started <= 2s
    },
  )
}

fn ask(connection: Str, bytes: [u8], timeout: Duration = 5s) -> Text {
  write_bytes(connection, bytes, timeout).bytes().utf8_lossy().trim()
}

fn is_error(reply: Str, code: Str) -> Bool {
  reply.starts_with(`{"status":"error","code":"` + code + `"`)
}

test "a line is read whole wherever it ends, and the next one after it" with scenarios {
  (size, ending) = (each(32 << 10, 64 << 10, 256 << 10) + each(0..4), each("\n", "\r\n"))
  with_server(listener.no_background, () => {
    lines = concat([line_of(size)[..size - 1], ending, line_of(100)])
    expect ask("a", lines) == "{paired}\n{paired}"
  })
}

test "a stalled sender may go on, unless another call has needed the room" with scenarios {
  (line, stall_at) = (line_of(7 << 19), 3 << 20)
  other_count = each(1, 5)
  with_server(listener.no_background, () => {
    expect ask("first", line[..stall_at], 50s) == ""
    for other in 1..other_count { _ = ask("stalled-{other}", line[..stall_at], 1s) }
    expect ask("easy", line) == paired
    if other_count == 1 {
      expect ask("first", line[stall_at..]) == paired
    } else {
      expect is_error(ask("first", []), "busy")
    }
  })
}

test "a long line is dropped after a minute's silence, or five minutes in all" with scenarios {
  (pause, pauses) = each((61s, 1), (50s, 7))
  with_server(listener.no_background, () => {
    _ = ask("a", line_of(1 << 20)[..300_000], 10ms)
    for left in reverse 0..pauses {
      expect write_bytes("a", " ", pause).is_closed() == (left == 0)
    }
  })
}

test "a shutdown says goodbye to a sender who has stalled" with scenarios {
  with_server(listener.no_background, () => {
    _ = ask("a", line_of(1 << 20)[..300_000], 1s)
    scenarios.send_sigterm()
    expect is_error(ask("a", []), "shutting_down")
  })
}

fn hold_sections() {
  reservation = Memory.join_line(new_caller())
  reservation.settle(:serving, limit / 2)
  _ = tasks.sleep(forever)
}

test "a long line waits a minute for memory, and a short one doesn't wait" with scenarios {
  with_server(hold_sections, () => {
    expect ask("short", line_of(256 << 10)) == paired
    started = Clock.monotonic()
    expect is_error(ask("long", line_of(260 << 10), 2m), "busy")
    expect 60s <= Clock.monotonic() - started < 61s
  })
}
