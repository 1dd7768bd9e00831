// These serve connections on a simulated network, with a memory limit in the ledger.
import random
import sim
import server/scenarios { write_bytes }
import ./helpers { new_caller }
import ./memory { Ledger, Memory, Need }

const limit = 32 << 20

// `background` stands for the searches of other connections.
fn with_server(background: concurrent fn(), scenario: fn()) {
  sim.set_max_delay(0ms)
  scenarios.run(() => {
    has_listened = listener.serve(
      "127.0.0.1",
      8090,
      options,
      _ => {},
      connection => handle_connection(edit connection),
      send_goodbye,
      background,
    )
    if has_listened { 0 } else { 1 }
  }, scenario)
}

with Memory = Ledger(limit)

// A search that never ends, and gives way whenever it's asked.
fn search_for_ever(need: Need, caller: tasks.UnitId) {
  place = Memory.join(need, caller) catch _ { panic("an awkward call was turned away") }
  while tasks.sleep(50ms) is :woke {
    if place.is_in_the_way(1000) {
      place.give_way() catch _ { panic("an awkward call was turned away") }
    }
  }
}

fn search_awkward_batch(count: Size) {
  caller = new_caller()
  need = Need { lane: :heavy, section: limit / 500, search: limit / 100 * 47 }
  tasks.each_index(count, _ => search_for_ever(need, caller))
}

// An easy call, with spaces to make it this long.
fn line_of(size: Size) -> List<u8> {
  call = `{"call":"pair","section":"A","deadline_ms":5000,"players":[]}`
  concat([call, " ".repeat(size - call.size - 1), "\n"])
}

const paired = `{"status":"paired","section":"A","boards":[]}`

// It's as likely to be near any power of two, up to an eighth of the limit.
fn random_size(edit rng: random.Rng) -> Size {
  most = (limit / 8) >> rng.below(8)
  most / 2 + rng.below(most / 2)
}

test "an easy line of any length is answered at once, beside any stalled senders and awkward calls"
    with scenarios {
  var rng = random.new(each(0..16))
  awkward_count = [0, 1, 48, 100][rng.below(4)]
  with_server(
    () => search_awkward_batch(awkward_count),
    () => {
      for sender in 0..[0, 1, 4, 12][rng.below(4)] {
        _ = write_bytes("stalled-{sender}", line_of(limit / 8)[..random_size(edit rng)], 10ms)
      }

      started = Clock.monotonic()
      reply = write_bytes("easy", line_of(random_size(edit rng)), 5s)
      expect reply.bytes().utf8_lossy().trim() == paired
      expect Clock.monotonic() - started <= 2s
    },
  )
}
