// Handles one connection: it reads each call, and sends the replies.
import net
import tasks
import server/listener
import ./batch
import ./lane
import ./memory
import ./protocol
import ./request { BadCall, Order }
import ./serving
import ./timer { Interruption }

const short_line_size = 256 << 10
const max_line_size = 16 << 20

pub const options: listener.Options = listener.Options {
  // A shutdown_timeout would stop a slice as it cancels it, at times before the goodbye is sent.
  drain_timeout: 3400ms,
  // A batch's calls share this memory, and with enough cores they all build their graphs at once.
  limits: tasks.Limits { cpu: :per_slice(10s), memory: protocol.max_batch_size * (512 << 20) },
  files_per_connection: 0,
  request_read_timeout: 5m,  // A long call holds memory that others may need while it arrives.
  // Otherwise an easy section on a new connection waits for seconds behind a flood of awkward ones.
  queues_new_callers: false,
}

pub fn handle_connection(edit connection: listener.Connection) {
  loop {
    connection.mark_idle()  // A shutdown doesn't wait for a connection that is between calls.
    (order, arrived) = read_order(edit connection, short_line_size) catch BadCall(bad) {
      // A bad line closes the connection, since the client may be speaking some other protocol.
      return connection.send(protocol.error(:bad_call, bad.why).line())
    }

    serve(edit connection, order, arrived) catch Interruption(why) {
      connection.mark_idle()  // Only whole lines have been sent, so a goodbye can follow.
      fail if why is :overloaded { listener.EndReason.full } else { listener.EndReason.draining }
    }
  }
}

// A line's size isn't known until it ends, so each time that it outgrows `size`, this waits for
// room for a longer one. It also returns when the call would have arrived but for those waits.
fn read_order(
  edit connection: listener.Connection,
  size: Size,
  waited: Duration = 0s,
) -> (Order, MonotonicTime) fails BadCall | listener.EndReason {
  line = connection.read_line(size) catch :too_long {
    if size == max_line_size { fail listener.EndReason.too_long }
    longer = min(8 * size, max_line_size)
    paused = Clock.monotonic()

    // allow(may-not-terminate): the size grows until it's max_line_size.
    return memory.with_room_to_read(longer, () => {
      read_order(edit connection, longer, waited + (Clock.monotonic() - paused))
    }) else fail why_turned_away()
  }

  arrived = Clock.monotonic() - waited
  if line.size <= short_line_size { return (decode(line), arrived) }
  order = memory.with_room_to_decode(line.size, () => decode(line)) else fail why_turned_away()
  (order, arrived)
}

fn decode(line: [u8]) -> Order fails BadCall | listener.EndReason {
  lane.for_line(line.size).compute(() => request.decode(line)) else fail why_turned_away()
}

fn why_turned_away() -> listener.EndReason {
  if tasks.is_canceled() { :draining } else { :full }
}

fn serve(edit connection: listener.Connection, take order: Order, arrived: MonotonicTime) {
  match take order {
    :alone(call) => {
      last =
        serving.final_line(call, none, arrived, progress => send_now(edit connection, progress))
      send_now(edit connection, last)
    }
    :batch(calls) => batch.serve(calls, arrived, line => send_now(edit connection, line))
  }
}

// A reply mustn't wait for the search of a call that's queued behind it. If the arbiter has hung
// up, this soon fails, which ends their searches.
fn send_now(edit connection: listener.Connection, line: Str) {
  connection.send(line)
  connection.flush()
}

// The listener calls this whenever a connection ends, unless handle_connection returned normally.
pub fn send_goodbye(socket: net.Conn, reason: listener.EndReason) {
  reply = match reason {
    // If memory ran out partway through a reply, that line is spoiled whether or not this is sent.
    :full | :stopped(:memory) => protocol.error(:busy, "the server is full, so try again later")
    :too_long => protocol.error(:too_long, "a call can be at most {max_line_size >> 20} MiB")
    :draining => protocol.error(:shutting_down, "the server is shutting down")
    :idle | :stopped(_) | :closed | :aborted => return
  }

  _ = Net.write(socket, reply.line())
}
