// Handles one connection: it reads each call, and sends the replies.
import net
import tasks
import server/listener
import ./desk
import ./lane
import ./memory { Memory, Place }
import ./protocol { Progress, Reply }
import ./request { Fault, Request }
import ./timer { Timer }

const short_line_size = 256 << 10
const max_line_size = 16 << 20

pub const options: listener.Options = listener.Options {
  // A shutdown_timeout would stop a slice as it cancels it, at times before the goodbye is sent.
  drain_timeout: 3400ms,
  limits: tasks.Limits { cpu: :per_slice(10s), memory: 512 << 20 },
  files_per_connection: 0,
  request_read_timeout: 5m,  // A long call holds memory that others may need while it arrives.
  // Otherwise an easy section on a new connection waits for seconds behind a flood of awkward ones.
  queues_new_callers: false,
}

pub fn handle_connection(edit connection: listener.Connection) {
  loop {
    connection.mark_idle()  // A shutdown doesn't wait for a connection that is between calls.
    (asked, arrived) = read_request(edit connection, short_line_size) catch Fault(fault) {
      connection.send(fault.line())

      // A bad line closes the connection, since the client may be speaking some other protocol.
      if fault is :bad_call(_) { return } else { continue }
    }

    serve_request(edit connection, asked, arrived) catch memory.Refusal(why) {
      if why is :full { fail listener.EndReason.full }
      message = "the server's memory limit is too low for this call"
      connection.send(protocol.error(:too_large, message).line(asked.name))
    }
  }
}

// A line's size isn't known until it ends, so each time that it outgrows `size`, this waits for
// room for a longer one. It also returns when the call would have arrived but for those waits.
fn read_request(
  edit connection: listener.Connection,
  size: Size,
  waited: Duration = 0s,
) -> (Request, MonotonicTime) fails Fault | listener.EndReason {
  line = connection.read_line(size) catch :too_long {
    if size == max_line_size { fail listener.EndReason.too_long }
    longer = min(8 * size, max_line_size)
    paused = Clock.monotonic()

    // allow(may-not-terminate): the size grows until it's max_line_size.
    return memory.with_room_to_read(longer, () => {
      read_request(edit connection, longer, waited + (Clock.monotonic() - paused))
    }) else fail why_turned_away()
  }

  arrived = Clock.monotonic() - waited
  asked = lane.for_line(line.size).compute(() => Request.decode(line)) else fail why_turned_away()
  (asked, arrived)
}

fn why_turned_away() -> listener.EndReason {
  if tasks.is_canceled() { :draining } else { :full }
}

fn serve_request(edit connection: listener.Connection, asked: Request, arrived: MonotonicTime) {
  // What's written out is progress, or the desk's own answer to this call.
  claim before protocol.Reply.line(sent, name) {
    name == asked.name and (sent is :progress(_) or desk.answer(asked, _, _) returned sent)
  }

  var clock = Timer(arrived, asked.deadline, asked.section.players.size)

  reply = answer_with_memory(asked, edit clock, progress => {
    connection.send(protocol.Reply.progress(progress).line(asked.name))
    connection.flush()  // If the arbiter has hung up, this soon fails and ends the search.
  }) catch timer.Interruption(why) {
    connection.mark_idle()
    fail if why is :overloaded { listener.EndReason.full } else { listener.EndReason.draining }
  }

  connection.send(reply.line(asked.name))
  connection.flush()  // The answer mustn't wait for the search of a call that's queued behind it.
}

// The memory is given back before the reply is sent, since the arbiter may be slow to read it.
fn answer_with_memory<E>(asked: Request, edit clock: Timer, report: fn(Progress) fails E) -> Reply {
  need = asked.memory_needed() else return desk.answer(asked, edit clock, report)
  place = Memory.join(need)

  // If the deadline passes during this wait, the desk says so without starting a search.
  while not place.wait_for_room(min(clock.left(), clock.pace.report_every)) and clock.left() > 0s {
    if tasks.is_canceled() { fail timer.Interruption.canceled }
    if clock.take_report_turn() {
      players = asked.section.players.size
      report(Progress { stage: :any_pairing, placed: 0, players, elapsed_ms: clock.elapsed().ms() })
    }
  }

  desk.answer(asked, edit clock, report)
}

// The listener calls this whenever a connection ends, unless handle_connection returned normally.
pub fn send_goodbye(socket: net.Conn, reason: listener.EndReason) {
  reply = match reason {
    // If memory ran out partway through a reply, that line is spoiled whether or not this is sent.
    :full | :stopped(:memory) => protocol.error(:busy, "the server is full, so try again later")
    :too_long => protocol.error(:too_long, "a call can be at most {max_line_size >> 20} MiB")
    :draining => protocol.error(:shutting_down, "the server is shutting down")
    :idle | :stopped(_) | :closed | :aborted => return
  }

  _ = Net.write(socket, reply.line())
}
