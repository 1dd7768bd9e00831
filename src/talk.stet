// Handles one connection: it reads each call, and sends the replies.
import net
import tasks
import server/listener
import ./batch
import ./job { Interruption }
import ./memory { Memory }
import ./protocol { Reply }
import ./reading { OutOfMemory, max_line_size }
import ./request { BadCall, Order }
import ./serving

pub const options: listener.Options = listener.Options {
  // A shutdown_timeout would stop a slice as it cancels it, at times before the goodbye is sent.
  drain_timeout: 3400ms,
  // A batch's calls share this memory, and with enough cores they all build their graphs at once.
  limits: tasks.Limits { cpu: :per_slice(10s), memory: protocol.max_batch_size * (512 << 20) },
  files_per_connection: 0,
  request_read_timeout: reading.longest_arrival,
  // Otherwise an easy section on a new connection waits for seconds behind a flood of awkward ones.
  queues_new_callers: false,
}

pub fn handle_connection(edit connection: listener.Connection) {
  loop {
    connection.mark_idle()  // A shutdown doesn't wait for a connection that is between calls.
    arrival = reading.next_order(edit connection) catch why {
      // A bad line closes the connection, since the client may be speaking some other protocol.
      reply = match why {
        BadCall(bad) => protocol.error(:bad_call, bad.why)
        OutOfMemory(_) => reply_to_no_memory()
        listener.EndReason(reason) => fail reason
      }

      return connection.send(reply.line())
    }

    serve(edit connection, take arrival.order, arrival.at) catch Interruption(why) {
      connection.mark_idle()  // Only whole lines have been sent, so a goodbye can follow.
      fail if why is :overloaded { listener.EndReason.full } else { listener.EndReason.draining }
    }
  }
}

fn serve(edit connection: listener.Connection, take order: Order, arrived: MonotonicTime) {
  match take order {
    :alone(call) => {
      last =
        serving.final_line(call, none, arrived, progress => send_now(edit connection, progress))
      send_now(edit connection, last)
    }
    :batch(calls) => batch.serve(calls, arrived, line => send_now(edit connection, line))
  }
}

// A reply mustn't wait for the search of a call that's queued behind it. If the arbiter has hung
// up, this soon fails, which ends their searches.
fn send_now(edit connection: listener.Connection, line: Str) {
  connection.send(line)
  connection.flush()
}

// The listener calls this whenever a connection ends, unless handle_connection returned normally.
pub fn send_goodbye(socket: net.Conn, reason: listener.EndReason) {
  reply = match reason {
    :full => busy()
    // If memory ran out partway through a reply, that line is spoiled whether or not this is sent.
    :stopped(:memory) => reply_to_no_memory()
    :too_long => protocol.error(:too_long, "a call can be at most {max_line_size >> 20} MiB")
    :draining => protocol.error(:shutting_down, "the server is shutting down")
    :idle | :stopped(_) | :closed | :aborted => return
  }

  _ = Net.write(socket, reply.line())
}

// The caller has left the ledger by now. If nobody else is in it, trying again wouldn't help.
fn reply_to_no_memory() -> Reply {
  if not Memory.is_idle() { return busy() }
  protocol.error(
    :too_long,
    "the server can't hold this line, so send less at once or raise its memory limit",
  )
}

fn busy() -> Reply {
  protocol.error(:busy, "the server is full, so try again later")
}
