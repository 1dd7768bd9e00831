// Handles one connection: it reads each call, and sends the replies.
import cores
import json
import net
import tasks
import server/listener
import ./desk
import ./protocol { Call }
import ./timer { Timer }

const max_line_size = 16 << 20

pub const options: listener.Options = listener.Options {
  shutdown_timeout: 4s,
  limits: tasks.Limits { cpu: :per_slice(10s), memory: 512 << 20 },
  files_per_connection: 0,
}

pub fn handle_connection(edit connection: listener.Connection) {
  loop {
    connection.mark_idle()  // A shutdown doesn't wait for a connection that is between calls.
    line = connection.read_line(max_line_size)
    arrived = Clock.monotonic()

    decoded = cores.compute(() => json.decode_strict<Call>(line)) catch e {
      // A bad line closes the connection, since the client may be speaking some other protocol.
      return connection.send(protocol.error(:bad_call, "{e}").line())
    }

    serve_call(edit connection, decoded else fail listener.EndReason.draining, arrived)
  }
}

fn serve_call(edit connection: listener.Connection, call: Call, arrived: MonotonicTime) {
  :pair(asked) = call
  var clock = Timer(arrived, Duration.from_ms(asked.deadline_ms))
  reply = desk.pair(asked.players, edit clock, progress => {
    connection.send(protocol.Reply.progress(progress).line(asked.section))
    connection.flush()  // If the arbiter has hung up, this soon fails and ends the search.
  }) catch timer.Interruption(why) {
    connection.mark_idle()
    fail if why is :overloaded { listener.EndReason.full } else { listener.EndReason.draining }
  }

  connection.send(reply.line(asked.section))
}

// The listener calls this whenever a connection ends, unless handle_connection returned normally.
pub fn send_goodbye(socket: net.Conn, reason: listener.EndReason) {
  reply = match reason {
    :full => protocol.error(:busy, "the server is full, so try again later")
    :too_long => protocol.error(:too_long, "a call can be at most {max_line_size >> 20} MiB")
    :draining => protocol.error(:shutting_down, "the server is shutting down")
    :idle | :stopped(_) | :closed | :aborted => return
  }

  _ = Net.write(socket, reply.line())
}
