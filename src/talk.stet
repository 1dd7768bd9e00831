// Handles one connection: it reads each call, and sends the replies.
import json
import net
import tasks
import server/listener
import ./protocol { Call, PairCall, Ranking, Reply }
import ./section { Section }

const max_line_size = 16 << 20

pub const options: listener.Options = listener.Options {
  shutdown_timeout: 4s,
  limits: tasks.Limits { cpu: :per_slice(10s), memory: 512 << 20 },
  files_per_connection: 0,
}

pub fn handle_connection(edit connection: listener.Connection) {
  loop {
    connection.mark_idle()  // A shutdown doesn't wait for a connection that is between calls.
    line = connection.read_line(max_line_size)

    // A bad line closes the connection, since the client may be speaking some other protocol.
    :pair(call) = json.decode_strict<Call>(line) catch e {
      return connection.send(protocol.error(:bad_call, "{e}").line())
    }

    connection.send(answer(call).line(call.section))
  }
}

fn answer(call: PairCall) -> Reply {
  ranked = Section(call.players) catch mistake { return protocol.error(:bad_section, "{mistake}") }
  :ranked(Ranking { players: ranked.players.map(player => player.id) })
}

// The listener calls this whenever a connection ends, unless handle_connection returned normally.
pub fn send_goodbye(socket: net.Conn, reason: listener.EndReason) {
  reply = match reason {
    :full => protocol.error(:busy, "the server is full, so try again later")
    :too_long => protocol.error(:too_long, "a call can be at most {max_line_size >> 20} MiB")
    :draining => protocol.error(:shutting_down, "the server is shutting down")
    :idle | :stopped(_) | :closed | :aborted => return
  }

  _ = Net.write(socket, reply.line())
}
