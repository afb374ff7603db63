// Handles one connection: it reads each line, parses it, and sends the reply.
import net
import shared_state
import server/listener
import ./protocol { PeerId }
import ./state { Shared }

pub const options: listener.Options = listener.Options {
  shutdown_timeout: 4s,
  files_per_connection: 0,
}

// However the connection ends, even in a panic, this is dropped and the peer leaves.
unique type Session { peer: PeerId } cleanup leave(peer)

fn leave(peer: PeerId) { shared_state.change(Shared, (state, _) => state.leave(peer)) }

pub fn handle_connection(edit connection: listener.Connection) {
  session = Session { peer: shared_state.change(Shared, (state, _) => state.join()) }
  loop {
    connection.mark_idle()
    line = connection.read_line(protocol.max_line_size)

    // A bad line closes the connection, since the client may be speaking some other protocol.
    command = protocol.parse(line) else return connection.send("bye bad_line\n")
    reply = shared_state.change(Shared, (state, _) => state.handle(session.peer, command))
    connection.send(reply.line())
  }
}

// The listener calls this whenever a connection ends, unless handle_connection returned normally.
pub fn send_goodbye(socket: net.Conn, reason: listener.EndReason) {
  word = match reason {
    :full => "full"
    :draining => "shutdown"
    :idle => "idle"
    :too_long => "bad_line"
    :stopped(_) | :closed | :aborted => return
  }

  _ = Net.write(socket, "bye {word}\n")
}
