// Handles one connection: it passes each command to the broker, and sends what is in the outbox.
import net
import shared_state
import server/listener
import ./memory
import ./protocol { Command, PeerId, max_line_size }
import ./state { Shared, output_added_for }

pub const options: listener.Options = listener.Options {
  shutdown_timeout: 4s,
  files_per_connection: 0,
  memory_per_connection: memory.per_connection,
}

// However the connection ends, even in a panic, this is dropped and the peer leaves.
unique type Session { peer: PeerId } cleanup leave(peer)

fn leave(peer: PeerId) {
  shared_state.change(Shared, (state, tx) => state.leave(edit tx, peer))
}

pub fn handle_connection(edit connection: listener.Connection) {
  // A bad line closes the connection, since the client may be speaking some other protocol.
  connection.mark_idle()
  first = protocol.parse(connection.read_line(max_line_size))
    else return connection.send("bye bad_line\n")

  // From here on, a peer may be silent for as long as a render takes. TCP keepalive drops a dead
  // one.
  connection.read_timeout = connection.idle_timeout
  connection.idle_timeout = forever

  session = Session { peer: shared_state.change(Shared, (state, _) => state.join()) }
  run_command(session.peer, first)
  loop {
    while has_output(session.peer) {
      batch = shared_state.change(Shared, (state, _) => state.take_output(session.peer))
      connection.send(batch.text)
      if batch.is_last { return }
    }

    connection.mark_idle()
    line = connection.read_line_or(
      max_line_size,
      output_added_for(session.peer),
      () => has_output(session.peer),
    ) else continue
    command = protocol.parse(line) else return connection.send("bye bad_line\n")
    run_command(session.peer, command)
  }
}

fn has_output(peer: PeerId) -> Bool { shared_state.read(Shared, state => state.has_output(peer)) }

fn run_command(peer: PeerId, command: Command) {
  memory.make_room()
  if command is :serve(..) | :call(_) and not memory.has_room_for_more() {
    return shared_state.change(Shared, (state, tx) => state.refuse(edit tx, peer, :full))
  }

  shared_state.change(Shared, (state, tx) => state.handle(edit tx, peer, command))
}

// The listener calls this whenever a connection ends, unless handle_connection returned normally.
pub fn send_goodbye(socket: net.Conn, reason: listener.EndReason) {
  word = match reason {
    :full => "full"
    :draining => "shutdown"
    :idle => "idle"
    :too_long => "bad_line"
    :stopped(_) | :closed | :aborted => return
  }

  _ = Net.write(socket, "bye {word}\n")
}
