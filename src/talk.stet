// Handles one connection: it passes each command to the broker, while its sender runs beside it.
import net
import shared_state
import tasks
import server/listener
import ./memory
import ./protocol { Command, Goodbye, Input, PeerId, Refusal, max_line_size }
import ./questions { Asker }
import ./sender
import ./state { Shared, dismissal_of }

pub const options: listener.Options = listener.Options {
  shutdown_timeout: 4s,
  files_per_connection: 0,
  memory_per_connection: memory.per_connection + memory.per_stack,
}

// However the connection ends, even in a panic, this is dropped and the peer leaves.
unique type Session { peer: PeerId } cleanup leave(peer)

fn leave(peer: PeerId) {
  shared_state.change(Shared, (state, tx) => state.leave(edit tx, peer))
}

pub fn handle_connection(edit connection: listener.Connection) {
  // Even a silent connection takes memory, so it's counted from the start.
  memory.make_room()
  if not memory.has_room_for(:connection) { fail listener.EndReason.full }
  address = connection.address()
  session = Session { peer: shared_state.change(Shared, (state, _) => state.join(address)) }
  match converse(edit connection, session.peer) {
    :dropped => {}
    :bad_line => connection.send(Goodbye.bad_line.line().text())
    :ended(reason) => fail reason
  }
}

// Why a peer's commands came to an end.
type Ending = dropped | bad_line | ended(listener.EndReason)

// Returns once the peer's commands have ended, and it has been sent all that it was owed.
fn converse(edit connection: listener.Connection, peer: PeerId) -> Ending {
  // A first question needs no turn, since a peer with no call and no key can only be refused.
  if obey(peer, next_input(edit connection, peer)) is some(ending) { return ending }

  // From here on, a peer may be silent for as long as a render takes. TCP keepalive drops a dead
  // one.
  connection.read_timeout = connection.idle_timeout
  connection.idle_timeout = forever

  // Each direction has a task, so that a peer is obeyed however far behind it is in its reading.
  socket = connection.socket
  (ending, _) = tasks.all(
    () => {
      ending = obey_later_lines(edit connection, peer) catch reason { :ended(reason) }
      shared_state.change(Shared, (state, tx) => state.dismiss(edit tx, peer))
      ending
    },
    () => sender.send_lines(socket, peer),
  )
  ending
}

fn obey_later_lines(edit connection: listener.Connection, peer: PeerId) -> Ending {
  var asker = Asker(peer)
  loop {
    input = next_input(edit connection, peer)
    if input is some(:command(question)) and question is :ask(_) {
      asker.ask(() => run_command(peer, question)) catch _ { return :ended(:draining) }
    } else {
      asker.note_other_command()
      if obey(peer, input) is some(ending) { return ending }
    }
  }
}

// Returns none if the peer may go on.
fn obey(peer: PeerId, input: Input?) -> Ending? {
  match input {
    none => return :dropped
    some(:command(command)) => run_command(peer, command)
    some(:bad_body) => refuse(peer, :bad_body)
    // This closes the connection, since the client may be speaking some other protocol.
    some(:bad_line) => return :bad_line
  }

  none
}

// Returns none if the peer is dropped while this waits.
fn next_input(edit connection: listener.Connection, peer: PeerId) -> Input? {
  connection.mark_idle()
  line = next_line(edit connection, peer) catch :too_long {
    input = protocol.classify(connection.buffered()[..max_line_size + 1])
    if input is :bad_body { connection.skip_line() }
    return input
  }

  protocol.classify(try line)
}

fn next_line(edit connection: listener.Connection, peer: PeerId) -> List<u8>? {
  // `read_line_or` would let the sender run between these lines, and make a write for each reply.
  if connection.buffered().has('\n') { return connection.read_line(max_line_size) }

  connection.read_line_or(
    max_line_size,
    dismissal_of(peer),
    () => shared_state.read(Shared, state => state.is_dismissed(peer)),
  )
}

fn run_command(peer: PeerId, command: Command) {
  memory.make_room()
  if command is :call(request)
      and not memory.has_room_for(if request.parent is none { :tree } else { :child }) {
    return refuse(peer, :full)
  }

  shared_state.change(Shared, (state, tx) => state.handle(edit tx, peer, command))
}

fn refuse(peer: PeerId, refusal: Refusal) {
  memory.make_room()
  shared_state.change(Shared, (state, tx) => state.refuse(edit tx, peer, refusal))
}

// The listener calls this whenever a connection ends, unless handle_connection returned normally.
pub fn send_goodbye(socket: net.Conn, reason: listener.EndReason) {
  goodbye: Goodbye = match reason {
    :full => :full
    :draining => :shutdown
    :idle => :idle
    // `:too_long` never gets this far, since next_input catches it.
    :stopped(_) | :closed | :aborted | :too_long => return
  }

  _ = Net.write(socket, goodbye.line().text())
}
