// Writes the lines of a peer's outbox to its socket.
import net
import runtime
import shared_state
import tasks
import server/listener
import ./outbox { Batch }
import ./protocol { PeerId }
import ./state { Shared, output_added_for }

// How long a peer may read nothing while a line is waiting for it.
const write_timeout = 60s

// A worker that hasn't caught up for this long is spared the calls that have already ended, so that
// they don't keep it from the lines that it needs.
const time_to_catch_up = 1s

// How long after SIGTERM a peer may still read its last lines, within `shutdown_timeout`.
const shutdown_grace = 3s

// Returns once the peer's last line is sent, or its connection is closed.
pub fn send_lines(socket: net.ConnId, peer: PeerId) {
  var sender = Sender { socket, peer, caught_up: Clock.monotonic() }
  var outcome = sender.run()

  // A shutdown cancels a session that is between commands, even if it has lines left to send. That
  // may be at its start or near its end, when there still has to be time for a goodbye.
  if outcome is :canceled and runtime.read(:since_sigterm_ms) is some(ms) {
    time_left = max(shutdown_grace - Duration.from_ms(ms), 100ms)
    outcome = tasks.uncanceled(time_left, () => sender.run())
  }

  // A closed connection isn't a failure, which would discard the commands that came before it.
  if outcome is not :sent | :closed { fail listener.EndReason.aborted }
  shared_state.change(Shared, (state, tx) => state.hang_up(edit tx, peer))
}

type Sender {
  socket: net.ConnId,
  peer: PeerId,
  unsent: List<u8> = [],  // What is left of the batch that was taken last.
  is_last: Bool = false,
  caught_up: MonotonicTime,  // When the outbox was last empty.
}

// Returns none if the task is canceled while it waits.
fn Sender.next_batch(edit self) -> Batch? {
  peer = @peer
  if not has_output(peer) {
    if not output_added_for(peer).wait_until(forever, () => has_output(peer)) { return none }
    @caught_up = Clock.monotonic()
  }

  now = Clock.monotonic()
  is_behind = now - @caught_up > time_to_catch_up
  (batch, has_more) = shared_state.change(Shared, (state, tx) => {
    if is_behind { state.skip_stopped(peer) }
    (state.take_output(edit tx, peer), state.has_output(peer))
  })

  if not has_more { @caught_up = now }
  batch
}

fn has_output(peer: PeerId) -> Bool { shared_state.read(Shared, state => state.has_output(peer)) }

fn Sender.run(edit self) -> Net.write {
  while not (@is_last and @unsent.is_empty()) {
    if @unsent.is_empty() {
      batch = @next_batch() else return :canceled
      if batch.is_cut_off { fail listener.EndReason.aborted }
      @is_last = batch.is_last
      @unsent = batch.text.into_bytes()
    }

    (outcome, count) = net.write_counted(@socket, @unsent, write_timeout)
    @unsent = copy @unsent[count..]
    if outcome is not :sent { return outcome }
  }

  :sent
}
