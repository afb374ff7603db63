// The state that all connections share: the broker, and an outbox for each peer. A change runs on a
// draft, so if it panics, the state stays as it was and the other connections carry on.
import addr { Addr }
import shared_state { SharedState, Tx, Visitor }
import tasks
import ./backlog { Kind, LineNumber }
import ./broker { Broker, Delivery }
import ./operators { OperatorKey }
import ./outbox { Batch, Outboxes }
import ./protocol { Command, PeerId, Refusal }
import ./quotas { Quotas }

const output_added = tasks.Notify.new()
const dismissed = tasks.Notify.new()
pub const answers_freed = tasks.Notify.new()
pub const deadline_moved = tasks.Notify.new()
pub const deadlock_suspected = tasks.Notify.new()

pub shared port Shared = SharedState<State>

pub type State { broker: Broker, outboxes: Outboxes = Outboxes(), peers_seen: Int = 0 }

fn State.visit_tables(edit self, edit visitor: Visitor) {
  @broker.visit_tables(edit visitor)
  @outboxes.visit_tables(edit visitor)
}

pub fn new(quotas: Quotas, key: OperatorKey?) -> SharedState<State> {
  shared_state.new(State { broker: Broker(quotas, key) }, State.visit_tables)
}

pub fn output_added_for(peer: PeerId) -> tasks.Notify { output_added.derive(Int(peer)) }

pub fn dismissal_of(peer: PeerId) -> tasks.Notify { dismissed.derive(Int(peer)) }

pub fn State.join(edit self, address: Addr? = none) -> PeerId {
  @peers_seen += 1
  peer = PeerId(@peers_seen)
  @broker.join(peer, address)
  @outboxes.open(peer)
  peer
}

pub fn State.leave(edit self, edit tx: Tx, peer: PeerId) {
  @dismiss(edit tx, peer)
  @outboxes.remove(peer)
}

// Takes away a peer's calls and slots, and obeys it no more. This doesn't wait for its connection
// to close, since the peer may be slow to read its last lines.
pub fn State.dismiss(edit self, edit tx: Tx, peer: PeerId) {
  @outboxes.close(peer)
  tx.wake_all(output_added_for(peer))
  tx.wake_all(dismissal_of(peer))
  tx.wake_all(answers_freed)

  // allow(may-not-terminate): `post` only dismisses a peer that it has a line for, and the broker
  // has none for a peer that has left.
  @post(edit tx, @broker.leave(Clock.monotonic(), peer))
}

pub fn State.is_dismissed(self, peer: PeerId) -> Bool { not @outboxes.is_open(peer) }

pub fn State.handle(edit self, edit tx: Tx, peer: PeerId, command: Command) {
  if @is_dismissed(peer) { return }

  deadline = @next_deadline()
  deliveries = @broker.handle(Clock.monotonic(), peer, command)
  ok = Delivery { to: peer, message: :ok }
  if command is :done(id, _) | :failed(id, _) and deliveries.has(ok) {
    @outboxes.end_call(peer, id)
  }

  if command is :kill(id) and deliveries.has(ok) {
    tx.log_after_commit("kill: call {Int(id)}, by the operator at {@broker.address_of(peer)}")
  }

  @post(edit tx, deliveries)
  if @next_deadline() < deadline { tx.wake_all(deadline_moved) }
}

pub fn State.refuse(edit self, edit tx: Tx, peer: PeerId, refusal: Refusal) {
  @post(edit tx, [Delivery { to: peer, message: :refused(refusal) }])
}

pub fn State.is_operator(self, peer: PeerId) -> Bool { @broker.is_operator(peer) }

pub fn State.peer_count(self) -> Size { @outboxes.count() }

pub fn State.open_calls(self) -> Size { @broker.open_calls() }

pub fn State.next_deadline(self) -> MonotonicTime {
  @broker.next_deadline() else MonotonicTime.distant_future()
}

pub fn State.expire(edit self, edit tx: Tx) { @post(edit tx, @broker.expire(Clock.monotonic())) }

pub fn State.may_be_deadlocked(self) -> Bool { @broker.may_be_deadlocked }

pub fn State.break_deadlock(edit self, edit tx: Tx) {
  (found, deliveries) = @broker.break_deadlock(Clock.monotonic())
  @post(edit tx, deliveries)
  if found is some(deadlock) {
    circle = protocol.describe(deadlock.circle)
    tx.log_after_commit(
      "deadlock: canceled tree {Int(deadlock.tree)}, which cost {deadlock.cost}: {circle}"
    )
  }
}

pub fn State.has_output(self, peer: PeerId) -> Bool { @outboxes.has_output(peer) }

pub fn State.has_unsent_answer(self, peer: PeerId) -> Bool { @outboxes.has_answer(peer) }

pub fn State.take_output(edit self, edit tx: Tx, peer: PeerId) -> Batch {
  answers = @unsent_memory(:answer)
  batch = @outboxes.take_batch(peer)
  if @unsent_memory(:answer) < answers { tx.wake_all(answers_freed) }
  batch
}

pub fn State.hang_up(edit self, edit tx: Tx, peer: PeerId) {
  @outboxes.hang_up(peer)
  tx.wake_all(answers_freed)
}

pub fn State.can_reach(self, peer: PeerId) -> Bool { @outboxes.can_reach(peer) }

pub fn State.unsent_memory(self, kind: Kind) -> Int { @outboxes.memory.of_kind(kind) }

pub fn State.skip_stopped(edit self, worker: PeerId) { @outboxes.skip_stopped(worker) }

pub fn State.skip_stopped_at_slowest(edit self) {
  if @outboxes.slowest(:stopped) is some(worker) { @skip_stopped(worker) }
}

pub fn State.drop_slowest(edit self, edit tx: Tx) {
  if @outboxes.drop_slowest() is some(peer) { @dismiss(edit tx, peer) }
}

pub fn State.last_line(self) -> LineNumber { @outboxes.last_line }

// Drops the slowest of the peers that are owed answers, until the rest fit in `allowance` or only
// those are left that have been sent all of their lines up to `waited_for`.
pub fn State.drop_slow_askers(edit self, edit tx: Tx, allowance: Int, waited_for: LineNumber) {
  while @unsent_memory(:answer) > allowance
      and @outboxes.drop_slowest(:answer, up_to: waited_for) is some(peer) {
    @dismiss(edit tx, peer)
  }
}

// Every event ends here, to wake the tasks that it has made work for.
fn State.post(edit self, edit tx: Tx, take deliveries: List<Delivery>) {
  if @may_be_deadlocked() { tx.wake_all(deadlock_suspected) }

  var dropped = Set<PeerId>()
  for delivery in take deliveries {
    if not @has_output(delivery.to) { tx.wake_all(output_added_for(delivery.to)) }
    @outboxes.add(delivery.to, delivery.message, @broker.quotas.backlog)
    if not @outboxes.is_open(delivery.to) { dropped.add(delivery.to) }
  }

  for peer in dropped { @dismiss(edit tx, peer) }
}
