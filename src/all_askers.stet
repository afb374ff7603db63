// What all of the peers that ask questions share: one turn, and one budget of the broker's time.
// src/questions.stet says how each of them uses it.
import semaphore { Request, Response, Semaphore, with_permit_from }
import ./backlog { LineNumber }
import ./protocol { PeerId }

pub shared port AllAskers = AllAskersState {
  join,
  leave,
  handle_turn,
  handle_callers_turn,
  charge,
  overdraft,
  waited_for,
  set_waited_for,
}

pub type AllAskersState {
  peers: Set<PeerId> = Set(),  // These have a question that is yet to be answered.
  turn: Semaphore,
  callers_turn: Semaphore,    // Callers wait here first, so just one can be ahead of an operator.
  used_until: MonotonicTime,  // The askers have had their share of the time up to then.

  // Some question has waited in vain for the lines up to this one to be read.
  waited_for: LineNumber = LineNumber(0),
}

pub fn new() -> AllAskersState {
  AllAskersState { turn: Semaphore(1), callers_turn: Semaphore(1), used_until: Clock.monotonic() }
}

// The stretch of time that pays for `spent`. Searching for deadlocks may take a fifth of it, so
// askers that had a full half would leave other work well under half of its speed.
pub fn stretch_for(spent: Duration) -> Duration { spent * 3 }

// Counts a peer among the askers until this is dropped. `askers` is how many there were with it.
pub unique type Membership { peer: PeerId, pub readonly askers: Size } cleanup AllAskers.leave(peer)

// Waits for the turn, and holds it during `work`. Fails if the task is canceled first.
pub fn in_turn<E>(is_operator: Bool, work: fn() fails E) {
  if is_operator {
    return with_permit_from(request => AllAskers.handle_turn(request), work)
  }

  with_permit_from(
    request => AllAskers.handle_callers_turn(request),
    () => with_permit_from(request => AllAskers.handle_turn(request), work),
  )
}

fn AllAskersState.join(edit self, peer: PeerId) -> Membership {
  @peers.add(peer)
  Membership { peer, askers: @peers.size }
}

fn AllAskersState.leave(edit self, peer: PeerId) { @peers.swap_remove(peer) }

fn AllAskersState.handle_turn(edit self, request: Request) -> Response { @turn.handle(request) }

fn AllAskersState.handle_callers_turn(edit self, request: Request) -> Response {
  @callers_turn.handle(request)
}

fn AllAskersState.charge(edit self, began: MonotonicTime, spent: Duration) {
  @used_until = max(@used_until, began) + stretch_for(spent)
}

fn AllAskersState.overdraft(self, now: MonotonicTime) -> Duration { @used_until - now }

fn AllAskersState.waited_for(self) -> LineNumber { @waited_for }

fn AllAskersState.set_waited_for(edit self, line: LineNumber) { @waited_for = line }
