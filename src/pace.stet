// Shares the broker's time between the peers that ask questions and everyone else. An answer may
// visit every open call, and no command runs meanwhile. So questions take turns, with rests between
// them that don't depend on who asked.
import runtime
import semaphore { Request, Response, Semaphore, with_permit_from }
import shared_state
import tasks
import ./protocol { PeerId }
import ./state { Shared }

// A timer can't keep a shorter rest, so cheap questions add up to this first.
const least_spent = 1ms

// Opening and closing a connection takes less than this, most of it outside the connection's tasks.
const time_to_dial = 100us

// What a connection uses beyond this between two questions is for a long answer, or for its calls.
const max_overhead = 1ms

// The stretch of time that pays for `spent`. Searching for deadlocks may take a fifth of it, so
// askers that had a full half would leave other work well under half of its speed.
fn stretch_for(spent: Duration) -> Duration { spent * 3 }

pub shared port Askers = Share { join, leave, handle_turn, handle_callers_turn, spend, overdraft }

pub type Share {
  asking: Set<PeerId> = Set(),  // These peers have a question that is yet to be answered.
  turn: Semaphore,
  callers_turn: Semaphore,    // Callers wait here first, so just one can be ahead of an operator.
  used_until: MonotonicTime,  // The askers have had their share of the time up to then.
}

pub fn new() -> Share {
  Share { turn: Semaphore(1), callers_turn: Semaphore(1), used_until: Clock.monotonic() }
}

unique type Asking { peer: PeerId } cleanup Askers.leave(peer)

// Returns how many peers are asking now.
fn Share.join(edit self, peer: PeerId) -> Size {
  @asking.add(peer)
  @asking.size
}

fn Share.leave(edit self, peer: PeerId) { @asking.swap_remove(peer) }

fn Share.handle_turn(edit self, request: Request) -> Response { @turn.handle(request) }

fn Share.handle_callers_turn(edit self, request: Request) -> Response {
  @callers_turn.handle(request)
}

fn Share.spend(edit self, began: MonotonicTime, spent: Duration) {
  @used_until = max(@used_until, began) + stretch_for(spent)
}

fn Share.overdraft(self, now: MonotonicTime) -> Duration { @used_until - now }

pub type Pace {
  peer: PeerId,
  spent: Duration = 0s,  // How long the peer's questions have taken since it last rested.
  until: MonotonicTime,  // When the last one ended.
  last_event: Event = :dialed,
}

// `cpu_micros` is the processor time that the connection had used by then.
type Event = dialed | answered(cpu_micros: Int) | other_command

pub fn Pace.new(peer: PeerId) -> Pace { Pace { peer, until: Clock.monotonic() } }

// Waits for the peer's turn, and then calls `prepare`, which may wait too, and `answer`, whose time
// is counted. Fails if the task is canceled first.
pub fn Pace.take_turn<E>(edit self, prepare: fn() fails E, answer: fn()) {
  _asking = Asking { peer: @peer }
  @rest(askers: Askers.join(@peer))
  in_turn(@peer, () => {
    @charge(@overhead())
    overdraft = Askers.overdraft(Clock.monotonic())
    if overdraft >= least_spent { _ = tasks.sleep(overdraft) }
    prepare()

    began = Clock.monotonic()
    answer()
    @charge(Clock.monotonic() - began)
    if runtime.read(:cpu_micros) is some(micros) { @last_event = :answered(micros) }
  })
}

pub fn Pace.note_other_command(edit self) { @last_event = :other_command }

// Dialing, reading a question and sending the last answer can take far longer than a cheap answer.
fn Pace.overhead(self) -> Duration {
  match (@last_event, runtime.read(:cpu_micros)) {
    (:dialed, _) => time_to_dial
    (:answered(before), some(micros)) => min(1us * (micros - before), max_overhead)
    else => 0s
  }
}

fn Pace.charge(edit self, spent: Duration) {
  @until = Clock.monotonic()
  @spent += spent
  Askers.spend(@until - spent, spent)
}

// Peers that keep asking get equal parts of the share, so one whose questions are cheap is hardly
// held up by the others.
fn Pace.rest(edit self, askers: Size) {
  if @spent < least_spent { return }

  _ = tasks.sleep(@until - @spent + stretch_for(@spent) * askers - Clock.monotonic())
  @spent = 0s
}

fn in_turn<E>(peer: PeerId, work: fn() fails E) {
  if shared_state.read(Shared, state => state.is_operator(peer)) {
    with_permit_from(request => Askers.handle_turn(request), work)
  } else {
    with_permit_from(
      request => Askers.handle_callers_turn(request),
      () => with_permit_from(request => Askers.handle_turn(request), work),
    )
  }
}
