// When a question may be answered. It's the only command that ever waits, because an answer may
// visit every open call while no other command runs, and may take megabytes until it's read.
import runtime
import shared_state
import tasks
import ./all_askers { AllAskers, in_turn, stretch_for }
import ./memory
import ./protocol { PeerId }
import ./state { Shared, State, answers_freed }

// A timer can't keep a shorter rest, so cheap questions add up to this first.
const least_spent = 1ms

// Opening and closing a connection takes less than this, most of it outside the connection's tasks.
const time_to_dial = 100us

// What a connection uses beyond this between two questions is for a long answer, or for its calls.
const max_overhead = 1ms

// How long a question waits for others to read their answers, before the slowest is dropped.
const time_to_read = 500ms

// One peer, and what its own questions have cost.
pub type Asker {
  peer: PeerId,
  spent: Duration = 0s,  // How long its questions have taken since it last rested.
  until: MonotonicTime,  // When the last one ended.
  last_event: Event = :dialed,
}

// `cpu_micros` is the processor time that the connection had used by then.
type Event = dialed | answered(cpu_micros: Int) | other_command

pub fn Asker.new(peer: PeerId) -> Asker { Asker { peer, until: Clock.monotonic() } }

// Calls `answer` once each of a question's waits is over, or not at all if the peer can't be sent
// it. Fails in a shutdown.
pub fn Asker.ask(edit self, answer: fn()) {
  peer = @peer
  if not shared_state.read(Shared, state => state.can_reach(peer)) { return }

  // This comes before the peer's turn, since it may last as long as the peer likes.
  @wait_for_own_answers()
  membership = AllAskers.join(peer)
  @rest(membership.askers)
  in_turn(shared_state.read(Shared, state => state.is_operator(peer)), () => {
    @charge(@overhead())
    wait_for_share_of_time()
    wait_for_room()
    fail_in_shutdown()

    began = Clock.monotonic()
    answer()
    @charge(Clock.monotonic() - began)
    if runtime.read(:cpu_micros) is some(micros) { @last_event = :answered(micros) }
  })
}

pub fn Asker.note_other_command(edit self) { @last_event = :other_command }

// When memory is short, a peer has to read its answers before it's given another.
fn Asker.wait_for_own_answers(self) {
  limit = runtime.read(:memory_limit) else return
  if memory.unsent(:answer) > limit / 64 or not memory.has_room_for(:tree) {
    _ = answers_freed.wait_until(forever, () => not is_behind_on_answers(@peer))
  }
}

fn is_behind_on_answers(peer: PeerId) -> Bool {
  shared_state.read(Shared, state => state.can_reach(peer) and state.has_unsent_answer(peer))
}

// Peers that keep asking get equal parts of the share, so one whose questions are cheap is hardly
// held up by the others.
fn Asker.rest(edit self, askers: Size) {
  if @spent < least_spent { return }

  _ = tasks.sleep(@until - @spent + stretch_for(@spent) * askers - Clock.monotonic())
  @spent = 0s
}

// Dialing, reading a question and sending the last answer can take far longer than a cheap answer.
fn Asker.overhead(self) -> Duration {
  match (@last_event, runtime.read(:cpu_micros)) {
    (:dialed, _) => time_to_dial
    (:answered(before), some(micros)) => min(1us * (micros - before), max_overhead)
    else => 0s
  }
}

// The same time counts against this asker and against all of them.
fn Asker.charge(edit self, spent: Duration) {
  @until = Clock.monotonic()
  @spent += spent
  AllAskers.charge(@until - spent, spent)
}

// This doesn't depend on who asked, so neither a crowd nor a new connection escapes it.
fn wait_for_share_of_time() {
  overdraft = AllAskers.overdraft(Clock.monotonic())
  if overdraft >= least_spent { _ = tasks.sleep(overdraft) }
}

// Answers have an allowance of their own, a 32nd of the memory limit, and only the peers that asked
// for them pay for going over it. A line gets just one wait, however many questions it holds up.
fn wait_for_room() {
  limit = runtime.read(:memory_limit) else return
  allowance = limit / 32
  while memory.unsent(:answer) > allowance {
    waited_for = AllAskers.waited_for()
    shared_state.change(Shared, (state, tx) => {
      state.drop_slow_askers(edit tx, allowance, waited_for)
    })

    last_line = shared_state.read(Shared, State.last_line)
    has_room = answers_freed.wait_until(time_to_read, () => memory.unsent(:answer) <= allowance)
    if has_room or tasks.is_canceled() { return }
    AllAskers.set_waited_for(last_line)
  }
}

// There may be minutes' worth of questions on their way, which a shutdown can't wait for.
fn fail_in_shutdown() {
  if tasks.is_canceled() or runtime.read(:since_sigterm_ms) is not none {
    fail tasks.CancelReason.shutdown
  }
}
