// Shares the broker's time between the peers that ask questions and everyone else. An answer may
// visit every open call, and no command runs meanwhile.
import shared_state
import tasks
import ./protocol { PeerId }
import ./state { Shared }

// A timer can't keep a shorter rest, so cheap questions add up to this first.
const least_spent = 1ms

// How long a peer's questions have taken since it last rested, and when the last one ended.
pub type Pace { peer: PeerId, spent: Duration = 0s, until: MonotonicTime }

pub fn Pace.new(peer: PeerId) -> Pace { Pace { peer, until: Clock.monotonic() } }

pub fn Pace.charge(edit self, since: MonotonicTime) {
  @until = Clock.monotonic()
  @spent += @until - since
}

// Waits for twice the time that was spent, for each peer that is resting. So together they take
// under half of the broker's time, and one whose questions are cheap is hardly held up.
pub fn Pace.rest(edit self) {
  if @spent < least_spent { return }

  peer = @peer
  resting = shared_state.change(Shared, (state, _) => state.begin_rest(peer))
  _ = tasks.sleep(@until + @spent * 2 * resting - Clock.monotonic())
  shared_state.change(Shared, (state, _) => state.end_rest(peer))
  @spent = 0s
}
