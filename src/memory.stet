// Keeps the broker inside the process's memory limit, past which the runtime would end whichever
// connection came next.
import runtime
import shared_state
import tasks
import server/config
import ./backlog { Kind }
import ./protocol { PeerId }
import ./state { Shared, State, answers_freed }

// What a connection takes for its input, and for a batch that its peer isn't reading.
pub const per_connection = 32 << 10

// A connection's stack comes on top of that, but `has_memory_for_growth` counts it already.
pub const per_stack = 8 << 10

// Canceling a tree takes memory before it frees any, about 1 KB for each call that it ends or lets
// start, whatever the size of its body. That much has to stay free, or a broker that had filled up
// could never empty. A question takes less than that, and gives back all but its answer before
// anything else runs.
const spare_per_call = 2 << 10

// One more call can make the tables double, which takes about 270 bytes for each that is open. The
// rest of this is for workers that have yet to dial.
const headroom_per_call = 384

// Each of these leaves room for those after it, which it may need in order to finish.
pub type Growth = tree | child | connection

// What has to stay free for `growth` to be allowed.
fn reserve(state: State, growth: Growth, limit: Int) -> Int {
  headroom = match growth {
    :tree => headroom_per_call * state.open_calls() + limit / 8
    :child => headroom_per_call * state.open_calls()
    :connection => 0
  }

  headroom + spare_per_call * state.open_calls() + per_connection * state.peer_count()
}

// `has_memory_for_growth` counts the shared state, but not what the connections hold.
pub fn has_room_for(growth: Growth) -> Bool {
  limit = runtime.read(:memory_limit) else return true
  config.has_memory_for_growth(shared_state.read(Shared, state => reserve(state, growth, limit)))
}

// A worker's answer can't be refused, so when memory is short, the peers that aren't reading pay
// for it. Plain lines may always have a sixteenth of the limit, so that a broker that is full of
// calls doesn't drop a peer that is just a moment behind. Stopped calls' lines have
// another sixteenth, and give it up before anyone is dropped.
pub fn make_room() {
  limit = runtime.read(:memory_limit) else return
  while unsent(:stopped) > limit / 16 or (unsent(:plain) > limit / 16 and not has_room_for(:tree)) {
    if unsent(:stopped) > 0 {
      shared_state.change(Shared, (state, _) => state.skip_stopped_at_slowest())
    } else {
      shared_state.change(Shared, State.drop_slowest)
    }
  }
}

// When memory is short, a peer has to read its answers before it's given another.
pub fn wait_for_own_answers(peer: PeerId) {
  limit = runtime.read(:memory_limit) else return
  if unsent(:answer) > limit / 64 or not has_room_for(:tree) {
    _ = answers_freed.wait_until(forever, () => not is_behind_on_answers(peer))
  }
}

// How long a question waits for others to read their answers, before the slowest is dropped.
const time_to_read = 500ms

// A question of a few bytes can have an answer of megabytes. So answers have an allowance of their
// own, a 32nd of the limit, and only the peers that asked for them pay for going over it.
pub fn make_room_for_answer() {
  limit = runtime.read(:memory_limit) else return
  allowance = limit / 32
  while unsent(:answer) > allowance {
    shared_state.change(Shared, (state, tx) => state.drop_slow_askers(edit tx, allowance))
    added_by = shared_state.read(Shared, State.lines_added)
    has_room = answers_freed.wait_until(time_to_read, () => unsent(:answer) <= allowance)
    if has_room or tasks.is_canceled() { return }
    shared_state.change(Shared, (state, _) => state.mark_overdue(added_by))
  }
}

fn is_behind_on_answers(peer: PeerId) -> Bool {
  shared_state.read(Shared, state => state.can_reach(peer) and state.has_unsent_answer(peer))
}

fn unsent(kind: Kind) -> Int {
  shared_state.read(Shared, state => state.unsent_memory(kind))
}
