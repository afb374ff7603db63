// Keeps the broker inside the process's memory limit, past which the runtime would end whichever
// connection came next.
import runtime
import shared_state
import server/config
import ./state { Shared, State }

// What a connection takes for its input, and for a batch that its peer isn't reading.
pub const per_connection = 32 << 10

// A connection's stack comes on top of that, but `has_memory_for_growth` counts it already.
pub const per_stack = 8 << 10

// Canceling a tree takes memory before it frees any, about 1 KB for each call. That much has to
// stay free, or a broker that had filled up could never empty.
const spare_per_call = 2 << 10

// One more call can make the tables double, which takes about 270 bytes for each that is open. The
// rest of this is for workers that have yet to dial.
const headroom_per_call = 384

// Each of these leaves room for those after it, which it may need in order to finish.
pub type Growth = tree | child | connection

// What has to stay free for `growth` to be allowed.
fn reserve(state: State, growth: Growth, limit: Int) -> Int {
  headroom = match growth {
    :tree => headroom_per_call * state.open_calls() + limit / 8
    :child => headroom_per_call * state.open_calls()
    :connection => 0
  }

  headroom + spare_per_call * state.open_calls() + per_connection * state.peer_count()
}

// `has_memory_for_growth` counts the shared state, but not what the connections hold.
pub fn has_room_for(growth: Growth) -> Bool {
  limit = runtime.read(:memory_limit) else return true
  config.has_memory_for_growth(shared_state.read(Shared, state => reserve(state, growth, limit)))
}

// An answer can't be refused, so when memory is short, the peers that aren't reading pay for it.
// Unsent lines may always have a sixteenth of the limit, so that a broker that is full of calls
// doesn't drop a peer that is just a moment behind.
pub fn make_room() {
  limit = runtime.read(:memory_limit) else return
  while shared_state.read(Shared, State.unsent_memory) > limit / 16 and not has_room_for(:tree) {
    shared_state.change(Shared, State.drop_slowest)
  }
}
