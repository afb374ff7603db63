// Keeps the broker inside the process's memory limit, past which the runtime would end whichever
// connection came next.
import runtime
import shared_state
import server/config
import ./state { Shared, State }

// What a connection's task takes while it waits to send a batch to a peer that isn't reading.
pub const per_connection = 32 << 10

// Canceling a tree takes memory before it frees any, about 1 KB for each call. That much has to
// stay free, or a broker that had filled up could never empty.
const spare_per_call = 2 << 10

// Each of these leaves room for those after it, which it may need in order to finish.
pub type Growth = tree | child

fn Growth.headroom(self, limit: Int) -> Int {
  match self {
    :tree => limit / 8
    :child => 0
  }
}

// `has_memory_for_growth` counts the shared state, but not what the connections hold.
pub fn has_room_for(growth: Growth) -> Bool {
  limit = runtime.read(:memory_limit) else return true
  reserved = shared_state.read(
    Shared,
    state => spare_per_call * state.open_calls() + per_connection * state.peer_count(),
  )
  config.has_memory_for_growth(reserved + growth.headroom(limit))
}

// An answer can't be refused, so when memory is short, the peers that aren't reading pay for it.
// Unsent lines may always have a sixteenth of the limit, so that a broker that is full of calls
// doesn't drop a peer that is just a moment behind.
pub fn make_room() {
  limit = runtime.read(:memory_limit) else return
  while shared_state.read(Shared, State.unsent_memory) > limit / 16 and not has_room_for(:tree) {
    shared_state.change(Shared, State.drop_slowest)
  }
}
