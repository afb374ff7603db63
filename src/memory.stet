// Keeps the broker inside the process's memory limit, past which the runtime would end whichever
// connection came next.
import runtime
import shared_state
import server/config
import ./backlog { Kind }
import ./state { Shared, State }

// What a connection takes for its input, and for a batch that its peer isn't reading.
pub const per_connection = 32 << 10

// A connection's stack comes on top of that, but `has_memory_for_growth` counts it already.
pub const per_stack = 8 << 10

// Canceling a tree takes memory before it frees any, about 1 KB for each call that it ends or lets
// start, whatever the size of its body. That much has to stay free, or a broker that had filled up
// could never empty. A question takes less than that, and gives back all but its answer before
// anything else runs.
const spare_per_call = 2 << 10

// One more call can make the tables double, which takes about 270 bytes for each that is open. The
// rest of this is for workers that have yet to dial.
const headroom_per_call = 384

// Each of these leaves room for those after it, which it may need in order to finish.
pub type Growth = tree | child | connection

// What has to stay free for `growth` to be allowed.
fn reserve(state: State, growth: Growth, limit: Int) -> Int {
  headroom = match growth {
    :tree => headroom_per_call * state.open_calls() + limit / 8
    :child => headroom_per_call * state.open_calls()
    :connection => 0
  }

  headroom + spare_per_call * state.open_calls() + per_connection * state.peer_count()
}

// `has_memory_for_growth` counts the shared state, but not what the connections hold.
pub fn has_room_for(growth: Growth) -> Bool {
  limit = runtime.read(:memory_limit) else return true
  config.has_memory_for_growth(shared_state.read(Shared, state => reserve(state, growth, limit)))
}

// A worker's answer can't be refused, so when memory is short, the peers that aren't reading pay
// for it. Plain lines may always have a sixteenth of the limit, so that a broker that is full of
// calls doesn't drop a peer that is just a moment behind. Stopped calls' lines have
// another sixteenth, and give it up before anyone is dropped.
pub fn make_room() {
  limit = runtime.read(:memory_limit) else return
  while unsent(:stopped) > limit / 16 or (unsent(:plain) > limit / 16 and not has_room_for(:tree)) {
    if unsent(:stopped) > 0 {
      shared_state.change(Shared, (state, _) => state.skip_stopped_at_slowest())
    } else {
      shared_state.change(Shared, State.drop_slowest)
    }
  }
}

pub fn unsent(kind: Kind) -> Int {
  shared_state.read(Shared, state => state.unsent_memory(kind))
}
