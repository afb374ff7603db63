// The state that all connections share. A change runs on a draft, so if it panics, the state stays
// as it was and the other connections carry on.
import shared_state { SharedState }
import ./broker { Broker }

pub shared port Shared = SharedState<Broker>

pub fn new() -> SharedState<Broker> { shared_state.new(Broker(), Broker.visit_tables) }
