// How much the broker takes on.

// A peer's quota also bounds a call's children, since one worker makes them all. The number of
// services bounds the work of narrowing down a deadlock.
pub data Quotas {
  open_calls: Size = 100_000,
  calls_per_peer: Size = 10_000,
  services: Size = 256,

  // The bytes that a peer may fall behind. This holds a result of the largest size for each call
  // that it may have open.
  backlog: Size = 64 << 20,
}

// New trees are refused once half of the room is used. Otherwise a backlog of them would leave the
// running ones unable to make the calls that they need to finish.
pub fn Quotas.has_room_for_call(self, is_root: Bool, open_calls: Size, peer_calls: Size) -> Bool {
  share = if is_root { @open_calls / 2 } else { @open_calls }
  open_calls < share and peer_calls < @calls_per_peer
}
