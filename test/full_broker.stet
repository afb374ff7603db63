// A broker whose memory is full of one tree's calls.
import net
import ./harness { Peer, worker }

// `frame` is running call 1 for `artist`, and has made `children` calls under it.
pub data FullBroker { frame: Peer, artist: Peer, children: Int }

// `child` is a call under 1 that stays queued, and is made until it's refused.
pub fn fill_broker(port: net.Port, child: Str) -> FullBroker {
  var frame = worker(port, "frame", 1), artist = Peer(port)
  _ = artist.call("frame", "-")
  _ = frame.hear("run 1 ")
  children = frame.fill(child)
  if not 1000 < children < 10_000 { panic("{children} calls fitted") }
  FullBroker { frame, artist, children }
}

// Checks that the tree's caller and its worker are told of each of its calls.
pub fn FullBroker.hear_canceled(edit self, reason: Str) {
  _ = @artist.hear("canceled 1 {reason}")
  _ = @frame.hear("stop 1 {reason}")
  @frame.hear_many(@children, "canceled ")
}

pub fn FullBroker.cancel_tree(edit self) {
  @artist.command("cancel 1")
  @hear_canceled("requested")
}
