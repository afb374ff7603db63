// The ways in which a script has tree 1 end. Each is named for the reason that its peers are given.
import ./harness { Peer }

pub type Ending = requested | caller_lost | deadline | killed | deadlock

// Calls for frame 1, with a short timeout if it's to end at its deadline.
pub fn Ending.start_tree(self, edit caller: Peer) {
  caller.send("call frame - {if self is :deadline { 5000 } else { 600_000 }}")
  _ = caller.hear("accepted 1 ")
}

// For a kill, `other` is an operator. For a deadlock, it's the worker whose leaving makes one.
pub fn Ending.end_tree(self, edit caller: Peer, edit other: Peer) {
  match self {
    :requested => caller.command("cancel 1")
    :caller_lost => Net.shutdown(caller.socket)
    :deadline => {}
    :killed => other.command("kill 1")
    :deadlock => Net.shutdown(other.socket)
  }
}
