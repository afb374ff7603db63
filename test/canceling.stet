// Tries canceling on the built broker, which has to work at any size and end no unrelated call.
import net
import tasks
import ./harness { Peer, operator, with_broker, worker }

type Ending = deadline | killed | requested | caller_lost

// Tree 1 holds 5,000 slots, and the calls that are queued for them fill the memory.
fn large_tree_when_full(port: net.Port, ending: Ending) {
  var textures = List.filled_by(50, _ => worker(port, "texture", 100))
  var frame = worker(port, "frame", 1), other = worker(port, "other", 1)
  var ann = Peer(port), bo = Peer(port), admin = operator(port)
  ann.send("call frame - {if ending is :deadline { 5000 } else { 600_000 }}")
  _ = ann.hear("accepted 1 ")
  _ = bo.call("other", "-")
  _ = frame.hear("run 1 ")
  _ = other.hear("run 2 ")
  frame.socket.add("call texture 1 600000\n".repeat(5000))
  frame.hear_many(5000, "accepted ")
  for edit peer in textures { peer.hear_many(100, "run ") }
  queued = other.fill("call texture 2 600000 ".pad_end(4096, 'x'))
  if not 3000 < queued < 5000 { panic("{queued} calls fitted") }

  end_first_tree(edit ann, edit admin, ending)
  _ = frame.hear("stop 1 {ending.name}")
  for id in 3..=5002 { _ = frame.hear("canceled {id} {ending.name}") }
  admin.send("services other")
  if admin.hear_list("service texture 50 5000 {queued} 0 0") != 1 { panic("no texture workers") }

  var started = 0
  for edit peer in textures {
    peer.hear_many(100, "stop ")
    started += peer.catch_up().count(line => line.starts_with("run "))
  }

  if started != queued { panic("{started} of {queued} calls started") }
  if other.catch_up() + bo.catch_up() != [] { panic("an unrelated call ended") }
}

fn end_first_tree(edit caller: Peer, edit admin: Peer, ending: Ending) {
  match ending {
    :deadline => {}
    :killed => {
      admin.send("kill 1")
      _ = admin.hear("ok")
    }
    :requested => {
      caller.send("cancel 1")
      _ = caller.hear("ok")
    }
    :caller_lost => return Net.shutdown(caller.socket)
  }

  _ = tasks.limit_waits(15s, () => caller.hear("canceled 1 {ending.name}"))
}

fn main() {
  for ending in Ending.all {
    with_broker(memory: "64M", port => large_tree_when_full(port, ending))
  }
}
