// Tries `slots` on the built broker, at its largest sizes and short of memory.
import net
import ./full_broker { fill_broker }
import ./harness { Peer, largest_call, operator, with_broker, worker }

// With the memory full, a worker can change its slots any number of times, and then take its calls.
fn slots_when_full(port: net.Port) {
  var texture = worker(port, "texture", 1)
  texture.command("slots 0")
  var full = fill_broker(port, largest_call("texture", "1"))
  for _ in 0..100 {
    full.frame.socket.add("slots 0\nslots 1000\nslots 1000\n".repeat(1000))
    full.frame.hear_many(3000, "ok")
  }

  texture.command("slots 1000")
  for id in 2..=1001 { _ = texture.hear("run {id} ") }
}

// Returns workers that each run 1,000 frames, in the order of their ids, and have 0 slots. Each
// made its own calls, and has called for a preview under each.
fn draining_workers(port: net.Port, count: Int) -> List<Peer> {
  var workers = List.filled_by(count, _ => {
    var peer = worker(port, "frame", 1000)
    peer.socket.add("call frame - 600000\n".repeat(1000))
    peer.hear_many(2000, "")
    peer.command("slots 0")
    peer
  })

  for at, edit peer in workers {
    peer.socket.add(List.filled_by(1000, n => "call frame {at * 1000 + n + 1} 600000\n").join(""))
    peer.hear_many(1000, "accepted ")
  }

  workers
}

// 100,000 calls wait for a service with no slots, and then behind workers that are over their
// numbers. They deadlock when the only slot that could come free is given up.
fn largest_drain(port: net.Port) {
  var workers = draining_workers(port, 50), asker = operator(port)
  asker.send("services\nwhy 1")
  _ = asker.hear_list("service frame 50 0 0 50000 50000")
  _ = asker.hear("blocked frame#1 calls frame#50001")

  var spare = worker(port, "frame", 1)
  _ = spare.hear("run 50001 ")
  for at, edit peer in workers { peer.command("slots {if at == 49 { 1000 } else { 500 }}") }

  asker.send("why 100000")
  _ = asker.hear("moving frame#100000 waits_behind frame#50001")

  began = Clock.monotonic()
  spare.command("slots 0")
  _ = workers[49].hear("stop 50000 deadlock")
  _ = workers[49].hear("canceled 50000 deadlock frame#50000 calls frame#100000 waits_behind ")
  _ = workers[49].hear("canceled 100000 deadlock")
  _ = workers[49].hear("run 50002 ")
  Console.line("a drain that deadlocks 100,000 calls: broken in {Clock.monotonic() - began}")
}

// A deadlocked worker that is as far over its number as any can be loses each tree in turn.
fn furthest_over(port: net.Port, count: Int) {
  var workers = draining_workers(port, count)
  began = Clock.monotonic()
  workers[0].command("slots 1")
  for id in reverse 1..=1000 {
    _ = workers[0].hear("stop {id} deadlock")
    workers[0].hear_many(2, "canceled ")
  }

  Console.line("1,000 deadlocked trees on one slot: canceled in {Clock.monotonic() - began}")
}

// Every worker goes from 8 slots to 2 while all of its frames wait for previews.
fn whole_farm_lowers(port: net.Port, count: Int) {
  var spare = worker(port, "frame", 1), artist = Peer(port)
  _ = artist.call("frame", "-")
  _ = spare.hear("run 1 ")
  var workers = List.filled_by(count, _ => worker(port, "frame", 8))
  if artist.order(8 * count) != 8 * count { panic("a frame was refused") }
  for edit peer in workers {
    for _ in 0..8 {
      peer.send("call frame {peer.hear("run ").cut(' ').0} 600000")
    }

    peer.hear_many(8, "accepted ")
    peer.command("slots 2")
  }

  spare.command("slots 0")
  artist.hear_many(7, "canceled ")
  artist.send("why 2")
  _ = artist.hear("moving ")
}

fn main() {
  for count in [100, 500] { with_broker(port => whole_farm_lowers(port, count)) }
  with_broker(largest_drain)
  with_broker(port => furthest_over(port, 1))
  for memory in ["64M", "32M", "20M", "16M"] { with_broker(memory, slots_when_full) }
}
