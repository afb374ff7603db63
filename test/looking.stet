// Tries an operator's commands on the built broker, when it's full or short of memory.
import net
import tasks
import ./harness { Peer, operator, with_broker, worker }

// A call whose line in a list is about as long as any can be.
fn wordy_call(parent: Str) -> Text { "call {"s".repeat(64)} {parent} 600000 {"🎬".repeat(40)}" }

// With the memory full, operators are answered however many ask at once, and however far ahead of
// their reading. Those that never read don't take what a kill needs.
fn looking_when_full(port: net.Port, stalled_count: Int) {
  var frame = worker(port, "frame", 1), artist = Peer(port)
  var readers = List.filled_by(20, _ => operator(port))
  var stalled = List.filled_by(stalled_count, _ => operator(port))
  root = artist.call("frame", "-")
  _ = frame.hear("run ")
  accepted = frame.fill(wordy_call(root))
  if not 1000 < accepted < 10_000 { panic("{accepted} calls fitted") }
  if artist.order(1) != 0 { panic("there was room for a tree") }

  for edit peer in stalled { peer.socket.add("calls {root}\n".repeat(300)) }
  tasks.each(edit readers, (_, peer) => {
    peer.socket.add("calls {root}\n".repeat(10) + "services\nwhy {root}\n")
    for _ in 0..10 {
      if peer.hear_list("open ") != 1000 { panic("a list was short") }
    }

    if peer.hear_list("service ") != 2 { panic("a service was left out") }
    _ = peer.hear("blocked frame#{root} calls ")
  })

  _ = tasks.sleep(1s)
  readers[0].send("kill {root}")
  _ = readers[0].hear("ok")
  _ = artist.hear("canceled {root} killed")
  _ = frame.hear("stop {root} killed")
  for _ in 0..accepted { _ = frame.hear("canceled ") }
}

// Answers that would fill the memory get nobody else dropped, not even a caller that is further
// behind. If the operator hangs up instead of reading them, its last commands are still obeyed.
fn unread_answers(port: net.Port) {
  var frame = worker(port, "frame", 100), artist = Peer(port), other = Peer(port)
  if artist.order(3000) != 3000 { panic("a call was refused") }
  frame.answer(3000)
  for _ in 0..1000 { other.send(wordy_call("-")) }
  for _ in 0..1000 { _ = other.hear("accepted ") }

  var asker = operator(port)
  asker.socket.add("calls -\n".repeat(500) + "kill 3001\n")
  _ = tasks.sleep(2s)
  _ = other.call("absent", "-")
  for id in 1..=3000 { _ = artist.hear("done {id} x") }

  asker = Peer(port)
  _ = tasks.limit_waits(5s, () => other.hear("canceled 3001 killed"))
}

fn main() {
  for stalled_count in [0, 20] {
    with_broker(memory: "32M", port => looking_when_full(port, stalled_count))
  }

  with_broker(memory: "64M", unread_answers)
}
