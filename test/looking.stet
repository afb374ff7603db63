// Tries an operator's commands on the built broker, when it's full or short of memory.
import net
import tasks
import ./crowd
import ./full_broker { fill_broker }
import ./harness { Peer, operator, ping, pong, with_broker, worker }

// A call whose line in a list is about as long as any can be.
fn wordy_call(parent: Str) -> Text { "call {"s".repeat(64)} {parent} 600000 {"🎬".repeat(40)}" }

// With the memory full, operators are answered however many ask at once, and however far ahead of
// their reading. Those that never read don't take what a kill needs.
fn looking_when_full(port: net.Port, stalled_count: Int) {
  var readers = List.filled_by(20, _ => operator(port))
  var stalled = List.filled_by(stalled_count, _ => operator(port))
  var full = fill_broker(port, wordy_call("1"))
  if full.artist.order(1) != 0 { panic("there was room for a tree") }

  for edit peer in stalled { peer.socket.add("calls 1\n".repeat(300)) }
  tasks.each(edit readers, (_, peer) => {
    peer.socket.add("calls 1\n".repeat(10) + "services\nwhy 1\n")
    for _ in 0..10 {
      if peer.hear_list("open ") != 1000 { panic("a list was short") }
    }

    if peer.hear_list("service ") != 2 { panic("a service was left out") }
    _ = peer.hear("blocked frame#1 calls ")
  })

  _ = tasks.sleep(1s)
  readers[0].command("kill 1")
  full.hear_canceled("killed")
}

// Answers that would fill the memory get nobody else dropped, not even a caller that is further
// behind. If the operator hangs up instead of reading them, its last commands are still obeyed.
fn unread_answers(port: net.Port) {
  var frame = worker(port, "frame", 100), artist = Peer(port), other = Peer(port)
  if artist.order(3000) != 3000 { panic("a call was refused") }
  frame.answer(3000)
  for _ in 0..1000 { other.send(wordy_call("-")) }
  other.hear_many(1000, "accepted ")

  var asker = operator(port)
  asker.socket.add("calls -\n".repeat(500) + "kill 3001\n")
  _ = tasks.sleep(2s)
  _ = other.call("absent", "-")
  for id in 1..=3000 { _ = artist.hear("done {id} x") }

  asker = Peer(port)
  _ = tasks.limit_waits(5s, () => other.hear("canceled 3001 killed"))
}

// Opens 100,000 calls in one chain, all running, so that `why 1` has the longest answer of any.
// Returns the root's caller and the workers.
fn longest_chain(port: net.Port) -> List<Peer> {
  names = List.filled_by(100, at => "{at}".pad_start(64, 's'))
  var peers = names.map(name => worker(port, name, 1000)), artist = Peer(port)
  _ = artist.call(names[0], "-")
  for at, edit peer in peers {
    _ = peer.hear("run ")
    ids = List.filled_by(if at < 99 { 1000 } else { 999 }, offset => at * 1000 + 1 + offset)
    peer.socket.add(ids.map(id => "call {names[id / 1000]} {id} 600000\n").join(""))
    for id in ids {
      _ = peer.hear("accepted ")
      if id / 1000 == at { _ = peer.hear("run ") }
    }
  }

  peers.insert(0, artist)
  peers
}

// Opens 100,000 calls under one root, nearly all for services of their own that have no worker.
fn most_services(port: net.Port) -> List<Peer> {
  var peers = List.filled_by(11, at => worker(port, "s{at}", 1)), artist = Peer(port)
  var parent = artist.call("s0", "-")
  for at, edit peer in peers {
    _ = peer.hear("run ")
    count = if at < 10 { 9998 } else { 9 }
    for n in 0..count {
      peer.send("call {"{n}-{at}".pad_start(64, 'x')} {parent} 600000")
    }

    peer.hear_many(count, "accepted ")
    if at < 10 { parent = peer.call("s{at + 1}", parent) }
  }

  peers.insert(0, artist)
  peers
}

// Keeps a hundred of this question ahead of its reading, until it's canceled.
fn ask_without_pause(edit peer: Peer, question: Str) {
  for _ in 0..100 { peer.send(question) }
  while peer.next() is some(line) {
    if line.starts_with("refused ") or line.starts_with("bye ") {
      panic("an asker was sent {line}")
    }

    if not line.starts_with("service ") and not line.starts_with("open ") { peer.send(question) }
  }
}

// Returns the longest wait for a reply, to a burst of commands or to a question.
fn slowest_reply(edit peer: Peer) -> Duration {
  var slowest = 0s
  for _ in 0..5 {
    _ = tasks.sleep(300ms)
    began = Clock.monotonic()
    peer.socket.add("{ping}\n".repeat(5000))
    peer.hear_many(5000, pong)
    peer.send("calls -")
    if peer.hear_list("open 1 ") != 1 { panic("there is one tree") }
    slowest = max(slowest, Clock.monotonic() - began)
  }

  slowest
}

// Among 100,000 calls, a peer that never stops asking doesn't hold up another for a second.
fn looking_at_most(port: net.Port, take peers: List<Peer>, verdict: Str, waits: Int) {
  var other = operator(port)
  peers[0].send("why 1")
  path = peers[0].hear(verdict)
  if path.count(" calls ") != waits { panic("the wrong path: {path.first_bytes(999)}") }

  for question in ["why 1", "services", "calls 1"] {
    var asker = operator(port)
    slowest = tasks.cancel_when_with(
      edit asker,
      () => slowest_reply(edit other),
      lent => ask_without_pause(edit lent, question),
    )
    Console.line("beside {question} without pause, the slowest reply took {slowest}")
    if slowest > 1s { panic("that is too slow") }
  }

  other.command("kill 1")
  _ = peers[0].hear("canceled 1 killed")
  other.send("calls -")
  _ = other.hear("list 0")
}

// A crowd's questions hold up neither a worker's answer nor an operator, nor the shutdown that
// follows. slow/asking.stet waits for all of the answers.
fn crowd_asks(port: net.Port) {
  var (bystanders, askers) = crowd.blocked_farm(port)
  bystanders.finish_in_time(askers)
  tasks.limit_waits(3s, () => {
    var admin = operator(port)
    admin.send("services")
    if admin.hear_list("service ") != 4 { panic("a service was left out") }
  })

  askers.hear_answers(1)
}

fn main() {
  with_broker(crowd_asks)
  with_broker(port => looking_at_most(port, longest_chain(port), "moving ", 99_999))
  with_broker(port => looking_at_most(port, most_services(port), "blocked ", 1))
  for stalled_count in [0, 20] {
    with_broker(memory: "32M", port => looking_when_full(port, stalled_count))
  }

  with_broker(memory: "64M", unread_answers)
}
