// Tries the built broker short of memory, and among callers that stop reading.
import net
import tasks
import ./ending { Ending }
import ./full_broker { fill_broker }
import ./harness { Peer, largest_call, ping, pong, with_broker, work, worker }

// A broker that has refused calls for lack of memory can still cancel all that it took.
fn short_of_memory(port: net.Port) {
  var full = fill_broker(port, largest_call("absent", "1"))
  _ = worker(port, "texture", 1)
  full.cancel_tree()
  _ = full.artist.call("frame", "-")
}

// New trees that fill the memory leave room for a running call's child, and for that child's
// worker.
fn backlog_of_trees(port: net.Port) {
  var frame = worker(port, "frame", 1), artist = Peer(port)
  _ = artist.fill(largest_call("frame", "-"))
  _ = frame.hear("run 1 ")
  child = frame.call("texture", "1")
  var texture = worker(port, "texture", 1)
  _ = texture.hear("run {child} ")
}

// Whatever calls fill the broker, workers that dial afterward can finish every one of them.
fn finishes_what_it_took(port: net.Port, are_children: Bool, line_size: Size) {
  var caller = worker(port, "shot", 1), line = "call frame - 600000 texture geometry"
  var artist = Peer(port)
  if are_children {
    line = "call frame {artist.call("shot", "-")} 600000"
    _ = caller.hear("run ")
  }

  accepted = caller.fill(line.pad_end(line_size, ' '))
  if not 1000 < accepted < 10_000 { panic("{accepted} calls fitted") }

  var workers = ["frame", "texture", "geometry"].map(service => worker(port, service, 16))
  tasks.cancel_when_with(
    edit workers,
    () => caller.hear_many(accepted, "done "),
    lent => tasks.each(edit lent, (_, peer) => work(edit peer, 16)),
  )
}

// Dials more connections than fit in 32 MB, each of which sends `greeting` and waits for a reply.
// With no greeting, they all dial at once.
fn overcrowd(port: net.Port, greeting: Str) -> List<Peer> {
  List.filled_by(520, at => {
    var peer = Peer(port)
    peer.socket.add(greeting) catch _ {}  // It may have been turned away already.
    if (greeting != "" or at == 519) and tasks.limit_waits(1s, () => peer.next()) is some(reply) {
      if reply != pong and reply != "bye full" { panic("a newcomer was sent {reply}") }
    }

    peer
  })
}

// Connections that come after the memory has filled don't take what a cancel needs.
fn late_crowd(port: net.Port) {
  var full = fill_broker(port, largest_call("absent", "1"))
  _peers = overcrowd(port, "{ping}\n")
  full.cancel_tree()
}

// Connections that have said nothing for 5 s give way to a worker.
fn silent_crowd(port: net.Port) {
  _peers = overcrowd(port, "")
  _ = tasks.sleep(5.5s)
  _ = worker(port, "frame", 1)
}

// In whichever order connections and calls fill the broker, it takes some calls, and can end them
// all.
fn ends_what_it_took(port: net.Port, greeting: Str, is_crowd_first: Bool, ending: Ending) {
  var frame = worker(port, "frame", 1), spare = worker(port, "frame", 1), artist = Peer(port)
  ending.start_tree(edit artist)
  _ = frame.hear("run 1 ")

  // Only the spare worker's call keeps this from being a deadlock.
  _ = artist.call("frame", "-")
  _ = frame.call("frame", "1")

  var peers = if is_crowd_first { overcrowd(port, greeting) } else { [] }
  accepted = frame.fill(largest_call("absent", "1"))
  if accepted < 500 { panic("only {accepted} calls were accepted") }
  if not is_crowd_first { peers = overcrowd(port, greeting) }

  tasks.limit_waits(10s, () => {
    ending.end_tree(edit artist, edit spare)
    _ = frame.hear("stop 1 {ending.name}")
    for id in 3..=3 + accepted { _ = frame.hear("canceled {id} {ending.name}") }
  })
}

// While there is memory, a caller may leave unread the answers to all the calls that it may have.
fn late_reader(port: net.Port) {
  var frame = worker(port, "frame", 100), artist = Peer(port)
  if artist.order(10_001) != 10_000 { panic("a connection may have 10,000 calls open") }
  frame.answer(10_000)
  for id in 1..=10_000 { _ = artist.hear("done {id} x") }
}

// Callers that stop reading are dropped before their answers fill the memory, and no one else is.
fn stalled_callers(port: net.Port, callers: Int) {
  var stalled = List.filled_by(callers, _ => Peer(port)), accepted = 0
  var frame = worker(port, "frame", 100)
  for edit caller in stalled { accepted += caller.order(8_000) }
  if accepted < 20_000 { panic("only {accepted} calls were accepted") }
  frame.answer_all()

  var artist = Peer(port)
  id = artist.call("frame", "-")
  frame.answer(1)
  _ = artist.hear("done {id} x")

  // The first to stall has kept its lines waiting longest.
  var line = "done "
  while line.starts_with("done ") { line = stalled[0].hear("") }
  if line != "bye too_slow" { panic("a stalled caller was sent {line}") }
}

// Nor does a worker suffer when the stalled connections themselves take much of the memory.
fn stalled_crowd(port: net.Port) {
  var frame = worker(port, "frame", 100), stalled = List<Peer>(), answered = 0
  var are_trees_refused = false
  for _ in 0..400 {
    // Where the system's buffers take few of the answers, the last callers don't fit. How many do
    // varies from run to run, with how much of the freed memory the runtime still counts.
    var caller = Peer(port)
    caller.send(ping)
    reply = caller.hear("")
    if reply == "bye full" and are_trees_refused and stalled.size >= 320 { break }
    if reply != pong { panic("caller {stalled.size} was sent {reply}") }

    accepted = caller.order(150)
    are_trees_refused = accepted == 0
    stalled.push(caller)
    frame.answer(accepted)
    answered += accepted
  }

  if answered < 20_000 { panic("only {answered} calls were accepted") }
}

fn main() {
  with_broker(memory: "64M", short_of_memory)
  with_broker(memory: "64M", backlog_of_trees)
  for are_children in [false, true] {
    for line_size in [0, 500, 4096] {
      with_broker(memory: "32M", port => finishes_what_it_took(port, are_children, line_size))
    }
  }

  with_broker(memory: "32M", late_crowd)
  with_broker(memory: "32M", silent_crowd)
  for ending in [Ending.requested, :caller_lost, :deadlock] {
    for greeting in ["", "{ping}\n"] {
      for is_crowd_first in [false, true] {
        with_broker(
          memory: "32M",
          port => ends_what_it_took(port, greeting, is_crowd_first, ending),
        )
      }
    }
  }

  with_broker(memory: "32M", port => ends_what_it_took(port, "{ping}\n", false, :deadline))
  with_broker(memory: "256M", late_reader)
  with_broker(memory: "32M", stalled_crowd)
  with_broker(memory: "128M", port => stalled_callers(port, 6))

  // The answers have to overflow the memory however much of them the system's buffers hold.
  with_broker(memory: "256M", port => stalled_callers(port, 8))
}
