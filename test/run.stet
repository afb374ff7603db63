// Tries the built broker on real sockets, under load and at its largest sizes. Its path is in
// PROGRAM, and a free port is in PORT.
import exec
import net
import settings
import tasks
import unix

type Peer { socket: net.Conn, lines: Deque<Text> = Deque(), partial: List<u8> = [] }

fn Peer.new(port: net.Port) -> Peer { Peer { socket: net.connect("127.0.0.1", port) } }

fn Peer.send(edit self, line: Str) {
  @socket.add("{line}\n".bytes) catch e {
    if not tasks.is_canceled() { panic("couldn't write: {e}") }
  }
}

// Returns none if the task is canceled.
fn Peer.next(edit self) -> Text? {
  while @lines.is_empty() {
    bytes = @socket.next() catch e {
      if tasks.is_canceled() { return none }
      panic("couldn't read: {e}")
    }

    @partial.extend(bytes else panic("the broker hung up"))
    if @partial.find_last('\n') is some(end) {
      for line in @partial[..end].split('\n') { @lines.push_back(line.utf8_lossy()) }
      @partial.remove_range(0, end + 1)
    }
  }

  @lines.pop_front()
}

// Checks how the next line starts, and returns the rest.
fn Peer.hear(edit self, start: Str) -> Text {
  line = @next() else panic("canceled")
  line.strip_prefix(start) else panic("expected {start}, and got {line.first_bytes(99)}")
}

fn Peer.call(edit self, service: Str, parent: Str, body: Str = "") -> Text {
  @send("call {service} {parent} 600000 {body}")
  @hear("accepted ").cut(' ').0
}

fn worker(port: net.Port, service: Str, slots: Int) -> Peer {
  var peer = Peer(port)
  peer.send("serve {service} {slots}")
  _ = peer.hear("ok")
  peer
}

// Serves calls whose body is the route that is left, such as "texture geometry".
fn work(edit peer: Peer, slots: Int) {
  var running = Set<Text>(), awaiting_reply = Deque<Text>(), parents = Map<Text, Text>()
  while peer.next() is some(line) {
    match line.words().list() {
      ["run", id, _, ..] => {
        running.add(id)
        if running.size > slots { panic("more calls than slots") }
        route = line.words().list()[3..].join(" ")
        (service, rest) = route.cut(' ')
        peer.send(
          if route == "" { "done {id}" } else { "call {service} {id} 600000 {rest else ""}" }
        )
        if route == "" { running.swap_remove(id) }
        awaiting_reply.push_back(id)
      }
      ["accepted", id, _] => parents[id] = awaiting_reply.pop_front() else panic("no call")
      ["ok"] | ["refused", "not_running"] => _ = awaiting_reply.pop_front()
      ["done", id] => {
        parent = parents.swap_remove(id) else panic("{id} ended twice")
        running.swap_remove(parent)
        peer.send("done {parent}")
        awaiting_reply.push_back(parent)
      }
      ["stop", id, "deadlock"] => running.swap_remove(id)
      ["canceled", id, "deadlock"] => _ = parents.swap_remove(id) else panic("{id} ended twice")
      else => panic("a worker was sent {line}")
    }
  }
}

// Renders frames along a route, making each again if it deadlocks. Returns how many did.
fn render(port: net.Port, frames: Int, route: Str) -> Int {
  var artist = Peer(port), done = 0, deadlocks = 0
  for _ in 0..frames { artist.send("call frame - 600000 {route}") }
  while done < frames {
    line = artist.hear("")
    if line.starts_with("done ") {
      done += 1
    } else if line.contains(" waits_behind ") {
      deadlocks += 1
      artist.send("call frame - 600000 {route}")
    } else if not line.starts_with("accepted ") {
      panic("an artist was sent {line}")
    }
  }

  deadlocks
}

fn busy_farm(port: net.Port, frames: Int, route: Str) -> Int {
  var workers = List<Peer>()
  for service in ["frame", "texture", "geometry"] {
    for _ in 0..8 { workers.push(worker(port, service, 4)) }
  }

  began = Clock.monotonic()
  deadlocks = tasks.cancel_when_with(
    edit workers,
    () => tasks.map_index(4, _ => render(port, frames / 4, route)).sum(),
    lent => tasks.each(edit lent, (_, peer) => work(edit peer, 4)),
  )
  Console.line("{frames} frames by {route}: {deadlocks} deadlocks, {Clock.monotonic() - began}")
  deadlocks
}

// Makes calls that stay queued, each on a line of the largest size.
fn Peer.call_many(edit self, count: Int, service: Str, parent: Str) {
  line = "call {service} {parent} 600000 ".pad_end(4096, 'x')
  for _ in 0..count { @send(line) }
  for _ in 0..count { _ = @hear("accepted ") }
}

// One tree of as many calls as the broker holds, which calls back to its root.
fn largest_tree(port: net.Port) {
  var workers = List.filled_by(11, i => worker(port, "s{i}", 1)), artist = Peer(port)
  var ids: List<Text> = [artist.call("s0", "-")]
  for i in 0..10 {
    _ = workers[i].hear("run {ids[i]} ")
    ids.push(workers[i].call("s{i + 1}", ids[i]))
    workers[i].call_many(9_998, "absent", ids[i])
  }

  _ = workers[10].hear("run {ids[10]} ")
  workers[10].call_many(8, "absent", ids[10])
  began = Clock.monotonic()
  _ = workers[10].call("s0", ids[10])
  _ = artist.hear("canceled {ids[0]} deadlock s0#{ids[0]} calls s1#")
  Console.line("a tree of 100,000 calls: canceled in {Clock.monotonic() - began}")

  for i in 0..11 {
    _ = workers[i].hear("stop {ids[i]} deadlock")
    count = if i < 10 { 9_999 } else { 9 }
    endings = List.filled_by(count, _ => workers[i].hear("canceled "))
    if Set.of(endings).size != count { panic("a call ended twice") }
    workers[i].send("done {ids[i]}")
    _ = workers[i].hear("refused not_running")
  }
}

// As many services as the broker allows, each held by a tree that waits for the next.
fn largest_circle(port: net.Port) {
  var workers = List.filled_by(256, i => worker(port, "s{i}", 1)), artist = Peer(port)
  ids = List.filled_by(256, i => artist.call("s{i}", "-"))
  for i in 0..256 { _ = workers[i].hear("run {ids[i]} ") }
  for i in 0..255 { workers[i].call_many(391, "s{i + 1}", ids[i]) }

  began = Clock.monotonic()
  _ = workers[255].call("s0", ids[255])
  circle = artist.hear("canceled {ids[255]} deadlock s255#")
  if circle.count("waits_behind") != 256 { panic("the wrong circle: {circle}") }
  Console.line("a circle of 256 services and 100,000 calls: broken in {Clock.monotonic() - began}")
}

// A broker that has refused calls for lack of memory can still cancel all that it took.
fn short_of_memory(port: net.Port) {
  var frame = worker(port, "frame", 1), artist = Peer(port), accepted = 0
  root = artist.call("frame", "-")
  _ = frame.hear("run ")
  for _ in 0..10_000 {
    frame.send("call absent {root} 600000 ".pad_end(4096, 'x'))
    reply = frame.hear("")
    if reply == "refused full" { break }
    if not reply.starts_with("accepted ") { panic("a worker was sent {reply}") }
    accepted += 1
  }

  if not 1000 < accepted < 10_000 { panic("{accepted} calls fitted in 64 MB") }
  _ = worker(port, "texture", 1)

  artist.send("cancel {root}")
  _ = artist.hear("ok")
  _ = artist.hear("canceled {root} requested")
  _ = frame.hear("stop {root} requested")
  for _ in 0..accepted { _ = frame.hear("canceled ") }
  _ = artist.call("frame", "-")
}

// Makes this call until it's refused, and returns how many times it was accepted.
fn Peer.fill(edit self, line: Str) -> Int {
  var accepted = 0
  loop {
    @send(line)
    reply = @hear("")
    if reply == "refused full" { return accepted }
    if not reply.starts_with("accepted ") { panic("a caller was sent {reply}") }
    accepted += 1
  }
}

// New trees that fill the memory leave room for a running call's child, and for that child's
// worker.
fn backlog_of_trees(port: net.Port) {
  var frame = worker(port, "frame", 1), artist = Peer(port)
  _ = artist.fill("call frame - 600000 ".pad_end(4096, 'x'))
  _ = frame.hear("run 1 ")
  child = frame.call("texture", "1")
  var texture = worker(port, "texture", 1)
  _ = texture.hear("run {child} ")
}

// Whatever calls fill the broker, workers that dial afterward can finish every one of them.
fn finishes_what_it_took(port: net.Port, are_children: Bool, line_size: Size) {
  var caller = worker(port, "shot", 1), line = "call frame - 600000 texture geometry"
  var artist = Peer(port)
  if are_children {
    line = "call frame {artist.call("shot", "-")} 600000"
    _ = caller.hear("run ")
  }

  accepted = caller.fill(line.pad_end(line_size, ' '))
  if not 1000 < accepted < 10_000 { panic("{accepted} calls fitted") }

  var workers = ["frame", "texture", "geometry"].map(service => worker(port, service, 16))
  tasks.cancel_when_with(
    edit workers,
    () => for _ in 0..accepted { _ = caller.hear("done ") },
    lent => tasks.each(edit lent, (_, peer) => work(edit peer, 16)),
  )
}

// Dials more connections than fit in 32 MB, each of which sends `greeting` and waits for a reply.
// With no greeting, they all dial at once.
fn crowd(port: net.Port, greeting: Str) -> List<Peer> {
  List.filled_by(520, at => {
    var peer = Peer(port)
    peer.socket.add(greeting) catch _ {}  // It may have been turned away already.
    if (greeting != "" or at == 519) and tasks.limit_waits(1s, () => peer.next()) is some(reply) {
      if reply is not "refused not_open" | "bye full" { panic("a newcomer was sent {reply}") }
    }

    peer
  })
}

// Connections that come after the memory has filled don't take what a cancel needs.
fn late_crowd(port: net.Port) {
  var frame = worker(port, "frame", 1), artist = Peer(port)
  root = artist.call("frame", "-")
  _ = frame.hear("run ")
  _ = frame.fill("call absent {root} 600000 ".pad_end(4096, 'x'))
  _peers = crowd(port, "cancel 0\n")
  artist.send("cancel {root}")
  _ = artist.hear("ok")
  _ = frame.hear("stop {root} requested")
}

type Ending = requested | caller_lost | deadlock | deadline

// In whichever order connections and calls fill the broker, it takes some calls, and can end them
// all.
fn ends_what_it_took(port: net.Port, greeting: Str, is_crowd_first: Bool, ending: Ending) {
  var frame = worker(port, "frame", 1), spare = worker(port, "frame", 1), artist = Peer(port)
  artist.send("call frame - {if ending is :deadline { 5000 } else { 600_000 }}")
  _ = artist.hear("accepted 1 ")
  _ = frame.hear("run 1 ")

  // Only the spare worker's call keeps this from being a deadlock.
  _ = artist.call("frame", "-")
  _ = frame.call("frame", "1")

  var peers = if is_crowd_first { crowd(port, greeting) } else { [] }
  accepted = frame.fill("call absent 1 600000 ".pad_end(4096, 'x'))
  if accepted < 500 { panic("only {accepted} calls were accepted") }
  if not is_crowd_first { peers = crowd(port, greeting) }

  match ending {
    :requested => artist.send("cancel 1")
    :caller_lost => Net.shutdown(artist.socket)
    :deadlock => Net.shutdown(spare.socket)
    :deadline => {}
  }

  tasks.limit_waits(10s, () => {
    _ = frame.hear("stop 1 {ending.name}")
    for id in 3..=3 + accepted { _ = frame.hear("canceled {id} {ending.name}") }
  })
}

// Asks for this many frames, reads the replies, and returns how many were accepted.
fn Peer.order(edit self, count: Int) -> Int {
  for _ in 0..count { @send("call frame - 600000") }
  List.filled_by(count, _ => @hear("")).count(reply => reply.starts_with("accepted "))
}

// Gives this many calls an answer of about the largest size.
fn Peer.answer(edit self, count: Int) {
  body = "x".repeat(4080)
  var answered = 0
  while answered < count {
    match @hear("").words().list() {
      ["run", id, _] => @send("done {id} {body}")
      ["ok"] => answered += 1
      else => panic("a worker was sent something else")
    }
  }
}

// Does the same until no call is left, while some of their callers are dropped.
fn Peer.answer_all(edit self) {
  body = "x".repeat(4080)
  loop {
    // The refusal of this comes after all the lines that the last answers caused.
    @send("cancel 0")
    var ids = List<Text>()
    loop {
      match @hear("").words().list() {
        ["run", id, _] => ids.push(id)
        ["ok"] | ["stop", _, "caller_lost"] | ["refused", "not_running"] => {}
        ["refused", "not_open"] => break
        else => panic("a worker was sent something else")
      }
    }

    if ids.is_empty() { return }
    for id in ids { @send("done {id} {body}") }
  }
}

// While there is memory, a caller may leave unread the answers to all the calls that it may have.
fn late_reader(port: net.Port) {
  var frame = worker(port, "frame", 100), artist = Peer(port)
  if artist.order(10_001) != 10_000 { panic("a connection may have 10,000 calls open") }
  frame.answer(10_000)
  for id in 1..=10_000 { _ = artist.hear("done {id} x") }
}

// Callers that stop reading are dropped before their answers fill the memory, and no one else is.
fn stalled_callers(port: net.Port, callers: Int) {
  var stalled = List.filled_by(callers, _ => Peer(port)), accepted = 0
  var frame = worker(port, "frame", 100)
  for edit caller in stalled { accepted += caller.order(8_000) }
  if accepted < 20_000 { panic("only {accepted} calls were accepted") }
  frame.answer_all()

  var artist = Peer(port)
  id = artist.call("frame", "-")
  frame.answer(1)
  _ = artist.hear("done {id} x")

  // The first to stall has kept its lines waiting longest.
  var line = "done "
  while line.starts_with("done ") { line = stalled[0].hear("") }
  if line != "bye too_slow" { panic("a stalled caller was sent {line}") }
}

// Nor does a worker suffer when the stalled connections themselves take much of the memory.
fn stalled_crowd(port: net.Port) {
  var frame = worker(port, "frame", 100), stalled = List<Peer>(), answered = 0
  for _ in 0..400 {
    var caller = Peer(port)
    accepted = caller.order(150)
    stalled.push(caller)
    frame.answer(accepted)
    answered += accepted
  }

  if answered < 20_000 { panic("only {answered} calls were accepted") }
}

fn with_broker<E>(memory: Str = "1G", scene: fn(net.Port) fails E) {
  program = Env.get("PROGRAM") else panic("PROGRAM isn't set")
  port = settings.port("PORT") else panic("PORT isn't set")
  command = exec.any_program(program, ["--listen", "127.0.0.1:{port}"])
  env: List<exec.Variable> = [exec.Variable { name: "STET_MEMORY", value: memory }]
  :started(server) =
    exec.start(command, exec.Start { output: :pipe, env }) else panic("the broker didn't start")
  if Exec.stream(server, :output)?.next() is none { panic("the broker didn't start") }

  scene(port)

  // On Windows, :term is a kill.
  stopped = exec.stop(server, :term, 10s)
  if stopped is not :exited(0) and Process.system() is not :windows {
    panic("the broker didn't stop cleanly")
  }
}

fn main() {
  with_broker(port => {
    if busy_farm(port, 20_000, "texture geometry") != 0 { panic("a deadlock with no circle") }
  })

  // How often these deadlock depends on timing, but every frame has to be rendered in the end.
  with_broker(port => { _ = busy_farm(port, 2_000, "texture geometry frame") })
  with_broker(largest_tree)
  with_broker(largest_circle)
  with_broker(memory: "64M", short_of_memory)
  with_broker(memory: "64M", backlog_of_trees)
  for are_children in [false, true] {
    for line_size in [0, 500, 4096] {
      with_broker(memory: "32M", port => finishes_what_it_took(port, are_children, line_size))
    }
  }

  with_broker(memory: "32M", late_crowd)
  for ending in [Ending.requested, :caller_lost, :deadlock] {
    for greeting in ["", "cancel 0\n"] {
      for is_crowd_first in [false, true] {
        with_broker(
          memory: "32M",
          port => ends_what_it_took(port, greeting, is_crowd_first, ending),
        )
      }
    }
  }

  with_broker(memory: "32M", port => ends_what_it_took(port, "cancel 0\n", false, :deadline))
  with_broker(memory: "256M", late_reader)
  with_broker(memory: "32M", stalled_crowd)
  with_broker(memory: "128M", port => stalled_callers(port, 6))

  // The answers have to overflow the memory however much of them the system's buffers hold.
  with_broker(memory: "256M", port => stalled_callers(port, 8))
}
