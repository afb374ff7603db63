// What the scripts use to start the built broker and play its peers. Its path is in PROGRAM, and a
// free port is in PORT.
import exec
import net
import settings
import tasks
import unix

// No call has the id 0, so this command changes nothing and always gets the same reply. That reply
// shows that a peer is still obeyed, and comes after all of the lines that it was owed.
pub const ping = "cancel 0"
pub const pong = "refused not_open"

pub type Peer { pub socket: net.Conn, lines: Deque<Text> = Deque(), partial: List<u8> = [] }

pub fn Peer.new(port: net.Port) -> Peer { Peer { socket: net.connect("127.0.0.1", port) } }

pub fn Peer.send(edit self, line: Str) {
  @socket.add("{line}\n".bytes) catch e {
    if not tasks.is_canceled() { panic("couldn't write: {e}") }
  }
}

// Returns none if the task is canceled.
pub fn Peer.next(edit self) -> Text? {
  while @lines.is_empty() {
    bytes = @socket.next() catch e {
      if tasks.is_canceled() { return none }
      panic("couldn't read: {e}")
    }

    @partial.extend(bytes else panic("the broker hung up"))
    if @partial.find_last('\n') is some(end) {
      for line in @partial[..end].split('\n') { @lines.push_back(line.utf8_lossy()) }
      @partial.remove_range(0, end + 1)
    }
  }

  @lines.pop_front()
}

// Checks how the next line starts, and returns the rest.
pub fn Peer.hear(edit self, start: Str) -> Text {
  line = @next() else panic("canceled")
  line.strip_prefix(start) else panic("expected {start}, and got {line.first_bytes(99)}")
}

pub fn Peer.hear_many(edit self, count: Int, start: Str) {
  for _ in 0..count { _ = @hear(start) }
}

// Sends a command, and checks that the next line is its `ok`.
pub fn Peer.command(edit self, line: Str) {
  @send(line)
  _ = @hear("ok")
}

// Returns the lines that the peer is owed, and checks that it's still obeyed.
pub fn Peer.catch_up(edit self) -> List<Text> {
  var lines = List<Text>()
  @send(ping)
  loop {
    line = @hear("")
    if line == pong { return lines }
    if line.starts_with("bye ") { panic("a peer was sent {line}") }
    lines.push(line)
  }
}

pub fn Peer.call(edit self, service: Str, parent: Str, body: Str = "") -> Text {
  @send("call {service} {parent} 600000 {body}")
  @hear("accepted ").cut(' ').0
}

// A call on a line of the largest size.
pub fn largest_call(service: Str, parent: Str) -> Text {
  "call {service} {parent} 600000 ".pad_end(4096, 'x')
}

// Makes calls of that size, which have to stay queued.
pub fn Peer.call_many(edit self, count: Int, service: Str, parent: Str) {
  line = largest_call(service, parent)
  for _ in 0..count { @send(line) }
  @hear_many(count, "accepted ")
}

// Makes this call until it's refused, and returns how many times it was accepted.
pub fn Peer.fill(edit self, line: Str) -> Int {
  var accepted = 0
  loop {
    @send(line)
    reply = @hear("")
    if reply == "refused full" { return accepted }
    if not reply.starts_with("accepted ") { panic("a caller was sent {reply}") }
    accepted += 1
  }
}

// Asks for this many frames, reads the replies, and returns how many were accepted.
pub fn Peer.order(edit self, count: Int) -> Int {
  for _ in 0..count { @send("call frame - 600000") }
  List.filled_by(count, _ => @hear("")).count(reply => reply.starts_with("accepted "))
}

// Gives this many calls an answer of about the largest size.
pub fn Peer.answer(edit self, count: Int) {
  body = "x".repeat(4080)
  var answered = 0
  while answered < count {
    match @hear("").words().list() {
      ["run", id, _] => @send("done {id} {body}")
      ["ok"] => answered += 1
      else => panic("a worker was sent something else")
    }
  }
}

// Does the same until no call is left, while some of their callers are dropped.
pub fn Peer.answer_all(edit self) {
  body = "x".repeat(4080)
  loop {
    var ids = List<Text>()
    for line in @catch_up() {
      match line.words().list() {
        ["run", id, _] => ids.push(id)
        ["ok"] | ["stop", _, "caller_lost"] | ["refused", "not_running"] => {}
        else => panic("a worker was sent something else")
      }
    }

    if ids.is_empty() { return }
    for id in ids { @send("done {id} {body}") }
  }
}

pub fn worker(port: net.Port, service: Str, slots: Int) -> Peer {
  var peer = Peer(port)
  peer.command("serve {service} {slots}")
  peer
}

pub fn operator(port: net.Port) -> Peer {
  var peer = Peer(port)
  peer.command("operator sesame")
  peer
}

// Reads a list whose lines all start this way, and returns how many it has.
pub fn Peer.hear_list(edit self, start: Str) -> Int {
  count = @hear("list ").to_int() else panic("a list has a count")
  @hear_many(count, start)
  count
}

// Serves calls whose body is the route that is left, such as "texture geometry".
pub fn work(edit peer: Peer, slots: Int) {
  var running = Set<Text>(), awaiting_reply = Deque<Text>(), parents = Map<Text, Text>()
  while peer.next() is some(line) {
    match line.words().list() {
      ["run", id, _, ..] => {
        running.add(id)
        if running.size > slots { panic("more calls than slots") }
        route = line.words().list()[3..].join(" ")
        (service, rest) = route.cut(' ')
        peer.send(
          if route == "" { "done {id}" } else { "call {service} {id} 600000 {rest else ""}" }
        )
        if route == "" { running.swap_remove(id) }
        awaiting_reply.push_back(id)
      }
      ["accepted", id, _] => parents[id] = awaiting_reply.pop_front() else panic("no call")
      ["ok"] | ["refused", "not_running"] => _ = awaiting_reply.pop_front()
      ["done", id] => {
        parent = parents.swap_remove(id) else panic("{id} ended twice")
        running.swap_remove(parent)
        peer.send("done {parent}")
        awaiting_reply.push_back(parent)
      }
      ["stop", id, "deadlock"] => running.swap_remove(id)
      ["canceled", id, "deadlock"] => _ = parents.swap_remove(id) else panic("{id} ended twice")
      else => panic("a worker was sent {line}")
    }
  }
}

pub fn with_broker<E>(memory: Str = "1G", scene: fn(net.Port) fails E) {
  program = Env.get("PROGRAM") else panic("PROGRAM isn't set")
  port = settings.port("PORT") else panic("PORT isn't set")
  command = exec.any_program(program, ["--listen", "127.0.0.1:{port}"])
  env: List<exec.Variable> = [
    exec.Variable { name: "STET_MEMORY", value: memory },
    exec.Variable { name: "OPERATOR_KEY", value: "sesame" },
  ]
  :started(server) =
    exec.start(command, exec.Start { output: :pipe, env }) else panic("the broker didn't start")
  if Exec.stream(server, :output)?.next() is none { panic("the broker didn't start") }

  scene(port)

  // On Windows, :term is a kill.
  stopped = exec.stop(server, :term, 10s)
  if stopped is not :exited(0) and Process.system() is not :windows {
    panic("the broker didn't stop cleanly")
  }
}
