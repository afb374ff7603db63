// Tries canceling on the built broker, which has to work at any size and end no unrelated call.
import net
import random
import tasks
import ./ending { Ending }
import ./harness { Peer, operator, with_broker, worker }

// Tree 1 holds every texture slot, and calls with lines of `line_size` queue for those slots until
// the memory is full.
data FullFarm { workers: Size, slots: Size, line_size: Size, ending: Ending }

// Ends tree 1, and returns how many calls were queued behind it.
fn end_tree_when_full(port: net.Port, farm: FullFarm) -> Int {
  var textures = List.filled_by(farm.workers, _ => worker(port, "texture", farm.slots))
  var frame = worker(port, "frame", 1), other = worker(port, "other", 1)
  var ann = Peer(port), bo = Peer(port), admin = operator(port)
  farm.ending.start_tree(edit ann)
  _ = bo.call("other", "-")
  _ = frame.hear("run 1 ")
  _ = other.hear("run 2 ")

  held = farm.workers * farm.slots
  frame.socket.add("call texture 1 600000\n".repeat(held))
  frame.hear_many(held, "accepted ")
  for edit peer in textures { peer.hear_many(farm.slots, "run ") }
  queued = other.fill("call texture 2 600000 ".pad_end(farm.line_size, 'x'))
  if not 0 < queued < 10_000 { panic("{queued} calls fitted") }

  farm.ending.end_tree(edit ann, edit admin)
  if farm.ending is not :caller_lost {
    _ = tasks.limit_waits(15s, () => ann.hear("canceled 1 {farm.ending.name}"))
  }

  _ = frame.hear("stop 1 {farm.ending.name}")
  for id in 3..3 + held { _ = frame.hear("canceled {id} {farm.ending.name}") }

  // This comes while the workers have yet to read their new calls.
  due = min(queued, held)
  admin.send("services other")
  _ = admin.hear("list 1")
  _ = admin.hear("service texture {farm.workers} {held} {due} 0 {queued - due}")

  var started = 0
  for edit peer in textures {
    peer.hear_many(farm.slots, "stop ")
    started += peer.catch_up().count(line => line.starts_with("run "))
  }

  if started != due { panic("{started} of {due} calls started") }
  if other.catch_up() + bo.catch_up() != [] { panic("an unrelated call ended") }
  queued
}

// The tree takes from a fifth to a half of the room that there is for calls.
fn random_full_farm(edit rng: random.Rng, megabytes: Int) -> FullFarm {
  held = megabytes * (40 + rng.below(60))
  workers = held.ceil_div(1000) * [1, 1, 3, 10][rng.below(4)]
  FullFarm {
    workers,
    slots: held / workers,
    line_size: [0, 250, 1000, 4096, 4096, 4096][rng.below(6)],
    ending: [Ending.killed, :requested, :caller_lost][rng.below(3)],
  }
}

// Reads at about this many bytes a millisecond up to the `ok`, and checks that each `run` is
// followed by its `stop`.
fn read_steadily(edit peer: Peer, bytes_per_ms: Int) {
  began = Clock.monotonic()
  var bytes = 0
  loop {
    line = peer.hear("")
    if line == "ok" { return }
    ["run", id, ..] = line.words().list() else panic("a worker was sent {line.first_bytes(99)}")
    bytes += line.size + peer.hear("stop {id} ").size
    ahead = began + Duration.from_ms(bytes / bytes_per_ms) - Clock.monotonic()
    if ahead > 0s { _ = tasks.sleep(ahead) }
  }
}

// A worker with two slots keeps its first frame, while `churn` has other calls started and
// canceled.
fn keeps_its_frame<E>(port: net.Port, bytes_per_ms: Int, churn: fn() fails E) {
  var frame = worker(port, "frame", 2), artist = Peer(port)
  _ = artist.call("frame", "-")
  _ = frame.hear("run 1 ")
  socket = frame.socket.id()
  _ = tasks.all(
    () => read_steadily(edit frame, bytes_per_ms),
    () => {
      churn()
      _ = Net.write(socket, "done 1 image\n")
    },
  )
  _ = artist.hear("done 1 image")
}

// Cancels this many calls at once, from `first` on.
fn cancel(edit caller: Peer, first: Int, count: Size = 1) {
  caller.socket.add(List.filled_by(count, at => "cancel {first + at}\n").join(""))
  for id in first..first + count {
    _ = caller.hear("ok")
    _ = caller.hear("canceled {id} requested")
  }
}

fn clear_backlog(port: net.Port) {
  var callers = List.filled_by(2, _ => Peer(port))
  for edit caller in callers { caller.call_many(10_000, "frame", "-") }
  for at, edit caller in callers { cancel(edit caller, 2 + at * 10_000, 10_000) }
}

fn call_and_cancel(port: net.Port, count: Int, body_size: Size) {
  var caller = Peer(port)
  body = "x".repeat(body_size)
  for id in 2..count + 2 {
    _ = caller.call("frame", "-", body)
    cancel(edit caller, id)
  }
}

fn main() {
  with_broker(port => keeps_its_frame(port, 12_000, () => clear_backlog(port)))
  with_broker(port => keeps_its_frame(port, 12_000, () => call_and_cancel(port, 25_000, 4000)))

  // Here the memory runs out long before the worker is 64 MiB behind.
  for (memory, count, body_size) in [
    ("16M", 40_000, 0),
    ("32M", 30_000, 500),
    ("64M", 15_000, 4000),
  ] {
    with_broker(
      memory,
      port => keeps_its_frame(port, 200, () => call_and_cancel(port, count, body_size)),
    )
  }

  var rng = random.new(1)
  for _ in 0..24 {
    megabytes = 16 + rng.below(40)
    farm = random_full_farm(edit rng, megabytes)
    Console.line("{megabytes}M: {farm}")
    with_broker(memory: "{megabytes}M", port => { _ = end_tree_when_full(port, farm) })
  }

  for ending in [Ending.deadline, :killed, :requested, :caller_lost] {
    with_broker(memory: "64M", port => {
      queued =
        end_tree_when_full(port, FullFarm { workers: 50, slots: 100, line_size: 4096, ending })
      if not 3000 < queued < 5000 { panic("{queued} calls fitted") }
    })
  }
}
