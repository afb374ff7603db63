// Tries the built broker on real sockets, under load and at its largest sizes.
import net
import tasks
import ./harness { Peer, with_broker, work, worker }

// Renders frames along a route, making each again if it deadlocks. Returns how many did.
fn render(port: net.Port, frames: Int, route: Str) -> Int {
  var artist = Peer(port), done = 0, deadlocks = 0
  for _ in 0..frames { artist.send("call frame - 600000 {route}") }
  while done < frames {
    line = artist.hear("")
    if line.starts_with("done ") {
      done += 1
    } else if line.contains(" waits_behind ") {
      deadlocks += 1
      artist.send("call frame - 600000 {route}")
    } else if not line.starts_with("accepted ") {
      panic("an artist was sent {line}")
    }
  }

  deadlocks
}

fn busy_farm(port: net.Port, frames: Int, route: Str) -> Int {
  var workers = List<Peer>()
  for service in ["frame", "texture", "geometry"] {
    for _ in 0..8 { workers.push(worker(port, service, 4)) }
  }

  began = Clock.monotonic()
  deadlocks = tasks.cancel_when_with(
    edit workers,
    () => tasks.map_index(4, _ => render(port, frames / 4, route)).sum(),
    lent => tasks.each(edit lent, (_, peer) => work(edit peer, 4)),
  )
  Console.line("{frames} frames by {route}: {deadlocks} deadlocks, {Clock.monotonic() - began}")
  deadlocks
}

// One tree of as many calls as the broker holds, which calls back to its root.
fn largest_tree(port: net.Port) {
  var workers = List.filled_by(11, i => worker(port, "s{i}", 1)), artist = Peer(port)
  var ids: List<Text> = [artist.call("s0", "-")]
  for i in 0..10 {
    _ = workers[i].hear("run {ids[i]} ")
    ids.push(workers[i].call("s{i + 1}", ids[i]))
    workers[i].call_many(9_998, "absent", ids[i])
  }

  _ = workers[10].hear("run {ids[10]} ")
  workers[10].call_many(8, "absent", ids[10])
  began = Clock.monotonic()
  _ = workers[10].call("s0", ids[10])
  _ = artist.hear("canceled {ids[0]} deadlock s0#{ids[0]} calls s1#")
  Console.line("a tree of 100,000 calls: canceled in {Clock.monotonic() - began}")

  for i in 0..11 {
    _ = workers[i].hear("stop {ids[i]} deadlock")
    count = if i < 10 { 9_999 } else { 9 }
    endings = List.filled_by(count, _ => workers[i].hear("canceled "))
    if Set.of(endings).size != count { panic("a call ended twice") }
    workers[i].send("done {ids[i]}")
    _ = workers[i].hear("refused not_running")
  }
}

// As many services as the broker allows, each held by a tree that waits for the next.
fn largest_circle(port: net.Port) {
  var workers = List.filled_by(256, i => worker(port, "s{i}", 1)), artist = Peer(port)
  ids = List.filled_by(256, i => artist.call("s{i}", "-"))
  for i in 0..256 { _ = workers[i].hear("run {ids[i]} ") }
  for i in 0..255 { workers[i].call_many(391, "s{i + 1}", ids[i]) }

  began = Clock.monotonic()
  _ = workers[255].call("s0", ids[255])
  circle = artist.hear("canceled {ids[255]} deadlock s255#")
  if circle.count("waits_behind") != 256 { panic("the wrong circle: {circle}") }
  Console.line("a circle of 256 services and 100,000 calls: broken in {Clock.monotonic() - began}")
}

// A body may be far larger than the broker's memory, and is still just refused.
fn huge_body(port: net.Port) {
  var frame = worker(port, "frame", 1), artist = Peer(port)
  _ = artist.call("frame", "-")
  _ = frame.hear("run 1 ")
  frame.send("done 1 {"x".repeat(100 << 20)}\ndone 1 image")
  _ = frame.hear("refused bad_body")
  _ = frame.hear("ok")
  _ = artist.hear("done 1 image")
}

fn main() {
  with_broker(memory: "16M", huge_body)
  with_broker(port => {
    if busy_farm(port, 20_000, "texture geometry") != 0 { panic("a deadlock with no circle") }
  })

  // How often these deadlock depends on timing, but every frame has to be rendered in the end.
  with_broker(port => { _ = busy_farm(port, 2_000, "texture geometry frame") })
  with_broker(largest_tree)

  // README asks for 1 GB, and 60 KiB for each of these 257 connections.
  with_broker(memory: "1039M", largest_circle)
}
