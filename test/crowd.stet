// A farm on which each of a crowd's questions has 98,000 calls to visit.
import net
import tasks
import ./harness { Peer, operator, worker }

// `renderer` is running call 1, and `light` is idle. Neither has any part in the blocked frames.
pub type Bystanders { pub renderer: Peer, pub light: Peer }

// Each asker has queued one frame. `others` have to stay connected.
pub type Crowd { pub askers: List<Peer>, others: List<Peer> }

const first_queued = 49_002

pub fn blocked_farm(port: net.Port) -> (Bystanders, Crowd) {
  var renderer = worker(port, "other", 1), artist = Peer(port)
  _ = artist.call("other", "-")
  _ = renderer.hear("run 1 ")

  var workers = List.filled_by(49, _ => worker(port, "frame", 1000))
  var others = List.filled_by(7, _ => Peer(port)), askers = List.filled_by(700, _ => Peer(port))
  for edit caller in others {
    if caller.order(7000) != 7000 { panic("a frame was refused") }
  }

  for edit asker in askers { _ = asker.call("frame", "-") }
  for edit peer in workers {
    calls = List.filled_by(1000, _ => "call textrue {peer.hear("run ").cut(' ').0} 600000\n")
    peer.socket.add(calls.join(""))
    peer.hear_many(1000, "accepted ")
  }

  others.push(artist)
  others.append(workers)
  (Bystanders { renderer, light: worker(port, "light", 1) }, Crowd { askers, others })
}

// The askers each ask about their own frames, evenly over this long.
pub fn Crowd.ask(self, over: Duration = 0s) {
  began = Clock.monotonic()
  for at, asker in @askers {
    _ = tasks.sleep(began + over * at / @askers.size - Clock.monotonic())
    asker.socket.add("why {first_queued + at}\n")
  }
}

// Reads the answers of the first so many askers.
pub fn Crowd.hear_answers(edit self, count: Size) {
  for at in 0..count {
    _ = @askers[at].hear("blocked frame#{first_queued + at} waits_behind ")
  }
}

// An operator dials again for each question, until the time is up.
pub fn keep_dialing(port: net.Port, duration: Duration) {
  end = Clock.monotonic() + duration
  while Clock.monotonic() < end {
    var asker = operator(port)
    asker.send("why {first_queued}")
    _ = asker.hear("blocked ")
  }
}

// A call with 3 s to run is answered after 1 s, while the whole crowd asks.
pub fn Bystanders.finish_in_time(edit self, askers: Crowd) {
  @renderer.send("call light 1 3000")
  id = @renderer.hear("accepted ").cut(' ').0.text()
  askers.ask()
  _ = tasks.sleep(1s)
  @answer(id)
}

// Makes one call at a time for this long, and returns how many were answered each second.
pub fn Bystanders.speed(edit self, duration: Duration) -> Int {
  began = Clock.monotonic()
  var count = 0
  while Clock.monotonic() - began < duration {
    @answer(@renderer.call("light", "1"))
    count += 1
  }

  count * 1000 / (Clock.monotonic() - began).ms()
}

fn Bystanders.answer(edit self, id: Str) {
  _ = @light.hear("run {id} ")
  @light.command("done {id} lit")
  _ = @renderer.hear("done {id} lit")
}
