fn State.send(edit self, peer: PeerId, line: Str) {
  var tx = Tx.for_test()
  @handle(edit tx, peer, protocol.parse(line) else panic("not a command: {line}"))
}

test "a peer's unsent lines leave with it" {
  var state = State { broker: Broker() }, tx = Tx.for_test()
  worker = state.join()
  artist = state.join()
  state.send(worker, "serve frame 1")
  state.send(artist, "call frame - 9000")
  state.leave(edit tx, worker)
  expect state.peer_count() == 1
  expect state.take_output(edit tx, artist).text == "accepted 1 9000\ncanceled 1 worker_lost\n"
  expect state.unsent_memory(:plain) == 0
}

// What a peer believes, from the lines that it has read.
type View { awaited: Set<Text> = Set(), running: Set<Text> = Set(), was_dropped: Bool = false }

fn View.read(edit self, edit state: State, peer: PeerId) {
  var tx = Tx.for_test()
  while not @was_dropped and state.has_output(peer) {
    for line in state.take_output(edit tx, peer).text.lines() {
      match line.words().list() {
        ["accepted", id, _] => @awaited.add(id)
        ["done" | "canceled", id, ..] => @awaited.swap_remove(id)
        ["run", id, ..] => @running.add(id)
        ["stop", id, _] => @running.swap_remove(id)
        ["bye", _] => self = View { was_dropped: true }
        else => {}
      }
    }
  }
}

type Peer = Int where 1 <= it <= 3
type Step = serve(Peer) | call(Peer) | cancel(Peer, Peer) | read(Peer) | drop_slowest

test "whoever is dropped, the workers that are left run just what the callers that are left await" (
  steps: List<Step>,
) {
  var state = State { broker: Broker(Quotas { backlog: 60 }) }, tx = Tx.for_test()
  var views = Map<PeerId, View>()
  for _ in 0..3 { views[state.join()] = View {} }
  for step in steps {
    match step {
      :serve(peer) => state.send(PeerId(peer), "serve frame 2")
      :call(peer) => state.send(PeerId(peer), "call frame - 9000")
      :cancel(peer, id) => state.send(PeerId(peer), "cancel {id}")
      :read(peer) => views[PeerId(peer)].read(edit state, PeerId(peer))
      :drop_slowest => state.drop_slowest(edit tx)
    }
  }

  // With a slot for every call, none is left in the queue.
  for peer, edit view in views { view.read(edit state, peer) }
  for _ in 0..state.open_calls() {
    spare = state.join()
    state.send(spare, "serve frame 1")
    views[spare] = View {}
  }

  var awaited = List<Text>(), running = List<Text>()
  for peer, edit view in views {
    view.read(edit state, peer)
    awaited += view.awaited.keys()
    running += view.running.keys()
  }

  expect running.sorted() == awaited.sorted()
}

test "an unsent `run` counts against its worker only once the call has ended" {
  var state = State { broker: Broker() }, tx = Tx.for_test()
  worker = state.join()
  artist = state.join()
  state.send(worker, "serve frame 1")
  state.send(artist, "call frame - 9000 {"x".repeat(4000)}")
  state.send(artist, "done 1")
  expect state.unsent_memory(:plain) < 4000 < state.unsent_memory(:run)

  match each("done 1", "failed 1", "hang up") {
    "hang up" => state.dismiss(edit tx, worker)
    answer => state.send(worker, answer)
  }

  expect state.unsent_memory(:run) == 0 and state.unsent_memory(:plain) > 4000
  expect state.take_output(edit tx, worker).text.starts_with("ok\nrun 1 9000 x")
}
