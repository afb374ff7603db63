fn State.send(edit self, peer: PeerId, line: Str) {
  var tx = Tx.for_test()
  @handle(edit tx, peer, protocol.parse(line) else panic("not a command: {line}"))
}

test "a peer's unsent lines leave with it" {
  var state = State { broker: Broker() }, tx = Tx.for_test()
  worker = state.join()
  artist = state.join()
  state.send(worker, "serve frame 1")
  state.send(artist, "call frame - 9000")
  state.leave(edit tx, worker)
  expect state.peer_count() == 1
  expect state.take_output(edit tx, artist).text == "accepted 1 9000\ncanceled 1 worker_lost\n"
  expect state.unsent_memory(:plain) == 0
}

// What a peer believes, from the lines that it has read.
type View { awaited: Set<Text> = Set(), running: Set<Text> = Set(), was_dropped: Bool = false }

fn View.read(edit self, edit state: State, peer: PeerId) {
  var tx = Tx.for_test()
  while not @was_dropped and state.has_output(peer) {
    for line in state.take_output(edit tx, peer).text.lines() {
      match line.words().list() {
        ["accepted", id, _] => @awaited.add(id)
        ["done" | "canceled", id, ..] => @awaited.swap_remove(id)
        ["run", id, ..] => @running.add(id)
        ["stop", id, _] => @running.swap_remove(id)
        ["bye", _] => self = View { was_dropped: true }
        else => {}
      }
    }
  }
}

type Peer = Int where 1 <= it <= 3
type Step = serve(Peer) | call(Peer) | cancel(Peer, Peer) | read(Peer) | drop_slowest

test "whoever is dropped, the workers that are left run just what the callers that are left await" (
  steps: List<Step>,
) {
  var state = State { broker: Broker(Quotas { backlog: 60 }) }, tx = Tx.for_test()
  var views = Map<PeerId, View>()
  for _ in 0..3 { views[state.join()] = View {} }
  for step in steps {
    match step {
      :serve(peer) => state.send(PeerId(peer), "serve frame 2")
      :call(peer) => state.send(PeerId(peer), "call frame - 9000")
      :cancel(peer, id) => state.send(PeerId(peer), "cancel {id}")
      :read(peer) => views[PeerId(peer)].read(edit state, PeerId(peer))
      :drop_slowest => state.drop_slowest(edit tx)
    }
  }

  // With a slot for every call, none is left in the queue.
  for peer, edit view in views { view.read(edit state, peer) }
  for _ in 0..state.open_calls() {
    spare = state.join()
    state.send(spare, "serve frame 1")
    views[spare] = View {}
  }

  var awaited = List<Text>(), running = List<Text>()
  for peer, edit view in views {
    view.read(edit state, peer)
    awaited += view.awaited.keys()
    running += view.running.keys()
  }

  expect running.sorted() == awaited.sorted()
}

test "an unsent `run` counts against its worker only once the call has ended" {
  var state = State { broker: Broker() }, tx = Tx.for_test()
  worker = state.join()
  artist = state.join()
  state.send(worker, "serve frame 1")
  state.send(artist, "call frame - 9000 {"x".repeat(4000)}")
  state.send(artist, "done 1")
  expect state.unsent_memory(:plain) < 4000 < state.unsent_memory(:run)

  match each("done 1", "failed 1", "hang up") {
    "hang up" => state.dismiss(edit tx, worker)
    answer => state.send(worker, answer)
  }

  expect state.unsent_memory(:run) == 0 and state.unsent_memory(:plain) > 4000
  expect state.take_output(edit tx, worker).text.starts_with("ok\nrun 1 9000 x")
}

// Each way but `read` ends all of a caller's calls, oldest first, so that each starts the next.
type Churn = cancel | kill | hang_up | expire | read
type Burst = Int where 1 <= it <= 20

// A worker that is running call 1, and the lines that it has read.
type Churned { state: State, worker: PeerId, last_id: Int = 1, heard: List<Text> = [] }

fn Churned.new(backlog: Size) -> Churned {
  var state = State { broker: Broker(Quotas { backlog }, OperatorKey("sesame")) }
  worker = state.join()
  state.send(worker, "serve frame 3")
  state.send(state.join(), "call frame - 2592000000")
  Churned { state, worker }
}

fn Churned.read(edit self, peer: PeerId) -> List<Text> {
  var tx = Tx.for_test(), text = ""
  expect not @state.is_dismissed(peer)
  while @state.has_output(peer) { text.add(@state.take_output(edit tx, peer).text) }
  text.lines().map(line => line.text())
}

fn Churned.step(edit self, churn: Churn, count: Burst) {
  if churn is :read { return @heard.append(@read(@worker)) }

  var tx = Tx.for_test()
  caller = @state.join()
  @state.send(caller, "operator sesame")
  for at in 1..=count {
    @state.send(caller, "call frame - {at * 1000} {"x".repeat(count * 10)}")
  }

  for _ in 0..count {
    _ = @read(caller)
    @last_id += 1
    if churn is :cancel | :kill { @state.send(caller, "{churn.name} {@last_id}") }
    if churn is :expire and tasks.sleep(1s) is :woke { @state.expire(edit tx) }
  }

  @state.leave(edit tx, caller)
}

test "however many calls end unread, their worker stays, and hears all or nothing of each" (
  steps: List<(Churn, Burst)>,
) {
  [tight, roomy] = [1000, 1 << 30].map(backlog => {
    var farm = Churned(backlog)
    for (churn, count) in steps + [(:read, 1)] { farm.step(churn, count) }
    farm.heard
  }) else panic("there are two")

  ids = Set.of(tight.map(line => line.words().get(1)?.text()))
  expect tight == roomy.filter(line => ids.has(line.words().get(1)?.text()))
  expect tight[..2] == ["ok", "run 1 2592000000"]
  expect roomy.count(line => line.starts_with("stop "))
    == steps.sum(((churn, count)) => match churn {
      :read => 0
      :hang_up => min(count, 2)
      else => count
    })

  if roomy.sum(line => line.size + 1) <= 1000 { expect tight == roomy }
}
