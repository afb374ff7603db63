// Plays random farms against the broker, and judges each event by the rules in NOTES.md. The
// referee sees only commands and messages, and shares no logic with the broker.
import addr
import random
import ./broker { Broker, Delivery }
import ./operators { OperatorKey }
import ./protocol {
  Activity, CallId, CallRow, Chain, Circle, Command, FirstSlots, Link, Message, PeerId, Question,
  Request, Service, ServiceRow, Slots, Verdict,
}

const services: List<Service> = ["frame", "texture", "geometry"]

data Seen {
  id: CallId,
  caller: PeerId,
  service: Service,
  ancestry: List<CallId>,  // From the root down to the call itself.
  deadline: MonotonicTime,
  body: Text,
  worker: PeerId? = none,
  started: MonotonicTime? = none,
}

fn Seen.is_child_of(self, id: CallId) -> Bool { @ancestry.get(@ancestry.size - 2) == id }

data Offer { service: Service, slots: Int }

type Referee {
  now: MonotonicTime,
  broker: Broker = Broker(key: OperatorKey("sesame")),
  operators: Set<PeerId> = Set(),
  offers: Map<PeerId, Offer> = Map(),
  open: List<Seen> = [],
  costs: Map<CallId, Duration> = Map(),
  deadlock_count: Int = 0,
  verdicts: List<Verdict> = [],
}

fn Referee.call(self, id: CallId) -> read Seen {
  @open.first_where(call => call.id == id) else panic("not open")
}

fn Referee.slots(self, service: Str) -> Int {
  @offers.values().sum(offer => if offer.service == service { offer.slots } else { 0 })
}

fn holders(calls: [Seen], service: Str, workers: [PeerId]) -> List<Seen> {
  calls.filter(call => call.service == service and call.worker is some(peer) and workers.has(peer))
}

// Lets every call finish that can, with more workers for all but the `fixed` services, and returns
// the calls that are left.
fn Referee.play_out(self, fixed: [Service]) -> List<Seen> {
  var left = copy @open
  while left.find_where(call => @can_finish(left, fixed, call)) is some(at) { _ = left.remove(at) }
  left
}

fn Referee.can_finish(self, left: [Seen], fixed: [Service], call: Seen) -> Bool {
  if call.worker is not none { return not left.any(other => other.is_child_of(call.id)) }
  @slots(call.service) == 0
    or not fixed.has(call.service)
    or @with_room(left).any(peer => @offers[peer].service == call.service)
}

// The workers that could take a call, if just these calls were open.
fn Referee.with_room(self, calls: [Seen]) -> List<PeerId> {
  @offers.keys().filter(peer => calls.count(call => call.worker == peer) < @offers[peer].slots)
}

// The timer may be late, so any event has to begin by ending what is overdue. Returns the messages
// that come after that.
fn Referee.judge_overdue(
  edit self,
  deliveries: [Delivery],
  gone: PeerId? = none,
) -> List<Delivery> {
  count = deliveries.count(sent => sent.message is :stop(_, :deadline) | :canceled(_, :deadline))
  overdue = @open.filter(call => call.deadline <= @now).map(call => call.id)
  @judge_endings(overdue, deliveries[..count], gone)
  deliveries[count..]
}

fn Referee.judge(edit self, tops: [CallId], deliveries: [Delivery], gone: PeerId? = none) {
  @judge_endings(tops, deliveries, gone)
  @judge_starts(deliveries)
}

// Checks that the messages end just the calls under `tops`.
fn Referee.judge_endings(edit self, tops: [CallId], deliveries: [Delivery], gone: PeerId?) {
  ended = @open.filter(call => call.ancestry.any(id => tops.has(id)))
  var due = List<(Text, CallId, PeerId)>(), told = List<(Text, CallId, PeerId)>()
  for call in ended {
    due.push(("end", call.id, call.caller))
    if call.worker is some(worker) { due.push(("free", call.id, worker)) }
  }

  for Delivery { to, message } in deliveries {
    match message {
      :done(id, _) | :failed(id, _) => {
        told.push(("end", id, to))
        told.push(("free", id, @call(id).worker else panic("it never ran")))
      }
      :canceled(id, _) | :deadlocked(id, _) => told.push(("end", id, to))
      :stop(id, _) => told.push(("free", id, to))
      :ok | :accepted(..) | :answer(_) | :refused(_) | :run(..) => {}
    }
  }

  expect told.sorted() == due.filter(((_, _, peer)) => peer != gone).sorted()
  @open.retain(call => not ended.has(call))
}

// Checks that calls start only as they should, and that none is left beside a free slot.
fn Referee.judge_starts(edit self, deliveries: [Delivery]) {
  for Delivery { to, message } in deliveries {
    if message is :run(id, time_left, _) { @judge_start(to, id, time_left) }
  }

  for peer in @with_room(@open) {
    expect not @open.any(call => call.worker is none and call.service == @offers[peer].service)
  }
}

fn Referee.judge_start(edit self, worker: PeerId, id: CallId, time_left: Duration) {
  call = copy @call(id)
  expect call.worker is none and call.service == @offers[worker].service
  expect @open.count(other => other.worker == worker) < @offers[worker].slots
  expect time_left > 0s and @now + time_left == call.deadline
  for ancestor in call.ancestry { expect @now + time_left <= @call(ancestor).deadline }

  queued = @open.filter(other => other.service == call.service and other.worker is none)
  expect queued.min_by(other => (other.ancestry[0], other.id))?.id == id
  for edit other in @open {
    if other.id == id { other = Seen { ..other, worker, started: @now } }
  }
}

fn Referee.is_running(self, peer: PeerId, id: CallId) -> Bool {
  @open.any(call => call.id == id and call.worker == peer)
}

fn Referee.send(edit self, peer: PeerId, command: Command) {
  deliveries = @judge_overdue(@broker.handle(@now, peer, command))
  is_allowed = match command {
    :serve(..) => not @offers.has(peer)
    :slots(_) => @offers.has(peer)
    :call(request) => if request.parent is some(id) { @is_running(peer, id) } else { true }
    :done(id, _) => @is_running(peer, id) and not @open.any(call => call.is_child_of(id))
    :failed(id, _) => @is_running(peer, id)
    :cancel(id) => @open.any(call => call.id == id and call.caller == peer)
    :operator(key) => key == "sesame"
    :kill(id) => @operators.has(peer) and @open.any(call => call.id == id)
    :ask(_) => panic("`ask` judges questions")
  }

  replies = deliveries.filter(delivery => delivery.message is :ok | :accepted(..) | :refused(_))
  expect replies == deliveries[..1] and replies[0].to == peer
  expect (replies[0].message is not :refused(_)) == is_allowed

  var tops = List<CallId>()
  if is_allowed {
    match command {
      :serve(service, slots) => @offers[peer] = Offer { service, slots }
      :slots(slots) => @offers[peer].slots = slots
      :call(request) => @note_call(peer, request, replies[0].message)
      :done(id, _) | :failed(id, _) | :cancel(id) | :kill(id) => tops.push(id)
      :operator(_) => @operators.add(peer)
      :ask(_) => {}
    }
  }

  @judge(tops, deliveries)
}

// The reply comes last, and all that comes before it is the late timer's work.
fn Referee.ask(edit self, peer: PeerId, question: Question) {
  deliveries = @judge_overdue(@broker.handle(@now, peer, :ask(question)))
  starts = deliveries.filter(delivery => delivery.message is :run(..))
  @judge_starts(starts)
  expect deliveries == starts + [Delivery { to: peer, message: @reply_to(peer, question) }]
  if deliveries.last()?.message is some(:answer(:why(verdict))) { @verdicts.push(verdict) }
}

fn Referee.reply_to(self, peer: PeerId, question: Question) -> Message {
  is_operator = @operators.has(peer)
  if not is_operator and question is not :why(_) { return :refused(:denied) }
  match question {
    :services(after) =>
      :answer(:services(@service_rows().filter(row => row.name > (after else ""))))
    :calls(parent, after) => {
      if parent is some(id) and not @open.any(call => call.id == id) { return :refused(:not_open) }
      listed = @open.filter(
        call => call.ancestry.get(call.ancestry.size - 2) == parent
          and call.id > (after else CallId(0))
      )
      :answer(:calls(listed.map(call => @call_row(call))))
    }
    :why(id) => {
      may_ask = @open.any(call => call.id == id and (is_operator or call.caller == peer))
      if may_ask { :answer(:why(@verdict(@call(id)))) } else { :refused(:not_open) }
    }
  }
}

fn Referee.is_parked(self, call: Seen) -> Bool { call.worker is none and @slots(call.service) == 0 }

fn Referee.verdict(self, call: Seen) -> Verdict {
  deadlocked = @play_out(services)
  if deadlocked.has(call) { return :deadlocked }

  var left = copy @open
  while left.find_where(other => not @is_parked(other) and @can_finish(left, services, other))
      is some(at) {
    _ = left.remove(at)
  }

  if left.has(call) {
    blocked = left.filter(other => not deadlocked.has(other))
    ends = blocked.filter(other => @is_parked(other))
    :blocked(best_path(call, blocked, @with_room(deadlocked), ends))
  } else {
    moving = @open.filter(other => not left.has(other))
    ends = moving.filter(other => @activity(other) is :working)
    :moving(best_path(call, moving, @with_room(left), ends))
  }
}

// Tries every path of one call, then every path of two, and so on.
fn best_path(from: Seen, calls: [Seen], workers: [PeerId], ends: [Seen]) -> Chain {
  var paths: List<List<Seen>> = [[from]]
  while not paths.any(path => ends.has(path[path.size - 1])) {
    paths = paths.flat_map(path => {
      last = path[path.size - 1]
      awaited = if last.worker is none {
        holders(calls, last.service, workers)
      } else {
        calls.filter(call => call.is_child_of(last.id))
      }

      awaited.filter(call => not path.has(call)).map(call => path + [call])
    })

    expect not paths.is_empty()
  }

  paths.retain(path => ends.has(path[path.size - 1]))
  best = paths.min_by(path => path.map(call => call.id)) else panic("one has ended")
  best.map(call => Link { id: call.id, service: call.service, is_queued: call.worker is none })
}

fn Referee.call_row(self, call: Seen) -> CallRow {
  CallRow {
    id: call.id,
    service: call.service,
    activity: @activity(call),
    address: call.worker.map(worker => "10.0.0.{worker}"),
    held: @now - (call.started else @now),
    time_left: call.deadline - @now,
    label: "é".repeat(min(call.body.size / 2, 40)),
  }
}

fn Referee.activity(self, call: Seen) -> Activity {
  if call.worker is none { return :queued }
  if @open.any(other => other.is_child_of(call.id)) { :waiting } else { :working }
}

fn Referee.service_rows(self) -> List<ServiceRow> {
  rows = services.sorted().map(name => {
    activities = @open.filter(call => call.service == name).map(call => @activity(call))
    ServiceRow {
      name,
      workers: @offers.values().count(offer => offer.service == name),
      slots: @slots(name),
      working: activities.count(activity => activity is :working),
      waiting: activities.count(activity => activity is :waiting),
      queued: activities.count(activity => activity is :queued),
    }
  })

  rows.filter(row => row.workers > 0 or @open.any(call => call.service == row.name))
}

fn Referee.note_call(edit self, caller: PeerId, request: Request, reply: Message) {
  :accepted(id, time_left) = reply else panic("a call has to be given an id")
  var ancestry = List<CallId>(), deadline = @now + request.timeout
  if request.parent is some(parent) {
    ancestry = copy @call(parent).ancestry
    deadline = min(deadline, @call(parent).deadline)
  }

  expect @now + time_left == deadline and not @costs.has(id)
  ancestry.push(id)
  @costs[id] = 0s
  @open.push(Seen { id, caller, service: request.service, ancestry, deadline, body: request.body })
}

fn Referee.leave(edit self, peer: PeerId) {
  deliveries = @judge_overdue(@broker.leave(@now, peer), gone: peer)
  @offers.swap_remove(peer)
  @operators.swap_remove(peer)
  tops = @open.filter(call => call.caller == peer or call.worker == peer).map(call => call.id)
  @judge(tops, deliveries, gone: peer)
  @join(peer)
}

fn Referee.join(edit self, peer: PeerId) { @broker.join(peer, addr.parse("10.0.0.{peer}")) }

fn Referee.wait(edit self, duration: Duration, is_timer_late: Bool) {
  @now += duration
  for call in @open {
    if call.worker is not none { @costs[call.ancestry[0]] += duration }
  }

  if not is_timer_late { @judge([], @judge_overdue(@broker.expire(@now))) }
}

fn Referee.break_deadlocks(edit self) {
  while @broker.may_be_deadlocked {
    (found, sent) = @broker.break_deadlock(@now)
    deliveries = @judge_overdue(sent)
    var tops = List<CallId>()
    if found is some(deadlock) {
      expect deliveries.has(Delivery {
        to: @call(deadlock.tree).caller,
        message: :deadlocked(deadlock.tree, deadlock.circle),
      })

      @judge_circle(deadlock.tree, deadlock.circle)
      expect @fair_victims().has(deadlock.tree) and deadlock.cost == @costs[deadlock.tree]
      tops.push(deadlock.tree)
      @deadlock_count += 1
    }

    @judge(tops, deliveries)
  }

  expect @play_out(services) == []
}

fn Referee.judge_circle(self, tree: CallId, circle: Circle) {
  stuck = @play_out(services)
  expect @call(circle[0].id).ancestry[0] == tree
  expect Set.of(circle.map(link => link.id)).size == circle.size
  for at, link in circle {
    call = @call(link.id)
    next = @call(circle[(at + 1) % circle.size].id)
    expect stuck.has(call)
      and link.service == call.service
      and link.is_queued == (call.worker is none)
    expect if link.is_queued {
      holders(@open, call.service, @with_room([])).has(next)
    } else {
      next.is_child_of(call.id)
    }
  }
}

// Tries every set of services. Of each that is deadlocked by itself, and has no part that is, this
// returns the first tree to go at the worker with the lowest price.
fn Referee.fair_victims(self) -> List<CallId> {
  sets = List.filled_by(
    1 << services.size,
    bits => services.filter(
      service => ((bits >> (services.find(service) else panic("it's listed"))) & 1) == 1
    ),
  )
  deadlocked = sets.filter(set => not @play_out(set).is_empty())
  minimal = deadlocked.filter(
    set => not deadlocked.any(
      part => part.size < set.size and part.all(service => set.has(service))
    )
  )
  minimal.map(set => {
    stuck = @play_out(set)
    workers = @with_room([]).filter(peer => set.has(@offers[peer].service))
    bills = workers.map(peer => @trees_to_make_room(peer, stuck))
    lowest = bills.min_by(trees => (trees.sum(tree => @costs[tree].micros()), -Int(trees[0])))
      else panic("a deadlock has workers")
    lowest[0]
  })
}

// Takes away the worker's cheapest stuck tree until it has room, and returns those trees in order.
fn Referee.trees_to_make_room(self, peer: PeerId, stuck: [Seen]) -> List<CallId> {
  var left = stuck.filter(call => call.worker == peer).map(call => call.ancestry[0])
  var taken = List<CallId>()
  while left.size >= @offers[peer].slots {
    cheapest = copy left.min_by(tree => (@costs[tree], -Int(tree))) else panic("it has slots")
    left.retain(tree => tree != cheapest)
    taken.push(cheapest)
  }

  taken
}

fn Referee.take_random_step(edit self, edit rng: random.Rng) {
  anyone = PeerId(rng.below(6))
  service = copy services[rng.below(services.size)]
  timeout =
    Duration.from_ms(if rng.below(8) == 0 { 1 + rng.below(20) } else { 100 + rng.below(100) })
  root = Request { service, parent: none, timeout, body: "é".repeat(rng.below(50)) }
  call = copy rng.choice(@open) else return @send(anyone, :call(root))

  // Most commands come from the peer that has the right to send them.
  worker = if rng.below(10) == 0 { anyone } else { call.worker else anyone }
  match rng.below(47) {
    0..=4 => @send(anyone, :serve(service, FirstSlots(1 + rng.below(2))))
    5..=9 => @send(anyone, :call(root))
    10..=25 => @send(worker, :call(Request { ..root, parent: call.id }))
    26..=31 => @send(worker, :done(call.id, ""))
    32 => @send(worker, :failed(call.id, ""))
    33 => @send(if rng.below(4) == 0 { anyone } else { call.caller }, :cancel(call.id))
    34 => @leave(anyone)
    35..=36 => @send(anyone, :operator(if rng.below(4) == 0 { "barley" } else { "sesame" }))
    37 => @send(anyone, :kill(call.id))
    38..=41 => @send(worker, :slots(Slots(rng.below(4))))
    else => @wait(Duration.from_ms(rng.below(10)), is_timer_late: rng.below(2) == 0)
  }
}

fn Referee.ask_random_question(edit self, edit rng: random.Rng) {
  call = copy rng.choice(@open)
  asker = if rng.below(2) == 0 and call is some(own) { own.caller } else { PeerId(rng.below(6)) }
  after = if rng.below(2) == 0 { none } else { rng.choice(@open)?.id }
  @ask(asker, match rng.below(8) {
    0 => :services(if rng.below(2) == 0 { none } else { copy rng.choice(services) })
    1 => :calls(none, after)
    2 => :calls(CallId(rng.below(50)), after)
    3 => :calls(call?.id, after)
    else => :why(call?.id else CallId(1))
  })
}

fn play(seed: u32) -> Referee {
  var referee = Referee { now: Clock.monotonic() }, rng = random.new(seed)
  for peer in 0..6 { referee.join(PeerId(peer)) }

  // Several commands may come before the next search, as in the server, so deadlocks can pile up.
  commands_per_search = 1 + rng.below(4).pow(3)
  for _ in 0..200 {
    referee.take_random_step(edit rng)
    if rng.below(2) == 0 { referee.ask_random_question(edit rng) }
    if rng.below(commands_per_search) == 0 { referee.break_deadlocks() }
  }

  for peer in 0..6 { referee.leave(PeerId(peer)) }
  expect referee.open == [] and referee.broker.next_deadline() is none
  referee
}

test "a random farm keeps every rule" (seed: u32) { _ = play(seed) }

test "random farms deadlock often enough to test that" {
  expect List.filled_by(50, seed => play(u32(seed)).deadlock_count).sum() >= 100
}

test "random farms give each verdict often enough to test it" {
  verdicts = List.filled_by(50, seed => play(u32(seed)).verdicts).flat_map(each => copy each)
  expect verdicts.count(verdict => verdict is :moving(path) and path.size > 2) >= 25
  expect verdicts.count(verdict => verdict is :blocked(path) and path.size > 2) >= 25
  expect verdicts.count(verdict => verdict is :deadlocked) >= 25
}

// Fills up to five workers with frames of different ages, some of them children of others. Then
// every frame calls for a preview, and every worker chooses a new number of slots.
fn lowered_farm(edit rng: random.Rng) -> Referee {
  var referee = Referee { now: Clock.monotonic() }
  frame = Request { service: "frame", parent: none, timeout: 1h, body: "" }
  workers = List.filled_by(1 + rng.below(5), at => PeerId(at))
  for peer in workers {
    referee.send(peer, :serve("frame", FirstSlots(1 + rng.below(6))))
  }

  for _ in 0..referee.slots("frame") {
    if rng.below(4) == 0 and copy rng.choice(referee.open) is some(parent) {
      referee.send(parent.worker else panic("it had a slot"), :call(Request {
        ..frame,
        parent: parent.id,
      }))
    } else {
      referee.send(PeerId(5), :call(frame))
    }

    referee.wait(Duration.from_ms(rng.below(3)), is_timer_late: false)
  }

  for call in copy referee.open {
    referee.send(call.worker else panic("it had a slot"), :call(Request {
      ..frame,
      parent: call.id,
    }))
  }

  for peer in workers {
    referee.send(peer, :slots(Slots(rng.below(referee.offers[peer].slots + 1))))
  }

  referee
}

test "however workers lower their slots, a deadlock costs only what room at one of them takes" (
  seed: u32,
) {
  var rng = random.new(seed)
  var referee = lowered_farm(edit rng)
  referee.wait(1ms, is_timer_late: false)
  before = copy referee
  referee.break_deadlocks()

  lost = before.open.filter(call => call.ancestry.size == 1 and not referee.open.has(call))
  waste = lost.sum(call => before.costs[call.id].ms())
  for peer in before.with_room([]) {
    expect waste
      <= before.trees_to_make_room(peer, before.open).sum(tree => before.costs[tree].ms())
  }
}
