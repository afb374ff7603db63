// What it would cost to make room at each of a deadlock's workers.
part of broker

// A call that holds one of a deadlock's slots, with the nodes of the call and of its service. A
// tree that is only queued behind the deadlock has none, since it has no slot to free.
data Offender { tree: CallId, cost: Duration, call_node: Size, slot_node: Size }

// What it would cost to make room at one worker, and the call whose tree would go first.
data Quote { price: Duration, first: Offender }

// Returns the call whose tree goes first at the worker with the lowest price, or none if nothing is
// stuck. In any tie, the younger tree goes.
fn Broker.choose_victim(self, map: WaitMap, is_stuck: [Bool], now: MonotonicTime) -> Offender? {
  proved require @is_mapped_by(map) and wait_graph.is_trap(map.graph.nodes, is_stuck)
  claim if result is some(victim) { @is_deadlocked(victim.tree) }

  var quotes = List<Quote>(), costs = Map<CallId, Duration>()
  for worker in stuck_workers(map, is_stuck) {
    invariant every each in quotes { @is_deadlocked(each.first.tree) }

    quotes.push(quote(@offenders_at(worker, map, is_stuck, edit costs, now), worker.slots))
  }

  (try quotes.min_by(each => (each.price, -Int(each.first.tree)))).first
}

// A worker of one of a deadlock's services, with the nodes of its room and of that service.
data StuckWorker { slots: Limit, room_node: Size, slot_node: Size }

spec fn StuckWorker.is_in(self, map: WaitMap) -> Bool {
  map.subjects.get(@slot_node) is some(:slot(_)) and map.targets_of(@slot_node).has(@room_node)
}

fn stuck_workers(map: WaitMap, is_stuck: [Bool]) -> List<StuckWorker> {
  claim every worker in result { worker.is_in(map) }

  var found = List<StuckWorker>()
  for slot_node, subject in map.subjects {
    if subject is not :slot(_) or not is_stuck[slot_node] { continue }
    for room_node in map.graph.targets(slot_node) {
      :room(_, slots) = map.subjects[room_node] else panic("a slot waits only for workers")
      found.push(StuckWorker { slots, room_node, slot_node })
    }
  }

  found
}

// `costs` keeps each tree's cost, since a large tree may hold slots at many workers.
fn Broker.offenders_at(
  self,
  worker: StuckWorker,
  map: WaitMap,
  is_stuck: [Bool],
  edit costs: Map<CallId, Duration>,
  now: MonotonicTime,
) -> List<Offender> {
  proved require @is_mapped_by(map) and wait_graph.is_trap(map.graph.nodes, is_stuck)
  proved require worker.is_in(map)
  claim every offender in result { @is_deadlocked(offender.tree) }

  var offenders = List<Offender>()
  for call_node in map.graph.targets(worker.room_node) {
    invariant every offender in offenders { @is_deadlocked(offender.tree) }

    if not is_stuck[call_node] { continue }
    id = map.call_at(call_node)
    proof holder_is_deadlocked(self, map, is_stuck, worker.slot_node, call_node, id)
    tree = @forest.at(id).root
    cost = costs.get_or_insert_by(tree, () => @cost(tree, now))
    offenders.push(Offender { tree, cost, call_node, slot_node: worker.slot_node })
  }

  offenders
}

// The cheapest trees go, until fewer of the worker's offenders are left than it has slots.
fn quote(offenders: [Offender], slots: Limit) -> Quote {
  claim offenders.has(result.first)

  var doomed = offenders.sorted_by(offender => (offender.cost, -Int(offender.tree)))
  first = doomed[0]
  doomed.truncate(offenders.size - slots + 1)
  doomed.dedup_by(offender => offender.tree)

  var price = 0s
  for offender in doomed { price += offender.cost }
  Quote { price, first }
}

// The slot time that canceling a tree would throw away.
fn Broker.cost(self, tree: CallId, now: MonotonicTime) -> Duration {
  var cost = @slot_time_spent.at(tree)
  for id in @forest.subtree(tree) {
    if @calls.at(id).stage is :running(_, since, _) { cost += now - since }
  }

  cost
}
