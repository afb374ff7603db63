// Finding a deadlock among the broker's calls, and choosing the tree that ends it.
part of broker

// The canceled tree, and the circle that it was caught in.
pub data Deadlock { tree: CallId, cost: Duration, circle: Circle }

// If there is a deadlock, this cancels one tree, at the worker where room is cheapest to make. More
// may have to go, so call this for as long as `may_be_deadlocked` is set.
pub fn Broker.break_deadlock(edit self, now: MonotonicTime) -> (Deadlock?, List<Delivery>) {
  claim @accounts_for(result.1, old self, [], none)
  claim @has_same_workers(old self)

  var turn = @start_turn(now)
  found = @cancel_deadlocked_tree(edit turn)
  @may_be_deadlocked = found is not none
  (found, @finish_turn(turn))
}

fn Broker.cancel_deadlocked_tree(edit self, edit turn: Turn) -> Deadlock? {
  // A tree is canceled only if it's deadlocked, and then all of it goes, and nothing else.
  claim match result {
    some(deadlock) => (old self).is_deadlocked(deadlock.tree)
      and @has_lost_only(old self, deadlock.tree)
      and every id: CallId {
        (old self).is_under(id, deadlock.tree)
          == ((old @forest).nodes.get(id)?.root == deadlock.tree)
      }
    none => identical(self, old self) and identical(turn, old turn)
  }

  claim @accounts_for(turn.deliveries, old self, (old turn).deliveries, none)

  deadlock = try @find_deadlock(turn.now)
  proof tree_is_subtree(self, deadlock.tree)
  @end_subtree(edit turn, deadlock.tree, :deadlocked(deadlock.tree, deadlock.circle), :deadlock)
  deadlock
}

// A running call waits for its children, and a queued one for a slot, which any of the service's
// workers may have room for. A service with no slots is in no circle, so its calls are left to
// their deadlines.
fn Broker.waits_for(self, subject: Subject, map: WaitMap) -> List<Subject> {
  proved require every service: Service {
    if map.nodes.has(:slot(service)) { @workers.has_no_free_slot(service) }
  }

  claim every target in result { @is_waiting(subject, target) }
  claim every target: Subject {
    if target is not :slot(_) and @is_waiting(subject, target) { result.has(target) }
  }

  claim every service: Service {
    if @is_waiting(subject, :slot(service)) and map.nodes.has(:slot(service)) {
      result.has(:slot(service))
    }
  }

  claim if subject is :room(peer, _) { result == @calls_of(peer).map(id => Subject.call(id)) }

  match subject {
    :slot(service) => @workers.lenders_of(service).map(peer => :room(peer, @workers.at(peer).slots))
    :room(peer, _) => @workers.at(peer).running.map(id => :call(id))
    :call(id) => {
      call = @calls.at(id)
      match call.stage {
        :running(..) => @forest.at(id).children.map(child => :call(child))
        :queued(_) => if map.nodes.has(:slot(call.service)) { [:slot(call.service)] } else { [] }
      }
    }
  }
}

// Returns the map of all that the queued calls are waiting for.
fn Broker.map_waits(self) -> WaitMap {
  claim @is_mapped_by(result)

  var map = WaitMap()
  for service in @queues.keys().sorted() {
    invariant @is_sound(map) and @counts_calls_once(map, 0)

    if @workers.is_full(service) { _ = map.add(:slot(service)) }
  }

  // Every service that a call can wait for is there by now, so what is new is a call.
  var at = 0
  while at < map.subjects.size {
    invariant every done in 0..at { @has_all_waits(map, map.subjects[done]) }

    @add_waits(edit map, at)
    at += 1
  }

  map
}

fn Broker.add_waits(self, edit map: WaitMap, at: Size) {
  require at < map.subjects.size
  proved require @is_sound(map) and @counts_calls_once(map, at)
  claim @counts_calls_once(map, at + 1)
  claim @is_sound(map) and map.extends(old map) and @has_all_waits(map, (old map).subjects[at])
  claim every service: Service {
    if @is_waiting((old map).subjects[at], :slot(service)) and (old map).nodes.has(:slot(service)) {
      map.has_wait((old map).subjects[at], :slot(service))
    }
  }

  targets = @waits_for(map.subjects[at], map)
  for index, target in targets {
    invariant every added in targets[..index] { map.has_wait((old map).subjects[at], added) }
    invariant every node: Int {
      node == at or map.targets_of(node) == (old map).targets_of(node)
    }

    invariant map.targets_of(at).size == index
    invariant every i in 0..index { map.subjects.get(map.targets_of(at)[i]) == targets[i] }

    map.add_wait(at, target)
  }
}

// A call that holds one of a deadlock's slots, with the nodes of the call and of its service.
data Offender { tree: CallId, cost: Duration, call_node: Size, slot_node: Size }

// What it would cost to make room at one worker, and the call whose tree would go first.
data Quote { price: Duration, first: Offender }

// The cheapest trees go, until fewer of the worker's offenders are left than it has slots.
fn quote(offenders: [Offender], slots: Limit) -> Quote {
  claim offenders.has(result.first)

  var doomed = offenders.sorted_by(offender => (offender.cost, -Int(offender.tree)))
  first = doomed[0]
  doomed.truncate(offenders.size - slots + 1)
  doomed.dedup_by(offender => offender.tree)

  var price = 0s
  for offender in doomed { price += offender.cost }
  Quote { price, first }
}

fn Broker.find_deadlock(self, now: MonotonicTime) -> Deadlock? {
  claim if result is some(deadlock) { @is_deadlocked(deadlock.tree) }

  map = @map_waits()
  waits = map.graph
  subjects = map.subjects
  is_stuck = waits.find_deadlock()

  // A tree that is only queued behind the deadlock isn't an offender, since it has no slot to free.
  var quotes = List<Quote>(), costs = Map<CallId, Duration>()
  for slot_node, subject in subjects {
    invariant every each in quotes { @is_deadlocked(each.first.tree) }

    if subject is not :slot(_) or not is_stuck[slot_node] { continue }
    for room in waits.targets(slot_node) {
      invariant every each in quotes { @is_deadlocked(each.first.tree) }

      :room(_, slots) = subjects[room] else panic("a slot waits only for workers")
      var offenders = List<Offender>()
      for call_node in waits.targets(room) {
        invariant every offender in offenders { @is_deadlocked(offender.tree) }

        if not is_stuck[call_node] { continue }
        id = map.call_at(call_node)
        proof holder_is_deadlocked(self, map, is_stuck, slot_node, call_node, id)
        tree = @forest.at(id).root
        cost = costs.get_or_insert_by(tree, () => @cost(tree, now))
        offenders.push(Offender { tree, cost, call_node, slot_node })
      }

      quotes.push(quote(offenders, slots))
    }
  }

  victim = (try quotes.min_by(each => (each.price, -Int(each.first.tree)))).first
  chain = waits.find_chain(is_stuck, victim.call_node, victim.slot_node)
    else panic("all of a minimal deadlock waits for each of its services")
  circle = chain.filter_map(node => if subjects[node] is :call(id) { @link(id) } else { none })
  Deadlock { tree: victim.tree, cost: victim.cost, circle }
}

fn Broker.link(self, id: CallId) -> Link {
  call = @calls.at(id)
  Link { id, service: call.service, is_queued: call.stage is :queued(_) }
}

// The slot time that canceling a tree would throw away.
fn Broker.cost(self, tree: CallId, now: MonotonicTime) -> Duration {
  var cost = @slot_time_spent.at(tree)
  for id in @forest.subtree(tree) {
    if @calls.at(id).stage is :running(_, since, _) { cost += now - since }
  }

  cost
}
