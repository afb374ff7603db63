// Finding a deadlock among the broker's calls, and choosing the tree that ends it.
part of broker

// The canceled tree, and the circle that it was caught in.
pub data Deadlock { tree: CallId, cost: Duration, circle: Circle }

// If there is a deadlock, this cancels one tree, at the worker where room is cheapest to make. More
// may have to go, so call this for as long as `may_be_deadlocked` is set.
pub fn Broker.break_deadlock(edit self, now: MonotonicTime) -> (Deadlock?, List<Delivery>) {
  claim @accounts_for(result.1, old self, [], none)
  claim @has_same_workers(old self)

  var turn = @start_turn(now)
  found = @cancel_deadlocked_tree(edit turn)
  @may_be_deadlocked = found is not none
  (found, @finish_turn(turn))
}

fn Broker.cancel_deadlocked_tree(edit self, edit turn: Turn) -> Deadlock? {
  // A tree is canceled only if it's deadlocked, and then all of it goes, and nothing else.
  claim match result {
    some(deadlock) => (old self).is_deadlocked(deadlock.tree)
      and @has_lost_only(old self, deadlock.tree)
      and every id: CallId {
        (old self).is_under(id, deadlock.tree)
          == ((old @forest).nodes.get(id)?.root == deadlock.tree)
      }
    none => identical(self, old self) and identical(turn, old turn)
  }

  claim @accounts_for(turn.deliveries, old self, (old turn).deliveries, none)

  deadlock = try @find_deadlock(turn.now)
  proof tree_is_subtree(self, deadlock.tree)
  @end_subtree(edit turn, deadlock.tree, :deadlocked(deadlock.tree, deadlock.circle), :deadlock)
  deadlock
}

// A call that holds one of a deadlock's slots, with the nodes of the call and of its service.
data Offender { tree: CallId, cost: Duration, call_node: Size, slot_node: Size }

// What it would cost to make room at one worker, and the call whose tree would go first.
data Quote { price: Duration, first: Offender }

// The cheapest trees go, until fewer of the worker's offenders are left than it has slots.
fn quote(offenders: [Offender], slots: Limit) -> Quote {
  claim offenders.has(result.first)

  var doomed = offenders.sorted_by(offender => (offender.cost, -Int(offender.tree)))
  first = doomed[0]
  doomed.truncate(offenders.size - slots + 1)
  doomed.dedup_by(offender => offender.tree)

  var price = 0s
  for offender in doomed { price += offender.cost }
  Quote { price, first }
}

fn Broker.find_deadlock(self, now: MonotonicTime) -> Deadlock? {
  claim if result is some(deadlock) { @is_deadlocked(deadlock.tree) }

  // Every deadlock has a call that is queued for a full service.
  wanted = @queues.keys().sorted().filter(service => @workers.is_full(service))
  map = @map_waits(wanted.map(service => Subject.slot(service)))
  waits = map.graph
  subjects = map.subjects
  is_stuck = waits.find_deadlock()

  // A tree that is only queued behind the deadlock isn't an offender, since it has no slot to free.
  var quotes = List<Quote>(), costs = Map<CallId, Duration>()
  for slot_node, subject in subjects {
    invariant every each in quotes { @is_deadlocked(each.first.tree) }

    if subject is not :slot(_) or not is_stuck[slot_node] { continue }
    for room in waits.targets(slot_node) {
      invariant every each in quotes { @is_deadlocked(each.first.tree) }

      :room(_, slots) = subjects[room] else panic("a slot waits only for workers")
      var offenders = List<Offender>()
      for call_node in waits.targets(room) {
        invariant every offender in offenders { @is_deadlocked(offender.tree) }

        if not is_stuck[call_node] { continue }
        id = map.call_at(call_node)
        proof holder_is_deadlocked(self, map, is_stuck, slot_node, call_node, id)
        tree = @forest.at(id).root
        cost = costs.get_or_insert_by(tree, () => @cost(tree, now))
        offenders.push(Offender { tree, cost, call_node, slot_node })
      }

      quotes.push(quote(offenders, slots))
    }
  }

  victim = (try quotes.min_by(each => (each.price, -Int(each.first.tree)))).first
  chain = waits.find_chain(is_stuck, victim.call_node, victim.slot_node)
    else panic("all of a minimal deadlock waits for each of its services")
  circle = chain.filter_map(node => if subjects[node] is :call(id) { @link(id) } else { none })
  Deadlock { tree: victim.tree, cost: victim.cost, circle }
}

// The slot time that canceling a tree would throw away.
fn Broker.cost(self, tree: CallId, now: MonotonicTime) -> Duration {
  var cost = @slot_time_spent.at(tree)
  for id in @forest.subtree(tree) {
    if @calls.at(id).stage is :running(_, since, _) { cost += now - since }
  }

  cost
}
