// Finding a deadlock among the broker's calls, and canceling a tree to end it.
part of broker

// The canceled tree, and the circle that it was caught in.
pub data Deadlock { tree: CallId, cost: Duration, circle: Circle }

// If there is a deadlock, this cancels one tree, at the worker where room is cheapest to make. More
// may have to go, so call this for as long as `may_be_deadlocked` is set.
pub fn Broker.break_deadlock(edit self, now: MonotonicTime) -> (Deadlock?, List<Delivery>) {
  claim @accounts_for(result.1, old self, [], none)
  claim @has_same_workers(old self)

  var turn = @start_turn(now)
  found = @cancel_deadlocked_tree(edit turn)
  @may_be_deadlocked = found is not none
  (found, @finish_turn(turn))
}

fn Broker.cancel_deadlocked_tree(edit self, edit turn: Turn) -> Deadlock? {
  // A tree is canceled only if it's deadlocked, and then all of it goes, and nothing else.
  claim match result {
    some(deadlock) => (old self).is_deadlocked(deadlock.tree)
      and @has_lost_only(old self, deadlock.tree)
      and every id: CallId {
        (old self).is_under(id, deadlock.tree)
          == ((old @forest).nodes.get(id)?.root == deadlock.tree)
      }
    none => identical(self, old self) and identical(turn, old turn)
  }

  claim @accounts_for(turn.deliveries, old self, (old turn).deliveries, none)

  deadlock = try @find_deadlock(turn.now)
  proof tree_is_subtree(self, deadlock.tree)
  @end_subtree(edit turn, deadlock.tree, :deadlocked(deadlock.tree, deadlock.circle), :deadlock)
  deadlock
}

fn Broker.find_deadlock(self, now: MonotonicTime) -> Deadlock? {
  claim if result is some(deadlock) { @is_deadlocked(deadlock.tree) }

  // Every deadlock has a call that is queued for a full service.
  wanted = @queues.keys().sorted().filter(service => @workers.is_full(service))
  map = @map_waits(wanted.map(service => Subject.slot(service)))
  is_stuck = map.graph.find_deadlock()
  victim = try @choose_victim(map, is_stuck, now)
  Deadlock { tree: victim.tree, cost: victim.cost, circle: @circle_from(victim, map, is_stuck) }
}

// Returns the shortest circle that leads from a call back to the slot that it holds.
fn Broker.circle_from(self, offender: Offender, map: WaitMap, is_stuck: [Bool]) -> Circle {
  chain = map.graph.find_chain(is_stuck, offender.call_node, offender.slot_node)
    else panic("all of a minimal deadlock waits for each of its services")
  chain.filter_map(node => if map.subjects[node] is :call(id) { @link(id) } else { none })
}
