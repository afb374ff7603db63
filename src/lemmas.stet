// The lemmas that the broker's proofs use.
part of broker

// This carries `accounts_for` from each step of an event to the next.
proof fn accounts_add_up(
  first: Broker,
  first_sent: [Delivery],
  second: Broker,
  second_sent: [Delivery],
  third: Broker,
  third_sent: [Delivery],
  gone: PeerId?,
) {
  about second.accounts_for(second_sent, first, first_sent, gone),
    third.accounts_for(third_sent, second, second_sent, none)

  require second.accounts_for(second_sent, first, first_sent, gone)
  require third.accounts_for(third_sent, second, second_sent, none)

  claim third.accounts_for(third_sent, first, first_sent, gone)
}

// `ok`, `refused` and `stop` are no part of the accounts.
proof fn is_neutral(broker: Broker, sent: [Delivery], delivery: Delivery) {
  require delivery.message is :ok | :refused(_) | :stop(..)
  claim broker.accounts_for(sent + [delivery], broker, sent, none)
}

// A call may go if its caller is told how it ended.
proof fn ending_is_accounted_for(
  before: Broker,
  sent: [Delivery],
  after: Broker,
  id: CallId,
  notice: Delivery,
) {
  require before.is_caller(notice.to, id) and ended_by(notice.message) == id
  require not after.calls.has(id) and after.forest.last_id == before.forest.last_id
  require every other: CallId {
    other == id or identical(after.calls.get(other), before.calls.get(other))
  }

  claim after.accounts_for(sent + [notice], before, sent, none)
}

// It doesn't matter what a peer that's gone would have been sent.
proof fn gone_is_neutral(broker: Broker, sent: [Delivery], gone: PeerId, before: Broker) {
  require broker.accounts_for(sent, before, [], none)
  claim broker.accounts_for(sent.filter(delivery => delivery.to != gone), before, [], gone)
}

// Whether each marked node is parked, or is held by the marked ones.
spec fn Broker.is_trapped(self, map: WaitMap, crew: Crew, trap: [Bool]) -> Bool {
  trap.size == map.subjects.size and every at in 0..trap.size {
    if trap[at] {
      @is_parked(map.subjects[at], crew) or wait_graph.is_held(map.graph.nodes[at], trap)
    }
  }
}

// The calls of a trap in the graph never finish.
proof fn never_finishes(
  broker: Broker,
  map: WaitMap,
  crew: Crew,
  trap: [Bool],
  id: CallId,
  steps: Int,
) {
  require broker.is_mapped_by(map) and broker.is_trapped(map, crew, trap)
  require is_marked(map, trap, :call(id))
  claim not broker.can_finish(id, crew, steps)
  decreases steps

  at = map.nodes[:call(id)]
  node = map.graph.nodes[at]
  if node.targets.first_where(target => trap.get(target) == true) is some(next) {
    subject = map.subjects[next]
    prove broker.is_waiting(:call(id), subject)
    if steps > 0 {
      match subject {
        :call(child) => never_finishes(broker, map, crew, trap, child, steps - 1)
        :room(..) => {}
        :slot(service) => {
          prove every peer: PeerId {
            if broker.workers.lends(peer, service) and broker.slots_of(peer) is some(slots) {
              broker.calls_of(peer).count(holder => not broker.can_finish(holder, crew, steps - 1))
                >= slots
            }
          } by {
            spec room = Subject.room(peer, broker.workers.at(peer).slots)
            prove map.has_wait(subject, room) and is_marked(map, trap, room)
            prove every holder: CallId {
              if is_marked(map, trap, :call(holder)) {
                not broker.can_finish(holder, crew, steps - 1)
              }
            } by {
              never_finishes(broker, map, crew, trap, holder, steps - 1)
            }

            counts_no_more(
              map.targets_of(map.nodes[room]),
              broker.calls_of(peer),
              target => trap.get(target) == true,
              holder => not broker.can_finish(holder, crew, steps - 1),
            )
          }
        }
      }
    }
  }
}

// This carries a count between a worker's calls and their nodes.
proof fn counts_no_more<A: Exact, B: Exact>(xs: [A], ys: [B], f: fn(A) -> Bool, g: fn(B) -> Bool) {
  require xs.size == ys.size and every i in 0..xs.size {
    if f(xs[i]) { g(ys[i]) }
  }

  claim xs.count(f) <= ys.count(g)

  if xs.size > 0 { counts_no_more(xs[..xs.size - 1], ys[..ys.size - 1], f, g) }
}

// A call that has a turn in the graph's schedule finishes by then.
proof fn finishes_in_turn(
  broker: Broker,
  map: WaitMap,
  crew: Crew,
  is_parked: [Bool],
  stuck: [Bool],
  turns: [Int],
  id: CallId,
  steps: Int,
) {
  require broker.is_mapped_by(map)
  require every at in 0..map.subjects.size {
    is_parked.get(at) == broker.is_parked(map.subjects[at], crew)
  }

  require wait_graph.is_schedule(map.graph.nodes, is_parked, stuck, turns)
  require map.nodes.get(:call(id)) is some(at) and wait_graph.is_done_by(stuck, turns, at, steps)
  claim broker.can_finish(id, crew, steps)
  decreases steps

  at = map.nodes[:call(id)]
  prove map.subjects[at] == Subject.call(id) and 0 <= turns[at] < steps
  if broker.is_running(id) {
    prove every child: CallId {
      if broker.forest.nodes.get(child)?.parent == id { broker.can_finish(child, crew, steps - 1) }
    } by {
      prove map.has_wait(:call(id), :call(child))
      finishes_in_turn(broker, map, crew, is_parked, stuck, turns, child, steps - 1)
    }
  } else if broker.calls.get(id) is some(call) and broker.workers.has_no_free_slot(call.service) {
    prove map.has_wait(:call(id), :slot(call.service))
    slot = map.nodes[:slot(call.service)]
    prove wait_graph.is_done_by(stuck, turns, slot, turns[at])
    first = map.graph.nodes[slot].targets.first_where(
      target => wait_graph.is_done_by(stuck, turns, target, turns[slot])
    )
    if first is some(next) {
      prove broker.is_waiting(:slot(call.service), map.subjects[next])
      if map.subjects[next] is :room(peer, slots) {
        turn = turns[next]
        prove map.graph.nodes[next].needs == wait_graph.Needs.fewer_left_than(slots)
        prove map.targets_of(next)
            .count(target => not wait_graph.is_done_by(stuck, turns, target, turn))
          < slots
        prove every holder: CallId {
          if map.nodes.get(:call(holder)) is some(node)
              and wait_graph.is_done_by(stuck, turns, node, turn) {
            broker.can_finish(holder, crew, steps - 1)
          }
        } by {
          finishes_in_turn(broker, map, crew, is_parked, stuck, turns, holder, steps - 1)
        }

        counts_no_more(
          broker.calls_of(peer),
          map.targets_of(next),
          holder => not broker.can_finish(holder, crew, steps - 1),
          target => not wait_graph.is_done_by(stuck, turns, target, turn),
        )
        prove broker.calls_of(peer).count(holder => not broker.can_finish(holder, crew, steps - 1))
          < slots
      }
    }
  }
}

// A step between two calls of the map is a real wait.
proof fn step_is_real(broker: Broker, map: WaitMap, from: Int, to: Int, id: CallId, next: CallId) {
  require broker.is_sound(map) and map.leads_to(from, to)
  require map.subjects.get(from) == Subject.call(id) and map.subjects.get(to) == Subject.call(next)
  claim broker.is_step(id, next)
}

spec fn is_marked(map: WaitMap, trap: [Bool], subject: Subject) -> Bool {
  map.nodes.get(subject) is some(at) and trap.get(at) == true
}

// The tree of a call that holds one of a trap's slots is deadlocked.
proof fn holder_is_deadlocked(
  broker: Broker,
  map: WaitMap,
  trap: [Bool],
  slot: Int,
  holder: Int,
  id: CallId,
) {
  require broker.is_mapped_by(map) and wait_graph.is_trap(map.graph.nodes, trap)
  require map.subjects.get(slot) is some(:slot(_)) and map.is_held_by(slot, holder)
  require trap.get(holder) == true and map.subjects.get(holder) == Subject.call(id)
  claim broker.forest.nodes.get(id) is some(node) and broker.is_deadlocked(node.root)

  prove every steps: Int { not broker.can_finish(id, :hoped_for, steps) } by {
    never_finishes(broker, map, :hoped_for, trap, id, steps)
  }
}

// What descends from a deadlocked tree's root is that tree.
proof fn tree_is_subtree(broker: Broker, tree: CallId) {
  require broker.is_deadlocked(tree)
  claim every id: CallId {
    broker.is_under(id, tree) == (broker.forest.nodes.get(id)?.root == tree)
  } by {
    prove every other: CallId {
      if broker.forest.nodes.get(other)?.root == tree {
        broker.forest.nodes.get(tree)?.root == tree
      }
    } by {
      forest.root_is_top(broker.forest, other)
    }
  }
}

// `can_finish` isn't simply false: a call that waits for no child can finish, and unless its worker
// is over its number, so can any that is queued for its service.
pub proof fn working_call_frees_its_slot(
  broker: Broker,
  peer: PeerId,
  working: CallId,
  queued: CallId,
) {
  require broker.runs(peer, working) and not broker.has_children(working)
  require broker.slots_of(peer) is some(slots) and broker.calls_of(peer).size <= slots
  require broker.calls.get(queued) is some(call)
    and call.stage is :queued(_)
    and broker.calls.get(working)?.service == call.service
  claim every crew: Crew {
    broker.can_finish(working, crew, 1) and broker.can_finish(queued, crew, 2)
  }
}

// However far a worker is over its number, it traps no call if it has a slot and its own are
// working.
pub proof fn working_worker_will_have_room(broker: Broker, peer: PeerId, queued: CallId) {
  require every id in broker.calls_of(peer) { not broker.has_children(id) }
  require broker.calls.get(queued) is some(call)
    and call.stage is :queued(_)
    and broker.workers.lends(peer, call.service)
  claim every crew: Crew { broker.can_finish(queued, crew, 2) }
}
