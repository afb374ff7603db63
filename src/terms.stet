// The terms of the broker's claims. None of this is built into the program.
part of broker

spec fn Broker.runs(self, worker: PeerId, id: CallId) -> Bool {
  @calls.get(id)?.stage is some(:running(holder, _, _)) and holder == worker
}

spec fn Broker.is_running(self, id: CallId) -> Bool { @calls.get(id)?.stage is some(:running(..)) }

spec fn Broker.slots_of(self, peer: PeerId) -> Int? { @workers.workers.get(peer)?.slots }

spec fn Broker.calls_of(self, peer: PeerId) -> [CallId] {
  if @workers.workers.get(peer) is some(worker) { worker.running } else { [] }
}

spec fn Broker.is_caller(self, peer: PeerId, id: CallId) -> Bool { @calls.get(id)?.caller == peer }

spec fn Broker.has_children(self, id: CallId) -> Bool {
  any child: CallId { @forest.nodes.get(child)?.parent == id }
}

// Whether `id` is `top` or descends from it.
spec fn Broker.is_under(self, id: CallId, top: CallId) -> Bool {
  forest.is_under(@forest.nodes, id, top)
}

// Whether a call has the same caller, service, body or worker, parent, tree and deadline.
spec fn Broker.is_untouched(self, before: Broker, id: CallId) -> Bool {
  identical(@calls.get(id), before.calls.get(id)) and forest.is_unmoved(before.forest, @forest, id)
}

// Whether `top` and its descendants are gone, and every other call is as it was.
spec fn Broker.has_lost_only(self, before: Broker, top: CallId) -> Bool {
  every id: CallId {
    if before.is_under(id, top) {
      before.calls.has(id) and not @calls.has(id) and not @forest.nodes.has(id)
    } else {
      @is_untouched(before, id)
    }
  }
}

// Whether the same peers serve the same services, with as many slots.
spec fn Broker.has_same_workers(self, before: Broker) -> Bool {
  every peer: PeerId {
    @workers.workers.get(peer)?.service == before.workers.workers.get(peer)?.service
      and @workers.workers.get(peer)?.slots == before.workers.workers.get(peer)?.slots
  }
}

// Whether every worker has the slots that it had, but for one that asked for others.
spec fn Broker.has_slots_as_asked(self, before: Broker, sender: PeerId, command: Command) -> Bool {
  (every peer: PeerId { peer == sender or @slots_of(peer) == before.slots_of(peer) })
    and match (command, before.slots_of(sender)) {
      (:slots(slots), some(_)) => @slots_of(sender) == slots
      (:serve(_, slots), none) => @slots_of(sender) == slots or @slots_of(sender) is none
      else => @slots_of(sender) == before.slots_of(sender)
    }
}

// The call whose caller this message tells of its end.
spec fn ended_by(message: Message) -> CallId? {
  match message {
    :done(id, _) | :failed(id, _) | :canceled(id, _) | :deadlocked(id, _) => id
    :ok | :accepted(..) | :answer(_) | :refused(_) | :run(..) | :stop(..) => none
  }
}

// What a call's worker is told when its caller is told this. One that answered is told nothing.
spec fn stop_for(ending: Message) -> Message? {
  match ending {
    :canceled(id, reason) => :stop(id, reason)
    :deadlocked(id, _) => :stop(id, :deadlock)
    else => none
  }
}

// Whether this is one of the messages that are due when an open call ends with `ending`.
spec fn is_notice(call: Call, ending: Message, delivery: Delivery) -> Bool {
  (delivery.to == call.caller and delivery.message == ending)
    or (call.stage is :running(worker, _, _)
      and delivery.to == worker
      and stop_for(ending) == delivery.message)
}

// The call that a notice is about.
spec fn subject_of(message: Message) -> CallId? {
  if message is :stop(id, _) { id } else { ended_by(message) }
}

// Whether this message is due when `top` ends with `ending`, and its descendants with `reason`.
spec fn Broker.is_due(
  self,
  top: CallId,
  ending: Message,
  reason: Reason,
  delivery: Delivery,
) -> Bool {
  subject_of(delivery.message) is some(id)
    and @is_under(id, top)
    and @calls.get(id) is some(call)
    and is_notice(call, if id == top { ending } else { :canceled(id, reason) }, delivery)
}

// Accepting a call and ending it both leave this as it is. So a peer is told of a call's end
// exactly when the call closes, once, and only if that peer made it.
spec fn Broker.balance(self, sent: [Delivery], peer: PeerId, id: CallId) -> Int {
  Int(@is_caller(peer, id))
    + sent.count(each => each.to == peer and ended_by(each.message) == id)
    - sent.count(each => each.to == peer and each.message is :accepted(new, _) and new == id)
}

// How often an id has been given out, plus one if it still may be. This never grows.
spec fn Broker.acceptances(self, sent: [Delivery], id: CallId) -> Int {
  sent.count(each => each.message is :accepted(new, _) and new == id) + Int(id > @forest.last_id)
}

// How often a call has been given to a worker, plus one if it still may be. This never grows.
spec fn Broker.starts(self, sent: [Delivery], id: CallId) -> Int {
  sent.count(each => each.message is :run(started, _, _) and started == id)
    + Int(id > @forest.last_id or @calls.get(id)?.stage is some(:queued(_)))
}

// Whether what has been sent agrees with how the calls have changed. A peer that's gone is told
// nothing.
spec fn Broker.accounts_for(
  self,
  sent: [Delivery],
  before: Broker,
  sent_before: [Delivery],
  gone: PeerId?,
) -> Bool {
  opaque

  every id: CallId {
    @acceptances(sent, id) <= before.acceptances(sent_before, id)
      and @starts(sent, id) <= before.starts(sent_before, id)
      and every peer: PeerId {
        peer == gone or @balance(sent, peer, id) == before.balance(sent_before, peer, id)
      }
  }
}

// Whether this hands a call that was queued to the worker that now runs it, with the call's own
// body and the time that is left until its deadline.
spec fn Broker.is_start(self, before: Broker, now: MonotonicTime, delivery: Delivery) -> Bool {
  delivery.message is :run(id, time_left, body)
    and @runs(delivery.to, id)
    and before.calls.get(id)?.stage == Stage.queued(body)
    and @forest.nodes.get(id) is some(node)
    and time_left == node.deadline - now
}

// Whether all that has happened since `turn` is that queued calls were started.
spec fn Broker.has_only_started(self, sent: [Delivery], before: Broker, turn: Turn) -> Bool {
  identical(@forest, before.forest)
    and turn.deliveries.is_prefix_of(sent)
    and (every at in turn.deliveries.size..sent.size { @is_start(before, turn.now, sent[at]) })
    and every id: CallId {
      identical(@calls.get(id), before.calls.get(id))
        or (before.calls.get(id)?.stage is some(:queued(_))
          and @calls.get(id)?.stage is some(:running(..)))
    }
}

// Whether one thing is waiting for another: a running call for its child, a queued call for a full
// service's slot, that slot for room at a worker, or that room for a call that the worker is
// running.
spec fn Broker.is_waiting(self, waiter: Subject, target: Subject) -> Bool {
  match (waiter, target) {
    (:call(id), :call(child)) => @is_running(id) and @forest.nodes.get(child)?.parent == id
    (:call(id), :slot(service)) => @calls.get(id) is some(call)
      and call.stage is :queued(_)
      and call.service == service
      and @workers.has_no_free_slot(service)
    (:slot(service), :room(peer, slots)) =>
      @workers.serves(peer, service) and @slots_of(peer) == slots
    (:room(peer, _), :call(id)) => @runs(peer, id)
    else => false
  }
}

// Whether the map has only full services and real waits.
spec fn Broker.is_sound(self, map: WaitMap) -> Bool {
  (every service: Service {
    if map.nodes.has(:slot(service)) { @workers.has_no_free_slot(service) }
  })
    and every waiter: Subject {
      every target: Subject {
        if map.has_wait(waiter, target) { @is_waiting(waiter, target) }
      }
    }
}

// Whether it also has every child or slot that its calls wait for, every worker of its services
// that has slots, and every call of those workers.
spec fn Broker.is_mapped_by(self, map: WaitMap) -> Bool {
  @is_sound(map)
    and (every subject in map.subjects { @has_all_waits(map, subject) })
    and @counts_calls_once(map, map.subjects.size)
}

spec fn Broker.has_all_waits(self, map: WaitMap, waiter: Subject) -> Bool {
  every target: Subject {
    if @is_waiting(waiter, target) { map.has_wait(waiter, target) }
  }
}

// Whether each worker among the first nodes waits for each of its calls just once, and the other
// nodes wait for nothing yet.
spec fn Broker.counts_calls_once(self, map: WaitMap, done: Int) -> Bool {
  every at: Int {
    if at >= done {
      map.targets_of(at).size == 0
    } else if map.subjects.get(at) is some(:room(peer, _)) {
      map.lists(at, @calls_of(peer))
    } else {
      true
    }
  }
}

// Whether this is a call that is queued for a service in which the crew has no slots.
spec fn Broker.is_parked(self, subject: Subject, crew: Crew) -> Bool {
  crew is :connected
    and subject is :call(id)
    and @calls.get(id) is some(call)
    and call.stage is :queued(_)
    and not @workers.has_lender(call.service)
}

// Whether a call could end within so many steps, if every call that can does. This speaks only of
// the calls and the workers, and not of any graph.
spec fn Broker.can_finish(self, id: CallId, crew: Crew, steps: Int) -> Bool {
  decreases steps

  call = @calls.get(id) else return true
  steps > 0 and not @is_parked(:call(id), crew) and match call.stage {
    :running(..) => every child: CallId {
      if @forest.nodes.get(child)?.parent == id { @can_finish(child, crew, steps - 1) }
    }
    :queued(_) => not @workers.has_no_free_slot(call.service) or any peer: PeerId {
      @workers.serves(peer, call.service)
        and @slots_of(peer) is some(slots)
        and @calls_of(peer).count(holder => not @can_finish(holder, crew, steps - 1)) < slots
    }
  }
}

// Whether a call of this tree holds a slot and can never finish.
spec fn Broker.is_deadlocked(self, tree: CallId) -> Bool {
  any id: CallId {
    @is_running(id)
      and @forest.nodes.get(id)?.root == tree
      and every steps: Int { not @can_finish(id, :hoped_for, steps) }
  }
}

// Unlike a plain Int in an `any`, this may be of any size.
spec data Steps { count: Int }

spec fn Broker.finishes(self, id: CallId, crew: Crew) -> Bool {
  any steps: Steps { @can_finish(id, crew, steps.count) }
}

// Whether a link names an open call, with its own service and stage.
spec fn Broker.is_link(self, link: Link) -> Bool {
  @calls.get(link.id) is some(call)
    and link.service == call.service
    and link.is_queued == (call.stage is :queued(_))
}

// Whether one call is running and the next is its child, or it's queued and the next holds a slot
// of its service, which has none free.
spec fn Broker.is_step(self, id: CallId, next: CallId) -> Bool {
  @is_waiting(:call(id), :call(next))
    or (@calls.get(id) is some(call)
      and @is_waiting(:call(id), :slot(call.service))
      and any peer: PeerId { @workers.lends(peer, call.service) and @runs(peer, next) })
}

spec fn Broker.is_path(self, id: CallId, path: [Link]) -> Bool {
  path.first()?.id == id
    and (every link in path { @is_link(link) })
    and every at in 1..path.size { @is_step(path[at - 1].id, path[at].id) }
}

// Whether this is a true answer to `why`.
spec fn Broker.is_explained_by(self, id: CallId, verdict: Verdict) -> Bool {
  opaque

  match verdict {
    :moving(path) => @is_path(id, path)
      and (every link in path { @finishes(link.id, :connected) })
      and path.last() is some(end)
      and @is_running(end.id)
      and not @has_children(end.id)
    :blocked(path) => @is_path(id, path)
      and (every link in path {
        not @finishes(link.id, :connected) and @finishes(link.id, :hoped_for)
      })
      and path.last() is some(end)
      and @is_parked(:call(end.id), :connected)
    :deadlocked => not @finishes(id, :hoped_for)
  }
}
