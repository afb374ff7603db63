// The broker's rules. They never wait and use no port: each takes an event and the time, and
// returns the messages that it causes.
part deadlock, lemmas, looking, pricing, terms, waits, why

import addr { Addr }
import shared_state { KeyQueue, Table, Visitor }
import ./forest { Forest }
import ./lineup { Lineup }
import ./operators { OperatorKey, Operators }
import ./protocol {
  Activity, Answer, CallId, CallRow, Chain, Circle, Command, FirstSlots, Link, Message, PeerId,
  Question, Reason, Refusal, Request, Service, ServiceRow, Slots, Verdict,
}
import ./quotas { Quotas }
import ./wait_graph { Limit }
import ./wait_map { Subject, WaitMap }
import ./workers { Workers }

pub data Delivery { to: PeerId, message: Message }

// One event may start every queued call when memory is full, so a body is never copied on its way
// to the worker's outbox. The label is behind a pointer so that it doesn't make every row larger.
type Stage =
  | queued(body: Frozen<Text>)
  | running(worker: PeerId, since: MonotonicTime, label: Frozen<Text>)

data Call { caller: PeerId, service: Service, stage: Stage }

// A queued call's place in line: its tree, and then the call. Older trees go first, so that a slot
// helps to finish work that has begun before it begins any more.
type Place = (CallId, CallId)

// A call is open from when it's accepted until its caller is told how it ended.
pub type Broker {
  pub readonly quotas: Quotas,
  operators: Operators,
  addresses: Table<PeerId, Addr> = Table(),
  calls: Table<CallId, Call> = Table(),
  forest: Forest = Forest(),
  workers: Workers = Workers(),
  queues: Table<Service, Lineup<Place>> = Table(),
  deadlines: Lineup<(MonotonicTime, CallId)> = Lineup(),
  calls_made: Table<PeerId, KeyQueue<CallId>> = Table(),

  // For each open tree, how long its calls that have ended held their slots.
  slot_time_spent: Table<CallId, Duration> = Table(),

  // A deadlock can only form when a running call begins to wait, or a worker leaves or changes its
  // slots.
  pub readonly may_be_deadlocked: Bool = false,
}
  claim every id: CallId {
    if @calls.has(id) { @forest.nodes.has(id) }
  }
  // A worker's slots are held by just the calls that it's running, which are for its service.
  claim every id: CallId {
    if @calls.get(id) is some(call) and call.stage is :running(worker, _, _) {
      @workers.holds(worker, id) and @workers.serves(worker, call.service)
    }
  }
  claim every peer: PeerId {
    if @workers.workers.get(peer) is some(worker) {
      forest.has_no_repeats(worker.running) and every id in worker.running {
        @calls.get(id)?.stage is some(:running(holder, _, _)) and holder == peer
      }
    }
  }

// What one event has caused so far. `to_dispatch` has the services that gained a call or a slot.
type Turn { now: MonotonicTime, deliveries: List<Delivery> = [], to_dispatch: Set<Service> = Set() }

fn Turn.tell(edit self, to: PeerId, take message: Message) {
  @deliveries.push(Delivery { to, message })
}

pub fn Broker.new(quotas: Quotas = Quotas {}, key: OperatorKey? = none) -> Broker {
  Broker { quotas, operators: Operators(key) }
}

pub fn Broker.visit_tables(edit self, edit visitor: Visitor) {
  @operators.visit_tables(edit visitor)
  @addresses.visit(edit visitor)
  @calls.visit(edit visitor)
  @forest.visit_tables(edit visitor)
  @workers.visit_tables(edit visitor)
  @queues.visit_with_rows(edit visitor, Lineup.visit_tables)
  @deadlines.visit_tables(edit visitor)
  @calls_made.visit_with_rows(edit visitor, KeyQueue.visit)
  @slot_time_spent.visit(edit visitor)
}

pub fn Broker.join(edit self, peer: PeerId, address: Addr?) {
  if address is some(known) { @addresses.put(peer, known) }
}

pub fn Broker.address_of(self, peer: PeerId) -> Text {
  if @addresses.get(peer) is some(address) { "{address}" } else { "unknown" }
}

pub fn Broker.is_operator(self, peer: PeerId) -> Bool { @operators.has(peer) }

pub fn Broker.handle(
  edit self,
  now: MonotonicTime,
  peer: PeerId,
  command: Command,
) -> List<Delivery> {
  claim @accounts_for(result, old self, [], none)

  // Only a worker's own command changes its slots, and `slots` always does.
  claim @has_slots_as_asked(old self, peer, command)

  // The last message is the reply to `why`, and it's true of the farm as this event leaves it.
  claim if command is :ask(:why(id)) {
    result.last() is some(reply) and reply.to == peer and match reply.message {
      :answer(:why(verdict)) => @is_explained_by(id, verdict)
      else => reply.message is :refused(_)
    }
  }

  var turn = @start_turn(now)

  // A question is about the farm between events, so overdue calls' slots are handed out first.
  if command is :ask(_) { turn = Turn { now, deliveries: @finish_turn(turn) } }

  @obey(edit turn, peer, command) catch refusal {
    proof is_neutral(self, turn.deliveries, Delivery { to: peer, message: :refused(refusal) })
    turn.tell(peer, :refused(refusal))
  }

  @finish_turn(turn)
}

// Cancels the calls that a peer was running or had made. None is tried again, since it may have
// done part of its work.
pub fn Broker.leave(edit self, now: MonotonicTime, peer: PeerId) -> List<Delivery> {
  claim @accounts_for(result, old self, [], peer)
  claim every other: PeerId {
    other == peer or @slots_of(other) == (old self).slots_of(other)
  }

  var turn = @start_turn(now)
  while @workers.get(peer)?.running.first() is some(id) {
    invariant @accounts_for(turn.deliveries, old self, [], none)

    @cancel(edit turn, id, :worker_lost)
  }

  while @calls_made.get(peer)?.first() is some(id) {
    invariant every other: CallId { not @runs(peer, other) }

    @cancel(edit turn, id, :caller_lost)
  }

  @operators.remove(peer)
  @addresses.remove(peer)
  @calls_made.remove(peer)
  if @workers.get(peer) is not none {
    @workers.remove(peer)
    @may_be_deadlocked = true
  }

  proof gone_is_neutral(self, turn.deliveries, peer, old self)
  turn.deliveries.retain(delivery => delivery.to != peer)
  @finish_turn(turn)
}

pub fn Broker.open_calls(self) -> Size { @calls.size() }

pub fn Broker.next_deadline(self) -> MonotonicTime? { (try @deadlines.first()).0 }

// Cancels the calls whose time is up.
pub fn Broker.expire(edit self, now: MonotonicTime) -> List<Delivery> {
  claim @accounts_for(result, old self, [], none)
  claim @has_same_workers(old self)

  turn = @start_turn(now)
  @finish_turn(turn)
}

fn Broker.obey(edit self, edit turn: Turn, peer: PeerId, command: Command) {
  // A refusal changes nothing.
  claim if fails { identical(self, old self) and identical(turn, old turn) }

  // Only a call's caller or an operator cancels it or asks about it, and only its worker answers it
  // or makes calls under it.
  claim match command {
    :cancel(id) => succeeds == (old self).is_caller(peer, id)
    :failed(id, _) => succeeds == (old self).runs(peer, id)
    :done(id, _) => succeeds == ((old self).runs(peer, id) and not (old self).has_children(id))
    :call(request) =>
      (fails :not_running) == (request.parent is some(id) and not (old self).runs(peer, id))
    :serve(..) => true
    :slots(_) => succeeds == (old @workers).workers.has(peer)
    :operator(key) => succeeds == (old @operators).is_key(key)
    :kill(id) => succeeds == ((old @operators).has(peer) and (old @calls).has(id))
    :ask(:services(_) | :calls(none, _)) => succeeds == (old @operators).has(peer)
    :ask(:why(id)) => succeeds
      == ((old self).is_caller(peer, id) or ((old @operators).has(peer) and (old @calls).has(id)))
    :ask(:calls(some(id), _)) => succeeds == ((old @operators).has(peer) and (old @calls).has(id))
  }

  claim @has_slots_as_asked(old self, peer, command)

  // Nobody becomes an operator but by giving the key.
  claim every other: PeerId {
    @operators.has(other)
      == ((old @operators).has(other) or (succeeds and command is :operator(_) and other == peer))
  }

  // A question gets one message, which only its asker is sent.
  claim if succeeds and command is :ask(question) {
    turn.deliveries.last() is some(reply)
      and identical(turn, Turn { ..old turn, deliveries: (old turn).deliveries + [reply] })
      and reply.to == peer
      and if question is :why(id) {
        reply.message is :answer(:why(verdict)) and @is_explained_by(id, verdict)
      } else {
        true
      }
  }

  // A command touches no open call but the one that it ends, and that call's descendants.
  claim if succeeds {
    match command {
      :cancel(id) | :kill(id) | :failed(id, _) | :done(id, _) => @has_lost_only(old self, id)
      :call(_) | :serve(..) | :slots(_) | :operator(_) => every id: CallId {
        if (old @calls).has(id) { @is_untouched(old self, id) }
      }
      :ask(_) => identical(self, old self)
    }
  }

  claim @accounts_for(turn.deliveries, old self, (old turn).deliveries, none)

  match command {
    :serve(service, slots) => @serve(edit turn, peer, service, slots)
    :slots(slots) => @set_slots(edit turn, peer, slots)
    :call(request) => @accept(edit turn, peer, request)
    :done(id, body) => @complete(edit turn, peer, id, body)
    :failed(id, body) => @give_up(edit turn, peer, id, body)
    :cancel(id) => @withdraw(edit turn, peer, id)
    :operator(key) => @admit(edit turn, peer, key)
    :kill(id) => @kill(edit turn, peer, id)
    :ask(question) => turn.tell(peer, :answer(@answer(turn.now, peer, question)))
  }
}

fn Broker.serve(edit self, edit turn: Turn, peer: PeerId, service: Service, slots: FirstSlots) {
  claim @accounts_for(turn.deliveries, old self, (old turn).deliveries, none)

  if @workers.get(peer) is not none { fail Refusal.already_serving }
  if not @workers.is_served(service) and @workers.service_count() >= @quotas.services {
    fail Refusal.full
  }

  @workers.add(peer, service, slots)
  turn.to_dispatch.add(service)
  turn.tell(peer, :ok)
}

fn Broker.set_slots(edit self, edit turn: Turn, peer: PeerId, slots: Slots) {
  claim @accounts_for(turn.deliveries, old self, (old turn).deliveries, none)

  worker = @workers.get(peer) else fail Refusal.not_serving

  // Even a raise can close a circle, since a service with no slots is in none.
  if slots != worker.slots and slots <= worker.running.size { @may_be_deadlocked = true }
  turn.to_dispatch.add(worker.service)
  @workers.set_slots(peer, slots)
  turn.tell(peer, :ok)
}

fn Broker.accept(edit self, edit turn: Turn, caller: PeerId, request: Request) {
  // The new call is the child that was asked for, and its caller is told the time that it has.
  claim if succeeds {
    id = @forest.last_id
    @forest.nodes.get(id) is some(node)
      and node.parent == request.parent
      and node.deadline == match request.parent {
        some(parent) => min(turn.now + request.timeout, (old @forest).nodes.at(parent).deadline)
        none => turn.now + request.timeout
      }
      and @calls.get(id)
        == Call { caller, service: request.service, stage: :queued(Frozen.of(request.body)) }
      and turn.deliveries
        == (old turn).deliveries
          + [Delivery { to: caller, message: :accepted(id, node.deadline - turn.now) }]
  }

  claim @accounts_for(turn.deliveries, old self, (old turn).deliveries, none)

  if request.parent is some(parent) { @check_is_running(caller, parent) }
  peer_calls: Size = @calls_made.get(caller)?.size() else 0
  if not @quotas.has_room_for_call(request.parent is none, @calls.size(), peer_calls) {
    fail Refusal.full
  }

  id = @forest.add(request.parent, turn.now + request.timeout)
  node = @forest.at(id)
  @calls.put(id, Call { caller, service: request.service, stage: :queued(Frozen.of(request.body)) })
  @calls_made.get_or_insert(caller, KeyQueue()).push_back(id)
  @queues.get_or_insert(request.service, Lineup()).add((node.root, id))
  @deadlines.add((node.deadline, id))
  if request.parent is none { @slot_time_spent.put(id, 0s) } else { @may_be_deadlocked = true }
  turn.to_dispatch.add(request.service)
  turn.tell(caller, :accepted(id, node.deadline - turn.now))
}

fn Broker.complete(edit self, edit turn: Turn, worker: PeerId, id: CallId, body: Str) {
  // The caller gets the worker's own answer, and nobody else is told anything.
  claim if succeeds {
    every delivery: Delivery {
      turn.deliveries.count_of(delivery)
        == (old turn).deliveries.count_of(delivery)
          + Int(delivery == Delivery { to: worker, message: :ok })
          + Int((old self).is_caller(delivery.to, id) and delivery.message == :done(id, body))
    }
  }

  claim @accounts_for(turn.deliveries, old self, (old turn).deliveries, none)

  @check_is_running(worker, id)
  if not @forest.at(id).children.is_empty() {
    prove @forest.nodes.get(@forest.at(id).children[0])?.parent == id
    fail Refusal.has_open_children
  }

  proof is_neutral(self, turn.deliveries, Delivery { to: worker, message: :ok })
  turn.tell(worker, :ok)
  proof forest.leaf_is_alone(@forest, id)
  @close(edit turn, id, :done(id, body))
  @forest.cut(id)
}

fn Broker.give_up(edit self, edit turn: Turn, worker: PeerId, id: CallId, body: Str) {
  claim if succeeds {
    every delivery: Delivery {
      turn.deliveries.count_of(delivery)
        == (old turn).deliveries.count_of(delivery)
          + Int(delivery == Delivery { to: worker, message: :ok })
          + Int((old self).is_due(id, :failed(id, body), :parent_failed, delivery))
    }
  }

  claim @accounts_for(turn.deliveries, old self, (old turn).deliveries, none)

  @check_is_running(worker, id)

  proof is_neutral(self, turn.deliveries, Delivery { to: worker, message: :ok })
  turn.tell(worker, :ok)
  @end_subtree(edit turn, id, :failed(id, body), :parent_failed)
}

fn Broker.withdraw(edit self, edit turn: Turn, caller: PeerId, id: CallId) {
  claim if succeeds {
    every delivery: Delivery {
      turn.deliveries.count_of(delivery)
        == (old turn).deliveries.count_of(delivery)
          + Int(delivery == Delivery { to: caller, message: :ok })
          + Int((old self).is_due(id, :canceled(id, :requested), :requested, delivery))
    }
  }

  claim @accounts_for(turn.deliveries, old self, (old turn).deliveries, none)

  if @calls.get(id)?.caller != caller { fail Refusal.not_open }

  proof is_neutral(self, turn.deliveries, Delivery { to: caller, message: :ok })
  turn.tell(caller, :ok)
  @cancel(edit turn, id, :requested)
}

fn Broker.admit(edit self, edit turn: Turn, peer: PeerId, key: Str) {
  claim @accounts_for(turn.deliveries, old self, (old turn).deliveries, none)

  if not @operators.admit(peer, key) { fail Refusal.denied }
  turn.tell(peer, :ok)
}

fn Broker.kill(edit self, edit turn: Turn, operator: PeerId, id: CallId) {
  claim if succeeds {
    every delivery: Delivery {
      turn.deliveries.count_of(delivery)
        == (old turn).deliveries.count_of(delivery)
          + Int(delivery == Delivery { to: operator, message: :ok })
          + Int((old self).is_due(id, :canceled(id, :killed), :killed, delivery))
    }
  }

  claim @accounts_for(turn.deliveries, old self, (old turn).deliveries, none)

  @check_is_operator(operator)
  @check_is_open(id)

  proof is_neutral(self, turn.deliveries, Delivery { to: operator, message: :ok })
  turn.tell(operator, :ok)
  @cancel(edit turn, id, :killed)
}

fn Broker.check_is_operator(self, peer: PeerId) {
  if not @operators.has(peer) { fail Refusal.denied }
}

fn Broker.check_is_open(self, id: CallId) {
  if not @calls.has(id) { fail Refusal.not_open }
}

fn Broker.check_is_running(self, worker: PeerId, id: CallId) {
  is_running = @calls.get(id)?.stage is some(:running(holder, _, _)) and holder == worker
  if not is_running { fail Refusal.not_running }
}

fn Broker.cancel(edit self, edit turn: Turn, id: CallId, reason: Reason) {
  @end_subtree(edit turn, id, :canceled(id, reason), reason)
}

// Ends `top` with `ending`, and cancels its descendants. Parents go first, so that a worker is told
// to stop before it hears that its own calls were canceled, and doesn't try them again.
fn Broker.end_subtree(edit self, edit turn: Turn, top: CallId, ending: Message, reason: Reason) {
  proved require ended_by(ending) == top

  // Each of those calls' callers and workers is told exactly once, and nothing else is sent.
  claim every delivery: Delivery {
    turn.deliveries.count_of(delivery)
      == (old turn).deliveries.count_of(delivery)
        + Int((old self).is_due(top, ending, reason, delivery))
  }

  claim @has_lost_only(old self, top)
  claim @has_same_workers(old self)
  claim @accounts_for(turn.deliveries, old self, (old turn).deliveries, none)

  doomed = @forest.subtree(top)
  for at, id in doomed {
    invariant every other: CallId {
      if doomed[..at].has(other) {
        (old @calls).has(other) and not @calls.has(other)
      } else {
        identical(@calls.get(other), (old @calls).get(other))
      }
    }

    invariant every delivery: Delivery {
      turn.deliveries.count_of(delivery)
        == (old turn).deliveries.count_of(delivery) + Int(
          (old self).is_due(top, ending, reason, delivery)
            and subject_of(delivery.message) is some(closed)
            and doomed[..at].has(closed)
        )
    }

    @close(edit turn, id, if id == top { ending } else { :canceled(id, reason) })
  }

  @forest.cut(top)
}

// Tells a call's caller how it ended, and releases all that it holds but its node in the forest.
fn Broker.close(edit self, edit turn: Turn, id: CallId, take ending: Message) {
  proved require ended_by(ending) == id
  claim (old @calls).has(id) and not @calls.has(id)
  claim every delivery: Delivery {
    turn.deliveries.count_of(delivery)
      == (old turn).deliveries.count_of(delivery)
        + Int(is_notice((old @calls).at(id), old ending, delivery))
  }

  claim every other: CallId {
    other == id or identical(@calls.get(other), (old @calls).get(other))
  }

  claim @accounts_for(turn.deliveries, old self, (old turn).deliveries, none)
  claim identical(@forest, old @forest) and @has_same_workers(old self)

  call = copy @calls.at(id)
  match call.stage {
    :queued(_) => @dequeue(call.service, id)
    :running(worker, since, _) => {
      if ending.reason() is some(reason) {
        proof is_neutral(old self, turn.deliveries, Delivery {
          to: worker,
          message: :stop(id, reason),
        })

        turn.tell(worker, :stop(id, reason))
      }

      // If the whole tree is ending, its root has closed already.
      if edit @slot_time_spent.get_to_edit(@forest.at(id).root) is some(spent) {
        spent += turn.now - since
      }

      @workers.free_slot(worker, id)
      turn.to_dispatch.add(call.service)
    }
  }

  // The ending makes up for the call that is gone.
  prove (old self).accounts_for(turn.deliveries, old self, (old turn).deliveries, none)
  spec sent = turn.deliveries
  spec notice = Delivery { to: call.caller, message: ending }
  turn.tell(call.caller, ending)
  @calls_made.at_to_edit(call.caller).remove(id)
  @deadlines.remove((@forest.at(id).deadline, id))
  @slot_time_spent.remove(id)
  @calls.remove(id)
  proof ending_is_accounted_for(old self, sent, self, id, notice)
}

fn Broker.dequeue(edit self, service: Service, id: CallId) {
  edit queue = @queues.at_to_edit(service)
  queue.remove((@forest.at(id).root, id))
  if queue.first() is none { @queues.remove(service) }
}

// Every event begins by canceling what is overdue, so a late timer never lets a call run or be
// answered after its deadline.
fn Broker.start_turn(edit self, now: MonotonicTime) -> Turn {
  claim result.now == now and @accounts_for(result.deliveries, old self, [], none)
  claim @has_same_workers(old self)

  var turn = Turn { now }
  while @deadlines.first() is some((deadline, id)) and deadline <= now {
    @cancel(edit turn, id, :deadline)
  }

  turn
}

// Slots are handed out last, so that none goes to a call that the same event ends.
fn Broker.finish_turn(edit self, take turn: Turn) -> List<Delivery> {
  claim @has_only_started(result, old self, old turn)
  claim @has_same_workers(old self)
  claim if (old turn).to_dispatch.is_empty() {
    identical(self, old self) and result == (old turn).deliveries
  }

  claim @accounts_for(result, old self, (old turn).deliveries, none)

  for service in turn.to_dispatch.keys() {
    invariant turn.now == (old turn).now and @has_only_started(turn.deliveries, old self, old turn)
    invariant @accounts_for(turn.deliveries, old self, (old turn).deliveries, none)

    while @queues.get(service)?.first() is some((_, id)) and @start(edit turn, id) {
      invariant turn.now == (old turn).now
        and @has_only_started(turn.deliveries, old self, old turn)
      invariant @accounts_for(turn.deliveries, old self, (old turn).deliveries, none)

      @dequeue(service, id)
    }
  }

  turn.deliveries
}

// Gives a queued call to a worker, or returns false if its service has no free slot.
fn Broker.start(edit self, edit turn: Turn, id: CallId) -> Bool {
  claim turn.now == (old turn).now and @has_only_started(turn.deliveries, old self, old turn)
  claim @accounts_for(turn.deliveries, old self, (old turn).deliveries, none)
  claim @has_same_workers(old self)

  worker = @workers.take_slot(@calls.at(id).service, id) else return false
  running: Stage = :running(worker, turn.now, Frozen.of(@calls.at(id).label()))
  :queued(body) =
    replace(edit @calls.at_to_edit(id).stage, running) else panic("a queue holds only queued calls")
  turn.tell(worker, :run(id, @forest.at(id).deadline - turn.now, body))
  true
}
