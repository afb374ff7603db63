// The workers of each service, and which calls hold their slots.
import shared_state { KeyQueue, Table, Visitor }
import ./protocol { CallId, FirstSlots, PeerId, Service, Slots }

pub type Worker {
  pub readonly service: Service,
  pub readonly slots: Slots,
  pub readonly running: List<CallId> = [],
}
  // A worker may lower its slots below its calls, but it never gains a call beyond them.
  claim every method { @running.size <= max(old @running.size, @slots) }

fn Worker.has_free_slot(self) -> Bool { @running.size < @slots }

// Proofs can't follow a KeyQueue, so the worker that one chose is checked here.
fn Worker.start(edit self, service: Service, call: CallId) {
  require @service == service and @running.size < @slots

  @running.push(call)
}

fn Worker.stop(edit self, call: CallId) { @running.retain(other => other != call) }

fn Worker.set_slots(edit self, slots: Slots) { @slots = slots }

pub type Workers {
  pub readonly workers: Table<PeerId, Worker> = Table(),
  members: Table<Service, List<PeerId>> = Table(),

  // Each service's workers with more than 0 slots.
  lenders: Table<Service, List<PeerId>> = Table(),

  // Each service's workers with a free slot, who take turns.
  ready: Table<Service, KeyQueue<PeerId>> = Table(),
}
  // A service lists all of its workers and no others, and is only listed while it has one.
  claim every peer: PeerId {
    if @workers.get(peer) is some(worker) {
      @members.get(worker.service) is some(members) and members.has(peer)
    }
  }
  claim every service: Service {
    if @members.get(service) is some(members) {
      members.size > 0 and every peer in members { @workers.get(peer)?.service == service }
    }
  }
  // The same goes for those that have slots.
  claim every peer: PeerId {
    if @workers.get(peer) is some(worker) and worker.slots > 0 {
      @lenders.get(worker.service) is some(lenders) and lenders.has(peer)
    }
  }
  claim every service: Service {
    if @lenders.get(service) is some(lenders) {
      lenders.size > 0 and every peer in lenders {
        @workers.get(peer) is some(worker) and worker.service == service and worker.slots > 0
      }
    }
  }

pub spec fn Workers.holds(self, peer: PeerId, call: CallId) -> Bool {
  @workers.get(peer) is some(worker) and worker.running.has(call)
}

pub spec fn Workers.serves(self, peer: PeerId, service: Service) -> Bool {
  @workers.get(peer)?.service == service
}

pub spec fn Workers.has_worker(self, service: Service) -> Bool {
  any peer: PeerId { @serves(peer, service) }
}

pub spec fn Workers.lends(self, peer: PeerId, service: Service) -> Bool {
  @workers.get(peer) is some(worker) and worker.service == service and worker.slots > 0
}

pub spec fn Workers.has_lender(self, service: Service) -> Bool {
  any peer: PeerId { @lends(peer, service) }
}

// Whether the service has slots, and all of them are held.
pub spec fn Workers.has_no_free_slot(self, service: Service) -> Bool {
  @has_lender(service) and every peer: PeerId {
    if @serves(peer, service) { @workers.at(peer).running.size >= @workers.at(peer).slots }
  }
}

// Whether only `peer` differs, and only in that it's running these calls.
pub spec fn Workers.now_runs(self, before: Workers, peer: PeerId, calls: [CallId]) -> Bool {
  @workers.get(peer) is some(now)
    and before.workers.get(peer) is some(was)
    and now.service == was.service
    and now.slots == was.slots
    and now.running == calls
    and @differs_only_in(before, peer)
}

pub spec fn Workers.differs_only_in(self, before: Workers, peer: PeerId) -> Bool {
  every other: PeerId {
    other == peer or identical(@workers.get(other), before.workers.get(other))
  }
}

pub fn Workers.new() -> Workers { Workers {} }

pub fn Workers.visit_tables(edit self, edit visitor: Visitor) {
  @workers.visit(edit visitor)
  @members.visit(edit visitor)
  @lenders.visit(edit visitor)
  @ready.visit_with_rows(edit visitor, KeyQueue.visit)
}

pub fn Workers.get(self, peer: PeerId) -> read Worker? { @workers.get(peer) }

pub fn Workers.at(self, peer: PeerId) -> read Worker { @workers.at(peer) }

// The workers whose slots the service has.
pub fn Workers.lenders_of(self, service: Service) -> [PeerId] { @lenders.at(service) }

pub fn Workers.service_count(self) -> Size { @members.size() }

pub fn Workers.services(self) -> List<Service> { @members.keys() }

// How many slots each of the service's workers has.
pub fn Workers.slots_of_each(self, service: Service) -> List<Int> {
  members = @members.get(service) else return []
  members.map(peer => @workers.at(peer).slots)
}

pub fn Workers.is_served(self, service: Service) -> Bool {
  claim result == @has_worker(service)

  @members.has(service)
}

pub fn Workers.has_slots(self, service: Service) -> Bool {
  claim result == @has_lender(service)

  @lenders.has(service)
}

// This may look at each of the service's workers.
pub fn Workers.is_full(self, service: Service) -> Bool {
  claim result == @has_no_free_slot(service)

  lenders = @lenders.get(service) else return false
  prove @lends(lenders[0], service)
  lenders.all(peer => not @workers.at(peer).has_free_slot())
}

pub fn Workers.holders(self, service: Service) -> List<CallId> {
  claim every call in result {
    any peer: PeerId { @serves(peer, service) and @holds(peer, call) }
  }

  claim every peer: PeerId {
    every call: CallId {
      if @serves(peer, service) and @holds(peer, call) { result.has(call) }
    }
  }

  members = @members.at(service)
  var calls = List<CallId>()
  for at, member in members {
    invariant every peer in members[..at] {
      every call: CallId {
        if @holds(peer, call) { calls.has(call) }
      }
    }

    calls.extend(@workers.at(member).running)
  }

  calls
}

pub fn Workers.add(edit self, peer: PeerId, service: Service, slots: FirstSlots) {
  require not @workers.has(peer)
  claim @workers.get(peer) == Worker { service, slots } and @differs_only_in(old self, peer)

  @workers.put(peer, Worker { service, slots })
  @members.get_or_insert(service, []).push(peer)
  @lenders.get_or_insert(service, []).push(peer)
  @ready.get_or_insert(service, KeyQueue()).push_back(peer)
}

pub fn Workers.set_slots(edit self, peer: PeerId, slots: Slots) {
  claim @workers.get(peer) == Worker { ..(old @workers).at(peer), slots }
  claim @differs_only_in(old self, peer)

  edit worker = @workers.at_to_edit(peer)
  if worker.slots == 0 and slots > 0 { @lenders.get_or_insert(worker.service, []).push(peer) }
  if worker.slots > 0 and slots == 0 { unlist(edit @lenders, worker.service, peer) }
  worker.set_slots(slots)

  edit ready = @ready.at_to_edit(worker.service)
  if worker.has_free_slot() { ready.push_back(peer) } else { ready.remove(peer) }
}

pub fn Workers.remove(edit self, peer: PeerId) {
  claim not @workers.has(peer) and @differs_only_in(old self, peer)

  service = @workers.at(peer).service
  unlist(edit @members, service, peer)
  if @workers.at(peer).slots > 0 { unlist(edit @lenders, service, peer) }
  @ready.at_to_edit(service).remove(peer)
  if not @members.has(service) { @ready.remove(service) }
  @workers.remove(peer)
}

// Takes a worker off its service's list, and drops the list if that was the last.
fn unlist(edit lists: Table<Service, List<PeerId>>, service: Service, peer: PeerId) {
  lists.at_to_edit(service).retain(other => other != peer)
  if lists.at(service).is_empty() { lists.remove(service) }
}

// Gives the call a slot and returns whose it is, or returns none if the service has none free.
pub fn Workers.take_slot(edit self, service: Service, call: CallId) -> PeerId? {
  claim match result {
    some(peer) => (old self).serves(peer, service)
      and @now_runs(old self, peer, (old @workers).at(peer).running + [call])
    none => identical(@workers, old @workers)
  }

  edit ready = try @ready.get_to_edit(service)
  peer = try ready.pop_front()
  edit worker = @workers.at_to_edit(peer)
  worker.start(service, call)
  if worker.has_free_slot() { ready.push_back(peer) }
  peer
}

pub fn Workers.free_slot(edit self, peer: PeerId, call: CallId) {
  claim @now_runs(old self, peer, (old @workers).at(peer).running.filter(other => other != call))

  edit worker = @workers.at_to_edit(peer)
  worker.stop(call)
  if worker.has_free_slot() { @ready.at_to_edit(worker.service).push_back(peer) }
}
