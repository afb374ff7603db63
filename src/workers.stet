// The workers of each service, and which calls hold their slots.
import shared_state { KeyQueue, Table, Visitor }
import ./protocol { CallId, PeerId, Service, Slots }

pub type Worker {
  pub readonly service: Service,
  slots: Slots,
  pub readonly running: List<CallId> = [],
}
  // No worker has more calls than slots.
  claim @running.size <= @slots

fn Worker.has_free_slot(self) -> Bool { @running.size < @slots }

fn Worker.start(edit self, call: CallId) {
  require @running.size < @slots

  @running.push(call)
}

fn Worker.stop(edit self, call: CallId) { @running.retain(other => other != call) }

// `ready` has the workers with a free slot, who take turns.
type Pool { members: KeyQueue<PeerId> = KeyQueue(), ready: KeyQueue<PeerId> = KeyQueue() }

fn Pool.visit_tables(edit self, edit visitor: Visitor) {
  @members.visit(edit visitor)
  @ready.visit(edit visitor)
}

pub type Workers { workers: Table<PeerId, Worker> = Table(), pools: Table<Service, Pool> = Table() }

pub fn Workers.new() -> Workers { Workers {} }

pub fn Workers.visit_tables(edit self, edit visitor: Visitor) {
  @workers.visit(edit visitor)
  @pools.visit_with_rows(edit visitor, Pool.visit_tables)
}

pub fn Workers.get(self, peer: PeerId) -> read Worker? { @workers.get(peer) }

pub fn Workers.service_count(self) -> Size { @pools.size() }

pub fn Workers.is_served(self, service: Service) -> Bool { @pools.has(service) }

// Whether the service has slots, and all of them are held.
pub fn Workers.is_full(self, service: Service) -> Bool {
  @pools.get(service) is some(pool) and pool.ready.is_empty()
}

pub fn Workers.holders(self, service: Service) -> List<CallId> {
  @pools.at(service).members.keys().flat_map(peer => @workers.at(peer).running)
}

pub fn Workers.add(edit self, peer: PeerId, service: Service, slots: Slots) {
  require not @workers.has(peer)

  @workers.put(peer, Worker { service, slots })
  edit pool = @pools.get_or_insert(service, Pool {})
  pool.members.push_back(peer)
  pool.ready.push_back(peer)
}

pub fn Workers.remove(edit self, peer: PeerId) {
  service = @workers.at(peer).service
  edit pool = @pools.at_to_edit(service)
  pool.members.remove(peer)
  pool.ready.remove(peer)
  if pool.members.is_empty() { @pools.remove(service) }
  @workers.remove(peer)
}

// Gives the call a slot and returns whose it is, or returns none if the service has none free.
pub fn Workers.take_slot(edit self, service: Service, call: CallId) -> PeerId? {
  edit pool = try @pools.get_to_edit(service)
  peer = try pool.ready.pop_front()
  edit worker = @workers.at_to_edit(peer)
  worker.start(call)
  if worker.has_free_slot() { pool.ready.push_back(peer) }
  peer
}

pub fn Workers.free_slot(edit self, peer: PeerId, call: CallId) {
  edit worker = @workers.at_to_edit(peer)
  worker.stop(call)
  @pools.at_to_edit(worker.service).ready.push_back(peer)
}
