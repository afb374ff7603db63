// Whether a call can finish, and the chain of waits that shows why.
part of broker

// Whom to count on: the workers that are connected, or also a first one for each service with none.
type Crew = connected | hoped_for

fn Broker.why(self, id: CallId) -> Verdict {
  map = @map_waits_of(id)
  is_stuck_now = @find_stuck(map, :connected)
  if not is_stuck_now[0] {
    return :moving(@find_path(map, is_stuck_now.map(is_stuck => not is_stuck), :working))
  }

  is_stuck_for_good = @find_stuck(map, :hoped_for)
  if is_stuck_for_good[0] { return :deadlocked }

  is_blocked =
    List.filled_by(map.subjects.size, at => is_stuck_now[at] and not is_stuck_for_good[at])
  :blocked(@find_path(map, is_blocked, :queued))
}

// Returns the map of all that a call is waiting for, in which it's the first node.
fn Broker.map_waits_of(self, id: CallId) -> WaitMap {
  var map = WaitMap(), at = 0
  _ = map.add(:call(id))
  while at < map.subjects.size {
    if map.subjects[at] is :call(waiter) and @queued_for(waiter) is some(service) {
      if not map.nodes.has(:slot(service)) and @workers.is_full(service) {
        _ = map.add(:slot(service))
      }
    }

    @add_waits(edit map, at)
    at += 1
  }

  map
}

fn Broker.queued_for(self, id: CallId) -> read Service? {
  call = try @calls.get(id)
  if call.stage is :queued(_) { call.service } else { none }
}

fn Broker.lacks_worker(self, id: CallId) -> Bool {
  @queued_for(id) is some(service) and not @workers.is_served(service)
}

// Marks the nodes that can't finish with this crew.
fn Broker.find_stuck(self, map: WaitMap, crew: Crew) -> List<Bool> {
  is_parked =
    map.subjects.map(subject => crew is :connected and subject is :call(id) and @lacks_worker(id))
  map.graph.find_stuck(is_parked)
}

// A path ends at a call that waits for no other: one that is working, or queued with no worker.
fn Broker.find_path(self, map: WaitMap, is_allowed: [Bool], end: Activity) -> Chain {
  ids = map.find_path(is_allowed)
  if @activity(ids[ids.size - 1]) != end { panic("no call waits beside a free slot") }
  ids.map(id => @link(id))
}
