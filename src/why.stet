// Whether a call can finish, and the chain of waits that shows why.
part of broker

// Whom to count on: the workers as they are, or also a new one for each service with no slots.
type Crew = connected | hoped_for

fn Broker.why(self, id: CallId) -> Verdict {
  claim @is_explained_by(id, result)

  map = @map_waits([:call(id)])
  is_stuck_now = @find_stuck(map, :connected)
  if not is_stuck_now[0] {
    return :moving(@find_path(map, is_stuck_now.map(is_stuck => not is_stuck), :working))
  }

  is_stuck_for_good = @find_stuck(map, :hoped_for)
  if is_stuck_for_good[0] { return :deadlocked }

  is_blocked =
    List.filled_by(map.subjects.size, at => is_stuck_now[at] and not is_stuck_for_good[at])
  :blocked(@find_path(map, is_blocked, :queued))
}

fn Broker.lacks_slots(self, id: CallId) -> Bool {
  @calls.get(id) is some(call) and call.stage is :queued(_) and not @workers.has_slots(call.service)
}

// Marks the nodes that can't finish with this crew.
fn Broker.find_stuck(self, map: WaitMap, crew: Crew) -> List<Bool> {
  proved require @is_mapped_by(map)
  claim @is_trapped(map, crew, result)
  claim every at in 0..result.size {
    if map.subjects[at] is :call(id) { result[at] != @finishes(id, crew) }
  }

  is_parked =
    map.subjects.map(subject => crew is :connected and subject is :call(id) and @lacks_slots(id))
  stuck = map.graph.find_stuck(is_parked)
  prove every id: CallId {
    every steps: Steps {
      if is_marked(map, stuck, :call(id)) { not @can_finish(id, crew, steps.count) }
    }
  } by {
    never_finishes(self, map, crew, stuck, id, steps.count)
  }

  prove every order: wait_graph.Order {
    every id: CallId {
      if wait_graph.is_schedule(map.graph.nodes, is_parked, stuck, order.turns)
          and map.nodes.get(:call(id)) is some(at)
          and not stuck[at] {
        @finishes(id, crew)
      }
    }
  } by {
    spec steps = Steps { count: order.turns[map.nodes[:call(id)]] + 1 }
    finishes_in_turn(self, map, crew, is_parked, stuck, order.turns, id, steps.count)
  }

  stuck
}

// A path ends at a call that waits for no other: one that is working, or queued with no slots.
fn Broker.find_path(self, map: WaitMap, is_allowed: [Bool], end: Activity) -> Chain {
  proved require @is_sound(map) and is_allowed.get(0) == true
  claim map.subjects.first() is some(:call(id)) and @is_path(id, result)
  claim every link in result { is_marked(map, is_allowed, :call(link.id)) }
  claim result.last() is some(last)
    and map.nodes.get(:call(last.id)) is some(at)
    and map.graph.nodes[at].targets.is_empty()
    and if end is :working { @is_running(last.id) and not @has_children(last.id) } else { true }

  nodes = map.find_path(is_allowed)
  ids = nodes.map(node => map.call_at(node))
  prove every at in 1..ids.size { @is_step(ids[at - 1], ids[at]) } by {
    step_is_real(self, map, nodes[at - 1], nodes[at], ids[at - 1], ids[at])
  }

  if @activity(ids[ids.size - 1]) != end { panic("no call waits beside a free slot") }
  ids.map(id => @link(id))
}
