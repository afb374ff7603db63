// The map of who is waiting for whom, which both the search for deadlocks and `why` read.
part of broker

// Returns the map of `starts` and of all that they're waiting for. The first is its first node.
fn Broker.map_waits(self, starts: [Subject]) -> WaitMap {
  proved require every service: Service {
    if starts.has(:slot(service)) { @workers.has_no_free_slot(service) }
  }

  claim @is_mapped_by(result) and result.subjects.first() == starts.first()

  var map = WaitMap()
  for count, start in starts {
    invariant @is_sound(map) and @counts_calls_once(map, 0)
    invariant map.subjects.first() == starts[..count].first()

    _ = map.add(start)
  }

  var at = 0
  while at < map.subjects.size {
    invariant every done in 0..at { @has_all_waits(map, map.subjects[done]) }

    @add_waits(edit map, at)
    at += 1
  }

  map
}

fn Broker.add_waits(self, edit map: WaitMap, at: Size) {
  require at < map.subjects.size
  proved require @is_sound(map) and @counts_calls_once(map, at)
  claim @counts_calls_once(map, at + 1)
  claim @is_sound(map) and map.extends(old map) and @has_all_waits(map, (old map).subjects[at])

  targets = @waits_for(map.subjects[at], map)
  for index, target in targets {
    invariant every added in targets[..index] { map.has_wait((old map).subjects[at], added) }
    invariant every node: Int {
      node == at or map.targets_of(node) == (old map).targets_of(node)
    }

    invariant map.targets_of(at).size == index
    invariant every i in 0..index { map.subjects.get(map.targets_of(at)[i]) == targets[i] }

    map.add_wait(at, target)
  }
}

// A running call waits for its children, and a queued one for a slot, which any of the service's
// workers may have room for. A service with no slots is in no circle, so its calls are left to
// their deadlines.
fn Broker.waits_for(self, subject: Subject, map: WaitMap) -> List<Subject> {
  proved require every service: Service {
    if map.nodes.has(:slot(service)) { @workers.has_no_free_slot(service) }
  }

  claim every target in result { @is_waiting(subject, target) }
  claim every target: Subject {
    if @is_waiting(subject, target) { result.has(target) }
  }

  claim if subject is :room(peer, _) { result == @calls_of(peer).map(id => Subject.call(id)) }

  match subject {
    :slot(service) => @workers.lenders_of(service).map(peer => :room(peer, @workers.at(peer).slots))
    :room(peer, _) => @workers.at(peer).running.map(id => :call(id))
    :call(id) => {
      call = @calls.at(id)
      match call.stage {
        :running(..) => @forest.at(id).children.map(child => :call(child))
        :queued(_) => {
          // The map has only full services, and is quicker to ask than each of the workers.
          slot = Subject.slot(call.service)
          if map.nodes.has(slot) or @workers.is_full(call.service) { [slot] } else { [] }
        }
      }
    }
  }
}

fn Broker.link(self, id: CallId) -> Link {
  call = @calls.at(id)
  Link { id, service: call.service, is_queued: call.stage is :queued(_) }
}
