// A wait graph whose nodes stand for calls, for services' slots and for room at workers.
import ./protocol { CallId, PeerId, Service }
import ./wait_graph { Limit, Needs, WaitGraph }

pub type Subject = call(CallId) | slot(Service) | room(worker: PeerId, slots: Limit)

// A call needs all that it waits for, and a slot needs room at just one worker. A worker has room
// once it's running fewer calls than it has slots.
pub fn Subject.needs(self) -> Needs {
  match self {
    :call(_) => :all
    :slot(_) => :one
    :room(_, slots) => :fewer_left_than(slots)
  }
}

pub type WaitMap {
  pub readonly graph: WaitGraph = WaitGraph(),
  pub readonly subjects: List<Subject> = [],
  pub readonly nodes: Map<Subject, Size> = Map(),
}
  // Each node has a subject of its own.
  claim @subjects.size == @graph.nodes.size
  claim every at in 0..@subjects.size { @nodes.get(@subjects[at]) == at }
  claim every subject: Subject {
    if @nodes.get(subject) is some(at) { @subjects.get(at) == subject }
  }
  claim every at in 0..@subjects.size { @graph.nodes.get(at)?.needs == @subjects[at].needs() }

pub spec fn WaitMap.has_wait(self, waiter: Subject, target: Subject) -> Bool {
  @nodes.get(waiter) is some(from)
    and @nodes.get(target) is some(to)
    and @graph.nodes.get(from) is some(node)
    and node.targets.has(to)
}

// A node that has yet to be added has none.
pub spec fn WaitMap.targets_of(self, at: Int) -> [Size] {
  if @graph.nodes.get(at) is some(node) { node.targets } else { [] }
}

// Whether a node waits for just these calls, in this order.
pub spec fn WaitMap.lists(self, at: Int, calls: [CallId]) -> Bool {
  @targets_of(at).size == calls.size
    and every i in 0..calls.size { @subjects.get(@targets_of(at)[i]) == Subject.call(calls[i]) }
}

pub spec fn WaitMap.extends(self, before: WaitMap) -> Bool {
  before.subjects.is_prefix_of(@subjects) and every waiter: Subject {
    every target: Subject {
      if before.has_wait(waiter, target) { @has_wait(waiter, target) }
    }
  }
}

pub fn WaitMap.new() -> WaitMap { WaitMap {} }

// Returns the subject's node, which is added if it's new.
pub fn WaitMap.add(edit self, subject: Subject) -> Size {
  claim @nodes.get(subject) == result
  claim (old @subjects).is_prefix_of(@subjects)
  claim every other: Subject {
    @nodes.has(other) == ((old @nodes).has(other) or other == subject)
  }

  claim every waiter: Subject {
    every target: Subject {
      @has_wait(waiter, target) == (old self).has_wait(waiter, target)
    }
  }

  claim every node: Int { @targets_of(node) == (old self).targets_of(node) }

  if @nodes.get(subject) is some(at) { return at }
  at = @graph.add_node(subject.needs())
  @subjects.push(subject)
  @nodes[subject] = at
  at
}

// Has the subject of node `from` wait for `subject`, which is added if it's new.
pub fn WaitMap.add_wait(edit self, from: Size, subject: Subject) {
  require from < @subjects.size
  claim (old @subjects).is_prefix_of(@subjects)
  claim every other: Subject {
    @nodes.has(other) == ((old @nodes).has(other) or other == subject)
  }

  claim every waiter: Subject {
    every target: Subject {
      @has_wait(waiter, target)
        == ((old self).has_wait(waiter, target)
          or (waiter == @subjects[from] and target == subject))
    }
  }

  claim @targets_of(from) == (old self).targets_of(from) + [@nodes[subject]]
  claim every node: Int {
    node == from or @targets_of(node) == (old self).targets_of(node)
  }

  to = @add(subject)
  @graph.add_wait(from, to)
}

// Whether a slot waits for room at a worker that is running this call.
pub spec fn WaitMap.is_held_by(self, slot: Int, call: Int) -> Bool {
  @graph.nodes.get(slot) is some(node)
    and any room in node.targets { @graph.nodes.get(room)?.targets.has(call) == true }
}

// Whether one node waits for another, or for a slot that the other holds.
pub spec fn WaitMap.leads_to(self, from: Int, to: Int) -> Bool {
  @graph.nodes.get(from) is some(node) and any target in node.targets {
    target == to or (@subjects.get(target) is some(:slot(_)) and @is_held_by(target, to))
  }
}

// A call that a search has reached, and where in the search the call that waits for it is.
data Visit { node: Size, from: Size }

spec fn WaitMap.is_search(self, visits: [Visit], is_allowed: [Bool]) -> Bool {
  visits.first()?.node == 0 and every at in 0..visits.size {
    is_allowed.get(visits[at].node) == true
      and (at == 0
        or (visits[at].from < at and @leads_to(visits[visits[at].from].node, visits[at].node)))
  }
}

// Returns the fewest calls that lead from the first node to one that waits for nothing, through
// allowed nodes. Of two such paths, it's the one with the lower id where they first differ, since
// the search is breadth first and takes each call's successors by rising id.
pub fn WaitMap.find_path(self, is_allowed: [Bool]) -> List<Size> {
  proved require is_allowed.get(0) == true
  claim result.first() == 0 and every node in result { is_allowed.get(node) == true }
  claim every step in 1..result.size { @leads_to(result[step - 1], result[step]) }
  claim result.last() is some(end) and @graph.nodes.get(end)?.targets.is_empty() == true

  var visits: List<Visit> = [Visit { node: 0, from: 0 }], at: Size = 0
  var is_seen = List.filled_by(@subjects.size, node => node == 0)
  while not @graph.targets(visits[at].node).is_empty() {
    invariant @is_search(visits, is_allowed)

    waiter = visits[at].node
    for node in @next_calls(waiter, is_allowed, edit is_seen) {
      if is_allowed[node] and not is_seen[node] {
        is_seen[node] = true
        visits.push(Visit { node, from: at })
      }
    }

    at += 1
  }

  end = visits[at].node
  var path: List<Size> = [end]
  while at > 0 {
    invariant at < visits.size and path.first() == end and path.last() == visits[at].node
    invariant every node in path { is_allowed.get(node) == true }
    invariant every step in 1..path.size { @leads_to(path[step], path[step - 1]) }

    at = visits[at].from
    path.push(visits[at].node)
  }

  path.reversed()
}

// The calls that a call waits for, by rising id. A slot's holders are given only once, since there
// may be very many calls queued for it.
fn WaitMap.next_calls(
  self,
  node: Size,
  is_allowed: [Bool],
  edit is_seen: List<Bool>,
) -> List<Size> {
  claim every call in result { @leads_to(node, call) }

  var calls = List<Size>()
  for target in @graph.targets(node) {
    if @subjects[target] is not :slot(_) {
      calls.push(target)
    } else if not is_seen[target] {
      is_seen[target] = true
      calls.extend(@holders(target, is_allowed))
    }
  }

  calls.sorted_by(call => @call_at(call))
}

// The allowed calls that hold a service's slots, at its allowed workers.
pub fn WaitMap.holders(self, slot: Size, is_allowed: [Bool]) -> List<Size> {
  claim every call in result { @is_held_by(slot, call) and is_allowed.get(call) == true }

  var calls = List<Size>()
  for room in @graph.targets(slot) {
    if is_allowed[room] {
      calls.extend(@graph.targets(room).filter(call => is_allowed[call]))
    }
  }

  calls
}

pub fn WaitMap.call_at(self, node: Size) -> CallId {
  :call(id) = @subjects[node] else panic("only calls hold slots")
  id
}
