// A wait graph whose nodes stand for calls and for services' slots.
import ./protocol { CallId, Service }
import ./wait_graph { Needs, WaitGraph }

pub type Subject = call(CallId) | slot(Service)

// A call needs all that it waits for, and a slot needs just one of its holders to end.
fn Subject.needs(self) -> Needs {
  if self is :call(_) { :all } else { :one }
}

pub type WaitMap {
  pub readonly graph: WaitGraph = WaitGraph(),
  pub readonly subjects: List<Subject> = [],
  pub readonly nodes: Map<Subject, Size> = Map(),
}
  // Each node has a subject of its own.
  claim @subjects.size == @graph.nodes.size
  claim every at in 0..@subjects.size { @nodes.get(@subjects[at]) == at }
  claim every subject: Subject {
    if @nodes.get(subject) is some(at) { @subjects.get(at) == subject }
  }
  claim every at in 0..@subjects.size {
    (@graph.nodes.get(at)?.needs == Needs.all) == (@subjects[at] is :call(_))
  }

pub spec fn WaitMap.has_wait(self, waiter: Subject, target: Subject) -> Bool {
  @nodes.get(waiter) is some(from)
    and @nodes.get(target) is some(to)
    and @graph.nodes.get(from) is some(node)
    and node.targets.has(to)
}

pub spec fn WaitMap.extends(self, before: WaitMap) -> Bool {
  before.subjects.is_prefix_of(@subjects) and every waiter: Subject {
    every target: Subject {
      if before.has_wait(waiter, target) { @has_wait(waiter, target) }
    }
  }
}

pub fn WaitMap.new() -> WaitMap { WaitMap {} }

// Returns the subject's node, which is added if it's new.
pub fn WaitMap.add(edit self, subject: Subject) -> Size {
  claim @nodes.get(subject) == result
  claim (old @subjects).is_prefix_of(@subjects)
  claim every other: Subject {
    @nodes.has(other) == ((old @nodes).has(other) or other == subject)
  }

  claim every waiter: Subject {
    every target: Subject {
      @has_wait(waiter, target) == (old self).has_wait(waiter, target)
    }
  }

  if @nodes.get(subject) is some(at) { return at }
  at = @graph.add_node(subject.needs())
  @subjects.push(subject)
  @nodes[subject] = at
  at
}

// Has the subject of node `from` wait for `subject`, which is added if it's new.
pub fn WaitMap.add_wait(edit self, from: Size, subject: Subject) {
  require from < @subjects.size
  claim (old @subjects).is_prefix_of(@subjects)
  claim every other: Subject {
    @nodes.has(other) == ((old @nodes).has(other) or other == subject)
  }

  claim every waiter: Subject {
    every target: Subject {
      @has_wait(waiter, target)
        == ((old self).has_wait(waiter, target)
          or (waiter == @subjects[from] and target == subject))
    }
  }

  to = @add(subject)
  @graph.add_wait(from, to)
}

// A call that a search has reached, and where in the search the call that waits for it is.
data Visit { node: Size, from: Size }

// Returns the fewest calls that lead from the first node to one that waits for nothing, through
// allowed nodes. Of two such paths, it's the one with the lower id where they first differ, since
// the search is breadth first and takes each call's successors by rising id.
pub fn WaitMap.find_path(self, is_allowed: [Bool]) -> List<CallId> {
  var visits: List<Visit> = [Visit { node: 0, from: 0 }], at: Size = 0
  var is_seen = List.filled_by(@subjects.size, node => node == 0)
  while not @graph.targets(visits[at].node).is_empty() {
    for node in @next_calls(visits[at].node, edit is_seen) {
      if is_allowed[node] and not is_seen[node] {
        is_seen[node] = true
        visits.push(Visit { node, from: at })
      }
    }

    at += 1
  }

  var path: List<CallId> = [@call_at(visits[at].node)]
  while at > 0 {
    at = visits[at].from
    path.push(@call_at(visits[at].node))
  }

  path.reversed()
}

// The calls that a call waits for, by rising id. A slot's holders are given only once, since there
// may be very many calls queued for it.
fn WaitMap.next_calls(self, node: Size, edit is_seen: List<Bool>) -> List<Size> {
  var calls = List<Size>()
  for target in @graph.targets(node) {
    if @subjects[target] is :call(_) {
      calls.push(target)
    } else if not is_seen[target] {
      is_seen[target] = true
      calls.extend(@graph.targets(target))
    }
  }

  calls.sorted_by(call => @call_at(call))
}

fn WaitMap.call_at(self, node: Size) -> CallId {
  :call(id) = @subjects[node] else panic("a slot waits only for calls")
  id
}
