// A wait graph whose nodes stand for calls and for services' slots.
import ./protocol { CallId, Service }
import ./wait_graph { Needs, WaitGraph }

pub type Subject = call(CallId) | slot(Service)

// A call needs all that it waits for, and a slot needs just one of its holders to end.
fn Subject.needs(self) -> Needs {
  if self is :call(_) { :all } else { :one }
}

pub type WaitMap {
  pub readonly graph: WaitGraph = WaitGraph(),
  pub readonly subjects: List<Subject> = [],
  pub readonly nodes: Map<Subject, Size> = Map(),
}
  // Each node has a subject of its own.
  claim @subjects.size == @graph.nodes.size
  claim every at in 0..@subjects.size { @nodes.get(@subjects[at]) == at }
  claim every subject: Subject {
    if @nodes.get(subject) is some(at) { @subjects.get(at) == subject }
  }
  claim every at in 0..@subjects.size {
    (@graph.nodes.get(at)?.needs == Needs.all) == (@subjects[at] is :call(_))
  }

pub spec fn WaitMap.has_wait(self, waiter: Subject, target: Subject) -> Bool {
  @nodes.get(waiter) is some(from)
    and @nodes.get(target) is some(to)
    and @graph.nodes.get(from) is some(node)
    and node.targets.has(to)
}

pub spec fn WaitMap.extends(self, before: WaitMap) -> Bool {
  before.subjects.is_prefix_of(@subjects) and every waiter: Subject {
    every target: Subject {
      if before.has_wait(waiter, target) { @has_wait(waiter, target) }
    }
  }
}

pub fn WaitMap.new() -> WaitMap { WaitMap {} }

// Returns the subject's node, which is added if it's new.
pub fn WaitMap.add(edit self, subject: Subject) -> Size {
  claim @nodes.get(subject) == result
  claim (old @subjects).is_prefix_of(@subjects)
  claim every other: Subject {
    @nodes.has(other) == ((old @nodes).has(other) or other == subject)
  }

  claim every waiter: Subject {
    every target: Subject {
      @has_wait(waiter, target) == (old self).has_wait(waiter, target)
    }
  }

  if @nodes.get(subject) is some(at) { return at }
  at = @graph.add_node(subject.needs())
  @subjects.push(subject)
  @nodes[subject] = at
  at
}

// Has the subject of node `from` wait for `subject`, which is added if it's new.
pub fn WaitMap.add_wait(edit self, from: Size, subject: Subject) {
  require from < @subjects.size
  claim (old @subjects).is_prefix_of(@subjects)
  claim every other: Subject {
    @nodes.has(other) == ((old @nodes).has(other) or other == subject)
  }

  claim every waiter: Subject {
    every target: Subject {
      @has_wait(waiter, target)
        == ((old self).has_wait(waiter, target)
          or (waiter == @subjects[from] and target == subject))
    }
  }

  to = @add(subject)
  @graph.add_wait(from, to)
}
