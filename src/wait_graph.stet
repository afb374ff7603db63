// Who is waiting for whom, and which of them can never proceed.
import graph { Graph }

// A node can proceed once all of its targets have, or one has, or fewer than so many are left.
pub type Needs = all | one | fewer_left_than(Limit)

// With a limit of 0, a node would be a deadlock by itself, and have no circle.
pub type Limit = Int where it >= 1

pub data Node { needs: Needs, targets: List<Size> = [], waiters: List<Size> = [] }

pub type WaitGraph { pub readonly nodes: List<Node> = [] }
  claim every node in @nodes {
    every waiter in node.waiters { waiter < @nodes.size }
  }
  claim every at in 0..@nodes.size {
    every target in @nodes[at].targets { target < @nodes.size and @nodes[target].waiters.has(at) }
  }
  claim every at in 0..@nodes.size {
    every target in 0..@nodes.size {
      @nodes[at].targets.count_of(target) == @nodes[target].waiters.count_of(at)
    }
  }

// Whether a node could proceed within so many steps, if all that can proceed does.
spec fn can_proceed(nodes: [Node], at: Int, steps: Int) -> Bool {
  decreases steps

  node = nodes.get(at) else return false
  steps > 0 and match node.needs {
    :all => every target in node.targets { can_proceed(nodes, target, steps - 1) }
    :one => any target in node.targets { can_proceed(nodes, target, steps - 1) }
    :fewer_left_than(limit) =>
      node.targets.count(target => not can_proceed(nodes, target, steps - 1)) < limit
  }
}

// Whether a node has to wait for as long as the marked nodes do.
pub spec fn is_held(node: Node, marked: [Bool]) -> Bool {
  match node.needs {
    :all => any target in node.targets { marked.get(target) == true }
    :one => every target in node.targets { marked.get(target) == true }
    :fewer_left_than(limit) => count_marked(node.targets, marked) >= limit
  }
}

pub spec fn count_marked(targets: [Size], marked: [Bool]) -> Int {
  targets.count(target => marked.get(target) == true)
}

// A trap is a set of nodes that hold each other.
pub spec fn is_trap(nodes: [Node], marked: [Bool]) -> Bool {
  marked.size == nodes.size and every at in 0..nodes.size {
    if marked[at] { is_held(nodes[at], marked) }
  }
}

spec fn is_inside(inner: [Bool], outer: [Bool]) -> Bool {
  inner.size == outer.size and every at in 0..inner.size {
    if inner[at] { outer[at] }
  }
}

// Whether each trap among the marked nodes has this node in it.
spec fn is_needed(nodes: [Node], marked: [Bool], at: Int) -> Bool {
  every trap: List<Bool> {
    if is_trap(nodes, trap) and is_inside(trap, marked) and trap.has(true) { trap.get(at) == true }
  }
}

pub fn WaitGraph.new() -> WaitGraph {
  claim result.nodes.is_empty()

  WaitGraph {}
}

pub fn WaitGraph.add_node(edit self, needs: Needs) -> Size {
  claim result == old @nodes.size and @nodes == old @nodes + [Node { needs }]

  @nodes.push(Node { needs })
  @nodes.size - 1
}

pub fn WaitGraph.add_wait(edit self, waiter: Size, target: Size) {
  claim @nodes.size == old @nodes.size
  claim every at in 0..@nodes.size {
    @nodes[at].needs == (old @nodes)[at].needs
      and @nodes[at].targets == (old @nodes)[at].targets + if at == waiter { [target] } else { [] }
  }

  @nodes[waiter].targets.push(target)
  @nodes[target].waiters.push(waiter)
}

pub fn WaitGraph.targets(self, waiter: Size) -> [Size] { @nodes[waiter].targets }

// Marks the nodes of one deadlock, or none if there isn't any. The deadlock is minimal: a free slot
// in any one of its services would release all of it. So a service that is only stuck behind a
// deadlock isn't marked.
pub fn WaitGraph.find_deadlock(self) -> List<Bool> {
  // Nothing that could proceed is marked.
  claim is_trap(@nodes, result)
  claim every at in 0..@nodes.size {
    every steps: Int {
      if result[at] { not can_proceed(@nodes, at, steps) }
    }
  }

  // No deadlock is missed.
  claim every trap: List<Bool> {
    if is_trap(@nodes, trap) and trap.has(true) { result.has(true) }
  }

  // The deadlock has no service that it could do without.
  claim every at in 0..@nodes.size {
    if @nodes[at].needs is :one and result[at] { is_needed(@nodes, result, at) }
  }

  var marks = @mark_all()
  @release(edit marks, List.filled_by(@nodes.size, at => at))
  for at, node in @nodes {
    invariant is_trap(@nodes, marks.stuck) and is_counted(@nodes, marks)
    invariant every i in 0..at {
      if @nodes[i].needs is :one and marks.stuck[i] { is_needed(@nodes, marks.stuck, i) }
    }

    if node.needs is not :one or not marks.stuck[at] { continue }

    var rest = copy marks
    @unmark(edit rest, at)
    @release(edit rest, node.waiters)
    if rest.stuck.has(true) { marks = rest }
  }

  prove every at in 0..@nodes.size {
    every steps: Int {
      if marks.stuck[at] { not can_proceed(@nodes, at, steps) }
    }
  } by {
    never_proceeds(@nodes, marks.stuck, at, steps)
  }

  marks.stuck
}

proof fn never_proceeds(nodes: [Node], trap: [Bool], at: Int, steps: Int) {
  require is_trap(nodes, trap)
  claim if trap.get(at) == true { not can_proceed(nodes, at, steps) }
  decreases steps

  if steps > 0 and nodes.get(at) is some(node) {
    prove every target in node.targets {
      if trap.get(target) == true { not can_proceed(nodes, target, steps - 1) }
    } by {
      never_proceeds(nodes, trap, target, steps - 1)
    }
  }
}

// Which nodes are marked, and how many of each one's targets are. Without the counts, a node with
// many targets would look at them all again each time that one was released.
data Marks { stuck: List<Bool>, targets_left: List<Int> }

spec fn is_counted(nodes: [Node], marks: Marks) -> Bool {
  marks.stuck.size == nodes.size
    and marks.targets_left.size == nodes.size
    and every at in 0..nodes.size {
      marks.targets_left[at] == count_marked(nodes[at].targets, marks.stuck)
    }
}

fn WaitGraph.mark_all(self) -> Marks {
  claim is_counted(@nodes, result) and every at in 0..@nodes.size { result.stuck[at] }

  Marks {
    stuck: List.filled(@nodes.size, true),
    targets_left: @nodes.map(node => node.targets.size),
  }
}

fn WaitGraph.unmark(self, edit marks: Marks, at: Size) {
  proved require is_counted(@nodes, marks) and marks.stuck.get(at) == true
  claim is_counted(@nodes, marks) and marks.stuck == (old marks).stuck.with_item_at(at, false)

  marks.stuck[at] = false
  waiters = @nodes[at].waiters
  for done, waiter in waiters {
    invariant every i in 0..@nodes.size {
      marks.targets_left[i] == (old marks).targets_left[i] - waiters[..done].count_of(i)
    }

    marks.targets_left[waiter] -= 1
  }

  prove every i in 0..@nodes.size {
    marks.targets_left[i] == count_marked(@nodes[i].targets, marks.stuck)
  }
}

fn WaitGraph.is_held_by(self, marks: Marks, at: Size) -> Bool {
  proved require is_counted(@nodes, marks)
  claim result == is_held(@nodes[at], marks.stuck)

  left = marks.targets_left[at]
  match @nodes[at].needs {
    :all => left > 0
    :one => left == @nodes[at].targets.size
    :fewer_left_than(limit) => left >= limit
  }
}

// Unmarks each node that the marked ones don't hold, until what is left is a trap.
fn WaitGraph.release(self, edit marks: Marks, take to_check: List<Size>) {
  proved require is_counted(@nodes, marks)
  proved require every at in 0..@nodes.size {
    if marks.stuck[at] { is_held(@nodes[at], marks.stuck) or to_check.has(at) }
  }

  claim is_counted(@nodes, marks)
  claim is_trap(@nodes, marks.stuck) and is_inside(marks.stuck, (old marks).stuck)
  claim every trap: List<Bool> {
    if is_trap(@nodes, trap) and is_inside(trap, (old marks).stuck) { is_inside(trap, marks.stuck) }
  }

  while to_check.pop() is some(at) {
    invariant is_counted(@nodes, marks)
    invariant every i in 0..@nodes.size {
      if marks.stuck[i] { is_held(@nodes[i], marks.stuck) or to_check.has(i) }
    }

    if marks.stuck[at] and not @is_held_by(marks, at) {
      @unmark(edit marks, at)
      to_check.extend(@nodes[at].waiters)
    }
  }
}

// Whether the unmarked nodes can proceed in the order of their `turns`, and none of them is parked.
pub spec fn is_schedule(nodes: [Node], is_parked: [Bool], marked: [Bool], turns: [Int]) -> Bool {
  marked.size == nodes.size and turns.size == nodes.size and every at in 0..nodes.size {
    marked[at]
      or (is_parked.get(at) == false and turns[at] >= 0 and match nodes[at].needs {
        :all => every target in nodes[at].targets { is_done_by(marked, turns, target, turns[at]) }
        :one => any target in nodes[at].targets { is_done_by(marked, turns, target, turns[at]) }
        :fewer_left_than(limit) => nodes[at].targets.count(
          target => not is_done_by(marked, turns, target, turns[at])
        ) < limit
      })
  }
}

pub spec data Order { turns: List<Int> }

pub spec fn is_done_by(marked: [Bool], turns: [Int], at: Int, turn: Int) -> Bool {
  marked.get(at) == false and turns.get(at) is some(own) and own < turn
}

// Marks the nodes that can never proceed if the parked ones never do.
pub fn WaitGraph.find_stuck(self, is_parked: [Bool]) -> List<Bool> {
  require is_parked.size == @nodes.size
  claim result.size == @nodes.size
  claim every at in 0..@nodes.size {
    if result[at] { is_parked[at] or is_held(@nodes[at], result) }
  }

  claim any order: Order { is_schedule(@nodes, is_parked, result, order.turns) }

  spec var turns = @nodes.map(_ => 0)
  spec var turn = 0
  var marks = @mark_all()
  var to_check: List<Size> = List.filled_by(@nodes.size, at => at)
  while to_check.pop() is some(at) {
    invariant is_counted(@nodes, marks)
    invariant every i in 0..@nodes.size {
      if marks.stuck[i] {
        is_parked[i] or is_held(@nodes[i], marks.stuck) or to_check.has(i)
      }
    }

    invariant turn >= 0 and is_schedule(@nodes, is_parked, marks.stuck, turns)
    invariant every i in 0..@nodes.size { marks.stuck[i] or turns[i] < turn }

    if marks.stuck[at] and not is_parked[at] and not @is_held_by(marks, at) {
      spec turns[at] = turn
      spec turn += 1
      @unmark(edit marks, at)
      to_check.extend(@nodes[at].waiters)
    }
  }

  marks.stuck
}

// Returns a shortest chain of waits that stays inside a deadlock, with both of its ends. It steps
// over the workers, so that they don't count toward its length.
pub fn WaitGraph.find_chain(self, deadlock: [Bool], from: Size, to: Size) -> List<Int>? {
  inside = Graph.filled_by(@nodes.size, (edit edges, at) => {
    for target in @nodes[at].targets {
      if not deadlock[target] { continue }
      if @nodes[target].needs is :fewer_left_than(_) {
        for next in @nodes[target].targets {
          if deadlock[next] { edges.add(next) }
        }
      } else {
        edges.add(target)
      }
    }
  })

  inside.shortest_path(from, at => at == to)
}
