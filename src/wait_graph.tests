fn graph_of(nodes: [(Needs, List<Size>)]) -> WaitGraph {
  var waits = WaitGraph()
  for (needs, _) in nodes { _ = waits.add_node(needs) }
  for at, (_, targets) in nodes {
    for target in targets { waits.add_wait(at, target) }
  }

  waits
}

test "a circle is a deadlock only if no other call could free the slot" {
  // Call 1 holds a slot of service 0, and its child 2 is queued there.
  expect graph_of([(:one, [1]), (:all, [2]), (:all, [0])]).find_deadlock() == [true, true, true]
  expect not graph_of([(:one, [1, 3]), (:all, [2]), (:all, [0]), (:all, [])])
    .find_deadlock()
    .has(true)
}

test "one stuck child is enough to hold a call" {
  waits = graph_of([(:one, [1]), (:all, [2, 3]), (:all, []), (:all, [0])])
  deadlock = waits.find_deadlock()
  expect deadlock == [true, true, false, true]
  expect waits.find_chain(deadlock, 1, 0) == [1, 3, 0]
}

test "a circle that another deadlock's end would release isn't part of it" {
  // Service 0 is held by call 2, which needs service 0, and by call 3, which needs service 1.
  // Service 1 is held by call 4, which needs both.
  waits = graph_of([(:one, [2, 3]), (:one, [4]), (:all, [0]), (:all, [1]), (:all, [0, 1])])
  expect waits.find_deadlock()[..2] == [false, true]
}

test "a node may need several of its targets, and not mind which" {
  // Node 1 waits for 2, 3 and 4, of which only 4 can proceed without it.
  limit: Limit = each(1..=3)
  waits = graph_of([
    (:one, [1]),
    (:fewer_left_than(limit), [2, 3, 4]),
    (:all, [0]),
    (:all, [0]),
    (:all, []),
  ])
  expected = List.filled(4, limit <= 2) + [false]
  expect waits.find_deadlock() == expected
  expect waits.find_stuck(List.filled(5, false)) == expected
  expect waits.find_stuck([false, false, false, false, true]) == List.filled(5, true)
}
