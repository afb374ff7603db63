test "a child gets the sooner of its own deadline and its parent's" {
  var forest = Forest()
  now = Clock.monotonic()
  frame = forest.add(none, now + 10s)
  patient = forest.add(frame, now + 1h)
  hurried = forest.add(frame, now + 1s)
  expect forest.at(patient).deadline == now + 10s
  expect forest.at(hurried).deadline == now + 1s

  grandchild = forest.add(hurried, now + 5s)
  expect forest.at(grandchild).deadline == now + 1s and forest.at(grandchild).root == frame
}

test "a cut takes the descendants, and leaves the parent, the siblings and other trees" {
  var forest = Forest()
  later = Clock.monotonic() + 1h
  frame = forest.add(none, later)
  texture = forest.add(frame, later)
  sibling = forest.add(frame, later)
  geometry = forest.add(texture, later)
  other = forest.add(none, later)
  callback = forest.add(geometry, later)
  expect forest.subtree(texture) == [texture, geometry, callback]

  forest.cut(texture)
  expect forest.nodes.keys().sorted() == [frame, sibling, other]
  expect forest.at(frame).children == [sibling]
}
