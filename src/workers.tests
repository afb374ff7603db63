test "workers take turns until their slots are gone" {
  var workers = Workers()
  workers.add(PeerId(1), "frame", 2)
  workers.add(PeerId(2), "frame", 1)
  workers.add(PeerId(3), "texture", 1)
  given = List.filled_by(4, call => workers.take_slot("frame", CallId(call)))
  expect given == [PeerId(1), PeerId(2), PeerId(1), none]

  workers.free_slot(PeerId(2), CallId(1))
  expect workers.take_slot("frame", CallId(4)) == PeerId(2)
  expect workers.take_slot("frame", CallId(5)) is none
}

test "a worker's slots leave with it" {
  var workers = Workers()
  workers.add(PeerId(1), "frame", 2)
  if each(false, true) { workers.set_slots(PeerId(1), each(0, 3)) }
  workers.remove(PeerId(1))
  expect workers.take_slot("frame", CallId(1)) is none
  expect workers.members.is_empty() and workers.lenders.is_empty() and workers.ready.is_empty()
}

test "a worker that still has a free slot neither loses its turn nor gains one" {
  var workers = Workers()
  workers.add(PeerId(1), "frame", 3)
  workers.add(PeerId(2), "frame", 3)
  workers.set_slots(PeerId(each(1, 2)), each(2, 3, 4))
  given = List.filled_by(4, call => workers.take_slot("frame", CallId(call)))
  expect given == [PeerId(1), PeerId(2), PeerId(1), PeerId(2)]
}
