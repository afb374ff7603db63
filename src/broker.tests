import ./farm { Farm }

// Call 1 is a frame, which has called 2 and 3 for textures. 2 has called 4 for geometry, and 5,
// which is queued. 6 is someone else's frame.
fn busy_farm() -> Farm {
  var farm = Farm(["frame", "texture", "geometry"], slots: 2)
  farm.play([
    "ann: call frame - 9000",
    "frame: call texture 1 9000",
    "frame: call texture 1 9000",
    "texture: call geometry 2 9000",
    "texture: call denoise 2 9000",
    "bo: call frame - 9000",
  ])

  farm
}

test "a call waits for a worker, and then for a slot" {
  var farm = Farm([])
  expect farm.send("ann: call frame - 9000 a") == ["ann: accepted 1 9000"]
  expect farm.send("ann: call frame - 9000 b") == ["ann: accepted 2 9000"]
  expect farm.send("w: serve frame 1") == ["w: ok", "w: run 1 9000 a"]
  expect farm.send("w: done 1 x") == ["w: ok", "ann: done 1 x", "w: run 2 9000 b"]
}

test "a child is told the time that its parent has left" {
  var farm = Farm(["frame", "texture"])
  farm.play(["ann: call frame - 9000"])
  farm.now += 2s
  expect farm.send("frame: call texture 1 60000")
    == ["frame: accepted 2 7000", "texture: run 2 7000"]
}

test "a free slot goes to the oldest tree" {
  var farm = Farm(["frame", "texture"])
  farm.play(["ann: call frame - 9000", "bo: call texture - 9000", "bo: call texture - 9000"])
  farm.play(["frame: call texture 1 9000"])
  expect farm.send("texture: done 2") == ["texture: ok", "bo: done 2", "texture: run 4 9000"]
}

test "a cancel reaches each descendant once, and no parent, sibling or stranger" {
  var farm = busy_farm()
  expect farm.send("frame: cancel 2") == [
    "frame: ok",
    "texture: stop 2 requested",
    "frame: canceled 2 requested",
    "geometry: stop 4 requested",
    "texture: canceled 4 requested",
    "texture: canceled 5 requested",
  ]
  expect farm.send("frame: cancel 2") == ["frame: refused not_open"]
  expect farm.send("geometry: done 4") == ["geometry: refused not_running"]
  farm.play(["texture: done 3", "frame: done 1", "frame: done 6"])
}

test "a call with open children can fail, but it can't be done" {
  var farm = busy_farm()
  expect farm.send("texture: done 2") == ["texture: refused has_open_children"]
  expect farm.send("texture: failed 2 no such map") == [
    "texture: ok",
    "frame: failed 2 no such map",
    "geometry: stop 4 parent_failed",
    "texture: canceled 4 parent_failed",
    "texture: canceled 5 parent_failed",
  ]
}

test "only a call's caller cancels it, and only its worker answers it or calls under it" {
  var farm = busy_farm()
  expect farm.send(each("bo: cancel 1", "frame: cancel 1", "ann: cancel 2"))[0]
    .ends_with("not_open")
  for line in ["done 3", "failed 3", "call frame 3 9000", "call frame 5 9000", "done 99"] {
    expect farm.send("frame: {line}") == ["frame: refused not_running"]
  }
}

test "an operator kills a call and its descendants, and its parent carries on" {
  var farm = busy_farm()
  farm.play(["op: operator sesame"])
  expect farm.send("op: cancel 2") == ["op: refused not_open"]
  expect farm.send("op: kill 2") == [
    "op: ok",
    "texture: stop 2 killed",
    "frame: canceled 2 killed",
    "geometry: stop 4 killed",
    "texture: canceled 4 killed",
    "texture: canceled 5 killed",
  ]
  expect farm.send(each("op: kill 2", "op: kill 99")) == ["op: refused not_open"]
  farm.play(["texture: done 3", "frame: done 1", "frame: done 6"])
}

test "only the whole key makes an operator, who stays one until it leaves" {
  var farm = busy_farm()
  wrong = each("", "sesam", "sesame ", " sesame", "Sesame")
  for line in ["operator {wrong}", "kill 1", "kill 99"] {
    expect farm.send("ann: {line}") == ["ann: refused denied"]
  }

  farm.play(["ann: operator sesame"])
  expect farm.send("ann: operator {wrong}") == ["ann: refused denied"]
  expect farm.send("bo: kill 6") == ["bo: refused denied"]
  farm.play(["ann: kill 6", "ann: serve denoise 1", "ann: call frame - 9000"])
  _ = farm.leave("ann")
  expect farm.send("ann: kill 1") == ["ann: refused denied"]
}

test "a lost worker's calls are canceled, with their descendants" {
  var farm = busy_farm()
  expect farm.leave("texture") == [
    "frame: canceled 2 worker_lost",
    "geometry: stop 4 worker_lost",
    "frame: canceled 3 worker_lost",
  ]
}

test "a lost caller's slot goes to the next caller, and not to its own queued call" {
  var farm = Farm(["frame"])
  farm.play(["ann: call frame - 9000", "ann: call frame - 9000", "bo: call frame - 9000"])
  expect farm.leave("ann") == ["frame: stop 1 caller_lost", "frame: run 3 9000"]
}

test "a deadline ends a call and its descendants, and not a moment early" {
  var farm = Farm(["frame", "texture"])
  farm.play(["ann: call frame - 9000", "frame: call texture 1 60000", "frame: call texture 1 2000"])
  expect farm.wait(2s) == ["frame: canceled 3 deadline"]
  expect farm.wait(7s - 1us) == []
  expect farm.wait(1us) == [
    "frame: stop 1 deadline",
    "ann: canceled 1 deadline",
    "texture: stop 2 deadline",
    "frame: canceled 2 deadline",
  ]
  expect farm.broker.next_deadline() is none
}

test "an overdue call isn't answered or started, even if the timer is late" {
  var farm = Farm(["frame"])
  farm.play(["ann: call frame - 1000", "ann: call frame - 2000"])
  farm.now += 2s
  expect farm.send("frame: done 1") == [
    "frame: stop 1 deadline",
    "ann: canceled 1 deadline",
    "ann: canceled 2 deadline",
    "frame: refused not_running",
  ]
}

test "a lost peer's slot doesn't go to an overdue call, even if the timer is late" {
  var farm = Farm(["frame"])
  farm.play(["ann: call frame - 9000", "bo: call frame - 1000", "cy: call frame - 9000"])
  farm.now += 1s
  expect farm.leave("ann")
    == ["bo: canceled 2 deadline", "frame: stop 1 caller_lost", "frame: run 3 8000"]
}

// The lines that tell callers of the circles that were broken.
fn Farm.circles(edit self) -> List<Text> { @break_deadlocks().filter(line => line.contains("#")) }

test "a callback to a full service is a deadlock" {
  var farm = Farm(["frame", "texture", "geometry"])
  farm.play([
    "ann: call frame - 9000",
    "frame: call texture 1 9000",
    "texture: call geometry 2 9000",
  ])
  expect farm.break_deadlocks() == []

  farm.play(["geometry: call texture 3 9000"])
  expect farm.break_deadlocks() == [
    "frame: stop 1 deadlock",
    "ann: canceled 1 deadlock texture#2 calls geometry#3 calls texture#4 waits_behind texture#2",
    "texture: stop 2 deadlock",
    "frame: canceled 2 deadlock",
    "geometry: stop 3 deadlock",
    "texture: canceled 3 deadlock",
    "geometry: canceled 4 deadlock",
  ]
}

test "there is no deadlock while a holder is working, or waits for a worker to dial" {
  var farm = Farm(["frame"], slots: 2)
  farm.play(["ann: call frame - 9000", "bo: call frame - 9000", "frame: call frame 1 9000"])
  expect farm.break_deadlocks() == []

  farm.play(["frame: call denoise 2 9000"])
  expect farm.break_deadlocks() == []
}

test "an overdue call is no part of a deadlock, even if the timer is late" {
  var farm = Farm(["frame"])
  farm.play(["ann: call frame - 9000", "frame: call frame 1 1000"])
  farm.now += 1s
  expect farm.break_deadlocks() == ["frame: canceled 2 deadline"]
  farm.play(["frame: done 1"])
}

test "losing the only worker that could free a slot makes a deadlock" {
  var farm = Farm(["frame"])
  farm.play(["spare: serve frame 1", "ann: call frame - 9000", "bo: call frame - 9000"])
  farm.play(["frame: call frame 1 9000"])
  expect farm.break_deadlocks() == []

  _ = farm.leave("spare")
  expect farm.circles() == ["ann: canceled 1 deadlock frame#1 calls frame#3 waits_behind frame#1"]
}

test "of two trees that cost the same the younger goes, and the other gets its slot" {
  var farm = Farm(["frame", "texture"])
  farm.play(["ann: call frame - 9000", "bo: call texture - 9000", "cy: call texture - 9000"])
  farm.play(["frame: call texture 1 9000", "texture: call frame 2 9000"])
  expect farm.break_deadlocks() == [
    "texture: stop 2 deadlock",
    "bo: canceled 2 deadlock texture#2 calls frame#5 waits_behind frame#1 calls texture#4 waits_behind texture#2",
    "texture: canceled 5 deadlock",
    "texture: run 4 9000",
  ]
}

test "work that a tree has finished counts toward its cost" {
  var farm = Farm(["frame", "geometry"], slots: 2)
  farm.play(["ann: call frame - 9000"])
  farm.now += 1s
  farm.play(["bo: call frame - 9000", "frame: call geometry 2 9000"])
  farm.now += 2s
  farm.play(["geometry: done 3", "frame: call frame 1 9000", "frame: call frame 2 9000"])

  // Ann's tree has held a slot for 3 s, and Bo's has held two for 2 s each.
  expect farm.circles() == ["ann: canceled 1 deadlock frame#1 calls frame#4 waits_behind frame#1"]
}

test "a cheaper tree is spared if it's only stuck behind the deadlock" {
  var farm = Farm(["frame", "texture"])
  farm.play(["ann: call texture - 9000"])
  farm.now += 1s
  farm.play(["bo: call frame - 9000", "frame: call texture 2 9000", "cy: call frame - 9000"])
  farm.play(["texture: call texture 1 9000"])
  expect farm.circles()
    == ["ann: canceled 1 deadlock texture#1 calls texture#5 waits_behind texture#1"]
}

test "two separate deadlocks lose one tree each" {
  var farm = Farm(["frame", "texture"])
  farm.play(["ann: call frame - 9000", "bo: call texture - 9000"])
  farm.play(["frame: call frame 1 9000", "texture: call texture 2 9000"])
  expect farm.circles().sorted() == [
    "ann: canceled 1 deadlock frame#1 calls frame#3 waits_behind frame#1",
    "bo: canceled 2 deadlock texture#2 calls texture#4 waits_behind texture#2",
  ]
}

test "lowering the only slots that could come free makes a deadlock" {
  var farm = Farm(["frame"])
  farm.play(["spare: serve frame 1", "ann: call frame - 9000", "bo: call frame - 9000"])
  farm.play(["frame: call frame 1 9000"])
  expect farm.break_deadlocks() == []

  farm.play(["spare: slots 0"])
  expect farm.circles() == ["ann: canceled 1 deadlock frame#1 calls frame#3 waits_behind frame#1"]
  farm.play(["spare: done 2"])
}

test "a working call whose end would free no slot is no way out of a deadlock, and no part of it" {
  var farm = Farm(["frame"], slots: 2)
  farm.play(["ann: call frame - 9000", "bo: call frame - 9000", "frame: call frame 1 9000"])
  farm.play(["frame: slots {each(0, 2)}"])
  expect farm.break_deadlocks() == []

  farm.play(["frame: slots 1"])
  expect farm.circles() == ["ann: canceled 1 deadlock frame#1 calls frame#3 waits_behind frame#1"]
  farm.play(["frame: done 2"])
}

test "a cheaper tree is spared if its worker has no slots to free" {
  var farm = Farm(["frame"])
  farm.play(["spare: serve frame 1", "ann: call frame - 9000", "bo: call frame - 9000"])
  farm.play(["spare: slots 0", "frame: call frame 1 9000", "spare: call frame 2 9000"])
  expect farm.circles() == ["ann: canceled 1 deadlock frame#1 calls frame#3 waits_behind frame#1"]
  farm.play(["frame: done 4", "spare: done 2"])
}

test "a deadlocked worker that is over its number loses trees until it has room" {
  var farm = Farm(["frame"], slots: 3)
  for _ in 1..=3 { farm.play(["ann: call frame - 9000"]) }
  farm.play(["frame: slots 2"])
  for id in 1..=3 { farm.play(["frame: call frame {id} 9000"]) }
  expect farm.circles() == [
    "ann: canceled 3 deadlock frame#3 calls frame#6 waits_behind frame#3",
    "ann: canceled 2 deadlock frame#2 calls frame#5 waits_behind frame#2",
  ]
  farm.play(["frame: done 4", "frame: done 1"])
}

// Has a worker call for a preview under each of its frames, and then go down to one slot.
fn Farm.wait_for_previews(edit self, worker: Str, frames: [Int]) {
  for id in frames { @play(["{worker}: call frame {id} 600000"]) }
  @play(["{worker}: slots 1"])
  expect @break_deadlocks() == []
}

// Takes away the spare worker's slot a second later, and returns the circles and starts that
// follow.
fn Farm.drain_spare(edit self) -> List<Text> {
  @now += 1s
  @play(["spare: slots 0"])
  @break_deadlocks().filter(line => line.contains("#") or line.contains(": run "))
}

test "a deadlock among workers that are over their numbers costs only one worker's trees" {
  var farm = Farm([])
  farm.play(["spare: serve frame 1", "ann: call frame - 600000"])
  farm.play(["f: serve frame 3", "g: serve frame 3"])
  gap = each(0ms, 1ms)
  for _ in 2..=7 {
    farm.play(["ann: call frame - 600000"])
    farm.now += gap
  }

  farm.wait_for_previews("f", [2, 4, 6])
  farm.wait_for_previews("g", [3, 5, 7])
  expect farm.drain_spare() == [
    "ann: canceled 7 deadlock frame#7 calls frame#13 waits_behind frame#7",
    "ann: canceled 5 deadlock frame#5 calls frame#12 waits_behind frame#5",
    "ann: canceled 3 deadlock frame#3 calls frame#11 waits_behind frame#3",
    "g: run 8 {(599s - gap * 6).ms()}",
  ]
}

// `f` has room once tree 2 is gone, and `g`, which dials later, once 3, 4 and 5 are.
fn farm_with_two_prices(delay: Duration) -> Farm {
  var farm = Farm([])
  farm.play(["spare: serve frame 1", "ann: call frame - 600000"])
  farm.play(["f: serve frame 1", "ann: call frame - 600000"])
  farm.now += delay
  farm.play(["g: serve frame 3"])
  for _ in 3..=5 { farm.play(["ann: call frame - 600000"]) }
  farm.wait_for_previews("f", [2])
  farm.wait_for_previews("g", [3, 4, 5])
  farm
}

test "one tree goes in place of several cheaper ones that cost more together" {
  var farm = farm_with_two_prices(each(0ms, 1ms, 1999ms))
  expect farm.drain_spare()
    == ["ann: canceled 2 deadlock frame#2 calls frame#6 waits_behind frame#2", "f: run 7 599000"]
}

test "several younger trees go in place of one that costs as much as them all, or more" {
  delay = each(2s, 4s)
  var farm = farm_with_two_prices(delay)
  expect farm.drain_spare() == [
    "ann: canceled 5 deadlock frame#5 calls frame#9 waits_behind frame#5",
    "ann: canceled 4 deadlock frame#4 calls frame#8 waits_behind frame#4",
    "ann: canceled 3 deadlock frame#3 calls frame#7 waits_behind frame#3",
    "g: run 6 {(599s - delay).ms()}",
  ]
}

test "a tree that holds two of a worker's slots frees both, and is paid for once" {
  var farm = Farm([])
  farm.play(["spare: serve frame 1", "ann: call frame - 600000"])
  farm.play(["f: serve frame 1", "ann: call frame - 600000"])
  farm.now += 2s
  farm.play(["g: serve frame 2", "ann: call frame - 600000", "g: call frame 3 600000"])
  farm.wait_for_previews("f", [2])
  farm.wait_for_previews("g", [4])

  // Tree 2 has held one slot for 3 s, and tree 3 has held two for 1 s each.
  expect farm.drain_spare() == [
    "ann: canceled 3 deadlock frame#3 calls frame#4 calls frame#6 waits_behind frame#3",
    "g: run 5 597000",
  ]
}

test "one worker's calls over its number take no room from another" {
  var farm = Farm(["frame"], slots: 3)
  for _ in 1..=4 { farm.play(["ann: call frame - 9000"]) }
  farm.play(["frame: slots 1", "spare: serve frame 1"])
  for id in 1..=3 { farm.play(["frame: call frame {id} 9000"]) }
  expect farm.break_deadlocks() == []
  expect farm.send("spare: done 4") == ["spare: ok", "ann: done 4", "spare: run 5 9000"]
}

test "an overdue call's slot isn't handed out after it was given up, even if the timer is late" {
  var farm = Farm(["frame"])
  farm.play(["ann: call frame - 1000", "ann: call frame - 9000"])
  farm.now += 1s
  expect farm.send("frame: slots 0")
    == ["frame: stop 1 deadline", "ann: canceled 1 deadline", "frame: ok"]
}

test "nothing is kept once every peer has left" {
  var farm = busy_farm()
  for name in ["ann", "frame", "texture", "geometry", "bo"] { _ = farm.leave(name) }

  broker = farm.broker
  expect broker.calls.is_empty() and broker.queues.is_empty() and broker.calls_made.is_empty()
  expect broker.slot_time_spent.is_empty() and broker.next_deadline() is none
  expect broker.addresses.is_empty()
}

test "a backlog of new trees leaves room for the running ones" {
  var farm = Farm([])
  farm.broker = Broker(Quotas { open_calls: 4 })
  farm.play(["frame: serve frame 1", "ann: call frame - 9000", "ann: call frame - 9000"])
  expect farm.send("bo: call frame - 9000") == ["bo: refused full"]

  farm.play(["frame: call texture 1 9000", "frame: call texture 1 9000"])
  expect farm.send("frame: call texture 1 9000") == ["frame: refused full"]
}

test "a peer's quota is its own, and counts only open calls" {
  var farm = Farm([])
  farm.broker = Broker(Quotas { calls_per_peer: 1 })
  farm.play(["ann: call frame - 9000"])
  expect farm.send("ann: call frame - 9000") == ["ann: refused full"]
  farm.play(["bo: call frame - 9000", "ann: cancel 1", "ann: call frame - 9000"])
}

test "the limit on services doesn't limit their workers" {
  var farm = Farm([])
  farm.broker = Broker(Quotas { services: 1 })
  farm.play(["a: serve frame 1", "b: serve frame 1"])
  if each(false, true) { farm.play(["a: slots 0", "b: slots 0"]) }
  expect farm.send("c: serve texture 1") == ["c: refused full"]
}
