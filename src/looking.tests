import ./farm { Farm }

test "a service is listed while it has a worker or an open call" {
  var farm = Farm(["frame", "idle"], slots: 2)
  farm.play(["spare: serve frame 1", "ann: call frame - 9000", "ann: call frame - 9000"])
  farm.play(["frame: call absent 1 9000"])
  expect farm.look("services")
    == ["list 3", "service absent 0 0 0 0 1", "service frame 2 3 1 1 0", "service idle 1 2 0 0 0"]

  farm.play(["frame: cancel 3"])
  _ = farm.leave("idle")
  expect farm.look("services") == ["list 1", "service frame 2 3 2 0 0"]
}

test "services come in byte order, 1,000 at a time, after a name that needn't be one's" {
  var farm = Farm(["a_", "a-", "a.", "a0", "aa", "a"])
  expect farm.look("services a").map(line => line.words().list()[1].text())
    == ["5", "a-", "a.", "a0", "a_", "aa"]

  for at in reverse 0..1001 { farm.play(["ann: call s{at.zero_pad(4)} - 9000"]) }
  expect farm.look("services b")
    == ["list 1000"] + List.filled_by(1000, at => "service s{at.zero_pad(4)} 0 0 0 0 1")
  expect farm.look("services s0999") == ["list 1", "service s1000 0 0 0 0 1"]
  expect farm.look("services s1000") == ["list 0"]
}

test "an answer shows no overdue call, nor one beside a free slot, even if the timer is late" {
  var farm = Farm(["frame"])
  farm.play(["op: operator sesame", "ann: call frame - 1000", "ann: call frame - 9000"])
  farm.now += 1s
  expect farm.send("op: services") == [
    "frame: stop 1 deadline",
    "ann: canceled 1 deadline",
    "frame: run 2 8000",
    "op: list 1\nservice frame 1 1 1 0 0",
  ]
}

test "a call is listed with its own worker, the time since it started, and the time that is left" {
  var farm = Farm(["frame"])
  farm.play(["ann: call frame - 9000 a", "ann: call frame - 8000 b", "ann: call frame - 7000"])
  farm.now += 1s
  farm.play(["spare: serve frame 1", "spare: call absent 2 60000  c "])
  farm.now += 500ms + 1us
  expect farm.look("calls -") == [
    "list 3",
    "open 1 frame working 10.0.0.1 1500 7499 a",
    "open 2 frame waiting 10.0.0.3 500 6499 b",
    "open 3 frame queued - 0 5499",
  ]
  expect farm.look("calls 2") == ["list 1", "open 4 absent queued - 0 6499  c "]
  expect farm.look(each("calls 2 4", "calls 1", "calls - 99")) == ["list 0"]
}

test "a label is 40 code points, queued or running, and the worker still gets the whole body" {
  (char, count) = (each("x", "é", "🎬"), each(39, 40, 41))
  var farm = Farm([])
  farm.play(["ann: call frame - 9000 {char.repeat(count)}"])
  label = char.repeat(min(count, 40))
  expect farm.look("calls -")[1] == "open 1 frame queued - 0 9000 {label}"
  expect farm.send("w: serve frame 1")[1] == "w: run 1 9000 {char.repeat(count)}"
  expect farm.look("calls -")[1] == "open 1 frame working 10.0.0.3 0 9000 {label}"
}
