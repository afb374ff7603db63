import ./farm { Farm }

fn Farm.why(edit self, id: Int) -> Text { @look("why {id}").join("\n") }

test "one child with no worker blocks its parent, and a path is the shortest of its verdict" {
  var farm = Farm(["frame"])
  farm.play(["texture: serve texture 2", "ann: call frame - 600000"])
  farm.play(["frame: call texture 1 600000", "frame: call light 1 600000"])
  expect farm.why(1) == "blocked frame#1 calls light#3"

  farm.play(["light: serve light 1"])
  expect farm.why(1) == "moving frame#1 calls texture#2"

  farm.play(["texture: call texture 2 600000"])
  expect farm.why(1) == "moving frame#1 calls light#3"
  expect farm.why(4) == "moving texture#4"
}

test "a queued call is moving while any holder of its service's slots is" {
  var farm = Farm(["frame"], slots: 2)
  for _ in 0..3 { farm.play(["ann: call frame - 600000"]) }
  farm.play(["frame: call absent 1 600000"])
  expect farm.why(3) == "moving frame#3 waits_behind frame#2"

  farm.play(["frame: call absent 2 600000"])
  expect farm.why(3) == "blocked frame#3 waits_behind frame#1 calls absent#4"
}

test "a path's length is counted in calls, and a tie goes to the lower id where two first differ" {
  var farm = Farm(["frame", "texture", "light", "geometry"])
  farm.play(["ann: call frame - 9000", "bo: call texture - 9000"])
  farm.play([
    "frame: call texture 1 9000",
    "frame: call light 1 9000",
    "light: call geometry 4 9000",
  ])
  expect farm.why(1) == "moving frame#1 calls texture#3 waits_behind texture#2"

  // The first worker now holds the higher id.
  farm.play(["spare: serve texture 1", "texture: done 2"])
  farm.play(["bo: call texture - 9000", "bo: call texture - 9000"])
  expect farm.why(7) == "moving texture#7 waits_behind texture#3"
}

test "a path leaves out a nearer end that is behind a deadlocked call" {
  var farm = Farm(["frame", "texture", "light"])
  farm.play(["spare: serve frame 1", "ann: call frame - 9000", "ann: call frame - 9000"])
  farm.play(["frame: call absent 1 9000", "frame: call texture 1 9000"])
  farm.play(["texture: call texture 4 9000", "spare: call light 2 9000"])
  farm.play(["light: call absent 6 9000", "ann: call frame - 9000"])
  expect farm.why(8) == "blocked frame#8 waits_behind frame#2 calls light#6 calls absent#7"
  expect farm.why(each(1, 4, 5)) == "deadlocked"
  expect farm.why(3) == "blocked absent#3"

  // Asking broke no deadlock, and nor did it call off the search.
  expect farm.break_deadlocks().has("frame: stop 1 deadlock")
}

test "a peer that isn't an operator may ask only about the calls that it made" {
  var farm = Farm(["frame"])
  farm.play(["ann: call frame - 9000", "frame: call absent 1 9000"])
  expect farm.send("ann: why 1") == ["ann: blocked frame#1 calls absent#2"]
  expect farm.send("frame: why 2") == ["frame: blocked absent#2"]
  (name, id) = each(("ann", 2), ("ann", 3), ("frame", 1), ("bo", 1))
  expect farm.send("{name}: why {id}") == ["{name}: refused not_open"]
  expect farm.why(3) == "refused not_open"
}

test "a call is blocked while its service has no slots, even behind a working call" {
  var farm = Farm(["frame"])
  farm.play(["ann: call frame - 9000", "ann: call frame - 9000", "frame: slots 0"])
  expect farm.why(1) == "moving frame#1"
  expect farm.why(2) == "blocked frame#2"

  farm.play(["frame: call frame 1 9000"])
  expect farm.why(1) == "blocked frame#1 calls frame#3"
}

test "a queued call is moving only if enough of one worker's calls are" {
  var farm = Farm(["frame"], slots: 3)
  for _ in 1..=4 { farm.play(["ann: call frame - 9000"]) }
  farm.play(["frame: call absent 3 9000", "frame: slots 2"])
  expect farm.why(4) == "moving frame#4 waits_behind frame#1"

  farm.play(["frame: slots 1"])
  expect farm.why(4) == "blocked frame#4 waits_behind frame#3 calls absent#5"
}

test "a path doesn't lead behind a call whose worker will never have room" {
  var farm = Farm(["frame"], slots: 2)
  for _ in 1..=4 { farm.play(["ann: call frame - 9000"]) }
  farm.play(["spare: serve frame 1", "frame: call absent 2 9000", "frame: slots {each(0, 1)}"])
  expect farm.why(4) == "moving frame#4 waits_behind frame#3"
}
