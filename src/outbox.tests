test "lines come out in order, a batch at a time" {
  var outbox = Outbox()
  long = "x".repeat(batch_size)
  for line in ["a", long[..], "b", "c"] { outbox.add(line, limit: 1 << 20) }
  expect outbox.take_batch() == Batch { text: "a{long}", is_last: false }
  expect outbox.has_output()
  expect outbox.take_batch() == Batch { text: "bc", is_last: false }
  expect not outbox.has_output()
}

test "only unsent lines count toward the limit, and nothing follows an overflow" {
  var outbox = Outbox()
  outbox.add("abc", limit: 3)
  expect outbox.take_batch().text == "abc"
  outbox.add("def", limit: 3)
  expect outbox.take_batch().text == "def"

  for line in ["abc", "d", "e"] { outbox.add(line, limit: 3) }
  expect outbox.has_output()
  expect outbox.take_batch() == Batch { text: "bye too_slow\n", is_last: true }
}
