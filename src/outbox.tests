const ann = PeerId(1)
const bo = PeerId(2)
const too_slow = Batch { text: "bye too_slow\n", is_last: true }

fn two_outboxes() -> Outboxes {
  var outboxes = Outboxes()
  for peer in [ann, bo] { outboxes.open(peer) }
  outboxes
}

test "lines come out in order, a batch at a time" {
  var outboxes = two_outboxes()
  long = "x".repeat(batch_size)
  for line in ["a", long[..], "b", "c"] { outboxes.add(ann, line, limit: 1 << 20) }
  expect outboxes.take_batch(ann) == Batch { text: "a{long}", is_last: false }
  expect outboxes.has_output(ann)
  expect outboxes.take_batch(ann) == Batch { text: "bc", is_last: false }
  expect not outboxes.has_output(ann)
}

test "only unsent lines count toward the limit, and nothing follows an overflow" {
  var outboxes = two_outboxes()
  outboxes.add(ann, "abc", limit: 3)
  expect outboxes.take_batch(ann).text == "abc"
  outboxes.add(ann, "def", limit: 3)
  expect outboxes.take_batch(ann).text == "def"

  for line in ["abc", "d", "e"] { outboxes.add(ann, line, limit: 3) }
  expect outboxes.has_output(ann)
  expect outboxes.take_batch(ann) == too_slow
}

test "the slowest peer is the one that has kept a line waiting, however little it's owed" {
  var outboxes = two_outboxes()
  long = "x".repeat(batch_size)
  outboxes.add(ann, long, limit: 1 << 20)
  outboxes.add(bo, "a", limit: 1 << 20)
  outboxes.add(ann, long, limit: 1 << 20)
  expect outboxes.take_batch(ann).text == long

  expect outboxes.drop_slowest() == bo
  expect outboxes.take_batch(bo) == too_slow
  expect outboxes.take_batch(ann).text == long

  expect outboxes.drop_slowest() is none
  expect not outboxes.has_output(ann)
}

type Peer = Int where 1 <= it <= 2
type Step = add(Peer, Text) | read(Peer) | reopen(Peer) | drop_slowest

test "the memory in use is that of the lines that are left" (steps: List<Step>) {
  var outboxes = two_outboxes()
  for step in steps {
    match step {
      :add(peer, text) => outboxes.add(PeerId(peer), text, limit: 20)
      :read(peer) => _ = outboxes.take_batch(PeerId(peer))
      :reopen(peer) => {
        outboxes.remove(PeerId(peer))
        outboxes.open(PeerId(peer))
      }
      :drop_slowest => _ = outboxes.drop_slowest()
    }

    var memory = 0
    for peer in [ann, bo] {
      var lines = copy outboxes.outboxes.at(peer).lines
      while lines.pop_front() is some(line) { memory += line.text.size + line_overhead }
    }

    expect outboxes.memory == memory
  }
}
