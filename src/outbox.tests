const ann = PeerId(1)
const bo = PeerId(2)
const too_slow = Batch { text: "bye too_slow\n", is_last: true }

fn two_outboxes() -> Outboxes {
  var outboxes = Outboxes()
  for peer in [ann, bo] { outboxes.open(peer) }
  outboxes
}

test "lines come out in order, a batch at a time" {
  var outboxes = two_outboxes()
  long = "x".repeat(batch_size)
  for line in ["a", long[..], "b", "c"] { outboxes.add(ann, line, limit: 1 << 20) }
  expect outboxes.take_batch(ann) == Batch { text: "a{long}", is_last: false }
  expect outboxes.has_output(ann)
  expect outboxes.take_batch(ann) == Batch { text: "bc", is_last: false }
  expect not outboxes.has_output(ann)
}

test "only unsent lines count toward the limit, and nothing follows an overflow" {
  var outboxes = two_outboxes()
  outboxes.add(ann, "abc", limit: 3)
  expect outboxes.take_batch(ann).text == "abc"
  outboxes.add(ann, "def", limit: 3)
  expect outboxes.take_batch(ann).text == "def"

  for line in ["abc", "d", "e"] { outboxes.add(ann, line, limit: 3) }
  expect outboxes.has_output(ann)
  expect outboxes.take_batch(ann) == too_slow
}

test "the slowest peer is the one that has kept a line waiting, however little it's owed" {
  var outboxes = two_outboxes()
  long = "x".repeat(batch_size)
  outboxes.add(ann, long, limit: 1 << 20)
  outboxes.add(bo, "a", limit: 1 << 20)
  outboxes.add(ann, long, limit: 1 << 20)
  expect outboxes.take_batch(ann).text == long

  expect outboxes.drop_slowest() == bo
  expect outboxes.take_batch(bo) == too_slow
  expect outboxes.take_batch(ann).text == long

  expect outboxes.drop_slowest() is none
  expect not outboxes.has_output(ann)
}

// Several batches' worth, in characters that a piece of the usual size would split.
const long_answer = "€".repeat(batch_size)

fn Outboxes.take_all(edit self, peer: PeerId) -> Text {
  var text = ""
  while @has_output(peer) {
    batch = @take_batch(peer)
    expect batch.text.size < batch_size + max_line_size and not batch.is_cut_off
    text.add(batch.text)
    if batch.is_last { break }
  }

  text
}

test "a long answer is sent in pieces, with no other line among them" {
  var outboxes = two_outboxes()
  outboxes.add(ann, "a", limit: 1 << 20)
  outboxes.add(ann, long_answer, limit: 1 << 20, kind: :answer)
  first = outboxes.take_batch(ann).text
  outboxes.add(ann, "b", limit: 1 << 20)
  expect outboxes.memory.answers > long_answer.size
  expect first + outboxes.take_all(ann) == "a{long_answer}b"
  expect outboxes.memory == Memory {}
}

test "a peer that is dropped partway through an answer gets the rest, or else no goodbye" {
  var outboxes = two_outboxes()
  for _ in 0..2 {
    outboxes.add(ann, long_answer, limit: 1 << 20, kind: :answer)
  }

  first = outboxes.take_batch(ann).text
  if each(false, true) {
    _ = outboxes.drop_slowest(:answer)
  } else {
    outboxes.add(ann, "a", limit: 0)
  }

  expect not outboxes.is_open(ann)

  if each(false, true) {
    expect first + outboxes.take_all(ann) == "{long_answer}bye too_slow\n"
  } else {
    expect outboxes.drop_slowest(:answer) == ann
    expect outboxes.take_batch(ann) == Batch { text: "", is_last: true, is_cut_off: true }
  }

  expect outboxes.memory == Memory {}
}

test "only a peer that is owed an answer pays for answers, and answers cost nobody else" {
  var outboxes = two_outboxes()
  (first, second) = each((Kind.plain, Kind.answer), (Kind.answer, Kind.plain))
  outboxes.add(ann, "a", limit: 9, kind: first)
  outboxes.add(bo, "b", limit: 9, kind: second)
  expect outboxes.drop_slowest(second, added_by: 1) is none
  expect outboxes.drop_slowest(second, added_by: 2) == bo
  expect outboxes.drop_slowest(second) is none
}

test "a stopped call is skipped whole, unless its `run` has been sent by then" {
  var outboxes = two_outboxes()
  runs = [1, 2, 3].map(id => Run(CallId(id), 1s, Frozen.of("x".repeat(batch_size))))
  for run in runs { outboxes.add_run(ann, run, limit: 1 << 20) }
  for id in each([1, 2], [2, 1]) {
    outboxes.add_stop(ann, CallId(id), "stop {id}\n", limit: 1 << 20)
  }

  expect outboxes.take_batch(ann).text == runs[0].line()

  outboxes.skip_stopped(ann)
  expect outboxes.memory.stopped == 0
  expect outboxes.take_all(ann) == "{runs[2].line()}stop 1\n"
  expect outboxes.memory == Memory {}
}

type Peer = Int where 1 <= it <= 2

type Step =
  | add(Peer, Text, Kind)
  | run(Peer, Text)
  | end_call(Peer, u8)
  | stop(Peer, u8)
  | skip_stopped(Peer)
  | close(Peer)
  | read(Peer)
  | reopen(Peer)
  | drop_slowest(Kind)

test "the memory in use is that of the lines that are left" (steps: List<Step>) {
  var outboxes = two_outboxes()
  for at, step in steps {
    match step {
      :add(peer, text, kind) => outboxes.add(PeerId(peer), text, limit: 20, kind: kind)
      :run(peer, body) =>
        outboxes.add_run(PeerId(peer), Run(CallId(at), 0s, Frozen.of(body)), limit: 20)
      :end_call(peer, age) => outboxes.end_call(PeerId(peer), CallId(at - age))
      :stop(peer, age) => outboxes.add_stop(PeerId(peer), CallId(at - age), "stop", limit: 20)
      :skip_stopped(peer) => outboxes.skip_stopped(PeerId(peer))
      :close(peer) => outboxes.close(PeerId(peer))
      :read(peer) => _ = outboxes.take_batch(PeerId(peer))
      :reopen(peer) => {
        outboxes.remove(PeerId(peer))
        outboxes.open(PeerId(peer))
      }
      :drop_slowest(kind) => _ = outboxes.drop_slowest(kind)
    }

    var plain = 0, answers = 0, runs = 0, stopped = 0
    for peer in [ann, bo] {
      var lines = copy outboxes.outboxes.at(peer).lines
      while lines.pop_front() is some(line) {
        size = line.size() + line_overhead
        match line.kind {
          :plain => plain += size
          :answer => answers += size
          :run => runs += size
          :stopped => stopped += size
        }
      }
    }

    expect outboxes.memory == Memory { plain, answers, runs, stopped }
  }
}
