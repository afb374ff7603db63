import ./backlog { line_overhead }
import ./protocol { CallRow }

const ann = PeerId(1)
const bo = PeerId(2)
const too_slow = Batch { text: "bye too_slow\n", is_last: true }

fn two_outboxes() -> Outboxes {
  var outboxes = Outboxes()
  for peer in [ann, bo] { outboxes.open(peer) }
  outboxes
}

fn done(body: Str) -> Message { :done(CallId(1), body) }

fn run(id: Int, body: Str) -> Message { :run(CallId(id), 1s, Frozen.of(body.text())) }

fn stop(id: Int) -> Message { :stop(CallId(id), :killed) }

fn answer(label: Str) -> Message {
  :answer(:calls([
    CallRow {
      id: CallId(1),
      service: "a",
      activity: :queued,
      address: none,
      held: 0s,
      time_left: 0s,
      label,
    },
  ]))
}

const long = "x".repeat(batch_size)

test "lines come out in order, a batch at a time" {
  var outboxes = two_outboxes()
  for body in ["a", long[..], "b", "c"] { outboxes.add(ann, done(body), limit: 1 << 20) }
  expect outboxes.take_batch(ann) == Batch { text: "done 1 a\ndone 1 {long}\n", is_last: false }
  expect outboxes.has_output(ann)
  expect outboxes.take_batch(ann) == Batch { text: "done 1 b\ndone 1 c\n", is_last: false }
  expect not outboxes.has_output(ann)
}

test "only unsent lines count toward the limit, and nothing follows an overflow" {
  var outboxes = two_outboxes()
  limit = "done 1 abc\n".size
  for body in ["abc", "def"] {
    outboxes.add(ann, done(body), limit)
    expect outboxes.take_batch(ann).text == "done 1 {body}\n"
  }

  // The first two are just one byte too many.
  for message in [done("a"), :ok, :ok] { outboxes.add(ann, message, limit) }
  expect outboxes.has_output(ann)
  expect outboxes.take_batch(ann) == too_slow
}

test "the slowest peer is the one that has kept a line waiting, however little it's owed" {
  var outboxes = two_outboxes()
  outboxes.add(ann, done(long), limit: 1 << 20)
  outboxes.add(bo, :ok, limit: 1 << 20)
  outboxes.add(ann, done(long), limit: 1 << 20)
  expect outboxes.take_batch(ann).text == "done 1 {long}\n"

  expect outboxes.drop_slowest() == bo
  expect outboxes.take_batch(bo) == too_slow
  expect outboxes.take_batch(ann).text == "done 1 {long}\n"

  expect outboxes.drop_slowest() is none
  expect not outboxes.has_output(ann)
}

// Several batches' worth, in characters that a piece of the usual size would split.
const long_label = "€".repeat(batch_size)
const long_answer = "list 1\nopen 1 a queued - 0 0 {long_label}\n"

fn Outboxes.take_all(edit self, peer: PeerId) -> Text {
  var text = ""
  while @has_output(peer) {
    batch = @take_batch(peer)
    expect batch.text.size < batch_size + max_line_size and not batch.is_cut_off
    text.add(batch.text)
    if batch.is_last { break }
  }

  text
}

test "a long answer is sent in pieces, with no other line among them" {
  var outboxes = two_outboxes()
  outboxes.add(ann, done("a"), limit: 1 << 20)
  outboxes.add(ann, answer(long_label), limit: 1 << 20)
  first = outboxes.take_batch(ann).text
  outboxes.add(ann, done("b"), limit: 1 << 20)
  expect outboxes.memory.of_kind(:answer) > long_answer.size
  expect first + outboxes.take_all(ann) == "done 1 a\n{long_answer}done 1 b\n"
  expect outboxes.memory == Memory {}
}

test "a peer that is dropped partway through an answer gets the rest, or else no goodbye" {
  var outboxes = two_outboxes()
  for _ in 0..2 { outboxes.add(ann, answer(long_label), limit: 1 << 20) }

  first = outboxes.take_batch(ann).text
  if each(false, true) {
    _ = outboxes.drop_slowest(:answer)
  } else {
    outboxes.add(ann, :ok, limit: 0)
  }

  expect not outboxes.is_open(ann)

  if each(false, true) {
    expect first + outboxes.take_all(ann) == "{long_answer}bye too_slow\n"
  } else {
    expect outboxes.drop_slowest(:answer) == ann
    expect outboxes.take_batch(ann) == Batch { text: "", is_last: true, is_cut_off: true }
  }

  expect outboxes.memory == Memory {}
}

test "only a peer that is owed an answer pays for answers, and answers cost nobody else" {
  var outboxes = two_outboxes()
  (first, second) = each((Kind.plain, Kind.answer), (Kind.answer, Kind.plain))
  for (peer, kind) in [(ann, first), (bo, second)] {
    outboxes.add(peer, if kind is :answer { answer("") } else { :ok }, limit: 99)
  }

  expect outboxes.drop_slowest(second, up_to: LineNumber(1)) is none
  expect outboxes.drop_slowest(second, up_to: LineNumber(2)) == bo
  expect outboxes.drop_slowest(second) is none
}

test "a stopped call is skipped whole, unless its `run` has been sent by then" {
  var outboxes = two_outboxes()
  for id in [1, 2, 3] { outboxes.add(ann, run(id, long), limit: 1 << 20) }
  for id in each([1, 2], [2, 1]) { outboxes.add(ann, stop(id), limit: 1 << 20) }
  expect outboxes.take_batch(ann).text == "run 1 1000 {long}\n"

  outboxes.skip_stopped(ann)
  expect outboxes.memory.of_kind(:stopped) == 0
  expect outboxes.take_all(ann) == "run 3 1000 {long}\nstop 1 killed\n"
  expect outboxes.memory == Memory {}
}

type Peer = Int where 1 <= it <= 2

type Step =
  | done(Peer, Text)
  | answer(Peer, Text)
  | run(Peer, Text)
  | end_call(Peer, u8)
  | stop(Peer, u8)
  | skip_stopped(Peer)
  | close(Peer)
  | read(Peer)
  | reopen(Peer)
  | drop_slowest(Kind)

test "the memory in use is that of the lines that are left" (steps: List<Step>) {
  var outboxes = two_outboxes()
  for at, step in steps {
    match step {
      :done(peer, body) => outboxes.add(PeerId(peer), done(body), limit: 60)
      :answer(peer, label) => outboxes.add(PeerId(peer), answer(label), limit: 60)
      :run(peer, body) => outboxes.add(PeerId(peer), run(at, body), limit: 60)
      :end_call(peer, age) => outboxes.end_call(PeerId(peer), CallId(at - age))
      :stop(peer, age) => outboxes.add(PeerId(peer), stop(at - age), limit: 60)
      :skip_stopped(peer) => outboxes.skip_stopped(PeerId(peer))
      :close(peer) => outboxes.close(PeerId(peer))
      :read(peer) => _ = outboxes.take_batch(PeerId(peer))
      :reopen(peer) => {
        outboxes.remove(PeerId(peer))
        outboxes.open(PeerId(peer))
      }
      :drop_slowest(kind) => _ = outboxes.drop_slowest(kind)
    }

    var left = List<Entry>()
    for peer in [ann, bo] {
      var backlog = copy outboxes.outboxes.at(peer).backlog
      while take backlog.pop() is some(entry) { left.push(entry) }
    }

    for kind in Kind.all {
      expect outboxes.memory.of_kind(kind)
        == left.filter(entry => entry.kind == kind).sum(entry => entry.line.size() + line_overhead)
    }
  }
}
