// The lines that each peer has yet to be sent.
import shared_state { Table, Visitor }
import ./backlog { Backlog, Entry, Kind, LineNumber, Memory }
import ./protocol { CallId, Goodbye, Message, PeerId, max_line_size }
import ./unsent_calls { UnsentCalls }

// A connection holds its batch for as long as its peer doesn't read, so this has to fit in
// `memory.per_connection`.
const batch_size = 8 << 10

// How many stopped calls one change skips, since that takes memory before it frees any.
const calls_per_skip = 250

// Only an open outbox takes new lines. A closed one still sends those that it has.
type Status = open | closed | overflowed

type Outbox {
  backlog: Backlog = Backlog(),
  calls: UnsentCalls = UnsentCalls(),
  taken: Size = 0,  // How much of the first line has gone into batches.
  status: Status = :open,
  has_hung_up: Bool = false,  // Nothing more can be sent, though commands may be left to obey.
}

// If `is_last` is set, the connection ends after `text`. If `is_cut_off` is too, that is partway
// through an answer, where no goodbye may follow.
pub data Batch { text: Text, is_last: Bool, is_cut_off: Bool = false }

fn Outbox.visit_tables(edit self, edit visitor: Visitor) {
  @backlog.visit_tables(edit visitor)
  @calls.visit_tables(edit visitor)
}

// A peer that falls too far behind is disconnected, so that it never carries on after a gap. It's
// still sent the rest of an answer that has begun, unless it's given up on a second time.
fn Outbox.overflow(edit self) {
  begun = if @taken > 0 and @status is not :overflowed { @backlog.pop() } else { none }
  self = Outbox { taken: @taken, status: :overflowed }
  if take begun is some(entry) { _ = @backlog.push(entry) }
}

fn Outbox.add(edit self, number: LineNumber, message: Message, limit: Size) {
  if @status is not :open { return }

  position = @backlog.push(Entry(number, message))
  @calls.note_added(edit @backlog, message, position)
  while @backlog.size > limit and @calls.has_stopped() { @calls.skip_oldest(edit @backlog) }
  if @backlog.size > limit { @overflow() }
}

// Leaves out the oldest of the calls that were stopped before the worker heard of them.
fn Outbox.skip_stopped(edit self) {
  for _ in 0..calls_per_skip { @calls.skip_oldest(edit @backlog) }
}

fn Outbox.close(edit self) {
  @status = :closed
  @calls.end_all(edit @backlog)
}

fn Outbox.take_batch(edit self) -> Batch {
  if @status is :overflowed and @backlog.is_empty() {
    if @taken > 0 { return Batch { text: "", is_last: true, is_cut_off: true } }
    return Batch { text: Goodbye.too_slow.line().text(), is_last: true }
  }

  var text = ""
  while text.size < batch_size and @backlog.first() is some(entry) {
    size_before = text.size
    if entry.kind is :answer {
      entry.line.write_piece(edit text, @taken, max_line_size)
    } else {
      entry.line.write(edit text)
    }

    @taken += text.size - size_before
    if @taken == entry.line.size() { @remove_first() }
  }

  Batch { text, is_last: @status is :closed and @backlog.is_empty() }
}

fn Outbox.remove_first(edit self) {
  entry = @backlog.pop() else panic("a line was just sent")
  @calls.note_sent(@backlog, entry)
  @taken = 0
}

pub type Outboxes {
  outboxes: Table<PeerId, Outbox> = Table(),
  pub readonly last_line: LineNumber = LineNumber(0),
  pub readonly memory: Memory = Memory {},
}

pub fn Outboxes.new() -> Outboxes { Outboxes {} }

pub fn Outboxes.visit_tables(edit self, edit visitor: Visitor) {
  @outboxes.visit_with_rows(edit visitor, Outbox.visit_tables)
}

// Edits a peer's outbox, and keeps the total of the memory in step.
fn Outboxes.change<R: Owned>(edit self, peer: PeerId, f: fn(edit Outbox) -> R) -> R {
  edit outbox = @outboxes.at_to_edit(peer)
  before = outbox.backlog.memory
  result = f(edit outbox)
  @memory.update(before, outbox.backlog.memory)
  result
}

pub fn Outboxes.open(edit self, peer: PeerId) { @outboxes.put(peer, Outbox {}) }

pub fn Outboxes.close(edit self, peer: PeerId) {
  if @is_open(peer) { @change(peer, outbox => outbox.close()) }
}

pub fn Outboxes.remove(edit self, peer: PeerId) {
  @memory.update(@outboxes.at(peer).backlog.memory, Memory {})
  @outboxes.remove(peer)
}

pub fn Outboxes.count(self) -> Size { @outboxes.size() }

pub fn Outboxes.is_open(self, peer: PeerId) -> Bool { @outboxes.at(peer).status is :open }

pub fn Outboxes.hang_up(edit self, peer: PeerId) { @outboxes.at_to_edit(peer).has_hung_up = true }

pub fn Outboxes.can_reach(self, peer: PeerId) -> Bool {
  @is_open(peer) and not @outboxes.at(peer).has_hung_up
}

pub fn Outboxes.has_answer(self, peer: PeerId) -> Bool {
  @outboxes.at(peer).backlog.memory.of_kind(:answer) > 0
}

pub fn Outboxes.has_output(self, peer: PeerId) -> Bool {
  outbox = @outboxes.at(peer)
  outbox.status is not :open or not outbox.backlog.is_empty()
}

// `limit` is how many bytes the peer may fall behind.
pub fn Outboxes.add(edit self, peer: PeerId, message: Message, limit: Size) {
  number = LineNumber(Int(@last_line) + 1)
  @last_line = number
  @change(peer, outbox => outbox.add(number, message, limit))
}

pub fn Outboxes.skip_stopped(edit self, worker: PeerId) {
  @change(worker, outbox => outbox.skip_stopped())
}

// Notes that the worker has answered a call, which it may do before it has been sent the `run`.
pub fn Outboxes.end_call(edit self, worker: PeerId, id: CallId) {
  if @outboxes.at(worker).calls.is_open(id) {
    @change(worker, outbox => outbox.calls.end(edit outbox.backlog, id))
  }
}

pub fn Outboxes.take_batch(edit self, peer: PeerId) -> Batch {
  @change(peer, outbox => outbox.take_batch())
}

// Of the peers that are owed this kind of line, returns the one whose next line has waited longest.
// That isn't always the one with the most to be sent, which may be reading as fast as it can. It's
// spared if that line came after `up_to`.
pub fn Outboxes.slowest(self, kind: Kind, up_to: LineNumber? = none) -> PeerId? {
  owed = @outboxes.keys_where((_, outbox) => outbox.backlog.memory.of_kind(kind) > 0)
  waiting = owed.filter_map(peer => ((try @outboxes.at(peer).backlog.first()).number, peer))
  (number, slowest) = try waiting.min()
  if up_to is some(last) and number > last { return none }
  slowest
}

pub fn Outboxes.drop_slowest(edit self, kind: Kind = :plain, up_to: LineNumber? = none) -> PeerId? {
  slowest = try @slowest(kind, up_to)
  @change(slowest, outbox => outbox.overflow())
  slowest
}
