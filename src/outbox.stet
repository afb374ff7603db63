// The lines that each peer has yet to be sent.
import shared_state { Table, Visitor }
import ./protocol { CallId, PeerId, Run, max_line_size }
import ./spool { Position, Spool }

// A connection holds its batch for as long as its peer doesn't read, so this has to fit in
// `memory.per_connection`.
const batch_size = 8 << 10

// About what a line takes in memory besides its text.
const line_overhead = 64

// Each kind of line has its own share of the memory.
pub type Kind =
  | plain
  // An answer to a question is kept as one line, even if it's a list, so that nothing comes inside
  // it. It may be far larger than a batch, so it's sent in pieces.
  | answer
  // The `run` of an open call takes the room that the call was given when it was accepted.
  | run

// A commit copies all that isn't frozen, but a short text is quicker to copy than to freeze.
type Stored = short(Text) | long(Frozen<Text>) | run(Frozen<Run>)

fn Stored.new(take text: Text) -> Stored {
  if text.size < 256 { :short(text) } else { :long(Frozen.of(text)) }
}

// A later line has a larger `number`, whichever peer it's for.
data Line { number: Int, kind: Kind, stored: Stored }

fn Line.size(self) -> Size {
  match @stored {
    :short(text) => text.size
    :long(text) => text.value.size
    :run(run) => run.line_size()
  }
}

fn Line.memory(self) -> Int { @size() + line_overhead }

// Adds the piece that comes after the first `taken` bytes. Only a long answer has more than one.
fn Line.write_piece(self, taken: Size, edit batch: Text) {
  match @stored {
    :short(text) => batch.add(text)
    :long(text) if @kind is :answer => batch.add(text.value[taken..].first_bytes(max_line_size))
    :long(text) => batch.add(text)
    :run(run) => batch.add(run.line())
  }
}

// What some lines take, in bytes.
pub data Memory { plain: Int = 0, answers: Int = 0, runs: Int = 0 }

pub fn Memory.of_kind(self, kind: Kind) -> Int {
  match kind {
    :plain => @plain
    :answer => @answers
    :run => @runs
  }
}

fn Memory.add(edit self, kind: Kind, bytes: Int) {
  match kind {
    :plain => @plain += bytes
    :answer => @answers += bytes
    :run => @runs += bytes
  }
}

// Follows a change in one part of the total.
fn Memory.update(edit self, before: Memory, after: Memory) {
  for kind in Kind.all { @add(kind, after.of_kind(kind) - before.of_kind(kind)) }
}

// Only an open outbox takes new lines. A closed one still sends those that it has.
type Status = open | closed | overflowed

type Outbox {
  lines: Spool<Line> = Spool(),
  runs: Table<CallId, Position> = Table(),  // Where the lines of that kind are.
  size: Size = 0,
  taken: Size = 0,  // How much of the first line has gone into batches.
  memory: Memory = Memory {},
  status: Status = :open,
  has_hung_up: Bool = false,  // Nothing more can be sent, though commands may be left to obey.
}

// If `is_last` is set, the connection ends after `text`. If `is_cut_off` is too, that is partway
// through an answer, where no goodbye may follow.
pub data Batch { text: Text, is_last: Bool, is_cut_off: Bool = false }

fn Outbox.visit_tables(edit self, edit visitor: Visitor) {
  @lines.visit_tables(edit visitor)
  @runs.visit(edit visitor)
}

// A peer that falls too far behind is disconnected, so that it never carries on after a gap. It's
// still sent the rest of an answer that has begun, unless it's given up on a second time.
fn Outbox.overflow(edit self) {
  begun = if @taken > 0 and @status is not :overflowed { @lines.pop_front() } else { none }
  self = Outbox { taken: @taken, status: :overflowed }
  if take begun is some(line) { @push(line) }
}

fn Outbox.add(edit self, take line: Line, limit: Size) {
  if @status is not :open { return }
  if @size + line.size() > limit { return @overflow() }

  @push(line)
}

fn Outbox.push(edit self, take line: Line) {
  @size += line.size()
  @memory.add(line.kind, line.memory())
  started: CallId? = if line.stored is :run(run) { run.id } else { none }
  position = @lines.push_back(line)
  if started is some(id) { @runs.put(id, position) }
}

// Once a call has ended, its unsent `run` has no room of its own.
fn Outbox.end_call(edit self, id: CallId) {
  position = copy @runs.get(id) else return
  @runs.remove(id)
  edit line = @lines.at_to_edit(position)
  @memory.add(line.kind, -line.memory())
  line.kind = :plain
  @memory.add(line.kind, line.memory())
}

fn Outbox.close(edit self) {
  @status = :closed
  for id in @runs.keys() { @end_call(id) }
}

fn Outbox.take_batch(edit self) -> Batch {
  if @status is :overflowed and @lines.is_empty() {
    if @taken > 0 { return Batch { text: "", is_last: true, is_cut_off: true } }
    return Batch { text: "bye too_slow\n", is_last: true }
  }

  var text = ""
  while text.size < batch_size and @lines.first() is some(line) {
    size_before = text.size
    line.write_piece(@taken, edit text)
    @taken += text.size - size_before
    if @taken == line.size() { @remove_first() }
  }

  Batch { text, is_last: @status is :closed and @lines.is_empty() }
}

fn Outbox.remove_first(edit self) {
  line = @lines.pop_front() else panic("a line was just sent")
  if line.stored is :run(run) { @runs.remove(run.id) }
  @size -= line.size()
  @memory.add(line.kind, -line.memory())
  @taken = 0
}

pub type Outboxes {
  outboxes: Table<PeerId, Outbox> = Table(),
  pub readonly lines_added: Int = 0,
  pub readonly memory: Memory = Memory {},
}

pub fn Outboxes.new() -> Outboxes { Outboxes {} }

pub fn Outboxes.visit_tables(edit self, edit visitor: Visitor) {
  @outboxes.visit_with_rows(edit visitor, Outbox.visit_tables)
}

// Edits a peer's outbox, and keeps the total of the memory in step.
fn Outboxes.change<R: Owned>(edit self, peer: PeerId, f: fn(edit Outbox) -> R) -> R {
  edit outbox = @outboxes.at_to_edit(peer)
  before = outbox.memory
  result = f(edit outbox)
  @memory.update(before, outbox.memory)
  result
}

pub fn Outboxes.open(edit self, peer: PeerId) { @outboxes.put(peer, Outbox {}) }

pub fn Outboxes.close(edit self, peer: PeerId) {
  if @is_open(peer) { @change(peer, outbox => outbox.close()) }
}

pub fn Outboxes.remove(edit self, peer: PeerId) {
  @memory.update(@outboxes.at(peer).memory, Memory {})
  @outboxes.remove(peer)
}

pub fn Outboxes.count(self) -> Size { @outboxes.size() }

pub fn Outboxes.is_open(self, peer: PeerId) -> Bool { @outboxes.at(peer).status is :open }

pub fn Outboxes.hang_up(edit self, peer: PeerId) { @outboxes.at_to_edit(peer).has_hung_up = true }

pub fn Outboxes.can_reach(self, peer: PeerId) -> Bool {
  @is_open(peer) and not @outboxes.at(peer).has_hung_up
}

pub fn Outboxes.has_answer(self, peer: PeerId) -> Bool { @outboxes.at(peer).memory.answers > 0 }

pub fn Outboxes.has_output(self, peer: PeerId) -> Bool {
  outbox = @outboxes.at(peer)
  outbox.status is not :open or not outbox.lines.is_empty()
}

// `limit` is how many bytes the peer may fall behind.
pub fn Outboxes.add(edit self, peer: PeerId, take text: Text, limit: Size, kind: Kind = :plain) {
  @add_line(peer, kind, Stored(text), limit)
}

pub fn Outboxes.add_run(edit self, worker: PeerId, take run: Run, limit: Size) {
  @add_line(worker, :run, :run(Frozen.of(run)), limit)
}

fn Outboxes.add_line(edit self, peer: PeerId, kind: Kind, take stored: Stored, limit: Size) {
  @lines_added += 1
  edit outbox = @outboxes.at_to_edit(peer)
  before = outbox.memory
  outbox.add(Line { number: @lines_added, kind, stored }, limit)
  @memory.update(before, outbox.memory)
}

pub fn Outboxes.end_call(edit self, worker: PeerId, id: CallId) {
  if @outboxes.at(worker).runs.has(id) { @change(worker, outbox => outbox.end_call(id)) }
}

pub fn Outboxes.take_batch(edit self, peer: PeerId) -> Batch {
  @change(peer, outbox => outbox.take_batch())
}

// Of the peers that are owed this kind of line, gives up on the one whose next line has waited
// longest, and returns it. That isn't always the one with the most to be sent, which may be reading
// as fast as it can. It's spared if that line came after the first `added_by`.
pub fn Outboxes.drop_slowest(edit self, kind: Kind = :plain, added_by: Int? = none) -> PeerId? {
  owed = @outboxes.keys_where((_, outbox) => outbox.memory.of_kind(kind) > 0)
  waiting = owed.filter_map(peer => ((try @outboxes.at(peer).lines.first()).number, peer))
  (number, slowest) = try waiting.min()
  if added_by is some(last) and number > last { return none }

  @change(slowest, outbox => outbox.overflow())
  slowest
}
