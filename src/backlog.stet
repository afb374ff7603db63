// One peer's unsent lines, and the memory that they take.
import shared_state { Visitor }
import ./line { Line }
import ./protocol { CallId, Message }
import ./spool { Position, Spool }

// About what a line takes in memory besides its text.
pub const line_overhead = 64

// Each kind of line has its own share of the memory.
pub type Kind =
  | plain
  // An answer to a question may be far larger than a batch, so it's sent in pieces.
  | answer
  // The `run` of an open call takes the room that the call was given when it was accepted.
  | run
  // The `run` and `stop` of a call that ended before either was sent. Both may be skipped.
  | stopped

// The bytes that some lines take, for each Kind.
pub data Memory { bytes: [Int; Kind.all.size] = [0; Kind.all.size] }

pub fn Memory.of_kind(self, kind: Kind) -> Int { @bytes[Int(kind)] }

fn Memory.add(edit self, kind: Kind, bytes: Int) { @bytes[Int(kind)] += bytes }

// Follows a change in one part of the total.
pub fn Memory.update(edit self, before: Memory, after: Memory) {
  for kind in Kind.all { @add(kind, after.of_kind(kind) - before.of_kind(kind)) }
}

// A later line has a larger number, whichever peer it's for.
pub type LineNumber = distinct Int

// A `run` line `starts` a call.
pub data Entry { number: LineNumber, kind: Kind, line: Line, starts: CallId? = none }

pub fn Entry.new(number: LineNumber, message: Message) -> Entry {
  line = message.line()
  match message {
    :answer(_) => Entry { number, kind: :answer, line }
    :run(id, _, _) => Entry { number, kind: :run, line, starts: id }
    else => Entry { number, kind: :plain, line }
  }
}

fn Entry.memory(self) -> Int { @line.size() + line_overhead }

pub type Backlog {
  entries: Spool<Entry> = Spool(),
  pub readonly size: Size = 0,  // The bytes that there are to send.
  pub readonly memory: Memory = Memory {},
}

pub fn Backlog.new() -> Backlog { Backlog {} }

pub fn Backlog.visit_tables(edit self, edit visitor: Visitor) {
  @entries.visit_tables(edit visitor)
}

pub fn Backlog.is_empty(self) -> Bool { @entries.is_empty() }

pub fn Backlog.first(self) -> read Entry? { @entries.first() }

pub fn Backlog.has(self, position: Position) -> Bool { @entries.has(position) }

pub fn Backlog.push(edit self, take entry: Entry) -> Position {
  @size += entry.line.size()
  @memory.add(entry.kind, entry.memory())
  @entries.push_back(entry)
}

pub fn Backlog.pop(edit self) -> Entry? {
  entry = try @entries.pop_front()
  @subtract(entry)
  entry
}

pub fn Backlog.remove(edit self, position: Position) {
  @subtract(@entries.remove(position) else panic("a line is removed just once"))
}

fn Backlog.subtract(edit self, entry: Entry) {
  @size -= entry.line.size()
  @memory.add(entry.kind, -entry.memory())
}

pub fn Backlog.set_kind(edit self, position: Position, kind: Kind) {
  edit entry = @entries.at_to_edit(position)
  @memory.add(entry.kind, -entry.memory())
  @memory.add(kind, entry.memory())
  entry.kind = kind
}
