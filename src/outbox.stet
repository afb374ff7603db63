// The lines that a peer has yet to be sent.
import shared_state { Queue, Visitor }

const batch_size = 64 << 10

pub type Outbox { lines: Queue<Text> = Queue(), size: Size = 0, has_overflowed: Bool = false }

// If `is_last` is set, the connection ends after `text`.
pub data Batch { text: Text, is_last: Bool }

pub fn Outbox.new() -> Outbox { Outbox {} }

pub fn Outbox.visit_tables(edit self, edit visitor: Visitor) { @lines.visit(edit visitor) }

pub fn Outbox.has_output(self) -> Bool { @has_overflowed or not @lines.is_empty() }

// A peer that falls too far behind is disconnected, so that it never carries on after a gap.
pub fn Outbox.add(edit self, take line: Text, limit: Size) {
  if @has_overflowed { return }
  if @size + line.size > limit {
    self = Outbox { has_overflowed: true }
    return
  }

  @size += line.size
  @lines.push_back(line)
}

pub fn Outbox.take_batch(edit self) -> Batch {
  if @has_overflowed { return Batch { text: "bye too_slow\n", is_last: true } }

  var text = ""
  while text.size < batch_size and @lines.pop_front() is some(line) { text.add(line) }
  @size -= text.size
  Batch { text, is_last: false }
}
