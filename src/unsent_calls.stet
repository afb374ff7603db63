// The calls that a worker has yet to hear of. One that is stopped meanwhile may be skipped, which
// takes both its `run` and its `stop` out of the worker's backlog, and never just one of them.
import shared_state { Queue, Table, Visitor }
import ./backlog { Backlog, Entry }
import ./protocol { CallId, Message }
import ./spool { Position }

data StoppedCall { run: Position, stop: Position }

pub type UnsentCalls {
  open: Table<CallId, Position> = Table(),  // Where each one's `run` is.
  stopped: Queue<StoppedCall> = Queue(),    // These are in the order of their `stop` lines.
}

pub fn UnsentCalls.new() -> UnsentCalls { UnsentCalls {} }

pub fn UnsentCalls.visit_tables(edit self, edit visitor: Visitor) {
  @open.visit(edit visitor)
  @stopped.visit(edit visitor)
}

pub fn UnsentCalls.is_open(self, id: CallId) -> Bool { @open.has(id) }

pub fn UnsentCalls.has_stopped(self) -> Bool { not @stopped.is_empty() }

pub fn UnsentCalls.note_added(edit self, edit backlog: Backlog, message: Message, at: Position) {
  if message is :run(id, _, _) { @open.put(id, at) }
  if message is :stop(id, _) and @take_open(id) is some(run) {
    for position in [run, at] { backlog.set_kind(position, :stopped) }
    @stopped.push_back(StoppedCall { run, stop: at })
  }
}

pub fn UnsentCalls.note_sent(edit self, backlog: Backlog, entry: Entry) {
  if entry.starts is some(id) { @open.remove(id) }
  if @stopped.first() is some(call) and not backlog.has(call.stop) { @stopped.pop_front() }
}

// If a call ends with no `stop`, its unsent `run` is a line like any other.
pub fn UnsentCalls.end(edit self, edit backlog: Backlog, id: CallId) {
  if @take_open(id) is some(run) { backlog.set_kind(run, :plain) }
}

pub fn UnsentCalls.end_all(edit self, edit backlog: Backlog) {
  for id in @open.keys() { @end(edit backlog, id) }
}

// Skips the call that was stopped first. But if its `run` has been sent by now, its `stop` has to
// be too.
pub fn UnsentCalls.skip_oldest(edit self, edit backlog: Backlog) {
  call = @stopped.pop_front() else return
  if not backlog.has(call.run) { return backlog.set_kind(call.stop, :plain) }

  for position in [call.run, call.stop] { backlog.remove(position) }
}

fn UnsentCalls.take_open(edit self, id: CallId) -> Position? {
  run = copy try @open.get(id)
  @open.remove(id)
  run
}
