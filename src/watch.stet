// The work that no peer asks for: canceling calls when their time is up.
import shared_state
import tasks
import ./state { Shared, State, deadline_moved }

pub fn run() { keep_deadlines() }

fn keep_deadlines() {
  while not tasks.is_canceled() {
    due = shared_state.read(Shared, State.next_deadline)
    _ = deadline_moved.wait_until(
      due - Clock.monotonic(),
      () => shared_state.read(Shared, State.next_deadline) < due,
    )
    survive_panic(() => shared_state.change(Shared, State.expire))
  }
}

// A panic in background work would otherwise end the process, and every call with it.
fn survive_panic(work: concurrent fn()) {
  tasks.isolated(work) catch report {
    Log.line("background work was stopped, and will be tried again: {report}")
    _ = tasks.sleep(1s)
  }
}
