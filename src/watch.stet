// The work that no peer asks for: canceling calls when their time is up, and breaking deadlocks.
import shared_state
import tasks
import ./memory
import ./state { Shared, State, deadline_moved, deadlock_suspected }

pub fn run() { _ = tasks.all(keep_deadlines, break_deadlocks) }

fn keep_deadlines() {
  while not tasks.is_canceled() {
    due = shared_state.read(Shared, State.next_deadline)
    _ = deadline_moved.wait_until(
      due - Clock.monotonic(),
      () => shared_state.read(Shared, State.next_deadline) < due,
    )
    survive_panic(() => shared_state.change(Shared, State.expire))
  }
}

// A search may visit every open call, and no command runs meanwhile. So the commands of a burst
// share one, and the pause after it keeps searching to a fifth of the broker's time.
fn break_deadlocks() {
  while not tasks.is_canceled()
      and deadlock_suspected.wait_until(
        forever,
        () => shared_state.read(Shared, State.may_be_deadlocked),
      ) {
    began = Clock.monotonic()
    survive_panic(() => {
      memory.make_room()  // A circle can be a long line.
      shared_state.change(Shared, State.break_deadlock)
    })

    _ = tasks.sleep(max(1ms, (Clock.monotonic() - began) * 4))
  }
}

// A panic in background work would otherwise end the process, and every call with it.
fn survive_panic(work: concurrent fn()) {
  tasks.isolated(work) catch report {
    Log.line("background work was stopped, and will be tried again: {report}")
    _ = tasks.sleep(1s)
  }
}
