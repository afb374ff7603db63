# Notes

## Open questions
SPEC.md is a brief, so these were decided here.

- **Whose slots are they?** Each worker brings a fixed number when it dials, and a service has the
  slots of all its workers. The broker has no pool of its own.
- **When is a call waiting?** Whenever it has a child that hasn't ended. It keeps its slot, and it
  can't be reported done. A deadline that will pass, a worker that may give up and more slots that
  may yet dial don't count as ways out of a deadlock.
- **Is a call for a service with no worker stuck?** No, since its first worker may be on its way. So
  one misspelled service keeps a full farm waiting until that call's deadline, with no circle shown.
  The alternative is to refuse such calls, and then callers can't start before their workers.
- **What is a tree, and which is cheapest?** A tree is a call with no parent, and all that it caused.
  Its cost is the time for which its calls have held slots, since that is what canceling it throws
  away. Of two that cost the same, the younger goes.
- **Who may dial?** Anyone who can reach the address. The brief has no accounts. So a crowd of
  connections, even silent or stalled ones, can get others' calls and connections refused as `full`.
- **Do a worker's own trees leave room for its children?** No, they share its 10,000 calls. A worker
  that also queues many trees should use a second connection. The alternative is a quota for each.
- **Should a peer that is reading be spared when memory is short?** It isn't, so at 64 MB, workers
  that take 2,000 of the largest calls at once may be dropped as too slow. The alternative is to give
  every line a second, and refuse new trees meanwhile.
- **May deadlocks wait for each other?** They're broken one at a time, and searching gets a fifth of
  the broker's time. So 256 at once, among 90,000 calls, take 10 to 30 s. The alternative is to pause
  everyone else for a few seconds.

## Rules that must always hold
1. My work is called deadlocked only when no running call could free a slot that it needs.
2. A deadlock never lasts. The cheapest tree that is part of it is canceled, and its caller is shown
   a circle of calls that really were waiting for each other.
3. A call's deadline is never later than its parent's.
4. Canceling a call reaches each of its descendants exactly once, and touches no other call.
5. My worker is never given more calls than it has slots, and no call waits beside a free slot.
6. Every call that I make is given to at most one worker, and I'm told exactly once how it ended.
7. Only I can cancel my call, and only its worker can answer it or make calls under it.

## Other rules
- A canceled call's slot is free as soon as `stop` is sent. The broker doesn't wait for the worker.
- A service's workers take turns, among those with a free slot.
- A tree that is only stuck behind a deadlock isn't canceled, however cheap it is. Nor is one whose
  own circle would open once a smaller deadlock was broken. Several deadlocks are broken one at a
  time, in no promised order.
- The broker never tries a call again, since it may have done part of its work.
- A peer that closes just its sending side has left. It's still sent the lines that it was owed.
- In a shutdown, a peer has about 3 s to read the lines that it was owed. It may be told first that
  its calls ended as `worker_lost` or `caller_lost`.
- A peer may be silent for any time after its first command. Before that, or partway through a
  line, it has 60 s. It's dropped if it reads nothing for 60 s while a line is waiting for it.
- Times are rounded down to milliseconds, so a call may be told that it has 0 left.
- Near the process's memory limit, `call` is refused with `full`, early enough to leave room for
  canceling every open call, and 40 KiB for each connection. A connection that would take that room
  gets `bye full`, and connections get at most half of the limit.
- So that the broker can finish what it has taken, new trees are refused an eighth of the limit
  sooner than children, and children a little sooner than connections. `serve` is never refused for
  lack of memory.
- When memory is too short for a new tree, and unsent lines take over a sixteenth of the limit, the
  peer whose next line has waited longest is dropped with `bye too_slow`, and so on until one of
  those is false.
- A peer that is dropped as too slow loses its calls and its slots at once, and its later commands
  are ignored. Its connection closes when it has read up to the `bye`, or has read nothing for 60 s.
- The log has a line for each deadlock, with the first 1,000 bytes of its circle.
