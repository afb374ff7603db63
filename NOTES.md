# Notes

There are no open questions about the spec.

## Rules that must always hold
1. My work is called deadlocked only when no running call could free a slot that it needs.
2. A deadlock never lasts, and costs only trees at the worker where room is cheapest to make. Each
   one's caller is shown a circle of calls that really were waiting for each other.
3. A call's deadline is never later than its parent's.
4. Any open call can be canceled, however full the memory is and whoever is asking questions. That
   reaches each of its descendants exactly once, and touches no other call. So however many are
   canceled, a worker that reads stays and keeps its other calls.
5. My worker is sent no new call while it's running as many as its slots, or more, by the last number
   that got `ok`. No call waits beside a free slot.
6. Every call that I make is given to at most one worker, and I'm told exactly once how it ended. A
   worker that is sent a canceled call's `run` is sent its `stop`.
7. Only I or an operator can cancel my call or ask about it, and only its worker can answer it or
   make calls under it. Only a worker can change its own slots.
8. A question changes no call, and `why` never misleads me: its verdict is true at that moment, and
   each step of its path is a real wait.
9. Askers together get at most half of the broker's time, however many ask and however often they
   dial. No question is refused for that.
10. No key is ever logged.

## Other rules
These are the ones that neither SPEC.md nor README.md gives.

### Calls and deadlocks
- A canceled call gives up its slot at once, without waiting for its worker. It's never tried again,
  since it may have done part of its work.
- A service's workers take turns, among those with a free slot. One that has a free slot both before
  and after its `slots` keeps its turn.
- A deadline that will pass, a worker that may give up or raise its slots, and one that may yet dial
  aren't ways out of a deadlock. So if a lone worker has two frames and goes to 1 slot, even from 0,
  one that waits for a preview from that worker is canceled at once, while the other still works.
- A tree is spared if its own circle would open once a smaller deadlock was broken. Several deadlocks
  are broken in no promised order, and searching gets a fifth of the broker's time. So 256 at once,
  among 90,000 calls, take 10 to 30 s.
- A worker's own trees and its children share its 10,000 calls, and even with 0 slots it counts its
  service toward the 256.
- Times are rounded down to milliseconds, so a call may be told that it has 0 left.

### Connections
- A peer may be silent for any time after its first command. Before that, or partway through a line,
  it has 60 s. A body that is too long is refused only once its line has ended, however long that is.
- A peer that closes just its sending side has left, but is still sent the lines that it was owed.
- After SIGTERM, a peer has about 3 s to read the lines that it was owed, and may be told first that
  its calls ended as `worker_lost` or `caller_lost`. A question gets `bye shutdown`, and the commands
  behind it aren't obeyed.

### Memory and unsent lines
- The broker keeps room for canceling or starting every open call, and 40 KiB for each connection.
  New trees are refused an eighth of the limit sooner than children, and children a little sooner
  than connections, which get at most half of the limit. `serve` and `slots` are never refused for
  lack of memory.
- A crowd of connections, even silent or stalled ones, can get others' calls and connections refused
  as `full`. No room is kept for an operator to dial, though one that is connected is still answered.
  A connection that has yet to finish its first line may be closed to make room for a new one.
- A peer is dropped if it reads nothing for 60 s while a line is waiting for it. TCP hides small reads,
  so a few KB every 5 s can count as nothing, and the peer is reset with no `bye`.
- Peers are dropped for memory only while it's too short for a new tree and unsent lines take over a
  sixteenth of the limit. Even one that is reading may be, such as a caller that is sent 2,000 of the
  largest results at once at 64 MB. Answers don't count toward that sixteenth, and nor do the `run`
  lines of open calls, so a stalled worker can hold their room for its 60 s.
- The `run` and `stop` of a call that ended before either was sent are skipped, oldest first, in four
  cases: their worker has had lines waiting for a second without a break, it would be over 64 MiB
  behind, such lines take over a sixteenth of the limit, or a peer would be dropped for memory. In the
  last two, the worker whose next line has waited longest goes first.
- A peer that is dropped as `too_slow` loses its calls and its slots at once, and its later commands
  are ignored. Its connection closes when it has read up to the `bye`, or has read nothing for 60 s.
  If it's partway through an answer, it's sent the rest first, or if memory is too short for that, it
  gets no `bye`.

### Operators and questions
- Wrong keys are neither limited nor logged, and an operator that gives one is refused but stays an
  operator. Anyone else gets `denied` for `calls` and `kill`, whether or not the id is open.
- An IPv4 worker's address is shown as IPv4, even on an IPv6 listener. One that the system can't give
  is shown as `unknown`.
- Questions are answered in the order that they came, except that all of the waiting callers hold just
  one place in line among the operators. Each is answered after the slots of overdue calls have been
  handed out.
- Askers are paced to about a third of the time, in equal parts, so that other work keeps half of its
  speed even during searches for deadlocks. Reading, sending and, at 0.1 ms each, dialing count too.
- A question waits for its asker's earlier answers to be sent when memory is too short for a new tree,
  or unsent answers take over a 64th of the limit. Over a 32nd, every question waits, and a peer that
  is owed an answer is dropped if it keeps a line waiting for half a second of that. So 30 stalled
  peers that each ask for the longest paths hold up even an operator's question for 4 to 8 s.
- A peer that hangs up while its question waits leaves only after that question's turn. Until then its
  calls stay open, and as a worker it's still given calls, which end as `worker_lost`.
