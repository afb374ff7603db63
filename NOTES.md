# Notes

## Rules that must always hold
1. My work is called deadlocked only when no running call could free a slot that it needs.
2. A deadlock never lasts, and costs only trees at the worker where room is cheapest to make. Each
   one's caller is shown a circle of calls that really were waiting for each other.
3. A call's deadline is never later than its parent's.
4. Canceling a call reaches each of its descendants exactly once, and touches no other call.
5. My worker is sent no new call while it's running as many as its slots, or more, by the last number
   that got `ok`. No call waits beside a free slot.
6. Every call that I make is given to at most one worker, and I'm told exactly once how it ended.
7. Only I or an operator can cancel my call or ask about it, and only its worker can answer it or
   make calls under it.
8. `why` never misleads me: its verdict is true at that moment, and each step of its path is a real
   wait.
9. Looking changes no call, and never takes the memory that canceling needs.
10. No key is ever logged.
11. Nobody but my worker can change its slots.
12. Any open call can be canceled, however full the memory is, and that ends no unrelated call.
13. However many calls are canceled, my worker stays and keeps its other calls, so long as it reads.
    If it's sent a canceled call's `run`, it's sent the `stop`.
14. Askers together get at most half of the broker's time, however many ask and however often they
    dial. No question is refused for that.

## Other rules
- A service has the slots of all its workers. The broker has no pool of its own.
- A deadline that will pass, a worker that may give up or raise its slots, and one that may yet dial
  don't count as ways out of a deadlock.
- A call for a service with no slots waits until its deadline, and isn't a deadlock. `why` calls it
  `blocked`, whether the service has no worker or only workers with 0 slots.
- A call's end frees a slot only if it leaves its worker running fewer calls than its number. So
  nothing waits behind the calls of a worker with 0 slots.
- `slots` may cost a worker its calls, by making a deadlock. A worker with 1 slot and two frames has
  room only once both have ended, so one that waits for a preview that only this worker could run is
  canceled at once, even while the other works. Going from 0 slots to 1 can do that too.
- `why` never leads behind a call whose worker will never have room, even if that path is shorter.
- A worker with 0 slots still counts its service toward the 256 that may have workers.
- Anyone who can reach the address may dial. So a crowd of connections, even silent or stalled ones,
  can get others' calls and connections refused as `full`.
- A worker's own trees share its 10,000 calls with its children.
- A canceled call gives up its slot at once. The broker doesn't wait for the worker.
- A service's workers take turns, among those with a free slot. One that has a free slot both before
  and after its `slots` keeps its turn.
- A tree that is only stuck behind a deadlock isn't canceled, however cheap it is. Nor is one whose
  own circle would open once a smaller deadlock was broken. Several deadlocks are broken one at a
  time, in no promised order, and searching gets a fifth of the broker's time. So 256 at once, among
  90,000 calls, take 10 to 30 s.
- The broker never tries a call again, since it may have done part of its work.
- A peer that closes just its sending side has left. It's still sent the lines that it was owed.
- In a shutdown, a peer has about 3 s to read the lines that it was owed. It may be told first that
  its calls ended as `worker_lost` or `caller_lost`.
- A peer may be silent for any time after its first command. Before that, or partway through a
  line, it has 60 s. It's dropped if it reads nothing for 60 s while a line is waiting for it. TCP
  hides small reads, so a few KB every 5 s can count as nothing, and the peer is reset with no `bye`.
- A body that is too long is refused once its line has ended, however long that is.
- Times are rounded down to milliseconds, so a call may be told that it has 0 left.
- Near the process's memory limit, `call` is refused with `full`, early enough to leave room for
  canceling or starting every open call, and 40 KiB for each connection. A connection that would
  take that room gets `bye full`, and connections get at most half of the limit.
- So that the broker can finish what it has taken, new trees are refused an eighth of the limit
  sooner than children, and children a little sooner than connections. `serve` and `slots` are never
  refused for lack of memory.
- When memory is too short for a new tree, and unsent lines take over a sixteenth of the limit, the
  peer whose next line has waited longest is dropped with `bye too_slow`, and so on until one of
  those is false. Even a peer that is reading may be, such as a caller that is sent 2,000 of the
  largest results at once at 64 MB.
- The `run` lines of open calls don't count toward that sixteenth, since those calls were given room
  when they were accepted. So a stalled worker can hold that room for its 60 s.
- The `run` and `stop` of a call that ended before either was sent are skipped, oldest first, in four
  cases: their worker has had lines waiting for a second without a break, it would be over 64 MiB
  behind, such lines take over a sixteenth of the memory limit, or a peer would be dropped for lack
  of memory. In the last two, the worker whose next line has waited longest goes first.
- A peer that is dropped as too slow loses its calls and its slots at once, and its later commands
  are ignored. Its connection closes when it has read up to the `bye`, or has read nothing for 60 s.
- The log has a line for each deadlock, with the first 1,000 bytes of its circle.
- No room is kept for an operator to dial, so a crowd of connections can shut one out. An operator
  that is already connected is still answered.
- Wrong keys are neither limited nor logged.
- An operator that later gives a wrong key is refused, and stays an operator.
- A peer that isn't an operator gets `denied` for `calls` and `kill`, whether or not the id is open.
- A question (`services`, `calls` or `why`) is answered after what is overdue has been canceled and
  its slots handed out, so an answer never shows an overdue call.
- An IPv4 worker's address is shown as IPv4, even on an IPv6 listener. One that the system can't give
  is shown as `unknown`.
- A question that waits holds up its asker's later commands, since replies come in order. A `kill`
  with no question ahead of it never waits.
- A peer that hangs up while its question waits leaves only after that question's turn. Until then its
  calls stay open, and as a worker it's still given calls, which end as `worker_lost`.
- Questions are answered in the order that they came, except that all of the waiting callers hold just
  one place in line among the operators. Peers that keep asking also rest, so they get equal parts.
- Askers are paced to about a third of the time, so that other work keeps half of its speed even while
  deadlocks are being searched for. Reading, sending and, at 0.1 ms each, dialing count toward it.
- After SIGTERM, a question gets `bye shutdown`, and the commands behind it aren't obeyed.
- When memory is too short for a new tree, or unsent answers take over a 64th of the limit, a
  question waits until its asker has been sent its earlier answers.
- Answers don't count toward the sixteenth above. While unsent answers take over a 32nd of the limit,
  every question waits. A peer that is owed one, and keeps a line waiting for half a second of that
  wait, is dropped as too slow. So 30 stalled peers that each ask for the longest paths hold up even
  an operator's question for 4 to 8 s.
- No `bye` comes inside an answer. A peer that is dropped partway through one is sent the rest first,
  or if memory is too short for that, its connection closes with no `bye`.
