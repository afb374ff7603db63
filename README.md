# Workers Calling Workers

This is a TCP request broker for render services that call each other. A frame worker may call a
texture worker, which may call a geometry worker, and all of them do it through one broker. Each worker
dials in with a number of slots, and holds one for each call that it's running, even while that call
waits for another. So a farm can fill every slot with calls that are waiting for each other.

Each call names the call that caused it, so the broker knows who is waiting for whom. It passes
deadlines and cancellations down the chain. When a set of calls can never proceed, it cancels what is
cheapest to lose, and shows the circle that trapped it. An operator can list the farm's work, ask why
a call waits, and kill it.

## Running the broker

Build the broker and start it. It prints `listening on 127.0.0.1:7400` once it's ready.

    stet build
    STET_MEMORY=1G OPERATOR_KEY=sesame tmp/main --listen 127.0.0.1:7400

- `STET_MEMORY` sets its memory limit. Without it, the limit is the container's, or else all of the
  machine's memory. The section on limits says how much to give it.
- `OPERATOR_KEY` is the key that operators give, so choose a long, random one. If it's unset or empty,
  nobody can be an operator.
- The log goes to standard error, so add `2> broker.log` to keep it in a file. It has a line for each
  `kill`, and one for each tree that a deadlock costs, with the first 1,000 bytes of the circle.

Ctrl-C or SIGTERM stops the broker, and every call ends with it, since it keeps nothing on disk. It has
no accounts or encryption, so listen only on a network that you trust.

If `--listen` is missing or isn't an address, or an option is unknown, the broker prints an error on
standard error and exits with 2. If its port is in use, it says so there and exits with 1, and the
broker that has the port carries on.

## Rendering a frame

Paste this into bash, in a second terminal. It defines three commands that all of the examples use to
play the broker's peers.

    artist=3 frame=4 texture=5 operator=6
    dial() { for peer in "$@"; do eval "exec ${!peer}<>/dev/tcp/127.0.0.1/7400"; done; }
    say() { echo "$2" >&"${!1}"; }
    hear() { for _ in $(seq "$2"); do read -r line <&"${!1}"; echo "$1 hears: $line"; done; }

Now an artist calls for a frame, the frame's worker calls for a texture, and both are answered. `hear`
prints the next so many lines that a peer is sent.

    dial artist frame texture
    say frame 'serve frame 1';                  hear frame 1
    say texture 'serve texture 4';              hear texture 1
    say artist 'call frame - 60000 shot 12';    hear artist 1; hear frame 1
    say frame 'call texture 1 90000 wood';      hear frame 1; hear texture 1
    say texture 'done 2 wood.png';              hear texture 1; hear frame 1
    say frame 'done 1 shot12.exr';              hear frame 1; hear artist 1

The frame has no parent, so its call has `-` there, and the texture names the frame, which is call 1.
The texture asks for 90 s, and gets only what is left of the frame's 60.

    frame hears: ok
    texture hears: ok
    artist hears: accepted 1 60000
    frame hears: run 1 60000 shot 12
    frame hears: accepted 2 59995
    texture hears: run 2 59995 wood
    texture hears: ok
    frame hears: done 2 wood.png
    frame hears: ok
    artist hears: done 1 shot12.exr

In every example, the numbers that are just under 60000 vary from run to run, since they're the
milliseconds that a call has left. All else is as shown, if you **restart the broker before each
example**, so that its ids begin at 1.

## Breaking a deadlock

Here a worker with one slot calls its own service, for a preview that can never get a slot.

    dial artist frame
    say frame 'serve frame 1';                  hear frame 1
    say artist 'call frame - 60000 shot 12';    hear artist 1; hear frame 1
    say frame 'call frame 1 60000 preview';     hear frame 3; hear artist 1

The broker cancels the frame and its preview at once, and shows the artist the circle.

    frame hears: ok
    artist hears: accepted 1 60000
    frame hears: run 1 60000 shot 12
    frame hears: accepted 2 59995
    frame hears: stop 1 deadlock
    frame hears: canceled 2 deadlock
    artist hears: canceled 1 deadlock frame#1 calls frame#2 waits_behind frame#1

## The protocol

A peer is one connection, which may both serve and call. A call with no parent is a root, and a root
with all of its descendants is a tree. A call is open from when it's accepted until it ends.

A command is a line of UTF-8, with one space between words and no tabs or other bytes below 0x20. It
ends in LF or CR LF, and may have 4,096 bytes before that ending. A second CR counts as part of the
line, so a body that ends with one is refused. The broker's own lines always end in LF alone.

A `BODY` is the rest of the line, with any spaces that it has, and may be left out. A `SERVICE` is 1 to
64 of `a-z 0-9 _ - .`, and has the slots of all of its workers.

| Command | Reply | Meaning |
|-|-|-|
| `serve SERVICE SLOTS` | `ok` | Run up to `SLOTS` (1 to 1,000) of this service's calls at once. |
| `slots N` | `ok` | For workers: have `N` slots (0 to 1,000) from now on. |
| `call SERVICE PARENT MS BODY` | `accepted ID MS_LEFT` | `PARENT` is a call that you are running, or `-`. `MS` is the timeout, from 1 ms to 30 days. |
| `done ID BODY` | `ok` | Answer a call that you are running. Its children have to have ended. |
| `failed ID BODY` | `ok` | Give up on a call that you are running, and cancel its descendants. |
| `cancel ID` | `ok` | Cancel a call that you made, and its descendants. |
| `why ID` | a verdict | Ask whether a call that you made can finish. An operator may ask about any. |
| `operator KEY` | `ok` | Be an operator until you close, if the rest of the line is `OPERATOR_KEY`. |
| `services [AFTER]` | a list | For operators: each service with a worker or an open call, in byte order. |
| `calls PARENT [AFTER]` | a list | For operators: `PARENT`'s open children, or the roots for `-`, by rising id. |
| `kill ID` | `ok` | For operators: cancel any call and its descendants. The log gets the id and your address. |

Each command gets one reply, in order. The reply may instead be `refused` and one of `bad_body`,
`already_serving`, `not_serving`, `not_running`, `not_open`, `has_open_children`, `full` or `denied`.
Expect `not_running` or `not_open` whenever a command crosses with the end of its call.

A `call`, `done` or `failed` whose only fault is in its `BODY` gets `refused bad_body`, before any other
refusal. That covers a byte below 0x20, bad UTF-8, and a body that takes the line past 4,096 bytes.
Nothing changes, so you can send it again with a better body. Any other bad line gets `bye bad_line`,
and the commands after it aren't obeyed. But if a connection's first line is an HTTP request, such as
`GET / HTTP/1.1`, it's closed with no `bye`, so that a web page can't send the broker commands. A body
may look like HTTP.

Commands are obeyed as they arrive, even if you're behind in your reading. Wait for the last reply
before you close the connection, or TCP may discard your last commands. Only a question (`why`,
`services` or `calls`) may wait, and your later commands wait with it, as the section on limits says.

These lines may come at any time:

| Line | To | Meaning |
|-|-|-|
| `run ID MS_LEFT BODY` | a worker | Begin this call. It holds a slot until it ends, even while it waits for children. |
| `stop ID REASON` | a worker | Drop this call, and don't answer it. |
| `done ID BODY`, `failed ID BODY` | the caller | The worker's answer. |
| `canceled ID REASON` | the caller | There will be no answer. |
| `bye WHY` | anyone | The connection is closing: `bad_line`, `idle`, `too_slow`, `full` or `shutdown`. |

A `REASON` is `requested`, `deadline`, `deadlock`, `parent_failed`, `worker_lost`, `caller_lost` or
`killed`, and a call's descendants get the same one. For the root of a deadlocked tree, the circle
follows `canceled ID deadlock`, on a line that may be long. In it, `a#1 calls b#2` means that 2 is a
child of 1, and `b#2 waits_behind b#3` that 2 is queued for a slot that 3 holds.

A worker that has fallen behind in its reading may never hear of a call that was canceled meanwhile.
If it's sent the `run`, it's sent the `stop` too.

A free slot goes to the queued call whose tree is oldest. A call for a service with no worker waits
until one dials, or until its deadline. A tree's cost is the time for which its calls have held slots.

In a deadlock, each worker with slots has a price. Take the trees of the deadlock's calls that it's
running, cheapest first, until fewer of those calls would be left than it has slots, and add up their
costs. The cheapest of them at the worker with the lowest price is canceled, and the deadlock is then
judged afresh. In any tie, the younger tree goes. If no worker is over its number, that's simply the
deadlock's cheapest tree.

### Changing slots, and draining a machine

If `slots N` gives you room, queued calls start at once, and their `run` lines follow the `ok`. Calls
over the new number carry on, and you get no new one until you're running fewer than `N`. A worker
with 0 slots still answers its calls and makes calls under them. If all of a service's workers have
0, its queued calls wait as if it had no worker.

To drain a machine, have each of its workers send `slots 0` and then finish its calls, as this one does.

    dial artist frame
    say frame 'serve frame 8';                  hear frame 1
    say artist 'call frame - 60000 shot 12';    hear artist 1
    say frame 'slots 0';                        hear frame 2
    say artist 'call frame - 60000 shot 13';    hear artist 1
    say frame 'done 1 shot12.exr';              hear frame 1; hear artist 1

A `run` may still come before the `ok` for `slots 0`, as call 1's does here, but none comes after it.
So call 2 waits for another worker.

    frame hears: ok
    artist hears: accepted 1 60000
    frame hears: run 1 60000 shot 12
    frame hears: ok
    artist hears: accepted 2 60000
    frame hears: ok
    artist hears: done 1 shot12.exr

Once each call is answered or stopped, and any calls of your own have ended, hang up, and nothing is
canceled. To go back to work instead, send `slots 8`.

Slots that you give up are no way out of a deadlock, so `slots` can make one, which is broken like any
other. A worker that runs 8 calls with 2 slots has room only once 7 have ended, so that may cost
several trees. The calls of a worker with 0 slots are never canceled to make room there.

### Looking at the farm

A list is `list N` and then N lines, which show one moment, with no other line among them. It has the
first 1,000 at most, so for the next ones, give the last name or id as `AFTER`.

    service NAME WORKERS SLOTS WORKING WAITING QUEUED
    open ID SERVICE STATE WORKER HELD_MS MS_LEFT LABEL

`WORKERS` includes those with 0 slots, and `SLOTS` adds up their present numbers, so it may be less
than the calls that are running.

A call's `STATE` is `working` if it's running with no open child, `waiting` if it's running with one,
and otherwise `queued`. `WORKER` is its worker's IP address and `HELD_MS` is how long it has held its
slot, or `-` and 0 if it's queued. `LABEL` is the first 40 code points of its body, if it has one.

| Verdict | Meaning | `PATH` ends at |
|-|-|-|
| `moving PATH` | It can finish with the workers and slots that there are now. | a working call |
| `blocked PATH` | It can finish only once some services that have no slots get one. | a call queued for one |
| `deadlocked` | Even that wouldn't do, because a deadlock is yet to be broken. | |

`PATH` starts at the call, is written like a circle, and holds only calls with the same verdict. It
waits behind a call only if that call's worker will have room, once its `moving` calls have ended, or
on a `blocked` path its `blocked` ones too. It's the shortest, and of those, the one with the lower id
where they first differ.

Here a frame's worker has misspelled `texture`, so a second frame is stuck behind the first. An operator
finds the call that is to blame, and kills it.

    dial artist frame operator
    say frame 'serve frame 1';                  hear frame 1
    say artist 'call frame - 60000 shot 12';    hear artist 1; hear frame 1
    say frame 'call textrue 1 60000 wood';      hear frame 1
    say artist 'call frame - 60000 shot 13';    hear artist 1
    say operator 'operator sesame';             hear operator 1
    say operator 'services';                    hear operator 3
    say operator 'why 3';                       hear operator 1
    say operator 'kill 2';                      hear operator 1; hear frame 1

The list shows that `textrue` has no worker, and the path ends at its call.

    frame hears: ok
    artist hears: accepted 1 60000
    frame hears: run 1 60000 shot 12
    frame hears: accepted 2 59995
    artist hears: accepted 3 60000
    operator hears: ok
    operator hears: list 2
    operator hears: service frame 1 1 0 1 1
    operator hears: service textrue 0 0 0 0 1
    operator hears: blocked frame#3 waits_behind frame#1 calls textrue#2
    operator hears: ok
    frame hears: canceled 2 killed

## Limits

The broker holds 100,000 open calls, and refuses new trees from 50,000 on, to leave room for the
running ones. A connection may have 10,000 calls open and fall 64 MiB behind, and 256 services may
have workers. With 100,000 calls of the largest size, it takes about 500 MB, so set `STET_MEMORY=1G`,
and add 60 KiB for each connection. Breaking a deadlock among that many pauses it for about half a
second. Trees are canceled one at a time, about 7 a second at that size, so a deadlock among workers
that are all far over their numbers takes that much longer to end.

When memory runs short, it refuses new trees first, then children, and then connections. The peers
that have kept their lines waiting longest are dropped as `too_slow`, even if they're less than
64 MiB behind. Any call can still be canceled, and the calls that were queued behind it then start.

Questions are answered even then. Among 100,000 calls, one takes up to about 0.1 s, and a path may be
8 MB long. Questions take turns, with rests between them, so that all askers together get at most half
of the broker's time. So if 700 callers ask at once at that size, the last waits for a minute or
more, and its later commands do too. An operator waits for just one of them.

Unsent answers have a 32nd of the memory limit, so read yours: a question may wait until you do, and a
peer whose unread answers hold up others' questions is dropped as `too_slow`.

## What is proved, and what is tested

The proofs are about how the broker's rules handle one event, such as a command, a deadline or a lost
peer. Three gaps apply to all of them:

- They say nothing of an event that panics or runs out of memory. It's undone, but the connection that
  caused it is reset.
- Most are about the step that does one job, such as canceling. That each command reaches its step
  unchanged, and that all of the step's messages are passed on, is only tested.
- "Told" means that the rules produce the message. A peer that is dropped may never read it, and a
  worker that has fallen behind may be sent neither the `run` nor the `stop` of a canceled call.

**Deadlocks.** A tree is canceled as deadlocked only if one of its calls holds a slot and could never
finish, whichever other calls finished first. All of that tree goes, and no other call. This is judged
by the workers and slots that there are now. A queued call can finish if some worker of its service
could come to run fewer calls than it has slots. One whose service has no slots at all is never taken
for a deadlock. The search misses no deadlock among the waits that it's given.

It's only tested that every deadlock is noticed and broken, that the canceled tree is part of it and
not just stuck behind it, that it's the cheapest at the worker with the lowest price, and that the
circle is a real one.

**Deadlines.** A child's deadline is never later than its parent's. It's the sooner of that and the
one asked for, and it never changes. `accepted` and `run` give the time that is left until it.

It's only tested that each event is given the right time, that a call is canceled when its deadline
passes and no sooner, and that an overdue call is never started, answered or counted toward a deadlock.

**Canceling.** Canceling or killing a call ends it and each of its descendants. Each one's caller is
told exactly once, and so is its worker if it has one, and nobody else is told. Every other call keeps
its caller, its worker or its body, its parent, its tree and its deadline. Handing out the freed slots
afterward only starts queued calls.

It's only tested that a deadline or a lost peer cancels the right calls in that way, and that the other
calls keep their places in the queues and on the timer.

**Answers.** No id is used twice until the broker restarts, when they begin again at 1. A call is given
to a worker at most once, with its own body. When it ends, its caller is told once, unless the caller
has left. Only its caller can `cancel` it. Only its worker can make calls under it or answer it, and
the caller gets that worker's own body. While the call is open, its caller's `cancel` and its worker's
`failed` are always accepted, and so is `done` once its children have ended. A refused command changes
nothing.

It's only tested that each command gets just one reply, and that a valid `serve` or `call` is accepted.
The quotas are only tested too, and so are the refusals for a bad body or for lack of memory.

**Operators.** A peer becomes an operator only by passing the key check itself. Only an operator gets
the lists or can `kill`, and it can kill any open call. `why` is answered for an open call's caller
and for operators, and for nobody else. Answering a question changes no call, and sends one message,
to the asker.

The key check itself, what the lists hold and the log are only tested. It's also only tested that an
operator's rights end with its connection, and that no answer shows an overdue call.

**Why.** The verdict is true at that moment, judged as for deadlocks, so a `moving` call may still
deadlock once more calls are made. The path starts at the call, each step is a real wait, and each of
its calls has that verdict. A `blocked` path ends at a call queued for a service with no slots.
It's checked at run time, on every answer, that a `moving` path ends at a working call.

It's only tested that a path is always found, that each worker that it waits behind will have room, and
that it's the shortest, with the lowest ids.

**Slots.** A worker's slots are held by just the calls that it's running. Their number changes only
by its own `serve` or `slots`, or its leaving. A worker's `slots` is always accepted and gives it that
number, and anyone else's is refused. The command ends no call, though a deadlock that it makes will.
It's checked at run time, whenever a call starts, that the worker serves that call's service and is
running fewer calls than it has slots.

It's only tested that no call waits beside a free slot, and that queued calls and workers take their
turns in the right order.

**Everything else** is only tested. That includes parsing commands, telling which peer sent them,
writing and sending lines, the timer, dropping slow peers, skipping a `run` only with its `stop`, pacing
questions, and keeping inside the memory limit, with room to cancel any call.

A referee that sees only the messages judges random farms, with a timer that is often late. Scenes on a
simulated network try the time limits and the races between connections. The scripts in test/ put the
built program under load, at its largest sizes, short of memory, among peers that read slowly or not at
all, and beside askers. slow/asking.stet measures the speed that askers leave for other work, and is
run by hand.

To check the proofs and run the tests, which takes a few minutes, use these two commands.

    stet prove --thorough
    stet test --thorough --scripts
