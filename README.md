# Workers Calling Workers

A TCP request broker for render services that call each other. Workers dial in with a fixed number
of slots, and each call names the call that caused it. The broker passes deadlines down the chain.
When a set of calls can never proceed, it cancels the cheapest tree among them and shows the circle.

    stet build
    tmp/main --listen 127.0.0.1:7400

It keeps nothing on disk, and has no accounts or encryption, so listen only on a network that you
trust.

To see a deadlock, run this in bash. A worker with one slot calls its own service:

    exec 3<>/dev/tcp/127.0.0.1/7400
    printf '%s\n' 'serve frame 1' 'call frame - 60000 shot 12' 'call frame 1 90000 preview' >&3
    head -n 7 <&3

The preview asks for 90 s, and gets what is left of its parent's 60:

    ok
    accepted 1 60000
    run 1 60000 shot 12
    accepted 2 59999
    stop 1 deadlock
    canceled 1 deadlock frame#1 calls frame#2 waits_behind frame#1
    canceled 2 deadlock

## The protocol

A command is a line of UTF-8, of up to 4,096 bytes, with one space between words and no tabs or other
bytes below 0x20. A `BODY` is the rest of the line, and may be left out. A `SERVICE` is 1 to 64 of
`a-z 0-9 _ - .`. One connection may both serve and call.

| Command | Reply | Meaning |
|-|-|-|
| `serve SERVICE SLOTS` | `ok` | Run up to `SLOTS` (1 to 1,000) of this service's calls at once. |
| `call SERVICE PARENT MS BODY` | `accepted ID MS_LEFT` | `PARENT` is a call that you are running, or `-`. `MS` is the timeout, from 1 ms to 30 days. |
| `done ID BODY` | `ok` | Answer a call that you are running. Its children have to have ended. |
| `failed ID BODY` | `ok` | Give up on a call that you are running, and cancel its descendants. |
| `cancel ID` | `ok` | Cancel a call that you made, and its descendants. |

Each command gets one reply, in order. The reply may instead be `refused` and one of
`already_serving`, `not_running`, `not_open`, `has_open_children` or `full`. Expect `not_running` or
`not_open` whenever a command crosses with the end of its call.

These lines may come at any time, so keep reading while you write:

| Line | To | Meaning |
|-|-|-|
| `run ID MS_LEFT BODY` | a worker | Begin this call. It holds a slot until it ends, even while it waits for children. |
| `stop ID REASON` | a worker | Drop this call, and don't answer it. |
| `done ID BODY`, `failed ID BODY` | the caller | The worker's answer. |
| `canceled ID REASON` | the caller | There will be no answer. |
| `bye WHY` | anyone | The connection is closing: `bad_line`, `idle`, `too_slow`, `full` or `shutdown`. |

A `REASON` is `requested`, `deadline`, `deadlock`, `parent_failed`, `worker_lost` or `caller_lost`,
and a call's descendants get the same one. For the root of a deadlocked tree, the circle follows
`canceled ID deadlock`, on a line that may be long. In it, `a#1 calls b#2` means that 2 is a child of
1, and `b#2 waits_behind b#3` that 2 is queued for a slot that 3 holds.

A free slot goes to the queued call whose tree is oldest. A tree's cost is the time for which its
calls have held slots, and of two that cost the same, the younger is canceled.

## Limits

The broker holds 100,000 open calls, and refuses new trees from 50,000 on, to leave room for the
running ones. A connection may have 10,000 calls open and fall 64 MiB behind, and 256 services may
have workers. With 100,000 calls of the largest size, it takes about 500 MB, so give it 1 GB. Breaking
a deadlock among that many pauses it for about half a second. When memory runs short, the peers that
have kept their lines waiting longest are dropped as `too_slow`, even if they're less than 64 MiB
behind.

## What is proved, and what is tested

Proved, of the broker's record of which call caused which:

- A child's deadline is never later than its parent's. It's the sooner of that and the one asked for.
- The list of calls to cancel has the call and each of its descendants exactly once, and no other.
  Removing them leaves every other call with its parent and its deadline.

Proved, of the search for a deadlock, for any graph of who waits for whom:

- Nothing that it reports could ever proceed, whatever else finishes first.
- If some calls and services hold each other, it reports a deadlock.
- No smaller deadlock inside that one leaves out any of its services.

Checked at run time, whenever a call starts: no worker has more calls than slots.

Only tested: building that graph from the open calls, choosing the cheapest tree, drawing the
circle, the order of the queues, who may answer or cancel, and telling each worker and caller exactly
once. A referee that sees only the messages checks those on random farms. The parser, the timer, the
quotas and races between connections have tests of their own, and test/run.stet puts the built
program under load, at its largest sizes and short of memory.
