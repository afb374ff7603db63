# Reviews

Each review describes the commit that it names. The four bugs below have since been fixed, and the
rules for lowering slots and for bad bodies have changed. The owner accepted the rest as limits, which
README.md and NOTES.md give.

## 2027-01-07, of 6ab7f86

All of this was done on the built program, over real sockets.

- **The rules.** 400 random farms that change their slots, against a model written for this review:
  each message, the order of the queues, each deadlock and its circle, and `why`'s paths. All agreed.
  The model doesn't judge which tree is cheapest.
- **Input and time.** The edges of lines and numbers, odd text and keys, an answer cut short, a
  half-closed connection, 70 s of silence, a shutdown with answers unread, and a restart.
- **Size.** A chain of 99,000 calls, 99,900 service names, a flood of unread `slots`, peers that keep
  asking, and full memory at limits from 16M to 1G. Both bugs are in that last group.

### Bugs

**1. With the memory full, a tree that holds many slots can't be canceled. Once it's overdue, the
whole broker stops working.**

Start with `STET_MEMORY=64M`, and have every peer read all that it's sent.

1. 50 workers each `serve texture 100`. F serves `frame` and G serves `other`, with 1 slot each.
2. A sends `call frame - 5000` (1), and B sends `call other - 600000` (2).
3. F sends `call texture 1 600000` 5,000 times, and all of those run.
4. G sends `call texture 2 600000 xxx…`, padded to 4,096 bytes, until it gets `refused full`. About
   3,700 are queued.

After 5 s, A should get `canceled 1 deadline`, tree 1's workers should get `stop`, and G's calls
should start. NOTES.md says that calls are refused "early enough to leave room for canceling every
open call", and README.md that each command gets one reply, and questions even when memory is short.

Two minutes later, nobody had been sent anything, and the log kept repeating "the work ran out of
memory". An operator's `services`, and workers' `done 3` and `slots 0`, each got no reply, and after
5 s a reset connection. It recovered only when B canceled its own, unrelated tree.

A worker that was reset that way is never removed. After every texture worker had hung up, `services`
still gave `service texture 1 100 0 0 0`. A new call was given to that dead worker, `why` called it
`moving`, and it waited until its deadline.

With 600000 ms for call 1, the other ways to end it fail too:

- An operator's `kill 1` resets the operator's connection, and cancels nothing.
- A's `cancel 1` resets A's connection. In one run the tree then ended as `caller_lost`, and in
  another it wasn't canceled.
- If A hangs up, its tree is still running 35 s later, even once memory is free again.

The deadline also failed at 32M with 2,000 slots, 128M with 10,000, 256M with 15,000 and 512M with
30,000. It didn't at 64M with 3,000 slots or with a backlog of roots, nor at the 1G that README.md
recommends, with 45,000.

**2. At a small memory limit, `slots` resets the worker's connection and loses its work.**

Start with `STET_MEMORY=20M`, or 16M. T serves `texture` and F serves `frame`, with 1 slot each. A
calls `texture` (1) and `frame` (2), and T sends `slots 0`. F calls `texture` under 2, with lines of
4,096 bytes, until it gets `refused full`. Then T sends `slots 1000`.

T should get `ok`, since the ticket and NOTES.md say that `slots` is never refused for lack of memory,
and no least limit is given. T gets a reset, with no `ok` or `bye`, and A gets
`canceled 1 worker_lost`. It works at 24M.

### For the owner to decide

Each of these was seen, and could hurt a user. README.md or NOTES.md names all but the last.

- **Lowering slots can throw away most of a farm's frames.** 500 workers went from 8 slots to 2, and
  each frame then called `frame`. 3,001 of the 4,000 frames were canceled, where 7 would have done.
  With 2,000 workers, 7,079 were gone after four minutes, and it hadn't finished.
- **Coming back from a drain can cost a frame.** A lone worker runs two frames, and one calls `frame`.
  `slots 0` cancels nothing, but `slots 1` then cancels that frame as a deadlock.
- **A worker that is reading can be dropped as `too_slow`.** With 64M full of the largest calls, three
  workers sent `serve texture 1000` at once. Two were dropped, which ends their calls.
- **A crowd can shut the operator out.** At 64M, after 819 idle connections, a new one gets `bye full`.
- **Stalled askers hold up an operator.** 30 of them delayed `calls -` by 3.9 s. One that read its
  answers delayed it by 0.03 s.
- **The key can be guessed quickly, with nothing in the log.** One connection tried 780,000 a second.
- **Ids start again at 1 after a restart.** So a `kill`, `cancel` or `done` that is sent again on a new
  connection may name a different call.

## 2027-01-07, a second review, of 54d1be0

The code is the same, so the bugs above still stand. This review looked elsewhere, on the built program
over real sockets. Both of its bugs are at the `STET_MEMORY=1G` that README.md recommends.

- **Which tree is cheapest.** 200 random farms in real time, against a model that adds up slot time.
  All 4,408 deadlocks agreed, within the error of my timing, and 1,959 of them had a choice of trees.
  In the 43 that cost several trees, only one was judged.
- **Whole jobs.** Up to 40,000 frames on 800 workers that make nested calls and answer them. Every
  accepted frame ended, and a job lost at most 6 to deadlocks.
- **Many at once.** 8,000 workers hanging up, 99,900 deadlines passing while the process was stopped,
  canceling a backlog (bug 1), and hundreds of askers (bug 2).
- **The rest.** Speed after a peak, memory after 300 peaks, a log that nobody reads, running out of file
  descriptors, bodies that look like HTTP, and peers that read slowly but steadily.

### Bugs

**1. Canceling your own queued calls can end someone else's running call.**

1. F sends `serve frame 2`, and reads without pause at 12 MB/s, as on a 100 Mbit link.
2. Z sends `call frame - 600000` (1), which F runs.
3. A and then B each send `call frame - 600000 xxx…` 10,000 times, with bodies of 4,000 bytes.
4. A and then B `cancel` each of their own calls, oldest first.

Call 1 should carry on. SPEC.md says that canceling "touches no unrelated call", everyone kept inside
the limits, and F never had more than two calls. But within 0.2 s, Z got `canceled 1 worker_lost`. F got
a stream of `run` and `stop` for the canceled calls, and then `bye too_slow`. Nothing was logged.
README.md does limit a peer to 64 MiB behind, but here others put it there, and it can't keep up.

It's the same if each `cancel` waits for its reply, if an operator clears the backlog with `kill`, or
with 40,000 calls and F reading at up to 120 MB/s. One stranger did it alone in 1.3 s, by making a call
and canceling it about 20,000 times. It didn't happen with 10,000 calls, when they were canceled newest
first, when the callers hung up, or when F read as fast as the loopback allows.

**2. Callers that ask `why` now and then can take all of the broker's time, and finished work is lost.**

1. R serves `other` and L serves `light`, with 1 slot each. Z calls `other` (1).
2. 49 workers each `serve frame 1000`, and run 49,000 frames. Another 700 callers each queue one frame.
3. Each running frame calls the misspelled `textrue`. All of these calls ask for 6000000 ms.
4. R keeps calling `light` under 1, one call at a time, and L answers each at once.
5. Some of the 700 callers ask `why` about their own frames, and read the answers.

README.md says that "askers get at most half of the broker's time", and NOTES.md says the same. So R
should keep about half of its speed. It does beside one asker that never pauses, but not beside these:

| Who asks | R's calls a second | Longest wait for a bystander's reply |
|-|-|-|
| Nobody | 11,500 | 0.03 s |
| One caller, without pause | 6,200 | 0.06 s |
| 300 callers, each every 10 s, evenly spread | 60 | 0.5 s |
| 500 callers, in the same way | 0.3 | 8.3 s |
| One operator, who dials again for each question | 21 | 0.07 s |

When 500 callers asked just once, together, a bystander's reply took 14 s.

To lose work, replace steps 4 and 5. R sends `call light 1 3000`, 300 callers each send one `why`, and L
sends its `done` after 1 s, with 2 s to spare. R should get that answer. In three runs of three, L got
`stop ID deadline` and R got `canceled ID deadline`, about 5 s after the call.

### For the owner to decide

Each of these was seen, and follows from a rule in README.md or NOTES.md, but could hurt a user.

- **One tab costs a worker all of its calls.** A worker with 8 frames sent `failed 1` with a tab in its
  body, as a stack trace may have. It got `bye bad_line`, and all 8 ended as `worker_lost`. A `done`
  that was one byte too long did the same.
- **A worker that hangs up while its question waits is still given calls.** On bug 2's farm, beside 100
  askers, that lasted 5 s. Two of four new calls went to it and ended as `worker_lost`, though a live
  worker had room for them.
- **A caller that reads slowly counts as reading nothing.** One was owed 3,000 results of 4,000 bytes,
  and read one every 5 s. After 110 s it was reset with no `bye`, lost all but 115 of them, and its
  running frame was stopped. At one a second it was still connected after 200 s. TCP hides such small
  reads, so NOTES.md's "reads nothing for 60 s" promises more than the broker can tell.
