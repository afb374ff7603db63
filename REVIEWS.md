# Reviews

## 2027-01-07, of 6ab7f86

All of this was done on the built program, over real sockets.

- **The rules.** 400 random farms that change their slots, against a model written for this review:
  each message, the order of the queues, each deadlock and its circle, and `why`'s paths. All agreed.
  The model doesn't judge which tree is cheapest.
- **Input and time.** The edges of lines and numbers, odd text and keys, an answer cut short, a
  half-closed connection, 70 s of silence, a shutdown with answers unread, and a restart.
- **Size.** A chain of 99,000 calls, 99,900 service names, a flood of unread `slots`, peers that keep
  asking, and full memory at limits from 16M to 1G. Both bugs are in that last group.

### Bugs

**1. With the memory full, a tree that holds many slots can't be canceled. Once it's overdue, the
whole broker stops working.**

Start with `STET_MEMORY=64M`, and have every peer read all that it's sent.

1. 50 workers each `serve texture 100`. F serves `frame` and G serves `other`, with 1 slot each.
2. A sends `call frame - 5000` (1), and B sends `call other - 600000` (2).
3. F sends `call texture 1 600000` 5,000 times, and all of those run.
4. G sends `call texture 2 600000 xxx…`, padded to 4,096 bytes, until it gets `refused full`. About
   3,700 are queued.

After 5 s, A should get `canceled 1 deadline`, tree 1's workers should get `stop`, and G's calls
should start. NOTES.md says that calls are refused "early enough to leave room for canceling every
open call", and README.md that each command gets one reply, and questions even when memory is short.

Two minutes later, nobody had been sent anything, and the log kept repeating "the work ran out of
memory". An operator's `services`, and workers' `done 3` and `slots 0`, each got no reply, and after
5 s a reset connection. It recovered only when B canceled its own, unrelated tree.

A worker that was reset that way is never removed. After every texture worker had hung up, `services`
still gave `service texture 1 100 0 0 0`. A new call was given to that dead worker, `why` called it
`moving`, and it waited until its deadline.

With 600000 ms for call 1, the other ways to end it fail too:

- An operator's `kill 1` resets the operator's connection, and cancels nothing.
- A's `cancel 1` resets A's connection. In one run the tree then ended as `caller_lost`, and in
  another it wasn't canceled.
- If A hangs up, its tree is still running 35 s later, even once memory is free again.

The deadline also failed at 32M with 2,000 slots, 128M with 10,000, 256M with 15,000 and 512M with
30,000. It didn't at 64M with 3,000 slots or with a backlog of roots, nor at the 1G that README.md
recommends, with 45,000.

**2. At a small memory limit, `slots` resets the worker's connection and loses its work.**

Start with `STET_MEMORY=20M`, or 16M. T serves `texture` and F serves `frame`, with 1 slot each. A
calls `texture` (1) and `frame` (2), and T sends `slots 0`. F calls `texture` under 2, with lines of
4,096 bytes, until it gets `refused full`. Then T sends `slots 1000`.

T should get `ok`, since the ticket and NOTES.md say that `slots` is never refused for lack of memory,
and no least limit is given. T gets a reset, with no `ok` or `bye`, and A gets
`canceled 1 worker_lost`. It works at 24M.

### For the owner to decide

Each of these was seen, and could hurt a user. README.md or NOTES.md names all but the last.

- **Lowering slots can throw away most of a farm's frames.** 500 workers went from 8 slots to 2, and
  each frame then called `frame`. 3,001 of the 4,000 frames were canceled, where 7 would have done.
  With 2,000 workers, 7,079 were gone after four minutes, and it hadn't finished.
- **Coming back from a drain can cost a frame.** A lone worker runs two frames, and one calls `frame`.
  `slots 0` cancels nothing, but `slots 1` then cancels that frame as a deadlock.
- **A worker that is reading can be dropped as `too_slow`.** With 64M full of the largest calls, three
  workers sent `serve texture 1000` at once. Two were dropped, which ends their calls.
- **A crowd can shut the operator out.** At 64M, after 819 idle connections, a new one gets `bye full`.
- **Stalled askers hold up an operator.** 30 of them delayed `calls -` by 3.9 s. One that read its
  answers delayed it by 0.03 s.
- **The key can be guessed quickly, with nothing in the log.** One connection tried 780,000 a second.
- **Ids start again at 1 after a restart.** So a `kill`, `cancel` or `done` that is sent again on a new
  connection may name a different call.
