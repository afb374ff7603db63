# Notes

## Open questions
SPEC.md is a brief, so these were decided here.

- **Whose slots are they?** Each worker brings a fixed number when it dials, and a service has the
  slots of all its workers. The broker has no pool of its own.
- **When is a call waiting?** Whenever it has a child that hasn't ended. It keeps its slot, and it
  can't be reported done. A deadline that will pass, a worker that may give up and a worker that may
  yet dial don't count as ways out of a deadlock.
- **What is a tree, and which is cheapest?** A tree is a call with no parent, and all that it caused.
  Its cost is the time for which its calls have held slots, since that is what canceling it throws
  away. Of two that cost the same, the younger goes.
- **Who may dial?** Anyone who can reach the address. The brief has no accounts.

## Rules that must always hold
1. My work is called deadlocked only when no running call could free a slot that it needs.
2. A deadlock never lasts. The cheapest tree that is part of it is canceled, and its caller is shown
   a circle of calls that really were waiting for each other.
3. A call's deadline is never later than its parent's.
4. Canceling a call reaches each of its descendants exactly once, and touches no other call.
5. My worker is never given more calls than it has slots, and no call waits beside a free slot.
6. Every call that I make is given to at most one worker, and I'm told exactly once how it ended.
7. Only I can cancel my call, and only its worker can answer it or make calls under it.
