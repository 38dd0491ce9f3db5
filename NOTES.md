# Notes

## Open questions
- **Which library is tested?** The spec names none. The user supplies a helper program that calls
  theirs and speaks the protocol in README.md. A sample helper calls POSIX `fcntl`.
- **Which rules does the library follow?** The model takes POSIX's. A process never conflicts with
  itself, so it's never its own blocker, and a new lock replaces what it held on those bytes. Only
  held locks block, so a library that refuses a request because another is queued fails.
- **What is an upgrade?** Here it makes part of a shared lock exclusive, in one step. The client keeps
  the shared lock while it waits, and if it's refused.
- **How exact can a replay be?** It sends the same steps in the same order. Which of several waiters
  wins is still the library's choice, so a failure that depends on that may not repeat.

## Rules that must always hold
1. After every step, the model's ranges for one process never overlap each other, and adjacent ranges
   of the same mode are merged.
2. A blocker answer is accepted exactly when the named process holds a range that overlaps the query
   in a conflicting mode.
3. A shrunk script still fails when replayed.
4. No client is sent a step before its previous reply has arrived or timed out.
5. A library that lets two processes hold conflicting locks never passes the script where it did.
6. A correct library isn't blamed for the order in which replies arrive, or for which waiter it picks.
7. A failure is saved with its seed, and the same seed and options always give the same script.
