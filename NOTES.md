# Notes

## Open questions
- **Which library is tested?** The spec names none. The user supplies a helper program that calls
  theirs and speaks the protocol in README.md. A sample helper calls POSIX `fcntl`.
- **Which rules does the library follow?** The model takes POSIX's. A process never conflicts with
  itself, so it's never its own blocker, and a new lock replaces what it held on those bytes. Only
  held locks block, so a library that refuses a request because another is queued fails.
- **What is an upgrade?** Here it makes part of a shared lock exclusive, in one step. The client
  keeps the shared lock while it waits, and if it's refused.
- **What counts as progress when `--shrink-time` runs out?** Rule 3 still holds, so here it's only a
  script that has had its five last failures by then. Those plays come out of the time, so a limit
  that's barely over what a full shrink takes may run out, and what's saved may lag the search.
- **How exact can a replay be?** It sends the same steps in the same order. Which blocker is named,
  and who wins a race or a wait, are still the library's choice, and waits run on the real clock. So
  a failure may not repeat on every play, and here a replay of a saved file makes several attempts.
  A script that wasn't shrunk gets 20, and may fail too seldom even for that.
- **What if a helper that's killed had started a daemon that other scripts share?** It's under that
  helper, so it's killed. A script that runs beside it may then fail, and be the one that's
  reported. Start such a daemon before the run.

## Rules that must always hold
1. After every step, the model's ranges for one process never overlap each other, and adjacent
   ranges of the same mode are merged.
2. A blocker answer is accepted exactly when the named process holds a range that overlaps the query
   in a conflicting mode.
3. A shrunk script still fails when replayed.
4. No client is sent a step before its previous reply has arrived or timed out.
5. The model never lets two processes hold conflicting locks, so a grant that would is a failure.
6. A correct library isn't blamed for the order in which replies arrive, or for which waiter it
   picks.
7. A failure is saved with its seed, and the same seed and options always give the same script.
8. A correct library isn't blamed for a late grant, even with `--jobs 256` on a busy machine, or
   when the tester is paused.
9. A race is accepted exactly when some order of its steps explains the replies, so a correct
   library is never blamed for who won.
10. `run` ends no more than two seconds after `--shrink-time` is up, unless the machine holds it up,
    and leaves no helper running. The failure is still left saved, with its seed.
11. A helper isn't blamed for taking a lock that a dead one lost, within the limit in README.md.
12. Stopping the job doesn't make a failure, within the limit in README.md, or lose one that's
    already been found.

## Other rules
- A reply is late once `--timeout` has passed, on top of its request's wait, and that ends the
  script. A helper gets the same time to start, and to exit. The time runs from when the step is
  written, and the tester listens for 50 ms more before it blames anyone, so that it can be paused.
- `timeout` is wrong if it comes more than 1 ms early, or if the lock was free for the whole second
  half of the wait. For a library that's slow to wake, raise `--wait`.
- An `ok` is only a late grant if the tester looked for it in vain, no more than 11 ms before the
  wait was over. Otherwise it may be the tester that was late.
- A script with a late grant passes as soon as no step's grant has been late in every play so far.
  Any other failure in those plays is reported in its place. A late grant's report has the earliest
  step that was late in all three, and the model just after its grant in the third.
- Those plays are one attempt. They count as one play when shrinking, and only the last counts in a
  run's summary. `run` makes the second and third once no other script is running.
- `deadlock` is accepted from any request that has been in a cycle of waiters, and is never
  required. A racing step with a `wait` counts as a waiter from the start of its race.
- After a request that blocks, the script pauses for a fiftieth of its wait, so that it can go to
  sleep. After a race, that's the longest wait among its steps that are still blocked.
- A step for a client that's still waiting is held back until every open wait has ended, and so is
  the rest of its race.
- An upgrade is skipped unless the model says that its client holds all of the range shared. The
  rest of its race is still sent. A race with only one step sent is still judged and reported as a
  race, though the summary doesn't count it.
- A race is judged once every request that's still open is blocked by what the replies so far have
  left held. A waiter's `ok` that comes after that is judged as any waiter's is.
- During a race, a waiter's lock counts as free from when the replies that free it have been heard.
- Silence, a reply that doesn't answer its request, an early timeout, a false deadlock and a
  helper's death are reported at once in a race too, with the model from before it. A missed wakeup
  or a late grant has the model from after it.
- In the summary, a racing waiter's grant counts if another client was in its way as the race began.
- `--races 0` gives each seed the script that it had before there were races.
- A helper fails the script if it ends early, exits with another code than 0, prints a line that
  wasn't asked for, or prints one of over 4,096 bytes with its newline. Before every client is
  ready, those mean no verdict.
- A death only takes the place of a reply that the model disagrees with, and only if the dead helper
  was in the way of an open request, or had a wait or a racing step open. Its report has the model
  from before the last reply.
- Each helper has a session of its own, so it can't use the terminal, and its parent isn't the
  tester.
- A helper that can't start gives no verdict only after 250 ms, in case the job is being stopped.
- `replay` shows a helper's standard error. `run` only quotes the last 2 KB, if the helper dies.
- Scripts' seeds count up from `--seed`. A run stops at a failure, and reports the earliest seed's.
- The whole script is saved at once, and replaced when shrinking ends. An earlier run's file is
  never replaced, so a second failure of seed 5 goes in seed-5-2.txt.
- A shrunk script has had its kind of fault five times in its last plays, with fewer than 100 misses
  running. A miss is a play that passes or has another fault. If no script does that, the whole one
  is kept. Each replay of a hang takes `--timeout`, so lower that to shrink one.
- That kind of fault is the original's, with one exception. A bug that shows every time without a
  race shrinks to a script with no `&`, which may have another kind if it had no misses. A bug
  that shows only by chance may keep an `&` that it doesn't need.
- A shrunk race keeps only the steps that it needs.
- A script that's saved when time runs out has fewer steps than the whole one, counting any repeated
  query. It may still have steps, clients and races that it doesn't need.
- If a failure took over 500,000 steps, time runs out 2 s early for each million more, to leave time
  for saving.
- If a signal or a helper that can't start stops the shrinking, the whole script stays, even with
  `--shrink-time`.
- A shrunk script's `attempts` is 20, and 20 more for each of those misses. Only a shrunk script's
  file says how often it failed, and that counts just those last plays.
- If a query is so seldom answered wrongly that asking it once won't do, the shrunk script ends by
  asking it up to 32 times.
- Once a script has failed, the exit code is 1, even if it then can't be saved or shrunk, or another
  script that ran beside it had no verdict.
- A signal or a closed pipe ends a run as it does any program, but a failure that has been found is
  saved first.
- In a saved file, `#` starts a comment, and `seed`, `timeout` and `attempts` may be left out.
  `attempts` is then 1. `seed` only records where the script came from.
