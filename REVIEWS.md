# Reviews

## 2027-01-07, after `--shrink-time`
Tried on the built tool, with real helpers:
- 2,700 scripts on two correct libraries, with up to 64 jobs and 100% races. None was blamed.
- Fifteen planted bugs, shrunk with no limit, and if that took 2 s or more, with half and with one
  and a half times as long. Each shrunk file of those failed its replay. Half the time usually left
  30 steps or fewer, if the bug shows every time.
- The time limit on helpers that hang, stop, close their streams or flood them, on 4,500 clients,
  and on 10,000,000 steps. Every run ended within 0.3 s of it.
- Options at their edges, odd folder names, links, lost output, three runs saving one seed at once,
  and saved files that were piped, doubled, cut short or had CR LF.

### Bugs
**1. A failure isn't saved if its folder is a link out of /tmp or `--dir`.** Work in a folder under
/tmp, as a nightly job's checkout may be, with README.md's tmp/buggy:

    ln -s FOLDER_OUTSIDE_TMP failures
    BUG=short-unlock tmp/main run --helper tmp/buggy --seed 1

- Right: failures/seed-1.txt is saved and shrunk, as it is when the same is done outside /tmp. The
  folder can be written, and "a failure is always left saved, with its seed" (rules 7 and 10).
- Seen: the failure is printed, then two lines of `Limits: denied a read of "failures"` and
  `locktest: failures: access is denied`. It exits with 1, and nothing is saved or shrunk.
- `--out LINK` does the same there, and so does `--dir . --out LINK` outside /tmp. Under /tmp,
  `--dir LINK` and `TMPDIR=LINK` are denied too, with exit 2.

**2. With `--shrink-time`, a seldom wrong blocker is often not shrunk at all, even in several times
what a full shrink takes.** The helper is the sample, linked by `-Wl,--wrap=fcntl` with this:

    #include <fcntl.h>
    #include <sys/random.h>
    int __real_fcntl(int, int, ...);
    int __wrap_fcntl(int file, int command, struct flock *range) {
      int result = __real_fcntl(file, command, range);
      unsigned number;
      getrandom(&number, sizeof number, 0);
      if (command == F_GETLK && range->l_type != F_UNLCK && number % 100 == 0) range->l_pid = 1;
      return result;
    }

`run --seed 12 --scripts 1` was repeated until it failed, 16 runs at a time on four cores.

| `--shrink-time` | Runs | 2 to 9 steps | 40 to 73 steps | Left whole, at 100 |
|-|-|-|-|-|
| none | 16 | 16, typically in 8 s, and all but one within 13 s | 0 | 0 |
| 4 | 15 | 1 | 1 | 13 |
| 15 | 15 | 4 | 7 | 4, and one more as too seldom |
| 30 | 16 | 10 | 1 | 5 |

- Right: the ticket says that half the time of a full shrink should usually leave a much shorter
  script, and README.md that it usually leaves well under half of the steps. NOTES.md only warns of
  a limit that's "barely over" a full shrink's time.
- Seen: with half the time, nearly always `not shrunk, because time ran out`. With nearly four times
  the time, still that in a third of the runs.

**3. A hung helper is left running if its wrapper starts it through `timeout` or `setsid`.** Make
these two executable, and run `run --helper ./helper --seed 2 --scripts 1 --clients 1 --steps 6
--shrink-time 1`:

    #!/bin/sh
    # helper
    timeout 600 ./inner "$1"

    #!/bin/sh
    # inner
    echo "ready $$"
    while read -r request; do case $request in
      unlock*) [ -e seen ] && exec sleep 50; touch seen; echo busy ;;
      query*) echo free ;;
      *) echo ok ;;
    esac; done

- Right: `run` "leaves no helper running" (the ticket, and rule 10), and README.md says that it
  kills "even one that has hung". That's so if the wrapper leaves out `timeout 600`.
- Seen: `run` ends on time, but the process that said `ready` is still there 3 s later, and nothing
  says so. They add up: a C helper that hangs on every unlock, with `--timeout 200 --shrink-time 3`,
  left 14. `exec setsid -w ./inner "$1"` does the same.

### For the owner to decide
README.md or NOTES.md names each of these. Each was seen, and could hurt.
- **A signal throws away the progress, even with `--shrink-time`.** `BUG=never-wakes`, seed 1, with
  `--shrink-time 600` and SIGTERM after 5 s, left all 100 steps. `--shrink-time 4` saved 16. A job
  that's killed is the ticket's own case, and a long search can bring the kill before the limit.
- **So does a helper that stops starting.** One that did so from its 150th start in the shrink left
  all 100 steps, and the rest of the 600 s went unused.
- **A quick shrink of a hang saves nothing in half its time.** A hang on every unlock, with seed 3
  and `--timeout 1000`, shrinks to 1 step in 15 s, and stays whole with `--shrink-time 7`.
- **`--wait` under 100 turns off the check for late grants, and the run doesn't say so.**
  `BUG=looks-once-more` fails at the default, and passes 100 scripts with `--wait 99`.
- **A rare race's file may pass its replay.** `BUG=no-mutex` was once `not shrunk, because it fails
  that way too seldom`, and `replay` of that file then exited with 0.

## 2027-01-07, a second look
The code is as it was above, and those three bugs weren't tried again. Tried on the built tool:
- Twelve more planted bugs, from three seeds each: in how a wait or a deadlock ends, in upgrades, in
  cached answers, and with leaks. Each was found, and all 36 shrunk files failed three replays.
- An unlock that says `ok` up to 0.1 ms too soon, in case `replay`'s printing hid it. Each file that
  was shrunk failed again, on a terminal too.
- Helpers that crash beside a waiter, write odd bytes as they die, leave links and pipes beside the
  file, or can't be run.
- `nohup`, a signal to the whole job, closed standard streams, and a slow reader of `replay`.
- The kernel's locks with up to 4,000 clients and 20,000 steps, which passed. Replays of a saved file
  of 10,000,000 steps, and of the largest `wait` and `timeout`.

### Bugs
**1. A helper's crash is reported as a conflicting grant, if another client was waiting for its
lock.** The helper is the sample, linked by `-Wl,--wrap=fcntl` with this. Its locks are the kernel's,
and its only bug is that it aborts on a deadlock:

    #include <assert.h>
    #include <errno.h>
    #include <fcntl.h>
    int __real_fcntl(int, int, ...);
    int __wrap_fcntl(int file, int command, struct flock *range) {
      int result = __real_fcntl(file, command, range);
      assert(result == 0 || errno != EDEADLK);
      return result;
    }

Use `run --seed 400`, or replay this:

    clients 2
    0: lock shared 0 1
    1: lock shared 0 1
    0: upgrade 0 1 wait 100
    1: upgrade 0 1 wait 100

- Right: `the helper ended before its input did`, at step 4, with signal 6. NOTES.md says that `run`
  quotes a helper's standard error if it dies. Client 1's lock went when it died, so the grant to
  client 0 was right, and no two processes ever held conflicting locks.
- Seen: 85 of 100 replays said `the lock was granted while another client held a conflicting one`,
  and blamed client 0 at step 3. `run` gave that fault for 11 of the 16 seeds 100, 200, … 1600. In 10
  of them, neither the output nor the shrunk file mentioned the crash or the assertion. The exit code
  is right, but the team is sent after a break in mutual exclusion that never happened.
- The other five runs named the crash. Their shrunk files said as little as `It failed 5 times in 51
  plays`, for a helper that crashes on every deadlock.

**2. Stopping a whole job can blame a correct library, and save a failure for it.** A service manager
or a CI runner may send SIGTERM to every process of a job. With the sample helper:

    tmp/main run --helper tmp/helper --seed 1 --scripts 1000 &
    sleep 1
    kill $(cat /proc/$!/task/*/children) $!

- Right: the run ends by the signal, with no failure printed or saved. NOTES.md says that a signal
  "ends a run as it does any program", and the library hadn't failed.
- Seen: it ends by the signal, but in 5 of 10 runs it first saved a failure, whose replay passes. The
  report reads `seed 9 failed: the helper ended before its input did, or didn't end cleanly`, and `it
  was killed by signal 15`. It happens even if the tester is signaled before any helper: 9 runs of
  100, against 59 of 100 if it's signaled last.

### For the owner to decide
Each was seen, and could hurt, though no rule forbids it.
- **A leak takes 20 minutes to shrink, though it shows every time.** The sample was made to give
  `ENOLCK` after a process's 64th request for a lock. `run --seed 1 --scripts 1 --steps 2000` failed
  at step 932 in 3 s, and took 1,177 s to reach 65 steps, which replay in 15 ms. `--shrink-time 120`
  left 787 steps, and 590 left 461. With `--wait 1` the whole shrink took 88 s, which README.md
  doesn't suggest.
- **A race's report leaves out the waiter that made it fail.** Client 0 holds a byte and 1 waits for
  it. Then 0's unlock races with 2's lock, and all three say `ok`. That rightly fails, but the report
  says `no order of the racing steps explains their replies` and lists only 0 and 2, whose replies
  an order does explain. Client 1's `ok` shows only in `replay`'s account of each step.
- **What a helper starts in the background outlives a script that passes.** A wrapper with `sleep 8 &`
  left 32 processes after four scripts. A library that starts a daemon for each client would leave
  800 after a default run, unless they end by themselves.
