// The `run` command: tries one seed after another, and saves and shrinks the first script that
// fails.
import io
import tasks
import ./attempts
import ./helpers { Setup }
import ./report { say }
import ./runner/referee { Waits }
import ./runner/runner { NoTrace, NoVerdict, Outcome, Play, Trace }
import ./runner/violations { Fault }
import ./script/generator { Count, Shape }
import ./script/reproducer { Reproducer }
import ./script/steps { Millis, Script }
import ./shrinker/shrinker { Failing, Replays, Stopped }
import ./shrinker/timed

// A script may fail only some of the time, and no number of failures shows that it won't pass next.
// So the saved file asks for this many attempts, and as many again for each miss among the
// shrinker's last plays. Whatever a script's chance p of failing, the chance that it gets its five
// failures there and then passes every attempt is at most p^5 (1 - p)^20 / (1 - (1 - p)^21)^5, or
// under 4 in a million.
fn replay_attempts(misses: Size) -> Count { 20 * (1 + misses) }

// The scripts' seeds count up from `first_seed`, and `jobs` of them run at once.
pub data Search {
  setup: Setup,
  first_seed: u64,
  scripts: Count,
  jobs: Count,
  shape: Shape,
  timeout: Millis,
  shrink_time: Duration?,
}

pub data Found { seed: u64, failing: Failing }

// Returns the earliest seed's failure, whichever job meets its own first. Fails with Stopped if a
// script can't be run before one is found.
pub fn Search.find_failure(self) -> Found? {
  say("running {@scripts.with_noun("script", "scripts")} from seed {@first_seed}")
  var totals = Totals {}
  while totals.scripts < @scripts {
    size = min(@jobs, @scripts - totals.scripts)
    seeds = List.filled_by(size, offset => @first_seed +% u64(totals.scripts + offset))
    scripts = seeds.map(seed => generator.generate(seed, @shape))
    first_plays = tasks.map(scripts, script => @play(script))
    var problem: Text? = none
    for at, first in first_plays {
      // Any more plays are made one at a time. Other jobs can make a grant seem late, by starving
      // its helper, or by keeping this program so busy that a look at the pipes misses the reply.
      match @finish_attempt(first, scripts[at]) {
        :ran(:passed(steps_sent, waits, races)) => totals.add(steps_sent, waits, races)
        :ran(:failed(failure)) => return Found {
          seed: seeds[at],
          failing: Failing { script: scripts[at], failure },
        }
        :no_verdict(why) => problem = problem else why
      }
    }

    // A failure is a verdict, even if the script beside it couldn't be run.
    if problem is some(why) { fail Stopped { why } }
  }

  say(totals.summary())
  none
}

type Ran<T> = ran(T) | no_verdict(why: Text)

// This doesn't fail, because that would cancel the other jobs.
fn Search.play(self, script: Script) -> Ran<Play> {
  @catch_problems(() => with Trace = NoTrace {} { helpers.play(@setup, script, @timeout) })
}

fn Search.finish_attempt(self, first: Ran<Play>, script: Script) -> Ran<Outcome> {
  match first {
    :ran(play) => @catch_problems(() => with Trace = NoTrace {} {
      attempts.finish(play, @setup, script, @timeout)
    })
    :no_verdict(why) => :no_verdict(why)
  }
}

fn Search.attempt(self, script: Script, trial_of: Fault?) -> Ran<Outcome> {
  setup = Setup { ..@setup, trial_of }
  @catch_problems(() => with Trace = NoTrace {} { attempts.make(setup, script, @timeout) })
}

fn Search.catch_problems<T>(self, work: fn() -> T fails io.Error | NoVerdict) -> Ran<T> {
  :ran(work() catch e {
    return :no_verdict(match e {
      io.Error(error) => error.unquoted()
      NoVerdict(problem) => helpers.describe_problem(problem, @setup.program)
    })
  })
}

type Totals { scripts: Size = 0, steps: Size = 0, waits: Waits = Waits {}, races: Size = 0 }

fn Totals.add(edit self, steps_sent: Size, waits: Waits, races: Size) {
  @scripts += 1
  @steps += steps_sent
  @waits.granted += waits.granted
  @waits.timed_out += waits.timed_out
  @waits.deadlocked += waits.deadlocked
  @races += races
}

fn Totals.summary(self) -> Text {
  waits = "{@waits.granted} granted, {@waits.timed_out} timed out, {@waits.deadlocked} deadlocked"
  "passed: {@steps.with_noun("step", "steps")}; blocked requests: {waits}; races: {@races}"
}

// The whole script is saved first, so that it isn't lost if shrinking is interrupted. A signal or a
// closed pipe would cancel a plain save.
pub fn Search.save_and_shrink(self, found: Found, folder: Path) {
  // What's written out is the script that was found, or the shrinker's answer for it.
  claim before Search.reproducer_text(_, seed, written, misses) {
    seed == found.seed
      and if timed.shrink_within called {
        last timed.shrink_within(_, original) returned ending
          and original == found.failing
          and ending is :finished(some(shortest)) | :out_of_time(some(shortest))
          and written == shortest.failing
          and misses == shortest.misses
      } else if shrinker.shrink called {
        last shrinker.shrink(original) returned some(shortest)
          and original == found.failing
          and written == shortest.failing
          and misses == shortest.misses
      } else {
        written == found.failing
      }
  }

  Found { seed, failing } = found
  say("seed {seed} failed: {report.explain(failing.failure, failing.script)}")
  name = as_cleanup(() => save_beside_others(folder, seed, @reproducer_text(seed, failing, none)))
  file: Path = "{folder}/{name}"
  say("saved in {file.display()}, and shrinking")

  fault = failing.failure.violation.fault
  ending: timed.Ending = with Replays = Replayer { search: self, fault } {
    match @shrink_time {
      some(limit) => timed.shrink_within(limit, failing)
      none => :finished(shrinker.shrink(failing))
    }
  }

  (shortest, caveat) = match ending {
    :finished(some(shrunk)) => (shrunk, "")
    :out_of_time(some(shrunk)) => (shrunk, " before time ran out")
    :finished(none) => return say("not shrunk, because it fails that way too seldom")
    :out_of_time(none) => return say("not shrunk, because time ran out")
  }

  text = @reproducer_text(seed, shortest.failing, shortest.misses)
  as_cleanup(() => io.save(file, text))
  size = shortest.failing.script.steps.size
  say("shrunk to {size.with_noun("step", "steps")} in {file.display()}{caveat}:\n\n{text}")
}

type Replayer { search: Search, fault: Fault }

Replayer is Replays {
  fn play(self, script: Script, is_reported: Bool) -> Replays.play {
    // The outcome is that of this very script, on real helpers, with the timeout that's saved.
    claim if result is :ran(outcome) {
      last attempts.make(_, played, timeout) returned real
        and played == script
        and timeout == @search.timeout
        and real == outcome
    }

    match @search.attempt(script, if is_reported { none } else { @fault }) {
      :ran(outcome) => :ran(outcome)
      :no_verdict(why) => :no_verdict(why)
    }
  }
}

// `misses` is the shrinker's, or none for a script that has only been played once.
fn Search.reproducer_text(self, seed: u64, failing: Failing, misses: Size?) -> Text {
  Shape { clients, steps: step_count, bytes, wait, races } = @shape
  options = "--clients {clients} --steps {step_count} --bytes {bytes} --wait {wait} --races {races}"
  var comment = "Failed: {report.explain(failing.failure, failing.script)}\n"
  if misses is some(count) {
    failures = shrinker.final_failures
    comment.add("It failed {failures} times in {failures + count} plays.\n")
  }

  comment.add("Generated by: --seed {seed} --scripts 1 {options}")
  attempt_count = replay_attempts(misses else 0)
  Reproducer { seed, timeout: @timeout, attempts: attempt_count, script: failing.script }.text(
    comment
  )
}

// Returns the new file's name. A seed can fail in different ways, so an older file is never
// replaced.
fn save_beside_others(folder: Path, seed: u64, text: Str) -> Text {
  io.make_folders(folder)
  var name = "seed-{seed}.txt", copies = 1
  loop {
    io.save_new("{folder}/{name}", text) catch io.Error { reason: :exists, .. } {
      copies += 1
      name = "seed-{seed}-{copies}.txt"
      continue
    }

    return name
  }
}
