import random
import sim
import ../model/locks { Locks }
import ../runner/referee { Waits }
import ../runner/runner { Failure, Outcome }
import ../runner/violations { Violation }
import ../script/generator { Shape }
import ../script/reproducer

fn failure_of(fault: Fault, steps_used: Size) -> Failure {
  violation = Violation { fault, client: 0, step: none }
  Failure { violation, evidence: none, locks: Locks.new(1), steps_used }
}

// Fails one time in `odds` at each of a client's unlocks after its second. A play takes 10 ms to
// start, `step_time` for each step, and `failure_time` more if it fails.
type Sluggish {
  rng: random.Rng = random.new(1),
  odds: Int = 1,
  step_time: Duration = 1ms,
  failure_time: Duration = 0s,
  // A script with fewer steps than this hangs, as does every play after the first `good_plays`.
  hangs_below: Size = 0,
  good_plays: Size? = none,
  // A script with fewer steps than this only fails in its first seven plays.
  lucky_below: Size = 0,
  plays: Map<Text, Int> = Map(),
}

fn risky_steps(script: Script) -> List<Size> {
  var found = List<Size>(), unlocks = List.filled(script.clients, 0)
  for at, step in script.steps {
    if step.request is not :unlock(_) { continue }
    unlocks[step.client] += 1
    if unlocks[step.client] > 2 { found.push(at) }
  }

  found
}

Sluggish is Replays {
  fn play(edit self, script: Script, _is_reported: Bool) -> Replays.play {
    size = script.steps.size
    hangs = size < @hangs_below or @good_plays == @plays.values().sum()
    if hangs { return after(forever, :passed(0, Waits {}, 0)) }

    key = "{script}"
    @plays.increment(key)
    can_fail = size >= @lucky_below or @plays.get(key) is some(1..=7)
    for at in risky_steps(script) {
      if can_fail and @rng.below(@odds) == 0 {
        return after(
          10ms + @step_time * at + @failure_time,
          :failed(failure_of(:bad_reply, at + 1)),
        )
      }
    }

    after(10ms + @step_time * size, :passed(0, Waits {}, 0))
  }
}

fn after(time: Duration, outcome: Outcome) -> Replays.play {
  if tasks.sleep(time) is :woke { :ran(outcome) } else { :no_verdict("interrupted") }
}

fn whole(seed: u64) -> Failing {
  script = generator.generate(seed, Shape { clients: 8, steps: 100, bytes: 64, wait: 100 })
  first = risky_steps(script).first() else panic("these seeds' scripts have some")
  Failing { script, failure: failure_of(:bad_reply, first + 1) }
}

// Returns the answer with no limit, and how long it took.
fn in_full(original: Failing, library: Sluggish) -> (Shrunk?, Duration) {
  sim.set_max_delay(0ms)
  started = Clock.monotonic()
  answer = with Replays = copy library { shrinker.shrink(original) }
  (answer, Clock.monotonic() - started)
}

// Returns the steps that are saved, and checks that it ends on time.
fn steps_within(limit: Duration, original: Failing, library: Sluggish) -> Size {
  sim.set_max_delay(0ms)
  started = Clock.monotonic()
  ending = with Replays = copy library { shrink_within(limit, original) }
  took = Clock.monotonic() - started
  expect took < limit + 1ms  // Timers round up to a millisecond.
  expect took >= limit or ending is :finished(_)
  match ending {
    :finished(answer) | :out_of_time(answer) => (answer?.failing else original).script.steps.size
  }
}

test "with time to spare, the answer is the one that no limit gives" {
  original = whole(u64(each(1..=5)))
  library = Sluggish { failure_time: each(0s, 5s) }
  (answer, time) = in_full(original, library)
  with Replays = copy library {
    expect shrink_within(each(time * 3 / 2, 24h), original) == :finished(answer)
  }
}

test "half the time of a full shrink usually leaves under half of the steps" {
  set_time_limit(120s)
  library = each(
    Sluggish {},
    Sluggish { step_time: 10ms },
    Sluggish { failure_time: 5s },
    Sluggish { odds: 2, failure_time: 5s },
    Sluggish { odds: 10 },
  )
  sizes = List.filled_by(12, seed => {
    original = whole(u64(seed + 1))
    steps_within(in_full(original, library).1 / 2, original, library)
  })

  expect sizes.count(size => size < 50) >= 9
}

test "a simpler script that hangs doesn't cost the progress so far, even if plays are slow" {
  library = Sluggish { hangs_below: 10, failure_time: each(0s, 2s) }
  expect 10 <= steps_within(60s, whole(1), library) <= 50
}

test "if plays are quick, progress is kept though every play from then on hangs" {
  original = whole(1)
  used = original.failure.steps_used
  expect steps_within(60s, original, Sluggish { good_plays: 3 + 5 }) == used
  expect steps_within(60s, original, Sluggish { good_plays: 40 }) <= used / 2
}

test "a script isn't progress until it has failed five more times" {
  expect steps_within(60s, whole(1), Sluggish { good_plays: each(0..3 + 5) }) == 100
}

test "a script that failed only by luck is never saved, whenever time runs out" {
  library = Sluggish { lucky_below: 10, failure_time: each(0s, 1s) }
  expect steps_within(2s * each(0..30), whole(1), library) >= 10
}

test "a script that was put off is confirmed in place of a later one that failed by luck" {
  sim.set_max_delay(0ms)
  original = whole(1)
  used = Script { ..original.script, steps: original.script.steps[..original.failure.steps_used] }
  with Replays = Sluggish {} {
    var keeper = Keeper.new(original, 60s)
    keeper.candidates = [used, Script { ..used, steps: used.steps[..1] }].map(script => Candidate {
      script,
      fault: :bad_reply,
    })

    keeper.confirm()
    expect keeper.shortest?.failing.script == used
  }
}

// Each play takes a second. It fails if the script has `least_steps`, though one in `miss_every`
// passes. A race fails with no order.
type Ticking { fault: Fault, least_steps: Size, miss_every: Int? = none, plays: Int = 0 }

Ticking is Replays {
  fn play(edit self, script: Script, _is_reported: Bool) -> Replays.play {
    @plays += 1
    if script.steps.size < @least_steps or (@miss_every is some(count) and @plays % count == 0) {
      return after(1s, :passed(0, Waits {}, 0))
    }

    fault: Fault = if script.has_races() { :no_order } else { @fault }
    after(1s, :failed(failure_of(fault, script.steps.size)))
  }
}

fn progress_within(limit: Duration, lines: Str, fault: Fault, library: Ticking) -> Shrunk? {
  script = reproducer.parse("clients 2\n{lines}").script
  original = Failing { script, failure: failure_of(fault, script.steps.size) }
  match with Replays = copy library { shrink_within(limit, original) } {
    :out_of_time(progress) => progress
    :finished(_) => none
  }
}

test "progress only has another kind of fault if it has lost its race, and had no misses" {
  lines = "0: unlock 0 9\n& 1: unlock 0 9\n{"0: unlock 5 90\n".repeat(30)}"
  miss_every: Int? = each(none, 5)
  library = Ticking { fault: :bad_reply, least_steps: 3, miss_every }
  saved = List.filled_by(40, limit => progress_within(1s * limit, lines, :no_order, library))
  changed = saved
    .filter_map(progress => progress)
    .filter(shrunk => shrunk.failing.failure.violation.fault != :no_order)
  expect changed.is_empty() == (miss_every is not none)
  expect changed.all(shrunk => not shrunk.failing.script.has_races() and shrunk.misses == 0)
}

test "a script that's only simpler, and no shorter, isn't progress" {
  library = Ticking { fault: :bad_reply, least_steps: 2 }
  lines = "1: unlock 50 90\n0: unlock 70 90"
  expect progress_within(1s * each(0..30), lines, :bad_reply, library) is none
}

test "a script that's no shorter once its query is repeated isn't progress" {
  library = Ticking { fault: :wrong_blocker, least_steps: 4 }
  lines = "0: query shared 5 90\n".repeat(4)
  expect progress_within(20s * each(0..30), lines, :wrong_blocker, library) is none
}

test "with millions of steps in use, it stops early enough to save them" {
  sim.set_max_delay(0ms)
  original = Failing { ..whole(1), failure: failure_of(:bad_reply, 10_000_000) }
  with Replays = Sluggish {} {
    expect shrink_within(each(0s, 10s), original) == :out_of_time(none)
    expect Replays.play never called
  }
}
