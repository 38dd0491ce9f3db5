// Shrinks a script within a time limit. No script is an answer until it has had its final failures,
// and there's no time for those once the limit is up. So the search is paused now and then, to
// *confirm* how far it has got.
pub module

import tasks
import ../runner/violations { Fault }
import ../script/steps { Script }
import ./shrinker { Failing, Progress, Replays, Shrunk, Stopped, failures_to_keep, final_failures }

pub type Ending = finished(Shrunk?) | out_of_time(progress: Shrunk?)

// The limit also ends a play that's under way.
pub fn shrink_within(limit: Duration, original: Failing) -> Ending {
  claim if succeeds and result is :finished(answer) {
    last shrinker.shrink(whole) returned real and whole == original and real == answer
  }

  claim if succeeds and result is :out_of_time(some(shrunk)) {
    shrunk.failing.script.steps.size < original.script.steps.size
  }

  // Its fault is the original's, unless that raced, and this fails every time without a race.
  claim if succeeds and result is :out_of_time(some(shrunk)) {
    shrunk.failing.failure.violation.fault == original.failure.violation.fault
      or (original.script.has_races()
        and not shrunk.failing.script.has_races()
        and shrunk.misses == 0)
  }

  time = limit - time_to_wind_up(original.failure.steps_used)
  if time <= 0s { return :out_of_time(none) }

  var keeper = Keeper.new(original, time)
  :finished(
    tasks.limit_waits(time, () => with Replays, Progress = edit keeper {
      shrinker.shrink(original)
    }) catch stopped {
      if Clock.monotonic() < keeper.deadline or tasks.is_canceled() { fail stopped }
      return :out_of_time(keeper.shortest)
    }
  )
}

// Copying, saving and printing a script can't be interrupted, and take about a microsecond for each
// step. A second of that may come after the limit. The rest is far less than one play.
fn time_to_wind_up(steps: Size) -> Duration { max(2us * steps - 1s, 0s) }

spec fn was_confirmed(shrunk: Shrunk) -> Bool {
  any shrinker.confirm_script returned some(answer) { answer == shrunk }
}

type Original { steps: Size, fault: Fault, has_races: Bool }
type Candidate { script: Script, fault: Fault }

// Stands between the search and its replays.
type Keeper {
  original: Original,
  deadline: MonotonicTime,
  // What's left of the time that may go on confirming scripts as soon as they're found.
  spare_time: Duration,
  shortest: Shrunk? = none,
  // The steps in the last script to be confirmed, before any query was repeated.
  steps_to_beat: Size,
  // The shorter ones that have been found since, oldest first, and when to confirm one.
  candidates: List<Candidate> = [],
  due: MonotonicTime? = none,
}
  claim if @shortest is some(shrunk) {
    Failing { script, failure } = shrunk.failing
    script.steps.size < @original.steps
      and (failure.violation.fault == @original.fault
        or (@original.has_races and not script.has_races() and shrunk.misses == 0))
  }
  claim every method { @original == old @original }
  // A script is only kept once it has had its final failures, as any answer has.
  claim every method {
    @shortest == old @shortest or (@shortest is some(shrunk) and was_confirmed(shrunk))
  }

fn Keeper.new(original: Failing, limit: Duration) -> Keeper {
  Failing { script, failure } = original
  Keeper {
    original: Original {
      steps: script.steps.size,
      fault: failure.violation.fault,
      has_races: script.has_races(),
    },
    deadline: Clock.monotonic() + limit,
    spare_time: limit / 10,
    steps_to_beat: script.steps.size,
  }
}

Keeper is Progress {
  fn kept(edit self, script: Script, fault: Fault, took: Duration) {
    if script.steps.size >= @steps_to_beat { return }
    @candidates.push(Candidate { script, fault })

    // If plays are slow, confirming every script would leave little time to search. So that's put
    // off, but not for as long as it could be, since it may cost more than is expected.
    cost = took * final_failures / failures_to_keep
    now = Clock.monotonic()
    due = if cost <= @spare_time { now } else { now + (@deadline - now - cost) * 3 / 4 }
    @due = min(due, @due else due)
  }
}

Keeper is Replays {
  fn play(edit self, script: Script, is_reported: Bool) -> Replays.play {
    // The outcome is that of this very script.
    claim if result is :ran(outcome) {
      last Replays.play(played, was_reported) returned :ran(real)
        and played == script
        and was_reported == is_reported
        and real == outcome
    }

    if @due is some(due) {
      // A play that hangs mustn't cost the progress so far. So it's ended, and made again later.
      time_left = due - Clock.monotonic()
      if time_left > 0s {
        answer = tasks.limit_waits(time_left, () => Replays.play(script, is_reported))
        if answer is :ran(_) or Clock.monotonic() < due { return answer }
      }

      @confirm() catch stopped { return :no_verdict(stopped.why) }
    }

    Replays.play(script, is_reported)
  }
}

// Confirms the latest candidate that fails often enough.
fn Keeper.confirm(edit self) {
  started = Clock.monotonic()
  while @candidates.pop() is some(candidate) {
    shrunk = shrinker.confirm_script(candidate.script, candidate.fault) else continue
    if not @has_fair_fault(shrunk) { continue }

    // Repeating a query can make a script longer than the one before.
    so_far = @shortest?.failing.script.steps.size else @original.steps
    if shrunk.failing.script.steps.size < so_far { @shortest = shrunk }
    @steps_to_beat = candidate.script.steps.size
    @candidates.clear()
  }

  @due = none
  @spare_time -= Clock.monotonic() - started
}

// Only a bug that shows every time without a race may change its kind of fault.
fn Keeper.has_fair_fault(self, shrunk: Shrunk) -> Bool {
  shrunk.failing.failure.violation.fault == @original.fault
    or (@original.has_races and not shrunk.failing.script.has_races() and shrunk.misses == 0)
}
