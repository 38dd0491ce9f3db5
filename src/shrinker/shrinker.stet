// Looks for a short script that fails in the same way as a long one.
pub module

import ../runner/runner { Failure, Outcome }
import ../runner/violations { Fault }
import ../script/steps { Script }
import ./simpler

// A library may fail by chance, so a simpler script has to fail this often in a row to be kept.
const replays_to_keep = 3

// Among many tries, some pass that test by luck. So the answer gets this many more.
pub const final_replays = 5

pub port Replays {
  play(script: Script) within forever -> ran(Outcome) | no_verdict(why: Text)
}

pub data Failing { script: Script, failure: Failure }
pub data Stopped { why: Text }

// Returns none if no script fails reliably, not even the original.
pub fn shrink(original: Failing) -> Failing? {
  // The last thing that was replayed is the answer, and it failed as the original did.
  claim if succeeds and result is some(shrunk) {
    last Replays.play(played) returned :ran(:failed(failure))
      and played == shrunk.script
      and failure.violation.fault == original.failure.violation.fault
  }

  fault = original.failure.violation.fault
  script = original.script
  var shrinker = Shrinker { fault, best: script, kept: [script] }
  _ = shrinker.try_script(
    simpler.without_steps(script, original.failure.steps_used, script.steps.size)
  )
  loop {
    count_before = shrinker.kept.size
    _ = shrinker.try_script(simpler.with_fewer_clients(shrinker.best))
    shrinker.remove_steps()
    _ = shrinker.try_script(simpler.with_small_offsets(shrinker.best))
    shrinker.simplify_requests()
    if shrinker.kept.size == count_before { break }
  }

  for candidate in reverse shrinker.kept {
    if fails_each_time(candidate, fault, final_replays) is some(failure) {
      return Failing { script: candidate, failure }
    }
  }

  none
}

// `kept` has each script that has been the best, oldest first.
type Shrinker { fault: Fault, best: Script, kept: List<Script> }

fn Shrinker.try_script(edit self, candidate: Script) -> Bool {
  if candidate == @best or candidate.steps.is_empty() { return false }
  if fails_each_time(candidate, @fault, replays_to_keep) is none { return false }
  @best = candidate
  @kept.push(candidate)
  true
}

// Tries leaving out each half, then each quarter, and so on down to single steps.
fn Shrinker.remove_steps(edit self) {
  var count = @best.steps.size
  while count > 1 {
    count = count.ceil_div(2)
    var start = 0
    while start < @best.steps.size {
      end = min(start + count, @best.steps.size)
      if not @try_script(simpler.without_steps(@best, start, end)) { start = end }
    }
  }
}

fn Shrinker.simplify_requests(edit self) {
  for position in 0..@best.steps.size {
    for request in simpler.requests(@best.steps[position].request) {
      if @try_script(simpler.with_request(@best, position, request)) { break }
    }
  }
}

// Returns the last failure, if each of that many replays had this fault.
fn fails_each_time(script: Script, fault: Fault, times: Int) -> Failure? {
  var latest: Failure? = none
  for _ in 0..times {
    :failed(failure) = replay(script) else return none
    if failure.violation.fault != fault { return none }
    latest = failure
  }

  latest
}

fn replay(script: Script) -> Outcome {
  match Replays.play(script) {
    :ran(outcome) => outcome
    :no_verdict(why) => fail Stopped { why }
    :timed_out | :canceled | :malformed => fail Stopped { why: "interrupted" }
  }
}
