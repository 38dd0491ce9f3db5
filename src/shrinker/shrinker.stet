// Looks for a short script that fails in the same way as a long one.
pub module

import ../runner/runner { Failure, Outcome }
import ../runner/violations { Fault }
import ../script/steps { Script }
import ./simpler

// A library may fail by chance, so a simpler script has to fail this often in a row to be kept.
const replays_to_keep = 3

// Among many tries, some pass that test by luck. So the answer gets this many more.
pub const final_replays = 5

// How often a script's last query may be asked.
const query_counts = [1, 2, 4, 8, 16, 32]

pub port Replays {
  play(script: Script) within forever -> ran(Outcome) | no_verdict(why: Text)
}

pub data Failing { script: Script, failure: Failure }
pub data Stopped { why: Text }

// Returns none if no script fails reliably, not even the original.
pub fn shrink(original: Failing) -> Failing? {
  // The last five things that were replayed are the answer, and each failed as the original did.
  claim if succeeds and result is some(shrunk) {
    ends_in_failures(Replays.play.calls, 5, shrunk.script, original.failure.violation.fault)
  }

  // The failure that's reported is the last of those.
  claim if succeeds and result is some(shrunk) {
    last Replays.play returned :ran(:failed(failure)) and failure == shrunk.failure
  }

  // It only gives up if a replay has passed, or has had another fault.
  claim if succeeds and result is none { has_missed(original.failure.violation.fault) }

  fault = original.failure.violation.fault
  script = original.script
  var shrinker = Shrinker {
    fault,
    best: script,
    steps_used: original.failure.steps_used,
    kept: [script],
  }

  loop {
    count_before = shrinker.kept.size
    shrinker.remove_unused_steps()
    _ = shrinker.try_script(simpler.with_fewer_clients(shrinker.best))
    shrinker.remove_steps()
    _ = shrinker.try_script(simpler.with_small_offsets(shrinker.best))
    shrinker.simplify_requests()
    if shrinker.kept.size == count_before { break }
  }

  for kept in reverse shrinker.kept {
    for candidate in ways_to_play(kept, fault) {
      if fails_each_time(candidate, fault, final_replays) is some(failure) {
        return Failing { script: candidate, failure }
      }
    }
  }

  none
}

// A library may pick its blocker at random, and only sometimes pick a wrong one. A query changes
// nothing, so asking it again makes that failure reliable. The surest way to play comes last.
fn ways_to_play(script: Script, fault: Fault) -> List<Script> {
  if fault is :wrong_blocker | :missed_blocker
      and script.steps.last() is some(last)
      and last.request is :query(_) {
    query_counts.map(count => Script {
      ..script,
      steps: script.steps + List.filled(count - 1, last),
    })
  } else {
    [script]
  }
}

// Whether each of the last `count` plays was of this script, and had this fault.
spec fn ends_in_failures(
  plays: [CallOf<Replays.play>],
  count: Int,
  script: Script,
  fault: Fault,
) -> Bool {
  0 <= count <= plays.size and every at in plays.size - count..plays.size {
    plays[at].args.script == script
      and plays[at].result is some(:ran(:failed(failure)))
      and failure.violation.fault == fault
  }
}

spec fn has_missed(fault: Fault) -> Bool {
  any Replays.play(_) returned :ran(outcome) {
    not (outcome is :failed(failure) and failure.violation.fault == fault)
  }
}

// `best` last failed after `steps_used` steps. `kept` has each script that has been the best,
// oldest first.
type Shrinker { fault: Fault, best: Script, steps_used: Size, kept: List<Script> }

fn Shrinker.try_script(edit self, candidate: Script) -> Bool {
  if candidate == @best or candidate.steps.is_empty() { return false }
  ways = ways_to_play(candidate, @fault)
  failure = fails_each_time(ways[ways.size - 1], @fault, replays_to_keep) else return false
  @best = candidate
  @steps_used = min(failure.steps_used, candidate.steps.size)
  @kept.push(candidate)
  true
}

fn Shrinker.remove_unused_steps(edit self) {
  _ = @try_script(simpler.without_steps(@best, @steps_used, @best.steps.size))
}

// Tries leaving out each half, then each quarter, and so on down to single steps.
fn Shrinker.remove_steps(edit self) {
  var count = @best.steps.size
  while count > 1 {
    count = count.ceil_div(2)
    var start = 0
    while start < @best.steps.size {
      end = min(start + count, @best.steps.size)
      if not @try_script(simpler.without_steps(@best, start, end)) { start = end }
    }
  }
}

fn Shrinker.simplify_requests(edit self) {
  for position in 0..@best.steps.size {
    for request in simpler.requests(@best.steps[position].request) {
      if @try_script(simpler.with_request(@best, position, request)) { break }
    }
  }
}

// Returns the last failure, if each of that many replays had this fault.
fn fails_each_time(script: Script, fault: Fault, times: Int) -> Failure? {
  claim if succeeds and result is not none {
    ends_in_failures(Replays.play.calls, times, script, fault)
  }

  claim if succeeds and result is some(latest) {
    last Replays.play returned :ran(:failed(failure)) and failure == latest
  }

  claim if succeeds and result is none and times > 0 { has_missed(fault) }

  var latest: Failure? = none
  for done in 0..times {
    invariant ends_in_failures(Replays.play.calls, done, script, fault)

    :failed(failure) = replay(script) else return none
    if failure.violation.fault != fault { return none }
    latest = failure
  }

  latest
}

fn replay(script: Script) -> Outcome {
  match Replays.play(script) {
    :ran(outcome) => outcome
    :no_verdict(why) => fail Stopped { why }
    :timed_out | :canceled | :malformed => fail Stopped { why: "interrupted" }
  }
}
