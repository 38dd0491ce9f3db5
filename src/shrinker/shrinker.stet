// Looks for a short script that fails in the same way as a long one.
pub module

import ../runner/runner { Failure, Outcome }
import ../runner/violations { Fault }
import ../script/steps { Script, Step }
import ./simpler

// A library may fail by chance, so a simpler script has to fail this often to be kept.
internal const failures_to_keep = 3

// Among many tries, some pass that test by luck. So the answer has to fail this often more.
pub const final_failures = 5

// A script is given up once it has missed the fault in too many plays running. That number is the
// *patience*. Most simpler scripts never fail, and each takes that many plays, so they get only as
// much as the bug seems to need, up to this.
const most_patience = 50

// The first script and the answer get more, since much is lost if they're given up.
const long_patience = 100

// How often a script's last query may be asked.
const query_counts = [1, 2, 4, 8, 16, 32]

pub port Replays {
  // If `is_reported`, a failure may be the one that's saved. Any other only guides the search.
  play(script: Script, is_reported: Bool) within forever -> ran(Outcome) | no_verdict(why: Text)
}

// Is told of each script that the search goes on from, and how long its `failures_to_keep` took.
pub port Progress {
  kept(script: Script, fault: Fault, took: Duration)
}

type NoProgress {}

NoProgress is Progress {
  fn kept(self, _script: Script, _fault: Fault, _took: Duration) {}
}

default Progress = NoProgress {}

pub data Failing { script: Script, failure: Failure }
pub data Stopped { why: Text }

// It took `misses` plays without the fault to get the script's `final_failures`. Only
// `confirm_script` makes one.
pub type Shrunk { pub readonly failing: Failing, pub readonly misses: Size }

// Returns none if the fault shows too seldom, even in the original.
pub fn shrink(original: Failing) -> Shrunk? {
  claim if succeeds and result is some(shrunk) { was_just_confirmed(shrunk) }

  // Its fault is the original's, unless that raced, and this fails every time without a race.
  claim if succeeds and result is some(shrunk) {
    shrunk.failing.failure.violation.fault == original.failure.violation.fault
      or (original.script.has_races()
        and not shrunk.failing.script.has_races()
        and shrunk.misses == 0)
  }

  // It only gives up if a replay has passed, or has had another fault.
  claim if succeeds and result is none { has_missed(original.failure.violation.fault) }

  // Who wins each race is up to chance, so a bug that needs none is quicker to shrink without them.
  var shrinker = Shrinker.new(original)
  if shrinker.shrink_without_races() is some(shrunk) { return shrunk }
  if not shrinker.start() { return none }

  // If the bug needs the races' steps in a certain order, a short script has fewer to try.
  shrinker.search()
  shrinker.shrink_without_races() else shrinker.confirm()
}

// Whether the last things that were replayed are this answer. Five of them had its fault, the last
// of those is the failure that it reports, and the rest are its misses.
spec fn was_just_confirmed(shrunk: Shrunk) -> Bool {
  Failing { script, failure } = shrunk.failing
  ends_in_plays(Replays.play.calls, 5, shrunk.misses, script, failure.violation.fault)
    and last Replays.play(_, is_reported) returned :ran(:failed(latest))
    and latest == failure
    and is_reported
}

// A library may pick its blocker at random, and only sometimes pick a wrong one. A query changes
// nothing, so asking it again makes that failure reliable. The surest count comes last.
fn times_to_ask(script: Script, fault: Fault) -> List<Int> {
  is_by_query = fault is :wrong_blocker | :missed_blocker
    and script.steps.last() is some(last)
    and last.request is :query(_)
  if is_by_query { copy query_counts[..] } else { [1] }
}

fn asking(script: Script, times: Int) -> Script {
  if times == 1 { return script }
  again = Step { ..script.steps[script.steps.size - 1], races: false }
  Script { ..script, steps: script.steps + List.filled(times - 1, again) }
}

// Whether the last plays were all of this script, and `failures` of them had this fault, and the
// other `misses` didn't.
spec fn ends_in_plays(
  plays: [CallOf<Replays.play>],
  failures: Int,
  misses: Int,
  script: Script,
  fault: Fault,
) -> Bool {
  first = plays.size - failures - misses
  0 <= first <= plays.size
    and (every at in first..plays.size { plays[at].args.script == script })
    and plays[first..].count(play => has_fault(play, fault)) == failures
}

spec fn has_fault(play: CallOf<Replays.play>, fault: Fault) -> Bool {
  play.result is some(:ran(:failed(failure))) and failure.violation.fault == fault
}

spec fn has_missed(fault: Fault) -> Bool {
  any Replays.play(_, _) returned :ran(outcome) {
    not (outcome is :failed(failure) and failure.violation.fault == fault)
  }
}

// `best` last failed after `steps_used` steps. `kept` has each script that has been the best,
// oldest first.
type Shrinker {
  fault: Fault,
  best: Script,
  steps_used: Size,
  kept: List<Script>,
  patience: Int = 1,
  had_races: ProofOnly<Bool>,
}
  claim not @kept.is_empty()
  // A script never gains a race.
  claim @had_races or (not @best.has_races() and every script in @kept { not script.has_races() })

fn Shrinker.new(failing: Failing) -> Shrinker {
  Shrinker {
    fault: failing.failure.violation.fault,
    best: failing.script,
    steps_used: failing.failure.steps_used,
    kept: [failing.script],
    had_races: proof_only(failing.script.has_races()),
  }
}

// Returns an answer if the best script keeps failing when its steps are played one at a time. The
// fault may then be another, since only a race can have no order.
fn Shrinker.shrink_without_races(self) -> Shrunk? {
  claim if succeeds and result is some(shrunk) { was_just_confirmed(shrunk) }
  claim if succeeds and result is some(shrunk) {
    @had_races
      and not shrunk.failing.script.has_races()
      and (shrunk.failing.failure.violation.fault == @fault or shrunk.misses == 0)
  }

  used = simpler.without_steps(@best, @steps_used, @best.steps.size)
  if not used.has_races() { return none }

  for order in 0..simpler.order_count(used) {
    script = simpler.without_races(used, order)
    :failed(failure) = replay(script, is_reported: false) else continue
    started = Clock.monotonic()
    trial = play_until_failures(script, failure.violation.fault, failures_to_keep, patience: 1)
    if trial is :kept_failing(_, _) {
      Progress.kept(script, failure.violation.fault, Clock.monotonic() - started)
      var alone = Shrinker.new(Failing { script, failure })
      alone.search()
      shrunk = try alone.confirm()
      return if alone.fault == @fault or shrunk.misses == 0 { shrunk } else { none }
    }
  }

  none
}

// Goes on until nothing simpler fails.
fn Shrinker.search(edit self) {
  claim @fault == old @fault and @had_races == old @had_races

  loop {
    before = (@kept.size, @patience)
    @remove_unused_steps()
    _ = @try_script(simpler.with_fewer_clients(@best))
    @remove_steps()
    @shorten_races()
    _ = @try_script(simpler.with_small_offsets(@best))
    @simplify_requests()
    if (@kept.size, @patience) == before { return }
  }
}

// Returns the latest script that was kept, of those that fail often enough to be the answer.
fn Shrinker.confirm(self) -> Shrunk? {
  claim if succeeds and result is some(shrunk) { was_just_confirmed(shrunk) }
  claim if succeeds and result is some(shrunk) {
    shrunk.failing.failure.violation.fault == @fault
      and (@had_races or not shrunk.failing.script.has_races())
  }

  claim if succeeds and result is none { has_missed(@fault) }

  for kept in reverse @kept {
    if confirm_script(kept, @fault) is some(shrunk) { return shrunk }
  }

  none
}

// Returns an answer if some way to play the script has the fault often enough.
internal fn confirm_script(script: Script, fault: Fault) -> Shrunk? {
  claim if succeeds and result is some(shrunk) { was_just_confirmed(shrunk) }
  claim if succeeds and result is some(shrunk) {
    shrunk.failing.failure.violation.fault == fault
      and (script.has_races() or not shrunk.failing.script.has_races())
  }

  claim if succeeds and result is none { has_missed(fault) }

  for times in times_to_ask(script, fault) {
    candidate = asking(script, times)
    trial = play_until_failures(candidate, fault, final_failures, long_patience, is_answer: true)
    if trial is :kept_failing(failure, misses) {
      return Shrunk { failing: Failing { script: candidate, failure }, misses }
    }
  }

  none
}

// Finds out how often the fault shows. Returns false if that's too seldom to go on.
fn Shrinker.start(edit self) -> Bool {
  claim @fault == old @fault and @had_races == old @had_races
  claim if succeeds and not result { has_missed(@fault) }

  used = simpler.without_steps(@best, @steps_used, @best.steps.size)
  (@is_new(used) and @keep_if_it_fails(used, long_patience))
    or @keep_if_it_fails(@best, long_patience)
}

fn Shrinker.is_new(self, candidate: Script) -> Bool {
  candidate != @best and not candidate.steps.is_empty()
}

fn Shrinker.try_script(edit self, candidate: Script) -> Bool {
  proved require @had_races or not candidate.has_races()

  @is_new(candidate) and @keep_if_it_fails(candidate, @patience)
}

fn Shrinker.keep_if_it_fails(edit self, candidate: Script, patience: Int) -> Bool {
  proved require @had_races or not candidate.has_races()

  counts = times_to_ask(candidate, @fault)
  surest = asking(candidate, counts[counts.size - 1])
  started = Clock.monotonic()
  match play_until_failures(surest, @fault, failures_to_keep, patience) {
    :kept_failing(failure, misses) => {
      Progress.kept(candidate, @fault, Clock.monotonic() - started)
      if candidate != @best { @kept.push(candidate) }
      @best = candidate
      @steps_used = min(failure.steps_used, candidate.steps.size)

      // A simpler script may fail as seldom as this one, so it gets as many plays as this one took.
      @patience = if misses == 0 { 1 } else { min(failures_to_keep + misses, most_patience) }
      return true
    }
    // A long script has many chances to fail, and so may hide how seldom a short one does.
    :stopped_failing => @patience = min(2 * @patience, most_patience)
    :never_failed => {}
  }

  false
}

fn Shrinker.remove_unused_steps(edit self) {
  _ = @try_script(simpler.without_steps(@best, @steps_used, @best.steps.size))
}

// Tries leaving out each half, then each quarter, and so on down to single steps.
fn Shrinker.remove_steps(edit self) {
  var count = @best.steps.size
  while count > 1 {
    count = count.ceil_div(2)
    var start = 0
    while start < @best.steps.size {
      end = min(start + count, @best.steps.size)
      if not @try_script(simpler.without_steps(@best, start, end)) { start = end }
    }
  }
}

// A step may be needed, and yet not need to race.
fn Shrinker.shorten_races(edit self) {
  for position in 0..@best.steps.size {
    for candidate in simpler.with_step_alone(@best, position) {
      if @try_script(candidate) { break }
    }
  }
}

fn Shrinker.simplify_requests(edit self) {
  for position in 0..@best.steps.size {
    for request in simpler.requests(@best.steps[position].request) {
      if @try_script(simpler.with_request(@best, position, request)) { break }
    }
  }
}

type Trial = kept_failing(last: Failure, misses: Size) | stopped_failing | never_failed

// Plays the script until it has had this fault that many times, or has missed it in `patience`
// plays running.
fn play_until_failures(
  script: Script,
  fault: Fault,
  times: Int,
  patience: Int,
  is_answer: Bool = false,
) -> Trial {
  require times >= 1
  claim if succeeds and result is :kept_failing(_, misses) {
    ends_in_plays(Replays.play.calls, times, misses, script, fault)
  }

  claim if succeeds and result is :kept_failing(latest, _) {
    last Replays.play(_, is_reported) returned :ran(:failed(failure))
      and is_reported == is_answer
      and failure == latest
      and failure.violation.fault == fault
  }

  claim if succeeds and result is not :kept_failing(_, _) { has_missed(fault) }

  var failures = 0, misses: Size = 0, misses_running = 0
  loop {
    invariant ends_in_plays(Replays.play.calls, failures, misses, script, fault)

    is_reported = is_answer and failures == times - 1
    if replay(script, is_reported) is :failed(failure) and failure.violation.fault == fault {
      failures += 1
      misses_running = 0
      if failures == times { return :kept_failing(failure, misses) }
    } else {
      misses += 1
      misses_running += 1
      if misses_running >= patience {
        return if failures == 0 { :never_failed } else { :stopped_failing }
      }
    }
  }
}

fn replay(script: Script, is_reported: Bool) -> Outcome {
  match Replays.play(script, is_reported) {
    :ran(outcome) => outcome
    :no_verdict(why) => fail Stopped { why }
    :timed_out | :canceled | :malformed => fail Stopped { why: "interrupted" }
  }
}
