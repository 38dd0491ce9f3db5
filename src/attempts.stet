// An attempt is one play of a script, or up to three if a grant is late. A busy machine can delay
// any reply, so a late grant is only a fault if the same step's is late in each of them.
import ./helpers { Setup }
import ./runner/runner { Outcome, Play, Trace }
import ./script/steps { Millis, Script }

const most_plays = 3

pub fn make(setup: Setup, script: Script, timeout: Millis) -> Outcome {
  claim before helpers.play(_, played, limit) { played == script and limit == timeout }

  // The outcome is the one that `finish` gives for this attempt's own first play.
  claim before finish(first, _, _, _) {
    helpers.play.calls.size == 1 and last helpers.play returned played and identical(played, first)
  }

  claim helpers.play.calls.size <= 3
  claim if succeeds { last finish returned outcome and outcome == result }

  finish(helpers.play(setup, script, timeout), setup, script, timeout)
}

// Makes whatever plays are needed after the `first`.
pub fn finish(first: Play, setup: Setup, script: Script, timeout: Millis) -> Outcome {
  claim before helpers.play(_, played, limit) { played == script and limit == timeout }
  claim helpers.play.calls.size <= 2

  // It only passes if every play did, and no step's grant was late in all of them.
  claim if succeeds and result is :passed(_, _, _) {
    first.outcome is :passed(_, _, _)
      and (every helpers.play returned again { again.outcome is :passed(_, _, _) })
      and every step: Size { not is_always_late(first, step) }
  }

  // It only fails if its last play did, or if one step's grant was late in three plays.
  claim if succeeds and result is :failed(failure) {
    first.outcome == result
      or (last helpers.play returned again and again.outcome == result)
      or (helpers.play.calls.size == 2
        and last helpers.play returned third
        and any step, late in third.late_grants { late == failure and is_always_late(first, step) })
  }

  var latest = first, plays = 1
  var always_late = copy latest.late_grants
  while latest.outcome is :passed(_, _, _) and always_late.keys().min() is some(earliest) {
    if plays == most_plays {
      return :failed(always_late.get(earliest) else panic("it's one of the keys"))
    }

    Trace.playing_again()
    latest = helpers.play(setup, script, timeout)
    plays += 1
    earlier = replace(edit always_late, latest.late_grants)
    always_late.retain((step, _) => earlier.has(step))
  }

  latest.outcome
}

// Whether the step's grant was late in the first play, and in each one since.
spec fn is_always_late(first: Play, step: Size) -> Bool {
  first.late_grants.has(step) and every helpers.play returned again { again.late_grants.has(step) }
}
