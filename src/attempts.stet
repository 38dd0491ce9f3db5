// An attempt is one play of a script, or up to three if a grant is late. A busy machine can delay
// any reply, so a late grant is only a fault if the same step's is late in each of them.
import ./helpers { Setup }
import ./runner/runner { Outcome, Play, Trace }
import ./script/steps { Millis, Script }

const most_plays = 3

pub fn make(setup: Setup, script: Script, timeout: Millis) -> Outcome {
  claim before helpers.play(_, played, limit) { played == script and limit == timeout }

  finish(helpers.play(setup, script, timeout), setup, script, timeout)
}

// Makes whatever plays are needed after the `first`.
pub fn finish(take first: Play, setup: Setup, script: Script, timeout: Millis) -> Outcome {
  var latest = first, plays = 1
  var always_late = copy latest.late_grants
  while latest.outcome is :passed(_, _) and always_late.keys().min() is some(earliest) {
    if plays == most_plays {
      return :failed(always_late.get(earliest) else panic("it's one of the keys"))
    }

    Trace.playing_again()
    latest = helpers.play(setup, script, timeout)
    plays += 1
    earlier = replace(edit always_late, latest.late_grants)
    always_late.retain((step, _) => earlier.has(step))
  }

  latest.outcome
}
