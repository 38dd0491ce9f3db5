// Shrinks a script within a time limit.
pub module

import tasks
import ./shrinker { Failing, Shrunk, Stopped }

pub type Ending = finished(Shrunk?) | out_of_time

// The limit also ends a play that's under way.
pub fn shrink_within(limit: Duration, original: Failing) -> Ending {
  deadline = Clock.monotonic() + limit
  :finished(tasks.limit_waits(limit, () => shrinker.shrink(original)) catch stopped {
    if Clock.monotonic() < deadline or tasks.is_canceled() { fail stopped }
    return :out_of_time
  })
}
