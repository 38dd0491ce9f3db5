// The `run` command: tries one seed after another, and saves the first script that fails.
import io
import tasks
import ./helpers { Setup }
import ./report { say }
import ./runner/referee { Waits }
import ./runner/runner { Failure, NoTrace, Outcome, Trace }
import ./script/generator { Count, Shape }
import ./script/reproducer { Reproducer }
import ./script/steps { Millis, Script }

// The scripts' seeds count up from `first_seed`, and `jobs` of them run at once.
pub data Search {
  setup: Setup,
  first_seed: u64,
  scripts: Count,
  jobs: Count,
  shape: Shape,
  timeout: Millis,
}

pub data Found { seed: u64, script: Script, failure: Failure }

// Returns the earliest seed's failure, whichever job meets its own first.
pub fn Search.find_failure(self) -> Found? {
  say("running {@scripts.with_noun("script", "scripts")} from seed {@first_seed}")
  var totals = Totals {}
  while totals.scripts < @scripts {
    size = min(@jobs, @scripts - totals.scripts)
    seeds = List.filled_by(size, offset => @first_seed +% u64(totals.scripts + offset))
    outcomes = tasks.map(seeds, seed => @play(generator.generate(seed, @shape)))
    for at, outcome in outcomes {
      match outcome {
        :passed(steps_sent, waits) => totals.add(steps_sent, waits)
        :failed(failure) => return Found {
          seed: seeds[at],
          script: generator.generate(seeds[at], @shape),
          failure,
        }
      }
    }
  }

  say(totals.summary())
  none
}

fn Search.play(self, script: Script) -> Outcome {
  with Trace = NoTrace {} { helpers.play(@setup, script, @timeout) }
}

type Totals { scripts: Size = 0, steps: Size = 0, waits: Waits = Waits {} }

fn Totals.add(edit self, steps_sent: Size, waits: Waits) {
  @scripts += 1
  @steps += steps_sent
  @waits.granted += waits.granted
  @waits.timed_out += waits.timed_out
  @waits.deadlocked += waits.deadlocked
}

fn Totals.summary(self) -> Text {
  waits = "{@waits.granted} granted, {@waits.timed_out} timed out, {@waits.deadlocked} deadlocked"
  "passed: {@steps.with_noun("step", "steps")}; blocked requests: {waits}"
}

pub fn Search.save_failure(self, found: Found, folder: Path) {
  say("seed {found.seed} failed: {report.explain(found.failure, found.script)}")
  name = save_beside_others(folder, found.seed, @reproducer_text(found))
  say("saved in {folder.display()}/{name}")
}

fn Search.reproducer_text(self, found: Found) -> Text {
  Shape { clients, steps: step_count, bytes, wait } = @shape
  comment = """
    Failed: {report.explain(found.failure, found.script)}
    From: locktest run --seed {found.seed} --scripts 1 --clients {clients} --steps {step_count} --bytes {bytes} --wait {wait}
    """
  Reproducer { seed: found.seed, timeout: @timeout, script: found.script }.text(comment)
}

// Returns the new file's name. A seed can fail in different ways, so an older file is never
// replaced.
fn save_beside_others(folder: Path, seed: u64, text: Str) -> Text {
  io.make_folders(folder)
  var name = "seed-{seed}.txt", copies = 1
  loop {
    io.save_new("{folder}/{name}", text) catch io.Error { reason: :exists, .. } {
      copies += 1
      name = "seed-{seed}-{copies}.txt"
      continue
    }

    return name
  }
}
