// The file that a failure is saved in. It has everything that a replay needs, apart from the
// helper and the folder for the file to lock.
pub module

import ./generator { Count }
import ./steps { ClientCount, Millis, Script, Step }

pub const default_timeout: Millis = 5000

// `seed` made the script, before any shrinking. One that was written by hand needs none.
// `timeout` is how long a reply may take, on top of its request's wait.
// A replay plays the script until it fails, up to `attempts` times.
pub data Reproducer { seed: u64?, timeout: Millis, attempts: Count, script: Script }

pub table Problem | message: LogLine {
  unreadable      | "expected a step such as `0: lock shared 4 2`, or a setting such as `clients 2`"
  bad_number      | "that isn't a number in range"
  repeated        | "that was already set"
  unknown_client  | "no `clients` line above covers that client (they're numbered from 0)"
  bad_race        | "`&` joins a step to the one before it, and a race has two to four steps, for different clients"
  no_steps        | "the file ends without a step"
}

pub data BadLine { number: Int, problem: Problem }

// Each line of `comment` goes at the top of the file.
pub fn Reproducer.text(self, comment: Str = "") -> Text {
  var text = ""
  for line in comment.lines() { text.add("# {line}\n") }
  if @seed is some(seed) { text.add("seed {seed}\n") }
  text.add("clients {@script.clients}\ntimeout {@timeout}\n")
  if @attempts > 1 { text.add("attempts {@attempts}\n") }
  for step in @script.steps { text.add("{step.line()}\n") }
  text
}

pub fn parse(text: Str) -> Reproducer {
  var draft = Draft {}
  lines = text.lines()
  for index, line in lines {
    draft.add(line.cut('#').0.trim()) catch problem { fail BadLine { number: index + 1, problem } }
  }

  if draft.steps.is_empty() { fail BadLine { number: lines.size + 1, problem: :no_steps } }
  clients = draft.clients else panic("a step is only accepted below a `clients` line")
  script = Script { clients, steps: draft.steps }
  Reproducer {
    seed: draft.seed,
    timeout: draft.timeout else default_timeout,
    attempts: draft.attempts else 1,
    script,
  }
}

type Draft {
  seed: u64? = none,
  clients: ClientCount? = none,
  timeout: Millis? = none,
  attempts: Count? = none,
  steps: List<Step> = [],
}

fn Draft.add(edit self, line: Str) {
  match line.words().list() {
    [] => {}
    ["seed", digits] => set_once(edit @seed, digits.to_u64())
    ["clients", digits] => set_once(edit @clients, ClientCount.of(number_in(digits)))
    ["timeout", digits] => set_once(edit @timeout, Millis.of(number_in(digits)))
    ["attempts", digits] => set_once(edit @attempts, Count.of(number_in(digits)))
    else => {
      step = steps.parse_step(line) else fail Problem.unreadable
      if not (@clients is some(count) and step.client < count) { fail Problem.unknown_client }
      if step.races and not steps.can_join(@steps, step.client) { fail Problem.bad_race }
      @steps.push(step)
    }
  }
}

fn number_in(digits: Str) -> Int { digits.parse_digits(10) else fail Problem.bad_number }

fn set_once<T>(edit setting: T?, take value: T?) {
  if value is none { fail Problem.bad_number }
  if setting is not none { fail Problem.repeated }
  setting = value
}
