// What the user reads. Steps are numbered from 1 here.
import printf
import ./model/locks { Client, Locks }
import ./runner/runner { Failure, Trace }
import ./script/steps { Script, Step }

// Prints text that may quote a helper.
pub fn say(text: Str) {
  for line in text.lines() { Console.print(printf.replace_control_chars(line)) }
}

pub fn explain(failure: Failure, script: Script) -> Text {
  violation = failure.violation
  var lines: List<Text> = [violation.fault.description]
  if failure.racers.is_empty() {
    place = if violation.step is some(at) {
      describe_step(script, at)
    } else {
      "from client {violation.client}, after {failure.steps_used.with_noun("step", "steps")}"
    }

    lines.append(with_evidence(place, failure.evidence))
  }

  for racer in failure.racers {
    lines.append(with_evidence(describe_step(script, racer.step), racer.evidence))
  }

  lines.push("model: {describe_locks(failure.locks)}")
  lines.join("\n  ")
}

fn describe_step(script: Script, at: Size) -> Text { "at step {at + 1}, {script.steps[at].line()}" }

fn with_evidence(place: Str, evidence: Text?) -> List<Text> {
  var lines: List<Text> = [place]
  if evidence is some(text) { lines.extend(text.lines().map(line => copy line)) }
  lines
}

fn describe_locks(model: Locks) -> Text {
  var holders = List<Text>()
  for client, holdings in model.held {
    held = holdings.locks.map(lock => "{lock.mode.name} {lock.range.start} {lock.range.size()}")
    if not held.is_empty() { holders.push("{client} holds {held.join(", ")}") }
  }

  if holders.is_empty() { "nothing is held" } else { holders.join("; ") }
}

// Prints each step and reply, and the model whenever it changes.
pub type Narrator { shown: Locks }

pub fn Narrator.new(clients: Size) -> Narrator { Narrator { shown: Locks.new(clients) } }

pub Narrator is Trace {
  fn sent(self, position: Size, step: Step) { say("step {position + 1}, {step.line()}") }

  fn skipped(self, position: Size, step: Step) {
    say("step {position + 1}, {step.line()} (skipped, as the client doesn't share that range)")
  }

  fn heard(self, client: Client, line: Str) { say("  {client} says {line}") }

  fn model_is(edit self, model: Locks) {
    if model == @shown { return }
    say("  model: {describe_locks(model)}")
    @shown = model
  }

  fn playing_again(edit self) {
    say("a grant was late, so playing again")
    @shown = Locks.new(@shown.held.size)
  }
}
