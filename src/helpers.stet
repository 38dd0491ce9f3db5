// Runs a script on real helper processes, one for each client.
import children { Children }
import cli
import exec { Exec }
import file_changes
import io
import streams { LineReader }
import tasks
import unix
import ./model/locks { Client }
import ./runner/runner { Clients, Event, Failure, NoVerdict, Play }
import ./runner/violations { Fault, Violation }
import ./script/steps { Millis, Script, Step }

// No reply is nearly this long. A helper that never ends its line mustn't fill the memory.
const max_line_bytes = 4096
const kept_error_bytes = 2048

// A library may start a daemon, which keeps the helper's streams open after the helper has ended.
const read_after = 20ms

// This program may have been held up, so it listens this much longer before it blames a silence. A
// look that takes no time can miss what's already in a pipe, and an exit takes `read_after` to
// show.
const last_look = read_after + 30ms

// News may come this long after its effects. Another's reply can show that a helper's locks have
// gone before its end is heard, and a job's helpers can end before this program gets its signal.
const news_time = 250ms

// Most deaths show well within this.
const usual_news_time = 5ms

// The lock files go in `folder`. Unless `shows_errors`, a helper's standard error is only quoted if
// it dies. A *trial* is a play that only guides the shrinking of a fault, and is never reported.
pub data Setup { program: cli.Setting, folder: Path, shows_errors: Bool, trial_of: Fault? = none }

// Dozens of trials fail, and each would spend its time waiting for a death that isn't coming.
fn Setup.death_wait(self) -> Duration {
  if @trial_of is none | some(:helper_died) { news_time } else { usual_news_time }
}

// Each call has new processes and a new file, so nothing is left over from another script.
pub fn play(setup: Setup, script: Script, timeout: Millis) -> Play {
  claim never uses Children.send except [Helpers.send]

  file_changes.with_temp_folder_in(setup.folder, (name, _) => {
    file: Path = "{setup.folder}/{name}/records"
    io.save(file, "", durable: false)

    var helpers = Helpers {
      processes: Children<Client>.new(max_line_bytes),
      death_wait: setup.death_wait(),
    }

    played = {
      for client in 0..script.clients { helpers.start(client, setup, file) }
      with Clients = edit helpers { runner.run(script, Duration.from_ms(timeout)) }
    } catch problem {
      helpers.stop()
      if problem is :not_ready(_, _) { await_stop() }
      fail problem
    }

    helpers.stop()
    is_trial = setup.trial_of is not none
    if played.outcome is :failed(failure) and helpers.may_be_from_a_stop(failure, is_trial) {
      await_stop()
    }

    played
  })
}

// Whether the failure may only mean that the whole job is being stopped. A trial allows for nothing
// but a death by the signal itself, since the play whose failure is saved allows for the rest.
fn Helpers.may_be_from_a_stop(self, failure: Failure, is_trial: Bool) -> Bool {
  Violation { fault, client, .. } = failure.violation
  ending = if fault is :helper_died { copy @endings.get(client) } else { none }
  match ending {
    some(:killed(number)) => match unix.SignalKind.of_number(number) {
      some(:int | :term | :hup) => true
      some(:kill) => not is_trial
      else => false
    }
    // A helper may catch the signal and exit, or find that it has broken into the library's call.
    else => not is_trial and (ending is not none or fault is :early_timeout or failure.is_garbled)
  }
}

// Fails if this program is being stopped, or is about to be.
fn await_stop() {
  if tasks.sleep(news_time) is not :woke { fail NoVerdict.interrupted }
}

pub fn describe_problem(problem: NoVerdict, program: cli.Setting) -> Text {
  match problem {
    :not_ready(client, why) => "{program.text()} didn't start as client {client}: {why}"
    :interrupted => "interrupted"
  }
}

type Helpers {
  processes: Children<Client>,
  death_wait: Duration,
  outputs: List<LineReader> = [],
  errors: List<List<u8>> = [],
  // The process group of each helper that's running, until its input is closed.
  groups: Map<Client, Int> = Map(),
  endings: Map<Client, exec.ExitStatus> = Map(),
  events: Deque<Event> = Deque(),
}

fn Helpers.start(edit self, client: Client, setup: Setup, file: Path) {
  options = exec.Start {
    input: :pipe,
    output: :pipe,
    error: if setup.shows_errors { :inherit } else { :pipe },
    group: :tree_until_exit,
    input_permit: exec.any_input(),
  }

  program = setup.program.setting()
  started = exec.start("{program} {exec.any_argument(file)}", options)
  match started {
    :started(child) => @groups[client] = Exec.pid(child)
    :not_runnable => fail NoVerdict.not_ready(client, "it isn't a program")
    :failed(cause) => fail NoVerdict.not_ready(client, "{cause}")
  }

  stop = exec.StopOptions { read_after }
  if not @processes.add(client, started, stop: stop) { panic("each client is started once") }
  @outputs.push(LineReader.new_fail_fast(max_line_bytes))
  @errors.push([])
}

// Dropping the helpers would kill them too, but wouldn't wait until they had gone.
fn Helpers.stop(edit self) {
  // One may have just exited, unheard.
  for client in @groups.keys() { @kill_group(client) }
  @processes.stop_all()
}

// All that's under a helper goes if it's killed, but nothing does if it exits. So this is for one
// that exits before its input has ended.
fn Helpers.kill_group(edit self, client: Client) {
  // The group may be empty by now.
  if @groups.swap_remove(client) is some(group) { _ = ProcessControl.signal_group(group, :kill) }
}

Helpers is Clients {
  fn send(edit self, steps: [Step]) -> Clients.send {
    // Each step's client gets one line, which is that step's request, and nothing else is sent.
    claim before Children<Client>.send(_, client, bytes) {
      at = Children<Client>.send.calls.size
      at < steps.size and client == steps[at].client and is_line_of(bytes, steps[at].request.line())
    }

    claim Children<Client>.send.calls.size == steps.size

    // A helper that takes no input is reported when it ends, or when its reply is late.
    for step in steps { _ = @processes.send(step.client, "{step.request.line()}\n") }
    @exchange(0s)
    :done
  }

  fn next_event(edit self, deadline: MonotonicTime, is_last_chance: Bool) -> Clients.next_event {
    @await_event(deadline)
    if is_last_chance { @await_event(Clock.monotonic() + last_look) }
    if tasks.is_canceled() { :canceled } else { :ok(@events.pop_front() else :quiet) }
  }

  fn await_death(edit self, suspects: [Client]) -> Clients.await_death {
    // There are two looks, since this program may be held up for all of one.
    for _ in 0..2 {
      if as_cleanup(() => @next_death(suspects, @death_wait / 2)) is some((client, how)) {
        return :died(client, how)
      }
    }

    :alive
  }

  fn close_inputs(edit self) -> Clients.close_inputs {
    for client in 0..@outputs.size { @processes.close(client) }
    @groups.clear()
    @exchange(0s)
    :done
  }
}

spec fn is_line_of(bytes: [u8], text: Str) -> Bool { bytes == text.bytes + ['\n'] }

fn Helpers.await_event(edit self, deadline: MonotonicTime) {
  while @events.is_empty() and not tasks.is_canceled() {
    time_left = max(deadline - Clock.monotonic(), 0s)
    @exchange(time_left)
    if time_left == 0s { return }
  }
}

fn Helpers.next_death(edit self, suspects: [Client], patience: Duration) -> (Client, Text)? {
  deadline = Clock.monotonic() + patience
  loop {
    while @events.pop_front() is some(event) {
      if event is :ended(client, _, how) and suspects.has(client) { return (client, how) }
    }

    time_left = deadline - Clock.monotonic()
    if time_left <= 0s { return none }
    @exchange(time_left)
  }
}

// Writes what's queued for the helpers, and waits up to `patience` for news of them.
fn Helpers.exchange(edit self, patience: Duration) {
  tasks.limit_waits(patience, () => @processes.wait())
  while @processes.next() is some(news) { @translate(news) }
}

fn Helpers.translate(edit self, take news: children.Event<Client>) {
  match take news {
    :output(client, bytes) => @split_lines(client, bytes, false)
    :error(client, bytes) => {
      edit kept = @errors[client]
      kept.extend(bytes)
      if kept.size > kept_error_bytes { kept.remove_range(0, kept.size - kept_error_bytes) }
    }
    :writable(_) => {}
    :exited(client, result) => {
      @kill_group(client)
      @endings[client] = result.status
      @split_lines(client, [], true)
      errors = @errors[client].utf8_lossy()
      quote = if errors.is_blank() { "" } else { ", after writing: {errors.trim()}" }
      @events.push_back(
        :ended(client, result.status is :exited(0), "{describe(result.status)}{quote}")
      )
    }
  }
}

fn Helpers.split_lines(edit self, client: Client, take bytes: List<u8>, has_ended: Bool) {
  var unread = bytes
  edit output = @outputs[client]
  {
    while output.next_from_buffer(edit unread, has_ended) {
      @events.push_back(:said(client, output.line().utf8_lossy()))
    }
  } catch _ {
    @events.push_back(:said(client, "(a line of over {max_line_bytes} bytes)"))
  }
}

fn describe(status: exec.ExitStatus) -> Text {
  match status {
    :exited(code) => "it exited with {code}"
    :killed(signal) => "it was killed by signal {signal}"
    :needs_terminal => "it tried to use the terminal"
    :failed(cause) => "it was lost track of: {cause}"
    :not_runnable | :timed_out | :too_large | :canceled =>
      panic("it started, has no limits, and isn't stopped")
  }
}
