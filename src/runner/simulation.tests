// Plays generated scripts on fake clients. Each is a task, and its lines take random times to
// travel.
import sim
import tasks
import ../model/holdings { Lock, Mode, Range }
import ../model/locks { Client, Locks }
import ../script/generator { Percent, Shape }
import ../script/steps { Millis, Script, Step }
import ./fake_library { Bug, FakeLibrary, Library, Process, file_size }
import ./runner { Clients, Event, Play, Trace }
import ./violations { Fault }

const client_count = 4
const posted = tasks.Notify.new()

fn process_of(client: Client) -> Process { Process { file: "records", id: 100 + client } }

shared port Wires = Mail { put_step, take_step, put_event, take_event, is_in_turn }

// A step of none is the end of a client's input.
type Mail {
  steps: List<(Client, Text?)> = [],
  events: Deque<Event> = Deque(),
  unanswered: List<Client> = [],
}

fn Mail.put_step(edit self, client: Client, take line: Text?) {
  @unanswered.push(client)
  @steps.push((client, line))
  posted.wake_all()
}

fn Mail.take_step(edit self, client: Client) -> Text?? {
  some(@steps.remove(try @steps.find_where(((to, _)) => to == client)).1)
}

fn Mail.put_event(edit self, take event: Event) {
  @events.push_back(event)
  posted.wake_all()
}

fn Mail.take_event(edit self) -> Event? {
  event = try @events.pop_front()
  if event is :said(client, _) and @unanswered.find(client) is some(at) { @unanswered.remove(at) }
  event
}

fn Mail.is_in_turn(self) -> Bool { Set.of(@unanswered).size == @unanswered.size }

// Each call may hold the tester up for `stall`, before it does anything, or before it returns an
// event.
type FakeClients { stall: Duration }

fn FakeClients.maybe_stall(self) {
  if @stall > 0s and Random.below(4) == 0 { _ = tasks.sleep(@stall) }
}

FakeClients is Clients {
  fn send(self, steps: [Step]) -> Clients.send {
    for step in steps {
      @maybe_stall()
      Wires.put_step(step.client, step.request.line())
    }

    :done
  }

  fn next_event(self, deadline: MonotonicTime, _is_last_chance: Bool) -> Clients.next_event {
    @maybe_stall()
    var event: Event? = none
    _ = posted.wait_until(deadline - Clock.monotonic(), () => {
      event = Wires.take_event()
      event is not none
    })

    @maybe_stall()
    :ok(event else :quiet)
  }

  fn await_death(self, suspects: [Client]) -> Clients.await_death {
    deadline = Clock.monotonic() + 100ms
    loop {
      match @next_event(deadline, true) {
        :ok(:ended(client, _, how)) if suspects.has(client) => return :died(client, how)
        :ok(:quiet) => return :alive
        else => {}
      }
    }
  }

  fn close_inputs(self) -> Clients.close_inputs {
    @maybe_stall()
    for client in 0..client_count { Wires.put_step(client, none) }
    :done
  }
}

fn serve(client: Client, lag: Duration) {
  answer_steps(client, lag)
  Wires.put_event(:ended(client, true, ""))
}

fn answer_steps(client: Client, lag: Duration) {
  Wires.put_event(:said(client, "ready {process_of(client).id}"))
  while posted.wait_for_item(() => Wires.take_step(client)) is :ok(some(line)) {
    _ = tasks.sleep(lag * Random.below(10) / 10)
    reply = fake_library.answer(process_of(client), line)
    _ = tasks.sleep(lag * Random.below(10) / 10)
    if tasks.is_canceled() { return }
    Wires.put_event(:said(client, reply))
  }
}

// The client dies `after` its start, whatever it's doing, or as its input ends if that's sooner.
// Its locks go at once, and the news of its end takes `news_time`.
type Crash { client: Client, after: Duration, news_time: Duration }

fn serve_until(crash: Crash, lag: Duration) {
  _ = tasks.within(crash.after, () => answer_steps(crash.client, lag))
  Library.unlock(process_of(crash.client), Range { start: 0, end: file_size })
  _ = tasks.sleep(crash.news_time)
  Wires.put_event(:ended(crash.client, false, "it crashed"))
}

// Keeps the latest model, and notes whether it ever differed from the library as a step was sent.
shared type Watcher { model: Locks = Locks.new(client_count), has_differed: Bool = false }

Watcher is Trace {
  fn sent(edit self, _position: Size, _step: Step) {
    for client, holdings in @model.held {
      if modes_in(holdings.locks) != Library.modes_of(process_of(client)) { @has_differed = true }
    }
  }

  fn skipped(self, _position: Size, _step: Step) {}
  fn heard(self, _client: Client, _line: Str) {}
  fn model_is(edit self, locks: Locks) { @model = locks }
  fn playing_again(self) {}
}

fn modes_in(held: [Lock]) -> List<Mode?> {
  List.filled_by(
    file_size,
    byte => held.first_where(lock => lock.range.start <= byte < lock.range.end)?.mode,
  )
}

fn is_tidy(held: [Lock]) -> Bool {
  for at, a in held {
    for b in held[at + 1..] {
      gap = max(a.range.start, b.range.start) - min(a.range.end, b.range.end)
      if gap < 0 or (gap == 0 and a.mode == b.mode) { return false }
    }
  }

  true
}

fn has_no_conflict(model: Locks) -> Bool {
  all_modes = model.held.map(holdings => modes_in(holdings.locks))
  for byte in 0..file_size {
    holders = all_modes.filter_map(modes => modes[byte])
    if holders.size > 1 and holders.has(:exclusive) { return false }
  }

  true
}

fn play(
  seed: u64,
  races: Percent,
  wait: Millis,
  lag: Duration,
  stall: Duration,
  crash: Crash? = none,
) -> Play {
  script = generator.generate(seed, Shape {
    clients: client_count,
    steps: 60,
    bytes: file_size,
    wait,
    races,
  })

  tasks.cancel_when(
    () => with Clients = FakeClients { stall } { runner.run(script, 1m) },
    () => {
      _ = tasks.map_index(client_count, client => match crash {
        some(its) if its.client == client => serve_until(its, lag)
        else => serve(client, lag)
      })

      _ = tasks.sleep(forever)
    },
  )
}

// Plays the script while the simulation reorders its tasks, and watches the rules throughout.
fn play_watched(
  seed: u64,
  races: Percent,
  wait: Millis,
  lag: Duration,
  stall: Duration = 0s,
) -> Play {
  always(
    () => Wires.is_in_turn()
      and Trace.model.held.all(holdings => is_tidy(holdings.locks))
      and has_no_conflict(Trace.model),
    () => simulate(only: [], () => play(seed, races, wait, lag, stall)),
  )
}

with Library = FakeLibrary {}, Wires = Mail {}, Trace = Watcher {}

// The longest lag is more than a whole wait, so timeouts race with everything.
test "a correct library passes, however its replies are delayed" (seed: u64) {
  expect play_watched(seed, each(0, 20, 100), 100, each(0ms, 10ms, 150ms)).outcome
    is :passed(_, _, _)
  expect not Trace.has_differed
}

// A reply may take a minute, and the tester is held up for two.
test "a correct library passes, however long the tester is held up" (seed: u64) {
  expect play_watched(seed, each(0, 50), 100, 10ms, stall: 2m).outcome is :passed(_, _, _)
}

// The waits are far longer than the delays that the simulation adds to the clients.
test "a prompt grant is never called late, wherever the tester is held up" (seed: u64) {
  expect play_watched(seed, each(0, 50), 60_000, 10ms, stall: 2m).late_grants.is_empty()
}

type AnyClient = Int where 0 <= it < client_count
type Lifetime = Int where 1 <= it <= 100
type NewsTime = Int where 0 <= it < 100

// The shorter wait can run out before the news of the crash has come.
test "if the library is correct, a helper's crash is the only thing that's ever blamed" (
  seed: u64,
  client: AnyClient,
  lifetime: Lifetime,
  news_time: NewsTime,
) {
  sim.set_max_delay(0ms)  // Or the news could take longer than is allowed for.
  crash = Crash { client, after: 1ms * lifetime, news_time: 1ms * news_time }
  expect play(seed, each(0, 50), each(10, 200), lag: 10ms, stall: 0s, crash).outcome
      is :failed(failure)
    and failure.violation.fault == :helper_died
    and failure.violation.client == client
    and failure.evidence == "it crashed"
    and failure.locks == Trace.model
}

// A waiter that's wrongly granted can get in another client's way before its own reply arrives.
const signs_of_a_lost_lock: [Fault] = [
  :conflicting_grant,
  :missed_blocker,
  :false_refusal,
  :wrong_blocker,
]

table faults_of(bug: Bug) -> [Fault] {
  :ignores_readers        => signs_of_a_lost_lock
  :one_byte_too_far       => [:false_refusal, :wrong_blocker, :missed_wakeup]
  :names_any_holder       => [:wrong_blocker]
  :guesses_the_blocker    => [:wrong_blocker]
  :unlocks_everything     => signs_of_a_lost_lock
  :loses_some_unlocks     => [:false_refusal, :wrong_blocker, :missed_wakeup, :false_deadlock]
  :refusal_drops_the_lock => signs_of_a_lost_lock
  :never_wakes            => [:missed_wakeup]
  :only_looks_at_the_end  => [:late_grant]
  :gives_up_early         => [:early_timeout]
  :cries_deadlock         => [:false_deadlock]
  :lets_go_of_its_mutex   => [:no_order, :conflicting_grant]
  :misses_a_racing_unlock => [:missed_wakeup]
}

// Some bugs only show while two clients wait at once, so the waits are far longer than the delays
// that the simulation adds to each step.
test "each bug is found within a few scripts, and the model stays sound meanwhile" {
  bug = each(Bug.all)
  (races, lag): (Percent, Duration) = if bug is :lets_go_of_its_mutex | :misses_a_racing_unlock {
    (50, 100us)
  } else {
    (0, 1ms)
  }

  for seed in 0..30 {
    with Library = FakeLibrary { bug }, Wires = Mail {}, Trace = Watcher {} {
      played = play_watched(u64(seed), races, 60_000, lag)
      found = if played.outcome is :failed(failure) {
        failure
      } else {
        played.late_grants.values().first()
      }

      if found is some(sign) {
        expect faults_of(bug).has(sign.violation.fault)
        return
      }
    }
  }

  panic("the bug wasn't found")
}
