import sim
import tasks
import ../script/reproducer
import ./violations { Fault }

// Clients that produce these events, each at that many milliseconds from the start.
type Canned { start: MonotonicTime, events: List<(Int, Event)>, sent: List<Text> = [] }

Canned is Clients {
  fn send(edit self, steps: [Step]) -> Clients.send {
    @sent.push("{steps.map(step => step.line()).join(" ")} at {(Clock.monotonic() - @start).ms()}")
    :done
  }

  fn next_event(edit self, deadline: MonotonicTime, _is_last_chance: Bool) -> Clients.next_event {
    due = @events.first().map(((millis, _)) => @start + Duration.from_ms(millis))
      else MonotonicTime.distant_future()
    _ = tasks.sleep(min(due, deadline) - Clock.monotonic())
    :ok(if due <= Clock.monotonic() { @events.remove(0).1 } else { :quiet })
  }

  fn await_death(edit self, suspects: [Client]) -> Clients.await_death {
    deadline = Clock.monotonic() + 100ms
    loop {
      match @next_event(deadline, true) {
        :ok(:ended(client, _, how)) if suspects.has(client) => return :died(client, how)
        :ok(:quiet) => return :alive
        else => {}
      }
    }
  }

  fn close_inputs(self) -> Clients.close_inputs { :done }
}

fn canned(events: [(Int, Event)]) -> Canned {
  Canned { start: Clock.monotonic(), events: copy events }
}

fn greeted(events: [(Int, Event)]) -> Canned {
  greetings: [(Int, Event)] = [(0, :said(1, "ready 11")), (0, :said(0, "ready 10"))]
  canned(greetings + events)
}

fn play(edit clients: Canned, lines: Str, count: Int = 2) -> Outcome {
  full_play(edit clients, lines, count).outcome
}

fn full_play(edit clients: Canned, lines: Str, count: Int) -> Play {
  sim.set_max_delay(0ms)  // The canned events keep to their times, whatever has been sent.
  script = reproducer.parse("clients {count}\n{lines}").script
  with Clients = edit clients, Trace = NoTrace {} { run(script, 1s) }
}

fn fault_of(take clients: Canned, lines: Str) -> Fault? {
  var playing = clients
  if play(edit playing, lines) is :failed(failure) { failure.violation.fault } else { none }
}

test "other clients go on while one waits, and its own next step is held back" {
  var clients = greeted([
    (5, :said(0, "ok")),
    (9, :said(0, "free")),
    (105, :said(1, "timeout")),
    (110, :said(1, "held 10")),
    (111, :ended(0, true, "")),
    (111, :ended(1, true, "")),
  ])
  lines = """
    0: lock exclusive 0 4
    1: lock shared 0 4 wait 100
    0: query shared 0 4
    1: upgrade 0 4
    1: query shared 0 4
    """
  expect play(edit clients, lines) == :passed(4, Waits { timed_out: 1 }, 0)
  expect clients.sent == [
    "0: lock exclusive 0 4 at 0",
    "1: lock shared 0 4 wait 100 at 5",
    "0: query shared 0 4 at 7",
    "1: query shared 0 4 at 105",
  ]
}

test "a reply that's too late fails the script, and nothing more is sent" {
  var clients = greeted([(1101, :said(0, "ok"))])
  outcome = play(edit clients, "0: lock shared 0 1 wait 100\n0: unlock 0 1")
  expect outcome is :failed(failure)
    and failure.violation == Violation { fault: :no_reply, client: 0, step: 0 }
  expect clients.sent.size == 1
}

test "a reply, and then an exit, may take all but the last moment of its time" {
  var clients =
    greeted([(1099, :said(0, "ok")), (2098, :ended(0, true, "")), (2098, :ended(1, true, ""))])
  expect play(edit clients, "0: lock shared 0 1 wait 100") == :passed(1, Waits {}, 0)
}

// Client 0 holds a byte, which client 1 waits 5 s for, and client 2 then waits 100 ms for.
fn with_two_waiters(events: [(Int, Event)], lines: Str) -> (Outcome, Canned) {
  start: [(Int, Event)] = [(0, :said(2, "ready 12")), (5, :said(0, "ok"))]
  var clients = greeted(start + events)
  setup = "0: lock exclusive 0 1\n1: lock shared 0 1 wait 5000\n2: lock shared 0 1 wait 100"
  (play(edit clients, "{setup}\n{lines}", 3), clients)
}

test "a short wait's reply is late on its own time, beside a longer one" {
  (outcome, _) = with_two_waiters([(1206, :said(2, "timeout"))], "")
  expect outcome is :failed(failure)
    and failure.violation == Violation { fault: :no_reply, client: 2, step: 2 }
}

// Client 2's request is followed by a pause of 2 s, and client 1's reply is due after 1.1 s.
test "a reply is late even if it comes in the pause after another client's request" {
  var clients =
    greeted([(0, :said(2, "ready 12")), (5, :said(0, "ok")), (1500, :said(1, "timeout"))])
  lines = """
    0: lock exclusive 0 1
    1: lock shared 0 1 wait 100
    2: lock shared 0 1 wait 100000
    """
  expect play(edit clients, lines, 3) is :failed(failure)
    and failure.violation == Violation { fault: :no_reply, client: 1, step: 1 }
}

test "a waiting client's next step is held back until every wait has ended" {
  (_, clients) =
    with_two_waiters([(205, :said(2, "timeout")), (5005, :said(1, "timeout"))], "2: unlock 0 1")
  expect clients.sent.last() == "2: unlock 0 1 at 5005"
}

test "a failure has its own client's step and words, and counts the steps that were skipped" {
  (outcome, _) = with_two_waiters([(150, :ended(0, false, "it crashed"))], "")
  expect outcome is :failed(death)
    and death.violation == Violation { fault: :helper_died, client: 0, step: none }
    and death.evidence == "it crashed"

  var clients = greeted([(1, :said(0, "ok"))])
  expect play(edit clients, "0: unlock 0 1\n0: upgrade 0 1\n0: unlock 0 1") is :failed(silence)
    and silence.violation == Violation { fault: :no_reply, client: 0, step: 2 }
    and silence.evidence is none
    and silence.steps_used == 3
}

// Plays the lines on three clients, which give these replies and then end cleanly.
fn late_grants(lines: Str, said: [(Int, Client, Str)]) -> List<Failure> {
  var events: List<(Int, Event)> = [(0, :said(2, "ready 12"))]
  for (millis, client, line) in said { events.push((millis, :said(client, line))) }
  for client in 0..3 { events.push((900, :ended(client, true, ""))) }
  var clients = greeted(events)
  played = full_play(edit clients, lines, 3)
  expect played.outcome is :passed(_, _, _)
  played.late_grants.values()
}

test "a grant is late from 1 ms before the end of a long wait, if its lock was free for half" {
  (wait, freed, granted) = (each(99, 100, 200), each(49, 50, 51, 100, 101), each(-2, -1, 0, 300))
  if freed < wait + granted {
    lines = "0: lock shared 0 1\n1: lock exclusive 0 1 wait {wait}\n0: unlock 0 1"
    found = late_grants(lines, [(0, 0, "ok"), (freed, 0, "ok"), (wait + granted, 1, "ok")])
    expect found.size == if wait >= 100 and 2 * freed <= wait and granted >= -1 { 1 } else { 0 }
  }
}

test "a grant is late even if nothing was ever in its way" {
  found = late_grants("1: unlock 0 1\n0: lock shared 0 1 wait 100", [(0, 1, "ok"), (100, 0, "ok")])
  expect found is [late] and late.violation == Violation { fault: :late_grant, client: 0, step: 1 }
}

test "a grant isn't late if another waiter had the lock for part of the second half" {
  lines = """
    0: lock exclusive 0 1
    1: lock exclusive 0 1 wait 100
    2: lock exclusive 0 1 wait 800
    0: unlock 0 1
    2: unlock 0 1
    """
  said: [(Int, Client, Str)] = [
    (0, 0, "ok"),
    (20, 0, "ok"),
    (95, 2, "ok"),
    (96, 2, "ok"),
    (100, 1, "ok"),
  ]
  expect late_grants(lines, said).is_empty()
}

// Client 1's grant turns its exclusive lock into a shared one, which lets client 2 in.
test "a late grant has the model just after it, and the steps that had been used" {
  lines = """
    0: lock exclusive 0 1
    1: lock exclusive 1 1
    1: lock shared 0 2 wait 100
    2: lock shared 1 1 wait 100
    0: unlock 0 1
    1: unlock 0 2
    """
  said: [(Int, Client, Str)] = [
    (0, 0, "ok"),
    (1, 1, "ok"),
    (9, 0, "ok"),
    (103, 2, "ok"),
    (104, 1, "ok"),
    (105, 1, "ok"),
  ]
  expect late_grants(lines, said) is [late]
    and late.violation.step == 2
    and late.steps_used == 5
    and late.locks.held.map(holdings => holdings.locks.size) == [0, 1, 0]
}

test "a race is sent at once, after every wait if one of its clients is waiting" {
  (_, clients) = with_two_waiters(
    [(205, :said(2, "timeout")), (5005, :said(1, "timeout"))],
    "0: unlock 0 1\n& 1: upgrade 0 1\n& 2: query shared 0 1",
  )
  expect clients.sent.last() == "0: unlock 0 1 & 2: query shared 0 1 at 5005"
}

test "a race only counts if two of its steps were sent" {
  var clients = greeted([
    (1, :said(0, "ok")),
    (2, :said(1, "ok")),
    (3, :said(0, "ok")),
    (4, :ended(0, true, "")),
    (4, :ended(1, true, "")),
  ])
  lines = """
    0: upgrade 0 1
    & 1: upgrade 0 1
    0: unlock 0 1
    & 1: unlock 0 1
    0: unlock 0 1
    & 1: upgrade 0 1
    """
  expect play(edit clients, lines) == :passed(3, Waits {}, 1)
}

test "a race is followed by a pause for the longest of its waits that's still open" {
  var clients = greeted([(0, :said(2, "ready 12")), (1, :said(0, "ok"))])
  lines = """
    0: lock exclusive 0 1 wait 5000
    & 1: lock exclusive 0 1 wait 100
    & 2: lock exclusive 0 1 wait 500
    0: unlock 0 1
    """
  _ = play(edit clients, lines, 3)
  expect clients.sent.last() == "0: unlock 0 1 at 11"
}

test "a race with no order has each step that was sent, and only what was said in it" {
  var clients = greeted([
    (0, :said(2, "ready 12")),
    (0, :said(3, "ready 13")),
    (1, :said(0, "ok")),
    (2, :said(3, "ok")),
    (3, :said(1, "ok")),
  ])
  lines = """
    0: unlock 0 1
    2: upgrade 0 1
    & 1: lock exclusive 0 1
    & 0: lock shared 0 1 wait 100
    & 3: lock exclusive 0 1
    """
  expect play(edit clients, lines, 4) is :failed(failure)
    and failure.violation.fault == :no_order
    and failure.racers.map(racer => "{racer.step} {racer.evidence else "nothing"}")
      == ["2 it said: ok", "3 nothing", "4 it said: ok"]
    and failure.locks == Locks.new(4)
    and failure.steps_used == 5
}

type Fate = granted_before | granted_in_race | timed_out_in_race | still_blocked

// Each waiter wants its own byte of client 0's, which is unlocked if it's to be granted. The race
// has no order, because clients 5 and 6 both get byte 9.
test "a race with no order lists its steps and the grants that were judged with it, in step order" (
  fates: [Fate; 4],
  is_reversed: Bool,
) {
  var lines: List<Text> = ["0: lock exclusive 0 4", "7: lock exclusive 4 4"]
  var events: List<(Int, Event)> = []
  for client in 2..8 { events.push((0, :said(client, "ready {10 + client}"))) }
  events.extend([(1, :said(0, "ok")), (2, :said(7, "ok"))])
  var expected = List<Text>()
  for at, fate in fates {
    client: Client = 4 - at
    byte = if fate is :granted_in_race { at } else if fate is :granted_before { 10 + at } else { 4 }
    if fate is :granted_in_race { expected.push("{lines.size} it said: ok") }
    lines.push("{client}: lock shared {byte} 1 wait 100")
    if fate is :granted_before { events.push((5 * at + 5, :said(client, "ok"))) }
    if fate is :granted_in_race | :timed_out_in_race {
      reply = if fate is :granted_in_race { "ok" } else { "timeout" }
      events.push((if is_reversed { 200 - at } else { 200 + at }, :said(client, reply)))
    }
  }

  lines.push("0: unlock 0 4\n& 5: lock exclusive 9 1\n& 6: lock exclusive 9 1")
  for client in [0, 5, 6] { events.push((300, :said(Client(client), "ok"))) }
  expected.extend(["6 it said: ok", "7 it said: ok", "8 it said: ok"])
  events.sort_by(event => event.0)

  var clients = greeted(events)
  expect play(edit clients, lines.join("\n"), 8) is :failed(failure)
    and failure.violation.fault == :no_order
    and failure.racers.map(racer => "{racer.step} {racer.evidence else "nothing"}") == expected
}

test "silence, a bad reply and a death are reported in a race as they are outside one" {
  (event, fault) = each(
    (Event.quiet, Fault.no_reply),
    (:said(1, "free"), :bad_reply),
    (:ended(1, false, ""), :helper_died),
  )
  var clients = greeted([(1, :said(0, "ok")), (if event is :quiet { 9000 } else { 2 }, event)])
  expect play(edit clients, "0: lock shared 0 1\n& 1: lock shared 0 1") is :failed(failure)
    and failure.violation == Violation { fault, client: 1, step: 1 }
    and failure.racers.is_empty()
    and failure.locks == Locks.new(2)
}

// Client 1 dies on its upgrade, which lets client 0's through.
test "a grant that overtakes its blocker's death is reported as that death" {
  var clients = greeted([
    (1, :said(0, "ok")),
    (2, :said(1, "ok")),
    (10, :said(0, "ok")),
    (11, :ended(1, false, "it aborted")),
  ])
  lines = """
    0: lock shared 0 1
    1: lock shared 0 1
    0: upgrade 0 1 wait 100
    1: upgrade 0 1 wait 100
    """
  expect play(edit clients, lines) is :failed(failure)
    and failure.violation == Violation { fault: :helper_died, client: 1, step: 3 }
    and failure.evidence == "it aborted"
}

// Client 1 waits for client 0's byte, and gets it while client 2 is taking another.
fn failure_beside_death(dead: Client, millis: Int) -> Failure {
  var clients = greeted([
    (0, :said(2, "ready 12")),
    (1, :said(0, "ok")),
    (9, :said(1, "ok")),
    (10, :said(2, "ok")),
    (millis, :ended(dead, false, "it crashed")),
  ])
  lines = "0: lock exclusive 0 1\n1: lock shared 0 1 wait 100\n2: lock shared 1 1"
  :failed(failure) = play(edit clients, lines, 3) else panic("it passed")
  failure
}

test "a death that explains a reply has the model from before it" {
  failure = failure_beside_death(0, 50)
  expect failure.violation == Violation { fault: :helper_died, client: 0, step: none }
  expect failure.locks.held.map(holdings => holdings.locks.size) == [1, 0, 0]
}

test "a wrong reply stands if the death comes much later, or is a bystander's" {
  (dead, millis) = each((0, 500), (2, 11))
  failure = failure_beside_death(dead, millis)
  expect failure.violation == Violation { fault: :conflicting_grant, client: 1, step: 1 }
  expect failure.evidence == "it said: ok"
}

test "a wrong reply stands if no lost lock could explain it" {
  (reply, dead, fault) = each(("free", 1, Fault.missed_blocker), ("error", 0, :bad_reply))
  clients = greeted([(1, :said(0, "ok")), (2, :said(1, reply)), (3, :ended(dead, false, ""))])
  expect fault_of(clients, "0: lock exclusive 0 1\n1: query shared 0 1") == fault
}

test "a racing step's grant can be late, and then has the model from after the race" {
  lines =
    "0: lock exclusive 0 1\n1: lock exclusive 0 1 wait 100\n& 0: unlock 0 1\n& 2: lock shared 1 1"
  (freed, last) = (each(50, 51), each(60, 200))
  var said: List<(Int, Client, Str)> = [
    (0, 0, "ok"),
    (freed, 0, "ok"),
    (100, 1, "ok"),
    (last, 2, "ok"),
  ]
  said.sort_by(reply => reply.0)
  found = late_grants(lines, said)
  expect found.map(late => late.locks.held.map(holdings => holdings.locks.size))
    == if freed == 50 { [[0, 1, 1]] } else { [] }
}

test "a helper has to last until its input ends, and then end cleanly" {
  step = "0: unlock 0 1"
  reply = (1, Event.said(0, "ok"))
  expect fault_of(greeted([(1, :ended(1, true, ""))]), step) == :helper_died
  expect fault_of(greeted([reply, (2, :ended(0, false, ""))]), step) == :helper_died
  expect fault_of(greeted([reply, (2, :ended(0, true, ""))]), step) == :helper_died
  expect fault_of(greeted([reply, (2, :ended(0, false, "")), (2, :ended(1, true, ""))]), step)
    == :helper_died
  expect fault_of(greeted([reply, (2, :said(0, "ok"))]), step) == :unasked_reply
}

test "there's no verdict unless each helper gives an id of its own" {
  event = each(
    Event.said(1, "ready 10"),
    :said(1, "hello"),
    :said(1, "ready 11 12"),
    :said(0, "ready 11"),
    :ended(1, false, ""),
    :quiet,
  )
  expect fault_of(
    canned([(0, :said(0, "ready 10")), (0, event)]),
    "0: unlock 0 1",
  ) fails NoVerdict.not_ready(_, _)
}
