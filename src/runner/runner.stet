// Plays one script on its clients, and has the referee judge what they say.
pub module

import ../model/locks { Client, Locks }
import ../script/steps { Script, Step }
import ./referee { Referee, Sent, Waits }
import ./replies { ProcessId }
import ./violations { Violation }

// A client's line, its end, or nothing by the deadline. `how` describes the end for the user.
pub type Event = said(Client, Text) | ended(Client, is_clean: Bool, how: Text) | quiet

// One script's clients, which have just been started.
pub port Clients {
  // Writes each step's request to its client, as close in time as can be. Their time to answer
  // starts as this returns, so no line may be left in a buffer.
  send(steps: [Step]) within forever -> done

  // On a last chance, a client is blamed if there's no event. So one that has already happened has
  // to be returned, however long ago the deadline passed. Any other `quiet` can make a grant late,
  // so a line mustn't be missed then either, at least while no other script is being played.
  next_event(deadline: MonotonicTime, is_last_chance: Bool) within forever -> Event

  // Listens for as long as a death can take to show, even after a cancel, and returns the first of
  // the `suspects` to end. It drops every other event.
  await_death(suspects: [Client]) within forever -> died(Client, how: Text) | alive

  // Like `send`, this takes effect before it returns.
  close_inputs() within forever -> done
}

// Is told what happens, as it happens.
pub port Trace {
  sent(position: Size, step: Step)
  skipped(position: Size, step: Step)
  heard(client: Client, line: Str)
  model_is(locks: Locks)
  playing_again()
}

pub data NoTrace {}

pub NoTrace is Trace {
  fn sent(self, _position: Size, _step: Step) {}
  fn skipped(self, _position: Size, _step: Step) {}
  fn heard(self, _client: Client, _line: Str) {}
  fn model_is(self, _locks: Locks) {}
  fn playing_again(self) {}
}

// `evidence` is what the client said, or how it ended. The script's first `steps_used` steps led
// here. If no order explains a race, `racers` has each of its steps that was sent, after the
// waiters whose grants were judged with it. `is_garbled` says that the client's line wasn't a reply
// at all.
pub data Failure {
  violation: Violation,
  evidence: Text?,
  locks: Locks,
  steps_used: Size,
  racers: List<Racer> = [],
  is_garbled: Bool = false,
}

pub data Racer { step: Size, evidence: Text? }

// `races` counts those in which two or more steps were sent.
pub type Outcome = passed(steps_sent: Size, Waits, races: Size) | failed(Failure)

// A late grant doesn't fail a play. Each is listed by its step's position, as the failure that it
// is if it keeps happening.
pub data Play { outcome: Outcome, late_grants: Map<Size, Failure> }

// The script couldn't be run, so there's no verdict.
pub type NoVerdict = not_ready(Client, why: Text) | interrupted

// A reply may take `timeout`, on top of its request's wait. So may a client's start, and its end.
pub fn run(script: Script, timeout: Duration) -> Play {
  claim never uses Clients.send except [Game.play]
  claim never uses Clients.next_event except [await_greetings, Game.listen, Game.await_exits]

  // The referee is only told of a line that has just been read, and from whom it came.
  claim before Referee.note_reply(_, client, reply, _) {
    last Clients.next_event returned :ok(:said(speaker, line))
      and client == speaker
      and reply == replies.parse_reply(line)
  }

  // A client only counts as silent until a time if nothing had come by then. So a reply that was
  // prompt isn't made late by this program's being held up.
  claim before Referee.note_silence(_, time) {
    last Clients.next_event(deadline, _) returned :ok(:quiet) and deadline == time
  }

  // If it rejects one, the script fails for that reason, unless a helper then turns out to be dead.
  claim every Referee.note_reply failed rejection {
    succeeds and result.outcome is :failed(failure) and is_blame_for(failure, rejection)
  }

  // Nor does it pass if a reply was late, or a helper ended early.
  claim if succeeds and result.outcome is :passed(_, _, _) { Game.listen never failed }

  // A script only passes once each of its steps has been played, in order, and its helpers have
  // ended.
  claim before Game.play(player, turn) {
    turn == script.turn_at(player.steps_used) and has_played(player.steps_used)
  }

  claim if succeeds and result.outcome is :passed(_, _, _) {
    has_played(script.steps.size) and Game.await_exits returned _
  }

  var game = Game {
    referee: Referee.new(await_greetings(script.clients, timeout), timeout),
    locks_before_reply: Locks.new(script.clients),
  }

  {
    while game.steps_used < script.steps.size {
      invariant game.steps_used <= script.steps.size and has_played(game.steps_used)

      game.play(script.turn_at(game.steps_used))
    }

    game.await_all_replies()
    game.await_exits(script.clients, timeout)
  } catch Violation(violation) {
    failure = game.blame(violation)
    return Play { outcome: :failed(failure), late_grants: game.late_grants }
  }

  Play {
    outcome: :passed(game.steps_sent, game.referee.waits, game.races),
    late_grants: game.late_grants,
  }
}

// Whether the failure is this violation, or a death that may have caused it if there was one.
spec fn is_blame_for(failure: Failure, violation: Violation) -> Bool {
  if last Clients.await_death returned :died(client, _) {
    violations.rests_on_the_model(violation.fault)
      and failure.violation.fault == :helper_died
      and failure.violation.client == client
  } else {
    failure.violation == violation
  }
}

// Whether the latest turn ended after that many of the script's steps.
spec fn has_played(count: Int) -> Bool {
  (Game.play never called and count == 0)
    or (last Game.play(player, _) returned _ and count == player.steps_used)
}

fn next_event(deadline: MonotonicTime, is_last_chance: Bool) -> Event {
  :ok(event) = Clients.next_event(deadline, is_last_chance) else fail NoVerdict.interrupted
  event
}

fn await_greetings(clients: Size, timeout: Duration) -> List<ProcessId> {
  deadline = Clock.monotonic() + timeout
  var ids = List<ProcessId?>.filled(clients, none)
  while ids.find(none) is some(silent) {
    match next_event(deadline, is_last_chance: true) {
      :said(client, line) => {
        if ids[client] is not none {
          fail NoVerdict.not_ready(client, "it went on to say: {line}")
        }

        id = replies.parse_greeting(line)
          else fail NoVerdict.not_ready(client, "expected `ready ID`, but it said: {line}")
        if ids.has(id) {
          fail NoVerdict.not_ready(client, "another client has the id {id} too")
        }

        ids[client] = id
      }
      :ended(client, _, how) => fail NoVerdict.not_ready(client, how)
      :quiet => fail NoVerdict.not_ready(silent, "it didn't say `ready ID` within {timeout}")
    }
  }

  ids.filter_map(id => id)
}

type Game {
  referee: Referee,
  locks_before_reply: Locks,
  // What each client has said since its latest step.
  evidence: Map<Client, Text> = Map(),
  is_last_line_garbled: Bool = false,
  steps_used: Size = 0,
  steps_sent: Size = 0,
  races: Size = 0,
  late_grants: Map<Size, Failure> = Map(),
}

// A reply may only be wrong because a helper has died, so this listens for that first.
fn Game.blame(edit self, violation: Violation) -> Failure {
  suspects = if violations.rests_on_the_model(violation.fault) { @referee.suspects() } else { [] }
  if not suspects.is_empty() and Clients.await_death(suspects) is :died(client, how) {
    return @failure(@note_death(client, how), @locks_before_reply)
  }

  @failure(violation, @referee.locks)
}

fn Game.failure(self, violation: Violation, locks: Locks) -> Failure {
  evidence = copy @evidence.get(violation.client)
  racers = if violation.fault is :no_order {
    @referee.racers().map(((step, client)) => Racer { step, evidence: copy @evidence.get(client) })
  } else {
    []
  }

  Failure {
    violation,
    evidence,
    locks,
    steps_used: @steps_used,
    racers,
    is_garbled: @is_last_line_garbled,
  }
}

fn Game.play(edit self, turn: [Step]) {
  proved require @referee.is_settled() and steps.has_different_clients(turn)
  claim if succeeds {
    @referee.is_settled() and @steps_used == old @steps_used + turn.size
  }

  // The referee is told of each step that's sent, and it takes none for a client that's busy.
  claim before Clients.send(written) {
    last Referee.note_sent(_, noted, _, _) returned _ and written == noted.map(one => one.step)
  }

  // The steps are sent once, and together, apart from those to skip.
  claim Clients.send.calls.size <= 1
  claim before Referee.note_sent(judge, noted, is_race, _) {
    noted.map(one => one.step) == turn.filter(step => not judge.upgrades_unshared_byte(step))
      and is_race == (turn.size > 1)
  }

  claim if succeeds {
    Clients.send called or turn.all(step => @referee.upgrades_unshared_byte(step))
  }

  claim every Referee.note_reply failed rejection { fails Violation(why) and why == rejection }
  claim if succeeds { Game.listen never failed }

  // Waiting for this client alone would leave the other waits about to run out, and the next few
  // steps would race with them. That would make replays differ.
  if turn.any(step => @referee.is_busy(step.client)) { @await_all_replies() }

  sent = steps_to_send(@referee, turn, @steps_used)
  @steps_used += turn.size
  if sent.is_empty() { return }

  @referee.note_sent(sent, is_race: turn.size > 1, Clock.monotonic())
  :done = Clients.send(sent.map(one => one.step)) else fail NoVerdict.interrupted
  @referee.note_delivered(sent, Clock.monotonic())
  for one in sent { @evidence.swap_remove(one.step.client) }
  @steps_sent += sent.size
  if sent.size > 1 { @races += 1 }
  @settle(Clock.monotonic())

  // No helper can say when it has gone to sleep in the library. Without a pause, the next step
  // could free the lock first, and then nothing would have tested the wait.
  blocked = turn.filter(step => @referee.is_busy(step.client))
  if blocked.filter_map(step => step.request.wait()).max() is some(millis) {
    @settle(Clock.monotonic() + Duration.from_ms(millis) / 50)
  }
}

// The turn begins at the position `first`.
fn steps_to_send(judge: Referee, turn: [Step], first: Size) -> List<Sent> {
  proved require steps.has_different_clients(turn)
  claim result.map(one => one.step) == turn.filter(step => not judge.upgrades_unshared_byte(step))
  claim result.size <= turn.size
  claim every one in result {
    turn.has(one.step) and not judge.upgrades_unshared_byte(one.step)
  }

  claim every later in 0..result.size {
    every earlier in 0..later { result[earlier].step.client != result[later].step.client }
  }

  var sent = List<Sent>()
  for at, step in turn {
    if judge.should_skip(step) {
      Trace.skipped(first + at, step)
    } else {
      Trace.sent(first + at, step)
      sent.push(Sent { position: first + at, step })
    }
  }

  sent
}

// Listens until the model is up to date, but at least until `earliest`.
fn Game.settle(edit self, earliest: MonotonicTime) {
  claim every Referee.note_reply failed rejection { fails Violation(why) and why == rejection }
  claim if succeeds { Game.listen never failed }

  loop {
    if not @referee.is_settled() { @await_reply() } else if not @listen(earliest) { return }
  }
}

fn Game.await_all_replies(edit self) {
  claim every Referee.note_reply failed rejection { fails Violation(why) and why == rejection }
  claim if succeeds { Game.listen never failed }

  while @referee.has_open_requests() { @await_reply() }
}

fn Game.await_reply(edit self) {
  (deadline, _) = @referee.next_deadline() else panic("a request is judged once all have replies")
  match @referee.next_check() {
    some(time) => if not @listen(time) { @referee.note_silence(time) }
    none => _ = @listen(deadline)
  }
}

// Handles one event, or returns false if there's none by `until`. Fails if a reply is late first.
fn Game.listen(edit self, until: MonotonicTime) -> Bool {
  // Each line goes to the referee, and no other reason is found to fail it.
  claim after Clients.next_event returned :ok(:said(_, _)) {
    Referee.note_reply.calls.size == 1 and (succeeds or Referee.note_reply failed _)
  }

  // It never listens past the time when a reply is due, and silence until then fails the script.
  claim before Clients.next_event(time, _) { not (old @referee).is_overdue_at(time) }
  claim every Clients.next_event(time, is_last_chance) returned answer {
    if answer is :ok(:quiet) {
      is_last_chance == @referee.is_due_by(time)
        and is_last_chance == (fails Violation(violation) and violation.fault is :no_reply)
    }
  }

  (end, if_quiet): (MonotonicTime, Violation?) = match @referee.next_deadline() {
    some((deadline, if_late)) if deadline <= until => (deadline, if_late)
    else => (until, none)
  }

  match next_event(end, is_last_chance: if_quiet is not none) {
    :said(client, line) => @hear(client, line)
    :ended(client, _, how) => fail @note_death(client, how)
    :quiet => {
      if if_quiet is some(violation) { fail violation }
      return false
    }
  }

  true
}

fn Game.hear(edit self, client: Client, line: Str) {
  Trace.heard(client, line)
  @evidence[client] = "it said: {line}"
  (reply, now) = (replies.parse_reply(line), Clock.monotonic())
  @is_last_line_garbled = reply is none
  if reply == :ok and @referee.late_grant(client, now) is some((step, locks)) {
    @late_grants[step] = @failure(Violation { fault: :late_grant, client, step }, locks)
  }

  was_racing = @referee.is_racing()
  @locks_before_reply = @referee.locks
  @referee.note_reply(client, reply, now)

  // A race has no model until it's judged, so its late grants get the one from after it.
  if was_racing and not @referee.is_racing() {
    for _, edit late in @late_grants {
      if late.steps_used == @steps_used { late.locks = @referee.locks }
    }
  }

  Trace.model_is(@referee.locks)
}

fn Game.note_death(edit self, client: Client, how: Str) -> Violation {
  @evidence[client] = how
  Violation { fault: :helper_died, client, step: @referee.open_step(client) }
}

fn Game.await_exits(edit self, clients: Size, timeout: Duration) {
  proved require not @referee.has_open_requests()
  claim every Referee.note_reply failed rejection { fails Violation(why) and why == rejection }

  :done = Clients.close_inputs() else fail NoVerdict.interrupted
  deadline = Clock.monotonic() + timeout
  var is_running = List.filled(clients, true)
  while is_running.find(true) is some(running) {
    match next_event(deadline, is_last_chance: true) {
      :said(client, line) => @hear(client, line)
      :ended(client, true, _) => is_running[client] = false
      :ended(client, false, how) => fail @note_death(client, how)
      :quiet => fail @note_death(running, "it was still running {timeout} after its input ended")
    }
  }
}
