// Judges each reply against the model. It does no input or output, and is told the time.
//
// Replies come on separate pipes, so their order says little. A waiter's "ok" can overtake the
// reply to the unlock that freed it. So a step is only sent once the referee is *settled*, which
// means that every open request is blocked. Nothing can then change until that step takes effect,
// so it's judged first. The waiters' replies are kept until it has been, and until each waiter that
// it freed has either replied or lost the lock to another.
//
// A race's steps are sent together, so none of them can be judged first. Every reply is kept, and
// the model stays as it was, until each request that's still open is blocked.
pub module

import ../model/holdings { Holdings, Lock, Mode }
import ../model/locks { Client, Locks }
import ../script/steps { Request, Step }
import ./orders { Move }
import ./replies { ProcessId, Reply }
import ./violations { Fault, Violation }

// A library that counts in milliseconds may round a wait down.
const rounding = 1ms

// The grant that ends a shorter wait is never called late.
const shortest_timed_wait = 100ms

// If this program is held up, it hears a prompt `ok` late. So a grant is only called late if its
// client was found silent this long before it would be, or since. With no margin, that check would
// race with the very grants that it's there for.
const check_margin = 10ms

// A request that has been sent, and hasn't been judged.
data Call {
  step: Size,
  client: Client,
  request: Request,
  // The helper got it between these times, which are far apart if this program was held up.
  sent_at: MonotonicTime,
  delivered_at: MonotonicTime,
  reply: Reply? = none,
  // The rest is only for a request that may wait.
  was_blocked: Bool = false,
  was_deadlocked: Bool = false,
  free_since: MonotonicTime? = none,
  // The latest time at which the client is known not to have replied.
  silent_at: MonotonicTime,
}

fn Call.may_wait(self) -> Bool { @request.wait() is not none }
fn Call.wait(self) -> Duration { Duration.from_ms(@request.wait() else 0) }

fn Call.wanted(self) -> Lock {
  @request.wanted() else panic("only a lock or an upgrade wants a lock")
}

fn Call.violation(self, fault: Fault) -> Violation {
  Violation { fault, client: @client, step: @step }
}

// A wait that ends without its lock changes nothing, and has rules of its own.
fn Call.move(self) -> Move? {
  reply = try @reply
  if orders.is_answer(@request, reply) {
    Move { client: @client, request: @request, reply }
  } else {
    none
  }
}

// A wait can run out just as its lock comes free, so a library is only blamed if it had plenty of
// time.
fn Call.missed_its_wakeup(self) -> Bool {
  @free_since is some(time) and time <= @sent_at + @wait() / 2
}

fn Call.is_running_out(self, now: MonotonicTime) -> Bool { now >= @sent_at + @wait() - rounding }

fn Call.may_be_granted_late(self) -> Bool {
  @reply is none and @wait() >= shortest_timed_wait and @missed_its_wakeup()
}

fn Call.check_time(self) -> MonotonicTime { @delivered_at + @wait() - rounding - check_margin }

// A step, and its position in the script.
pub data Sent { position: Size, step: Step }

// How the requests that had to wait have ended.
pub data Waits { granted: Size = 0, timed_out: Size = 0, deadlocked: Size = 0 }

pub type Referee {
  pub readonly locks: Locks,
  pub readonly waits: Waits = Waits {},
  // The steps of the race that's yet to be judged, if there is one.
  race: List<Sent> = [],
  ids: List<ProcessId>,
  timeout: Duration,
  calls: List<Call> = [],
}
  claim @ids.size == @locks.held.size
  // Outside a race, only a waiter's reply is ever kept.
  claim every call in @calls {
    call.reply is none or call.may_wait() or (@is_racing() and call.move() is not none)
  }
  claim if @is_racing() { @has_open_requests() }
  // No client has two open requests.
  claim every later in 0..@calls.size {
    every earlier in 0..later { @calls[earlier].client != @calls[later].client }
  }

// `ids` has one id for each client. A reply may take `timeout`, on top of its request's wait.
pub fn Referee.new(take ids: List<ProcessId>, timeout: Duration) -> Referee {
  Referee { locks: Locks.new(ids.size), ids, timeout }
}

pub fn Referee.is_busy(self, client: Client) -> Bool { @calls.any(call => call.client == client) }
pub fn Referee.has_open_requests(self) -> Bool { not @calls.is_empty() }
pub fn Referee.is_racing(self) -> Bool { not @race.is_empty() }

// Whether the model is up to date, so that another step can be sent.
pub fn Referee.is_settled(self) -> Bool {
  not @is_racing()
    and @calls.all(call => call.may_wait() and call.reply is none and call.free_since is none)
}

// The position in the script of the client's open request.
pub fn Referee.open_step(self, client: Client) -> Size? {
  @calls.first_where(call => call.client == client)?.step
}

// The position and client of each step that's judged with the race, in the order they were sent.
// Those are its own steps, and the earlier waiters that have said `ok`.
pub fn Referee.racers(self) -> List<(Size, Client)> {
  @calls
    .filter(call => call.reply == :ok or @race.any(sent => sent.position == call.step))
    .map(call => (call.step, call.client))
}

// The clients whose death could change the right reply to another's open request. Each is in the
// way of one, or may have a lock that the model doesn't show yet.
pub fn Referee.suspects(self) -> List<Client> {
  List
    .filled_by(@ids.size, at => Client(at))
    .filter(client => @calls.any(call => if call.client == client {
      call.may_wait() or @is_racing()
    } else {
      call.request.subject() is some(wanted) and @locks.is_blocker(client, call.client, wanted)
    }))
}

// An upgrade means nothing unless the client shares the range. It may not, if it lost a race or if
// shrinking has removed its lock.
pub fn Referee.should_skip(self, step: Step) -> Bool {
  claim result == @upgrades_unshared_byte(step)

  step.request is :upgrade(range, _) and not @locks.held[step.client].shares_all_of(range)
}

// Call this just before sending the steps, so that no helper's wait can have begun before `now`.
pub fn Referee.note_sent(edit self, sent: [Sent], is_race: Bool, now: MonotonicTime) {
  proved require @is_settled() and (is_race or sent.size <= 1)
  proved require every later in 0..sent.size {
    every earlier in 0..later { sent[earlier].step.client != sent[later].step.client }
  }

  proved require every one in sent {
    not @is_busy(one.step.client)
      and not @is_owed_by(one.step.client)
      and not @upgrades_unshared_byte(one.step)
  }

  claim every client: Client {
    @is_owed_by(client)
      == (sent.any(one => one.step.client == client) or (old self).is_owed_by(client))
  }

  claim every one in sent { @is_asked(one.step.client, one.step.request) }
  claim @locks == old @locks
  claim @is_racing() == (is_race and not @is_settled())

  for one in sent { @open_call(one, now) }

  // If each racing step has to wait, there's nothing to judge.
  if is_race and not @is_settled() { @race = sent }
}

fn Referee.open_call(edit self, sent: Sent, now: MonotonicTime) {
  proved require not @is_busy(sent.step.client)

  var call = Call {
    step: sent.position,
    client: sent.step.client,
    request: sent.step.request,
    sent_at: now,
    delivered_at: now,
    silent_at: now,
  }

  if call.may_wait() {
    call.was_blocked = @locks.is_blocked(call.client, call.wanted())
    if not call.was_blocked { call.free_since = now }
  }

  @calls.push(call)
  if call.was_blocked { @mark_deadlock(@calls.size - 1) }
}

// Call this once the steps have gone out. The time for their replies runs from `now`.
pub fn Referee.note_delivered(edit self, sent: [Sent], now: MonotonicTime) {
  claim @locks == old @locks

  for edit call in @calls {
    if sent.any(one => one.position == call.step) { call.delivered_at = now }
  }
}

// Marks each waiter that's in a cycle with the newest one. Only a new waiter can close a cycle,
// since a client's locks don't change while it waits. The mark stays after the cycle breaks,
// because a report of it may still be on its way.
fn Referee.mark_deadlock(edit self, newest: Size) {
  awaited = @reachable(newest, (from, to) => @waits_for(from, to))
  awaiting = @reachable(newest, (from, to) => @waits_for(to, from))
  for at in awaited.intersection(awaiting) { @calls[at].was_deadlocked = true }
}

fn Referee.waits_for(self, waiter: Call, other: Call) -> Bool {
  waiter.may_wait() and @locks.is_blocker(other.client, waiter.client, waiter.wanted())
}

// The positions of the calls that are one or more links away from the one at `start`.
fn Referee.reachable(self, start: Size, is_link: fn(Call, Call) -> Bool) -> Set<Size> {
  var found = Set<Size>(), to_visit: List<Size> = [start]
  while to_visit.pop() is some(from) {
    for to, call in @calls {
      if not found.has(to) and is_link(@calls[from], call) {
        found.add(to)
        to_visit.push(to)
      }
    }
  }

  found
}

// The time by which the next reply has to come, and what's wrong if it doesn't.
pub fn Referee.next_deadline(self) -> (MonotonicTime, Violation)? {
  // It's the earliest time at which a reply that's owed is late.
  claim every open in @calls {
    if open.reply is none {
      result is some((deadline, _)) and deadline <= open.delivered_at + open.wait() + @timeout
    }
  }

  claim if result is some((deadline, if_late)) {
    any open in @calls {
      open.reply is none
        and deadline == open.delivered_at + open.wait() + @timeout
        and if_late == open.violation(:no_reply)
    }
  }

  call =
    try @calls.filter(open => open.reply is none).min_by(open => open.delivered_at + open.wait())
  (call.delivered_at + call.wait() + @timeout, call.violation(:no_reply))
}

// When to look for replies next, so as to tell whether a grant is late.
pub fn Referee.next_check(self) -> MonotonicTime? {
  @calls
    .filter(call => call.may_be_granted_late() and call.silent_at < call.check_time())
    .map(call => call.check_time())
    .min()
}

// Call this if none of the replies that are owed had come by that time.
pub fn Referee.note_silence(edit self, time: MonotonicTime) {
  for edit call in @calls { call.silent_at = time }
}

// If an `ok` from the client now would be a late grant, returns its step's position, and the
// model just after it. In a race that isn't known yet, so it's the model from before.
pub fn Referee.late_grant(self, client: Client, now: MonotonicTime) -> (Size, Locks)? {
  claim if result is not none { @is_owed_by(client) }
  claim every call in @calls {
    if call.client == client and call.reply is none {
      (result is not none)
        == (call.wait() >= 100ms
          and now >= call.sent_at + call.wait() - 1ms
          and (call.free_since is some(time) and time <= call.sent_at + call.wait() / 2)
          and call.silent_at >= call.delivered_at + call.wait() - 11ms)
    }
  }

  claim every call in @calls {
    if call.client == client and result is some((step, after)) {
      step == call.step and (@is_racing() or follows(after, @locks, client, call.request, :ok))
    }
  }

  call = try @calls.first_where(open => open.client == client)
  was_silent = call.silent_at >= call.check_time()
  if not (call.may_be_granted_late() and call.is_running_out(now) and was_silent) { return none }

  var after = copy @locks
  if not @is_racing() and not after.try_lock(client, call.wanted()) { panic("its lock is free") }
  (call.step, after)
}

// Fails with a Violation if this reply is wrong, or shows that an earlier one was. `reply` is none
// for a line that couldn't be read.
pub fn Referee.note_reply(edit self, client: Client, reply: Reply?, now: MonotonicTime) {
  // Nothing but its own reply ends the wait for a client.
  claim every other: Client {
    if other != client and (old self).is_owed_by(other) { @is_owed_by(other) }
  }

  // A line that wasn't asked for, or couldn't be read, is never accepted.
  claim if succeeds { (old self).is_owed_by(client) and reply is not none }

  // If its request neither waits nor races, the client is blamed exactly when the model disagrees.
  claim every request: Request {
    if (old self).is_asked(client, request)
        and not (old self).is_racing()
        and request.wait() is none
        and reply is some(said) {
      (fails Violation(violation) and violation.client == client)
        == not (old self).agrees(client, request, said)
    }
  }

  // Unless a waiter's reply was kept to be judged now, nobody else is blamed, and the model changes
  // by just this request.
  claim every request: Request {
    if (old self).is_asked(client, request)
        and not (old self).is_racing()
        and request.wait() is none
        and reply is some(said)
        and (old @calls).all(call => call.reply is none)
        and (old self).agrees(client, request, said) {
      succeeds and follows(@locks, old @locks, client, request, said)
    }
  }

  // A waiter's `ok` is only accepted by giving it the lock in the model, where nothing conflicts.
  claim every call in old @calls {
    if call.may_wait() and (call.reply == :ok or (call.client == client and reply == :ok)) {
      @is_busy(call.client) or has_lock(@locks, call)
    }
  }

  // It's only rejected if the lock is still blocked, and no reply that's to come could free it.
  claim if fails Violation(violation) and violation.fault is :conflicting_grant {
    every call in @calls {
      if call.client == violation.client and call.may_wait() { call.reply == :ok and @is_stuck() }
    }
  }

  // A `timeout` is called early exactly when it comes more than 1 ms before its wait is over.
  claim every call in old @calls {
    if call.client == client and call.reply is none and call.may_wait() {
      (fails Violation(violation) and violation.fault is :early_timeout)
        == (reply == :timeout and now < call.sent_at + call.wait() - 1ms)
    }
  }

  // A waiter is only blamed for sleeping on if it timed out, and nobody is in its way.
  claim if fails Violation(violation) and violation.fault is :missed_wakeup {
    any call in @calls {
      call.client == violation.client and call.reply == :timeout and @is_free_for(call)
    }
  }

  // Outside a race, a reply is only kept for later while another is owed that may come at once.
  claim if succeeds and not @is_racing() {
    @calls.all(call => call.reply is none) or @expects_reply()
  }

  // A byte only changes hands if its client asked for that, and has said `ok`.
  claim every owner in 0..@ids.size {
    every byte: Int {
      every mode: Mode {
        @locks.held[owner].holds(byte, mode) == (old @locks).held[owner].holds(byte, mode)
          or any call in old @calls {
            (call.reply == :ok or (call.client == client and reply == :ok))
              and call.is_for(owner, byte)
          }
      }
    }
  }

  // In a race, each reply that's accepted is a chance to judge it.
  claim if succeeds and (old self).is_racing() { Referee.judge_race returned _ }

  // A race only ends if some order explains its replies, and it only has no order if none does.
  claim if (old self).is_racing() and not @is_racing() {
    orders.can_explain(moves_in(with_reply(old @calls, client, reply)), old @locks, @ids)
  }

  claim if fails Violation(violation) and violation.fault is :no_order {
    not orders.can_explain(moves_in(with_reply(old @calls, client, reply)), old @locks, @ids)
  }

  // If it answers a racing step that doesn't wait, nothing else is held against the reply.
  claim every request: Request {
    if (old self).is_racing()
        and (old self).is_asked(client, request)
        and request.wait() is none
        and reply is some(said)
        and orders.is_answer(request, said)
        and fails Violation(violation) {
      violation.fault is :no_order | :missed_wakeup
    }
  }

  // While a race lasts, the model stays as it was, and a reply is owed.
  claim if @is_racing() {
    @locks == old @locks and (fails or @calls.any(call => call.reply is none))
  }

  // Nothing but an `ok` changes the model.
  claim if reply != :ok and (old @calls).all(call => call.reply != :ok) { @locks == old @locks }

  at = @calls.find_where(open => open.client == client and open.reply is none)
    else fail Violation { fault: :unasked_reply, client, step: none }
  call = copy @calls[at]
  said = reply else fail call.violation(:bad_reply)
  if call.may_wait() {
    if fault_in_ending(call, said, now) is some(fault) { fail call.violation(fault) }
    @calls[at].reply = said
  } else if @is_racing() {
    if not orders.is_answer(call.request, said) { fail call.violation(:bad_reply) }
    @calls[at].reply = said
  } else {
    if @judge_at_once(call, said) is some(fault) { fail call.violation(fault) }
    @calls.remove(at)
  }

  if @is_racing() { @judge_race(now) }
  if not @is_racing() and @calls.all(open => open.may_wait()) { @judge_waiters(now) }
}

// Ends the race if every request that's still open is blocked. None of those can have its lock
// already, since the first of them to get it would have found it as the replies say it's left.
fn Referee.judge_race(edit self, now: MonotonicTime) {
  proved require @is_racing()
  spec heard = moves_in(old @calls)

  // It's judged exactly when each open request is a waiter that's blocked, and then it passes
  // exactly when some order explains the replies.
  claim (fails or not @is_racing()) == every call in old @calls {
    if call.reply is none {
      call.may_wait() and is_blocked_after(old @locks, heard, call)
    }
  }

  claim if not @is_racing() {
    succeeds
      and orders.can_explain(heard, old @locks, @ids)
      and orders.is_after(@locks, old @locks, heard)
  }

  claim if fails Violation(violation) {
    violation.fault is :no_order and not orders.can_explain(heard, old @locks, @ids)
  }

  claim if @is_racing() or (old @calls).all(call => call.reply != :ok) { @locks == old @locks }
  claim every client: Client { @is_owed_by(client) == (old self).is_owed_by(client) }
  claim every call in @calls {
    (@is_racing() or call.reply != :ok)
      and any earlier in old @calls { call == Call { ..earlier, free_since: call.free_since } }
  }

  claim every call in old @calls {
    if call.may_wait() and call.reply == :ok { @is_busy(call.client) or has_lock(@locks, call) }
  }

  claim every owner in 0..@ids.size {
    every byte: Int {
      every mode: Mode {
        @locks.held[owner].holds(byte, mode) == (old @locks).held[owner].holds(byte, mode)
          or any call in old @calls { call.reply == :ok and call.is_for(owner, byte) }
      }
    }
  }

  moves = @calls.filter_map(call => call.move())
  held = orders.holdings_after(@locks, moves)
  prove moves == heard
  prove every call in @calls {
    if call.request.wanted() is some(wanted) {
      is_blocked_in(held, call.client, wanted) == is_blocked_after(@locks, heard, call)
    }
  }

  for edit call in @calls {
    is_free = call.may_wait() and not is_blocked_in(held, call.client, call.wanted())
    call.free_since = if is_free { call.free_since else now } else { none }
  }

  prove @calls.size == (old @calls).size and every at, call in old @calls {
    @calls[at] == Call { ..call, free_since: @calls[at].free_since }
      and (@calls[at].free_since is not none)
        == (call.may_wait() and not is_blocked_after(@locks, heard, call))
  }

  if @calls.any(
    call => call.reply is none and (not call.may_wait() or call.free_since is not none)
  ) {
    return
  }

  first = @race[0]
  @locks = orders.model_after(@locks, @ids, moves)
    else fail Violation { fault: :no_order, client: first.step.client, step: first.position }
  proof only_grants_change(@locks, old @locks, old @calls)
  @waits.granted += @calls.count(call => call.was_blocked and call.reply == :ok)
  @calls.retain(call => call.move() is none)
  @race.clear()
}

fn is_blocked_in(held: [Holdings], asker: Client, wanted: Lock) -> Bool {
  claim result == any named in 0..held.size { named != asker and held[named].is_in_way_of(wanted) }

  for named, holdings in held {
    if named != asker and holdings.conflicts_with(wanted) { return true }
  }

  false
}

fn Referee.judge_at_once(edit self, call: Call, reply: Reply) -> Fault? {
  claim (result is none) == (old self).agrees(call.client, call.request, reply)
  claim if result is none {
    follows(@locks, old @locks, call.client, call.request, reply)
  }

  match call.request {
    :query(wanted) => @fault_in_query(call.client, wanted, reply)
    :lock(_, _) | :upgrade(_, _) => @judge_attempt(call.client, call.wanted(), reply)
    :unlock(range) => {
      if reply is not :ok { return :bad_reply }
      @locks.unlock(call.client, range)
      none
    }
  }
}

fn Referee.fault_in_query(self, asker: Client, wanted: Lock, reply: Reply) -> Fault? {
  match reply {
    :held(id) => if orders.names_blocker(@locks, @ids, id, asker, wanted) {
      none
    } else {
      :wrong_blocker
    }
    :free => if @locks.is_blocked(asker, wanted) { :missed_blocker } else { none }
    :ok | :busy | :timeout | :deadlock => :bad_reply
  }
}

fn Referee.judge_attempt(edit self, client: Client, wanted: Lock, reply: Reply) -> Fault? {
  match reply {
    :ok => if @locks.try_lock(client, wanted) { none } else { :conflicting_grant }
    :busy => if @locks.is_blocked(client, wanted) { none } else { :false_refusal }
    :timeout | :deadlock | :free | :held(_) => :bad_reply
  }
}

// What's wrong with the end of a wait, whatever the other clients go on to say.
fn fault_in_ending(call: Call, reply: Reply, now: MonotonicTime) -> Fault? {
  match reply {
    :ok => none
    :timeout => if call.is_running_out(now) { none } else { :early_timeout }
    :deadlock => if call.was_deadlocked { none } else { :false_deadlock }
    :busy | :free | :held(_) => :bad_reply
  }
}

fn Referee.judge_waiters(edit self, now: MonotonicTime) {
  proved require not @is_racing() and every call in @calls { call.may_wait() }
  claim if fails Violation(violation) { (old self).is_busy(violation.client) }
  claim if (old @calls).all(call => call.reply is none) { succeeds }
  claim if (old @calls).all(call => call.reply != :ok) { @locks == old @locks }
  claim every client: Client { @is_owed_by(client) == (old self).is_owed_by(client) }
  claim if succeeds { @calls.all(call => call.reply is none) or @expects_reply() }
  claim every call in old @calls {
    if call.reply == :ok { @is_busy(call.client) or has_lock(@locks, call) }
  }

  claim if fails Violation(violation) and violation.fault is :conflicting_grant {
    @is_stuck()
      and (any call in @calls { call.client == violation.client and call.reply == :ok })
      and any call in old @calls { call.reply == :ok }
  }

  claim every owner in 0..@ids.size {
    every byte: Int {
      every mode: Mode {
        @locks.held[owner].holds(byte, mode) == (old @locks).held[owner].holds(byte, mode)
          or any call in old @calls { call.reply == :ok and call.is_for(owner, byte) }
      }
    }
  }

  claim if fails Violation(violation) { violation.fault is :conflicting_grant | :missed_wakeup }
  claim if fails Violation(violation) and violation.fault is :missed_wakeup {
    any call in @calls {
      call.client == violation.client and call.reply == :timeout and @is_free_for(call)
    }
  }

  @apply_grants()
  for edit call in @calls {
    is_blocked = @locks.is_blocked(call.client, call.wanted())
    call.free_since = if is_blocked { none } else { call.free_since else now }
  }

  // A waiter that's free may have its lock already, and that could explain the others' replies.
  if @calls.any(call => call.reply is none and call.free_since is not none) { return }

  for call in @calls {
    if call.reply == :ok { fail call.violation(:conflicting_grant) }
    if call.reply == :timeout and call.missed_its_wakeup() { fail call.violation(:missed_wakeup) }
  }

  @waits.timed_out += @calls.count(call => call.reply == :timeout)
  @waits.deadlocked += @calls.count(call => call.reply == :deadlock)
  @calls.retain(call => call.reply is none)
}

// One grant can make way for another, if it turns an exclusive lock into a shared one. The order
// needs no search: every winner still has its lock, so no right grant can block another.
fn Referee.apply_grants(edit self) {
  proved require not @is_racing()
  claim every call in @calls { (old @calls).has(call) }
  claim every call in old @calls {
    @calls.has(call) or (call.reply == :ok and has_lock(@locks, call))
  }

  claim every call in @calls {
    if call.reply == :ok {
      call.request.wanted() is some(wanted) and @locks.is_blocked(call.client, wanted)
    }
  }

  claim if (old @calls).all(call => call.reply != :ok) { @locks == old @locks }

  claim every owner in 0..@ids.size {
    every byte: Int {
      every mode: Mode {
        @locks.held[owner].holds(byte, mode) == (old @locks).held[owner].holds(byte, mode)
          or any call in old @calls { call.reply == :ok and call.is_for(owner, byte) }
      }
    }
  }

  while @calls.find_where(
    call => call.reply == :ok and not @locks.is_blocked(call.client, call.wanted())
  ) is some(at) {
    winner = @calls.remove(at)
    if not @locks.try_lock(winner.client, winner.wanted()) {
      panic("it was found not to be blocked")
    }

    if winner.was_blocked { @waits.granted += 1 }
  }
}

// The rest of this file defines the terms that the claims use.

// Whether the client has been sent a step, and hasn't replied to it.
spec fn Referee.is_owed_by(self, client: Client) -> Bool {
  any call in @calls { call.client == client and call.reply is none }
}

// Whether a reply that's owed has to have come by this time.
pub spec fn Referee.is_due_by(self, time: MonotonicTime) -> Bool {
  any call in @calls {
    call.reply is none and call.delivered_at + call.wait() + @timeout <= time
  }
}

// Whether one had to come before it.
pub spec fn Referee.is_overdue_at(self, time: MonotonicTime) -> Bool {
  any call in @calls {
    call.reply is none and call.delivered_at + call.wait() + @timeout < time
  }
}

// Whether this is the request that the client owes a reply to.
spec fn Referee.is_asked(self, client: Client, request: Request) -> Bool {
  any call in @calls {
    call.client == client and call.reply is none and call.request == request
  }
}

// Whether the model agrees with this reply to a request that doesn't wait.
spec fn Referee.agrees(self, client: Client, request: Request, reply: Reply) -> Bool {
  match request {
    :query(wanted) => match reply {
      :held(id) => any named in 0..@ids.size {
        @ids[named] == id and @locks.is_blocker(named, client, wanted)
      }
      else => reply is :free and not @locks.is_blocked(client, wanted)
    }
    :lock(wanted, _) => @agrees_on_lock(client, wanted, reply)
    :upgrade(range, _) => @agrees_on_lock(client, Lock { mode: :exclusive, range }, reply)
    :unlock(_) => reply is :ok
  }
}

spec fn Referee.agrees_on_lock(self, client: Client, wanted: Lock, reply: Reply) -> Bool {
  if @locks.is_blocked(client, wanted) { reply is :busy } else { reply is :ok }
}

// Whether `after` is `before` with the effect of this request, which it only has if it got `ok`.
spec fn follows(
  after: Locks,
  before: Locks,
  client: Client,
  request: Request,
  reply: Reply,
) -> Bool {
  match request {
    :lock(wanted, _) if reply is :ok =>
      after.is_after_setting(before, client, wanted.range, wanted.mode)
    :upgrade(range, _) if reply is :ok => after.is_after_setting(before, client, range, :exclusive)
    :unlock(range) if reply is :ok => after.is_after_setting(before, client, range, none)
    else => after == before
  }
}

// The calls, once the client has given this reply.
spec fn with_reply(calls: [Call], client: Client, reply: Reply?) -> [Call] {
  calls.map(call => if call.client == client { Call { ..call, reply } } else { call })
}

spec fn moves_in(calls: [Call]) -> [Move] { calls.filter_map(call => call.move()) }

// Whether another client is in the call's way, once the moves have been made.
spec fn is_blocked_after(before: Locks, moves: [Move], call: Call) -> Bool {
  call.request.wanted() is some(wanted) and any named in 0..before.held.size {
    named != call.client and orders.conflicts_after(before, moves, named, wanted)
  }
}

// Whether the call's client holds all that it asked for.
spec fn has_lock(locks: Locks, call: Call) -> Bool {
  call.request.wanted() is some(wanted)
    and call.client < locks.held.size
    and every byte in wanted.range.start..wanted.range.end {
      locks.held[call.client].holds(byte, wanted.mode)
    }
}

// Whether the call is this client's, and names this byte.
spec fn Call.is_for(self, client: Client, byte: Int) -> Bool {
  @client == client and @request.range().has(byte)
}

// Whether a reply is owed to a request that isn't waiting for a lock.
spec fn Referee.expects_reply(self) -> Bool {
  any call in @calls {
    call.reply is none
      and not (call.may_wait()
        and call.request.wanted() is some(wanted)
        and @locks.is_blocked(call.client, wanted))
  }
}

// Whether the model would give the call its lock.
spec fn Referee.is_free_for(self, call: Call) -> Bool {
  call.request.wanted() is some(wanted) and not @locks.is_blocked(call.client, wanted)
}

// Whether each request that has got `ok`, or still could, is blocked in the model.
spec fn Referee.is_stuck(self) -> Bool {
  every call in @calls {
    if call.reply is none | some(:ok) {
      call.request.wanted() is some(wanted) and @locks.is_blocked(call.client, wanted)
    }
  }
}

pub spec fn Referee.upgrades_unshared_byte(self, step: Step) -> Bool {
  step.request is :upgrade(range, _) and any byte in range.start..range.end {
    not (step.client < @locks.held.size and @locks.held[step.client].holds(byte, :shared))
  }
}

proof fn only_grants_change(after: Locks, before: Locks, calls: [Call]) {
  require orders.is_after(after, before, moves_in(calls))
  require every move in moves_in(calls) { move.client < before.held.size }
  claim every call in calls {
    if call.may_wait() and call.reply == :ok { has_lock(after, call) }
  }

  claim every owner in 0..after.held.size {
    every byte: Int {
      every mode: Mode {
        after.held[owner].holds(byte, mode) == before.held[owner].holds(byte, mode)
          or any call in calls { call.reply == :ok and call.is_for(owner, byte) }
      }
    }
  }

  prove every call in calls {
    if call.may_wait() and call.reply == :ok { has_lock(after, call) }
  } by {
    if call.move() is some(move) and call.request.wanted() is some(wanted) {
      prove every byte in wanted.range.start..wanted.range.end {
        after.held[call.client].holds(byte, wanted.mode)
      } by {
        prove move.sets(call.client, byte)
      }
    }
  }
}
