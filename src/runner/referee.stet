// Judges each reply against the model. It does no input or output.
import ../model/holdings { Lock }
import ../model/locks { Client, Locks }
import ../script/steps { Request, Step }
import ./replies { ProcessId, Reply }
import ./violations { Fault, Violation }

// A request that has been sent, and hasn't been judged.
data Call { step: Size, client: Client, request: Request }

fn Call.violation(self, fault: Fault) -> Violation {
  Violation { fault, client: @client, step: @step }
}

pub type Referee { pub readonly locks: Locks, ids: List<ProcessId>, calls: List<Call> = [] }

// `ids` has one id for each client.
pub fn Referee.new(take ids: List<ProcessId>) -> Referee {
  Referee { locks: Locks.new(ids.size), ids }
}

// Whether the model is up to date, so that another step can be sent.
pub fn Referee.is_settled(self) -> Bool { @calls.is_empty() }

// An upgrade means nothing unless the client shares the range. It may not, if it lost a race or if
// shrinking has removed its lock.
pub fn Referee.should_skip(self, step: Step) -> Bool {
  step.request is :upgrade(range, _) and not @locks.held[step.client].shares_all_of(range)
}

pub fn Referee.note_sent(edit self, position: Size, step: Step) {
  require @is_settled()

  @calls.push(Call { step: position, client: step.client, request: step.request })
}

// Fails with a Violation if the reply is wrong. `reply` is none for a line that couldn't be read.
pub fn Referee.note_reply(edit self, client: Client, reply: Reply?) {
  at = @calls.find_where(call => call.client == client)
    else fail Violation { fault: :unasked_reply, client, step: none }
  call = @calls.remove(at)
  @judge_at_once(call, reply else fail call.violation(:bad_reply))
}

fn Referee.judge_at_once(edit self, call: Call, reply: Reply) {
  fault = match call.request {
    :query(wanted) => @fault_in_query(call.client, wanted, reply)
    :unlock(range) => {
      @locks.unlock(call.client, range)
      if reply is :ok { none } else { Fault.bad_reply }
    }
    :lock(_, _) | :upgrade(_, _) => @judge_attempt(call.client, call.wanted(), reply)
  }

  if fault is some(found) { fail call.violation(found) }
}

fn Call.wanted(self) -> Lock {
  @request.wanted() else panic("only a lock or an upgrade wants a lock")
}

fn Referee.fault_in_query(self, asker: Client, wanted: Lock, reply: Reply) -> Fault? {
  match reply {
    :held(id) => if @names_blocker(id, asker, wanted) { none } else { :wrong_blocker }
    :free => if @locks.is_blocked(asker, wanted) { :missed_blocker } else { none }
    :ok | :busy | :timeout | :deadlock => :bad_reply
  }
}

// Any one blocker will do.
fn Referee.names_blocker(self, id: ProcessId, asker: Client, wanted: Lock) -> Bool {
  for named, its_id in @ids {
    if its_id == id and @locks.is_blocker(named, asker, wanted) { return true }
  }

  false
}

fn Referee.judge_attempt(edit self, client: Client, wanted: Lock, reply: Reply) -> Fault? {
  match reply {
    :ok => if @locks.try_lock(client, wanted) { none } else { :conflicting_grant }
    :busy => if @locks.is_blocked(client, wanted) { none } else { :false_refusal }
    :timeout | :deadlock | :free | :held(_) => :bad_reply
  }
}
