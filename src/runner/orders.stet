// Looks for an order of a race's moves that explains their replies.
//
// One unlock can free any number of waiters, so trying every order would take too long. But each
// client makes just one move, so what it takes stays taken, and what it frees stays free. That lets
// the next move be picked without ever going back.
import ../model/holdings { Holdings, Lock }
import ../model/locks { Client, Locks }
import ../script/steps { Request }
import ./replies { ProcessId, Reply }

// A request that was answered in a race: a racing step, or a waiter that was granted its lock.
pub data Move { client: Client, request: Request, reply: Reply } where is_answer(request, reply)

// Whether some model would make this the right reply to a request that's carried out at once.
pub fn is_answer(request: Request, reply: Reply) -> Bool {
  match request {
    :lock(_, _) | :upgrade(_, _) => reply is :ok | :busy
    :unlock(_) => reply is :ok
    :query(_) => reply is :free | :held(_)
  }
}

// Returns the model after the moves, or none if no order of them explains their replies.
pub fn model_after(before: Locks, ids: [ProcessId], moves: [Move]) -> Locks? {
  // A move that changes nothing can go first, if it's right there.
  var left = moves.filter(move => move.reply is :ok or not move.fits(before, ids))
  var model = copy before
  while left.find_where(
    move => move.fits(model, ids) and not left.any(other => move.shuts_out(other))
  ) is some(at) {
    left.remove(at).make(edit model)
  }

  if left.is_empty() { model } else { none }
}

// What each client holds after the moves, which is the same in any order. Until every move is
// known, some of that may conflict.
pub fn holdings_after(before: Locks, moves: [Move]) -> List<Holdings> {
  var held = copy before.held
  for move in moves {
    if move.reply is :ok {
      held[move.client].set(move.request.range(), move.request.wanted()?.mode)
    }
  }

  held
}

// Any one blocker will do.
pub fn names_blocker(
  model: Locks,
  ids: [ProcessId],
  id: ProcessId,
  asker: Client,
  wanted: Lock,
) -> Bool {
  for named, its_id in ids {
    if its_id == id and model.is_blocker(named, asker, wanted) { return true }
  }

  false
}

// Whether the reply is right if this move is the next.
fn Move.fits(self, model: Locks, ids: [ProcessId]) -> Bool {
  wanted = @request.subject() else return true
  match @reply {
    :ok | :free => not model.is_blocked(@client, wanted)
    :held(id) => names_blocker(model, ids, id, @client, wanted)
    :busy => model.is_blocked(@client, wanted)
    :timeout | :deadlock => false
  }
}

// Whether this move takes a lock that the other one found free, and so has to come after it.
fn Move.shuts_out(self, other: Move) -> Bool {
  @client != other.client
    and @reply is :ok
    and other.reply is :ok | :free
    and @request.wanted() is some(taken)
    and other.request.subject() is some(wanted)
    and taken.conflicts_with(wanted)
}

fn Move.make(self, edit model: Locks) {
  if @reply is not :ok { return }
  match @request.wanted() {
    some(wanted) => if not model.try_lock(@client, wanted) { panic("it was found to fit") }
    none => model.unlock(@client, @request.range())
  }
}
