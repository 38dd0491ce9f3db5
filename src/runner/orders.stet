// Looks for an order of a race's moves that explains their replies.
//
// One unlock can free any number of waiters, so trying every order would take too long. But each
// client makes just one move, so what it takes stays taken, and what it frees stays free. That lets
// the next move be picked without ever going back.
part proofs/orders

import ../model/holdings { Holdings, Lock, Mode }
import ../model/locks { Client, Locks }
import ../script/steps { Request }
import ./replies { ProcessId, Reply }

// A request that was answered in a race: a racing step, or a waiter that was granted its lock.
pub data Move { client: Client, request: Request, reply: Reply } where is_answer(request, reply)

// Whether some model would make this the right reply to a request that's carried out at once.
pub fn is_answer(request: Request, reply: Reply) -> Bool {
  match request {
    :lock(_, _) | :upgrade(_, _) => reply is :ok | :busy
    :unlock(_) => reply is :ok
    :query(_) => reply is :free | :held(_)
  }
}

// Returns the model after the moves, or none if no order of them explains their replies.
pub fn model_after(before: Locks, ids: [ProcessId], moves: [Move]) -> Locks? {
  proved require ids.size == before.held.size and has_one_each(moves)
  require moves.all(move => move.client < ids.size)
  claim (result is not none) == can_explain(moves, before, ids)
  claim if result is some(after) { is_after(after, before, moves) }
  claim if result is some(after) and moves.all(move => move.reply is not :ok) { after == before }

  // A move that changes nothing can go first, if it's right there.
  var left = moves.filter(move => move.reply is :ok or not move.fits(before, ids))
  var model = copy before
  spec var done = moves.filter(move => not (move.reply is :ok or not move.fits(before, ids)))
  proof starts_well(done, left, moves, before, ids)
  while left.find_where(
    move => move.fits(model, ids) and not left.any(other => move.shuts_out(other))
  ) is some(at) {
    invariant is_after(model, before, done) and is_on_course(done, left, moves, before, ids)
    invariant model == before or moves.any(move => move.reply is :ok)

    spec earlier = model
    proof stays_on_course(at, model, done, left, moves, before, ids)
    move = left.remove(at)
    move.make(edit model)
    proof follows_move(model, earlier, move, before, done)
    spec done = done + [move]
  }

  proof ends_well(model, done, left, moves, before, ids)
  if left.is_empty() { model } else { none }
}

// What each client holds after the moves, which is the same in any order. Until every move is
// known, some of that may conflict.
pub fn holdings_after(before: Locks, moves: [Move]) -> List<Holdings> {
  proved require has_one_each(moves)
  claim are_after(result, before, moves)

  var held = copy before.held
  for at, move in moves {
    invariant are_after(held, before, moves[..at])

    if move.reply is :ok {
      held[move.client].set(move.request.range(), move.request.wanted()?.mode)
    }
  }

  held
}

// Any one blocker will do.
pub fn names_blocker(
  model: Locks,
  ids: [ProcessId],
  id: ProcessId,
  asker: Client,
  wanted: Lock,
) -> Bool {
  proved require ids.size == model.held.size
  claim result
    == any named in 0..ids.size { ids[named] == id and model.is_blocker(named, asker, wanted) }

  for named, its_id in ids {
    if its_id == id and model.is_blocker(named, asker, wanted) { return true }
  }

  false
}

// Whether the reply is right if this move is the next.
fn Move.fits(self, model: Locks, ids: [ProcessId]) -> Bool {
  proved require ids.size == model.held.size

  wanted = @request.subject() else return true
  match @reply {
    :ok | :free => not model.is_blocked(@client, wanted)
    :held(id) => names_blocker(model, ids, id, @client, wanted)
    :busy => model.is_blocked(@client, wanted)
    :timeout | :deadlock => false
  }
}

// Whether this move takes a lock that the other one found free, and so has to come after it.
fn Move.shuts_out(self, other: Move) -> Bool {
  @client != other.client
    and @reply is :ok
    and other.reply is :ok | :free
    and @request.wanted() is some(taken)
    and other.request.subject() is some(wanted)
    and taken.conflicts_with(wanted)
}

fn Move.make(self, edit model: Locks) {
  claim is_after(model, old model, [self]) and (@reply is :ok or model == old model)

  if @reply is not :ok { return }
  match @request.wanted() {
    some(wanted) => if not model.try_lock(@client, wanted) { panic("it was found to fit") }
    none => model.unlock(@client, @request.range())
  }
}

// The rest of this file defines the terms that the claims use.

// Whether the moves have some order in which each reply is right, after the moves before it.
pub spec fn can_explain(moves: [Move], before: Locks, ids: [ProcessId]) -> Bool {
  any order: List<Move> { is_order_of(order, moves) and explains(order, before, ids) }
}

spec fn is_order_of(order: [Move], moves: [Move]) -> Bool {
  has_one_each(order)
    and (every move in order { moves.has(move) })
    and every move in moves { order.has(move) }
}

// Whether no client has two of the moves.
pub spec fn has_one_each(moves: [Move]) -> Bool {
  every later in 0..moves.size {
    every earlier in 0..later { moves[earlier].client != moves[later].client }
  }
}

spec fn explains(order: [Move], before: Locks, ids: [ProcessId]) -> Bool {
  every at in 0..order.size { is_right(order[at], order[..at], before, ids) }
}

// Whether the move's reply is right, once those that are `done` have been made.
spec fn is_right(move: Move, done: [Move], before: Locks, ids: [ProcessId]) -> Bool {
  match move.reply {
    :held(id) => any named in 0..ids.size {
      ids[named] == id and is_in_way(named, move, done, before)
    }
    :busy => any named in 0..ids.size { is_in_way(named, move, done, before) }
    else => every named in 0..ids.size { not is_in_way(named, move, done, before) }
  }
}

spec fn is_in_way(named: Int, move: Move, done: [Move], before: Locks) -> Bool {
  named != move.client
    and move.request.subject() is some(wanted)
    and conflicts_after(before, done, named, wanted)
}

pub spec fn conflicts_after(before: Locks, done: [Move], owner: Int, wanted: Lock) -> Bool {
  any byte in wanted.range.start..wanted.range.end {
    holds_after(before, done, owner, byte, :exclusive)
      or (wanted.mode is :exclusive and holds_after(before, done, owner, byte, :shared))
  }
}

// Whether `held` is what was held before, with just those bytes changed that a move has set.
pub spec fn are_after(held: [Holdings], before: Locks, done: [Move]) -> Bool {
  held.size == before.held.size and every owner in 0..held.size {
    every byte: Int {
      every mode: Mode {
        held[owner].holds(byte, mode) == holds_after(before, done, owner, byte, mode)
      }
    }
  }
}

pub spec fn is_after(after: Locks, before: Locks, done: [Move]) -> Bool {
  are_after(after.held, before, done)
}

pub spec fn holds_after(before: Locks, done: [Move], owner: Int, byte: Int, mode: Mode) -> Bool {
  if any move in done { move.sets(owner, byte) } {
    any move in done {
      move.sets(owner, byte) and move.request.wanted()?.mode == mode
    }
  } else {
    0 <= owner < before.held.size and before.held[owner].holds(byte, mode)
  }
}

pub spec fn Move.sets(self, owner: Int, byte: Int) -> Bool {
  @client == owner and @reply is :ok and @request.range().has(byte)
}
