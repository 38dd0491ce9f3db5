// Why `model_after` finds an order whenever there is one, though it never goes back.
part of orders

// The moves that are `done` are in a right order, and nothing has been lost by putting them first.
spec fn is_on_course(
  done: [Move],
  left: [Move],
  moves: [Move],
  before: Locks,
  ids: [ProcessId],
) -> Bool {
  is_split(done, left, moves)
    and explains(done, before, ids)
    and (every made in done {
      every other in left { not made.shuts_out(other) }
    })
    and every other in left { other.reply is :ok or not is_right(other, [], before, ids) }
}

spec fn is_split(done: [Move], left: [Move], moves: [Move]) -> Bool {
  has_one_each(done)
    and has_one_each(left)
    and done.size + left.size == moves.size
    and (every made in done {
      every other in left { made.client != other.client }
    })
    and (every move in done { moves.has(move) })
    and (every move in left { moves.has(move) })
    and every move in moves { done.has(move) or left.has(move) }
}

proof fn fits_if_right(move: Move, model: Locks, done: [Move], before: Locks, ids: [ProcessId]) {
  require ids.size == before.held.size and is_after(model, before, done)
  claim move.fits(model, ids) == is_right(move, done, before, ids)

  if move.request.subject() is some(wanted) {
    prove every named in 0..ids.size {
      model.is_blocker(named, move.client, wanted) == is_in_way(named, move, done, before)
    }
  }
}

proof fn starts_well(done: [Move], left: [Move], moves: [Move], before: Locks, ids: [ProcessId]) {
  require ids.size == before.held.size and has_one_each(moves)
  require left == moves.filter(move => move.reply is :ok or not move.fits(before, ids))
  require done == moves.filter(move => not (move.reply is :ok or not move.fits(before, ids)))
  claim is_after(before, before, done) and is_on_course(done, left, moves, before, ids)

  prove is_split(done, left, moves)
  prove every move in done { move.reply is not :ok }
  prove every at in 0..done.size { is_right(done[at], done[..at], before, ids) } by {
    fits_if_right(done[at], before, done[..at], before, ids)
  }

  prove every other in left { other.reply is :ok or not is_right(other, [], before, ids) } by {
    fits_if_right(other, before, [], before, ids)
  }
}

proof fn stays_on_course(
  at: Size,
  model: Locks,
  done: [Move],
  left: [Move],
  moves: [Move],
  before: Locks,
  ids: [ProcessId],
) {
  require ids.size == before.held.size and at < left.size
  require is_after(model, before, done) and is_on_course(done, left, moves, before, ids)
  require left[at].fits(model, ids) and every other in left { not left[at].shuts_out(other) }
  claim is_on_course(done + [left[at]], left.without(at), moves, before, ids)
  claim every made in done { made.client != left[at].client }

  fits_if_right(left[at], model, done, before, ids)
}

proof fn follows_move(after: Locks, model: Locks, move: Move, before: Locks, done: [Move]) {
  require is_after(model, before, done) and is_after(after, model, [move])
  require every made in done { made.client != move.client }
  claim is_after(after, before, done + [move])
}

proof fn ends_well(
  model: Locks,
  done: [Move],
  left: [Move],
  moves: [Move],
  before: Locks,
  ids: [ProcessId],
) {
  require ids.size == before.held.size and moves.size <= 1 << 48
  require every move in moves { move.client < ids.size }
  require is_after(model, before, done) and is_on_course(done, left, moves, before, ids)
  require every move in left {
    not move.fits(model, ids) or any other in left { move.shuts_out(other) }
  }

  claim left.is_empty() == can_explain(moves, before, ids)
  claim if left.is_empty() { is_after(model, before, moves) }

  if left.is_empty() {
    prove is_order_of(done, moves) and explains(done, before, ids)
  } else {
    prove every order: List<Move> {
      not (is_order_of(order, moves) and explains(order, before, ids))
    } by {
      // Take the first move of that order that's still left. It could have been made next.
      if is_order_of(order, moves) and explains(order, before, ids) {
        prove order.has(left[0])
        if order.find_where(move => left.has(move)) is some(at) {
          prove every move in order[..at] { done.has(move) }
          is_still_right(order[at], order[..at], done, before, ids)
          fits_if_right(order[at], model, done, before, ids)
          prove every later in at + 1..order.size { not order[at].shuts_out(order[later]) } by {
            prove order[..later][at] == order[at]
            shuts_out_for_good(order[at], order[later], order[..later], before, ids)
          }
        }
      }
    }
  }
}

// A reply that's right after some of the moves that are done is right after all of them.
proof fn is_still_right(move: Move, part: [Move], done: [Move], before: Locks, ids: [ProcessId]) {
  require is_right(move, part, before, ids) and every made in part { done.has(made) }
  require every made in done { not made.shuts_out(move) }
  require move.reply is :ok or not is_right(move, [], before, ids)
  claim is_right(move, done, before, ids)
}

proof fn shuts_out_for_good(
  move: Move,
  other: Move,
  done: [Move],
  before: Locks,
  ids: [ProcessId],
) {
  require done.has(move) and move.client < ids.size
  claim if move.shuts_out(other) { not is_right(other, done, before, ids) }

  if move.shuts_out(other)
      and move.request.wanted() is some(taken)
      and other.request.subject() is some(wanted) {
    prove holds_after(
      before,
      done,
      move.client,
      max(taken.range.start, wanted.range.start),
      taken.mode,
    )
  }
}
