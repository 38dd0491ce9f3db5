import random
import ../model/holdings { Mode, Range }

const ids: List<ProcessId> = List.filled_by(300, client => 100 + client)

// Reads a line such as "0: unlock 0 1 > ok".
fn move_in(line: Str) -> Move {
  (written, some(said)) = line.cut('>') else panic("the test has a mistake")
  step = steps.parse_step(written) else panic("the test has a mistake")
  reply = replies.parse_reply(said) else panic("the test has a mistake")
  Move { client: step.client, request: step.request, reply }
}

fn is_explained(setup: [Str], race: [Str]) -> Bool {
  var before = Locks.new(ids.size)
  for line in setup { move_in("{line} > ok").make(edit before) }
  moves = race.map(line => move_in(line))
  forwards = model_after(before, ids, moves)
  expect forwards == model_after(before, ids, moves.reversed())
  forwards is not none
}

test "either of two clients may win a free lock, but not both, and not neither" {
  (first, second) = (each("ok", "busy"), each("ok", "busy"))
  expect is_explained([], ["0: lock exclusive 0 1 > {first}", "1: lock shared 0 2 > {second}"])
    == (first != second)
}

test "a query may see a lock before it's freed, or after it's taken, or neither" {
  reply = each("free", "held 100", "held 101", "held 102", "held 103", "held 7")
  race: [Str] = [
    "0: unlock 0 1 > ok",
    "1: lock exclusive 0 1 > ok",
    "2: query shared 0 1 > {reply}",
  ]
  expect is_explained(["0: lock exclusive 0 1"], race)
    == (reply is "free" | "held 100" | "held 101")
}

test "two downgrades can't each make way for the other" {
  expect not is_explained(
    ["0: lock exclusive 0 1", "1: lock exclusive 1 1"],
    ["0: lock shared 0 2 > ok", "1: lock shared 0 3 > ok"],
  )
}

test "hundreds of waiters that one unlock frees don't slow the verdict" {
  grants = List.filled_by(290, at => "{at + 2}: lock shared 0 1 wait 9 > ok")
  reply = each("free", "held 100", "held 250", "held 399")
  race = grants + ["0: unlock 0 1 > ok", "1: query exclusive 0 1 > {reply}"]
  expect is_explained(["0: lock exclusive 0 1"], race.map(line => line[..]))
    == (reply != "held 399")
}

// The rest compares the search with one that tries every order, on a mode for each byte.
const byte_count = 3

type Bytes = List<[Mode?; byte_count]>

fn blockers_in(bytes: Bytes, asker: Client, wanted: Lock) -> List<Client> {
  var found = List<Client>()
  for client, modes in bytes {
    conflicts = modes[wanted.range.start..wanted.range.end].any(
      mode => mode == :exclusive or (mode == :shared and wanted.mode == :exclusive)
    )
    if conflicts and client != asker { found.push(client) }
  }

  found
}

// Carries the request out, and returns each reply that would be right.
fn carry_out(edit bytes: Bytes, client: Client, request: Request) -> List<Reply> {
  if request is :query(wanted) {
    blockers = blockers_in(bytes, client, wanted)
    return if blockers.is_empty() { [:free] } else { blockers.map(at => Reply.held(ids[at])) }
  }

  if request.wanted() is some(wanted) and not blockers_in(bytes, client, wanted).is_empty() {
    return [:busy]
  }

  for byte in request.range().start..request.range().end {
    bytes[client][byte] = request.wanted()?.mode
  }

  [:ok]
}

fn try_every_order(bytes: Bytes, moves: [Move]) -> Bytes? {
  if moves.is_empty() { return bytes }
  for at, move in moves {
    var next = copy bytes
    if carry_out(edit next, move.client, move.request).has(move.reply)
        and try_every_order(next, moves[..at] + moves[at + 1..]) is some(after) {
      return after
    }
  }

  none
}

fn bytes_in(held: [Holdings]) -> Bytes {
  held.map(holdings => {
    var modes: [Mode?; byte_count] = [none; byte_count]
    for lock in holdings.locks {
      for byte in lock.range.start..lock.range.end { modes[byte] = lock.mode }
    }

    modes
  })
}

fn draw_lock(edit rng: random.Rng) -> Lock {
  start = rng.below(byte_count)
  range = Range { start, end: start + 1 + rng.below(byte_count - start) }
  Lock { mode: if rng.below(5) < 3 { :shared } else { :exclusive }, range }
}

fn draw_request(edit rng: random.Rng) -> Request {
  lock = draw_lock(edit rng)
  match rng.below(8) {
    0..=2 => :lock(lock, none)
    3 => :upgrade(lock.range, none)
    4..=5 => :unlock(lock.range)
    else => :query(lock)
  }
}

// The requests are carried out one at a time, but some see the locks from before the race, and some
// change their reply. So plenty of races can be explained, and plenty only nearly can.
fn draw_moves(edit rng: random.Rng, before: Bytes) -> List<Move> {
  var bytes = copy before, moves = List<Move>()
  for client in 0..1 + rng.below(before.size) {
    request = draw_request(edit rng)
    if rng.below(4) == 0 { bytes = before }
    var choices = carry_out(edit bytes, client, request)
    if rng.below(6) == 0 {
      any_reply: List<Reply> = [:ok, :busy, :free, :held(ids[rng.below(before.size + 1)])]
      choices = any_reply.filter(reply => is_answer(request, reply))
    }

    moves.push(Move { client, request, reply: choices[rng.below(choices.size)] })
  }

  rng.shuffle(edit moves)
  moves
}

test "a race is explained exactly when trying every order explains it" (seed: u64) {
  var rng = random.new(seed), explained = 0
  for _ in 0..200 {
    var before = Locks.new(6)
    for _ in 0..rng.below(6) { _ = before.try_lock(rng.below(6), draw_lock(edit rng)) }
    moves = draw_moves(edit rng, bytes_in(before.held))
    after = model_after(before, ids[..6], moves)
    expect after.map(model => bytes_in(model.held)) == try_every_order(bytes_in(before.held), moves)
    if after is some(model) {
      expect model.held == holdings_after(before, moves)
      explained += 1
    }
  }

  expect 50 < explained < 195
}
