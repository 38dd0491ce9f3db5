import random

// Plays a conversation among four clients, whose ids are 100 to 103, and returns what the referee
// finds wrong with it. "0: unlock 0 1" sends a step, "0> ok" is a reply, and "+5" lets 5 ms pass.
// Steps that race are on one line, with " & " between them.
fn verdict(conversation: [Str]) -> Fault? {
  var referee = Referee.new([100, 101, 102, 103], 1s), now = Clock.monotonic()
  for position, line in conversation {
    if line.has(':') {
      sent = line.split('&').map(written => Sent {
        position,
        step: steps.parse_step(written.trim()) else panic("the test has a mistake"),
      })

      expect referee.is_settled()
      referee.note_sent(sent, is_race: sent.size > 1, now)
    } else if line.cut('>') is (client, some(said)) {
      referee.note_reply(Size(number(client)), replies.parse_reply(said), now) catch e {
        return e.fault
      }
    } else {
      now += Duration.from_ms(number(line))
    }
  }

  expect not referee.has_open_requests()
  none
}

fn number(digits: Str) -> Int { digits.to_int() else panic("the test has a mistake") }

// Clients 0 and 1 share bytes 2 and 3, and client 2 has the next two to itself.
fn after_setup(conversation: [Str]) -> Fault? {
  setup: [Str] = [
    "0: lock shared 0 4",
    "0> ok",
    "1: lock shared 2 2",
    "1> ok",
    "2: lock exclusive 4 2",
    "2> ok",
  ]
  verdict(setup + conversation)
}

test "any one blocker is a right answer, and nothing else is" {
  expect after_setup(["3: query exclusive 3 2", each("3> held 100", "3> held 101", "3> held 102")])
    is none
  expect after_setup(["3: query shared 3 2", "3> held 102"]) is none
  expect after_setup(["3: query shared 0 4", "3> free"]) is none
  expect after_setup(["2: query exclusive 4 9", "2> free"]) is none

  expect after_setup(["3: query shared 3 2", "3> held 100"]) == :wrong_blocker  // Both are shared.

  // They only touch.
  expect after_setup(["3: query exclusive 3 1", "3> held 102"]) == :wrong_blocker

  // That's the asker.
  expect after_setup(["0: query exclusive 3 1", "0> held 100"]) == :wrong_blocker

  // That's a stranger.
  expect after_setup(["3: query exclusive 3 1", "3> held 0"]) == :wrong_blocker
  expect after_setup(["3: query exclusive 3 1", "3> free"]) == :missed_blocker
}

test "a lock or an upgrade is granted exactly when nobody is in the way" {
  expect after_setup(["3: lock shared 0 4", "3> ok"]) is none
  expect after_setup(["3: lock shared 0 4", "3> busy"]) == :false_refusal
  expect after_setup(["3: lock shared 0 5", "3> busy"]) is none
  expect after_setup(["3: lock shared 0 5", "3> ok"]) == :conflicting_grant
  expect after_setup(["0: upgrade 0 2", "0> ok", "3: query shared 1 1", "3> held 100"]) is none
  expect after_setup(["0: upgrade 0 3", "0> ok"]) == :conflicting_grant
  expect after_setup(["0: upgrade 0 3", "0> busy", "3: query exclusive 0 1", "3> free"])
    == :missed_blocker
  expect after_setup(["2: unlock 4 1", "2> ok", "3: lock shared 0 5", "3> ok"]) is none
}

test "a reply has to fit its request" {
  expect verdict(["0: unlock 0 1", "0> busy"]) == :bad_reply
  expect verdict(["0: query shared 0 1", "0> ok"]) == :bad_reply
  expect verdict(["0: lock shared 0 1", each("0> free", "0> timeout", "0> deadlock", "0> eh?")])
    == :bad_reply
  expect verdict(["0: unlock 0 1", "1> ok"]) == :unasked_reply
  expect verdict(["0: unlock 0 1", "0> ok", "0> ok"]) == :unasked_reply
}

// Client 0 holds four bytes, and clients 1 and 2 wait for them, in that mode, for 100 ms.
fn with_waiters(mode: Str, conversation: [Str]) -> Fault? {
  (first, second) = ("1: lock {mode} 0 4 wait 100", "2: lock {mode} 0 4 wait 100")
  setup: [Str] = ["0: lock exclusive 0 4", "0> ok", first, second]
  verdict(setup + conversation)
}

test "a grant may arrive before the reply to the unlock that allowed it" {
  expect with_waiters("shared", ["0: unlock 0 4", "0> ok", "1> ok", "2> ok"]) is none
  expect with_waiters("shared", ["0: unlock 0 4", "2> ok", "1> ok", "0> ok"]) is none
}

test "either waiter may win, but not both" {
  expect with_waiters("exclusive", ["0: unlock 0 4", "0> ok", "1> ok", "+100", "2> timeout"])
    is none
  expect with_waiters("exclusive", ["0: unlock 0 4", "0> ok", "2> ok", "+100", "1> timeout"])
    is none
  expect with_waiters("exclusive", ["0: unlock 0 4", "0> ok", "1> ok", "2> ok"])
    == :conflicting_grant
}

test "a waiter isn't granted a lock that's still held" {
  expect with_waiters("shared", ["1> ok"]) == :conflicting_grant
  expect with_waiters("shared", ["0: unlock 0 3", "1> ok", "0> ok"]) == :conflicting_grant
}

test "a loser's timeout may arrive before the winner's grant" {
  expect with_waiters("exclusive", ["0: unlock 0 4", "0> ok", "+100", "1> timeout", "2> ok"])
    is none
}

test "a grant that downgrades a lock may arrive after one that it allowed" {
  conversation: [Str] = [
    "0: lock exclusive 0 1",
    "0> ok",
    "1: lock exclusive 1 1",
    "1> ok",
    "1: lock shared 0 2 wait 100",
    "2: lock shared 1 1 wait 100",
    "0: unlock 0 1",
    "0> ok",
    "2> ok",
    "1> ok",
  ]
  expect verdict(conversation) is none
}

test "a timeout is wrong if the lock was free for half of the wait" {
  expect with_waiters("shared", ["+50", "0: unlock 0 4", "0> ok", "1> ok", "+50", "2> timeout"])
    == :missed_wakeup
  expect with_waiters("shared", ["+51", "0: unlock 0 4", "0> ok", "1> ok", "+49", "2> timeout"])
    is none
  expect verdict(["0: lock shared 0 1 wait 100", "+100", "0> timeout"]) == :missed_wakeup
}

test "a wait has to last its time, and can't be refused" {
  expect with_waiters("shared", ["+98", "1> timeout"]) == :early_timeout
  expect with_waiters("shared", ["+99", "1> timeout", "2> timeout"]) is none
  expect with_waiters("shared", ["1> busy"]) == :bad_reply
  expect with_waiters("shared", ["0: unlock 0 4", "1> ok", "1> ok"]) == :unasked_reply
}

// Clients 0, 1 and 2 each hold the byte of their own number, and 0 and 1 wait for the next one.
fn in_a_chain(conversation: [Str]) -> Fault? {
  setup: [Str] = [
    "0: lock exclusive 0 1",
    "0> ok",
    "1: lock exclusive 1 1",
    "1> ok",
    "2: lock exclusive 2 1",
    "2> ok",
    "0: lock shared 1 1 wait 100",
    "1: lock shared 2 1 wait 100",
  ]
  verdict(setup + conversation)
}

test "any waiter in a cycle may be told of the deadlock, and none has to be" {
  closing = "2: lock shared 0 1 wait 100"
  expect in_a_chain([closing, "2> deadlock", "+100", "0> timeout", "1> timeout"]) is none
  expect in_a_chain([closing, "0> deadlock", "+100", "1> timeout", "2> timeout"]) is none
  expect in_a_chain([closing, "+100", "0> timeout", "1> timeout", "2> timeout"]) is none
  expect in_a_chain([closing, "+100", "0> timeout", "1> timeout", "2> deadlock"]) is none
}

test "a waiter outside a cycle isn't deadlocked" {
  expect in_a_chain([each("0> deadlock", "1> deadlock")]) == :false_deadlock
  expect in_a_chain(["3: lock shared 0 1 wait 100", "0> deadlock"]) == :false_deadlock
  expect in_a_chain(["3: lock shared 0 1 wait 100", "2: lock shared 0 1 wait 100", "3> deadlock"])
    == :false_deadlock
  expect in_a_chain(["+100", "0> timeout", "2: lock shared 0 1 wait 100", "2> deadlock"])
    == :false_deadlock
}

test "two readers that both upgrade are deadlocked" {
  expect after_setup([
    "0: upgrade 2 2 wait 9",
    "1: upgrade 2 2 wait 9",
    "1> deadlock",
    "1: unlock 2 2",
    "1> ok",
    "0> ok",
  ]) is none
}

type Byte = Int where 0 <= it < 4

// Each client holds the byte of its own number, and may wait for the bytes between two others.
test "a deadlock is accepted exactly from a client that waits for itself, through others" (
  wishes: [(Byte, Byte); 4],
  order: u64,
) {
  var conversation = List<Text>(), awaits = List<List<Int>>()
  for client, (a, b) in wishes {
    conversation.append(["{client}: lock exclusive {client} 1", "{client}> ok"])
    awaits.push([0, 1, 2, 3].filter(other => other != client and min(a, b) <= other <= max(a, b)))
  }

  var waiters = [0, 1, 2, 3].filter(client => not awaits[client].is_empty())
  var rng = random.new(order)
  rng.shuffle(edit waiters)
  for client in waiters {
    (a, b) = wishes[client]
    conversation.push("{client}: lock exclusive {min(a, b)} {(a - b).abs() + 1} wait 100")
  }

  for victim in waiters {
    var reached = copy awaits[victim]
    for _ in 0..3 {
      reached = reached + reached.flat_map(client => copy awaits[client])
    }

    ending = waiters.filter(client => client != victim).map(client => "{client}> timeout")
    lines = conversation + ["{victim}> deadlock", "+100"] + ending
    expect verdict(lines.map(line => line[..]))
      == if reached.has(victim) { none } else { :false_deadlock }
  }
}

test "either racer may win, whichever replies first, but not both" {
  race = "0: lock exclusive 0 1 & 1: lock exclusive 0 2"
  (first, second) = each(("0", "1"), ("1", "0"))
  expect verdict([
    race,
    "{first}> ok",
    "{second}> busy",
    "2: query shared 0 1",
    "2> held 10{first}",
  ]) is none
  expect verdict([
    race,
    "{first}> busy",
    "{second}> ok",
    "2: query shared 0 1",
    "2> held 10{first}",
  ]) == :wrong_blocker
  expect verdict([race, "{first}> ok", "{second}> ok"]) == :no_order
  expect verdict([race, "{first}> busy", "{second}> busy"]) == :no_order
}

test "a racing step's reply has to fit its request, and come once" {
  race = "0: unlock 0 1 & 1: query shared 0 1 & 2: lock shared 0 1 & 3: lock shared 0 1 wait 9"
  expect verdict([race, each("0> busy", "1> ok", "2> timeout", "2> free", "3> busy", "3> eh?")])
    == :bad_reply
  expect verdict([race, "0> ok", "0> ok"]) == :unasked_reply
}

test "a race isn't judged while a waiter's grant could still explain it" {
  race = "0: unlock 0 4 & 3: query exclusive 0 1"
  expect with_waiters("shared", [race, "3> held 102", "0> ok", "1> ok", "2> ok"]) is none
  expect with_waiters("exclusive", [race, "3> held 102", "0> ok", "1> ok"]) == :no_order
}

test "a waiter may lose its lock to a racing step, but they can't both have it" {
  race = "0: unlock 0 4 & 3: lock exclusive 3 1"
  expect with_waiters("shared", [race, "0> ok", "3> ok", "+100", "1> timeout", "2> timeout"])
    is none
  expect with_waiters("shared", [race, "0> ok", "+100", "1> timeout", "2> timeout", "3> ok"])
    is none
  expect with_waiters("shared", [race, "1> ok", "0> ok", "3> ok"]) == :no_order
  expect with_waiters("shared", [race, "0> ok", "3> ok", "1> ok"]) == :conflicting_grant
}

test "a racing waiter stays open after its race, if it's blocked" {
  race = "0: lock exclusive 0 1 wait 100 & 1: lock exclusive 0 1 wait 100"
  expect verdict([race, "1> ok", "1: unlock 0 1", "1> ok", "0> ok"]) is none
  expect verdict(["2: lock shared 0 1", "2> ok", race, "2: unlock 0 1", "2> ok", "0> ok", "1> ok"])
    == :conflicting_grant
}

test "a racing waiter's lock is free from when that's heard, even if another reply is slow" {
  race = "2: unlock 4 2 & 3: lock shared 4 1 wait 100 & 0: query shared 9 1"
  expect after_setup([race, "+50", "2> ok", "+50", "3> timeout", "0> free"]) == :missed_wakeup
  expect after_setup([race, "+51", "2> ok", "+49", "3> timeout", "0> free"]) is none
  expect after_setup([race, "+98", "3> timeout"]) == :early_timeout
}

test "racing waiters are in a cycle from the start, but not with a step that doesn't wait" {
  (waiter, victim) = ("0: upgrade 2 2 wait 9", each(0, 1))
  (told, other) = ("{victim}> deadlock", "{1 - victim}> timeout")
  expect after_setup(["{waiter} & 1: upgrade 2 2 wait 9", told, "+9", other]) is none
  expect after_setup([each("{waiter} & 1: upgrade 2 2", "1: unlock 2 2 & {waiter}"), "0> deadlock"])
    == :false_deadlock
}
