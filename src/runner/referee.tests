// Plays a conversation among four clients, whose ids are 100 to 103, and returns what the referee
// finds wrong with it. "0: unlock 0 1" sends a step, and "0> ok" is a reply.
fn verdict(conversation: [Str]) -> Fault? {
  var referee = Referee.new([100, 101, 102, 103])
  for position, line in conversation {
    if steps.parse_step(line) is some(step) {
      referee.note_sent(position, step)
    } else if line.cut('>') is (client, some(said)) {
      referee.note_reply(Size(number(client)), replies.parse_reply(said)) catch e { return e.fault }
    } else {
      panic("the test has a mistake")
    }
  }

  expect referee.is_settled()
  none
}

fn number(digits: Str) -> Int { digits.to_int() else panic("the test has a mistake") }

// Clients 0 and 1 share bytes 2 and 3, and client 2 has the next two to itself.
fn after_setup(conversation: [Str]) -> Fault? {
  setup: [Str] = [
    "0: lock shared 0 4",
    "0> ok",
    "1: lock shared 2 2",
    "1> ok",
    "2: lock exclusive 4 2",
    "2> ok",
  ]
  verdict(setup + conversation)
}

test "any one blocker is a right answer, and nothing else is" {
  expect after_setup(["3: query exclusive 3 2", each("3> held 100", "3> held 101", "3> held 102")])
    is none
  expect after_setup(["3: query shared 3 2", "3> held 102"]) is none
  expect after_setup(["3: query shared 0 4", "3> free"]) is none
  expect after_setup(["2: query exclusive 4 9", "2> free"]) is none

  expect after_setup(["3: query shared 3 2", "3> held 100"]) == :wrong_blocker  // Both are shared.

  // They only touch.
  expect after_setup(["3: query exclusive 3 1", "3> held 102"]) == :wrong_blocker

  // That's the asker.
  expect after_setup(["0: query exclusive 3 1", "0> held 100"]) == :wrong_blocker

  // That's a stranger.
  expect after_setup(["3: query exclusive 3 1", "3> held 0"]) == :wrong_blocker
  expect after_setup(["3: query exclusive 3 1", "3> free"]) == :missed_blocker
}

test "a lock or an upgrade is granted exactly when nobody is in the way" {
  expect after_setup(["3: lock shared 0 4", "3> ok"]) is none
  expect after_setup(["3: lock shared 0 4", "3> busy"]) == :false_refusal
  expect after_setup(["3: lock shared 0 5", "3> busy"]) is none
  expect after_setup(["3: lock shared 0 5", "3> ok"]) == :conflicting_grant
  expect after_setup(["0: upgrade 0 2", "0> ok", "3: query shared 1 1", "3> held 100"]) is none
  expect after_setup(["0: upgrade 0 3", "0> ok"]) == :conflicting_grant
  expect after_setup(["0: upgrade 0 3", "0> busy", "3: query exclusive 0 1", "3> free"])
    == :missed_blocker
  expect after_setup(["2: unlock 4 1", "2> ok", "3: lock shared 0 5", "3> ok"]) is none
}

test "a reply has to fit its request" {
  expect verdict(["0: unlock 0 1", "0> busy"]) == :bad_reply
  expect verdict(["0: query shared 0 1", "0> ok"]) == :bad_reply
  expect verdict(["0: lock shared 0 1", each("0> free", "0> timeout", "0> deadlock", "0> eh?")])
    == :bad_reply
  expect verdict(["0: unlock 0 1", "1> ok"]) == :unasked_reply
  expect verdict(["0: unlock 0 1", "0> ok", "0> ok"]) == :unasked_reply
}
