// What a helper can say.
pub module

// The number by which the library names a process, which is usually its pid.
pub type ProcessId = Int

pub type Reply = ok | busy | timeout | deadlock | free | held(ProcessId)

pub fn parse_reply(line: Str) -> Reply? {
  // A line is read as a reply exactly when it has that reply's words.
  claim every reply: Reply { (result == reply) == spells(line.word_list(), reply) }

  match line.words().list() {
    ["ok"] => :ok
    ["busy"] => :busy
    ["timeout"] => :timeout
    ["deadlock"] => :deadlock
    ["free"] => :free
    ["held", id] => :held(try id.to_int())
    else => none
  }
}

spec fn spells(words: [[u8]], reply: Reply) -> Bool {
  match reply {
    :ok => words == ["ok"]
    :busy => words == ["busy"]
    :timeout => words == ["timeout"]
    :deadlock => words == ["deadlock"]
    :free => words == ["free"]
    :held(id) => words is [word, digits] and word == "held" and parsed_int(digits) == id
  }
}

// A helper's first line.
pub fn parse_greeting(line: Str) -> ProcessId? {
  if line.words().list() is ["ready", id] { id.to_int() } else { none }
}

test parse_reply {
  "ok"      => :ok
  "held 12" => :held(12)
  "held"    => none
  "held me" => none
  "ok then" => none
  ""        => none
}
