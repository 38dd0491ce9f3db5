// What a helper can say.
pub module

// The number by which the library names a process, which is usually its pid.
pub type ProcessId = Int

pub type Reply = ok | busy | timeout | deadlock | free | held(ProcessId)

pub fn parse_reply(line: Str) -> Reply? {
  match line.words().list() {
    ["ok"] => :ok
    ["busy"] => :busy
    ["timeout"] => :timeout
    ["deadlock"] => :deadlock
    ["free"] => :free
    ["held", id] => :held(try id.to_int())
    else => none
  }
}

// A helper's first line.
pub fn parse_greeting(line: Str) -> ProcessId? {
  if line.words().list() is ["ready", id] { id.to_int() } else { none }
}

test parse_reply {
  "ok"      => :ok
  "held 12" => :held(12)
  "held"    => none
  "held me" => none
  "ok then" => none
  ""        => none
}
