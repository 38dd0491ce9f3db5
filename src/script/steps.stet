// Scripts, and their steps. A request has one spelling, both in a file and on a helper's input.
pub module

import ../model/holdings { Lock, Mode, Range }
import ../model/locks { Client }

pub type Millis = Int where it >= 1

// Each client is a process, and Linux has no more process ids than this.
pub type ClientCount = Int where 1 <= it <= 4_194_304

// A request that has a `wait` may block for that long. Any other has to be answered at once.
pub type Request =
  | lock(Lock, wait: Millis?)
  | upgrade(Range, wait: Millis?)
  | unlock(Range)
  | query(Lock)

// A step that `races` is sent together with the one before it.
pub data Step { client: Client, request: Request, races: Bool = false }

pub const most_racers = 4

pub data Script { clients: ClientCount, steps: List<Step> }
  where steps.all(step => step.client < clients),
    every at in 0..steps.size {
      not steps[at].races or can_join(steps[..at], steps[at].client)
    }

// Whether the client's step can race with the last of these.
pub fn can_join(earlier: [Step], client: Client) -> Bool {
  // Any step of that client's is in an earlier turn.
  claim if result {
    every at in 0..earlier.size {
      earlier[at].client != client or any later in at + 1..earlier.size { not earlier[later].races }
    }
  }

  recent = earlier.last_items(most_racers - 1)
  first = recent.find_last_where(step => not step.races) else return false
  recent[first..].all(step => step.client != client)
}

pub fn Script.has_races(self) -> Bool { @steps.any(step => step.races) }

// The steps that are sent together from `start` on. That's a *turn*: a race, or one step alone.
pub fn Script.turn_at(self, start: Size) -> [Step] {
  require start < @steps.size
  claim 1 <= result.size <= @steps.size - start and result == @steps[start..start + result.size]
  claim every step in result[1..] { step.races }
  claim start + result.size == @steps.size or not @steps[start + result.size].races
  claim has_different_clients(result)

  var end = start + 1
  while end < @steps.size and @steps[end].races { end += 1 }

  @steps[start..end]
}

pub spec fn has_different_clients(turn: [Step]) -> Bool {
  every later in 0..turn.size {
    every earlier in 0..later { turn[earlier].client != turn[later].client }
  }
}

pub fn Request.range(self) -> Range {
  match self {
    :lock(lock, _) | :query(lock) => lock.range
    :upgrade(range, _) | :unlock(range) => range
  }
}

pub fn Request.wait(self) -> Millis? {
  match self {
    :lock(_, wait) | :upgrade(_, wait) => wait
    :unlock(_) | :query(_) => none
  }
}

// The lock that the client gets if the request is granted.
pub fn Request.wanted(self) -> Lock? {
  match self {
    :lock(lock, _) => lock
    :upgrade(range, _) => Lock { mode: :exclusive, range }
    :unlock(_) | :query(_) => none
  }
}

// The lock that the reply is about, whether it's wanted or only asked after.
pub fn Request.subject(self) -> Lock? {
  if self is :query(lock) { lock } else { @wanted() }
}

pub fn Request.line(self) -> Text {
  action = match self {
    :lock(lock, _) => "lock {lock.mode.name}"
    :upgrade(_, _) => "upgrade"
    :unlock(_) => "unlock"
    :query(lock) => "query {lock.mode.name}"
  }

  wait = if @wait() is some(millis) { " wait {millis}" } else { "" }
  "{action} {@range().start} {@range().size()}{wait}"
}

pub fn Step.line(self) -> Text {
  "{if @races { "& " } else { "" }}{@client}: {@request.line()}"
}

pub fn parse_request(line: Str) -> Request? {
  words = line.words().list()
  if words is [.., "wait", digits] {
    wait = try Millis.of(try digits.parse_digits(10))
    return match try parse_without_wait(words[..words.size - 2]) {
      :lock(lock, _) => :lock(lock, wait)
      :upgrade(range, _) => :upgrade(range, wait)
      :unlock(_) | :query(_) => none
    }
  }

  parse_without_wait(words)
}

pub fn parse_step(line: Str) -> Step? {
  races = line.starts_with("& ")
  (number, request) = (if races { line[2..].trim_start() } else { line }).cut(':')
  client = try Size.of(try number.parse_digits(10))
  Step { client, request: try parse_request(try request), races }
}

fn parse_without_wait(words: [Str]) -> Request? {
  match words {
    ["lock", mode, start, size] => :lock(try parse_lock(mode, start, size), none)
    ["upgrade", start, size] => :upgrade(try parse_range(start, size), none)
    ["unlock", start, size] => :unlock(try parse_range(start, size))
    ["query", mode, start, size] => :query(try parse_lock(mode, start, size))
    else => none
  }
}

fn parse_lock(mode: Str, start: Str, size: Str) -> Lock? {
  Lock { mode: try Mode.from_name(mode), range: try parse_range(start, size) }
}

fn parse_range(start_digits: Str, size_digits: Str) -> Range? {
  start = try start_digits.parse_digits(10)
  end = try start.checked_add(try size_digits.parse_digits(10))
  if 0 <= start < end { Range { start, end } } else { none }
}
