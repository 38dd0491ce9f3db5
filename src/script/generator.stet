// Makes a random script from a seed. No helper is involved, so a seed always gives the same script.
//
// Steps that are drawn blindly seldom upgrade a lock that's held, or free a client that waits. So
// the generator follows its script on a model, and aims at what it expects to be held. That's only
// a guess, since the library chooses among waiters and racers, and no verdict relies on it.
pub module

import random
import ../model/holdings { Lock, Mode, Range }
import ../model/locks { Client, Locks }
import ./steps { ClientCount, Millis, Request, Script, Step, most_racers }

pub type Count = Int where it >= 1
pub type Percent = Int where 0 <= it <= 100

// Every range lies in the file's first `bytes` bytes. `races` is the share of steps that race.
pub data Shape {
  clients: ClientCount,
  steps: Count,
  bytes: Count,
  wait: Millis,
  races: Percent = 0,
}

pub fn generate(seed: u64, shape: Shape) -> Script uses nothing {
  var rng = random.new(seed)
  edges = draw_edges(edit rng, shape)
  var generator = Generator { rng, shape, edges, expected: Locks.new(shape.clients) }
  var drawn = List<Step>()
  while drawn.size < shape.steps {
    turn = generator.draw_turn(shape.steps - drawn.size)
    if turn.any(step => generator.is_waiting(step.client)) { generator.waiters.clear() }
    for step in turn { generator.follow(step) }
    drawn.append(turn)
  }

  Script { clients: shape.clients, steps: drawn }
}

// Ranges start and end at a few offsets, so they often touch and overlap, however large the file.
fn draw_edges(edit rng: random.Rng, shape: Shape) -> List<Int> {
  var edges: List<Int> = [0, shape.bytes]
  for _ in 0..2 + rng.below(3 * shape.clients + 8) { edges.push(rng.below(shape.bytes)) }
  edges.sort()
  edges.dedup()
  edges
}

data Waiter { client: Client, wanted: Lock }

type Generator {
  rng: random.Rng,
  shape: Shape,
  edges: List<Int>,
  expected: Locks,
  waiters: List<Waiter> = [],
}

fn Generator.percent(edit self, chance: Int) -> Bool { @rng.below(100) < chance }

fn Generator.is_waiting(self, client: Client) -> Bool {
  @waiters.any(waiter => waiter.client == client)
}

fn Generator.idle_clients(self) -> List<Client> {
  var idle = List<Client>()
  for client in 0..@shape.clients {
    if not @is_waiting(client) { idle.push(client) }
  }

  idle
}

// Nothing is drawn for a race that can't be, so a seed with no races keeps its script.
fn Generator.draw_turn(edit self, room: Count) -> List<Step> {
  most = min(min(most_racers, @shape.clients), room)
  if most >= 2 and @shape.races > 0 {
    // A race has (2 + most) / 2 steps on average, so races start that much less often.
    (racing, alone) = (2 * @shape.races, (2 + most) * (100 - @shape.races))
    if @rng.below(racing + alone) < racing { return @draw_race(@rng.between(2, most)) }
  }

  [@draw_step()]
}

// Either the clients compete for bytes that are free, or one gives up bytes that the others want.
fn Generator.draw_race(edit self, size: Size) -> List<Step> {
  var clients = @idle_clients()
  if clients.size < 2 { clients = List.filled_by(@shape.clients, client => client) }
  racers = @rng.sample(clients, min(size, clients.size))

  var race = List<Step>()
  range = if @percent(40) and @draw_held_part(racers[0]) is some(part) {
    race.push(Step { client: racers[0], request: @draw_holders_request(racers[0], part) })
    part
  } else {
    @draw_free_range(racers[0])
  }

  // Nobody knows who will lose, so a loser that waits is seldom freed, and holds the script up.
  // That's why it's mostly a holder's first rival that waits.
  is_held = not race.is_empty()
  for client in racers[race.size..] {
    wait: Millis? = if @percent(if is_held and race.size == 1 { 60 } else { 5 }) {
      @shape.wait
    } else {
      none
    }

    race.push(Step { client, request: @draw_rivals_request(client, range, wait) })
  }

  @rng.shuffle(edit race)
  for edit step in race[1..] { step.races = true }
  race
}

fn Generator.draw_held_part(edit self, client: Client) -> Range? {
  lock = try @rng.choice(@expected.held[client].locks)
  @draw_part(lock.range)
}

// Most of the file is soon locked, so this takes a few tries, and may not find one.
fn Generator.draw_free_range(edit self, client: Client) -> Range {
  var range = @draw_range()
  for _ in 0..20 {
    if not @expected.is_blocked(client, Lock { mode: :exclusive, range }) { break }
    range = @draw_range()
  }

  range
}

fn Generator.draw_holders_request(edit self, client: Client, range: Range) -> Request {
  if @percent(75) { return :unlock(range) }
  if @expected.held[client].shares_all_of(range) { return :upgrade(range, @draw_wait()) }
  :lock(Lock { mode: :shared, range }, @draw_wait())
}

fn Generator.draw_rivals_request(
  edit self,
  client: Client,
  range: Range,
  wait: Millis?,
) -> Request {
  mode: Mode = if @percent(25) { :shared } else { :exclusive }
  lock = Lock { mode, range: if @percent(20) { @draw_around(range) } else { range } }
  match @rng.below(100) {
    0..=9 => :query(lock)
    10..=49 if @expected.held[client].shares_all_of(range) => :upgrade(range, wait)
    10..=14 => :unlock(range)
    else => :lock(lock, wait)
  }
}

fn Generator.draw_step(edit self) -> Step {
  if @percent(30) and @draw_release() is some(step) { return step }

  // A step for a waiting client holds the script up until the waits time out, so those are rare.
  idle = @idle_clients()
  client = if not @percent(4) and @rng.choice(idle) is some(chosen) {
    chosen
  } else {
    @rng.below(@shape.clients)
  }

  Step { client, request: @draw_request(client) }
}

// A step by which a client gets out of a waiter's way.
fn Generator.draw_release(edit self) -> Step? {
  waiter = try @rng.choice(@waiters)
  blockers =
    @idle_clients().filter(client => @expected.is_blocker(client, waiter.client, waiter.wanted))
  client = try @rng.choice(blockers)
  is_downgrade = waiter.wanted.mode is :shared and @percent(40)
  request: Request = if is_downgrade {
    :lock(waiter.wanted, @draw_wait())
  } else {
    :unlock(waiter.wanted.range)
  }

  Step { client, request }
}

fn Generator.draw_request(edit self, client: Client) -> Request {
  held = copy @expected.held[client].locks
  roll = @rng.below(100)
  if roll < 15 and @rng.choice(held.filter(lock => lock.mode is :shared)) is some(lock) {
    return :upgrade(@draw_part(lock.range), @draw_wait())
  }

  match roll {
    0..=44 => :lock(@draw_lock(), @draw_wait())
    45..=59 if @rng.choice(held) is some(lock) => :unlock(@draw_part(lock.range))
    45..=69 => :unlock(@draw_range())
    else => :query(@draw_lock())
  }
}

fn Generator.draw_wait(edit self) -> Millis? {
  if @percent(40) { @shape.wait } else { none }
}

fn Generator.draw_lock(edit self) -> Lock {
  mode: Mode = if @percent(55) { :shared } else { :exclusive }
  Lock { mode, range: @draw_range() }
}

fn Generator.draw_range(edit self) -> Range {
  longest = if @percent(85) { 3 } else { @edges.size }
  draw_between(edit @rng, @edges, longest)
}

fn Generator.draw_part(edit self, whole: Range) -> Range {
  if @percent(50) { return whole }
  inside = @edges.filter(edge => whole.start <= edge <= whole.end)
  draw_between(edit @rng, inside, inside.size)
}

// The range, perhaps with one more edge on either side.
fn Generator.draw_around(edit self, range: Range) -> Range {
  first = @edges.partition_point(edge => edge < range.start) - @rng.below(2)
  last = @edges.partition_point(edge => edge < range.end) + @rng.below(2)
  Range { start: @edges[max(first, 0)], end: @edges[min(last, @edges.size - 1)] }
}

// A range from one edge to another that's at most `longest` places on.
fn draw_between(edit rng: random.Rng, edges: [Int], longest: Int) -> Range {
  first = rng.below(edges.size - 1)
  last = first + 1 + rng.below(min(longest, edges.size - 1 - first))
  Range { start: edges[first], end: edges[last] }
}

fn Generator.follow(edit self, step: Step) {
  if step.request is :unlock(range) { @expected.unlock(step.client, range) }
  if step.request.wanted() is some(wanted) {
    is_granted = @expected.try_lock(step.client, wanted)
    if not is_granted and step.request.wait() is not none {
      @waiters.push(Waiter { client: step.client, wanted })
    }
  }

  for waiter in replace(edit @waiters, []) {
    if not @expected.try_lock(waiter.client, waiter.wanted) { @waiters.push(waiter) }
  }
}
