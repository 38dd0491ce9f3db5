// Ways to make a script simpler. None adds anything, and each runs out, so shrinking ends.
import ../model/holdings { Lock, Range }
import ../model/locks { Client }
import ../script/steps { Request, Script, Step }

// If a race loses its first step, the rest of it doesn't join the turn before.
pub fn without_steps(script: Script, start: Size, end: Size) -> Script {
  var left = script.steps[..start] + script.steps[end..]
  if start < left.size and script.steps[start..end].any(step => not step.races) {
    left[start].races = false
  }

  Script { ..script, steps: left }
}

pub fn with_request(script: Script, position: Size, request: Request) -> Script {
  var changed = copy script.steps
  changed[position].request = request
  Script { ..script, steps: changed }
}

// The scripts in which this step is played just before the rest of its race, or just after.
pub fn with_step_alone(script: Script, position: Size) -> List<Script> {
  start = script.steps[..=position].find_last_where(step => not step.races)
    else panic("a script's first step doesn't race")
  var rest = copy script.turn_at(start)
  (before, after) = (script.steps[..start], script.steps[start + rest.size..])
  alone = [Step { ..rest.remove(position - start), races: false }]
  if rest.is_empty() { return [] }

  rest[0].races = false
  [
    Script { ..script, steps: before + alone + rest + after },
    Script { ..script, steps: before + rest + alone + after },
  ]
}

// How many ways there are to order the script's longest race.
pub fn order_count(script: Script) -> Size {
  var most = 1, orders = 1, size = 1
  for step in script.steps {
    size = if step.races { size + 1 } else { 1 }
    orders = if step.races { orders * size } else { 1 }
    most = max(most, orders)
  }

  most
}

// Plays each race's steps one at a time. Order 0 is as they're written, and the numbers below
// `order_count` give every order of each race.
pub fn without_races(script: Script, order: Size) -> Script {
  claim not result.has_races()

  var alone = List<Step>()
  while alone.size < script.steps.size {
    var left = copy script.turn_at(alone.size), choices = order
    while not left.is_empty() {
      count = left.size
      alone.push(Step { ..left.remove(choices % count), races: false })
      choices /= count
    }
  }

  Script { ..script, steps: alone }
}

// Drops the clients that have no steps, and numbers the rest in the order that they appear.
pub fn with_fewer_clients(script: Script) -> Script {
  require not script.steps.is_empty()

  var numbers = Map<Client, Client>(), renumbered = List<Step>()
  for step in script.steps {
    next = numbers.size
    renumbered.push(Step { ..step, client: numbers.get_or_insert(step.client, next) })
  }

  Script { clients: numbers.size, steps: renumbered }
}

// Replaces each offset by its rank, so the same ranges overlap and the same ones touch.
pub fn with_small_offsets(script: Script) -> Script {
  var edges = script.steps.flat_map(step => [step.request.range().start, step.request.range().end])
  edges.sort()
  edges.dedup()
  moved = script.steps.map(step => {
    range = step.request.range()
    start = edges.partition_point(edge => edge < range.start)
    end = edges.partition_point(edge => edge < range.end)
    Step { ..step, request: with_range(step.request, Range { start, end }) }
  })

  Script { ..script, steps: moved }
}

// Requests to try in place of this one: with no wait, as a plain lock, or on part of its range.
pub fn requests(request: Request) -> List<Request> {
  var found = List<Request>()
  match request {
    :lock(lock, some(_)) => found.push(:lock(lock, none))
    :upgrade(range, wait) => {
      if wait is not none { found.push(:upgrade(range, none)) }
      found.push(:lock(Lock { mode: :exclusive, range }, wait))
    }
    :lock(_, none) | :unlock(_) | :query(_) => {}
  }

  Range { start, end } = request.range()
  if end - start > 1 {
    middle = start + (end - start) / 2
    for (from, to) in [(start, start + 1), (end - 1, end), (start, middle), (middle, end)] {
      found.push_unique(with_range(request, Range { start: from, end: to }))
    }
  }

  found
}

fn with_range(request: Request, range: Range) -> Request {
  match request {
    :lock(lock, wait) => :lock(Lock { ..lock, range }, wait)
    :upgrade(_, wait) => :upgrade(range, wait)
    :unlock(_) => :unlock(range)
    :query(lock) => :query(Lock { ..lock, range })
  }
}
