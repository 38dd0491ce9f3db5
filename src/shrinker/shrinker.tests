import random
import ../model/locks { Locks }
import ../runner/referee { Waits }
import ../runner/violations { Violation }
import ../script/generator { Shape }
import ../script/reproducer
import ../script/steps

// When a script fails its replay.
type Rule =
  | two_clients_overlap
  | reaches_past(Int)
  | wants_exclusive
  | races_after_unlock
  | always
  | never_again
  | reliable_down_to(Int)
  | only_at_first(plays: Int)
  | different_below(Int)
  | cannot_start

type Judge { rule: Rule, plays: Map<Text, Int> = Map() }

fn failure_of(fault: Fault, script: Script) -> Failure {
  violation = Violation { fault, client: 0, step: none }
  Failure { violation, evidence: none, locks: Locks.new(1), steps_used: script.steps.size }
}

fn has_overlap(script: Script) -> Bool {
  script.steps.any(
    a => script.steps.any(
      b => a.client != b.client and a.request.range().overlaps(b.request.range())
    )
  )
}

// Whether two locks race, in or after the turn of an unlock, and a query is in that turn or later.
fn races_after_unlock(script: Script) -> Bool {
  var has_unlocked = false, has_raced = false, start = 0
  while start < script.steps.size {
    turn = script.turn_at(start)
    if turn.any(step => step.request is :unlock(_)) { has_unlocked = true }
    if has_unlocked and turn.count(step => step.request is :lock(_, _)) >= 2 { has_raced = true }
    if has_raced and turn.any(step => step.request is :query(_)) { return true }
    start += turn.size
  }

  false
}

Judge is Replays {
  fn play(edit self, script: Script, _is_reported: Bool) -> Replays.play {
    key = "{script}"
    @plays.increment(key)
    plays = @plays.get(key) else panic("it was just counted")
    does_fail = match @rule {
      :two_clients_overlap => has_overlap(script)
      :reaches_past(offset) => script.steps.any(step => step.request.range().end > offset)
      :wants_exclusive => script.steps.any(step => step.request.wanted()?.mode == :exclusive)
      :races_after_unlock => races_after_unlock(script)
      :always => true
      :never_again => false
      :reliable_down_to(size) => script.steps.size >= size or plays <= failures_to_keep
      :only_at_first(most) => plays <= most
      :different_below(size) => {
        if script.steps.size < size { return :ran(:failed(failure_of(:no_reply, script))) }
        true
      }
      :cannot_start => return :no_verdict("no helper")
    }

    :ran(if does_fail { :failed(failure_of(:bad_reply, script)) } else { :passed(0, Waits {}, 0) })
  }
}

fn shrunk(seed: u64, rule: Rule) -> Script? {
  script = generator.generate(seed, Shape { clients: 5, steps: 40, bytes: 1 << 40, wait: 100 })
  with Replays = Judge { rule } {
    shrink(Failing { script, failure: failure_of(:bad_reply, script) })?.failing.script
  }
}

test "a script shrinks to the steps that matter, with small numbers and no waits" (seed: u64) {
  script = shrunk(seed, :two_clients_overlap) else panic("it fails reliably")
  expect has_overlap(script)
    and script.clients == 2
    and script.steps.map(step => step.client) == [0, 1]
  expect script.steps.all(step => step.request.wait() is none and step.request.range().end <= 3)
}

test "a large offset stays if the failure needs it" {
  script = shrunk(1, :reaches_past(1 << 32)) else panic("it fails reliably")
  expect script.steps is [step]
    and step.request.range().end > 1 << 32
    and step.request.range().size() == 1
}

test "an upgrade becomes a plain lock if that fails too" {
  script = reproducer.parse("clients 3\n2: upgrade 10 5 wait 100").script
  with Replays = Judge { rule: :wants_exclusive } {
    shortest = shrink(Failing { script, failure: failure_of(:bad_reply, script) })
    expect shortest?.failing.script == reproducer.parse("clients 1\n0: lock exclusive 0 1").script
  }
}

test "the steps after the failure are the first to go" {
  script =
    reproducer.parse("clients 1\n0: unlock 0 1\n0: unlock 1 1\n0: unlock 2 1\n0: unlock 3 1").script
  with Replays = Judge { rule: :always } {
    _ = shrink(Failing {
      script,
      failure: Failure { ..failure_of(:bad_reply, script), steps_used: 3 },
    })

    expect Replays.play.calls[0].args.script.steps == script.steps[..3]
  }
}

test "one step is always left, so that the script can be saved and read" {
  expect shrunk(1, :always)?.steps.size == 1
}

test "a script that failed only by luck is given up for the last reliable one" {
  expect shrunk(1, :reliable_down_to(10))?.steps.size == 10
  expect shrunk(1, :reliable_down_to(40))?.steps.size == 40
  expect shrunk(1, :never_again) is none
}

test "the answer has to fail five more times after the three that got it kept" {
  expect shrunk(1, :only_at_first(3 + 5))?.steps.size == 1
  expect shrunk(1, :only_at_first(3 + 4)) is none
  expect shrunk(1, :only_at_first(4)) is none
}

// Answers a query wrongly one time in `odds`, if another client has used its range.
type Guesser { rng: random.Rng, odds: Int, fault: Fault }

Guesser is Replays {
  fn play(edit self, script: Script, _is_reported: Bool) -> Replays.play {
    for at, step in script.steps {
      is_contested = script.steps[..at].any(
        other => other.client != step.client
          and other.request.range().overlaps(step.request.range())
      )
      if step.request is :query(_) and is_contested and @rng.below(@odds) == 0 {
        violation = Violation { fault: @fault, client: step.client, step: at }
        return :ran(:failed(Failure {
          ..failure_of(@fault, script),
          violation,
          steps_used: at + 1,
        }))
      }
    }

    :ran(:passed(0, Waits {}, 0))
  }
}

test "a query that's only answered wrongly by chance shrinks to two steps, apart from repeats" (
  seed: u64,
) {
  script = generator.generate(seed, Shape { clients: 5, steps: 60, bytes: 8, wait: 100 })
  fault = each(Fault.wrong_blocker, :missed_blocker)
  with Replays = Guesser { rng: random.new(seed), odds: each(1..=4), fault } {
    shortest = shrink(Failing { script, failure: failure_of(fault, script) })
    var left = shortest?.failing.script.steps else panic("it wasn't shrunk")
    expect left.size <= if Replays.odds == 1 { 2 } else { 33 }
    left.dedup()
    expect left.size == 2
  }
}

test "a query that's too seldom wrong to be asked just once is repeated" {
  script = generator.generate(1, Shape { clients: 5, steps: 60, bytes: 8, wait: 100 })
  with Replays = Guesser { rng: random.new(1), odds: 200, fault: :wrong_blocker } {
    shortest = shrink(Failing { script, failure: failure_of(:wrong_blocker, script) })
    var left = shortest?.failing.script.steps else panic("it wasn't shrunk")
    expect 2 < left.size <= 33
    left.dedup()
    expect left.size == 2
  }
}

// Fails one time in `odds` at each unlock of a range that another client has used. If `only` is
// set, no other unlock can fail.
type Gambler { rng: random.Rng, odds: Int, fault: Fault, only: steps.Request? }

fn risky_steps(script: Script) -> List<Size> {
  var found = List<Size>()
  for at, step in script.steps {
    if step.request is :unlock(range)
        and script.steps[..at].any(
          other => other.client != step.client and other.request.range().overlaps(range)
        ) {
      found.push(at)
    }
  }

  found
}

Gambler is Replays {
  fn play(edit self, script: Script, _is_reported: Bool) -> Replays.play {
    for at in risky_steps(script) {
      if (@only is none or @only == script.steps[at].request) and @rng.below(@odds) == 0 {
        return :ran(:failed(Failure { ..failure_of(@fault, script), steps_used: at + 1 }))
      }
    }

    :ran(:passed(0, Waits {}, 0))
  }
}

// Returns the answer for a script of the default shape, and the plays that it took.
fn gamble(seed: u64, odds: Int, fault: Fault, has_one_cause: Bool) -> (Shrunk?, Size) {
  script = generator.generate(seed, Shape { clients: 8, steps: 100, bytes: 64, wait: 100 })
  last = risky_steps(script).last() else panic("a script this long has some")
  only: steps.Request? = if has_one_cause { script.steps[last].request } else { none }
  with Replays = Gambler { rng: random.new(seed), odds, fault, only } {
    answer = shrink(Failing { script, failure: failure_of(fault, script) })
    (answer, Replays.play.calls.size)
  }
}

type Odds = Int where 1 <= it <= 10

// With many risky steps, a long script fails nearly every time, and only a short one doesn't.
test "a bug that shows one time in ten, or more often, shrinks to ten steps or fewer" (
  seed: u64,
  odds: Odds,
  fault: Fault,
  has_one_cause: Bool,
) {
  (answer, plays) = gamble(seed, odds, fault, has_one_cause)
  Failing { script, failure } = answer?.failing else panic("it wasn't shrunk")
  expect script.steps.size <= 10 and not risky_steps(script).is_empty()
  expect failure.violation.fault == fault
  expect plays <= if odds == 1 { 300 } else { 6000 }
}

test "a bug that's too rare is given up without trying any simpler script" {
  (answer, plays) = gamble(1, 1_000_000, :no_reply, true)
  expect answer is none and plays <= 2 * long_patience
}

test "one fault isn't traded for another" { expect shrunk(1, :different_below(7))?.steps.size == 7 }

test "a replay with no verdict stops the shrinking" {
  expect shrunk(1, :cannot_start) fails Stopped { why: "no helper" }
}

fn script_of(lines: Str) -> Script { reproducer.parse("clients 5\n{lines}").script }

test "leaving steps out never makes two steps race that didn't" {
  script = script_of("""
    0: unlock 0 1
    & 1: unlock 0 1
    2: unlock 1 1
    & 3: unlock 1 1
    & 0: unlock 1 1
    4: unlock 2 1
    """)
  start = each(0..=6)
  left = simpler.without_steps(script, start, each(start..=6)).steps
  for at, step in left {
    expect step.races == (at > 0 and left[at - 1].request == step.request)
  }
}

test "a racing query is asked again alone" {
  script = script_of("0: unlock 0 1\n& 1: query shared 0 1")
  expect asking(script, times_to_ask(script, :wrong_blocker)[1])
    == script_of("0: unlock 0 1\n& 1: query shared 0 1\n1: query shared 0 1")
}

fn kinds_in(script: Script) -> List<Text> {
  script.steps.map(step => "{if step.races { "& " } else { "" }}{step.request.line().cut(' ').0}")
}

test "a race keeps only the steps that have to race" (seed: u64) {
  script = each(
    generator.generate(seed, Shape { clients: 5, steps: 100, bytes: 64, wait: 100, races: 100 }),
    script_of("0: query shared 0 1\n& 1: lock shared 0 1\n& 2: unlock 0 1\n& 3: lock shared 0 1"),
  )
  if races_after_unlock(script) {
    with Replays = Judge { rule: :races_after_unlock } {
      shortest = shrink(Failing { script, failure: failure_of(:bad_reply, script) })
      expect shortest.map(answer => kinds_in(answer.failing.script))
        == ["unlock", "lock", "& lock", "query"]
    }
  }
}

test "every order of a race is among those that are tried" {
  script =
    script_of("0: unlock 0 1\n& 1: unlock 0 1\n& 2: unlock 0 1\n& 3: unlock 0 1\n4: unlock 0 1")
  tried = List.filled_by(simpler.order_count(script), order => simpler.without_races(script, order))
  orders = tried.map(alone => alone.steps.map(step => step.client))
  expect orders.size == 24 and Set.of(orders).size == 24 and orders[0] == [0, 1, 2, 3, 4]
  expect orders.all(order => order[..4].sorted() == [0, 1, 2, 3] and order[4] == 4)
  expect tried.all(alone => not alone.has_races())
}

// Fails one time in `odds` at a query, if a lock and then an unlock were carried out before it. A
// race's steps are carried out backwards, but only one time in `race_odds`.
type Backwards { rng: random.Rng, odds: Int, race_odds: Int }

Backwards is Replays {
  fn play(edit self, script: Script, _is_reported: Bool) -> Replays.play {
    var has_locked = false, has_unlocked = false, used = 0
    while used < script.steps.size {
      var turn = copy script.turn_at(used)
      if @rng.below(@race_odds) == 0 { turn.reverse() }
      used += turn.size
      for step in turn {
        if step.request is :lock(_, _) { has_locked = true }
        if step.request is :unlock(_) and has_locked { has_unlocked = true }
        if step.request is :query(_) and has_unlocked and @rng.below(@odds) == 0 {
          fault: Fault = if turn.size > 1 { :no_order } else { :bad_reply }
          return :ran(:failed(Failure { ..failure_of(fault, script), steps_used: used }))
        }
      }
    }

    :ran(:passed(0, Waits {}, 0))
  }
}

fn after_no_order(lines: Str, odds: Int, race_odds: Int) -> Failing {
  script = script_of(lines)
  with Replays = Backwards { rng: random.new(1), odds, race_odds } {
    shrink(Failing { script, failure: failure_of(:no_order, script) })?.failing
      else panic("it wasn't shrunk")
  }
}

const query_races_first = """
  0: lock shared 0 1
  1: query shared 0 1
  & 2: lock shared 0 1
  & 0: unlock 0 1
  """

test "a bug that always shows without a race loses it, however seldom the race goes that way" {
  shrunk = after_no_order(query_races_first, odds: 1, race_odds: each(1, 5, 1_000_000))
  expect kinds_in(shrunk.script) == ["lock", "unlock", "query"]
  expect shrunk.failure.violation.fault == :bad_reply
}

test "a bug that always shows without races loses all of them" {
  lines = """
    0: unlock 0 1
    & 1: lock shared 0 1
    0: query shared 0 1
    & 1: upgrade 0 1
    """
  expect kinds_in(after_no_order(lines, odds: 1, race_odds: 2).script)
    == ["lock", "unlock", "query"]
}

// Needs the first race as it's written, and the second backwards, which no one number gives.
type Particular {}

Particular is Replays {
  fn play(self, script: Script, _is_reported: Bool) -> Replays.play {
    :ran(match kinds_in(script).join(" ")[..] {
      "lock & unlock query & upgrade" | "lock unlock query & upgrade" =>
        :failed(failure_of(:no_order, script))
      "lock unlock upgrade query" => :failed(failure_of(:bad_reply, script))
      else => :passed(0, Waits {}, 0)
    })
  }
}

test "races are tried in other orders again, once there are fewer of them" {
  script = script_of("0: lock shared 0 1\n& 1: unlock 0 1\n0: query shared 0 1\n& 1: upgrade 0 1")
  with Replays = Particular {} {
    shortest = shrink(Failing { script, failure: failure_of(:no_order, script) })
    expect shortest.map(answer => kinds_in(answer.failing.script))
      == ["lock", "unlock", "upgrade", "query"]
  }
}

test "a bug that only shows by chance keeps its kind of fault, and so its race" {
  shrunk = after_no_order(query_races_first, odds: 5, race_odds: 1)
  expect shrunk.script.steps.size == 3 and shrunk.failure.violation.fault == :no_order
}
