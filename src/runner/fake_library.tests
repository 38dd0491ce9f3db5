// A locking library for tests, which can be given a bug. It keeps a mode for each byte, and shares
// no logic with the model.
pub module

import tasks
import ../model/holdings { Lock, Mode, Range }
import ../script/steps { Millis }

pub const file_size = 8

pub type Bug =
  | ignores_readers
  | one_byte_too_far
  | names_any_holder
  | guesses_the_blocker
  | unlocks_everything
  | loses_some_unlocks
  | refusal_drops_the_lock
  | never_wakes
  | only_looks_at_the_end
  | gives_up_early
  | cries_deadlock
  | lets_go_of_its_mutex
  | misses_a_racing_unlock

// How long a bug that needs a race leaves for another client to get in.
const gap = 100us

pub data Process { file: Text, id: Int }

const changed = tasks.Notify.new()

pub shared port Library = FakeLibrary {
  has_bug,
  modes_of,
  blockers,
  fill,
  try_lock,
  unlock,
  set_waiting,
  is_deadlocked,
}

pub data FakeLibrary {
  bug: Bug? = none,
  modes: Map<Process, List<Mode?>> = Map(),
  waiting: Map<Process, Lock?> = Map(),
}

fn FakeLibrary.has_bug(self, bug: Bug) -> Bool { @bug == bug }

fn FakeLibrary.modes_of(self, process: Process) -> List<Mode?> {
  copy @modes.get(process) else List<Mode?>.filled(file_size, none)
}

fn FakeLibrary.blockers(self, process: Process, wanted: Lock) -> List<Int> {
  end = min(wanted.range.end + if @has_bug(:one_byte_too_far) { 1 } else { 0 }, file_size)
  minds_readers = wanted.mode == :exclusive and not @has_bug(:ignores_readers)
  @modes.filter_map((other, modes) => {
    conflicts = modes[wanted.range.start..end].any(
      mode => mode == :exclusive or (minds_readers and mode == :shared)
    )
    if conflicts and other.file == process.file and other != process { other.id } else { none }
  })
}

fn FakeLibrary.fill(edit self, process: Process, range: Range, mode: Mode?) {
  var modes = @modes_of(process)
  for byte in range.start..range.end { modes[byte] = mode }
  @modes[process] = modes
  changed.wake_all()
}

fn FakeLibrary.try_lock(edit self, process: Process, wanted: Lock) -> Bool {
  if not @blockers(process, wanted).is_empty() { return false }
  @fill(process, wanted.range, wanted.mode)
  true
}

fn FakeLibrary.unlock(edit self, process: Process, range: Range) {
  everything = Range { start: 0, end: file_size }
  @fill(process, if @has_bug(:unlocks_everything) { everything } else { range }, none)
}

fn FakeLibrary.set_waiting(edit self, process: Process, wanted: Lock?) {
  @waiting[process] = wanted
}

// Like many real libraries, this finds only some deadlocks: those between two processes.
fn FakeLibrary.is_deadlocked(self, process: Process, wanted: Lock) -> Bool {
  @blockers(process, wanted).any(id => {
    other = Process { ..process, id }
    @waiting.get(other) is some(some(its_lock))
      and (@has_bug(:cries_deadlock) or @blockers(other, its_lock).has(process.id))
  })
}

// What a helper does with one line of its input.
pub fn answer(process: Process, line: Str) -> Text {
  match steps.parse_request(line) else panic("the tester sent a line that isn't a request") {
    :lock(wanted, wait) => acquire(process, wanted, wait)
    :upgrade(range, wait) => {
      reply = acquire(process, Lock { mode: :exclusive, range }, wait)
      if reply != "ok" and Library.has_bug(:refusal_drops_the_lock) {
        Library.unlock(process, range)
      }

      reply
    }
    :unlock(range) => {
      is_lost = Library.has_bug(:loses_some_unlocks) and Random.below(10) == 0
      if not is_lost { Library.unlock(process, range) }
      "ok"
    }
    :query(wanted) => query(process, wanted)
  }
}

fn query(process: Process, wanted: Lock) -> Text {
  var ids = Library.blockers(process, wanted)
  if ids.is_empty() { return "free" }
  if Library.has_bug(:names_any_holder) {
    everything = Lock { mode: :exclusive, range: Range { start: 0, end: file_size } }
    return "held {Library.blockers(process, everything)[0]}"
  }

  // It's right whenever the holder that it picks happens to conflict.
  if Library.has_bug(:guesses_the_blocker) {
    ids = Library.blockers(process, Lock { ..wanted, mode: :exclusive })
  }

  "held {ids[Random.below(ids.size)]}"
}

fn acquire(process: Process, wanted: Lock, wait: Millis?) -> Text {
  if Library.has_bug(:lets_go_of_its_mutex) and Library.blockers(process, wanted).is_empty() {
    _ = tasks.sleep(gap)
    Library.fill(process, wanted.range, wanted.mode)
    return "ok"
  }

  if Library.try_lock(process, wanted) { return "ok" }
  millis = wait else return "busy"
  if Library.is_deadlocked(process, wanted) { return "deadlock" }

  if Library.has_bug(:misses_a_racing_unlock) {
    _ = tasks.sleep(gap)
    if Library.blockers(process, wanted).is_empty() {
      _ = tasks.sleep(Duration.from_ms(millis))
      return "timeout"
    }
  }

  Library.set_waiting(process, wanted)
  patience = Duration.from_ms(if Library.has_bug(:gives_up_early) { millis / 2 } else { millis })
  is_granted = if Library.has_bug(:only_looks_at_the_end) {
    _ = tasks.sleep(patience)
    Library.try_lock(process, wanted)
  } else {
    changed.wait_until(
      patience,
      () => not Library.has_bug(:never_wakes) and Library.try_lock(process, wanted),
    )
  }

  Library.set_waiting(process, none)
  if is_granted { "ok" } else { "timeout" }
}
