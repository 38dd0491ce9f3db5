// The locks that one process holds on a file.
pub module

pub type Mode = shared | exclusive

// The bytes from `start` up to `end`, which isn't included.
pub data Range { start: Int, end: Int } where 0 <= start < end

pub data Lock { mode: Mode, range: Range }

pub fn Range.size(self) -> Int { @end - @start }
pub fn Range.overlaps(self, other: Range) -> Bool { @start < other.end and other.start < @end }

// Whether two different processes can't hold these locks at once.
pub fn Lock.conflicts_with(self, other: Lock) -> Bool {
  @range.overlaps(other.range) and (@mode is :exclusive or other.mode is :exclusive)
}

pub type Holdings { pub readonly locks: List<Lock> = [] }
  // The ranges are in order and never overlap, and two that touch have different modes.
  claim every later in 0..@locks.size {
    every earlier in 0..later { is_before(@locks[earlier], @locks[later]) }
  }

spec fn is_before(a: Lock, b: Lock) -> Bool {
  a.range.end < b.range.start or (a.range.end == b.range.start and a.mode != b.mode)
}

pub fn Holdings.new() -> Holdings { Holdings {} }

pub spec fn Range.has(self, byte: Int) -> Bool { @start <= byte < @end }

pub spec fn Holdings.holds(self, byte: Int, mode: Mode) -> Bool { covers(@locks, byte, mode) }

spec fn covers(locks: [Lock], byte: Int, mode: Mode) -> Bool {
  any lock in locks { lock.mode == mode and lock.range.has(byte) }
}

// Holds `range` in `mode` from now on, or releases it if `mode` is none.
pub fn Holdings.set(edit self, range: Range, mode: Mode?) {
  // Those bytes get the new mode, and no other byte changes.
  claim every byte: Int {
    every held: Mode {
      @holds(byte, held)
        == if range.has(byte) { mode == held } else { (old self).holds(byte, held) }
    }
  }

  var next = Holdings.new()
  for at, lock in @locks {
    invariant every byte: Int {
      every held: Mode {
        next.holds(byte, held) == (byte < range.start and covers(@locks[..at], byte, held))
      }
    }

    if lock.range.start < range.start {
      next.append(lock.mode, lock.range.start, min(lock.range.end, range.start))
    }
  }

  if mode is some(new_mode) { next.append(new_mode, range.start, range.end) }

  spec first_part = next
  for at, lock in @locks {
    invariant every byte: Int {
      every held: Mode {
        next.holds(byte, held)
          == (first_part.holds(byte, held)
            or (byte >= range.end and covers(@locks[..at], byte, held)))
      }
    }

    if lock.range.end > range.end {
      next.append(lock.mode, max(lock.range.start, range.end), lock.range.end)
    }
  }

  self = next
}

// Adds a lock after all the others, and merges it with the last one if it can.
fn Holdings.append(edit self, mode: Mode, start: Int, end: Int) {
  proved require 0 <= start < end
  proved require every lock in @locks { lock.range.end <= start }
  claim every lock in @locks { lock.range.end <= end }
  claim every byte: Int {
    every held: Mode {
      @holds(byte, held) == ((old self).holds(byte, held) or (held == mode and start <= byte < end))
    }
  }

  if @locks.last() is some(last) and last.mode == mode and last.range.end == start {
    @locks[@locks.size - 1] = Lock { mode, range: Range { start: last.range.start, end } }
  } else {
    @locks.push(Lock { mode, range: Range { start, end } })
  }
}

// Whether another process can't have `wanted` while these are held.
pub fn Holdings.conflicts_with(self, wanted: Lock) -> Bool {
  claim result == @is_in_way_of(wanted)

  prove every lock in @locks {
    if lock.conflicts_with(wanted) { @holds(max(lock.range.start, wanted.range.start), lock.mode) }
  }

  @locks.any(lock => lock.conflicts_with(wanted))
}

pub spec fn Holdings.is_in_way_of(self, wanted: Lock) -> Bool {
  any byte in wanted.range.start..wanted.range.end {
    @holds(byte, :exclusive) or (wanted.mode is :exclusive and @holds(byte, :shared))
  }
}

// Whether every byte of `range` is held shared. Merging has put all such bytes in one lock.
pub fn Holdings.shares_all_of(self, range: Range) -> Bool {
  claim result == every byte in range.start..range.end { @holds(byte, :shared) }

  // Follow the lock that has the first byte. Had it ended early, the next would have merged with
  // it.
  prove if every byte in range.start..range.end { @holds(byte, :shared) } {
    @holds(range.start, :shared) and every lock in @locks {
      if range.has(lock.range.end) { @holds(lock.range.end, :shared) }
    }
  }

  @locks.any(lock => {
    lock.mode is :shared and lock.range.start <= range.start and range.end <= lock.range.end
  })
}
