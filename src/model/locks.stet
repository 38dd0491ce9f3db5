// The model: who should hold what.
pub module

import ./holdings { Holdings, Lock, Mode, Range }

// Clients are numbered from 0.
pub type Client = Size

pub type Locks { pub readonly held: List<Holdings> }
  // While one client holds a byte exclusively, no other holds it at all.
  claim every a in 0..@held.size {
    every b in 0..@held.size {
      every byte: Int {
        every mode: Mode {
          if a != b and @held[a].holds(byte, :exclusive) { not @held[b].holds(byte, mode) }
        }
      }
    }
  }

pub fn Locks.new(clients: Size) -> Locks {
  claim result.held.size == clients and result.held.all(holdings => holdings.locks.is_empty())

  Locks { held: List.filled(clients, Holdings.new()) }
}

// Whether `named` is a right answer when `asker` asks who is in the way of `wanted`.
pub fn Locks.is_blocker(self, named: Client, asker: Client, wanted: Lock) -> Bool {
  require named < @held.size
  claim result
    == (named != asker and any lock in @held[named].locks {
      max(lock.range.start, wanted.range.start) < min(lock.range.end, wanted.range.end)
        and not (lock.mode == :shared and wanted.mode == :shared)
    })

  named != asker and @held[named].conflicts_with(wanted)
}

pub fn Locks.is_blocked(self, asker: Client, wanted: Lock) -> Bool {
  claim result == any named in 0..@held.size { @is_blocker(named, asker, wanted) }

  for named in 0..@held.size {
    if @is_blocker(named, asker, wanted) { return true }
  }

  false
}

// Gives the client the lock, in place of what it held on those bytes, unless it's blocked.
pub fn Locks.try_lock(edit self, client: Client, wanted: Lock) -> Bool {
  require client < @held.size
  claim result == not (old self).is_blocked(client, wanted)
  claim if result {
    @is_after_setting(old self, client, wanted.range, wanted.mode)
  } else {
    self == old self
  }

  if @is_blocked(client, wanted) { return false }
  @held[client].set(wanted.range, wanted.mode)
  true
}

pub fn Locks.unlock(edit self, client: Client, range: Range) {
  require client < @held.size
  claim @is_after_setting(old self, client, range, none)

  @held[client].set(range, none)
}

// The client's `range` has the new mode, and nothing else has changed.
pub spec fn Locks.is_after_setting(
  self,
  before: Locks,
  client: Client,
  range: Range,
  mode: Mode?,
) -> Bool {
  @held.size == before.held.size and every owner in 0..@held.size {
    every byte: Int {
      every held: Mode {
        @held[owner].holds(byte, held)
          == if owner == client and range.has(byte) {
            mode == held
          } else {
            before.held[owner].holds(byte, held)
          }
      }
    }
  }
}
