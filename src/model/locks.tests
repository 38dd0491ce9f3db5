fn lock(mode: Mode, start: Int, end: Int) -> Lock { Lock { mode, range: Range { start, end } } }

fn blockers(locks: Locks, asker: Client, wanted: Lock) -> List<Int> {
  [0, 1, 2].filter(named => locks.is_blocker(named, asker, wanted))
}

test "each process in the way is a blocker, and no other is" {
  var locks = Locks.new(3)
  expect locks.try_lock(0, lock(:shared, 0, 4)) and locks.try_lock(1, lock(:shared, 2, 6))
  expect blockers(locks, 2, lock(:exclusive, 3, 4)) == [0, 1]
  expect blockers(locks, 2, lock(:exclusive, 4, 5)) == [1]
  expect blockers(locks, 2, lock(:exclusive, 6, 7)) == []
  expect blockers(locks, 2, lock(:shared, 0, 6)) == []
  expect blockers(locks, 0, lock(:exclusive, 0, 6)) == [1]
}

test "a refused upgrade keeps the shared lock, and works once the other reader leaves" {
  var locks = Locks.new(3)
  expect locks.try_lock(0, lock(:shared, 0, 4)) and locks.try_lock(1, lock(:shared, 3, 6))
  expect not locks.try_lock(0, lock(:exclusive, 0, 4))
  expect locks.held[0].locks == [lock(:shared, 0, 4)]

  locks.unlock(1, Range { start: 3, end: 4 })
  expect locks.try_lock(0, lock(:exclusive, 0, 4))
  expect locks.held.map(holdings => holdings.locks)
    == [[lock(:exclusive, 0, 4)], [lock(:shared, 4, 6)], []]
}
