fn bytes(start: Int, end: Int) -> Range { Range { start, end } }
fn lock(mode: Mode, start: Int, end: Int) -> Lock { Lock { mode, range: bytes(start, end) } }

test "ranges of one mode merge, and another mode or an unlock splits them" {
  var held = Holdings {}
  held.set(bytes(0, 3), :shared)
  held.set(bytes(6, 9), :shared)
  held.set(bytes(3, 6), :shared)
  expect held.locks == [lock(:shared, 0, 9)]

  held.set(bytes(3, 6), :exclusive)
  expect held.locks == [lock(:shared, 0, 3), lock(:exclusive, 3, 6), lock(:shared, 6, 9)]

  held.set(bytes(2, 7), none)
  expect held.locks == [lock(:shared, 0, 2), lock(:shared, 7, 9)]
}

test "a range can end at the largest offset" {
  var held = Holdings {}
  held.set(bytes(0, Int.max_value()), :exclusive)
  held.set(bytes(1, Int.max_value() - 1), none)
  expect held.locks.map(each_lock => each_lock.range.size()) == [1, 1]
}

type Byte = Int where 0 <= it < 8
data Change { a: Byte, b: Byte, mode: Mode? }

test "the ranges are the runs in a plain array of bytes" (changes: List<Change>) {
  var held = Holdings {}, modes = List<Mode?>.filled(8, none)
  for change in changes {
    range = bytes(min(change.a, change.b), max(change.a, change.b) + 1)
    is_shared = modes[range.start..range.end].all(mode => mode == :shared)
    expect held.shares_all_of(range) == is_shared

    held.set(range, change.mode)
    for byte in range.start..range.end { modes[byte] = change.mode }

    var runs = List<Lock>(), start = 0
    for end in 1..=8 {
      if end < 8 and modes[end] == modes[start] { continue }
      if modes[start] is some(mode) { runs.push(lock(mode, start, end)) }
      start = end
    }

    expect held.locks == runs
  }
}
