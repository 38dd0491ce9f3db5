test "a range is written as its start and its length" {
  range = Range { start: 4, end: 6 }
  expect parse_request("lock shared 4 2") == :lock(Lock { mode: :shared, range }, none)
  expect parse_request("upgrade 4 2 wait 50") == :upgrade(range, 50)
  expect parse_request("unlock 4 2") == :unlock(range)
  expect parse_step("3: query exclusive 4 2")
    == Step { client: 3, request: :query(Lock { mode: :exclusive, range }) }
}

test "every step reads back as it was written" (step: Step) {
  expect parse_step(step.line()) == step
}

test "a step that makes no sense is refused" {
  line = each(
    "",
    "unlock 0 1",
    "-1: unlock 0 1",
    "&0: unlock 0 1",
    "& & 0: unlock 0 1",
    "& ",
    "0: unlock 0 0",
    "0: unlock -1 2",
    "0: unlock 9223372036854775807 1",
    "0: unlock 0 1 wait 5",
    "0: lock 0 1",
    "0: lock mine 0 1",
    "0: lock shared 0 1 wait 0",
    "0: lock shared 0 1 wait 5 wait 5",
  )
  expect parse_step(line) is none
}
