test "a saved script reads back exactly" (
  seed: u64?,
  timeout: Millis,
  attempts: Count,
  first: steps.Request,
  rest: List<(u8, steps.Request)>,
  comment: Text,
) {
  var all = rest.map(((client, request)) => Step { client, request })
  all.insert(0, Step { client: 0, request: first })
  saved = Reproducer { seed, timeout, attempts, script: Script { clients: 256, steps: all } }
  expect parse(saved.text(comment)) == saved
}

test "a script that's written by hand can have comments, and needs no seed or timeout" {
  text = "# Mine\r\nclients 2\r\n\r\n  1: unlock 0 1  # nothing is held\r\n"
  expect parse(text).text() == "clients 2\ntimeout 5000\n1: unlock 0 1\n"
}

test "a mistake is reported with its line" {
  expect parse("clients 1\n0: dance") fails BadLine { number: 2, problem: :unreadable }
  expect parse("clients 0") fails BadLine { number: 1, problem: :bad_number }
  expect parse(each("attempts 0", "attempts many")) fails BadLine {
    number: 1,
    problem: :bad_number,
  }

  expect parse("seed -1") fails BadLine { number: 1, problem: :bad_number }
  expect parse("clients 2\nclients 1") fails BadLine { number: 2, problem: :repeated }
  expect parse("clients 1\n1: unlock 0 1") fails BadLine { number: 2, problem: :unknown_client }
  expect parse("0: unlock 0 1") fails BadLine { number: 1, problem: :unknown_client }
  expect parse("seed 1\nclients 1\n") fails BadLine { number: 3, problem: :no_steps }
}
