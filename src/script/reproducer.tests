test "a saved script reads back exactly" (
  seed: u64?,
  timeout: Millis,
  attempts: Count,
  first: steps.Request,
  rest: List<(u8, steps.Request, Bool)>,
  comment: Text,
) {
  var all: List<Step> = [Step { client: 0, request: first }]
  for (client, request, races) in rest {
    all.push(Step { client, request, races: races and steps.can_join(all, client) })
  }

  saved = Reproducer { seed, timeout, attempts, script: Script { clients: 256, steps: all } }
  expect parse(saved.text(comment)) == saved
}

test "a script that's written by hand can have comments, and needs no seed or timeout" {
  text = "# Mine\r\nclients 2\r\n\r\n  1: unlock 0 1  # nothing is held\r\n"
  expect parse(text).text() == "clients 2\ntimeout 5000\n1: unlock 0 1\n"
}

test "a mistake is reported with its line" {
  expect parse("clients 1\n0: dance") fails BadLine { number: 2, problem: :unreadable }
  expect parse("clients 0") fails BadLine { number: 1, problem: :bad_number }
  expect parse(each("attempts 0", "attempts many")) fails BadLine {
    number: 1,
    problem: :bad_number,
  }

  expect parse("seed -1") fails BadLine { number: 1, problem: :bad_number }
  expect parse("clients 2\nclients 1") fails BadLine { number: 2, problem: :repeated }
  expect parse("clients 1\n1: unlock 0 1") fails BadLine { number: 2, problem: :unknown_client }
  expect parse("0: unlock 0 1") fails BadLine { number: 1, problem: :unknown_client }
  expect parse("seed 1\nclients 1\n") fails BadLine { number: 3, problem: :no_steps }
}

// Makes a file with a step for each word, where "2" is client 2's, and "&2" is one that races.
fn file_of(words: Str) -> Text {
  lines = words.words().map(word => "{word.replace("&", "& ")}: unlock 0 1\n")
  "clients 5\n{lines.join("")}"
}

test "a race has two to four steps, for different clients" {
  script = parse(file_of("0 &1 &2 &3 0 1 &0 4 &0 &1")).script
  expect [0, 4, 5, 7].map(start => script.turn_at(start).size) == [4, 1, 2, 3]

  words = each("&0", "0 &0", "0 &1 &0", "4 0 &1 &2 &0", "0 &1 &2 &1", "0 &1 &2 &3 &4")
  found = parse(file_of(words) + "0: unlock 0 1") catch bad {
    expect bad == BadLine { number: words.words().count() + 1, problem: :bad_race }
    return
  }

  panic("it was read as {found}")
}
