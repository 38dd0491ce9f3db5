import codec
import sha256

const usual = Shape { clients: 4, steps: 100, bytes: 32, wait: 100 }

type FewClients = Int where 1 <= it <= 9

test "a script has the shape that was asked for" (
  seed: u64,
  clients: FewClients,
  bytes: Count,
  wait: Millis,
  races: Percent,
) {
  script = generate(seed, Shape { clients, steps: 40, bytes, wait, races })
  expect script.clients == clients and script.steps.size == 40
  for step in script.steps {
    expect step.request.range().end <= bytes
    expect step.request.wait() is none or step.request.wait() == wait
  }
}

test "a seed gives its own script, every time" (seed: u64) {
  expect generate(seed, usual) == generate(seed, usual)
  expect generate(seed, usual) != generate(seed +% 1, usual)
}

test "a script uses every client and every kind of step" {
  lines = generate(1, usual).steps.map(step => step.line())
  for part in [
    "0:", "1:", "2:", "3:", " lock shared", " lock exclusive", "unlock", "upgrade", "query shared",
    "query exclusive", "wait 100",
  ] {
    expect lines.any(line => line.contains(part))
  }
}

// People keep seeds, so a change that fails this test takes their meaning away.
test "a seed gives the script that it always has" {
  script = generate(7, Shape { clients: 3, steps: 8, bytes: 32, wait: 100 })
  expect script.steps.map(step => step.line()) == [
    "0: unlock 1 2",
    "0: query shared 23 3",
    "0: query exclusive 12 14",
    "2: query shared 3 5",
    "2: query exclusive 28 2",
    "2: lock shared 30 1",
    "1: query exclusive 12 14",
    "0: lock shared 27 3 wait 100",
  ]
}

// Eight steps don't reach an upgrade, a waiter or a release, so these long scripts pin the rest.
test "long scripts are what they always have been" {
  var lines = List<Text>()
  for seed in 0..10 {
    for shape in [usual, Shape { clients: 9, steps: 300, bytes: 1 << 40, wait: 7 }] {
      lines.append(generate(u64(seed), shape).steps.map(step => step.line()))
    }
  }

  expect codec.hex(sha256.sha256(lines.join("\n")))
    == "250a1816dffa11e28bf357bb8944bfcb187c1a92c08d200e0343bedd284f6cd7"
}

fn races_in(script: Script) -> List<List<Step>> {
  var races = List<List<Step>>()
  for at, step in script.steps {
    if not step.races and script.turn_at(at).size > 1 { races.push(script.turn_at(at)) }
  }

  races
}

test "roughly the share of steps that was asked for are in races, if there are clients for them" (
  seed: u64,
  clients: FewClients,
  races: Percent,
) {
  script = generate(seed, Shape { ..usual, clients, steps: 4000, races })
  share = races_in(script).sum(race => race.size) / 40
  expect if clients == 1 or races == 0 {
    races_in(script).is_empty()
  } else {
    (share - races).abs() <= 10
  }
}

test "races have every size and kind of step, and contend for the same bytes" {
  races = races_in(generate(1, Shape { ..usual, steps: 1000, races: 50 }))
  expect Set.of(races.map(race => race.size)) == Set.of([2, 3, 4])
  for part in [" lock shared", " lock exclusive", "unlock", "upgrade", "query", "wait"] {
    expect races.any(race => race.any(step => step.races and step.line().contains(part)))
  }

  for race in races {
    expect race.all(step => step.request.range().overlaps(race[0].request.range()))
  }

  expect races.any(race => race[0].request.range() != race[1].request.range())
}
