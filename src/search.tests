// The chance that a script gets the shrinker's last failures, after any number of misses, and then
// passes each of a replay's attempts. `p` is its chance of failing a play.
fn chance_of_a_false_pass(p: F64) -> F64 {
  failures = shrinker.final_failures
  var total = 0.0, chance_of_misses = p.powi(failures)
  for misses in 0..failures * 100 {
    total += chance_of_misses * (1.0 - p).powi(replay_attempts(misses))
    chance_of_misses *= (1.0 - p) * F64(failures + misses) / F64(misses + 1)
  }

  total
}

test "however seldom a shrunk script fails, it has under 4 chances in a million of passing a replay" {
  for thousandths in 1..=1000 {
    expect chance_of_a_false_pass(F64(thousandths) / 1000.0) < 0.000004
  }
}
