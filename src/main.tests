// These tests run the real main on a simulated machine, whose helper processes call a fake library.
import io
import sim
import sockets
import tasks
import unix
import server/scenarios {
  CommandResult, HostProcess, main_host, process_with_pid, read_file, run_command, start_command,
  wait, write_file,
}
import ./runner/fake_library { Bug, FakeLibrary, Library }
import ./script/generator

fn print(text: Str) {
  io.write_stdout(text) catch _ {}
}

fn is_first_start() -> Bool {
  io.save_new("/tmp/started", "") catch _ { return false }
  true
}

// The helper "sleeps" takes this many milliseconds over the request, in one play after another.
fn plan_delays(request: Str, delays: [Int]) {
  write_file("/tmp/{request}", delays.map(delay => "{delay} ").join(""))
}

fn sleep_as_planned(request: Str) {
  start = Clock.monotonic()  // The simulated disk takes time too.
  plan = io.read_text("/tmp/{request}") catch io.Error { reason: :missing, .. } { return }
  (delay, some(rest)) = plan.cut(' ') else panic("there are more plays than were planned")
  io.save("/tmp/{request}", rest, durable: false)
  end = start + Duration.from_ms(delay.to_int() else panic("the plan has numbers"))
  _ = tasks.sleep(end - Clock.monotonic())
}

fn planned_reply(request: Str) -> Text {
  io.read_text("/tmp/reply to {request}") catch io.Error { reason: :missing, .. } {
    if request.starts_with("query") { "busy" } else { "ok" }
  }
}

fn is_first_unlock() -> Bool {
  io.save_new("/tmp/unlocked", "") catch _ { return false }
  true
}

// The helpers "refuses…" answer an unlock with `busy`, and any other request without a thought.
fn refuse_unlocks(name: Str, request: Str) {
  if not request.starts_with("unlock") {
    return print(if request.starts_with("query") { "free\n" } else { "ok\n" })
  }

  if name == "refuses-slowly-once" and is_first_unlock() { _ = tasks.sleep(4s) }
  if name == "refuses-then-hangs" and not is_first_unlock() { _ = tasks.sleep(forever) }
  if name == "refuses-slowly" { _ = tasks.sleep(1s) }
  print("busy\n")
}

// A helper's name says how it behaves. Any that isn't listed is a good one.
fn helper_main(name: Str) -> u8 {
  process = fake_library.Process { file: "{Env.args()[0]}", id: unix.Process.pid() }
  if name == "mute" { _ = tasks.sleep(forever) }
  if name == "starts-once" and not is_first_start() { return 4 }
  print("ready {process.id}\n")
  if name is "crashes-once" | "crashes-then-hangs" and is_first_start() { return 3 }
  io.each_stdin_line(line => match name {
    "crashes" | "starts-once" => fail io.error("records", :denied)
    "hangs" | "crashes-then-hangs" => _ = tasks.sleep(forever)
    "babbles" => print("x".repeat(5000))
    "dawdles" => {
      _ = tasks.sleep(300ms)
      print("{fake_library.answer(process, line.utf8_lossy())}\n")
    }
    "sleeps" => {
      sleep_as_planned(line.utf8_lossy())
      print("{planned_reply(line.utf8_lossy())}\n")
    }
    "refuses" | "refuses-slowly" | "refuses-slowly-once" | "refuses-then-hangs" =>
      refuse_unlocks(name, line.utf8_lossy())
    "crashes-hard" => {
      Signals.exit_with_signal(:abrt)
      tasks.quit(1)
    }
    "dies-slowly" => {
      sleep_as_planned("death")
      fail io.error("records", :denied)
    }
    "dies-holding" => if line.starts_with("lock") {
      print("ok\n")
      sleep_as_planned("death")
      fail io.error("records", :denied)
    } else {
      print("free\n")
    }
    "fills-its-line" => print("{"ok".pad_end(4095)}\n")
    "overfills-its-line" => print("{"ok".pad_end(4096)}\n")
    "clears-the-screen" => print("\u{1b}[2J\n")
    "stutters" => for char in "{fake_library.answer(process, line.utf8_lossy())}\r\n".chars {
      _ = tasks.sleep(1ms)
      print("{char}")
    }
    else => print("{fake_library.answer(process, line.utf8_lossy())}\n")
  }) catch e {
    return if tasks.is_canceled() { 0 } else { io.report(3, "{e}") }
  }

  match name {
    "ends-badly" => {
      io.print_error("first words{".".repeat(2048)}last words")
      return 5
    }
    "is-killed" => Signals.exit_with_signal(:term)
    "mutters" => print("bye")
    else => {}
  }

  0
}

// The helpers "NAME-in-job" are like NAME, and can be signaled by `signal_helpers`. So can
// "graceful" and "graceful-LINE", which are good ones that then say any LINE, and exit with 0.
fn program_main(name: Str) -> u8 {
  if not (name.ends_with("-in-job") or name.starts_with("graceful")) { return helper_main(name) }
  io.append_lines("/tmp/pids", "{unix.Process.pid()}\n") catch _ { return 4 }
  if name.strip_suffix("-in-job") is some(plain) { return helper_main(plain) }
  (_, received) = sockets.until_signal([:int, :term, :hup], 5s, () => helper_main(name))
  if received is not none and name.strip_prefix("graceful-") is some(line) { print("{line}\n") }
  0
}

fn signal_helpers(signal: unix.SignalKind) {
  for pid in (read_file("/tmp/pids") else "").lines().filter_map(line => line.to_int()) {
    helper = process_with_pid(pid)
    if helper.exit_code() is none { helper.signal(signal) }
  }
}

fn with_tool(scene: fn()) {
  scenarios.run(main, autostart: false, other_programs: name => program_main(name), scene)
}

with Library = FakeLibrary {}

const handover = """
  clients 2
  0: lock exclusive 0 4
  1: lock shared 2 4 wait 100
  0: unlock 2 2
  0: upgrade 0 1
  """

fn replay_handover(helper: Str) -> CommandResult {
  write_file("script", handover)
  run_command("replay script --helper {helper}")
}

fn replay_unlock(helper: Str) -> CommandResult {
  write_file("script", "clients 1\n0: unlock 0 1")
  run_command("replay script --helper {helper}")
}

test "a replay shows each step, each reply and the model" with scenarios {
  with_tool(() => {
    expected = """
      step 1, 0: lock exclusive 0 4
        0 says ok
        model: 0 holds exclusive 0 4
      step 2, 1: lock shared 2 4 wait 100
      step 3, 0: unlock 2 2
        0 says ok
        model: 0 holds exclusive 0 2
        1 says ok
        model: 0 holds exclusive 0 2; 1 holds shared 2 4
      step 4, 0: upgrade 0 1 (skipped, as the client doesn't share that range)
      passed

      """
    expect replay_handover("good") == CommandResult { stdout: expected }
    expect replay_handover("stutters").exit_code == 0
  })
}

test "a replay explains a failure" with Library = FakeLibrary { bug: :never_wakes }, scenarios {
  with_tool(() => {
    result = replay_handover("good")
    expect result.exit_code == 1
    expect result.stdout.ends_with("""
      failed: the request timed out, though its lock had been free for half of its wait
        at step 2, 1: lock shared 2 4 wait 100
        it said: timeout
        model: 0 holds exclusive 0 2

      """)
  })
}

// Client 1 waits for a byte, which client 0 then unlocks. `grants` has the waiter's delays.
fn replay_wait(wait: Int, grants: [Int], more_steps: Str = "") -> CommandResult {
  request = "lock exclusive 0 1 wait {wait}"
  plan_delays(request, grants)
  write_file(
    "script",
    "clients 2\n0: lock exclusive 0 1\n1: {request}\n0: unlock 0 1\n{more_steps}",
  )
  run_command("replay script --helper sleeps")
}

fn play_of_wait(wait: Int) -> Text {
  """
    step 1, 0: lock exclusive 0 1
      0 says ok
      model: 0 holds exclusive 0 1
    step 2, 1: lock exclusive 0 1 wait {wait}
    step 3, 0: unlock 0 1
      0 says ok
      model: nothing is held
      1 says ok
      model: 1 holds exclusive 0 1

    """
}

fn three_plays_of_wait(wait: Int) -> Text {
  List.filled(3, play_of_wait(wait)).join("a grant was late, so playing again\n")
}

test "a grant that's late in three plays running fails the script" with scenarios {
  with_tool(() => {
    verdict = """
      failed: the lock was only granted as its wait ran out, though it had been free for half of its wait
        at step 2, 1: lock exclusive 0 1 wait 600
        it said: ok
        model: 1 holds exclusive 0 1

      """
    expect replay_wait(600, [600, 600, 600])
      == CommandResult { exit_code: 1, stdout: three_plays_of_wait(600) + verdict }
  })
}

test "a grant that's only late in two plays passes" with scenarios {
  with_tool(() => {
    expect replay_wait(1000, [1000, 1000, 300])
      == CommandResult { stdout: "{three_plays_of_wait(1000)}passed\n" }
  })
}

test "a grant isn't late if it comes sooner, or its lock came free late, or its wait is short"
    with scenarios {
  with_tool(() => {
    (wait, unlock, grant) = each((2000, 0, 1200), (2000, 1400, 2000), (99, 0, 400))
    plan_delays("unlock 0 1", [unlock])
    expect replay_wait(wait, [grant]) == CommandResult { stdout: "{play_of_wait(wait)}passed\n" }
  })
}

test "another failure in a later play is reported in place of the late grant" with scenarios {
  with_tool(() => {
    result = replay_wait(600, each([600, 9000][..], [600, 600, 9000][..]))
    expect result.exit_code == 1 and result.stdout.contains("failed: no reply came in time")
  })
}

test "a play goes on after a late grant, and reports any other failure" with scenarios {
  with_tool(() => {
    rest = """
      step 4, 0: query shared 0 1
        0 says busy
      failed: the reply doesn't answer the request
        at step 4, 0: query shared 0 1
        it said: busy
        model: 1 holds exclusive 0 1

      """
    expect replay_wait(600, [600], "0: query shared 0 1")
      == CommandResult { exit_code: 1, stdout: play_of_wait(600) + rest }
  })
}

// When a waiter says `ok`, beside the end of its wait.
table Grant | millis_after: Int {
  sooner    | -5
  at_end    | 0
  after_end | 30
}

type Wait = Int where 80 <= it <= 400

// Clients 1 and 2 wait for the bytes that client 0 then unlocks. `plays` has their grants' times.
test "a script fails exactly when one step's grant is late in three plays running" (
  wait: Wait,
  plays: [[Grant; 2]; 3],
) with scenarios {
  is_freed_in_time = each(true, false)
  run_as_written()
  with_tool(() => {
    sim.set_max_delay(0ms)  // Or a grant that's planned to be just in time wouldn't be.
    requests = ["lock shared 0 1 wait {wait}", "lock shared 1 1 wait {wait}"]
    for at, request in requests {
      plan_delays(request, plays.map(grants => wait + grants[at].millis_after))
    }

    plan_delays(
      "unlock 0 2",
      List.filled(3, if is_freed_in_time { wait / 4 } else { wait * 2 / 3 }),
    )
    lines = "0: lock exclusive 0 2\n1: {requests[0]}\n2: {requests[1]}\n0: unlock 0 2"
    write_file("script", "clients 3\n{lines}")
    result = run_command("replay script --helper sleeps")

    // For each waiter, how many plays its grant is late in before the first in which it isn't.
    streaks = [0, 1].map(at => if wait >= 100 and is_freed_in_time {
      plays.find_where(grants => grants[at] is :sooner) else 3
    } else {
      0
    })

    expect result.stdout.count("so playing again") == min(max(streaks[0], streaks[1]), 2)
    if streaks.find(3) is some(at) {
      expect result.exit_code == 1
        and result.stdout.contains("half of its wait\n  at step {at + 2},")
    } else {
      expect result.exit_code == 0
    }
  })
}

// The helper "sleeps" gives each of these replies that many milliseconds after its request.
fn replay_race(script: Str, answers: [(Str, Int, Str)]) -> CommandResult {
  for (request, delay, reply) in answers {
    plan_delays(request, [delay])
    write_file("/tmp/reply to {request}", reply)
  }

  write_file("script", script)
  run_command("replay script --helper sleeps")
}

test "a race passes if some order explains it, and shows no model until then" with scenarios {
  with_tool(() => {
    script = """
      clients 2
      0: lock exclusive 0 1
      & 1: lock exclusive 0 2
      1: unlock 0 1
      """
    shown = """
      step 1, 0: lock exclusive 0 1
      step 2, & 1: lock exclusive 0 2
        1 says ok
        0 says busy
        model: 1 holds exclusive 0 2
      step 3, 1: unlock 0 1
        1 says ok
        model: 1 holds exclusive 1 1
      passed

      """
    expect replay_race(script, [("lock exclusive 0 1", 500, "busy")])
      == CommandResult { stdout: shown }
  })
}

test "a race fails if both clients get the lock" with scenarios {
  with_tool(() => {
    script = """
      clients 2
      0: lock exclusive 0 1
      & 1: lock exclusive 0 2
      """
    shown = """
      step 1, 0: lock exclusive 0 1
      step 2, & 1: lock exclusive 0 2
        1 says ok
        0 says ok
      failed: no order of the racing steps explains their replies
        at step 1, 0: lock exclusive 0 1
        it said: ok
        at step 2, & 1: lock exclusive 0 2
        it said: ok
        model: nothing is held

      """
    expect replay_race(script, [("lock exclusive 0 1", 500, "ok")])
      == CommandResult { exit_code: 1, stdout: shown }
  })
}

test "a race fails if it ends well, but no order could get there" with scenarios {
  with_tool(() => {
    script = """
      clients 2
      0: lock exclusive 0 1
      1: lock exclusive 1 1
      0: lock shared 0 2
      & 1: lock shared 0 3
      """
    shown = """
      step 1, 0: lock exclusive 0 1
        0 says ok
        model: 0 holds exclusive 0 1
      step 2, 1: lock exclusive 1 1
        1 says ok
        model: 0 holds exclusive 0 1; 1 holds exclusive 1 1
      step 3, 0: lock shared 0 2
      step 4, & 1: lock shared 0 3
        0 says ok
        1 says ok
      failed: no order of the racing steps explains their replies
        at step 3, 0: lock shared 0 2
        it said: ok
        at step 4, & 1: lock shared 0 3
        it said: ok
        model: 0 holds exclusive 0 1; 1 holds exclusive 1 1

      """
    expect replay_race(script, [("lock shared 0 3", 500, "ok")])
      == CommandResult { exit_code: 1, stdout: shown }
  })
}

test "a race's report has the waiter that made it fail" with scenarios {
  with_tool(() => {
    script = """
      clients 3
      0: lock exclusive 0 1
      1: lock exclusive 0 1 wait 5000
      0: unlock 0 1
      & 2: lock shared 0 1
      """
    shown = """
      step 1, 0: lock exclusive 0 1
        0 says ok
        model: 0 holds exclusive 0 1
      step 2, 1: lock exclusive 0 1 wait 5000
      step 3, 0: unlock 0 1
      step 4, & 2: lock shared 0 1
        0 says ok
        1 says ok
        2 says ok
      failed: no order of the racing steps explains their replies
        at step 2, 1: lock exclusive 0 1 wait 5000
        it said: ok
        at step 3, 0: unlock 0 1
        it said: ok
        at step 4, & 2: lock shared 0 1
        it said: ok
        model: 0 holds exclusive 0 1

      """
    expect replay_race(script, [
      ("lock exclusive 0 1 wait 5000", 800, "ok"),
      ("lock shared 0 1", 1500, "ok"),
    ]) == CommandResult { exit_code: 1, stdout: shown }
  })
}

test "a race's report has its waiters in step order, and none that's still blocked" with scenarios {
  with_tool(() => {
    script = """
      clients 5
      0: lock exclusive 0 3
      4: lock shared 1 1 wait 5000
      3: lock shared 2 1 wait 5000
      1: lock shared 0 1 wait 5000
      2: lock exclusive 0 1
      & 0: unlock 0 2
      """
    ending = """
        0 says ok
        1 says ok
        4 says ok
        2 says ok
      failed: no order of the racing steps explains their replies
        at step 2, 4: lock shared 1 1 wait 5000
        it said: ok
        at step 4, 1: lock shared 0 1 wait 5000
        it said: ok
        at step 5, 2: lock exclusive 0 1
        it said: ok
        at step 6, & 0: unlock 0 2
        it said: ok
        model: 0 holds exclusive 0 3

      """
    result = replay_race(script, [
      ("lock shared 2 1 wait 5000", 5000, "timeout"),
      ("lock shared 1 1 wait 5000", 1600, "ok"),
      ("lock shared 0 1 wait 5000", 700, "ok"),
      ("lock exclusive 0 1", 2000, "ok"),
    ])
    expect result.exit_code == 1 and result.stdout.ends_with(ending)
  })
}

test "a waiter's grant can explain a racing step's reply" with scenarios {
  with_tool(() => {
    script = """
      clients 3
      0: lock exclusive 0 1
      1: lock exclusive 0 2 wait 5000
      2: lock exclusive 1 1
      & 0: unlock 0 1
      """
    shown = """
      step 1, 0: lock exclusive 0 1
        0 says ok
        model: 0 holds exclusive 0 1
      step 2, 1: lock exclusive 0 2 wait 5000
      step 3, 2: lock exclusive 1 1
      step 4, & 0: unlock 0 1
        2 says busy
        0 says ok
        1 says ok
        model: 1 holds exclusive 0 2
      passed

      """
    expect replay_race(script, [
      ("lock exclusive 0 2 wait 5000", 1300, "ok"),
      ("lock exclusive 1 1", 0, "busy"),
      ("unlock 0 1", 500, "ok"),
    ]) == CommandResult { stdout: shown }
  })
}

test "a racing waiter mustn't sleep through the unlock that it raced with" with scenarios {
  with_tool(() => {
    script = """
      clients 2
      0: lock exclusive 0 1
      1: lock exclusive 0 1 wait 1000
      & 0: unlock 0 1
      """
    shown = """
      step 1, 0: lock exclusive 0 1
        0 says ok
        model: 0 holds exclusive 0 1
      step 2, 1: lock exclusive 0 1 wait 1000
      step 3, & 0: unlock 0 1
        0 says ok
        1 says timeout
      failed: the request timed out, though its lock had been free for half of its wait
        at step 2, 1: lock exclusive 0 1 wait 1000
        it said: timeout
        model: nothing is held

      """
    expect replay_race(script, [("lock exclusive 0 1 wait 1000", 1000, "timeout")])
      == CommandResult { exit_code: 1, stdout: shown }
  })
}

test "a race is held back as a whole, and goes on without an upgrade that's skipped"
    with scenarios {
  with_tool(() => {
    script = """
      clients 3
      0: lock exclusive 0 1
      1: lock exclusive 0 1 wait 500
      2: lock shared 4 1
      & 1: lock shared 4 2
      & 0: upgrade 4 1
      """
    shown = """
      step 1, 0: lock exclusive 0 1
        0 says ok
        model: 0 holds exclusive 0 1
      step 2, 1: lock exclusive 0 1 wait 500
        1 says timeout
      step 3, 2: lock shared 4 1
      step 4, & 1: lock shared 4 2
      step 5, & 0: upgrade 4 1 (skipped, as the client doesn't share that range)
        2 says ok
        1 says ok
        model: 0 holds exclusive 0 1; 1 holds shared 4 2; 2 holds shared 4 1
      passed

      """
    expect replay_race(script, [
      ("lock exclusive 0 1 wait 500", 500, "timeout"),
      ("lock shared 4 2", 500, "ok"),
    ]) == CommandResult { stdout: shown }
  })
}

test "a race that has a client twice is refused" with scenarios {
  with_tool(() => {
    result =
      replay_race("clients 2\n0: lock shared 0 1\n& 1: lock shared 0 1\n& 0: unlock 0 1\n", [])
    expect result.exit_code == 2 and result.stdout == "" and result.stderr.contains("line 4")
  })
}

test "a replay stops at the first attempt that fails, or passes after the last" with scenarios {
  with_tool(() => {
    write_file("script", "clients 1\nattempts 3\n0: unlock 0 1")
    play = "step 1, 0: unlock 0 1\n  0 says ok\n"
    again = "no failure yet, so on to attempt"
    expect run_command("replay script --helper good")
      == CommandResult { stdout: "{play}{again} 2 of 3\n{play}{again} 3 of 3\n{play}passed\n" }

    result = run_command("replay script --helper crashes-once")
    expect result.exit_code == 1 and not result.stdout.contains(again)
  })
}

test "a helper that crashes, hangs or babbles fails the script" with scenarios {
  with_tool(() => {
    (helper, reason) = each(
      ("crashes", "it exited with 3"),
      ("hangs", "no reply came in time"),
      ("babbles", "a line of over 4096 bytes"),
    )
    result = replay_handover(helper)
    expect result.exit_code == 1 and result.stdout.contains(reason)
  })
}

test "a helper that answers well still fails if it ends badly, or says more" with scenarios {
  with_tool(() => {
    (helper, reason, evidence) = each(
      (
        "ends-badly",
        "the helper ended before its input did, or didn't end cleanly",
        "it exited with 5",
      ),
      (
        "is-killed",
        "the helper ended before its input did, or didn't end cleanly",
        "it was killed by signal 15",
      ),
      ("mutters", "the helper replied when no request was open", "it said: bye"),
    )
    result = replay_unlock(helper)
    expect result.exit_code == 1
    expect result.stdout.ends_with(
      "failed: {reason}\n  from client 0, after 1 step\n  {evidence}\n  model: nothing is held\n"
    )
  })
}

// Client 0 dies that long after it has locked the byte that client 1 is told is free.
fn start_replay_with_death(millis: Int) -> HostProcess {
  sim.set_max_delay(0ms)
  plan_delays("death", [millis])
  write_file("script", "clients 2\n0: lock exclusive 0 1\n1: query shared 0 1")
  start_command("replay script --helper dies-holding")
}

const missed_blocker = """
  failed: no blocker was named, though another client held a conflicting lock
    at step 2, 1: query shared 0 1
    it said: free
    model: 0 holds exclusive 0 1

  """

test "a death is reported in place of a reply that it explains, if it shows within 250 ms"
    with scenarios {
  run_as_written()
  with_tool(() => {
    death = """
      failed: the helper ended before its input did, or didn't end cleanly
        from client 0, after 2 steps
        it exited with 3
        model: 0 holds exclusive 0 1

      """
    millis = each(50, 240, 270)
    tool = start_replay_with_death(millis)
    expect tool.wait_for_exit(1s) == 1
    expect tool.stdout()
      .ends_with("  1 says free\n{if millis < 250 { death } else { missed_blocker }}")
  })
}

test "a line may have 4,096 bytes with its newline, and no more" with scenarios {
  with_tool(() => {
    expect replay_unlock("fills-its-line").exit_code == 0
    expect replay_unlock("overfills-its-line").exit_code == 1
  })
}

test "a helper's words can't control the terminal" with scenarios {
  with_tool(() => {
    shown = replay_unlock("clears-the-screen").stdout
    expect shown.contains("[2J") and not shown.contains("\u{1b}")
  })
}

test "a replay shows all of a helper's errors, and a run quotes their end" with scenarios {
  with_tool(() => {
    expect replay_unlock("ends-badly").stderr.contains("first words")

    result = run_command("run --helper ends-badly --scripts 1 --clients 1 --steps 1 --bytes 8")
    expect result.stderr == "" and not result.stdout.contains("first words")
    expect result.stdout.contains("{".".repeat(2000)}last words")
  })
}

test "there's no verdict without a script, a folder and a helper that starts" with scenarios {
  with_tool(() => {
    write_file("bad", "clients 1\n1: unlock 0 1")
    expect run_command("replay bad --helper good") == CommandResult {
      exit_code: 2,
      stderr: "locktest: line 2: no `clients` line above covers that client (they're numbered from 0)\n",
    }

    expect run_command("replay absent --helper good")
      == CommandResult { exit_code: 2, stderr: "locktest: absent: no such file or folder\n" }
    expect replay_handover("good --dir absent")
      == CommandResult { exit_code: 2, stderr: "locktest: absent: no such file or folder\n" }
    expect replay_handover("mute") == CommandResult {
      exit_code: 2,
      stderr: "locktest: mute didn't start as client 0: it didn't say `ready ID` within 5s\n",
    }
  })
}

const small_run = "run --helper good --clients 3 --steps 30 --bytes 8"

fn saved_text(path: Str) -> Text { read_file(path) else panic("{path} wasn't saved") }

fn saved_path(result: CommandResult) -> Text {
  rest = result.stdout.cut_text("\nsaved in ").1 else panic("nothing was saved")
  rest.cut(',').0
}

test "a correct library passes, and the number of jobs changes nothing" with scenarios {
  with_tool(() => {
    result = run_command("{small_run} --races 0 --seed 1 --scripts 5 --jobs {each(1, 2, 9)}")
    expected = """
      running 5 scripts from seed 1
      passed: 150 steps; blocked requests: 11 granted, 2 timed out, 0 deadlocked; races: 0

      """
    expect result == CommandResult { stdout: expected }
    expect read_file("failures/seed-1.txt") is none
  })
}

test "a run counts its races, and has none with one client" with scenarios {
  with_tool(() => {
    expect run_command(
      "run --helper good --seed 1 --scripts 2 --clients 1 --steps 10 --bytes 8 --races 100"
    )
      == CommandResult {
        stdout: """
          running 2 scripts from seed 1
          passed: 20 steps; blocked requests: 0 granted, 0 timed out, 0 deadlocked; races: 0

          """,
      }

    pairs = "--seed 1 --scripts 3 --clients 2 --steps 2 --bytes 8 --races 100"
    expect run_command("run --helper good {pairs}").stdout.ends_with("; races: 3\n")
  })
}

test "a fifth of the steps race, unless --races gives a share up to 100" with scenarios {
  with_tool(() => {
    saved = whole_failure("--seed 5 --scripts 1", "failures/seed-5.txt")
    expect generating_options(saved).ends_with(" --races 20") and saved.contains("\n& ")

    result = run_command("run --helper good --races {each("101", "-1", "some")}")
    expect result.exit_code == 2 and result.stderr.contains("--races")
  })
}

test "a script that's played again for a late grant counts once in the summary" with scenarios {
  with_tool(() => {
    shape = Shape { clients: 1, steps: 1, bytes: 1, wait: 100 }
    requests = List.filled_by(99, seed => generator.generate(u64(seed), shape).steps[0].request)
    seed = requests.find_where(request => request.wait() is not none) else panic("some wait")
    request = requests[seed].line()
    plan_delays(request, [100, 100, 0])
    options = "--seed {seed} --scripts 1 --clients 1 --steps 1 --bytes 1"
    expect run_command("run --helper sleeps {options}").stdout.contains("\npassed: 1 step;")
    expect read_file("/tmp/{request}") == ""
  })
}

test "the earliest seed's failure is saved, and fails again"
    with Library = FakeLibrary { bug: :ignores_readers }, scenarios {
  with_tool(() => {
    result = run_command("{small_run} --seed 1 --timeout 700")
    expect result.exit_code == 1 and result.stdout.contains("seed 1 failed")
    expect result.stdout.ends_with("in failures/seed-1.txt:\n\n{saved_text("failures/seed-1.txt")}")

    saved = reproducer.parse(saved_text("failures/seed-1.txt"))
    expect saved.seed == 1 and saved.timeout == 700 and saved.attempts == 20
    expect result.stdout.contains("\n# It failed 5 times in 5 plays.\n")
    expect run_command("replay failures/seed-1.txt --helper good").exit_code == 1
  })
}

// Interrupts the shrinking, so that the whole script is left in the file.
fn whole_failure(options: Str, path: Str) -> Text {
  tool = start_command("run --helper hangs {options}")
  wait(7s)
  tool.signal(:int)
  expect tool.wait_for_exit(1s) == 130 and tool.stdout().ends_with(", and shrinking\n")
  saved_text(path)
}

fn generating_options(saved: Str) -> Text {
  saved.lines().filter_map(line => line.strip_prefix("# Generated by: ")).join(" ")
}

test "the options in a saved file give the whole script back" with scenarios {
  with_tool(() => {
    saved = whole_failure(
      "--seed 5 --clients 2 --steps 20 --bytes 7 --wait 90 --races 60",
      "failures/seed-5.txt",
    )
    expect reproducer.parse(saved).script
      == generator.generate(5, Shape { clients: 2, steps: 20, bytes: 7, wait: 90, races: 60 })
    expect whole_failure(generating_options(saved), "failures/seed-5-2.txt") == saved
  })
}

test "a later script's failure is saved under its own seed, and keeps it when it's shrunk"
    with Library = FakeLibrary { bug: :ignores_readers }, scenarios {
  run_as_written()
  with_tool(() => {
    shape = "--clients 2 --steps 4 --bytes 7 --wait 90 --races 0"
    result = run_command("run --helper good {shape} --seed 1 --jobs {each(1, 3, 9)}")
    expect saved_path(result) == "failures/seed-3.txt"
    saved = saved_text(saved_path(result))
    expect result.stdout.contains("shrunk to") and reproducer.parse(saved).seed == 3
    expect generating_options(saved) == "--seed 3 --scripts 1 {shape}"
    expect run_command("run --helper good {generating_options(saved)}").exit_code == 1
  })
}

test "without --seed, a run picks one of its own, and says which" with scenarios {
  with_tool(() => {
    command = "run --helper crashes --scripts 1 --clients 1 --steps 1"
    (first, second) = (run_command(command), run_command(command))
    seed = reproducer.parse(saved_text(saved_path(first))).seed else panic("it has no seed")
    expect first.stdout.starts_with("running 1 script from seed {seed}\n")
    expect not second.stdout.contains("seed {seed}\n")
  })
}

test "runs that save the same seed at once each keep their own file" with scenarios {
  with_tool(() => {
    _ = simulate(
      only: [],
      () => tasks.map(
        ["crashes", "babbles"],
        helper => run_command(
          "run --helper {helper} --seed 5 --scripts 1 --clients 1 --steps 1 --out kept"
        ),
      ),
    )
    both = saved_text("kept/seed-5.txt") + saved_text("kept/seed-5-2.txt")
    expect both.contains("exited with 3") and both.contains("a line of over")
  })
}

test "a third failure of a seed leaves the first two alone" with scenarios {
  with_tool(() => {
    write_file("failures/seed-5.txt", "first")
    write_file("failures/seed-5-2.txt", "second")
    expect run_command("run --helper crashes --seed 5 --clients 1 --steps 1").exit_code == 1
    expect saved_text("failures/seed-5.txt") == "first"
      and saved_text("failures/seed-5-2.txt") == "second"
    expect reproducer.parse(saved_text("failures/seed-5-3.txt")).seed == 5
  })
}

test "seeds go on from the largest to 0" with scenarios {
  with_tool(() => {
    expect run_command("{small_run} --seed {u64.max_value()} --scripts 2").exit_code == 0
  })
}

test "a replay waits as long for a reply as the run did" with scenarios {
  run_as_written()
  with_tool(() => {
    command = "run --helper dawdles --seed 5 --scripts 1 --clients 1 --steps 1 --bytes 8 --wait 1"
    expect run_command("{command} --timeout 400").exit_code == 0
    expect run_command("{command} --timeout 200").exit_code == 1
    expect run_command("replay failures/seed-5.txt --helper dawdles").exit_code == 1
  })
}

test "a failure that can't be saved is still reported, with its seed" with scenarios {
  with_tool(() => {
    write_file("failures", "in the way")
    result = run_command("run --helper crashes --seed 5")
    expect result.exit_code == 1 and result.stdout.contains("seed 5 failed")
    expect result.stderr.starts_with("locktest: failures")
  })
}

test "a failure isn't lost when another script's helper can't start, or when shrinking's can't"
    with scenarios {
  with_tool(() => {
    result = simulate(
      only: [],
      () => run_command("run --helper starts-once --seed 5 --clients 1 --jobs 3"),
    )
    expect result.exit_code == 1 and saved_text(saved_path(result)).contains("exited with 3")
    expect result.stderr
      == "locktest: shrinking stopped: starts-once didn't start as client 0: it exited with 4\n"
  })
}

test "a run has no verdict if its helper can't start, or its folder is missing" with scenarios {
  with_tool(() => {
    (options, message) = each(
      ("--helper mute", "mute didn't start as client 0: it didn't say `ready ID` within 5s"),
      ("--helper good --dir absent", "absent: no such file or folder"),
    )
    expect run_command("run --seed 5 {options}") == CommandResult {
      exit_code: 2,
      stdout: "running 100 scripts from seed 5\n",
      stderr: "locktest: {message}\n",
    }
  })
}

test "an option that's out of range is refused" with scenarios {
  with_tool(() => {
    option = each("clients", "steps", "bytes", "wait", "timeout", "jobs", "scripts")
    result = run_command("run --helper good --{option} 0")
    expect result.exit_code == 2 and result.stderr.contains("--{option}")
  })
}

test "options that would fill the memory are refused, before anything is printed or started"
    with scenarios {
  with_tool(() => {
    too_many_jobs = "--jobs can't be over 1,024"
    too_many_steps = "--jobs times --steps can't be over 10,000,000"
    (options, message) = each(
      ("--jobs 1025", too_many_jobs),
      ("--jobs 4 --steps 2500001", too_many_steps),
      ("--scripts 1000000000000 --jobs 1000000000000", too_many_jobs),
      ("--scripts 1 --steps 1000000000000", too_many_steps),
    )
    result = run_command("run --helper starts-once {options}")
    expect result.exit_code == 2 and result.stdout == "" and result.stderr.contains(message)
    expect read_file("/tmp/started") is none
  })
}

// With no folder for its files, a run that isn't refused stops at its first script.
fn is_refused(jobs: Count, steps: Count) -> Bool {
  options = "--scripts 1 --clients 1 --jobs {jobs} --steps {steps}"
  result = run_command("run --helper good --dir absent {options}")
  expect result.exit_code == 2
  result.stdout == "" and result.stderr.contains("--jobs")
}

test "a run is refused whenever it has too many jobs, or too many steps at once" (
  jobs: Count,
  steps: Count,
) with scenarios {
  with_tool(() => {
    least_steps = if jobs > 1024 { 1 } else { 10_000_000 / jobs + 1 }
    expect is_refused(jobs, least_steps) and is_refused(jobs, max(steps, least_steps))
  })
}

test "a run that's just within those limits isn't refused" with scenarios {
  run_as_written()
  with_tool(() => {
    (jobs, steps) = each((1024, 9765), (1000, 10_000))
    expect not is_refused(jobs, steps)
  })
}

const steady_bugs: List<Bug> = Bug.all.filter(
  bug => bug is not :guesses_the_blocker | :loses_some_unlocks | :lets_go_of_its_mutex
    | :misses_a_racing_unlock
)

test "each bug shrinks to a few steps with no race, which fail again"
    with Library = FakeLibrary { bug: each(steady_bugs) }, scenarios {
  with_tool(() => {
    result = run_command("{small_run} --seed 1 --jobs 1 --races {each(0, 100)}")
    path = result.stdout.words().first_where(word => word.ends_with(".txt:"))?.trim_suffix(":")
      else panic("nothing was shrunk")
    expect result.exit_code == 1 and reproducer.parse(saved_text(path)).script.steps.size <= 6
    expect not saved_text(path).contains("&")
    expect run_command("replay {path} --helper good").exit_code == 1
  })
}

test "a bug that needs a race shrinks to one, which fails again"
    with Library = FakeLibrary { bug: each(Bug.lets_go_of_its_mutex, :misses_a_racing_unlock) },
      scenarios {
  run_as_written()
  with_tool(() => {
    path = saved_path(run_command("{small_run} --seed 1 --jobs 1"))
    shrunk = reproducer.parse(saved_text(path)).script.steps
    expect shrunk.size <= 4 and shrunk.count(step => step.races) == 1
    expect run_command("replay {path} --helper good").exit_code == 1
  })
}

test "shrinking a wrong reply doesn't wait for a death in every play"
    with Library = FakeLibrary { bug: :ignores_readers }, scenarios {
  run_as_written()
  with_tool(() => {
    sim.set_max_delay(0ms)
    start = Clock.monotonic()
    result = run_command("{small_run} --seed 1 --races 0 --wait 1")
    expect result.stdout.contains("\nshrunk to ") and Clock.monotonic() - start < 2s
  })
}

// Seed 33 locks a byte and asks about it. The holder dies 100 ms later, in each play or from the
// second on.
test "a death that's slow to show is shrunk as a death, and never saved as a wrong reply"
    with scenarios {
  run_as_written()
  with_tool(() => {
    dies_at_first = each(true, false)
    plan_delays("death", [if dies_at_first { 100 } else { 9000 }] + List.filled(999, 100))
    options = "--seed 33 --scripts 1 --clients 2 --steps 2 --bytes 1 --races 0"
    result = run_command("run --helper dies-holding {options}")
    expect result.stdout.contains(
      if dies_at_first {
        "it exited with 3"
      } else {
        "and shrinking\nnot shrunk, because it fails that way too seldom\n"
      }
    )

    expect result.stdout.contains("It failed 5 times in 5 plays") == dies_at_first
  })
}

test "a script that was saved for a bug that shows by chance fails every replay"
    with Library = FakeLibrary { bug: :guesses_the_blocker }, scenarios {
  run_as_written()
  with_tool(() => {
    result = run_command(
      "run --helper good --clients 3 --steps 12 --bytes 4 --races 0 --seed {each(1, 500)}"
    )
    expect result.exit_code == 1
    path = saved_path(result)
    for _ in 0..20 {
      expect run_command("replay {path} --helper good").exit_code == 1
    }
  })
}

test "a blocker that's only wrong by chance shrinks to a few steps, apart from repeats"
    with Library = FakeLibrary { bug: :guesses_the_blocker }, scenarios {
  run_as_written()
  with_tool(() => {
    result = run_command("run --helper good --clients 4 --steps 60 --bytes 8 --seed {each(1, 500)}")
    var shrunk = reproducer.parse(saved_text(saved_path(result))).script.steps
    shrunk.dedup()
    expect shrunk.size <= 4
  })
}

test "an unlock that's lost one time in ten shrinks to a few steps, which fail again"
    with Library = FakeLibrary { bug: :loses_some_unlocks }, scenarios {
  run_as_written()
  set_time_limit(120s)
  with_tool(() => {
    result = run_command("{small_run} --races 0 --seed 1 --jobs 1")
    text = saved_text(saved_path(result))
    saved = reproducer.parse(text)
    expect saved.script.steps.size <= 10
    expect text.lines().first_where(line => line.starts_with("# It failed ")) is some(line)
      and line.words().list() is [_, _, _, "5", "times", "in", plays, "plays."]
      and plays.to_int() is some(count)
      and saved.attempts == 20 * (count - 4)
    expect run_command("replay {saved_path(result)} --helper good").exit_code == 1
  })
}

test "Ctrl-C during shrinking leaves the whole script saved" with scenarios {
  with_tool(() => {
    saved = whole_failure("--seed 5 --scripts 1", "failures/seed-5.txt")
    expect reproducer.parse(saved).script.steps.size == 100
  })
}

test "a failure is saved if Ctrl-C comes while the script beside it is still running"
    with scenarios {
  with_tool(() => {
    tool = start_command("run --helper crashes-then-hangs --seed 5 --clients 1 --jobs 2")
    wait(2s)
    tool.signal(:int)
    expect tool.wait_for_exit(1s) == 130 and tool.stdout().contains("seed 5 failed")
    expect reproducer.parse(saved_text("failures/seed-5.txt")).seed == 5
  })
}

test "a failure is saved if nobody is reading the output any more" with scenarios {
  with_tool(() => {
    tool = start_command("run --helper hangs --seed 5 --scripts 1", has_piped_output: true)
    wait(2s)
    tool.close_output()
    expect tool.wait_for_exit(10s) == 141
    expect reproducer.parse(saved_text("failures/seed-5.txt")).seed == 5
  })
}

// In this time the helpers start, one fails, the other runs out of time, and shrinking begins.
test "whenever a signal comes, a failure that's been reported is saved, and no lock file is left"
    with scenarios {
  run_as_written()
  with_tool(() => {
    (signal, exit_code) = each((unix.SignalKind.int, 130), (:term, 143), (:hup, 129))
    options = "--seed 5 --clients 1 --steps 3 --jobs 2 --wait 1 --timeout 200"
    tool = start_command("run --helper crashes-then-hangs {options}")
    wait(1ms + 10ms * each(0..40))
    tool.signal(signal)
    expect tool.wait_for_exit(1s) == exit_code and tool.stderr() == ""

    saved = read_file("failures/seed-5.txt").map(text => reproducer.parse(text))
    expect (saved is not none) == tool.stdout().contains("seed 5 failed")
    expect main_host()
      .edit_disk(disk => disk.files.all((path, _) => not path.ends_with("/records")))
  })
}

type StopSignal = int | term | hup
type Delay = Int where 0 <= it < 250

// Signals every helper, and the tester that many milliseconds later, which has to end it quietly.
fn stop_job(tool: HostProcess, stop: StopSignal, gap: Delay) {
  signal: unix.SignalKind = match stop {
    :int => :int
    :term => :term
    :hup => :hup
  }

  signal_helpers(signal)
  wait(1ms * gap)
  tool.signal(signal)
  expect tool.wait_for_exit(1s) == Int(signal.exit_code()) and tool.stderr() == ""
}

test "whenever and however a job is stopped, a correct library isn't blamed" (
  signal: StopSignal,
  moment: Delay,
  gap: Delay,
) with scenarios {
  run_as_written()
  with_tool(() => {
    sim.set_max_delay(0ms)
    write_file("script", "clients 2\n0: lock exclusive 0 1\n1: lock shared 0 1 wait 9000")
    command = each("run --seed 1 --clients 3 --steps 30 --bytes 8 --jobs 2", "replay script")
    tool = start_command("{command} --helper {each("good-in-job", "graceful", "graceful-error")}")
    wait(1ms * moment)
    stop_job(tool, signal, gap)
    expect not tool.stdout().contains("failed") and read_file("failures/seed-1.txt") is none
  })
}

// A signal breaks into a blocked call, which a helper may take for the end of its wait.
test "a wait that's cut short by a stop isn't blamed" with scenarios {
  run_as_written()
  with_tool(() => {
    sim.set_max_delay(0ms)
    write_file("script", "clients 1\n0: lock shared 0 1 wait 9000")
    plan_delays("lock shared 0 1 wait 9000", [500])
    write_file("/tmp/reply to lock shared 0 1 wait 9000", each("timeout", "error Interrupted"))
    tool = start_command("replay script --helper sleeps-in-job")
    wait(520ms)
    expect tool.stdout().contains("0 says")
    stop_job(tool, :term, 200)
    expect not tool.stdout().contains("failed")
  })
}

test "a failure that no stop could have made is saved, however soon the stop comes" with scenarios {
  run_as_written()
  with_tool(() => {
    sim.set_max_delay(0ms)
    (helper, evidence) = each(("refuses", "it said: busy"), ("crashes-hard", "killed by signal 6"))
    tool = start_command("run --helper {helper}-in-job {six_steps}")
    wait(20ms)
    stop_job(tool, :term, 0)
    expect saved_text("failures/seed-2.txt").contains(evidence)
  })
}

test "a signal doesn't lose a wrong reply that's waiting for news of a death" with scenarios {
  run_as_written()
  with_tool(() => {
    tool = start_replay_with_death(9000)
    wait(100ms)
    expect tool.stdout().ends_with("1 says free\n")
    tool.signal(:term)
    expect tool.wait_for_exit(1s) == 143 and tool.stdout().ends_with(missed_blocker)
  })
}

test "a helper that's killed fails its script, unless the tester is signaled within 250 ms"
    with scenarios {
  run_as_written()
  with_tool(() => {
    sim.set_max_delay(0ms)
    tool = start_command("run --helper hangs-in-job {six_steps}")
    wait(1s)
    signal_helpers(:term)
    wait(270ms)
    tool.signal(:term)
    expect tool.wait_for_exit(1s) == 143
    expect saved_text("failures/seed-2.txt").contains("it was killed by signal 15")
  })
}

// The helper crashes at once in each play, up to the one in which the job is stopped.
test "whichever play of a shrink is stopped, that isn't a failing play" with scenarios {
  run_as_written()
  with_tool(() => {
    sim.set_max_delay(0ms)
    plan_delays("death", List.filled(each(1..30), 0) + [4000] + List.filled(99, 0))
    tool =
      start_command("run --helper dies-slowly-in-job --seed 2 --scripts 1 --clients 1 --steps 1")
    if tool.wait_for_exit(2s) is none {
      stop_job(tool, :term, 200)
      expect tool.stdout().ends_with(", and shrinking\n")
    }

    expect saved_text("failures/seed-2.txt").contains("#   it exited with 3")
  })
}

test "a failure that doesn't repeat is saved whole, and said to be" with scenarios {
  with_tool(() => {
    result =
      run_command("run --helper crashes-once --seed 5 --scripts 1 --clients 1 --steps 4 --bytes 8")
    expect result.exit_code == 1 and result.stdout.contains("not shrunk")
    expect reproducer.parse(saved_text("failures/seed-5.txt")).script.steps.size == 4
  })
}

const six_steps = "--seed 2 --scripts 1 --clients 1 --steps 6"

const refusal = """
  the reply doesn't answer the request
    at step 2, 0: unlock 11 36
    it said: busy
    model: 0 holds exclusive 46 1

  """

fn after_refusal(ending: Str) -> CommandResult {
  found = "running 1 script from seed 2\nseed 2 failed: {refusal}"
  CommandResult {
    exit_code: 1,
    stdout: "{found}saved in failures/seed-2.txt, and shrinking\n{ending}",
  }
}

test "with no time to shrink, the whole script stays, and fails again" with scenarios {
  with_tool(() => {
    expect run_command("run --helper refuses {six_steps} --shrink-time 0")
      == after_refusal("not shrunk, because time ran out\n")
    saved = reproducer.parse(saved_text("failures/seed-2.txt"))
    expect saved.seed == 2 and saved.script.steps.size == 6

    shown = """
      step 1, 0: lock exclusive 46 1
        0 says ok
        model: 0 holds exclusive 46 1
      step 2, 0: unlock 11 36
        0 says busy
      failed: {refusal}
      """
    expect run_command("replay failures/seed-2.txt --helper refuses")
      == CommandResult { exit_code: 1, stdout: shown }
  })
}

test "a shrink that ends in time is as it is with no limit, however long the search took"
    with scenarios {
  with_tool(() => {
    (options, timeout) = each(
      ("--helper refuses", 5000),
      ("--helper refuses --shrink-time 86400", 5000),
      ("--helper refuses-slowly-once --timeout 9000 --shrink-time 3", 9000),
    )
    text = """
      # Failed: the reply doesn't answer the request
      #   at step 1, 0: unlock 0 1
      #   it said: busy
      #   model: nothing is held
      # It failed 5 times in 5 plays.
      # Generated by: {six_steps} --bytes 64 --wait 100 --races 20
      seed 2
      clients 1
      timeout {timeout}
      attempts 20
      0: unlock 0 1

      """
    expect run_command("run {six_steps} {options}")
      == after_refusal("shrunk to 1 step in failures/seed-2.txt:\n\n{text}")
    expect saved_text("failures/seed-2.txt") == text
  })
}

test "time runs out even in a play whose helper has hung" with scenarios {
  with_tool(() => {
    start = Clock.monotonic()
    expect run_command(
      "run --helper refuses-then-hangs {six_steps} --timeout 60000 --shrink-time 1"
    ) == after_refusal("not shrunk, because time ran out\n")
    expect 1s <= Clock.monotonic() - start <= 3s
    expect reproducer.parse(saved_text("failures/seed-2.txt")).script.steps.size == 6
  })
}

test "when time runs out, the shortest script that has failed five more times is saved"
    with scenarios {
  with_tool(() => {
    text = """
      # Failed: the reply doesn't answer the request
      #   at step 2, 0: unlock 11 36
      #   it said: busy
      #   model: 0 holds exclusive 46 1
      # It failed 5 times in 5 plays.
      # Generated by: {six_steps} --bytes 64 --wait 100 --races 20
      seed 2
      clients 1
      timeout 5000
      attempts 20
      0: lock exclusive 46 1
      0: unlock 11 36

      """
    expect run_command("run --helper refuses-slowly {six_steps} --shrink-time 10")
      == after_refusal("shrunk to 2 steps in failures/seed-2.txt before time ran out:\n\n{text}")
    expect saved_text("failures/seed-2.txt") == text
  })
}

type ShortLimit = Int where 0 <= it <= 8

// The helpers' timeout is also the time that each failing play takes, so it varies where time ends.
test "whenever time runs out, a run ends, and leaves a failure that replays and no lock file" (
  seconds: ShortLimit,
  timeout: Wait,
) with scenarios {
  run_as_written()
  with_tool(() => {
    options = "--seed 5 --scripts 1 --clients 3 --steps 9 --wait 1 --timeout {timeout}"
    started = Clock.monotonic()
    result = run_command("run --helper hangs {options} --shrink-time {seconds}")
    expect Clock.monotonic() - started <= 1s * (seconds + 2)
    expect result.exit_code == 1 and result.stderr == ""

    text = saved_text("failures/seed-5.txt")
    saved = reproducer.parse(text)
    expect saved.seed == 5
    expect result.stdout.ends_with(
      if saved.script.steps.size == 9 {
        "not shrunk, because time ran out\n"
      } else {
        ":\n\n{text}"
      }
    )
    expect main_host()
      .edit_disk(disk => disk.files.all((path, _) => not path.ends_with("/records")))
    expect run_command("replay failures/seed-5.txt --helper hangs").exit_code == 1
  })
}

test "--shrink-time doesn't limit a run that passes" with scenarios {
  with_tool(() => {
    plan_delays("unlock 11 36", [300])
    plan = generator.generate(2, Shape { clients: 1, steps: 6, bytes: 64, wait: 100, races: 20 })
    for step in plan.steps {
      if step.request is :query(_) { write_file("/tmp/reply to {step.request.line()}", "free") }
    }

    expect run_command("run --helper sleeps {six_steps} --shrink-time 0") == CommandResult {
      stdout: """
        running 1 script from seed 2
        passed: 6 steps; blocked requests: 0 granted, 0 timed out, 0 deadlocked; races: 0

        """,
    }
  })
}

test "--shrink-time is a whole number up to 86,400, which a replay doesn't take" with scenarios {
  with_tool(() => {
    write_file("script", "clients 1\n0: unlock 0 1")
    command = each(
      "run --shrink-time 86401",
      "run --shrink-time -1",
      "run --shrink-time 1.5",
      "run --shrink-time 5s",
      "replay script --shrink-time 5",
    )
    result = run_command("{command} --helper good")
    expect result.exit_code == 2 and result.stdout == "" and result.stderr.contains("--shrink-time")
  })
}

test "a signal, or a helper that can't start, isn't taken for the end of the time" with scenarios {
  with_tool(() => {
    expect whole_failure("--seed 5 --scripts 1 --shrink-time 60", "failures/seed-5.txt")
      == whole_failure("--seed 5 --scripts 1", "failures/seed-5-2.txt")

    result = run_command("run --helper starts-once {six_steps} --shrink-time 60")
    expect result.exit_code == 1 and result.stdout.ends_with(", and shrinking\n")
    expect result.stderr.starts_with("locktest: shrinking stopped: starts-once didn't start")
  })
}
