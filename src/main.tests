// These tests of the command line run the real main on a simulated machine. So do those in scenes/,
// which has a file for each subject and uses the helpers here.
import server/scenarios { CommandResult, run_command }

with scenarios

// Runs the command with this script as its standard input. `stet test --thorough` damages the input
// of only a test's first scene, so each test calls just one of these helpers, once.
pub fn run_script(script: Str, arguments: Str = "") -> CommandResult {
  var result = CommandResult {}
  scenarios.run(main, autostart: false, () => { result = run_command(arguments, input: script) })
  result
}

pub fn run_loaded(actions: Str, setup: Str = "") -> CommandResult {
  run_script(loaded(actions, setup))
}

// Runs two scripts, to compare their results.
pub fn run_both(first: Str, second: Str) -> (CommandResult, CommandResult) {
  var results = (CommandResult {}, CommandResult {})
  scenarios.run(main, autostart: false, () => {
    results = (run_command("", input: first), run_command("", input: second))
  })

  results
}

// A script whose `actions` begin once server 1 has 60 rows of 1 kB, in 6 segments. A disk takes
// 100 ms to load one. `setup` has any further settings.
pub fn loaded(actions: Str, setup: Str = "") -> Text {
  """
    servers 4
    segment 10kB
    disk 100kB/s
    processor 1MB/s
    link 10MB/s
    latency 1ms
    jitter 0s
    table users on 1 tablets 6
    {setup}
    write users 0..59 1kB
    settle
    {actions}

    """
}

test "a script that can't be read exits with 2" {
  expect run_script("", arguments: "nowhere")
    == CommandResult { exit_code: 2, stderr: "recover: \"nowhere\": no such file or folder\n" }
}

test "a bad option exits with 2" { expect run_script(loaded(""), "--heirs 0").exit_code == 2 }

test "a mistake in a script is told with its line" {
  stderr = "recover: line 2: expected a number from 1 to 2, not `3`\n"
  expect run_script("servers 2\ncrash 3") == CommandResult { exit_code: 2, stderr }
}

test "losing a segment that no peer holds is a mistake" {
  stderr = "recover: line 12: no running peer has a good copy of segment 7 of server 1\n"
  expect run_loaded("lose segment 7 of 1") == CommandResult { exit_code: 2, stderr }
}

test "`--heirs` overrides the script" {
  (arguments, heirs) = each(("", "2 heirs"), ("--heirs 1", "1 heir"))
  expect run_script(loaded("crash 1", setup: "heirs 2"), arguments).stdout.contains("by {heirs}\n")
}

test "`--seed` overrides the script, and a run repeats exactly" {
  seven = loaded("crash 1", setup: "jitter 5ms\nseed 7")
  eight = loaded("crash 1", setup: "jitter 5ms\nseed 8")
  scenarios.run(main, autostart: false, () => {
    seeded = run_command("", input: seven)
    expect run_command("--seed 7", input: eight) == seeded
    expect run_command("", input: eight) != seeded
  })
}

test "a script is read from a file, and the options win" {
  script = """
    # The option wins.
    servers 3
    latency 0ms
    jitter 0ms
    heirs 2
    table t on 1 tablets 2
    write t 0..1 4MB
    settle
    crash 1
    """

  expected = """
    Server 1: recovered in 228.0 ms by 1 heir
      It crashed at 40.0 ms.
      Its log has 1 segment, and none is missing.

      Phase                               Time
      noticing the crash              100.0 ms
      finding the segments              0.0 ms
      loading, sorting and replaying  112.0 ms
      scattering new copies            16.0 ms

      Bottleneck: noticing the crash
      Device       Busiest   Busy for  Average
      disk         server 2   80.0 ms  80.0 ms
      processor    server 2   32.0 ms  32.0 ms
      network out  server 2    8.0 ms   8.0 ms
      network in   server 3    8.0 ms   8.0 ms

      Heir      Tablets   Given  Had free  Ready after
      server 2        2  8.0 MB   16.0 GB     228.0 ms

    Tables
      t  open  2 rows on server 2

    Writes: 2 acknowledged

    """

  scenarios.run(main, autostart: false, files: [("day.txt", script.bytes)], () => {
    expect run_command("day.txt --heirs 1 --seed 9") == CommandResult { stdout: expected }
  })
}
