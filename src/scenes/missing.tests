// Logs whose segments or heads are lost or corrupt, or die with their holders.
import server/scenarios { CommandResult }
import /src/main { run_loaded, run_script }

with scenarios

test "missing segments are named, whether they were lost or turn out corrupt" {
  fault = each("lose", "corrupt")
  faults = [0, 1, 5].map(segment => "{fault} segment {segment} of 1\n").join("")
  expected = """
    Server 1: NOT RECOVERED, because its log is incomplete
      It crashed at 60.0 ms.
      Its log has 6 segments.
      Missing: segments 0..1, 5.

    Tables
      users  closed  not recovered from server 1

    Writes: 60 acknowledged

    """
  expect run_loaded("{faults}crash 1") == CommandResult { exit_code: 1, stdout: expected }
}

test "a corrupt segment is named beside one that was lost" {
  script = """
    servers 4
    latency 0ms
    jitter 0ms
    segment 1MB
    table t on 1
    write t 1..6 1MB
    settle
    lose segment 1 of 1
    corrupt segment 3 of 1
    corrupt 2 copies of segment 4 of 1
    crash 1
    """

  expected = """
    Server 1: NOT RECOVERED, because its log is incomplete
      It crashed at 40.0 ms.
      Its log has 6 segments.
      Missing: segments 1, 3.

    Tables
      t  closed  not recovered from server 1

    Writes: 6 acknowledged

    """

  expect run_script(script) == CommandResult { exit_code: 1, stdout: expected }
}

test "losing a segment removes its corrupt copies too" {
  faults = "corrupt 1 copy of segment 3 of 1\nlose segment 3 of 1\nlose segment 5 of 1"
  expect run_loaded("{faults}\ncrash 1").stdout.contains("Missing: segments 3, 5.\n")
}

test "a log whose tail is lost doesn't pass for a shorter one" {
  played = run_loaded("lose head of 1\nlose segment 5 of 1\ncrash 1")
  expect played.exit_code == 1
  expect played.stdout.contains("Its log has at least 5 segments.\n  Missing: the head")
}

// Server 2 is the only heir with room, and holds the only copy of segments 0 and 3.
test "segments that die with an heir are named, though no other survivor has room" {
  played = run_loaded("crash 1\nwait 120ms\ncrash 2", setup: "copies 1\nmemory 1kB on 3..4")
  expect played.stdout.starts_with("Server 1: NOT RECOVERED, because its log is incomplete\n")
  expect played.stdout.contains("Missing: segments 0, 3.\n")
}

test "every segment is missing when no server is left" {
  expect run_loaded("crash 1\nwait 120ms\ncrash 2..4").stdout.contains("Missing: segments 0..5.")
}

test "a table stays closed if every server crashes at once" {
  expect run_loaded("crash 1..4").exit_code == 1
}

test "memory isn't blamed if a segment has no good copy" {
  script = """
    servers 4
    latency 0ms
    jitter 0ms
    memory 1MB on 2..4
    table t on 1
    write t 1..8 1MB
    settle
    corrupt segment 0 of 1
    crash 1
    """

  expected = """
    Server 1: NOT RECOVERED, because its log is incomplete
      It crashed at 50.0 ms.
      Its log has 1 segment.
      Missing: segment 0.

    Tables
      t  closed  not recovered from server 1

    Writes: 8 acknowledged

    """

  expect run_script(script) == CommandResult { exit_code: 1, stdout: expected }
}

test "a log with no head has its gaps named, but not a lost tail" {
  script = """
    servers 4
    latency 0ms
    jitter 0ms
    segment 1MB
    table t on 1
    write t 1..5 1MB
    settle
    lose head of 1
    lose segment 4 of 1
    lose segment 1 of 1
    crash 1
    """

  expected = """
    Server 1: NOT RECOVERED, because its log is incomplete
      It crashed at 30.0 ms.
      Its log has at least 4 segments.
      Missing: segment 1.
      Missing: the head, so nobody can tell where the log ends.

    Tables
      t  closed  not recovered from server 1

    Writes: 5 acknowledged

    """

  expect run_script(script) == CommandResult { exit_code: 1, stdout: expected }
}

test "a segment that's lost after it was loaded still serves the next heir" {
  script = """
    servers 4
    latency 0ms
    jitter 0ms
    memory 32GB on 3
    processor 1MB/s on 3
    table t on 1 tablets 1
    write t 1 1MB
    settle
    crash 1
    wait 500ms
    lose segment 0 of 1
    crash 3
    """

  expected = """
    Server 1: recovered in 604.0 ms by 1 heir
      It crashed at 20.0 ms.
      Its log has 1 segment, and none is missing.
      Server 3 died before its share could open.

      Phase                               Time
      noticing the crash              100.0 ms
      finding the segments              0.0 ms
      loading, sorting and replaying  502.0 ms
      scattering new copies             2.0 ms

      Bottleneck: processor on server 3
      Device       Busiest   Busy for   Average
      processor    server 3  386.0 ms  195.0 ms
      disk         server 2   10.0 ms   10.0 ms
      network out  server 2    2.0 ms    2.0 ms
      network in   server 3    1.0 ms    1.0 ms

      Heir      Tablets   Given  Had free  Ready after
      server 2        1  1.0 MB   16.0 GB     604.0 ms

    Server 3: nothing to recover
      It crashed at 520.0 ms.

    Tables
      t  open  1 row on server 2

    Writes: 1 acknowledged

    """

  expect run_script(script) == CommandResult { stdout: expected }
}

test "corrupting a segment that has no good copy left is a mistake" {
  script = """
    servers 4
    table t on 1
    write t 1 1MB
    settle
    corrupt segment 0 of 1
    corrupt 1 copy of segment 0 of 1
    crash 1
    """

  stderr = "recover: line 6: no running peer has a good copy of segment 0 of server 1\n"
  expect run_script(script) == CommandResult { exit_code: 2, stderr }
}
