// Servers and racks that are cut off, and how their deaths are timed.
import server/scenarios { CommandResult }
import /src/main { loaded, run_both, run_loaded, run_script }

with scenarios

test "a range of servers is isolated without racks too, and each for its own time" {
  played =
    run_loaded("isolate 3 for 1s\nisolate 1..3 for 50ms\nread users 0\nwait 50ms\nread users 0")
  expect played.stdout.contains("users 0  unavailable\n")
  expect played.stdout.contains("users 0  1.0 kB, version 1, on server 1\n")
  expect played.stdout.starts_with("Server 3: nothing to recover\n")
  expect played.stdout.count("taken for dead") == 1
}

test "the report tells of an heir that died, and of a server that only seemed dead" {
  played = run_loaded("isolate 1 for 1s\nwait 150ms\ncrash 2")
  expect played.exit_code == 0
  expect played.stdout.contains("It was taken for dead at 170.0 ms, while it was still running.")
  expect played.stdout.contains("Server 2 died before its share could open.")
  expect played.stdout.contains("Server 2: nothing to recover")
}

test "a crash changes nothing once its server has been taken for dead" {
  (isolated, crashed_too) =
    run_both(loaded("isolate 1 for 1s"), loaded("isolate 1 for 1s\nwait 150ms\ncrash 1"))
  expect crashed_too == isolated
}

test "a recovery is timed from when its server was cut off, and isolations that overlap are one" {
  script = """
    servers 3
    latency 0ms
    jitter 0ms
    timeout 1s
    table t on 1 tablets 1
    write t 1 1MB
    settle
    isolate 1 for 50ms
    wait 500ms
    isolate 1 for 300ms
    wait 200ms
    isolate 1 for 5s
    """

  expected = """
    Server 1: recovered in 1,016.0 ms by 1 heir
      It was cut off at 700.0 ms.
      It was taken for dead at 1,700.0 ms, while it was still running.
      Its log has 1 segment, and none is missing.

      Phase                                 Time
      noticing the crash              1,000.0 ms
      finding the segments                0.0 ms
      loading, sorting and replaying     14.0 ms
      scattering new copies               2.0 ms

      Bottleneck: noticing the crash
      Device       Busiest   Busy for  Average
      disk         server 2   10.0 ms  10.0 ms
      processor    server 2    4.0 ms   4.0 ms
      network out  server 2    1.0 ms   1.0 ms
      network in   server 3    1.0 ms   1.0 ms

      Heir      Tablets   Given  Had free  Ready after
      server 2        1  1.0 MB   16.0 GB   1,016.0 ms

    Tables
      t  open  1 row on server 2

    Writes: 1 acknowledged

    """

  expect run_script(script) == CommandResult { stdout: expected }
}

test "a server that crashes while it's cut off is timed from then, and real waiting is named" {
  script = """
    servers 3
    latency 40ms
    jitter 0ms
    table t on 1 tablets 1
    write t 1 1MB
    settle
    isolate 1 for 1s
    wait 30ms
    crash 1
    """

  expected = """
    Server 1: recovered in 476.0 ms by 1 heir
      It was cut off at 250.0 ms.
      It crashed at 280.0 ms.
      Its log has 1 segment, and none is missing.

      Phase                               Time
      noticing the crash              140.0 ms
      finding the segments             80.0 ms
      loading, sorting and replaying   54.0 ms
      scattering new copies           202.0 ms

      Bottleneck: waiting for messages, or for other failures to be noticed
      Device       Busiest   Busy for  Average
      disk         server 2   10.0 ms  10.0 ms
      processor    server 2    4.0 ms   4.0 ms
      network out  server 2    1.0 ms   1.0 ms
      network in   server 3    1.0 ms   1.0 ms

      Heir      Tablets   Given  Had free  Ready after
      server 2        1  1.0 MB   16.0 GB     476.0 ms

    Tables
      t  open  1 row on server 2

    Writes: 1 acknowledged

    """

  expect run_script(script) == CommandResult { stdout: expected }
}

test "a server was cut off only if an isolation had begun, and not ended, when it died" {
  (actions, second_line) = each(
    ("isolate 1 for 50ms\ncrash 1", "It was cut off at 60.0 ms."),
    ("crash 1\nisolate 1 for 50ms", "It crashed at 60.0 ms."),
    ("isolate 1 for 50ms\nwait 50ms\ncrash 1", "It crashed at 110.0 ms."),
    ("isolate 1 for 110ms\nwait 110ms\nisolate 1 for 1s", "It was cut off at 60.0 ms."),
    ("isolate 1 for 0s\ncrash 1", "It crashed at 60.0 ms."),
    ("isolate 1 for 0s\ncrash 1\nisolate 1 for 50ms", "It was cut off at 60.0 ms."),
    ("isolate 1 for 50ms\nwait 50ms\ncrash 1\nisolate 1 for 1s", "It was cut off at 60.0 ms."),
    ("isolate 1 for 105ms\nwait 110ms\nisolate 1 for 1s\ncrash 1", "It crashed at 170.0 ms."),
    ("lose head of 1\nisolate 1 for 1s", "It was cut off at 60.0 ms."),
  )

  expect run_loaded(actions).stdout.lines()[1].trim() == second_line
}

test "a rack that's isolated for too long is taken for dead, and acknowledges nothing meanwhile" {
  script = """
    servers 3
    latency 0ms
    jitter 0ms
    copies 2
    rack a on 1..2
    rack b on 3
    table t on 1 tablets 1
    write t 1 1MB
    wait 1s
    write t 1 2MB
    isolate rack a for 1s
    wait 2s
    read t 1
    """

  expected = """
    Server 1: recovered in 114.0 ms by 1 heir
      It was cut off at 1,010.0 ms.
      It was taken for dead at 1,110.0 ms, while it was still running.
      Its log has 1 segment, and none is missing.

      Phase                               Time
      noticing the crash              100.0 ms
      finding the segments              0.0 ms
      loading, sorting and replaying   14.0 ms
      scattering new copies             0.0 ms

      Bottleneck: noticing the crash
      Device     Busiest   Busy for  Average
      disk       server 3   10.0 ms  10.0 ms
      processor  server 3    4.0 ms   4.0 ms

      Heir      Tablets   Given  Had free  Ready after
      server 3        1  1.0 MB   16.0 GB     114.0 ms

    Server 2: nothing to recover
      It was cut off at 1,010.0 ms.
      It was taken for dead at 1,110.0 ms, while it was still running.

    Reads
      at 3,010.0 ms  t 1  1.0 MB, version 1, on server 3

    Racks
      Rack  Servers  Dead  Copies held
      a           2     2          0 B
      b           1     0          0 B

    Tables
      t  open  1 row on server 3

    Writes: 1 acknowledged, 1 never answered

    """

  expect run_script(script) == CommandResult { stdout: expected }
}

test "an isolated rack's servers reach each other, and over no uplink" {
  script = """
    servers 2
    latency 0ms
    jitter 0ms
    rack a on 1..2
    uplink 1kB/s
    table t on 1
    write t 1 1MB
    isolate rack a for 50ms
    read t 1
    wait 50ms
    read t 1
    wait 20ms
    write t 2 1MB
    isolate 1..2 for 50ms
    wait 50ms
    read t 2
    """

  expected = """
    No server died.

    Reads
      at 10.0 ms   t 1  unavailable
      at 60.0 ms   t 1  1.0 MB, version 1, on server 1
      at 130.0 ms  t 2  no such row, on server 1

    Racks
      Rack  Servers  Dead  Copies held
      a           2     0       2.0 MB

    Tables
      t  open  2 rows on server 1

    Writes: 2 acknowledged

    """

  expect run_script(script) == CommandResult { stdout: expected }
}

test "a server that's taken for dead just as its isolation ends is timed from its death" {
  script = """
    servers 3
    latency 0ms
    jitter 0ms
    table t on 1 tablets 1
    write t 1 1MB
    settle
    isolate 1 for 100ms
    """

  expected = """
    Server 1: recovered in 16.0 ms by 1 heir
      It was taken for dead at 120.0 ms, while it was still running.
      Its log has 1 segment, and none is missing.

      Phase                              Time
      noticing the crash               0.0 ms
      finding the segments             0.0 ms
      loading, sorting and replaying  14.0 ms
      scattering new copies            2.0 ms

      Bottleneck: disk on server 2
      Device       Busiest   Busy for  Average
      disk         server 2   10.0 ms  10.0 ms
      processor    server 2    4.0 ms   4.0 ms
      network out  server 2    1.0 ms   1.0 ms
      network in   server 3    1.0 ms   1.0 ms

      Heir      Tablets   Given  Had free  Ready after
      server 2        1  1.0 MB   16.0 GB      16.0 ms

    Tables
      t  open  1 row on server 2

    Writes: 1 acknowledged

    """

  expect run_script(script) == CommandResult { stdout: expected }
}
