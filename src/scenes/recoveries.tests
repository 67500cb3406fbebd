// A recovery's phases and heirs, and what clients see of it.
import server/scenarios { CommandResult }
import /src/main { run_loaded, run_script }

with scenarios

// Each of three disks loads two segments. Each processor sorts 20 kB and replays 20 kB, and each
// link carries two new copies of 20 kB, and the pieces that don't stay on their server.
test "the whole report on a recovery" {
  expected = """
    Server 1: recovered in 349.0 ms by 3 heirs
      It crashed at 60.0 ms.
      Its log has 6 segments, and none is missing.

      Phase                               Time
      noticing the crash              110.0 ms
      finding the segments              2.0 ms
      loading, sorting and replaying  221.0 ms
      scattering new copies            16.0 ms

      Bottleneck: disk on server 2
      Device       Busiest   Busy for   Average
      disk         server 2  200.0 ms  200.0 ms
      processor    server 2   40.0 ms   40.0 ms
      network out  server 2    5.2 ms    5.2 ms
      network in   server 2    5.2 ms    5.2 ms

      Heir      Tablets    Given  Had free  Ready after
      server 2        2  20.0 kB   16.0 GB     348.0 ms
      server 3        2  20.0 kB   16.0 GB     349.0 ms
      server 4        2  20.0 kB   16.0 GB     349.0 ms

    Tables
      users  open  60 rows on servers 2..4

    Writes: 60 acknowledged

    """

  expect run_loaded("crash 1") == CommandResult { stdout: expected }
}

test "rows are unavailable during a recovery, and have their last versions after it" {
  played = run_loaded("""
    write users 1 5B
    delete users 2
    settle
    crash 1
    read users 1
    write users 1 9B
    settle
    read users 1
    read users 2
    read users 99
    """)

  expect played.exit_code == 0
  expect played.stdout.contains("users 1   unavailable\n")
  expect played.stdout.contains("users 1   5 B, version 61, on server")
  expect played.stdout.contains("users 2   deleted, version 62, on server")
  expect played.stdout.contains("users 99  no such row")
  expect played.stdout.contains("users  open  59 rows on servers 2..4\n")
  expect played.stdout.ends_with("Writes: 62 acknowledged, 1 refused as unavailable\n")
}

test "every write is accounted for" {
  played = run_loaded("write users 60..69 1kB\ncrash 1", setup: "memory 67kB")
  expect played.stdout.ends_with(
    "60 acknowledged, 7 never answered, 3 refused for lack of memory\n"
  )
}

test "a server with an empty log is recovered as soon as its crash is noticed" {
  played = run_script("servers 3\ntable users on 1\ncrash 1")
  expect played.stdout.contains("Bottleneck: noticing the crash\n\n")
  expect played.stdout.contains("users  open  0 rows on server 2\n")
}

test "a lone survivor that holds the whole log needs no network" {
  script = """
    servers 2
    latency 1ms
    jitter 0ms
    disk 1GB/s
    processor 4GB/s
    link 125MB/s
    table t on 1
    write t 1..1000 1MB
    settle
    crash 1
    """

  expected = """
    Server 1: recovered in 1,118.0 ms by 1 heir
      It crashed at 16,510.0 ms.
      Its log has 125 segments, and none is missing.

      Phase                                 Time
      noticing the crash                110.0 ms
      finding the segments                2.0 ms
      loading, sorting and replaying  1,005.0 ms
      scattering new copies               1.0 ms

      Bottleneck: disk on server 2
      Device     Busiest     Busy for     Average
      disk       server 2  1,000.0 ms  1,000.0 ms
      processor  server 2    500.0 ms    500.0 ms

      Heir      Tablets   Given  Had free  Ready after
      server 2      256  1.0 GB   16.0 GB   1,118.0 ms

    Tables
      t  open  1,000 rows on server 2

    Writes: 1,000 acknowledged

    """

  expect run_script(script) == CommandResult { stdout: expected }
}

// Server 2 loads the only segment. Its link carries server 3's piece, and then its own new copy.
test "a holder keeps its own piece, and sends the other heir's over its link" {
  script = """
    servers 3
    latency 0ms
    jitter 0ms
    disk 1GB/s
    processor 2GB/s
    link 100MB/s
    segment 1GB
    table t on 1 tablets 2
    write t 1..100 1MB
    settle
    crash 1
    """

  expected = """
    Server 1: recovered in 2,275.0 ms by 2 heirs
      It crashed at 3,010.0 ms.
      Its log has 1 segment, and none is missing.

      Phase                                 Time
      noticing the crash                100.0 ms
      finding the segments                0.0 ms
      loading, sorting and replaying  1,175.0 ms
      scattering new copies           1,000.0 ms

      Bottleneck: network out on server 2
      Device       Busiest     Busy for   Average
      network out  server 2  1,000.0 ms  750.0 ms
      network in   server 3  1,000.0 ms  750.0 ms
      disk         server 2    100.0 ms  100.0 ms
      processor    server 2     75.0 ms   50.0 ms

      Heir      Tablets    Given  Had free  Ready after
      server 2        1  50.0 MB   16.0 GB   1,750.0 ms
      server 3        1  50.0 MB   16.0 GB   2,275.0 ms

    Tables
      t  open  100 rows on servers 2..3

    Writes: 100 acknowledged

    """

  expect run_script(script) == CommandResult { stdout: expected }
}

// The slow heir takes 4 s to sort 20 kB and replay 20 kB, but scatters its rows as fast as ever.
test "the replay phase ends with the slowest heir, wherever it is in the list" {
  slow = each(2..=4)
  played = run_loaded("crash 1", setup: "processor 10kB/s on {slow}")
  expect played.stdout.contains("loading, sorting and replaying  4,101.0 ms\n")
  expect played.stdout.contains("scattering new copies              15.0 ms\n")
}

test "an heir that takes two shares is counted once" {
  played = run_loaded("crash 1\nwait 120ms\ncrash 3")
  expect played.stdout.contains("by 2 heirs\n")
  expect played.stdout.count("2  20.0 kB") == 3
}

// Server 4 has a share of each recovery, and ends the first while server 3 is still replaying.
test "an heir goes on to its next share while a slower heir is still working" {
  script = """
    servers 4
    latency 0ms
    jitter 0ms
    segment 1GB
    processor 10MB/s on 3
    table a on 1 tablets 2
    table b on 2 tablets 1
    write a 0 20MB
    write a 1 10MB
    write b 0 5MB
    settle
    crash 1..2
    """

  expected = """
    Server 1: recovered in 4,340.0 ms by 2 heirs
      It crashed at 130.0 ms.
      Its log has 2 segments, and none is missing.

      Phase                                 Time
      noticing the crash                100.0 ms
      finding the segments                0.0 ms
      loading, sorting and replaying  4,200.0 ms
      scattering new copies              40.0 ms

      Bottleneck: processor on server 3
      Device       Busiest     Busy for     Average
      processor    server 3  4,000.0 ms  2,020.0 ms
      disk         server 3    200.0 ms    150.0 ms
      network out  server 3     20.0 ms     15.0 ms
      network in   server 4     20.0 ms     15.0 ms

      Heir      Tablets    Given  Had free  Ready after
      server 3        1  20.0 MB   16.0 GB   4,340.0 ms
      server 4        1  10.0 MB   16.0 GB   2,320.0 ms

    Server 2: recovered in 4,830.0 ms by 1 heir
      It crashed at 130.0 ms.
      Its log has 1 segment, and none is missing.

      Phase                                 Time
      noticing the crash                100.0 ms
      finding the segments                0.0 ms
      loading, sorting and replaying  4,720.0 ms
      scattering new copies              10.0 ms

      Bottleneck: processor on server 3
      Device       Busiest     Busy for     Average
      processor    server 3  2,430.0 ms  1,220.0 ms
      disk         server 3     50.0 ms     50.0 ms
      network out  server 3      5.0 ms      5.0 ms
      network in   server 3      5.0 ms      5.0 ms

      Heir      Tablets   Given  Had free  Ready after
      server 4        1  5.0 MB   16.0 GB   4,830.0 ms

    Tables
      a  open  2 rows on servers 3..4
      b  open  1 row on server 4

    Writes: 3 acknowledged

    """

  expect run_script(script) == CommandResult { stdout: expected }
}

test "a table is partly closed if one of its heirs is lost later" {
  played = run_loaded("crash 1\nsettle\nlose head of 2\ncrash 2")
  expect played.exit_code == 1
  expect played.stdout.contains(
    "partly closed  40 rows on servers 3..4; the rest not recovered from server 2\n"
  )
}

// Server 3 rebuilds ten of server 2's rows, and then has no room for the ten that server 4 drops.
test "rows that an heir kept from a recovery that never opened aren't counted or served" {
  actions = "crash 1\nsettle\ncrash 2\nwait 120ms\ncrash 4\nsettle\nread users 0\nread users 3"
  played = run_loaded(actions, setup: "memory 30kB on 3")
  expect played.stdout.contains("No room was found for 10.0 kB, in 1 tablet.")
  expect played.stdout.contains("users 0  unavailable\n")
  expect played.stdout.contains("users 3  unavailable\n")
  expect played.stdout.contains(
    "partly closed  20 rows on server 3; the rest not recovered from servers 2, 4\n"
  )
}

test "a recovery that opened is still reported as recovered when no server is left" {
  script = """
    servers 2
    latency 0ms
    jitter 0ms
    table t on 1 tablets 1
    write t 1 1MB
    settle
    crash 1
    settle
    crash 2
    """

  expected = """
    Server 1: recovered in 114.0 ms by 1 heir
      It crashed at 20.0 ms.
      Its log has 1 segment, and none is missing.

      Phase                               Time
      noticing the crash              100.0 ms
      finding the segments              0.0 ms
      loading, sorting and replaying   14.0 ms
      scattering new copies             0.0 ms

      Bottleneck: noticing the crash
      Device     Busiest   Busy for  Average
      disk       server 2   10.0 ms  10.0 ms
      processor  server 2    4.0 ms   4.0 ms

      Heir      Tablets   Given  Had free  Ready after
      server 2        1  1.0 MB   16.0 GB     114.0 ms

    Server 2: NOT RECOVERED, because its log is incomplete
      It crashed at 140.0 ms.
      Its log has at least 0 segments.
      Missing: the head, so nobody can tell where the log ends.

    Tables
      t  closed  not recovered from server 2

    Writes: 1 acknowledged

    """

  expect run_script(script) == CommandResult { exit_code: 1, stdout: expected }
}

test "deletions and rewrites outlive a recovery, and later versions count on from them" {
  script = """
    servers 3
    latency 0ms
    jitter 0ms
    segment 1MB
    table t on 1 tablets 1
    write t 1..3 1MB
    delete t 1..2
    write t 2 500kB
    settle
    crash 1
    read t 2
    settle
    read t 1
    read t 2
    read t 3
    read t 4
    write t 1 2MB
    settle
    read t 1
    """

  expected = """
    Server 1: recovered in 127.0 ms by 1 heir
      It crashed at 30.0 ms.
      Its log has 4 segments, and none is missing.

      Phase                               Time
      noticing the crash              100.0 ms
      finding the segments              0.0 ms
      loading, sorting and replaying   24.0 ms
      scattering new copies             3.0 ms

      Bottleneck: noticing the crash
      Device       Busiest   Busy for  Average
      disk         server 2   20.0 ms  17.5 ms
      processor    server 2   11.0 ms   7.0 ms
      network out  server 2    1.5 ms   1.5 ms
      network in   server 2    1.5 ms   1.5 ms

      Heir      Tablets   Given  Had free  Ready after
      server 2        1  3.5 MB   16.0 GB     127.0 ms

    Reads
      at 30.0 ms   t 2  unavailable
      at 160.0 ms  t 1  deleted, version 4, on server 2
      at 160.0 ms  t 2  500.0 kB, version 6, on server 2
      at 160.0 ms  t 3  1.0 MB, version 3, on server 2
      at 160.0 ms  t 4  no such row, on server 2
      at 170.0 ms  t 1  2.0 MB, version 7, on server 2

    Tables
      t  open  3 rows on server 2

    Writes: 7 acknowledged

    """

  expect run_script(script) == CommandResult { stdout: expected }
}

test "a partly closed table serves the rest of its rows, and each kind of refusal is counted" {
  script = """
    servers 3
    latency 0ms
    jitter 0ms
    memory 3MB on 1
    table t on 1 tablets 2
    write t 0..3 1MB
    settle
    crash 1
    write t 9 1MB
    settle
    lose head of 2
    crash 2
    settle
    read t 0
    read t 1
    """

  expected = """
    Server 1: recovered in 144.0 ms by 2 heirs
      It crashed at 20.0 ms.
      Its log has 1 segment, and none is missing.

      Phase                               Time
      noticing the crash              100.0 ms
      finding the segments              0.0 ms
      loading, sorting and replaying   40.0 ms
      scattering new copies             4.0 ms

      Bottleneck: noticing the crash
      Device       Busiest   Busy for  Average
      disk         server 2   30.0 ms  30.0 ms
      processor    server 2   10.0 ms   6.0 ms
      network out  server 2    3.0 ms   2.0 ms
      network in   server 3    3.0 ms   2.0 ms

      Heir      Tablets   Given  Had free  Ready after
      server 2        1  2.0 MB   16.0 GB     144.0 ms
      server 3        1  1.0 MB   16.0 GB     142.0 ms

    Server 2: NOT RECOVERED, because its log is incomplete
      It crashed at 170.0 ms.
      Its log has at least 1 segment.
      Missing: the head, so nobody can tell where the log ends.

    Reads
      at 270.0 ms  t 0  unavailable
      at 270.0 ms  t 1  1.0 MB, version 2, on server 3

    Tables
      t  partly closed  1 row on server 3; the rest not recovered from server 2

    Writes: 3 acknowledged, 1 refused as unavailable, 1 refused for lack of memory

    """

  expect run_script(script) == CommandResult { exit_code: 1, stdout: expected }
}
