// How tablets fit in the survivors' memory, and what the report says when they don't.
import server/scenarios { CommandResult }
import /src/main { run_loaded, run_script }

with scenarios

test "survivors take what they have room for" {
  tight = run_loaded("crash 1", setup: "memory 10kB on 2..3\nmemory 40kB on 4")
  expect tight.exit_code == 0
  expect tight.stdout.contains("server 3        1  10.0 kB   10.0 kB")
  expect tight.stdout.contains("server 4        4  40.0 kB   40.0 kB")
}

test "one byte too little keeps the table closed" {
  short = run_loaded("crash 1", setup: "memory 10kB on 2..3\nmemory 39999B on 4")
  expect short.exit_code == 1
  expect short.stdout.contains("No room was found for 10.0 kB, in 1 tablet.")
}

test "tablets open if they fit, though the largest can't go to the roomiest survivor" {
  script = """
    servers 3
    latency 0ms
    jitter 0ms
    heirs 1
    segment 1GB
    memory 109MB on 2
    memory 99MB on 3
    table t on 1 tablets 3
    write t 0 60MB
    write t 1..2 50MB
    settle
    crash 1
    settle
    read t 0
    read t 1
    """

  expected = """
    Server 1: recovered in 1,900.0 ms by 2 heirs
      It crashed at 490.0 ms.
      Its log has 2 segments, and none is missing.

      Phase                                 Time
      noticing the crash                100.0 ms
      finding the segments                0.0 ms
      loading, sorting and replaying  1,600.0 ms
      scattering new copies             200.0 ms

      Bottleneck: disk on server 3
      Device       Busiest     Busy for   Average
      disk         server 3  1,000.0 ms  800.0 ms
      processor    server 2    320.0 ms  320.0 ms
      network out  server 2    160.0 ms  160.0 ms
      network in   server 2    160.0 ms  160.0 ms

      Heir      Tablets     Given  Had free  Ready after
      server 2        2  100.0 MB  109.0 MB   1,900.0 ms
      server 3        1   60.0 MB   99.0 MB   1,560.0 ms

    Reads
      at 2,390.0 ms  t 0  60.0 MB, version 1, on server 3
      at 2,390.0 ms  t 1  50.0 MB, version 2, on server 2

    Tables
      t  open  3 rows on servers 2..3

    Writes: 3 acknowledged

    """

  expect run_script(script) == CommandResult { stdout: expected }
}

test "twelve tablets open on survivors that have not a byte to spare" {
  script = """
    servers 4
    latency 0ms
    jitter 0ms
    segment 1GB
    memory 391MB on 2
    memory 151MB on 3
    memory 199MB on 4
    table t on 1 tablets 12
    write t 0 68MB
    write t 1 80MB
    write t 2 94MB
    write t 3 88MB
    write t 4 66MB
    write t 5 43MB
    write t 6 32MB
    write t 7 99MB
    write t 8 10MB
    write t 9 18MB
    write t 10 46MB
    write t 11 97MB
    settle
    crash 1
    """

  expected = """
    Server 1: recovered in 10,913.0 ms by 3 heirs
      It crashed at 2,980.0 ms.
      Its log has 2 segments, and none is missing.

      Phase                                 Time
      noticing the crash                100.0 ms
      finding the segments                0.0 ms
      loading, sorting and replaying  9,640.0 ms
      scattering new copies           1,173.0 ms

      Bottleneck: disk on server 3
      Device       Busiest     Busy for     Average
      disk         server 3  6,730.0 ms  3,705.0 ms
      processor    server 3  1,648.0 ms    988.0 ms
      network out  server 2    850.0 ms    690.7 ms
      network in   server 2    741.0 ms    690.7 ms

      Heir      Tablets     Given  Had free  Ready after
      server 2        5  391.0 MB  391.0 MB  10,913.0 ms
      server 3        4  151.0 MB  151.0 MB   9,151.0 ms
      server 4        3  199.0 MB  199.0 MB   9,688.0 ms

    Tables
      t  open  12 rows on servers 2..4

    Writes: 12 acknowledged

    """

  expect run_script(script) == CommandResult { stdout: expected }
}

test "tablets that fit in no division stay closed, though there's room for their total" {
  script = """
    servers 3
    latency 0ms
    jitter 0ms
    memory 109MB on 2
    memory 99MB on 3
    table t on 1 tablets 3
    write t 0..2 60MB
    settle
    crash 1
    """

  expected = """
    Server 1: NOT RECOVERED, for lack of memory
      It crashed at 550.0 ms.
      Its log has 3 segments, and none is missing.
      No room was found for 60.0 MB, in 1 tablet.
      Waiting for room: 180.0 MB. The largest tablet has 60.0 MB, in table t.
      Free on survivors: 208.0 MB. The most on one is 109.0 MB.

    Tables
      t  closed  not recovered from server 1

    Writes: 3 acknowledged

    """

  expect run_script(script) == CommandResult { exit_code: 1, stdout: expected }
}

test "a failure for lack of memory says what's waiting, what's free and which table is at fault" {
  script = """
    servers 4
    latency 0ms
    jitter 0ms
    memory 10MB on 2..4
    table small on 1
    table big on 1
    table other on 2
    write small 1 1MB
    write big 1 11MB
    write other 1 4MB
    settle
    crash 1
    """

  expected = """
    Server 1: NOT RECOVERED, for lack of memory
      It crashed at 60.0 ms.
      Its log has 2 segments, and none is missing.
      No room was found for 11.0 MB, in 1 tablet.
      Waiting for room: 12.0 MB. The largest tablet has 11.0 MB, in table big.
      Free on survivors: 26.0 MB. The most on one is 10.0 MB.

    Tables
      small  closed  not recovered from server 1
      big    closed  not recovered from server 1
      other  open    1 row on server 2

    Writes: 3 acknowledged

    """

  expect run_script(script) == CommandResult { exit_code: 1, stdout: expected }
}

// Server 3 has 40 MB to offer while it replays table a, and 80 MB once it has dropped a version.
test "the room that's lacking is counted once the other recoveries have ended" {
  script = """
    servers 3
    latency 0ms
    jitter 0ms
    memory 100MB on 3
    table a on 1 tablets 1
    table b on 2 tablets 2
    write a 0 40MB
    write a 0 20MB
    write b 0..1 50MB
    settle
    crash 1..2
    """

  expected = """
    Server 1: recovered in 780.0 ms by 1 heir
      It crashed at 330.0 ms.
      Its log has 2 segments, and none is missing.

      Phase                               Time
      noticing the crash              100.0 ms
      finding the segments              0.0 ms
      loading, sorting and replaying  680.0 ms
      scattering new copies             0.0 ms

      Bottleneck: disk on server 3
      Device     Busiest   Busy for   Average
      disk       server 3  600.0 ms  600.0 ms
      processor  server 3  240.0 ms  240.0 ms

      Heir      Tablets    Given  Had free  Ready after
      server 3        1  60.0 MB  100.0 MB     780.0 ms

    Server 2: NOT RECOVERED, for lack of memory
      It crashed at 330.0 ms.
      Its log has 2 segments, and none is missing.
      No room was found for 50.0 MB, in 1 tablet.
      Waiting for room: 100.0 MB. The largest tablet has 50.0 MB, in table b.
      Free on survivors: 80.0 MB. The most on one is 80.0 MB.

    Tables
      a  open    1 row on server 3
      b  closed  not recovered from server 2

    Writes: 4 acknowledged

    """

  expect run_script(script) == CommandResult { exit_code: 1, stdout: expected }
}

// Table b would fit on server 3, but that keeps 8 MB of table a, which will never open.
test "a recovery has only the room that others leave, even those that failed" {
  script = """
    servers 5
    memory 6MB on 2
    memory 10MB on 3..4
    memory 1MB on 5
    table a on 1
    table b on 2
    write a 1..2 8MB
    write b 1 6MB
    settle
    crash 1
    wait 150ms
    crash 4
    settle
    crash 2
    """

  report = run_script(script).stdout
  expect report.starts_with("Server 1: NOT RECOVERED, for lack of memory\n")
  expect report.contains("Server 2: NOT RECOVERED, for lack of memory\n")
}

test "the report tells of an heir that clients filled up before its offer came" {
  setup = "table orders on 2\nmemory 25kB on 2"
  played = run_loaded("crash 1\nwait 112ms\nwrite orders 1..6 1kB", setup)
  expect played.stdout.contains("Server 2 declined its share, since it no longer had the room.")
  expect played.stdout.contains("users   open  60 rows on servers 2..4\n")
}

// Server 2 is the first heir. Server 3 takes its share over, by when a client has written 30 kB.
test "what an heir had free counts the writes since its last report" {
  setup = "heirs 1\nmemory 200kB on 2\nmemory 100kB on 3\nmemory 1kB on 4\ntable orders on 3"
  played = run_loaded("crash 1\nwait 120ms\nwrite orders 1 30kB\ncrash 2", setup)
  expect played.stdout.contains("server 3        6  60.0 kB   70.0 kB")
}

test "memory isn't blamed when no server is left" {
  empty = run_script("servers 2\nlatency 5ms\ntable t on 1\ncrash 1\nwait 120ms\ncrash 2")
  expect empty.stdout.starts_with("Server 1: NOT RECOVERED, because no server is left\n")
}

test "a share that its heir declines opens on another survivor" {
  script = """
    servers 3
    latency 5ms
    jitter 0ms
    memory 10MB on 2
    memory 9MB on 3
    table t on 1 tablets 1
    table u on 2
    write t 1 8MB
    settle
    crash 1
    wait 122ms
    write u 1 3MB
    """

  expected = """
    Server 1: recovered in 314.0 ms by 1 heir
      It crashed at 60.0 ms.
      Its log has 1 segment, and none is missing.
      Server 2 declined its share, since it no longer had the room.

      Phase                               Time
      noticing the crash              110.0 ms
      finding the segments             10.0 ms
      loading, sorting and replaying  153.0 ms
      scattering new copies            41.0 ms

      Bottleneck: noticing the crash
      Device       Busiest   Busy for  Average
      disk         server 2   80.0 ms  80.0 ms
      processor    server 2   16.0 ms  16.0 ms
      network out  server 2    8.0 ms   8.0 ms
      network in   server 2    8.0 ms   8.0 ms

      Heir      Tablets   Given  Had free  Ready after
      server 3        1  8.0 MB    9.0 MB     314.0 ms

    Tables
      t  open  1 row on server 3
      u  open  1 row on server 2

    Writes: 2 acknowledged

    """

  expect run_script(script) == CommandResult { stdout: expected }
}
