// What `settle` waits for.
import server/scenarios { CommandResult }
import /src/main { run_script }

with scenarios

test "`settle` doesn't wait for a crashed server's disk" {
  script = """
    servers 4
    latency 0ms
    jitter 0ms
    disk 10kB/s on 2
    memory 32GB on 3
    heirs 1
    table t on 1
    write t 1 1MB
    settle
    crash 1
    wait 250ms
    crash 2
    settle
    read t 1
    """

  expected = """
    Server 1: recovered in 366.0 ms by 1 heir
      It crashed at 20.0 ms.
      Its log has 1 segment, and none is missing.

      Phase                               Time
      noticing the crash              100.0 ms
      finding the segments              0.0 ms
      loading, sorting and replaying  264.0 ms
      scattering new copies             2.0 ms

      Bottleneck: disk on server 2
      Device       Busiest   Busy for  Average
      disk         server 2  150.0 ms  80.0 ms
      processor    server 3    4.0 ms   4.0 ms
      network out  server 3    1.0 ms   1.0 ms
      network in   server 4    1.0 ms   1.0 ms

      Heir      Tablets   Given  Had free  Ready after
      server 3      256  1.0 MB   32.0 GB     366.0 ms

    Server 2: nothing to recover
      It crashed at 270.0 ms.

    Reads
      at 390.0 ms  t 1  1.0 MB, version 1, on server 3

    Tables
      t  open  1 row on server 3

    Writes: 1 acknowledged

    """

  expect run_script(script) == CommandResult { stdout: expected }
}

// Server 2 is asked for the log first. Its disk or its rack's uplink would take 100 s.
test "`settle` doesn't wait for a server that's taken for dead, or for a lost rack's uplink" {
  (slow, loss, settled_at) = each(
    ("disk 10kB/s on 2", "isolate 2 for 150ms", "420.0"),
    ("disk 10kB/s on 2", "isolate 2 for 1s", "1,270.0"),
    ("uplink 10kB/s on rack b", "crash rack b", "100,390.0"),
  )

  script = """
    servers 4
    latency 0ms
    jitter 0ms
    rack a on 1
    rack b on 2
    rack c on 3..4
    {slow}
    memory 32GB on 3
    heirs 1
    table t on 1
    write t 1 1MB
    settle
    crash 1
    wait 250ms
    {loss}
    settle
    read t 1
    """

  report = run_script(script).stdout
  expect report.contains("at {settled_at} ms  t 1  1.0 MB, version 1, on server 3\n")
}

// Server 2's link sends a piece every 10 ms for a second, and each is 20 ms on the network.
test "`settle` doesn't follow a dead server's messages as they leave its link one by one" {
  script = """
    servers 3
    latency 20ms
    jitter 0ms
    segment 1kB
    link 100kB/s on 2
    memory 1kB on 2
    table t on 1
    write t 1..200 1kB
    settle
    crash 1
    wait 250ms
    isolate 2 for 150ms
    settle
    read t 1
    """

  report = run_script(script).stdout
  expect report.starts_with("Server 1: recovered in 451.0 ms by 1 heir\n  It crashed at 18,050.0")
  expect report.contains("at 18,530.0 ms  t 1  1.0 kB, version 1, on server 3\n")
}
