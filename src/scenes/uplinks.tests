// How long a rack's uplink takes, and how the report shows it.
import server/scenarios { CommandResult }
import /src/main { run_script }

with scenarios

test "a rack's servers share its uplink, one whole message at a time" {
  script = """
    servers 3
    latency 0ms
    jitter 0ms
    copies 1
    rack a on 1..2
    rack b on 3
    uplink 10MB/s on rack a
    table t on 1
    table u on 2
    write t 1 5MB
    write u 1 8MB
    wait 1s
    read t 1
    read u 1
    wait 315ms
    read u 1
    """

  expected = """
    No server died.

    Reads
      at 1,010.0 ms  t 1  5.0 MB, version 1, on server 1
      at 1,010.0 ms  u 1  no such row, on server 2
      at 1,325.0 ms  u 1  8.0 MB, version 1, on server 2

    Racks
      Rack  Servers  Dead  Copies held
      a           2     0          0 B
      b           1     0      13.0 MB

    Tables
      t  open  1 row on server 1
      u  open  1 row on server 2

    Writes: 2 acknowledged

    """

  expect run_script(script) == CommandResult { stdout: expected }
}

test "a slow uplink is the bottleneck, and each direction is averaged over the racks" {
  script = """
    servers 3
    latency 0ms
    jitter 0ms
    copies 1
    segment 1GB
    rack a on 1..2
    rack b on 3
    uplink 50MB/s
    uplink 10MB/s on rack b
    table t on 1 tablets 2
    write t 0 30MB
    write t 1 20MB
    wait 10s
    crash 1
    """

  expected = """
    Server 1: recovered in 7,840.0 ms by 2 heirs
      It crashed at 10,010.0 ms.
      Its log has 2 segments, and none is missing.

      Phase                                 Time
      noticing the crash                100.0 ms
      finding the segments                0.0 ms
      loading, sorting and replaying  4,080.0 ms
      scattering new copies           3,660.0 ms

      Bottleneck: uplink out on rack b
      Device       Busiest     Busy for     Average
      uplink out   rack b    5,000.0 ms  2,800.0 ms
      uplink in    rack b    3,000.0 ms  2,000.0 ms
      disk         server 3    500.0 ms    500.0 ms
      processor    server 3    140.0 ms    100.0 ms
      network out  server 3     50.0 ms     40.0 ms
      network in   server 2     50.0 ms     40.0 ms

      Heir      Tablets    Given  Had free  Ready after
      server 2        1  30.0 MB   16.0 GB   7,840.0 ms
      server 3        1  20.0 MB   16.0 GB   5,910.0 ms

    Racks
      Rack  Servers  Dead  Copies held
      a           2     1      20.0 MB
      b           1     0      30.0 MB

    Tables
      t  open  2 rows on servers 2..3

    Writes: 2 acknowledged

    """

  expect run_script(script) == CommandResult { stdout: expected }
}

// Server 2 holds the only copy, and server 3 is the only heir. Every link and uplink that a
// megabyte passes takes a second, and the rows cross once each way.
test "in a tie, uplinks come after servers' devices, out before in, and the first rack is named" {
  script = """
    servers 3
    latency 0ms
    jitter 0ms
    copies 1
    link 1MB/s
    memory 1kB on 2
    rack z on 2
    rack a on 1
    rack a on 3
    uplink 1MB/s
    table t on 1 tablets 1
    write t 1 1MB
    settle
    crash 1
    """

  expect run_script(script).stdout.contains("""
    Device       Busiest     Busy for     Average
      network out  server 2  1,000.0 ms  1,000.0 ms
      network in   server 2  1,000.0 ms  1,000.0 ms
      uplink out   rack z    1,000.0 ms  1,000.0 ms
      uplink in    rack z    1,000.0 ms  1,000.0 ms
    """)
}

// Server 2 is the only heir. It loads its own copy, so only its new segment passes an uplink.
test "an uplink is the bottleneck if an heir's rows wait there behind a client's write" {
  (slow, device) = each(("a", "uplink out"), ("b", "uplink in"))
  script = """
    servers 3
    latency 0ms
    jitter 0ms
    memory 1kB on 3
    rack a on 1..2
    rack b on 3
    uplink 1MB/s on rack {slow}
    table t on 1 tablets 1
    table u on 2
    write t 1 10kB
    settle
    write u 1 5MB
    wait 50ms
    crash 1
    """

  report = run_script(script).stdout
  expect report.contains("Bottleneck: {device} on rack {slow}\n")

  // The write has 4,854.9 ms to go when the replay ends, and the rows then take 10 ms.
  expect report.contains("rack {slow}    4,864.9 ms")
}

// Heirs ask server 2 first. Its rack's uplink would take ten seconds, so server 3 has to step in.
test "an uplink stops counting when the last of its rack's servers is gone" {
  (loss, counted) = each(("crash rack b", "190.0"), ("isolate rack b for 1m", "290.0"))
  script = """
    servers 3
    latency 0ms
    jitter 0ms
    processor 1TB/s
    link 1TB/s
    disk 1MB/s on 3
    memory 1kB on 2
    rack a on 1
    rack b on 2
    rack c on 3
    uplink 100kB/s on rack b
    table t on 1 tablets 1
    write t 1 1MB
    settle
    crash 1
    wait 300ms
    {loss}
    """

  report = run_script(script).stdout
  expect report.contains("Bottleneck: disk on server 3\n")
  expect report.contains("uplink out   rack b      {counted} ms")
}
