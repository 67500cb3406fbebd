// How copies are spread over racks, and what outlives a lost rack.
import server/scenarios { CommandResult }
import /src/main { loaded, run_both, run_loaded, run_script }

with scenarios

test "a server in no rack is a mistake" {
  expect run_script("servers 4\nrack a on 1..2\nrack b on 4\ntable t on 1\n")
    == CommandResult { exit_code: 2, stderr: "recover: line 3: server 3 is in no rack\n" }
}

// With three copies, each of the three peers holds the whole log.
test "the racks come after the reads, in the order that they were named" {
  expect run_loaded("read users 0", setup: "rack b on 3..4\nrack a on 1..2").stdout.contains("""
    version 1, on server 1

    Racks
      Rack  Servers  Dead  Copies held
      b           2     0     120.0 kB
      a           2     0      60.0 kB

    Tables
    """)
}

test "a rack's copies are the good ones that the living hold for the living" {
  (faults, rack_b, rack_a) = each(
    ("lose segment 0 of 1\ncorrupt 1 copy of segment 1 of 1", "0     100.0 kB", "0      40.0 kB"),
    ("crash 4", "1      60.0 kB", "0      60.0 kB"),
    ("isolate 4 for 1s", "1      60.0 kB", "0      60.0 kB"),
    ("lose segment 0 of 1\ncrash 1", "0          0 B", "1          0 B"),
  )

  played = run_loaded(faults, setup: "rack b on 3..4\nrack a on 1..2")
  expect played.stdout.contains("  b           2     {rack_b}\n  a           2     {rack_a}\n")
}

test "copies are spread evenly over the racks, and the owner counts as one" {
  script = """
    servers 12
    latency 0ms
    jitter 0ms
    copies 5
    rack c on 9..12
    rack a on 1..2
    rack b on 5..8
    rack a on 3..4
    table t on 1
    write t 1..10 8MB
    settle
    """

  expected = """
    No server died.

    Racks
      Rack  Servers  Dead  Copies held
      c           4     0     160.0 MB
      a           4     0      80.0 MB
      b           4     0     160.0 MB

    Tables
      t  open  10 rows on server 1

    Writes: 10 acknowledged

    """

  expect run_script(script) == CommandResult { stdout: expected }
}

test "the copies that replace a lost rack's are spread evenly too" {
  script = """
    servers 12
    latency 0ms
    jitter 0ms
    copies 5
    rack a on 1..4
    rack b on 5..8
    rack c on 9..12
    table t on 1
    write t 1..10 8MB
    wait 1s
    crash rack c
    settle
    """

  expected = """
    Server 9: nothing to recover
      It crashed at 1,010.0 ms.

    Server 10: nothing to recover
      It crashed at 1,010.0 ms.

    Server 11: nothing to recover
      It crashed at 1,010.0 ms.

    Server 12: nothing to recover
      It crashed at 1,010.0 ms.

    Racks
      Rack  Servers  Dead  Copies held
      a           4     0     160.0 MB
      b           4     0     240.0 MB
      c           4     4          0 B

    Tables
      t  open  10 rows on server 1

    Writes: 10 acknowledged

    """

  expect run_script(script) == CommandResult { stdout: expected }
}

test "crashing a rack crashes its servers at once, wherever their numbers are" {
  racks = "rack a on 1\nrack b on 2..3\nrack a on 4"
  (by_rack, by_number) = run_both(loaded("crash rack a", racks), loaded("crash 1\ncrash 4", racks))
  expect by_rack.stdout.contains("users  open  60 rows on servers 2..3\n")
  expect by_rack == by_number
}

test "with one copy of each segment, a table outlives its owner's whole rack" {
  script = """
    servers 4
    latency 0ms
    jitter 0ms
    copies 1
    rack east on 1..3
    rack west on 4
    table t on 1 tablets 1
    write t 1..10 8MB
    wait 1s
    crash rack east
    """

  expected = """
    Server 1: recovered in 932.0 ms by 1 heir
      It crashed at 1,010.0 ms.
      Its log has 10 segments, and none is missing.

      Phase                               Time
      noticing the crash              100.0 ms
      finding the segments              0.0 ms
      loading, sorting and replaying  832.0 ms
      scattering new copies             0.0 ms

      Bottleneck: disk on server 4
      Device     Busiest   Busy for   Average
      disk       server 4  800.0 ms  800.0 ms
      processor  server 4  320.0 ms  320.0 ms

      Heir      Tablets    Given  Had free  Ready after
      server 4        1  80.0 MB   16.0 GB     932.0 ms

    Server 2: nothing to recover
      It crashed at 1,010.0 ms.

    Server 3: nothing to recover
      It crashed at 1,010.0 ms.

    Racks
      Rack  Servers  Dead  Copies held
      east        3     3          0 B
      west        1     0          0 B

    Tables
      t  open  10 rows on server 4

    Writes: 10 acknowledged

    """

  expect run_script(script) == CommandResult { stdout: expected }
}
