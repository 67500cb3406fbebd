// The copies that `local` keeps in their owner's rack.
import server/scenarios { CommandResult }
import /src/main { loaded, run_both, run_loaded, run_script }

with scenarios

test "a local copy goes to a peer in the owner's rack" {
  script = """
    servers 6
    rack a on 1..2
    rack b on 3..6
    copies 2
    local 1
    segment 1kB
    table t on 1
    write t 1..50 1kB
    """

  expected = """
    No server died.

    Racks
      Rack  Servers  Dead  Copies held
      a           2     0      50.0 kB
      b           4     0      50.0 kB

    Tables
      t  open  50 rows on server 1

    Writes: 50 acknowledged

    """

  expect run_script(script) == CommandResult { stdout: expected }
}

test "local copies pass no uplink" {
  script = """
    servers 6
    latency 0ms
    jitter 0ms
    local 2
    rack a on 1..3
    rack b on 4..6
    uplink 1MB/s
    table t on 1
    write t 1 1MB
    settle
    read t 1
    """

  expected = """
    No server died.

    Reads
      at 2,020.0 ms  t 1  1.0 MB, version 1, on server 1

    Racks
      Rack  Servers  Dead  Copies held
      a           3     0       2.0 MB
      b           3     0       1.0 MB

    Tables
      t  open  1 row on server 1

    Writes: 1 acknowledged

    """

  expect run_script(script) == CommandResult { stdout: expected }
}

test "a local copy that finds no peer in the owner's rack is spread" {
  script = """
    servers 7
    rack a on 1..2
    rack b on 3..4
    rack c on 5..7
    local 2
    segment 1kB
    table t on 1
    write t 1..50 1kB
    """

  expected = """
    No server died.

    Racks
      Rack  Servers  Dead  Copies held
      a           2     0      50.0 kB
      b           2     0      50.0 kB
      c           3     0      50.0 kB

    Tables
      t  open  50 rows on server 1

    Writes: 50 acknowledged

    """

  expect run_script(script) == CommandResult { stdout: expected }
}

test "local copies count toward their rack when the others are spread" {
  script = """
    servers 8
    rack a on 1..4
    rack b on 5..6
    rack c on 7..8
    copies 5
    local 1
    segment 1kB
    table t on 1
    write t 1..50 1kB
    """

  expected = """
    No server died.

    Racks
      Rack  Servers  Dead  Copies held
      a           4     0      50.0 kB
      b           2     0     100.0 kB
      c           2     0     100.0 kB

    Tables
      t  open  50 rows on server 1

    Writes: 50 acknowledged

    """

  expect run_script(script) == CommandResult { stdout: expected }
}

test "a dead peer's local copies are replaced in the owner's rack" {
  script = """
    servers 8
    rack a on 1..4
    rack b on 5..8
    local 2
    segment 1kB
    table t on 1
    write t 1..50 1kB
    wait 1s
    crash 2
    crash 5
    """

  expected = """
    Server 2: nothing to recover
      It crashed at 1,010.0 ms.

    Server 5: nothing to recover
      It crashed at 1,010.0 ms.

    Racks
      Rack  Servers  Dead  Copies held
      a           4     1     100.0 kB
      b           4     1      50.0 kB

    Tables
      t  open  50 rows on server 1

    Writes: 50 acknowledged

    """

  expect run_script(script) == CommandResult { stdout: expected }
}

test "an heir's new segments have their local copies in the heir's rack" {
  script = """
    servers 6
    latency 0ms
    jitter 0ms
    rack a on 1..3
    rack b on 4..6
    local 2
    heirs 1
    memory 1GB
    memory 2GB on 4
    link 100MB/s on 4
    table t on 1
    write t 1 1MB
    wait 1s
    crash 1
    """

  expected = """
    Server 1: recovered in 156.0 ms by 1 heir
      It crashed at 1,010.0 ms.
      Its log has 1 segment, and none is missing.

      Phase                               Time
      noticing the crash              100.0 ms
      finding the segments              0.0 ms
      loading, sorting and replaying   25.0 ms
      scattering new copies            31.0 ms

      Bottleneck: noticing the crash
      Device       Busiest   Busy for  Average
      network out  server 4   30.0 ms  15.5 ms
      disk         server 2   10.0 ms  10.0 ms
      network in   server 4   10.0 ms   3.3 ms
      processor    server 2    2.0 ms   2.0 ms

      Heir      Tablets   Given  Had free  Ready after
      server 4      256  1.0 MB    2.0 GB     156.0 ms

    Racks
      Rack  Servers  Dead  Copies held
      a           3     1       1.0 MB
      b           3     0       2.0 MB

    Tables
      t  open  1 row on server 4

    Writes: 1 acknowledged

    """

  expect run_script(script) == CommandResult { stdout: expected }
}

test "with `local` equal to `copies`, one copy still leaves the rack, and outlives it" {
  copies = each(1, 2)
  setup = "rack a on 1..3\nrack b on 4\ncopies {copies}\nlocal {copies}"
  (before, after) = run_both(loaded("", setup), loaded("crash rack a", setup))
  expect before.stdout.contains("b           1     0      60.0 kB\n")
  expect after.exit_code == 0 and after.stdout.contains("users  open  60 rows on server 4\n")
}

test "every copy is local once no server lives in another rack" {
  played = run_loaded("crash rack b", setup: "rack a on 1..3\nrack b on 4\ncopies 2\nlocal 2")
  expect played.stdout.contains("a           3     0     120.0 kB\n")
}

test "`local` without racks is a mistake" {
  expect run_script("servers 4\ntable t on 1\nlocal 1\nwrite t 1 1kB\n")
    == CommandResult { exit_code: 2, stderr: "recover: line 3: `local` needs racks\n" }
}

test "`local` above `copies` is a mistake" {
  script = "servers 8\nrack a on 1..4\nrack b on 5..8\nlocal 1\nlocal 3\ncopies 2\ntable t on 1\n"
  stderr = "recover: line 5: `local 3` is more than `copies 2`\n"
  expect run_script(script) == CommandResult { exit_code: 2, stderr }
}
