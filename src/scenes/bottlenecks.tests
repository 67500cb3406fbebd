// What the report names as a recovery's bottleneck. The tests on uplinks are in uplinks.tests.
import server/scenarios { CommandResult }
import /src/main { run_loaded, run_script }

with scenarios

test "a device that the script slows down is named as the bottleneck" {
  (setting, label) = each(("disk", "disk"), ("processor", "processor"), ("link", "network out"))
  played = run_loaded("crash 1", setup: "{setting} 10kB/s on 3")
  expect played.stdout.contains("Bottleneck: {label} on server 3\n")
}

// Server 4 loads server 3's two segments as well as its own, while server 3's disk is still at it.
test "a slow device stops counting once its server is taken for dead" {
  actions = "crash 1\nwait 120ms\nisolate 3 for 1s"
  played = run_loaded(actions, setup: "disk 1kB/s on 3")
  expect played.stdout.contains("Bottleneck: disk on server 4\n")
}

test "the link of the server that's being recovered isn't the bottleneck" {
  played = run_loaded("write users 60 100MB\nwait 5ms\nisolate 1 for 1s")
  expect played.stdout.contains("Bottleneck: disk on server 2\n")
  expect played.stdout.contains("network out  server 2    5.2 ms    5.2 ms\n")
}

// Server 2 is the only heir, and server 3 holds the only copy of the log.
test "a link that's busy with clients is the bottleneck only if the recovery waits behind it" {
  (busy, bottleneck) = each((4, "disk on server 3"), (3, "network out on server 3"))
  script = """
    servers 5
    heirs 1
    copies 1
    disk 10kB/s
    link 1MB/s on {busy}
    table users on 1
    table orders on {busy}
    write users 1..10 1kB
    settle
    write orders 1 4MB
    crash 1
    """

  expect run_script(script).stdout.contains("Bottleneck: {bottleneck}\n")
}

// Each disk takes 500 ms. Server 2's link takes 450 ms for a client, which delays nothing.
test "an heir's link isn't the bottleneck for clients' writes that end before its replay does" {
  setup = "table orders on 2\nlink 1MB/s on 2\ndisk 40kB/s"
  played = run_loaded("crash 1\nwait 120ms\nwrite orders 1 225kB", setup)
  expect played.stdout.contains("Bottleneck: disk on server 2\n")
}

// The heir's log is written in order, so its new rows wait 3 s behind one that's being sent.
test "an heir's link is the bottleneck if its rows wait behind a client's write" {
  script = """
    servers 5
    heirs 1
    copies 1
    disk 10kB/s
    link 1MB/s on 2
    memory 17GB on 2
    table users on 1
    table orders on 2
    write users 1..10 1kB
    settle
    write orders 1 4MB
    crash 1
    """

  expect run_script(script).stdout.contains("Bottleneck: network out on server 2\n")
}

// Server 2 has a single row, but its heir is busy with server 1 for 350 ms first.
test "a recovery that waits its turn behind another says so" {
  played = run_loaded("write orders 1 1B\nsettle\ncrash 1..2", setup: "table orders on 2")
  expect played.stdout.contains("Bottleneck: disk on server")
  expect played.stdout.contains(
    "Bottleneck: waiting for heirs that were busy with another recovery\n"
  )
}

test "disks that work one after another aren't taken for slow messages" {
  script = """
    servers 4
    latency 0ms
    jitter 0ms
    disk 10MB/s
    heirs 1
    table t on 1
    write t 1..8 1MB
    settle
    corrupt 2 copies of segment 0 of 1
    crash 1
    """

  expected = """
    Server 1: recovered in 2,572.0 ms by 1 heir
      It crashed at 50.0 ms.
      Its log has 1 segment, and none is missing.

      Phase                                 Time
      noticing the crash                100.0 ms
      finding the segments                0.0 ms
      loading, sorting and replaying  2,448.0 ms
      scattering new copies              24.0 ms

      Bottleneck: disk on server 2
      Device       Busiest   Busy for   Average
      disk         server 2  800.0 ms  800.0 ms
      processor    server 2   16.0 ms   16.0 ms
      network out  server 2   16.0 ms   12.0 ms
      network in   server 2    8.0 ms    8.0 ms

      Heir      Tablets   Given  Had free  Ready after
      server 2      256  8.0 MB   16.0 GB   2,572.0 ms

    Tables
      t  open  8 rows on server 2

    Writes: 8 acknowledged

    """

  expect run_script(script) == CommandResult { stdout: expected }
}

test "links that work one after another aren't taken for slow messages" {
  script = """
    servers 3
    latency 0ms
    jitter 0ms
    link 10MB/s
    heirs 1
    memory 32GB on 3
    table t on 1
    write t 1..8 1MB
    settle
    crash 1
    """

  expected = """
    Server 1: recovered in 3,412.0 ms by 1 heir
      It crashed at 2,410.0 ms.
      Its log has 1 segment, and none is missing.

      Phase                                 Time
      noticing the crash                100.0 ms
      finding the segments                0.0 ms
      loading, sorting and replaying  1,712.0 ms
      scattering new copies           1,600.0 ms

      Bottleneck: network out on server 2
      Device       Busiest   Busy for   Average
      network out  server 2  800.0 ms  800.0 ms
      network in   server 2  800.0 ms  800.0 ms
      disk         server 2   80.0 ms   80.0 ms
      processor    server 2   16.0 ms   16.0 ms

      Heir      Tablets   Given  Had free  Ready after
      server 3      256  8.0 MB   32.0 GB   3,412.0 ms

    Tables
      t  open  8 rows on server 3

    Writes: 8 acknowledged

    """

  expect run_script(script) == CommandResult { stdout: expected }
}
