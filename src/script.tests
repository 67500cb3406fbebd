import ./node/scatter { Policy }
import ./sim/network { Conditions }

test "each setting goes where it belongs" {
  script = parse("""
    servers 3  # Comments and blank lines are skipped.

    memory 1GiB
    memory 5MB on 2..3
    disk 1MB/s
    processor 2MB/s
    link 3MB/s on 3
    copies 2
    heirs 4
    segment 1.5kB
    latency 1ms
    jitter 7us
    loss 5%
    duplicates 6%
    timeout 2s
    seed 9
    table a on 2 tablets 2
    table b on 3 tablets 3
    """)

  config = script.config
  expect config.hardware[0] == Hardware { memory: 1 << 30, disk: 1_000_000, processor: 2_000_000 }
  expect config.hardware[2] == Hardware { ..config.hardware[0], memory: 5_000_000, link: 3_000_000 }
  expect config.policy == Policy { copies: 2, heirs: 4, segment_bytes: 1500 }
  expect config.conditions == Conditions { latency: 1ms, jitter: 7us, loss: 5, duplicates: 6 }
  expect config.timeout == 2s and config.seed == 9
  expect config.owners == [2, 2, 3, 3, 3]
  expect script.tables[1].row(7) == RowId { tablet: 3, key: 7 }
}

fn action_of(line: Str) -> Action { parse("servers 3\ntable t on 1\n{line}").steps[0].action }

const only_table = Table { name: "t", first_tablet: 0, tablets: 256 }

test action_of {
  "write t 4..6 2kB"                   => :write(only_table, Interval { first: 4, last: 6 }, :sized(2000))
  "delete t 4"                         => :write(only_table, Interval { first: 4, last: 4 }, :deleted)
  "read t 4"                           => :read(only_table, 4)
  "wait 5ms"                           => :wait(5ms)
  "settle"                             => :settle
  "crash 2..3"                         => :crash(Interval { first: 2, last: 3 })
  "isolate 2 for 1s"                   => :isolate(Interval { first: 2, last: 2 }, 1s)
  "isolate 1..3 for 1s"                => :isolate(Interval { first: 1, last: 3 }, 1s)
  "lose head of 3"                     => :damage(:lost, :head, 3, max_servers)
  "corrupt 2 copies of segment 0 of 1" => :damage(:corrupt, :segment(0), 1, 2)
}

fn mistake_in(lines: Str) -> Text {
  _ = parse("servers 3\ntable t on 1\n{lines}") catch e { return "{e.line}: {e.message}" }
  "accepted"
}

test mistake_in {
  "crash 4"                           => "3: expected a number from 1 to 3, not `4`"
  "crash 0"                           => "3: expected a number from 1 to 3, not `0`"
  "crash 3..2"                        => "3: expected a number from 3 to 3, not `2`"
  "explode 1"                         => "3: `explode 1` isn't a setting or an action"
  "lose segment 1"                    => "3: `lose segment 1` isn't a setting or an action"
  "lose segment -1 of 1"              => "3: expected a segment's number, not `-1`"
  "read u 1"                          => "3: there's no table `u`"
  "table t on 2"                      => "3: there's already a table `t`"
  "table t! on 2"                     => "3: expected a name of letters, digits, _ and -, not `t!`"
  "write t 1 0B"                      => "3: expected a size such as 8MB, not `0B`"
  "write t 1 2TB"                     => "3: expected at most 1TB, not `2TB`"
  "delete t 0..10000000"              => "3: expected at most 10000000 keys, not `0..10000000`"
  "disk 100/s"                        => "3: expected a speed such as 100MB/s, not `100/s`"
  "loss 100%"                         => "3: expected a number from 0 to 99, not `100`"
  "loss 5"                            => "3: expected a percentage such as 5%, not `5`"
  "timeout 0s"                        => "3: expected a time from 1ms to 1h, not `0s`"
  "settle\ncopies 2"                  => "4: `copies` has to come before the first action"
  "rack a! on 1..3"                   => "3: expected a name of letters, digits, _ and -, not `a!`"
  "rack a on 1..4"                    => "3: expected a number from 1 to 3, not `4`"
  "rack a on 1..2\nrack b on 2..3"    => "4: server 2 is already in rack a"
  "rack a on 1\nrack b on 3\nsettle"  => "4: server 2 is in no rack"
  "rack a on 1..3\ncrash rack b"      => "4: there's no rack b"
  "isolate rack a for 1s"             => "3: there's no rack a"
  "uplink 1GB/s"                      => "3: `uplink` needs `rack` lines before it"
  "uplink 1GB/s on rack a"            => "3: there's no rack a"
  "rack a on 1..3\nuplink 1GB/s on 1" => "4: `uplink 1GB/s on 1` isn't a setting or an action"
  "crash rack a"                      => "3: there's no rack a"
  "settle\nrack a on 1..3"            => "4: `rack` has to come before the first action"
}

expect parse("# nothing") fails ScriptError { line: 1, .. }
expect parse("\ncrash 1") fails ScriptError { line: 2, .. }

test "racks are in the order first named, and naming one again adds servers" {
  script =
    parse("servers 5\nrack b on 4..5\nrack a on 2..3\nrack b on 1\nrack a on 3\ncrash rack a")
  expect script.config.racks
    == [Rack { name: "b", servers: [4, 5, 1] }, Rack { name: "a", servers: [2, 3] }]
  expect script.steps[0].action == :crash_rack(1)
}

test "a rack line can't follow either kind of uplink line" {
  uplink = each("uplink 1GB/s", "uplink 1GB/s on rack a")
  name = each("a", "b")
  expect mistake_in("rack a on 1..2\n{uplink}\nrack {name} on 3")
    == "5: rack {name} has to get its servers before the first `uplink` line"
}

fn uplinks_after(lines: Str) -> List<Rate?> {
  parse("servers 2\nrack a on 1\nrack b on 2\n{lines}").config.racks.map(rack => rack.uplink)
}

test uplinks_after {
  "uplink 5B/s on rack b"              => [none, 5]
  "uplink 7B/s\nuplink 5B/s on rack b" => [7, 5]
  "uplink 5B/s on rack b\nuplink 7B/s" => [7, 7]
}

fn local_after(lines: Str) -> Size { parse("servers 2\n{lines}").config.policy.local }

test local_after {
  "rack a on 1..2"                                 => 0
  "local 3\nrack a on 1..2"                        => 3
  "rack a on 1..2\nuplink 1GB/s\nlocal 2\nlocal 0" => 0
  "rack a on 1..2\nlocal 5\ncopies 1\ncopies 5"    => 5
  "rack a on 1..2\nlocal 5000\nlocal 1"            => 1
}

test "a mistake about `local` gives the last `local` line" {
  racks = "rack a on 1..3"
  expect mistake_in("local 0") == "3: `local` needs racks"
  expect mistake_in("local 1\nlocal 2\ncopies 2") == "4: `local` needs racks"
  expect mistake_in("{racks}\nlocal 4") == "4: `local 4` is more than `copies 3`"
  expect mistake_in("copies 1\nlocal 2\n{racks}") == "4: `local 2` is more than `copies 1`"
  expect mistake_in("{racks}\nlocal 1\nsettle\nlocal 1")
    == "6: `local` has to come before the first action"
  expect mistake_in("{racks}\nlocal -1").starts_with("4: expected a number from 0 to ")
  expect mistake_in("{racks}\nlocal 1 on 2") == "4: `local 1 on 2` isn't a setting or an action"
}
