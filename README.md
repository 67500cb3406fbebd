# Scattered log recovery

This program simulates a cluster of database servers that keep their data in memory. You give it a
script of writes and failures. When a server dies, the survivors rebuild its tables in parallel, and a
report shows how long that took, what held it up and whether any data is missing. You can use it to see
how the number of servers, their hardware and their racks change the time that a recovery takes.

## A first run

This script is [examples/first.txt](examples/first.txt). It writes 100,000 rows to a table on server 1,
waits for those writes to finish, and then crashes that server.

    # Three survivors rebuild a server that held 400 MB.
    servers 4
    table users on 1
    write users 1..100000 4kB
    settle
    crash 1

Build the program, and run it on the script.

    stet build
    tmp/main examples/first.txt

It prints this report.

    Server 1: recovered in 1,937.9 ms by 3 heirs
      It crashed at 1,630.0 ms.
      Its log has 50 segments, and none is missing.

      Phase                                 Time
      noticing the crash                110.0 ms
      finding the segments                0.1 ms
      loading, sorting and replaying  1,394.7 ms
      scattering new copies             433.1 ms

      Bottleneck: disk on server 2
      Device       Busiest     Busy for     Average
      disk         server 2  1,360.0 ms  1,333.3 ms
      processor    server 2    540.7 ms    533.3 ms
      network out  server 2    359.1 ms    355.6 ms
      network in   server 4    357.5 ms    355.6 ms

      Heir      Tablets     Given  Had free  Ready after
      server 2       86  134.4 MB   16.0 GB   1,937.9 ms
      server 3       85  132.8 MB   16.0 GB   1,931.6 ms
      server 4       85  132.8 MB   16.0 GB   1,923.5 ms

    Tables
      users  open  100,000 rows on servers 2..4

    Writes: 100,000 acknowledged

The table was out of reach for about two seconds, and the survivors' disks took most of that time. An
*heir* is a survivor that takes over a part of the dead server's tables, and a *tablet* is one of the
slices that a table is divided into. A *segment* is a piece of the server's log of writes.

To compare that with a single replacement server, add `--heirs 1`, and the recovery takes 2,730.7 ms. To
get other random choices, add `--seed 2`. Both options override the script. The same script and seed
always give the same report.

If you name no file, the program reads standard input. It exits with 0 if every table ends up open, 1 if
any doesn't, 2 for a bad script and 3 if it can't print.

## How a recovery works

1. Each server is the *owner* of some tablets, and keeps every write to them in a log of numbered
   segments. It sends copies of each segment to other servers, its *peers*, which it chooses at random.
   A peer that has a copy is a *holder* of that segment. A segment is *sealed* once it has its entries.
2. The log always ends in a *head*, which is an empty segment that marks the end. The head carries the
   owner's *plan*, which divides its tablets into a *share* for each heir.
3. Each server sends heartbeats to a *coordinator*, which takes a silent server for dead. Each peer then
   stops accepting that server's segments, and lists those that it holds. This is the *census*. The log
   is whole if a head and every segment below it turn up.
4. The coordinator *places* the shares, which means that it fits them to the survivors' free memory. It
   then offers each share to its heir as a *job*.
5. The holders load their segments and sort the entries by heir. Each heir *replays* its pieces in
   whatever order they come, and the highest version of each row wins. It adds the result to its own
   log, and sends copies of that to its peers.
6. When every heir is ready, the tables open together.

## Scripts

A script has one setting or action on each line, and `#` starts a comment. `servers` comes first, and
settings come before actions. There are more scripts in [examples/](examples).

| Setting | Default | Meaning |
|-|-|-|
| `servers 12` | | How many servers there are. They are numbered from 1 |
| `table users on 1` | | A table and its owner. Add `tablets 64` to choose how many tablets it has (256 by default) |
| `copies 2` | 3 | How many peers hold each segment |
| `segment 1MB` | 8MB | The size of a full segment |
| `heirs 4` | every peer | How many survivors a plan divides the tables among |
| `memory 2GB` | 16GB | Add `on 3` or `on 3..5` to this or the next three, to set just those servers |
| `disk 20MB/s` | 100MB/s | Loading segments |
| `processor 1GB/s` | 500MB/s | Sorting and replaying entries |
| `link 125MB/s` | 1GB/s | The network, in each direction |
| `rack east on 1..4` | no racks | Puts servers in a [rack](#racks). Repeating the name adds more |
| `local 2` | 0 | How many of a segment's `copies` [stay in its owner's rack](#local-copies). Later lines win |
| `uplink 1GB/s` | no limit | Every rack's uplink, in each direction. Add `on rack east` to set just one. Later lines win |
| `latency 1ms`, `jitter 2ms` | 50us, 20us | A message's delay, and the most that's added at random |
| `loss 5%`, `duplicates 5%` | 0% | Messages that are lost or doubled, up to 99% |
| `timeout 1s` | 100ms | The silence after which a server is taken for dead |
| `seed 7` | 1 | For every random choice |

| Action | Meaning |
|-|-|
| `write users 1..500 4kB`, `delete users 7` | Starts writing or deleting rows. A row has only a size and a version |
| `read users 7` | Adds the row, as it is now, to the report |
| `wait 30ms` | Lets time pass. Only this and `settle` do, so writes need one before a crash |
| `settle` | Waits until all writes, recoveries and isolations have ended. Every script ends with it implied |
| `crash 1`, `crash 2..4`, `crash rack east` | Stops servers for good |
| `isolate 1 for 200ms`, `isolate 2..4 for 50ms` | Cuts each of those servers off alone. Isolations that overlap each last their own time |
| `isolate rack east for 50ms` | Cuts a rack off from all outside it, even the coordinator and clients. Its servers still reach each other |
| `lose segment 4 of 1`, `lose head of 1` | Removes every copy of a segment of server 1's log. Segments count from 0 |
| `corrupt 2 copies of segment 4 of 1` | Leaves copies that fail when they're read. `lose` takes a count too, and takes good copies first |

`settle` waits for every isolation to end, even a dead server's. It doesn't wait for a dead server's
disk, processor or link, nor for its messages in its own rack's uplink, whether it crashed or was taken
for dead. Those messages still keep their turn.

What a server sends to itself arrives at once, and just once. It takes no link time, and `latency`,
`jitter`, `loss`, `duplicates` and `isolate` don't touch it.

## Reading the report

The report has a section for each dead server. After those come the script's reads, its racks, the state
of each table and a count of the writes.

**Times.** A recovery is timed from when its server crashed or was taken for dead, whichever came first.
If the server was isolated then, alone or with its rack, the report adds a line like "It was cut off at
700.0 ms." The recovery time, "noticing the crash" and "Ready after" count from that moment, when the
isolation began. Isolations that overlap or touch count as one.

**Missing segments.** If a server isn't recovered, "Missing" names the segments that its recovery
couldn't get. It also names every other segment, among those that the report counts in the log, of which
no living server has a good copy when the script ends. If it names any, the reason given is that the log
is incomplete, even if memory is short too.

**Lack of memory.** These lines show whether there's too little memory in all, or a tablet that's too large.

      No room was found for 11.0 MB, in 1 tablet.
      Waiting for room: 12.0 MB. The largest tablet has 11.0 MB, in table big.
      Free on survivors: 26.0 MB. The most on one is 10.0 MB.

"Waiting" is all of that recovery's tablets that have no heir. If several are the largest, the table
that was declared first is named. "Free" is what living servers have when the script ends.

## Racks

The servers in a rack can fail together, and they share one *uplink* to the other racks. If a script has
any racks, every server is in exactly one, and the `rack` lines come before any `uplink` line. The
coordinator and clients are in none. [examples/lost-rack.txt](examples/lost-rack.txt) loses a rack:

    servers 12
    rack east on 1..4
    rack west on 5..8
    rack north on 9..12
    uplink 1GB/s
    uplink 100MB/s on rack north
    copies 2
    table users on 1
    table orders on 2

    write users 1..100000 4kB
    write orders 1..20000 10kB
    settle

    crash rack east

Both tables open again. These are parts of its report.

    Server 1: recovered in 4,379.2 ms by 8 heirs

      Bottleneck: uplink in on rack north
      Device       Busiest       Busy for     Average
      uplink in    rack north  4,019.7 ms  2,201.8 ms
      uplink out   rack north  3,839.6 ms  2,112.8 ms
      disk         server 12     640.0 ms    500.0 ms

    Racks
      Rack   Servers  Dead  Copies held
      east         4     4          0 B
      west         4     0     544.0 MB
      north        4     0     656.0 MB

- **Copies.** Unless it's [local](#local-copies), each goes to a random peer in one of the racks that have
  the fewest copies of that segment so far, where the owner counts as one. A rack with no living peer
  left to take one is passed over. So even with `copies 1`, losing one rack and nothing else loses no
  acknowledged write. Heirs are chosen, and holders asked, without regard to racks.
- **Uplinks.** Log bytes that go between racks pass the sender's link, its rack's uplink out, the
  network, the receiver's rack's uplink in and the receiver's link. Each direction carries one whole
  message at a time, in order of arrival. Traffic inside a rack never touches an uplink, and nor do
  heartbeats or other messages that take no link time. An uplink with no limit isn't reported.
- **The report.** An uplink's average is over the racks that used theirs. In a tie, uplinks come after
  the servers' devices, out before in, and the rack that was named first is the busiest. "Copies held"
  is the bytes of the good copies that a rack's living servers hold, at the end, of living servers' logs.

### Local copies

With four racks or more, all three copies of a segment cross its owner's uplink. `local 2` keeps two of
them on peers in the owner's rack. They're part of `copies`, and the owner isn't one of them.
[examples/local-copies.txt](examples/local-copies.txt) recovers 8 GB on 100 servers in ten racks:

| | Recovered in | Scattering new copies |
|-|-|-|
| `local 0` | 3,845.6 ms | 2,821.3 ms |
| `local 2` | 2,054.4 ms | 1,011.8 ms |

- While the owner's rack has fewer holders of a segment than `local`, the next copy goes to a random
  living peer there that has none. If there's no such peer, it's spread like the others, and the local
  ones count toward their rack. This goes for heads too, for copies that replace a dead peer's, and for
  an heir's new segments, whose owner is the heir.
- **One copy always leaves the rack,** while a server lives in another. So with `copies 3`, `local 3` acts
  as `local 2`, and with `copies 1`, `local 1` changes nothing. Losing one rack and nothing else still
  loses no write, but it may leave just one copy of a segment.
- `local` may stand anywhere among the settings. A script is bad if it has no racks and a `local` line, even
  `local 0`, or if its `local` is more than its `copies`. The message gives the last `local` line.

## Limits

- **Sizes.** A script has from 2 to 1,000 servers, and a table has at most 10,000 tablets. A row or a
  segment is at most 1TB, a time is at most 1h, and a line has at most ten million keys.
- **Tight memory.** Tablets are placed greedily. If that fails, and at most 12 of a recovery's waiting
  tablets hold any bytes, they're placed whenever some division fits in the room that other recoveries
  leave, even failed ones. With more than 12, a recovery can fail for lack of memory though a division fits.
- **Long latencies.** A `latency` as long as the `timeout` gets every server taken for dead before the
  first action. With one above a tenth of the `timeout`, a script can end just before a death that it has
  caused, and a last `wait` shows it.
- **Deaths that aren't timed from a cut-off.** A server that's taken for dead as its isolation ends, or
  later, or through `loss`, is timed from its death. So it seems to recover faster than a crashed one.
- **Slow scripts.** Some scripts are slow to simulate, above all on 1,000 servers.
  - Ten million rows on 1,000 servers take about 30 s and 6 GB of real memory.
  - Every segment gets a new plan, so writing 15,000 segments in 10,000 tablets takes about 8 s.
    Recovering them on 1,000 servers took about 75 s.
  - On 1,000 servers, isolating a rack for an hour took about 60 s, and 250 crashes in turn about 10 s.
  - Every heartbeat is simulated, so raise `timeout` for a script whose hardware is so slow that it
    lasts many hours.
  - A recovery with more than 12 waiting tablets that only just fails to fit is placed again whenever
    any job ends, so dozens of those on 1,000 servers can take minutes.

## What's proved, and what's only tested

The rules in this first list are proved. Each is about the decisions of one *node*, which is a server or
the coordinator, and holds for whatever messages that node gets. A server counts as "living" until that
node takes it for dead. A call that panics is outside the proofs.

- **Every segment.** A dead server's log is taken to end at the lowest head that a peer listed, with no
  listed segment beyond it. It counts as whole exactly when there's such a head, and peers listed every
  segment below it. No share is placed before then. A peer lists just the sealed segments that it has
  and hasn't lost. Any piece of a segment that it sends an heir has all the entries for that heir's share,
  and no others. An heir is told of holders for every segment, and its replay yields rows only if it took
  in a piece of each. Tables open only when the log is whole, no segment has proved impossible to
  get, every share is placed and every heir is recorded as ready.
- **The highest version.** After any replay, each row holds its highest-versioned entry, write or
  deletion. The same entries give the same rows in any order, and with any repeats.
- **Free bytes.** The coordinator places more on a survivor only if all of that survivor's waiting and
  running shares, over all recoveries, then fit in the least that it has reported free. A share that
  will never be offered isn't counted. An heir starts a replay only if the share's stated size fits in
  what it really has free. Its log's entries and that share together never exceed its memory.
- **Dividing.** From the plan to the hand-over, each tablet that the dead server owns is either waiting
  or with exactly one living heir, however heirs decline or die and recoveries overlap. At the opening
  each goes to that heir, and no other tablet moves. Every dead server that owns a tablet has a
  recovery, and a server loses tablets only after its death, and all at once.
- **A holder outside the rack.** While a server lives in another rack, each new segment or head is given
  a living holder outside its owner's rack, whatever `local` is. If a segment had such a holder, it has
  a living one again once dead holders are replaced.
- **Choosing holders.** They're chosen from the owner's rack until it has the local ones, and then each
  from a rack with the fewest copies. A rack with no peer left to choose is passed over. This is proved
  of the routine that chooses. That it's given the right peers and the right `local` is only tested.
- **The number of holders.** When a segment's holders are chosen or topped up, it ends with `copies` of
  them, or with every living peer if there are fewer, whatever the racks and `local` are. No peer is its
  holder twice, and its owner never is.

Two more rules are checked on every call. The rows that a replay keeps fit in what was reserved for
them. And when greedy placing fails and a search proposes a division, that leaves nothing over. Its
shares are measured by the same proved code as a plan's, so the rules on free bytes and dividing hold
whatever it proposes.

Everything else is only tested.

- **How the nodes work together,** and so that an open table has every acknowledged write and that
  recoveries end. Random runs try those with crashes, isolation, damaged copies and lost, doubled and
  reordered messages. This includes that the census hears from every living peer, that a job names the
  right holders, that a reported figure is true, that an heir which is recorded as ready has
  replayed that share and made it durable, that reads give the replayed rows, and that a new write's
  version is above its row's last.
- **When `settle` returns.** Random runs check that no write or recovery outlasts it, and that it doesn't
  wait for a dead rack's hardware.
- **That the head really marks the end of the log,** with no acknowledged write beyond it, and that
  peers list the heads that they hold.
- **That holders get their copies.** The proofs are about whom an owner chooses. They don't say that each
  holder is sent its copy, that a write waits for all of them, or that every segment is topped up after
  a peer dies.
- **That a recovery goes ahead when it can.** The proofs say when a share may be placed, offered and
  accepted, and when tables may open, but not that any of it happens. The reason that's reported for a
  failure is only tested too, and so are the missing segments and the figures for room that come with it.
- **That the search misses no division,** and that it's skipped only when it would fail again. Small
  cases and the ends of random runs are compared with a trial of every division, and cases of twelve
  tablets are built around one that fits.
- **That losing a rack loses nothing.** Random runs crash or isolate one in the middle of writes, with
  and without local copies. That each server is in the rack that the script says, and that the
  choice among peers is even, are only tested too.
- **That `local 0` changes nothing.** It makes the same random draws as spreading alone.
- **Uplinks.** Random runs hold each one's busy time to exactly the bytes that left or entered its rack,
  and the bytes that got through to its speed. How the report shows them is tested by examples.
- **A tablet's stated size,** from the log through the plan to the job.
- **Times and bottlenecks.** Random recoveries hold each printed phase and device time against limits
  that are worked out from bytes and speeds alone. Those runs have one crash, no racks, no lost messages
  and quiet clients. Others, with racks or a second crash, hold the bottleneck against a look at every
  device in every millisecond, or time a death among isolations. With clients writing, random runs only
  rule out some wrong bottlenecks, such as messages that take no time.
- **The rest of the program.** Tests cover the simulated hardware and network, the script reader and the
  other parts of the report.

## Finding your way in the code

[NOTES.md](NOTES.md) has the rules that must always hold, and the finer rules that aren't given here.
To check a change, run `stet prove --thorough` and then `stet test --thorough --scripts`.

| Where | What's there |
|-|-|
| [src/node](src/node) | The nodes' rules, which use no clock or network of their own. Start with `server` and `coordinator`. A log is copied by `scatter` and `spread`, found by `census`, divided by `plan`, `placement` and `division`, and rebuilt by `backup` and `replay`. `recovery` follows one dead server through all of that, and `retries` skips placements that would fail again |
| [src/sim](src/sim) | The simulator that feeds the nodes their events. `cluster` has parts for the `agenda`, the `clients`, the `faults`, a packet's `route`, the `charging` of work to recoveries and `settling` |
| [src/report](src/report) | The report. `verdicts` decides how a recovery ended, and `deaths` words it |
| [src/scenes](src/scenes) | Tests that run the whole command, with a file for each subject. A module's own tests are beside it |
| [test](test) | Scripts that run the built program on the examples and on the largest inputs |
