# Reviews

## 2027-01-08, after local copies

One small bug. I found no lost write, wrong row or panic. In the scripts below, `;` stands for a new line.

### What I tried
- 200,000 random scripts through the built program, on 2 to 14 servers: crashes, isolations near the
  timeout, one rack lost in the middle of writes, racks lost in turn, every `local`, damaged copies, tight
  memory, and lost or doubled messages. No read went back in time or missed a write that was known to be
  acknowledged, no table stayed closed after one rack was lost, and row counts, phases and exit codes agreed.
- Odd text: CR LF, a byte order mark, keywords as names, fractions and odd units, the largest keys, a
  folder as the script, and a report piped back in.
- 1,000 servers with a table on each, in 2 to 25 racks, losing one rack. The slowest took 22 s.
- The gaps that README.md and NOTES.md name, which are listed below where they could hurt.

### Bugs
1. **An uplink takes in new messages for a crashed server, and from one.** NOTES.md says "An uplink takes
   in no new message from a server that has crashed, or for one." The program's behavior is fair for a
   real network, so it may be that sentence which should change.

       servers 3; rack a on 1; rack b on 2..3; uplink 1MB/s on rack a; link 20MB/s; copies 2
       table t on 1; write t 1 1MB; wait 1ms; crash 2; wait 1500ms; read t 1

   Server 2 crashes at 11 ms, and its copy reaches the uplink at about 60 ms. So the uplink should carry
   only server 3's, and the read at 1,511 ms should find the row. The program spends a second on server
   2's copy first, and the read says "no such row".

       servers 3; rack a on 1..2; rack b on 3; uplink 1MB/s on rack b; copies 1; latency 10ms
       jitter 0s; timeout 10s; table t on 1; table u on 2; write t 1 1MB; wait 2ms; write u 1 1kB
       wait 23ms; crash 1; wait 100ms; read u 1

   Server 1's copy reaches rack b's uplink 6 ms after server 1 crashed, so it shouldn't hold up server 2's
   write, and the read should find the row. It says "no such row", just as it does without the crash.

### For the owner to decide
1. **Servers that die together can be refused for memory though all of them fit.**
   `servers 4; memory 10MB on 3; memory 6MB on 4; table a on 1; table b on 2; write a 1 5MB; write b 1 9MB;
   settle; crash 1..2` puts `a` on server 3, and `b` stays closed for good. With the tables' owners swapped,
   both open. NOTES.md allows it, since a placed share never moves, but rule 8 reads as if it couldn't
   happen, and losing a rack always makes recoveries overlap.
2. **Other failures for lack of memory look just like a real shortage.** Both of these are documented, but
   the report gives no hint of either.
   - Thirteen tablets: `servers 3; memory 24MB on 2; memory 20MB on 3; table t on 1; write t 1..5 4MB;
     write t 6..13 3MB; settle; crash 1` fails, though the 3 MB rows fit on server 2 and the rest on 3.
   - Overwritten rows: a 6 MB row that's written twice isn't recovered by survivors with 10 MB free.
3. **`local` equal to `copies` is lowered by one, and the report doesn't say so** (NOTES.md's open question).
   `servers 6; rack a on 1..3; rack b on 4..6; copies 2; local 2; table t on 1; write t 1..50 1kB` leaves
   50 kB in each rack, where the ticket's rule gives rack a all 100 kB. An operator who compares `local 1`
   with `local 2` there will conclude that it gains nothing.
4. **Recovering a long log on many heirs takes minutes to simulate,** and README.md's slow cases leave that
   out. It quotes 8 s for 15,000 segments and 10,000 tablets, but `servers 1000; segment 1MB; table t on 1
   tablets 10000; write t 1..15000 1MB; settle; crash 1` takes 88 s and 2.7 GB, against 5 s without the
   crash. An 800 GB log of 8 MB segments, on 1,000 servers in 25 racks, takes 173 s and 4.9 GB.
5. **`settle` also waits for every isolation to end,** which README.md doesn't say. After
   `isolate 2 for 10s; settle`, the next action comes at 10,020 ms, so it can't be made to happen once the
   recovery is over and the isolation still lasts, except by guessing a `wait`. On 1,000 servers,
   `isolate rack r0 for 1h` takes 55 s to simulate.
6. **A script can end just before a death that it has already caused,** if `latency` is longer than the time
   between heartbeats. `servers 4; latency 15ms; table t on 1; isolate 1 for 105ms` says "No server died."
   With `settle; wait 1s` added, server 1 is taken for dead.
7. **"Missing" can name too few segments.** With `lose segment 1 of 1` and `corrupt segment 3 of 1`, it names
   only segment 1, though segment 3 has no good copy either. NOTES.md says so, but the report doesn't.

## 2027-01-08, a second look

Two bugs: a wrong bottleneck, and a `settle` that waits too long. I found no lost write, wrong row or panic.
Again, `;` stands for a new line.

### What I tried
- 10,000 random scripts that crash up to `copies` servers at a time, round after round, with writes and
  deletions in between. Every read and the count of writes matched an exact model.
- 10,000 random scripts against the program from before the `local` ticket, with no `local` line and with
  `local 0`, and run twice. Every report was the same, as the ticket asks.
- 10,000 single crashes on a fast network, with racks, uneven hardware and clients writing. "Copies held"
  added up and no device was busy for longer than its recovery, but five reports had bug 1.
- Long scripts: a million lines, 200,000 timed writes, 500,000 reads, 100,000 tables (17 s), 1,000 racks,
  `copies 999`, heavy loss, and crashes in turn. Only those last took minutes (gap 5).
- The options' limits, a full disk, a link or a pipe as the script, bytes that aren't text, a script given
  twice, and the smaller examples cut short at every third byte.

### Bugs
1. **The report blames "waiting for messages, or for other failures to be noticed" when disks or links took
   nearly all the time.** In both of these scripts messages take no time, none is lost and just one server
   fails, so neither half of that can be true. An operator would tune the wrong thing.

       servers 12; disk 10MB/s; latency 0s; jitter 0s; table t on 1; write t 1..8 1MB; settle
       corrupt 2 copies of segment 0 of 1; crash 1

   Disks take 2,400 of the 2,531 ms, and with `disk 20MB/s` the recovery takes 1,331 ms. So the bottleneck
   should be a disk. The program says "waiting for messages". It does with the default hardware and network
   too, for seeds 4, 5 and 7, where disks take 240 of 381 ms.

       servers 12; copies 2; heirs 1; link 10MB/s; latency 0s; jitter 0s; table t on 1
       write t 1..8 1MB; settle; crash 1

   Links take 4,000 of the 4,212 ms, and with `link 20MB/s` it takes 2,212 ms. So the bottleneck should be a
   link, and the program again says "waiting for messages". I saw the same with slow uplinks. Each case that I
   looked at had a short log. They agree with NOTES.md's rule for the bottleneck, so that has to change too.
2. **`settle` waits for work that a crashed server will never do.** README.md says that it "waits until all
   writes and recoveries have ended".

       servers 4; disk 1MB/s on 2; table t on 1; write t 1..80 1MB; settle
       crash 1; wait 200ms; crash 2; settle; read t 1

   Every write was acknowledged before the first crash, and the table opens at 1,194 ms, so the read should
   come at about 1,200 ms. It comes at 24,460 ms, and with `disk 10kB/s on 2` at 2,400,460 ms, though the
   recovery takes 854.3 ms either way. A crashed server's link or processor does the same. It costs real time
   as well: `servers 1000; link 10kB/s on 1; table t on 1; write t 1..8 1MB; wait 1ms; crash 1` has a 109 ms
   recovery, and takes 32 s to simulate, against under 0.1 s with `link 100MB/s on 1`.

### For the owner to decide
1. **A failed recovery keeps its heirs' memory, and that can close another table for good.**
   `servers 5; memory 10MB on 3..4; memory 1MB on 5; memory 6MB on 2; table a on 1; table b on 2;
   write a 1..2 8MB; write b 1 6MB; settle; crash 1; wait 150ms; crash 4; settle; crash 2` refuses `b` for lack
   of memory, because server 3 keeps 8 MB of `a` that nobody can ever read. Without the `wait`, `b` opens.
   NOTES.md allows it, but the report gives no hint.
2. **One tablet that fits nowhere closes all of its server's tables.** `servers 4; memory 10MB on 2..4;
   table big on 1; table small on 1; write big 1 11MB; write small 1 1kB; settle; crash 1` leaves `small`
   closed. NOTES.md says so, but the report doesn't name the table that's at fault.
3. **`lose` does nothing to a copy that has been loaded,** though README.md says that it removes every copy.
   `servers 6; heirs 1; processor 1MB/s on 2; table t on 1; write t 1 1MB; settle; crash 1; wait 500ms;
   lose segment 0 of 1; crash 2` replays that segment on a new heir, and says "none is missing". That's fair if
   the holder still has it in memory, but no page says so, and it isn't counted in the holder's `memory`.
4. **An isolated server seems to recover faster than a crashed one.** After `servers 6; table t on 1;
   write t 1 1MB; settle`, `crash 1` gives 130.6 ms and `isolate 1 for 1s` gives 20.6 ms, with 0.0 ms for
   noticing. The table is out of reach for 130.6 ms in both.
5. **Crashing a large cluster's servers in turn takes minutes,** and README.md's slow cases leave that out. With
   1,000 servers, a table of 256 rows of 1 kB on each and a `settle` after each crash, 250 crashes take 14 s and
   500 take 70 s. I stopped 750 after 150 s.
6. **A `latency` as long as the `timeout` kills every server before the first action,** though heartbeats are
   sent every 10 ms and none is lost. `servers 4; latency 100ms; table t on 1` reports an incomplete log and a
   missing head, with no word on the cause. With 99 ms, no server dies.
