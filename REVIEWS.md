# Reviews

## 2027-01-08, after local copies

One small bug. I found no lost write, wrong row or panic. In the scripts below, `;` stands for a new line.

### What I tried
- 200,000 random scripts through the built program, on 2 to 14 servers: crashes, isolations near the
  timeout, one rack lost in the middle of writes, racks lost in turn, every `local`, damaged copies, tight
  memory, and lost or doubled messages. No read went back in time or missed a write that was known to be
  acknowledged, no table stayed closed after one rack was lost, and row counts, phases and exit codes agreed.
- Odd text: CR LF, a byte order mark, keywords as names, fractions and odd units, the largest keys, a
  folder as the script, and a report piped back in.
- 1,000 servers with a table on each, in 2 to 25 racks, losing one rack. The slowest took 22 s.
- The gaps that README.md and NOTES.md name, which are listed below where they could hurt.

### Bugs
1. **An uplink takes in new messages for a crashed server, and from one.** NOTES.md says "An uplink takes
   in no new message from a server that has crashed, or for one." The program's behavior is fair for a
   real network, so it may be that sentence which should change.

       servers 3; rack a on 1; rack b on 2..3; uplink 1MB/s on rack a; link 20MB/s; copies 2
       table t on 1; write t 1 1MB; wait 1ms; crash 2; wait 1500ms; read t 1

   Server 2 crashes at 11 ms, and its copy reaches the uplink at about 60 ms. So the uplink should carry
   only server 3's, and the read at 1,511 ms should find the row. The program spends a second on server
   2's copy first, and the read says "no such row".

       servers 3; rack a on 1..2; rack b on 3; uplink 1MB/s on rack b; copies 1; latency 10ms
       jitter 0s; timeout 10s; table t on 1; table u on 2; write t 1 1MB; wait 2ms; write u 1 1kB
       wait 23ms; crash 1; wait 100ms; read u 1

   Server 1's copy reaches rack b's uplink 6 ms after server 1 crashed, so it shouldn't hold up server 2's
   write, and the read should find the row. It says "no such row", just as it does without the crash.

### For the owner to decide
1. **Servers that die together can be refused for memory though all of them fit.**
   `servers 4; memory 10MB on 3; memory 6MB on 4; table a on 1; table b on 2; write a 1 5MB; write b 1 9MB;
   settle; crash 1..2` puts `a` on server 3, and `b` stays closed for good. With the tables' owners swapped,
   both open. NOTES.md allows it, since a placed share never moves, but rule 8 reads as if it couldn't
   happen, and losing a rack always makes recoveries overlap.
2. **Other failures for lack of memory look just like a real shortage.** Both of these are documented, but
   the report gives no hint of either.
   - Thirteen tablets: `servers 3; memory 24MB on 2; memory 20MB on 3; table t on 1; write t 1..5 4MB;
     write t 6..13 3MB; settle; crash 1` fails, though the 3 MB rows fit on server 2 and the rest on 3.
   - Overwritten rows: a 6 MB row that's written twice isn't recovered by survivors with 10 MB free.
3. **`local` equal to `copies` is lowered by one, and the report doesn't say so** (NOTES.md's open question).
   `servers 6; rack a on 1..3; rack b on 4..6; copies 2; local 2; table t on 1; write t 1..50 1kB` leaves
   50 kB in each rack, where the ticket's rule gives rack a all 100 kB. An operator who compares `local 1`
   with `local 2` there will conclude that it gains nothing.
4. **Recovering a long log on many heirs takes minutes to simulate,** and README.md's slow cases leave that
   out. It quotes 8 s for 15,000 segments and 10,000 tablets, but `servers 1000; segment 1MB; table t on 1
   tablets 10000; write t 1..15000 1MB; settle; crash 1` takes 88 s and 2.7 GB, against 5 s without the
   crash. An 800 GB log of 8 MB segments, on 1,000 servers in 25 racks, takes 173 s and 4.9 GB.
5. **`settle` also waits for every isolation to end,** which README.md doesn't say. After
   `isolate 2 for 10s; settle`, the next action comes at 10,020 ms, so it can't be made to happen once the
   recovery is over and the isolation still lasts, except by guessing a `wait`. On 1,000 servers,
   `isolate rack r0 for 1h` takes 55 s to simulate.
6. **A script can end just before a death that it has already caused,** if `latency` is longer than the time
   between heartbeats. `servers 4; latency 15ms; table t on 1; isolate 1 for 105ms` says "No server died."
   With `settle; wait 1s` added, server 1 is taken for dead.
7. **"Missing" can name too few segments.** With `lose segment 1 of 1` and `corrupt segment 3 of 1`, it names
   only segment 1, though segment 3 has no good copy either. NOTES.md says so, but the report doesn't.
