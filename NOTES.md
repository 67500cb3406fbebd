# Notes

## Rules that must always hold
1. Recovered tables open only when every segment of the log is accounted for.
2. The highest version of each row wins, including deletions, whatever the replay order.
3. No survivor is given more bytes than it has free.
4. An open table has every write that was acknowledged, even after a server was wrongly taken for
   dead.
5. Dividing a dead server's tables leaves no part out, and gives no part to two survivors.
6. A recovery ends: the tables open, or the report says which segments or how much room it lacks,
   or that no server is left.
7. A link is never busy with bytes that stay on one server.
8. If at most 12 of one recovery's waiting tablets hold bytes, memory is blamed only if no division of
   them fits in the room that other recoveries leave, including failed ones.
9. While another rack has a living server, every segment is given a holder outside its owner's rack.
   So losing one whole rack and nothing else, at any moment, leaves no segment missing and loses no
   acknowledged write. Even with `local` equal to `copies`, one copy leaves the rack.
10. An uplink is never busy with bytes that stay inside its rack, and no bytes get past it faster than
    its speed.
11. `local` changes where copies go, and never how many there are. No peer holds two of one segment.
12. A script with racks gives the same report with `local 0` as with no `local` line, for every seed,
    and both place copies by the even spread alone.
13. If messages take no time, none is lost, nobody is isolated and one server crashes, waiting for
    messages is never the bottleneck.
14. A report never says "none is missing" of an unrecovered log with a segment that no survivor could read.
15. After `settle`, every write and recovery has ended.

## Other rules that a user would notice
These are the ones that neither SPEC.md nor README.md gives.

### Writes and logs
- A write is acknowledged once every holder of its segment has it, and only then can it be read. One
  that's never answered may or may not survive a crash.
- Versions count up for each server, and not for each row.
- A segment is sealed when it's full or no more writes are waiting. A larger row gets one to itself.
- Logs are never cleaned. Every write takes memory for good, and a deletion takes 32 bytes.

### Copies
- With fewer living peers than `copies`, each peer gets a copy. The last server goes on with none.
- A segment's local copies are chosen, and so sent, before its others. When a copy goes to the racks with
  the fewest, every peer in the tied racks is equally likely, so a small rack's servers aren't favored.
- A server makes new copies of what a dead peer held, but nobody makes new copies of a dead server's
  segments.
- Damaged copies are never replaced, since their owner doesn't notice. A recovery finds that a copy is
  corrupt only when it loads it. One that's damaged after it was loaded still serves the recovery, though
  the report doesn't count it as good.

### Deaths and recoveries
- The coordinator never crashes. It keeps no record of any log or plan.
- A server that's taken for dead never rejoins.
- A dead server's tables open all together or not at all, even if the only trouble is that some of
  them fit on no survivor.
- A recovery fails for a segment whose holders all die only if a share still needs that segment. One
  that lacks a segment isn't retried.
- An heir takes one share at a time, so recoveries that overlap wait for each other. It's offered
  its next share as soon as it ends a job, even while other heirs work.

### Room on the heirs
- A share's size counts overwritten versions, because a replay in any order may meet those first. So
  a 6 MB row that was written twice doesn't fit in 10 MB. After the replay, an heir keeps only each
  row's winning entry, and keeps it even if the recovery then fails.
- `heirs` limits the plan. More survivors take part if a share doesn't fit or its heir dies.
- Only waiting tablets are divided. A share that already has an heir stays there, and keeps its room.

### Messages and uplinks
- Clients reach servers at once. Storing a copy takes link time but no disk time, as if buffered.
- Loss and isolation stop a message on the network, after the sender's link and uplink. It's sent again
  while its sender runs, which takes their time again. One that has crossed the network arrives even if
  an isolation begins.
- Servers send ten heartbeats in each `timeout`. A lost one isn't sent again, so heavy loss gets running
  servers taken for dead.
- An uplink turns away new messages only from or for crashed servers in its own rack. A message that's
  already in it keeps its turn when its sender crashes, so others still wait behind it. On the way out
  it then goes no further, as on the sender's own link.

### `settle`
- It ends on a heartbeat. The first action comes once every server has started its log.
- It skips the messages both from and for a dead server in its own rack's uplink. It waits for those
  that are on the network, on a living server's link or in another rack's uplink, except for log bytes that
  reached the network only after their sender was taken for dead.

### The report
- A recovery that opened is reported as recovered, whatever happens later. Its table is "partly closed"
  if one of its heirs was later lost for good.
- A device is "busy for" a recovery while it does that recovery's work, or has some of it waiting
  behind other work, and only until its server is taken for dead. An uplink counts until each of its
  rack's servers has crashed or been taken for dead. Clients' writes to an heir count as that work
  from the end of the heir's replay, since a log is written in order.
- The bottleneck is the longest of the devices' times, noticing the crash, waiting for other
  recoveries, and waiting for messages. That's the time, after the death is noticed, in which no device
  is busy for the recovery and it isn't waiting for another. A tie goes to the first in that order.
- "Had free" is what an heir really had free when it took that share.
- "No room was found for" gives what greedy placing leaves over once the other recoveries have ended.
- A rack's "Dead" includes servers that were taken for dead while they were still running.

### Mistakes in a script
- Naming a server twice for the same rack is no mistake. If several are in no rack, the message names
  the first, and gives the last `rack` line.
- Only the last `local` line is held against the last `copies` line.
