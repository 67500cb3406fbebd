# Notes

## Open questions about the spec
1. Should a death count as cut off if its isolation has just ended? The silence can still get the server
   taken for dead: with no latency, `isolate 1 for 100ms` does so at the very moment that it ends. The
   ticket asks for a server that's isolated when it dies, so this one is timed from its death, and still
   seems to recover faster than a crashed one. So does one that's taken for dead through `loss`.

## Rules that must always hold
1. Recovered tables open only when every segment of the log is accounted for.
2. The highest version of each row wins, including deletions, whatever the replay order.
3. No survivor is given more bytes than it has free.
4. An open table has every write that was acknowledged, even after a server was wrongly taken for
   dead.
5. Dividing a dead server's tables leaves no part out, and gives no part to two survivors.
6. A recovery ends: the tables open, or the report says which segments or how much room it lacks,
   or that no server is left.
7. A link is never busy with bytes that stay on one server.
8. If at most 12 of one recovery's waiting tablets hold bytes, memory is blamed only if no division of
   them fits in the room that other recoveries leave, including failed ones.
9. While another rack has a living server, every segment is given a holder outside its owner's rack.
   So losing one whole rack and nothing else, at any moment, leaves no segment missing and loses no
   acknowledged write. Even with `local` equal to `copies`, one copy leaves the rack.
10. An uplink is never busy with bytes that stay inside its rack, and no bytes get past it faster than
    its speed.
11. `local` changes where copies go, and never how many there are. No peer holds two of one segment.
12. A script with racks gives the same report with `local 0` as with no `local` line, for every seed,
    and both place copies by the even spread alone.
13. If messages take no time, none is lost, nobody is isolated and one server crashes, waiting for
    messages is never the bottleneck.
14. A report never says "none is missing" of an unrecovered log with a segment that no survivor could read.
15. After `settle`, every write and recovery has ended.

## Other rules that a user would notice
- The coordinator never crashes. It keeps no record of any log or plan.
- A dead server's tables open all together or not at all, even if the only trouble is that some of
  them fit on no survivor.
- A share's size counts overwritten versions, because a replay in any order may meet those first. So
  a 6 MB row that was written twice doesn't fit in 10 MB.
- A write is acknowledged once every holder of its segment has it, and only then can it be read. One
  that's never answered may or may not survive a crash.
- A segment is sealed when it's full or no more writes are waiting. A larger row gets one to itself.
- With fewer living peers than `copies`, each peer gets a copy. The last server goes on with none.
- When a copy goes to the racks with the fewest, every peer in the tied racks is equally likely, so a
  small rack's servers aren't favored over a large one's.
- A segment's local copies are chosen, and so sent, before its others.
- A server makes new copies of what a dead peer held. It doesn't notice lost or corrupt copies, and
  nobody makes new copies of a dead server's segments.
- A recovery notices a corrupt copy only when it loads it. It fails for a segment whose holders all die
  only if a share still needs that segment.
- A copy that's damaged after it was loaded still serves the recovery, but isn't a good one to the report.
- Logs are never cleaned. Every write takes memory for good, and a deletion takes 32 bytes. An heir
  keeps only each row's winning entry, and keeps it even if the recovery then fails.
- Versions count up for each server, and not for each row.
- A server that's taken for dead never rejoins, and a recovery that lacks a segment isn't retried.
- A recovery that opened is reported as recovered, whatever happens later.
- "No room was found for" gives what greedy placing leaves over once the other recoveries have ended.
- "Had free" is what an heir really had free when it took that share.
- Only waiting tablets are divided. A share that already has an heir stays there, and keeps its room.
- `heirs` limits the plan. More survivors take part if a share doesn't fit or its heir dies.
- A table is "partly closed" if it was recovered, and one of its heirs was later lost for good.
- A device is "busy for" a recovery while it does that recovery's work, or has some of it waiting
  behind other work, and only until its server is taken for dead. An uplink counts until each of its
  rack's servers has crashed or been taken for dead. Clients' writes to an heir count as that work
  from the end of the heir's replay, since a log is written in order.
- An heir takes one share at a time, so recoveries that overlap wait for each other. It's offered
  its next share as soon as it ends a job, even while other heirs work.
- The bottleneck is the longest of the devices' times, noticing the crash, waiting for other
  recoveries, and waiting for messages. That's the time, after the death is noticed, in which no device
  is busy for the recovery and it isn't waiting for another. A tie goes to the first in that order.
- Clients reach servers at once. Storing a copy takes link time but no disk time, as if buffered.
- A lost message is sent again while its sender runs. A lost heartbeat isn't, so heavy loss gets
  running servers taken for dead.
- Loss and isolation stop a message on the network, after the sender's link and uplink. Sending it
  again takes their time again. One that has crossed the network arrives even if an isolation begins.
- A message in an uplink keeps its turn when its sender crashes, so others still wait behind it. On the
  way out it then goes no further, as on the sender's own link.
- An uplink turns away new messages only from or for crashed servers in its own rack.
- Naming a server twice for the same rack is no mistake. If several are in no rack, the message names
  the first, and gives the last `rack` line.
- Only the last `local` line is held against the last `copies` line. Even `local 0` needs racks.
- A rack's "Dead" includes servers that were taken for dead while they were still running.
- `settle` skips the messages both from and for a dead server in its own rack's uplink. It waits for those
  that are on the network, on a living server's link or in another rack's uplink, except for log bytes that
  reached the network only after their sender was taken for dead.
- Servers send ten heartbeats in each `timeout`. `settle` ends on one, and the first action comes
  once every server has started its log.
