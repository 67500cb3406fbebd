# Notes

## Open questions about the spec
- **Who leads a recovery?** The spec names only peers. Here a coordinator, which never crashes,
  notices deaths and adds up what the peers say. It keeps no record of any log or plan.
- **May part of a dead server open?** Here it may not. Its tables all open together or all stay
  closed, even if the only trouble is that some of them fit on no survivor.
- **Which bytes is a survivor "given"?** Here it's every log entry of its share, with overwritten
  versions too, because a replay in any order may meet those first. So a share can be refused
  although its live rows alone would fit.

## Rules that must always hold
1. Recovered tables open only when every segment of the log is accounted for.
2. The highest version of each row wins, including deletions, whatever the replay order.
3. No survivor is given more bytes than it has free.
4. An open table has every write that was acknowledged, even after a server was wrongly taken for
   dead.
5. Dividing a dead server's tables leaves no part out, and gives no part to two survivors.
6. A recovery ends: the tables open, or the report says which segments or how much room it lacks.
