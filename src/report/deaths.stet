// The report's section on one dead server.
import /src/node/census { Census }
import /src/node/protocol { SegmentId }
import /src/node/recovery { Findings, Recovery, Setback }
import /src/node/roster { NodeId }
import /src/script { Table }
import /src/sim/cluster { Cluster }
import ./bottlenecks { describe_bottlenecks }
import ./layout { grid, numbered, size_text, time_text }

pub fn describe_death(cluster: Cluster, tables: [Table], dead: NodeId) -> Text {
  declared_at = cluster.coordinator.declared_at[dead]
  died_at = cluster.died_at(dead) else panic("it has been taken for dead")
  start = cluster.cut_off_at(dead) else died_at
  cause = describe_cause(cluster, dead, died_at)
  recovery = cluster.coordinator.recoveries.get(dead)
    else return "Server {dead}: nothing to recover\n{cause}"

  findings = recovery.findings else panic("every census has ended in a settled cluster")
  setbacks = recovery.setbacks.map(describe_setback).join("")
  missing = missing_segments(cluster, recovery, findings.census)
  story = "{cause}{describe_log(findings.census, missing)}{setbacks}"
  if findings.census.head is none or not missing.is_empty() {
    return "Server {dead}: NOT RECOVERED, because its log is incomplete\n{story}"
  }

  if not recovery.is_open and cluster.coordinator.roster.living.is_empty() {
    return "Server {dead}: NOT RECOVERED, because no server is left\n{story}"
  }

  if not recovery.is_open {
    return "Server {dead}: NOT RECOVERED, for lack of memory\n{story}"
      + describe_shortage(cluster, tables, recovery)
  }

  heirs = Set.of(recovery.assignments.map(each => each.heir)).size.with_noun("heir", "heirs")
  parts: List<Text> = [
    "Server {dead}: recovered in {time_text(recovery.changed_at - start)} by {heirs}\n{story}",
    describe_phases(recovery, findings, start, declared_at),
    describe_bottlenecks(cluster, dead, declared_at - start, declared_at, recovery.changed_at),
    describe_heirs(recovery, start),
  ]

  parts.join("\n")
}

fn describe_cause(cluster: Cluster, dead: NodeId, died_at: Duration) -> Text {
  death: Text = if cluster.machine(dead).crashed_at == died_at {
    "  It crashed at {time_text(died_at)}.\n"
  } else {
    "  It was taken for dead at {time_text(died_at)}, while it was still running.\n"
  }

  cut_off_at = cluster.cut_off_at(dead) else return death
  "  It was cut off at {time_text(cut_off_at)}.\n{death}"
}

// The segments that the report prints as "Missing". A recovery that fails stops looking, so to
// those that it found unobtainable, this adds the others of which no good copy is left. No peer
// takes a copy of a dead server's segment after the census, so that has all of the holders.
fn missing_segments(cluster: Cluster, recovery: Recovery, census: Census) -> Set<Size> {
  if recovery.is_open { return Set() }

  var missing = copy recovery.unobtainable
  for number, holders in census.holders {
    segment = SegmentId { owner: recovery.dead, number }
    living = holders.filter(holder => not cluster.coordinator.roster.dead.has(holder))
    if not living.any(holder => cluster.machine(holder).server.has_good_copy(segment)) {
      missing.add(number)
    }
  }

  missing
}

fn describe_log(census: Census, missing: Set<Size>) -> Text {
  segments = census.holders.size.with_noun("segment", "segments")
  gaps: Text = if missing.is_empty() {
    ""
  } else {
    "  Missing: {numbered("segment", missing.map(each => Int(each)))}.\n"
  }

  if census.head is none {
    return "  Its log has at least {segments}.\n{gaps}"
      + "  Missing: the head, so nobody can tell where the log ends.\n"
  }

  "  Its log has {segments}{if missing.is_empty() { ", and none is missing" } else { "" }}.\n{gaps}"
}

fn describe_setback(setback: Setback) -> Text {
  match setback {
    :declined(heir) => "  Server {heir} declined its share, since it no longer had the room.\n"
    :heir_died(heir) => "  Server {heir} died before its share could open.\n"
  }
}

// Tablets are numbered in the order that their tables were declared.
fn describe_shortage(cluster: Cluster, tables: [Table], recovery: Recovery) -> Text {
  waiting = recovery.waiting()
  largest = waiting.tablets.min_by(tablet => (-tablet.bytes, tablet.id))
    else panic("what found no room is still waiting")
  at_fault = tables[tables.partition_point(each => each.first_tablet <= largest.id) - 1]
  free = cluster.coordinator.roster.living.map(id => cluster.machine(id).server.memory.free())
  most = free.max() else panic("memory is blamed only while a server lives")

  "  No room was found for {size_text(recovery.leftover.bytes())}, "
    + "in {recovery.leftover.tablets.size.with_noun("tablet", "tablets")}.\n"
    + "  Waiting for room: {size_text(waiting.bytes())}. "
    + "The largest tablet has {size_text(largest.bytes)}, in table {at_fault.name}.\n"
    + "  Free on survivors: {size_text(free.sum(room => i128(room)))}. "
    + "The most on one is {size_text(most)}.\n"
}

// A phase ends when the last heir is through it, so the phases add up to the whole.
fn describe_phases(
  recovery: Recovery,
  findings: Findings,
  start: Duration,
  declared_at: Duration,
) -> Text {
  var replayed_at = findings.at
  for each in recovery.assignments {
    if each.progress is :ready(at, _, _) { replayed_at = max(replayed_at, at) }
  }

  rows: List<List<Text>> = [
    ["Phase", "Time"],
    ["noticing the crash", time_text(declared_at - start)],
    ["finding the segments", time_text(findings.at - declared_at)],
    ["loading, sorting and replaying", time_text(replayed_at - findings.at)],
    ["scattering new copies", time_text(recovery.changed_at - replayed_at)],
  ]

  grid(rows, 1)
}

fn describe_heirs(recovery: Recovery, start: Duration) -> Text {
  var rows: List<List<Text>> = [["Heir", "Tablets", "Given", "Had free", "Ready after"]]
  for each in recovery.assignments.sorted_by(assignment => assignment.heir) {
    :ready(_, ready_at, had_free) =
      each.progress else panic("tables open only when every heir is ready")
    rows.push([
      "server {each.heir}",
      "{each.share.tablets.size}",
      size_text(each.share.bytes()),
      size_text(had_free),
      time_text(ready_at - start),
    ])
  }

  grid(rows, 1)
}
