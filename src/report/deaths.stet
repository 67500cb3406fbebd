// The report's section on one dead server.
import /src/node/census { Census }
import /src/node/recovery { Findings, Recovery, Setback }
import /src/node/roster { NodeId }
import /src/node/spans { Span }
import /src/script { Table }
import /src/sim/cluster { Cluster }
import ./bottlenecks { describe_bottlenecks }
import ./layout { grid, numbered, size_text, time_text }
import ./verdicts { Judgment, Verdict, judge }

data Death {
  server: NodeId,
  // When the isolation in which it died began, if it died in one.
  cut_off_at: Duration?,
  died_at: Duration,
  // Otherwise it was taken for dead while it was still running.
  is_crash: Bool,
  noticed_at: Duration,
}

fn Death.new(cluster: Cluster, server: NodeId) -> Death {
  died_at = cluster.died_at(server) else panic("it has been taken for dead")
  Death {
    server,
    cut_off_at: cluster.cut_off_at(server),
    died_at,
    is_crash: cluster.machine(server).crashed_at == died_at,
    noticed_at: cluster.coordinator.declared_at[server],
  }
}

// The report's times count from when the server's tables went out of reach.
fn Death.time_until(self, time: Duration) -> Duration { time - (@cut_off_at else @died_at) }

pub fn describe_death(cluster: Cluster, tables: [Table], dead: NodeId) -> Text {
  death = Death(cluster, dead)
  recovery = cluster.coordinator.recoveries.get(dead)
    else return "Server {dead}: nothing to recover\n{describe_cause(death)}"

  findings = recovery.findings else panic("every census has ended in a settled cluster")
  Judgment { verdict, missing } = judge(cluster, recovery, findings.census)
  details: Text = match verdict {
    :recovered => describe_success(cluster, death, recovery, findings)
    :lack_of_memory => describe_shortage(cluster, tables, recovery)
    :incomplete_log | :no_server_left => ""
  }

  "Server {dead}: {describe_verdict(verdict, death, recovery)}\n"
    + describe_cause(death)
    + describe_log(findings.census, missing)
    + recovery.setbacks.map(describe_setback).join("")
    + details
}

fn describe_verdict(verdict: Verdict, death: Death, recovery: Recovery) -> Text {
  match verdict {
    :recovered => {
      heirs = Set.of(recovery.assignments.map(each => each.heir)).size.with_noun("heir", "heirs")
      "recovered in {time_text(death.time_until(recovery.changed_at))} by {heirs}"
    }
    :incomplete_log => "NOT RECOVERED, because its log is incomplete"
    :no_server_left => "NOT RECOVERED, because no server is left"
    :lack_of_memory => "NOT RECOVERED, for lack of memory"
  }
}

fn describe_cause(death: Death) -> Text {
  line: Text = if death.is_crash {
    "  It crashed at {time_text(death.died_at)}.\n"
  } else {
    "  It was taken for dead at {time_text(death.died_at)}, while it was still running.\n"
  }

  cut_off_at = death.cut_off_at else return line
  "  It was cut off at {time_text(cut_off_at)}.\n{line}"
}

fn describe_log(census: Census, missing: Set<Size>) -> Text {
  segments = census.holders.size.with_noun("segment", "segments")
  gaps: Text = if missing.is_empty() {
    ""
  } else {
    "  Missing: {numbered("segment", missing.map(each => Int(each)))}.\n"
  }

  if census.head is none {
    return "  Its log has at least {segments}.\n{gaps}"
      + "  Missing: the head, so nobody can tell where the log ends.\n"
  }

  "  Its log has {segments}{if missing.is_empty() { ", and none is missing" } else { "" }}.\n{gaps}"
}

fn describe_setback(setback: Setback) -> Text {
  match setback {
    :declined(heir) => "  Server {heir} declined its share, since it no longer had the room.\n"
    :heir_died(heir) => "  Server {heir} died before its share could open.\n"
  }
}

// Tablets are numbered in the order that their tables were declared.
fn describe_shortage(cluster: Cluster, tables: [Table], recovery: Recovery) -> Text {
  leftover = recovery.last_try.leftover
  waiting = recovery.waiting()
  largest = waiting.tablets.min_by(tablet => (-tablet.bytes, tablet.id))
    else panic("what found no room is still waiting")
  at_fault = tables[tables.partition_point(each => each.first_tablet <= largest.id) - 1]
  free = cluster.coordinator.roster.living.map(id => cluster.machine(id).server.memory.free())
  most = free.max() else panic("memory is blamed only while a server lives")

  "  No room was found for {size_text(leftover.bytes())}, "
    + "in {leftover.tablets.size.with_noun("tablet", "tablets")}.\n"
    + "  Waiting for room: {size_text(waiting.bytes())}. "
    + "The largest tablet has {size_text(largest.bytes)}, in table {at_fault.name}.\n"
    + "  Free on survivors: {size_text(free.sum(room => i128(room)))}. "
    + "The most on one is {size_text(most)}.\n"
}

fn describe_success(
  cluster: Cluster,
  death: Death,
  recovery: Recovery,
  findings: Findings,
) -> Text {
  working = Span { start: death.noticed_at, end: recovery.changed_at }
  phases = describe_phases(death, recovery, findings)
  bottlenecks =
    describe_bottlenecks(cluster, death.server, death.time_until(death.noticed_at), working)
  "\n{phases}\n{bottlenecks}\n{describe_heirs(death, recovery)}"
}

// A phase ends when the last heir is through it, so the phases add up to the whole.
fn describe_phases(death: Death, recovery: Recovery, findings: Findings) -> Text {
  var replayed_at = findings.at
  for each in recovery.assignments {
    if each.progress is :ready(at, _, _) { replayed_at = max(replayed_at, at) }
  }

  rows: List<List<Text>> = [
    ["Phase", "Time"],
    ["noticing the crash", time_text(death.time_until(death.noticed_at))],
    ["finding the segments", time_text(findings.at - death.noticed_at)],
    ["loading, sorting and replaying", time_text(replayed_at - findings.at)],
    ["scattering new copies", time_text(recovery.changed_at - replayed_at)],
  ]

  grid(rows, 1)
}

fn describe_heirs(death: Death, recovery: Recovery) -> Text {
  var rows: List<List<Text>> = [["Heir", "Tablets", "Given", "Had free", "Ready after"]]
  for each in recovery.assignments.sorted_by(assignment => assignment.heir) {
    :ready(_, ready_at, had_free) =
      each.progress else panic("tables open only when every heir is ready")
    rows.push([
      "server {each.heir}",
      "{each.share.tablets.size}",
      size_text(each.share.bytes()),
      size_text(had_free),
      time_text(death.time_until(ready_at)),
    ])
  }

  grid(rows, 1)
}
