// The report that's printed after a script has run.
import /src/node/roster { NodeId, Roster }
import /src/node/rows { TabletId }
import /src/node/server { WriteResult }
import /src/playback { Playback, Read }
import /src/script { Table }
import /src/sim/cluster { Cluster }
import ./deaths { describe_death }
import ./layout { grid, numbered, size_text, time_text }
import ./racks { describe_racks }

pub fn render(playback: Playback, tables: [Table]) -> Text {
  cluster = playback.cluster
  var sections = cluster.coordinator.roster.dead.map(dead => describe_death(cluster, tables, dead))
  if sections.is_empty() { sections.push("No server died.\n") }
  if not playback.reads.is_empty() {
    sections.push("Reads\n" + grid(playback.reads.map(read_row), 3))
  }

  if not cluster.racks.is_empty() { sections.push(describe_racks(cluster)) }
  if not tables.is_empty() {
    roster = cluster.coordinator.roster
    counts = count_rows(cluster)
    sections.push("Tables\n" + grid(tables.map(each => table_row(roster, counts, each)), 3))
  }

  sections.push(writes_line(cluster))
  sections.join("\n")
}

fn read_row(done: Read) -> List<Text> {
  answer: Text = match done.reading {
    :unavailable => "unavailable"
    :answered(owner, none) => "no such row, on server {owner}"
    :answered(owner, some(entry)) => {
      value: Text = if entry.value is :sized(bytes) { size_text(bytes) } else { "deleted" }
      "{value}, version {entry.version}, on server {owner}"
    }
  }

  ["at {time_text(done.at)}", "{done.table_name} {done.key}", answer]
}

fn table_row(roster: Roster, counts: Map<TabletId, Int>, shown: Table) -> List<Text> {
  tablets: List<TabletId> = List.filled_by(shown.tablets, offset => shown.first_tablet + offset)
  owners = Set.of(tablets.map(tablet => roster.owner(tablet)))
  living = owners.difference(roster.dead).keys()
  dead = owners.intersection(roster.dead).keys()

  rows = tablets.sum(tablet => counts.get(tablet) else 0)
  served = "{rows.with_noun("row", "rows")} on {name_servers(living)}"
  unserved = "not recovered from {name_servers(dead)}"
  if dead.is_empty() { return [shown.name, "open", served] }
  if living.is_empty() { return [shown.name, "closed", unserved] }
  [shown.name, "partly closed", "{served}; the rest {unserved}"]
}

// How many rows each open tablet has. Leaves out deletions, and rows from a recovery that never
// opened.
fn count_rows(cluster: Cluster) -> Map<TabletId, Int> {
  roster = cluster.coordinator.roster
  var counts = Map<TabletId, Int>()
  for server in roster.living {
    for row, entry in cluster.machine(server).server.rows.winners {
      if roster.owner(row.tablet) == server and entry.value is :sized(_) {
        counts.increment(row.tablet)
      }
    }
  }

  counts
}

fn name_servers(servers: [NodeId]) -> Text { numbered("server", servers.map(id => Int(id))) }

fn writes_line(cluster: Cluster) -> Text {
  acknowledged = cluster.acknowledged.size
  var line = "Writes: {acknowledged.with_commas()} acknowledged"
  for kind in WriteResult.all {
    total = cluster.results.get(kind) else 0
    (count, label) = match kind {
      :accepted => (total - acknowledged, "never answered")
      :unavailable => (total, "refused as unavailable")
      :out_of_memory => (total, "refused for lack of memory")
    }

    if count > 0 { line += ", {count.with_commas()} {label}" }
  }

  line + "\n"
}
