// How the tests of this folder get a report, and read it.
import /src/node/roster { NodeId }
import /src/script { Table }
import /src/sim/cluster { Cluster }
import ./deaths { describe_death }

// The report's section on a dead server, for a cluster that was built without a script. Such a
// cluster has tablets but no tables, and a section needs a table to name when memory is short. So
// this makes one up, with room for any tablet's number.
pub fn section_on(cluster: Cluster, dead: NodeId) -> Text {
  every_tablet = Table { name: "t", first_tablet: 0, tablets: Size.largest() }
  describe_death(cluster, [every_tablet], dead)
}

// What follows `label` on the first line of the report that begins with it.
pub fn find_line(report: Str, label: Str) -> Text? {
  line = try report.lines().first_where(each => each.trim().starts_with(label))
  line.trim().trim_prefix(label).trim()
}

pub fn printed(report: Str, label: Str) -> Text {
  find_line(report, label) else panic("the report has no line for {label}")
}
