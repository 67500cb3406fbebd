import /src/node/roster { NodeId }
import /src/script { Table }
import /src/sim/cluster { Cluster }
import ./deaths { describe_death }

// The report's section on a dead server, in a cluster whose tablets are all of one table.
pub fn section_on(cluster: Cluster, dead: NodeId) -> Text {
  describe_death(cluster, [Table { name: "t", first_tablet: 0, tablets: Size.largest() }], dead)
}
