// The report's section on racks.
import /src/sim/cluster { Cluster, Rack }
import ./layout { grid, size_text }

pub fn describe_racks(cluster: Cluster) -> Text {
  var rows: List<List<Text>> = [["Rack", "Servers", "Dead", "Copies held"]]
  for rack in cluster.racks { rows.push(rack_row(cluster, rack)) }
  "Racks\n" + grid(rows, 1)
}

fn rack_row(cluster: Cluster, rack: Rack) -> List<Text> {
  roster = cluster.coordinator.roster
  living = rack.servers.filter(server => not roster.dead.has(server))
  var held: i128 = 0
  for server in living {
    held += cluster.machine(server).server.good_bytes_held(owner => not roster.dead.has(owner))
  }

  [rack.name, "{rack.servers.size}", "{rack.servers.size - living.size}", size_text(held)]
}
